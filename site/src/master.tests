import time { Date }
import ./game { Game }
import ./menu { Pick, batch_count }
import ./samples { glazed, recipe, run }

// Plays the master's recipe as a player would, and returns how far that is above the chef.
fn lead_of(master: Master) -> Int {
  var game = Game(copy master.batch)
  game.sell_all()
  for next in master.recipe {
    expect game.flip(next)
    game.sell_all()
  }

  expect game.stars() == 3 and game.takings() == master.cents
  master.cents - chef_takings(master.batch)
}

// Rosettes are judged by these takings, so only a change to the words may move them.
test "the numbered masters take $150 between them, and each $2 more than the chef" {
  set_time_limit(120s)
  masters = List.filled_by(batch_count, i => Master(Pick.numbered(i + 1).batch()))
  expect masters.sum(it => it.cents) >= 15_000
  for master in masters { expect lead_of(master) >= 200 }
  expect masters.map(it => it.cents)
    == [1000, 940, 965, 895, 875, 850, 985, 950, 770, 940, 860, 635, 720, 920, 735, 970, 810, 760]
}

// That's one special for each featured word. Their total is pinned for the same reason.
test "the specials' masters average $3 more than the chef" {
  set_time_limit(5m)
  first = Date.of(2027, 1, 1) else panic("that's a date")
  leads = List.filled_by(112, days => {
    lead_of(Master(Pick.daily(first.plus_days(days) else panic("that's soon")).batch()))
  })

  expect leads.sum() >= 300 * leads.size
  expect leads.sum() == 42_420
}

test "any surprise has a master who beats the chef" (seed: u32) {
  set_time_limit(10m)
  expect lead_of(Master(Pick.surprise(seed).batch())) > 0
}

// The word is the chef's to sell too, so it shouldn't narrow the gap. $3.75 is about the lead on
// the specials above.
test "the masters are as far ahead on batches that open with a word as on any others" {
  set_time_limit(5m)
  batches = List.filled_by(4000, seed => Pick.surprise(u32(seed)).batch())
  opening = batches.filter(batch => not Game(copy batch).offers().is_empty())
  leads = opening.map(batch => lead_of(Master(batch)))
  expect leads.size == 24 and leads.sum() >= 375 * leads.size
}

// Between them, these open with each short added word, and with two at once.
test "a player who sells the opening words first takes just what the master does" {
  set_time_limit(120s)
  batch =
    Pick.surprise(each(397_553_978, 8758, 2800, 6376, 3942, 1034, 324, 1311, 2211, 28_102)).batch()
  expect not Game(copy batch).offers().is_empty()
  expect lead_of(Master(batch)) > 0
}

test "the chef's recipe stands in for one that misses a star, burns or takes less" {
  proposed: List<Run> = each([], recipe(4), recipe(6), recipe(10), List.filled(6, run(1, 6)))
  master = Master.choosing(glazed(), proposed)
  expect master.recipe == glazed().recipe and master.cents == 430
}

test "the chef's recipe stands in for a richer one that misses a star" {
  batch = Pick.numbered(1).batch()
  rich = [run(1, 4), run(4, 5), run(5, 5), run(3, 6), run(1, 5), run(4, 4), run(1, 4)]
  expect following(batch, rich).stars() == 2 and following(batch, rich).takings() > 475
  expect Master.choosing(batch, rich).recipe == batch.recipe
}
