import time { Date }
import ./game { Game }
import ./menu { Pick, batch_count }
import ./samples { glazed, recipe, run }

// Plays the master's recipe as a player would, and returns how far that is above the chef.
fn lead_of(master: Master) -> Int {
  var game = Game(copy master.batch)
  for next in master.recipe {
    expect game.flip(next)
    game.sell_all()
  }

  expect game.stars() == 3 and game.takings() == master.cents
  master.cents - chef_takings(master.batch)
}

// Recorded rosettes were judged by these takings, so they mustn't drift.
test "the numbered masters take $150 between them, and each $2 more than the chef" {
  set_time_limit(120s)
  masters = List.filled_by(batch_count, i => Master(Pick.numbered(i + 1).batch()))
  expect masters.sum(it => it.cents) >= 15_000
  for master in masters { expect lead_of(master) >= 200 }
  expect masters.map(it => it.cents)
    == [940, 940, 965, 890, 850, 850, 985, 950, 770, 940, 860, 635, 715, 920, 735, 970, 810, 760]
}

// That's one special for each featured word. Their total is pinned for the same reason.
test "the specials' masters average $3 more than the chef" {
  set_time_limit(5m)
  first = Date.of(2027, 1, 1) else panic("that's a date")
  leads = List.filled_by(112, days => {
    lead_of(Master(Pick.daily(first.plus_days(days) else panic("that's soon")).batch()))
  })

  expect leads.sum() >= 300 * leads.size
  expect leads.sum() == 42_250
}

test "any surprise has a master who beats the chef" (seed: u32) {
  set_time_limit(10m)
  expect lead_of(Master(Pick.surprise(seed).batch())) > 0
}

test "the chef's recipe stands in for one that misses a star, burns or takes less" {
  proposed: List<Run> = each([], recipe(4), recipe(6), recipe(10), List.filled(6, run(1, 6)))
  master = Master.choosing(glazed(), proposed)
  expect master.recipe == glazed().recipe and master.cents == 430
}

test "and so it does for a richer one that misses a star" {
  batch = Pick.numbered(1).batch()
  rich = [run(1, 4), run(4, 5), run(5, 5), run(3, 6), run(1, 5), run(4, 4), run(1, 4)]
  expect following(batch, rich).stars() == 2 and following(batch, rich).takings() > 475
  expect Master.choosing(batch, rich).recipe == batch.recipe
}
