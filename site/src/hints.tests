import sim
import ./game { following }
import ./menu { Pick, batch_count }
import ./row { all_runs }
import ./samples { recipe, run, selling_all }

test "the hints go from the featured word to the sides, and then to the browning" {
  expect hint_for(selling_all([]))
    == Hint { text: "GLAZED is 1 flip away. Flip 2 to 4.", run: run(2, 4) }
  expect hint_for(selling_all(recipe(0))).text.starts_with("JAM is 1 flip away.")
  expect hint_for(selling_all(recipe(1))).text.starts_with("An all-golden batch is 4 flips away.")
  expect hint_for(selling_all(recipe(5))).text.starts_with("You have all three stars.")
}

test "a hint owns up when the goal is out of reach" {
  expect hint_for(selling_all(List.filled(10, run(1, 6))))
    == Hint { text: "GLAZED can't be made from here without burning. Undo, or start over." }

  // JAM shows after the second flip, but isn't sold, and the ten flips run out.
  var spent = selling_all([run(2, 4)])
  for next in [run(1, 6), run(3, 5)] + List.filled(7, run(1, 6)) { expect spent.flip(next) }
  expect spent.stars() == 2
  expect hint_for(spent) == Hint { text: "No more stars can be won from here. Serve, or undo." }
}

// Does as the hints say until they have no flip to suggest, and returns the stars that it ends
// with.
fn stars_from_hints(take game: Game) -> Int {
  game.sell_all()
  while hint_for(game).run is some(next) {
    expect game.flip(next) and not game.row.is_burnt()
    game.sell_all()
  }

  game.stars()
}

// The first of the shortest ways to batch 17's BAKERY leaves no time for KELP and KIT.
test "following the hints earns three stars on every numbered batch, and burns nothing" {
  set_time_limit(120s)
  for number in 1..=batch_count {
    expect (number, stars_from_hints(Game(Pick.numbered(number).batch()))) == (number, 3)
  }
}

// A surprise, after the first flips of the chef's recipe.
fn begun_by_chef(seed: u32, flips: Int) -> Game {
  batch = Pick.surprise(seed).batch()
  following(batch, batch.recipe[..flips])
}

type RecipeFlips = Int where 0 <= it <= 8

test "the hints finish any batch as well as the chef would" (seed: u32, flips: RecipeFlips) {
  set_time_limit(5m)
  expect stars_from_hints(begun_by_chef(seed, flips)) == 3
}

// The most stars that any flips at all can end with, found by trying them all.
fn most_stars(game: Game) -> Int {
  var most = game.stars()
  for next in all_runs {
    if most == 3 or game.row.flipped(next).is_burnt() { continue }
    var later = copy game
    later.flip(next)
    for order in game.batch.orders() { later.sell(order) }
    most = max(most, most_stars(later))
  }

  most
}

// The player leaves the recipe at some point, and asks for help after the fifth flip.
test "the hints win every star that's still to be had" (seed: u32) {
  set_time_limit(5m)
  var game = begun_by_chef(seed, sim.one_of([4, 3, 1]))
  while game.flips.size < 5 {
    game.flip(sim.one_of(all_runs))
    game.sell_all()
  }

  expect stars_from_hints(game) == most_stars(game)
}

// Generated games seldom spoil the browning while the side orders can still be made. These flips
// nearly do, and some sixth flips finish the job.
test "the hints still win the side orders' star once the browning's is lost" {
  set_time_limit(120s)
  sixth = all_runs[each(0..all_runs.size)]
  var game = Game(Pick.numbered(6).batch())
  for next in [run(4, 5), run(5, 5), run(6, 6), run(2, 3), run(5, 5), sixth] {
    game.flip(next)
    game.sell_all()
  }

  expect stars_from_hints(game) == most_stars(game)
}

test "each goal is just as many flips away as the hints say" {
  var game = Game(Pick.numbered(each(1, 12, 17, 18)).batch())
  while hint_for(game).run is not none {
    (goal, some(rest)) = hint_for(game).text.cut_text(" is ") else panic("a hint names its goal")
    flips = rest.cut(' ').0.to_int() else panic("a hint counts its flips")
    for _ in 0..flips {
      expect not game.row.shows(goal) and game.stars() < 3
      game.flip(hint_for(game).run else panic("the hints stopped short of {goal}"))
      game.sell_all()
    }

    expect if goal == "An all-golden batch" { game.row.is_golden() } else { game.row.shows(goal) }
  }
}
