import ./menu { Pick, batch_count }
import ./samples { glazed, recipe, run }

fn selling_all(runs: [Run]) -> Game {
  var game = Game(glazed())
  for each_run in runs {
    game.flip(each_run)
    game.sell_all()
  }

  game
}

test "the hints go from the featured word to the sides, and then to the browning" {
  expect hint_for(selling_all([]))
    == Hint { text: "GLAZED is 1 flip away. Flip 2 to 4.", run: run(2, 4) }
  expect hint_for(selling_all(recipe(0))).text.starts_with("JAM is 1 flip away.")
  expect hint_for(selling_all(recipe(1))).text.starts_with("An all-golden batch is 4 flips away.")
  expect hint_for(selling_all(recipe(5))).text.starts_with("You have all three stars.")
}

test "a hint owns up when the goal is out of reach" {
  expect hint_for(selling_all(List.filled(10, run(1, 6))))
    == Hint { text: "GLAZED can't be made from here without burning. Undo, or start over." }

  // JAM shows after the second flip, but isn't sold, and the ten flips run out.
  var spent = selling_all([run(2, 4)])
  for next in [run(1, 6), run(3, 5)] + List.filled(7, run(1, 6)) { expect spent.flip(next) }
  expect spent.stars() == 2
  expect hint_for(spent) == Hint { text: "No more stars can be won from here. Serve, or undo." }
}

test "following the hints earns a star on every numbered batch, and burns nothing" {
  set_time_limit(120s)
  for number in 1..=batch_count {
    var game = Game(Pick.numbered(number).batch())
    while hint_for(game).run is some(next) {
      expect game.flip(next)
      game.sell_all()
    }

    expect game.stars() >= 1
  }
}

// The first of the shortest ways to BAKERY leaves no time for KELP and KIT.
test "following the hints through batch 17 earns all three stars" {
  var game = Game(Pick.numbered(17).batch())
  while hint_for(game).run is some(next) {
    game.flip(next)
    game.sell_all()
  }

  expect game.stars() == 3
}
