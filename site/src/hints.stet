// Works out what to suggest to a player who's stuck.
import ./coach { run_name }
import ./game { Game }
import ./routes
import ./row { Run }

pub data Hint { text: Text, run: Run? = none }

// The featured word comes first, then the side orders, and then the browning.
pub fn hint_for(game: Game) -> Hint {
  // Taking a hint never burns anything, and never passes up an order that could be sold now.
  claim if result.run is some(run) { not game.row.flipped(run).is_burnt() }
  claim if result.run is not none {
    every word in game.batch.orders() { game.has_sold(word) or not game.row.shows(word) }
  }

  unsold = game.batch.orders().filter(word => not game.has_sold(word))
  if unsold.first_where(word => game.row.shows(word)) is some(word) {
    return Hint { text: "Sell {word} before you flip." }
  }

  for word in unsold {
    if routes.to_word(game.row, word) is some(route) { return along(route, word) }
    if word == game.batch.featured {
      return Hint { text: "{word} can't be made from here without burning. Undo, or start over." }
    }
  }

  if routes.to_golden(game.row) is some(route) and not route.is_empty() {
    return along(route, "An all-golden batch")
  }

  if game.stars() == 3 {
    return Hint { text: "You have all three stars. Serve the batch!" }
  }

  Hint { text: "No more stars can be won from here. Serve, or undo." }
}

fn along(route: [Run], goal: Str) -> Hint {
  flips = route.size.with_noun("flip", "flips")
  Hint { text: "{goal} is {flips} away. Flip {run_name(route[0])}.", run: route[0] }
}
