// Works out what to suggest to a player who's stuck.
import ./coach { run_name }
import ./game { Game }
import ./routes { Target }
import ./row { Row, Run }

pub data Hint { text: Text, run: Run? = none }

// A hint keeps every star that can still be won. Within that, it takes the shortest way to the
// featured word, then to each side order, and then to the browning.
pub fn hint_for(game: Game) -> Hint {
  // Taking a hint never burns anything, and never passes up an order that could be sold now.
  claim if result.run is some(run) { not game.row.flipped(run).is_burnt() }
  claim if result.run is not none {
    every word in game.batch.orders() { game.has_sold(word) or not game.row.shows(word) }
  }

  unsold = game.batch.orders().filter(word => not game.has_sold(word))
  if unsold.first_where(word => game.row.shows(word)) is some(word) {
    return Hint { text: "Sell {word} before you flip." }
  }

  for target in targets(game, unsold) {
    route = routes.to(game.row, target) else continue
    if route.is_empty() { break }
    return along(route, game.row, target)
  }

  featured = game.batch.featured
  if not game.has_sold(featured) {
    return Hint { text: "{featured} can't be made from here without burning. Undo, or start over." }
  }

  if game.stars() == 3 {
    return Hint { text: "You have all three stars. Serve the batch!" }
  }

  Hint { text: "No more stars can be won from here. Serve, or undo." }
}

// What's left to do for three stars, for two in either way, and for one.
fn targets(game: Game, unsold: [Text]) -> List<Target> {
  featured = unsold.filter(word => word == game.batch.featured)
  [
    Target { words: unsold, is_golden: true },
    Target { words: unsold },
    Target { words: featured, is_golden: true },
    Target { words: featured },
  ]
}

fn along(route: [Run], row: Row, target: Target) -> Hint {
  var goal = "An all-golden batch", flips = route.size
  if target.words.first() is some(word) {
    goal = word
    flips = flips_until(word, row, route)
  }

  text = "{goal} is {flips.with_noun("flip", "flips")} away. Flip {run_name(route[0])}."
  Hint { text, run: route[0] }
}

fn flips_until(word: Str, row: Row, route: [Run]) -> Size {
  for flips in 1..=route.size {
    if row.after(route[..flips]).shows(word) { return flips }
  }

  panic("a route shows each of its words")
}
