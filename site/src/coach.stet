// The line of advice under the fryer.
import ./game { Game }
import ./row { Doughnut, Row, Run, all_runs, burnt_shade }

// What to say while the paddle is down.
pub fn advice(game: Game) -> Text {
  if game.row.is_burnt() {
    return "You've burnt {named(game.row, it => it.is_burnt())}! Undo that flip, or start over."
  }

  if game.flips.is_empty() {
    return "Drag across a run, or pick its two ends. Fry {game.batch.featured}!"
  }

  for word in game.batch.orders() {
    if game.row.shows(word) and not game.has_sold(word) { return "{word} is up! Sell it." }
  }

  if game.stars() == 3 {
    return "Every order is sold and every face is golden. Serve them!"
  }

  if not has_safe_flip(game.row) { return "Any flip now would burn something. Serve, or undo." }
  if game.row.doughnuts.any(is_catching) {
    return "Careful! The next flip has to turn {named(game.row, is_catching)}."
  }

  next = game.batch.orders().first_where(word => not game.has_sold(word))
  if next is some(word) { return "Work toward {word}, and keep both sides browning." }
  "The orders are sold. Now fry every face golden, which takes 3 to 5 pips."
}

// What to say while the paddle is held under a run.
pub fn forecast(row: Row, run: Run) -> Text {
  after = row.flipped(run)
  if after.is_burnt() { return "Flipping {run_name(run)} would burn something." }
  if run.first == run.last {
    return "Pick the other end, or this one again to flip it alone."
  }

  "Flipping {run_name(run)} makes {after.tops()}."
}

pub fn run_name(run: Run) -> Text {
  if run.first == run.last { "{run.first + 1}" } else { "{run.first + 1} to {run.last + 1}" }
}

fn is_catching(doughnut: Doughnut) -> Bool { doughnut.under.shade == burnt_shade - 1 }

fn has_safe_flip(row: Row) -> Bool { all_runs.any(run => not row.flipped(run).is_burnt()) }

// Names some of the row's doughnuts by their numbers, as in "doughnuts 1, 2 and 5".
fn named(row: Row, is_meant: fn(Doughnut) -> Bool) -> Text {
  var numbers = List<Text>()
  for place, doughnut in row.doughnuts {
    if is_meant(doughnut) { numbers.push("{place + 1}") }
  }

  last = numbers.pop() else panic("callers check that there's one to name")
  if numbers.is_empty() { "doughnut {last}" } else { "doughnuts {numbers.join(", ")} and {last}" }
}
