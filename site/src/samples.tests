// A batch that was worked out by hand, for the tests of the rules.
import ./batch { Batch }
import ./game { Game }
import ./row { Row, Run }

// Places are counted from 1 here, as they are on the page.
pub fn run(first: Int, last: Int) -> Run { Run { first: first - 1, last: last - 1 } }

pub fn ends(of: Run) -> (Int, Int) { (of.first + 1, of.last + 1) }

// Flipping 2 to 4 shows GLAZED, and flipping the whole row then shows XJAMQV.
pub const start = Row.raw("GAMQED", "VZALJX")

pub fn recipe(whole_flips: Int) -> List<Run> { [run(2, 4)] + List.filled(whole_flips, run(1, 6)) }

pub fn glazed() -> Batch {
  Batch.verified(start, "GLAZED", ["JAM"], recipe(5)) else panic("the sample is sound")
}

// The sample's game after these flips, with all sold after each.
pub fn selling_all(runs: [Run]) -> Game {
  var game = Game(glazed())
  for each_run in runs {
    game.flip(each_run)
    game.sell_all()
  }

  game
}
