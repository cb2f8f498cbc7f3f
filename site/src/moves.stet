// Everything that the player can do to the open game. In a tab that's behind, each only catches up.
import ./game { Sale }
import ./judge
import ./menu { Pick }
import ./overlay
import ./row { Run }
import ./session { Session, Step }
import ./shop
import ./sound
import ./tumble

fn try_steps(take steps: List<Step>) -> Bool {
  shop.try_save(Session { pick: shop.pick, steps: shop.session.steps + steps })
}

pub fn flip(run: Run) {
  if not shop.can_flip or not try_steps([:flip(run)]) { return }
  tumble.play(run)
  sound.flip(run.last - run.first + 1)
  if shop.game.row.is_burnt() { sound.smoke_alarm() }
}

pub fn sell(word: Str) { sell_each(shop.offers.filter(offer => offer.word == word)) }

pub fn sell_all() { sell_each(copy shop.offers) }

// Returns false if this tab was behind.
fn sell_each(sales: [Sale]) -> ignorable Bool {
  if not try_steps(sales.map(sale => Step.sell(sale.word))) { return false }
  if not sales.is_empty() { sound.sale() }
  true
}

pub fn undo() {
  run = shop.game.flips.last() else return
  var undone = copy shop.session
  undone.undo(shop.batch)
  if shop.try_save(undone) { tumble.play(run, is_backward: true) }
}

pub fn start_over() { open(shop.pick) }

// The game that this replaces is recorded as if it had been served.
pub fn open(chosen: Pick) {
  tumble.stop()
  left = judge.weigh_game()
  if shop.try_save(Session { pick: chosen }) { judge.record(left) }
}

pub fn draw_surprise() -> Pick { :surprise(u32(Random.below(1_000_000_000))) }

// Sells whatever is still showing, so that it isn't lost by a slip, shows the receipt and records
// the result. The batch stays as it is, for a player who wants to go back and do better.
pub fn serve() {
  if not sell_each(copy shop.offers) { return }
  overlay.show(:receipt)
  sound.stars(shop.game.stars())
  judge.record(judge.weigh_game())
}
