// The page's state, which is saved as it changes, and everything that the player can do to it.
import storage
import ./game { Game, Sale, chef_takings }
import ./hints { Hint, hint_for }
import ./menu { Pick }
import ./overlay
import ./records { Best, Records }
import ./row { Run }
import ./session { Session, Step }
import ./sound
import ./tumble

live saved = storage.slot("session", Session {}, on.outside_change: follow_other_tab())
live saved_records = storage.slot("records", Records {})

pub live bests = @saved_records.value

pub live pick = @saved.value.pick
pub live batch = @pick.batch()
pub live game = @saved.value.play(@batch)

pub live chef_cents = chef_takings(@batch)

// A receipt or a flip in the air would be for a batch that's no longer there.
fn follow_other_tab() {
  tumble.stop()
  if overlay.shown == :receipt { overlay.close() }
}

pub live can_flip = not @game.row.is_burnt()

pub fn flip(run: Run) {
  if not @can_flip { return }
  @saved.change(it => it.steps.push(:flip(run)))
  tumble.play(run)
  sound.flip(run.last - run.first + 1)
  if @game.row.is_burnt() { sound.smoke_alarm() }
}

pub live offers = @game.offers()

pub fn sell(word: Str) { sell_each(@offers.filter(offer => offer.word == word)) }

pub fn sell_all() { sell_each(copy @offers) }

fn sell_each(sales: [Sale]) {
  if sales.is_empty() { return }
  @saved.change(it => it.steps.append(sales.map(sale => Step.sell(sale.word))))
  sound.sale()
}

pub live has_begun = not @game.flips.is_empty()

pub fn undo() {
  run = @game.flips.last() else return
  tumble.play(run, is_backward: true)
  cooking = copy @batch
  @saved.change(it => it.undo(cooking))
}

pub fn start_over() { open(@pick) }

pub fn open(chosen: Pick) {
  tumble.stop()
  @saved.set(Session { pick: chosen })
}

// Sells whatever is still showing, so that it isn't lost by a slip, and records the result.
// The batch stays as it is, for a player who wants to go back and do better.
pub fn serve() {
  sell_all()
  sound.stars(@game.stars())
  if @game.stars() == 0 or @pick is :surprise(_) { return }
  (served, score) = (@pick, Best { stars: @game.stars(), cents: @game.takings() })
  @saved_records.change(it => it.add(served, score))
}

pub fn draw_surprise() -> Pick { :surprise(u32(Random.below(1_000_000_000))) }

// A hint is good only for the game that it was asked for.
var asked: (Game, Hint)? = none

pub live hint = if @asked is some((game, hint)) and game == @game { some(hint) } else { none }

pub fn ask_for_hint() {
  if @can_flip { @asked = (@game, hint_for(@game)) }
}
