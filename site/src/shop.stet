// The page's state, which is saved as it changes, and everything that the player can do to it.
import storage
import ./tumble
import ./menu { Pick }
import ./row { Run }
import ./session { Session }

live saved = storage.slot("session", Session {})

pub live pick = @saved.value.pick
pub live batch = @pick.batch()
pub live game = @saved.value.play(@batch)

pub live can_flip = not @game.row.is_burnt()

pub fn flip(run: Run) {
  if not @can_flip { return }
  @saved.change(it => it.steps.push(:flip(run)))
  tumble.play(run)
}

pub live offers = @game.offers()

pub fn sell(word: Str) {
  if not @offers.any(offer => offer.word == word) { return }
  @saved.change(it => it.steps.push(:sell(word)))
}

pub fn sell_all() {
  for offer in copy @offers { sell(offer.word) }
}

pub live has_begun = not @game.flips.is_empty()

pub fn undo() {
  run = @game.flips.last() else return
  tumble.play(run, is_backward: true)
  @saved.change(it => it.undo())
}

pub fn start_over() { open(@pick) }

pub fn open(chosen: Pick) {
  tumble.stop()
  @saved.set(Session { pick: chosen })
}
