// The page's state, which is saved as it changes, and everything that the player can do to it.
import storage
import ./tumble
import ./row { Run }
import ./session { Session }

live saved = storage.slot("session", Session {})

pub live pick = @saved.value.pick
pub live batch = @pick.batch()
pub live game = @saved.value.play(@batch)

pub live can_flip = not @game.row.is_burnt()

pub fn flip(run: Run) {
  if not @can_flip { return }
  @saved.change(it => it.steps.push(:flip(run)))
  tumble.play(run)
}

pub live offers = @game.offers()

pub fn sell(word: Str) {
  if not @offers.any(offer => offer.word == word) { return }
  @saved.change(it => it.steps.push(:sell(word)))
}

pub fn sell_all() {
  for offer in copy @offers { sell(offer.word) }
}
