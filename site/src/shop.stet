// The batch that's open and the player's game of it, which are saved as they change. Tabs share
// them, so nothing here lets a tab that's behind save over what it hasn't shown.
import storage
import ./overlay
import ./session { Session }
import ./tumble

live saved = storage.slot("session", Session {}, on.outside_change: follow_other_tab())

pub live session = @saved.value

pub live pick = @session.pick
pub live batch = @pick.batch()
pub live game = @session.play(@batch)

pub live offers = @game.offers()

pub live can_flip = not @game.row.is_burnt()

pub live has_begun = not @game.flips.is_empty()

// A batch that opens with a word showing can have a sale before its first flip.
pub live can_start_over = @has_begun or not @game.sales.is_empty()

// Every change to the session goes through here. A tab that was frozen, or is a moment behind, may
// be showing a game that another has moved on from. Then it only catches up, and returns false.
pub fn try_save(next: Session) -> Bool {
  shown = copy @session
  @saved.change(it => {
    if it != shown { return false }
    it = copy next
    true
  })
}

pub type Lag = was_behind | was_up_to_date

// Reads the saved session again, and shows the newer game if there is one.
pub fn catch_up() -> Lag {
  shown = copy @session
  @saved.read_again()
  if @session == shown { :was_up_to_date } else { :was_behind }
}

// A receipt or a flip in the air would be for a batch that's no longer there.
fn follow_other_tab() {
  tumble.stop()
  if overlay.shown == :receipt { overlay.close() }
}
