// The page's state, which is saved as it changes, and everything that the player can do to it.
import storage
import worker
import ./game { Game, Sale, chef_takings }
import ./hints { Hint, hint_for }
import ./ledger
import ./master { Master }
import ./menu { Pick }
import ./overlay
import ./records { Best, score_of }
import ./rosettes { Marks }
import ./row { Run }
import ./session { Session, Step }
import ./sound
import ./tumble

live saved = storage.slot("session", Session {}, on.outside_change: follow_other_tab())

pub live pick = @saved.value.pick
pub live batch = @pick.batch()
pub live game = @saved.value.play(@batch)

pub live chef_cents = chef_takings(@batch)

pub live is_gold_given_up = ledger.records.given_up.has(@pick)

var latest_master: Master? = none

// These are none for a moment after a batch opens.
live master = if @latest_master is some(it) and it.batch == @batch { some(it) } else { none }

pub live marks = @master.map(it => {
  Marks { chef: @chef_cents, master: it.cents, is_gold_given_up: @is_gold_given_up }
})

// The search is made on another thread, if there's one to be had, so that play goes on meanwhile.
task find_master {
  restart on @batch

  // The batch is drawn first, and one that's only passed through costs no search.
  await sleep(100ms)
  if @master is not none { return }
  dealt = copy @batch
  @latest_master = await worker.run(() => Master(dealt)) else Master(dealt)
}

// Finds the master here and now, for what can't wait for the search.
pub fn need_master() -> Master {
  found = @master else Master(@batch)
  @latest_master = found
  found
}

// A receipt or a flip in the air would be for a batch that's no longer there.
fn follow_other_tab() {
  tumble.stop()
  if overlay.shown == :receipt { overlay.close() }
}

// Every change to the session goes through here. A tab that was frozen, or is a moment behind, may
// be showing a game that another has moved on from. Then it only catches up, and returns false.
fn save(next: Session) -> Bool {
  shown = copy @saved.value
  @saved.change(it => {
    if it != shown { return false }
    it = copy next
    true
  })
}

// If this tab was behind, it catches up and returns false.
pub fn is_up_to_date() -> Bool {
  shown = copy @saved.value
  @saved.read_again()
  @saved.value == shown
}

fn add_steps(take steps: List<Step>) -> Bool {
  save(Session { pick: @pick, steps: @saved.value.steps + steps })
}

pub live can_flip = not @game.row.is_burnt()

pub fn flip(run: Run) {
  if not @can_flip or not add_steps([:flip(run)]) { return }
  tumble.play(run)
  sound.flip(run.last - run.first + 1)
  if @game.row.is_burnt() { sound.smoke_alarm() }
}

pub live offers = @game.offers()

pub fn sell(word: Str) { sell_each(@offers.filter(offer => offer.word == word)) }

pub fn sell_all() { sell_each(copy @offers) }

// Returns false if this tab was behind.
fn sell_each(sales: [Sale]) -> ignorable Bool {
  if not add_steps(sales.map(sale => Step.sell(sale.word))) { return false }
  if not sales.is_empty() { sound.sale() }
  true
}

pub live has_begun = not @game.flips.is_empty()

pub fn undo() {
  run = @game.flips.last() else return
  var undone = copy @saved.value
  undone.undo(@batch)
  if save(undone) { tumble.play(run, is_backward: true) }
}

// A batch that opens with a word showing can have a sale before its first flip.
pub live can_start_over = @has_begun or not @game.sales.is_empty()

pub fn start_over() { open(@pick) }

// The game that this replaces is recorded as if it had been served, unless this tab was behind.
pub fn open(chosen: Pick) {
  tumble.stop()
  (left, score) = (@pick, score_now())
  if save(Session { pick: chosen }) { record(left, score) }
}

// Sells whatever is still showing, so that it isn't lost by a slip, shows the receipt and records
// the result. The batch stays as it is, for a player who wants to go back and do better.
pub fn serve() {
  if not sell_each(copy @offers) { return }
  overlay.show(:receipt)
  sound.stars(@game.stars())
  record_game()
}

pub fn record_game() { record(@pick, score_now()) }

fn score_now() -> Best? { score_of(@pick, @game, marks_now()) }

// A game with three stars is judged at once, since the tab could close before the search ends. And
// another tab may have won or given up the gold without this one hearing.
fn marks_now() -> Marks? {
  if @game.as_served().stars() == 3 { _ = need_master() }
  ledger.read_again()
  @marks
}

pub fn has_won_gold() -> Bool {
  marks_now()?.won_by(@game) == :gold or ledger.records.best(@pick).rosette == :gold
}

fn record(played: Pick, score: Best?) {
  if score is some(earned) { ledger.record(played, earned) }
}

pub fn draw_surprise() -> Pick { :surprise(u32(Random.below(1_000_000_000))) }

// A hint is good only for the game that it was asked for.
var asked: (Game, Hint)? = none

pub live hint = if @asked is some((game, hint)) and game == @game { some(hint) } else { none }

pub fn ask_for_hint() {
  if @can_flip { @asked = (@game, hint_for(@game)) }
}
