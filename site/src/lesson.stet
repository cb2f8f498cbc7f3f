// The chef's recipe or the master's, shown a flip at a time. The player's own batch waits as it
// was.
import icons { Icon }
import widgets/dialog
import ./coach { run_name }
import ./game { Game, following }
import ./judge
import ./ledger
import ./paddle
import ./prices { money }
import ./rivals
import ./row { Run }
import ./shop
import ./tumble

type Cook = chef | master

// Whose recipe is on show, and how many of its flips have been made.
data Showing { cook: Cook, recipe: List<Run>, flips: Size = 0 }

var showing: Showing? = none

pub live is_on = @showing is not none

pub live title = @showing.map(it => "The {it.cook.name}'s recipe")

// The recipe's game, as far as it has been shown.
pub live game = @showing.map(it => following(shop.batch, it.recipe[..it.flips]))

pub live next_run = if @showing is some(it) { it.recipe.get(it.flips) } else { none }

pub fn watch_chef() { begin(:chef, shop.batch.recipe) }

pub action watch_master() {
  skip if running

  if shop.catch_up() == :was_behind { return }
  if not judge.weigh_game().has_gold {
    if not await ask_to_give_up_gold() or shop.catch_up() == :was_behind { return }
    ledger.give_up_gold(shop.pick)
  }

  judge.record(judge.weigh_game())
  begin(:master, rivals.find_master_now().recipe)
}

fn ask_to_give_up_gold() -> Bool {
  detail = if rivals.is_gold_given_up {
    "You've already given up this batch's gold, so its games win silver at most."
  } else {
    "Watching gives up this batch's gold for good. Its games will then win silver at most."
  }

  await dialog.confirm(
    "Watch the master?",
    detail: detail,
    accept: "Watch, and give up gold",
    decline: "Keep trying",
    is_destructive: true,
  )
}

// The answer would be about a game that another tab has replaced.
task drop_question_when_game_changes {
  restart on shop.pick, shop.game

  watch_master.stop()
}

fn begin(cook: Cook, recipe: [Run]) {
  paddle.put_down()
  tumble.stop()
  @showing = Showing { cook, recipe }
}

pub fn end() {
  tumble.stop()
  @showing = none
}

fn forward() {
  tumble.play(@next_run else return)
  if edit @showing is some(it) { it.flips += 1 }
}

fn back() {
  tumble.play(@game?.flips.last() else return, is_backward: true)
  if edit @showing is some(it) { it.flips -= 1 }
}

task end_with_the_batch {
  restart on shop.pick

  @showing = none
}

fn commentary(game: Game) -> Text {
  if @showing is some(it) and @next_run is some(run) {
    move = "Move {it.flips + 1} of {it.recipe.size}: the {it.cook.name} flips {run_name(run)}."
    if it.flips > 0 or game.sales.is_empty() { return move }
    opening_words = game.sales.map(sale => sale.word).join(" and ")
    return "Sell {opening_words} first, and then sell all after each flip. {move}"
  }

  "That's three stars and {money(game.takings())}, with nothing burnt."
}

pub view Lesson(game: Game) {
  <section class="counter" aria-label={@title}>
    <p role="status">{commentary(game)}</p>
    <div class="controls">
      <button disabled={game.flips.is_empty()} on.click={back()}>
        <Icon name={icons.chevron_left}/>
        "Back"
      </button>
      <button class="primary" autofocus disabled={@next_run is none} on.click={forward()}>
        "Next flip"
        <Icon name={icons.chevron_right}/>
      </button>
      <button autofocus={@next_run is none} on.click={end()}>"Return to my batch"</button>
    </div>
  </section>
}
