// The chef's recipe, shown a flip at a time. The player's own batch waits as it was.
import icons { Icon }
import ./coach { run_name }
import ./game { cooked_by_chef }
import ./paddle
import ./prices { money }
import ./shop
import ./tumble

// How many of the recipe's flips have been made.
var step: Size? = none

pub live is_on = @step is not none

// What the fryer, the tickets and the till show.
pub live game = if @step is some(flips) { cooked_by_chef(shop.batch, flips) } else { shop.game }

pub live next_run = if @step is some(flips) { shop.batch.recipe.get(flips) } else { none }

pub fn begin() {
  paddle.put_down()
  tumble.stop()
  @step = 0
}

pub fn end() {
  tumble.stop()
  @step = none
}

fn forward() {
  tumble.play(@next_run else return)
  @step = @game.flips.size + 1
}

fn back() {
  tumble.play(@game.flips.last() else return, is_backward: true)
  @step = @game.flips.size - 1
}

task end_with_the_batch {
  restart on shop.pick

  @step = none
}

live commentary = if @next_run is some(run) {
  "Move {@game.flips.size + 1} of {shop.batch.recipe.size}: the chef flips {run_name(run)}."
} else {
  "That's three stars and {money(@game.takings())}, with nothing burnt."
}

pub view Lesson() {
  <section class="counter" aria-label="The chef's recipe">
    <p role="status">{@commentary}</p>
    <div class="controls">
      <button disabled={@game.flips.is_empty()} on.click={back()}>
        <Icon name={icons.chevron_left}/>
        "Back"
      </button>
      <button class="primary" autofocus disabled={@next_run is none} on.click={forward()}>
        "Next flip"
        <Icon name={icons.chevron_right}/>
      </button>
      <button autofocus={@next_run is none} on.click={end()}>"Return to my batch"</button>
    </div>
  </section>
}
