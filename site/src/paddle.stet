// Where the paddle is. A run is chosen by its two ends, with one drag or with two presses.
import ./moves
import ./row { Place, Run }
import ./shop

// The end that has been chosen, if any.
var anchor: Place? = none

// The place that's being pointed at, which will be the next end.
var aim: Place = 0

// The pointer that's down in the channel, where it went down, and whether that's the first end.
data Grip { pointer: Int, from: Place, is_first_press: Bool }

var grip: Grip? = none

pub live is_held = @anchor is not none and shop.can_flip
pub live run = Run.between(@anchor else @aim, @aim)

pub fn is_anchored_at(place: Place) -> Bool { @anchor == place }

pub fn aim_at(place: Place) {
  if @grip is none { @aim = place }
}

// Chooses an end by its knob. The second end makes the flip.
pub fn choose(place: Place) {
  if not shop.can_flip or @grip is not none { return }
  @aim = place
  if @anchor is none { @anchor = place } else { flip_run() }
}

pub fn press(pointer: Int, place: Place) {
  // If this pointer seems to be down already, then the browser never reported its release.
  lose(pointer)
  if not shop.can_flip or @grip is not none { return }
  @grip = Grip { pointer, from: place, is_first_press: @anchor is none }
  @anchor = @anchor else place
  @aim = place
}

// A press that leaves its doughnut is a drag, which replaces any end that was chosen before it.
pub fn slide(pointer: Int, place: Place) {
  if @grip is some(held) {
    if held.pointer != pointer { return }
    if place != held.from {
      @anchor = held.from
      @grip = Grip { ..held, is_first_press: true }
    }
  }

  @aim = place
}

// A first press that never left its doughnut has chosen only one end, so it waits for the other.
pub fn release(pointer: Int) {
  held = @grip else return
  if held.pointer != pointer { return }
  @grip = none
  if not held.is_first_press or @anchor != @aim { flip_run() }
}

// Ends this pointer's gesture without a flip.
pub fn lose(pointer: Int) {
  if @grip?.pointer == pointer { put_down() }
}

pub fn put_down() {
  @anchor = none
  @grip = none
}

fn flip_run() {
  moves.flip(@run)
  put_down()
}

// An end that was chosen for one row means nothing in another, as after an undo.
task let_go_when_row_changes {
  restart on shop.game.row

  put_down()
}
