// The animation of a flip. The game has already moved on by the time it plays, so it can be cut
// short at any moment without losing anything.
import math { pi }
import ./layout { middle_of, oil_level }
import ./row { Place, Run }

const milliseconds = 520.0

// The run swings through an ellipse this flat, so that a long one stays in the picture.
const flatness = 0.26
const hop = 34.0

// `progress` goes from 0 to 1. Taking a flip back swings it the other way.
pub data Tumble { run: Run, is_backward: Bool, progress: F64 = 0.0 }

pub data Pose { x: F64, y: F64, angle: F64 = 0.0 }

pub var current: Tumble? = none

pub action play(run: Run, is_backward: Bool = false) {
  restart if running

  if Window.matches_media("(prefers-reduced-motion: reduce)") {
    @current = none
    return
  }

  @current = Tumble { run, is_backward }
  start = await Window.next_frame()
  loop {
    progress = (await Window.next_frame() - start) / milliseconds
    if progress >= 1.0 { break }
    @current = Tumble { run, is_backward, progress }
  }

  @current = none
}

pub fn stop() {
  play.stop()
  @current = none
}

// How far into the air the flip is, from 0 at each end to 1 in the middle.
pub fn Tumble.height(self) -> F64 { (@progress * pi).sin() }

// Where to draw the doughnut that ends up at a place. Half a turn of the whole run, about its
// middle, is just what reverses its order and swaps its faces.
pub fn pose(place: Place, tumble: Tumble?) -> Pose {
  at_rest = Pose { x: middle_of(place), y: oil_level }
  swing = tumble else return at_rest
  if not swing.run.has(place) { return at_rest }

  turn_left = (1.0 + (swing.progress * pi).cos()) / 2.0
  radians = turn_left * (if swing.is_backward { pi } else { -pi })
  pivot = (middle_of(swing.run.first) + middle_of(swing.run.last)) / 2.0
  arm = at_rest.x - pivot
  Pose {
    x: pivot + arm * radians.cos(),
    y: oil_level
      + arm * radians.sin() * flatness
      - hop * swing.height() * (1.0 - arm.abs() / 400.0),
    angle: radians * 180.0 / pi,
  }
}

test "a doughnut sets off upside down from its old place, and lands upright in its new one" (
  run: Run,
  place: Place,
  is_backward: Bool,
) {
  start = pose(place, Tumble { run, is_backward })
  expect start.x.round() == middle_of(run.mirror(place)) and start.y.round() == oil_level
  expect start.angle.abs().round() == (if run.has(place) { 180.0 } else { 0.0 })

  end = pose(place, Tumble { run, is_backward, progress: 1.0 })
  expect end.x.round() == middle_of(place) and end.y.round() == oil_level
  expect end.angle.abs().round() == 0.0
}
