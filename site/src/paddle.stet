// Where the paddle is. A run is chosen by its two ends, and choosing the second end flips it.
import ./row { Place, Run }
import ./shop

// The end that has been chosen, if any.
pub var anchor: Place? = none

// The place that's being pointed at, which will be the next end.
var aim: Place = 0

pub live run = Run.between(@anchor else @aim, @aim)

pub fn aim_at(place: Place) { @aim = place }

pub fn choose(place: Place) {
  if not shop.can_flip { return }
  @aim = place
  if @anchor is none {
    @anchor = place
    return
  }

  shop.flip(@run)
  @anchor = none
}
