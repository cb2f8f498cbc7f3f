// Where things are in the picture of the channel, in its own units.
import ./row { Place, row_size }

pub const pitch = 144.0
pub const width = pitch * F64(row_size)
pub const height = 350.0
pub const oil_level = 178.0

// app.css has the same figure, as --channel-aspect.
expect (width / height).to_fixed(2) == "2.47"

pub fn middle_of(place: Place) -> F64 { (F64(place) + 0.5) * pitch }

// The place that's nearest to a point this far across the picture, from 0 to 1.
pub fn place_at(across: F64) -> Place {
  (across * F64(row_size)).floor().to_int_clamped(0, row_size - 1)
}

expect [-0.3, 0.0, 0.16, 0.17, 0.99, 1.4].map(place_at) == [0, 0, 0, 1, 5, 5]
