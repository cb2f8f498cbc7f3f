// Where things are in the picture of the channel, in its own units.
import ./row { Place, row_size }

pub const pitch = 144.0
pub const width = pitch * F64(row_size)
pub const height = 350.0
pub const oil_level = 178.0

pub fn middle_of(place: Place) -> F64 { (F64(place) + 0.5) * pitch }
