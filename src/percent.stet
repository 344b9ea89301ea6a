// A percentage in the layout. It isn't a plain Decimal, since that would be read in quotes too.

import json
import ./two_places

// 100%, in basis points, which are hundredths of a percent.
pub const whole = 10_000

pub type BasisPoints = Int where 0 <= it <= whole
pub data Percent { basis_points: BasisPoints }

pub const zero = Percent { basis_points: 0 }

pub Percent is StandIn {
  rejection = "must be a number from 0 to 100, with up to two decimal places"

  fn stand_in(self) -> json.RawJson { two_places.to_json(@basis_points) }

  fn from_stand_in(take raw: json.RawJson) -> Percent? {
    Percent { basis_points: try BasisPoints.of(try two_places.from_json(raw)) }
  }
}
