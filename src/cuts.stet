// Divides the search by a weighted total of several pumps' steps. Where two pumps feed the same
// amine, splitting one's range gets nowhere, since the other makes up the difference. A cut on
// their total feed settles both at once.

import ./blend { Blend, dot }
import ./lattice
import ./plant { max_amines }
import ./relaxation { Corner }
import ./rules { Region, Rule, Setting, Weights, meets }

// With larger weights, a cut's total might not fit in an Int.
const max_weight = 1_000_000_000_000

// Returns two rules that both miss the corner's fractional steps. They cut where the settings that
// are within the budget lie thinnest, so that few cuts are needed.
pub fn around(corner: Corner, region: Region, costs: Weights, budget: Int) -> (Rule, Rule)? {
  // No whole setting falls between them.
  claim if result is some((below, above)) {
    every setting: Setting { meets(setting, below) or meets(setting, above) }
  }

  for direction in lattice.thin_directions(
    spans(corner, region, Blend.of_ints(costs), F64(budget))
  ) {
    weights = whole_weights(direction) else continue
    most = corner.whole_below(weights) else continue
    return (Rule.at_most(weights, most), Rule.more_than(weights, most))
  }

  none
}

// Each edge is followed until it's over the budget or wider than the region. Neither is taken as
// zero, since a shape that's flat has no thinnest direction.
fn spans(corner: Corner, region: Region, costs: Blend, budget: F64) -> List<Blend> {
  spare = max(budget - dot(costs, corner.rough_steps()), 1.0)
  widths = Blend.of(List.filled_by(max_amines, pump => {
    F64(region.high[pump] - region.low[pump]) + 0.01
  }))

  corner.rough_edges()
    .map(edge => edge / max(dot(costs, edge) / spare, (edge / widths).largest_part()))
}

fn whole_weights(direction: Blend) -> Weights? {
  var weights: Weights = [0; max_amines]
  for pump, part in direction.parts { weights[pump] = try part.to_int(-max_weight, max_weight) }
  weights
}
