// Divides the search by a weighted total of several pumps' steps. Where two pumps feed the same
// amine, splitting one's range gets nowhere, since the other makes up the difference. A cut on
// their total feed settles both at once.

import ./blend { Blend, dot }
import ./lattice
import ./plant { max_amines }
import ./relaxation { Hint, slack }
import ./rules { Region, Rule, Setting, Weights, meets }

// With larger weights, a hint isn't precise enough to say whether its total is whole.
const max_weight = 100_000

// A cut is scaled up to about the size of the other rules, so that a mixture of them stays precise.
const scaled_weight = 1_000_000_000
const max_total = scaled_weight * 1_000_000

// Returns two rules that both miss the hint's fractional steps. They cut where the settings that
// are within the budget lie thinnest, so that few cuts are needed.
pub fn around(hint: Hint, region: Region, costs: Weights, budget: Int) -> (Rule, Rule)? {
  // No whole setting falls between them.
  claim if result is some((below, above)) {
    every setting: Setting { meets(setting, below) or meets(setting, above) }
  }

  weights = try thinnest_fractional(hint, region, Blend.of_ints(costs), F64(budget))
  most = dot(Blend.of_ints(weights), hint.steps).floor().to_int_clamped(-max_total, max_total)
  (Rule.at_most(weights, most), Rule.more_than(weights, most))
}

fn thinnest_fractional(hint: Hint, region: Region, costs: Blend, budget: F64) -> Weights? {
  // Each edge is followed until it's over the budget or wider than the region. Neither is taken as
  // zero, since a shape that's flat has no thinnest direction.
  spare = max(budget - dot(costs, hint.steps), 1.0)
  widths = Blend.of(List.filled_by(max_amines, pump => {
    F64(region.high[pump] - region.low[pump]) + 0.01
  }))

  edges = try hint.edges
  spans = edges.map(edge => edge / max(dot(costs, edge) / spare, (edge / widths).largest_part()))
  for direction in lattice.thin_directions(spans) {
    total = dot(direction, hint.steps)
    largest = direction.largest_part()
    if largest <= F64(max_weight) and (total - total.round()).abs() > slack * largest {
      return whole_weights(direction * (F64(scaled_weight) / largest).floor())
    }
  }

  none
}

fn whole_weights(direction: Blend) -> Weights {
  var weights: Weights = [0; max_amines]
  for pump, part in direction.parts {
    weights[pump] = part.to_int(-scaled_weight, scaled_weight) else panic("it's scaled to fit")
  }

  weights
}
