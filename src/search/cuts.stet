// Divides the search by a weighted total of several pumps' steps. Where two pumps feed the same
// amine, splitting one's range gets nowhere, since the other makes up the difference. A cut on
// their total feed settles both at once.

import ../pumps { Setting, max_amines }
import ../rules { Region, Rule, Weights, meets }
import ./lattice
import ./relaxation { Corner }
import ./vector { Vector, dot }

// With larger weights, a cut's total might not fit in an Int.
const max_weight = 1_000_000_000_000

// No width is taken as zero, since a shape that's flat has no thinnest direction.
const least_width = 0.01

// Returns two rules that both miss the corner's fractional steps. They cut where the settings that
// are within the budget and meet `rules` lie thinnest, so that few cuts are needed.
pub fn around(
  corner: Corner,
  region: Region,
  costs: Weights,
  budget: Int,
  rules: [Rule],
) -> (Rule, Rule)? {
  // No whole setting falls between them.
  claim if result is some((below, above)) {
    every setting: Setting { meets(setting, below) or meets(setting, above) }
  }

  for direction in lattice.thin_directions(spans(corner, region, costs, budget, rules)) {
    weights = whole_weights(direction) else continue
    most = corner.whole_below(weights) else continue
    return (Rule.at_most(weights, most), Rule.more_than(weights, most))
  }

  none
}

// How far the settings reach from the corner along each edge.
fn spans(
  corner: Corner,
  region: Region,
  costs: Weights,
  budget: Int,
  rules: [Rule],
) -> List<Vector> {
  // Each edge is followed until it's over the budget or wider than the region.
  steps = corner.rough_steps()
  prices = Vector.of_ints(costs)
  spare = max(F64(budget) - dot(prices, steps), 1.0)
  widths = Vector.of(List.filled_by(max_amines, pump => {
    F64(region.high[pump] - region.low[pump]) + least_width
  }))

  var spans = corner.rough_edges().map(edge => {
    edge / max(dot(prices, edge) / spare, (edge / widths).largest_part())
  })

  // A rule that the corner doesn't touch can still leave only a sliver, as a tight ceiling does. So
  // a span also ends where it would break a rule, even with the help of all the other spans.
  for rule in rules {
    weights = Vector.of_ints(rule.weights)
    excess = max(dot(weights, steps) - F64(rule.least), least_width)
    room = excess + spans.sum(span => max(dot(weights, span), 0.0))
    for edit span in spans {
      loss = -dot(weights, span)
      if loss > room { span *= room / loss }
    }
  }

  spans
}

fn whole_weights(direction: Vector) -> Weights? {
  var weights: Weights = [0; max_amines]
  for pump, part in direction.parts { weights[pump] = try part.to_int(-max_weight, max_weight) }
  weights
}
