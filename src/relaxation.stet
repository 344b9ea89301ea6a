// Guides the search by solving an easier problem, in which a pump can run at part of a step. It
// uses the dual simplex method, in floats. The search checks each hint exactly, so a rounding error
// here can only make it slower.

import big { Integer }
import ./blend { Blend, dot }
import ./plant { max_amines }
import ./rules { Multiple, Region, Rule, Weights }

// Rounding can make the method go round in circles. It usually takes under 20 pivots.
const max_pivots = 200
const tolerance = 1.0e-11

// A smaller gain than this may be only the rounding in the weights of two amines that are alike.
const least_gain = 1.0e-9

// A hint's steps count as whole if they're this close.
pub const slack = 1.0e-6

// The largest multiple in a mixture.
const max_multiple = 1 << 56

pub data Hint {
  steps: Blend,  // the cheapest setting, if steps could be fractions

  // The ways out from `steps` that keep to the rules that it just meets. This is none if no steps
  // meet all the rules.
  edges: List<Blend>? = none,

  // The rules that stand in the way of a cheaper setting. The position after the last rule stands
  // for a limit on cost, and the cuts come after that.
  mixture: List<Multiple>,
}

// A rule divided by `scale`, or one side of a region, which has no `rule`.
type Row { weights: Blend, least: F64, rule: Size? = none, scale: F64 = 1.0 }

// A point where as many rows as there are pumps are just met. Moving along `edges[i]` leaves
// `rows[i]` behind at a rate of 1, and keeps to the others.
type Corner { steps: Blend, rows: List<Row>, edges: List<Blend> }

pub type Relaxation { costs: Blend, rows: List<Row> }

// No cost may be negative.
pub fn Relaxation.new(costs: Weights, rules: [Rule]) -> Relaxation {
  Relaxation { costs: Blend.of_ints(costs), rows: rows_of(rules, 0) }
}

fn rows_of(rules: [Rule], first: Size) -> List<Row> {
  List.filled_by(rules.size, at => {
    weights = Blend.of_ints(rules[at].weights)
    scale = max(weights.largest_part(), 1.0)
    Row { weights: weights / scale, least: F64(rules[at].least) / scale, rule: first + at, scale }
  })
}

// `cuts` are further rules, for this hint alone.
pub fn Relaxation.hint(self, region: Region, cuts: [Rule] = []) -> Hint {
  cut_rows = rows_of(cuts, @rows.size + 1)
  floors = List.filled_by(max_amines, pump => Row {
    weights: Blend.axis(pump),
    least: F64(region.low[pump]),
  })

  ceilings = List.filled_by(max_amines, pump => Row {
    weights: -Blend.axis(pump),
    least: -F64(region.high[pump]),
  })

  // Start at the cheapest corner, and take in one missed row at a time, at the least extra cost.
  lowest = Blend.of(floors.map(floor => floor.least))
  var corner = Corner { steps: lowest, rows: floors, edges: floors.map(floor => floor.weights) }
  for _ in 0..max_pivots {
    missed = most_missed(floors, corner.steps)
      else most_missed(ceilings, corner.steps)
      else most_missed(cut_rows, corner.steps)
      else most_missed(@rows, corner.steps)
      else break
    edge =
      corner.cheapest_edge_toward(missed, @costs) else return corner.hint(-missed.weights, missed)
    corner.pivot(edge, missed)
    corner.polish()
  }

  cost_limit = Row { weights: -@costs, least: 0.0, rule: @rows.size }
  Hint { ..corner.hint(@costs, cost_limit), edges: corner.edges }
}

fn Row.shortfall(self, steps: Blend) -> F64 { @least - dot(@weights, steps) }

fn most_missed(rows: [Row], steps: Blend) -> Row? {
  row = try rows.max_by(row => row.shortfall(steps))
  if row.shortfall(steps) > tolerance * (1.0 + row.least.abs()) { row } else { none }
}

// Returns none if no edge leads toward the row, which then can't be met along with the corner's.
fn Corner.cheapest_edge_toward(self, row: Row, costs: Blend) -> Size? {
  var cheapest: Size? = none, least_cost = F64.infinity()
  for at, edge in @edges {
    gain = dot(row.weights, edge)
    if gain > least_gain * edge.largest_part() and dot(costs, edge) / gain < least_cost {
      cheapest = at
      least_cost = dot(costs, edge) / gain
    }
  }

  cheapest
}

fn Corner.pivot(edit self, at: Size, row: Row) {
  direction = @edges[at] / dot(row.weights, @edges[at])
  @steps += direction * row.shortfall(@steps)
  for edit edge in @edges { edge -= direction * dot(row.weights, edge) }
  @edges[at] = direction
  @rows[at] = row
}

// A pivot between amines that are alike loses many digits. Taking in each row again wins them back.
fn Corner.polish(edit self) {
  for at in 0..max_amines { @pivot(at, @rows[at]) }
}

// Mixes the corner's rows so that they add up to `weights`, which `opposite` then cancels. The
// region's sides are left out, since `rules_out` allows for those itself.
fn Corner.hint(self, weights: Blend, opposite: Row) -> Hint {
  var shares = List<(Size, F64)>()
  if opposite.rule is some(rule) { shares.push((rule, 1.0 / opposite.scale)) }
  for at, row in @rows {
    share = dot(weights, @edges[at]) / row.scale
    if row.rule is some(rule) and share > 0.0 { shares.push((rule, share)) }
  }

  largest = shares.map(((_, share)) => share).max_by(share => share) else 1.0
  mixture = shares.map(((rule, share)) => {
    times = (share / largest * F64(max_multiple)).to_int_clamped(0, max_multiple)
    Multiple { rule, times: Integer.from_int(times) }
  })

  Hint { steps: @steps, mixture }
}
