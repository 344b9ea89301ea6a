// Guides the search by solving an easier problem, in which a pump can run at part of a step. It
// uses the dual simplex method, in exact fractions. Floats won't do: the rules for amines that are
// alike differ only in their last digits, and a hint that's slightly wrong rules nothing out, which
// leaves the search to try every setting.

import big { Integer }
import ../pumps { max_amines }
import ../rules { Region, Rule, Weights }
import ./mixture { Multiple, Source }
import ./vector { Vector, dot }
import ./wide { Wide }

// In floats, a row's shortfall is wrong by far less than this share of the largest pump's steps.
const tolerance = 1.0e-13

pub data Hint {
  // The cheapest setting if steps could be fractions, or none if no steps meet all the rules.
  corner: Corner?,

  // The rules that stand in the way of a cheaper setting, or of any.
  mixture: List<Multiple>,
}

// A rule, or one side of a region, which has no `source`. `weights` and `least` are the same
// rule in floats, scaled so that no weight is above 1.
type Row { rule: Rule, source: Source?, weights: Vector, least: F64 }

// A point where as many rows as there are pumps are just met. Moving along `edges[i]` leaves
// `rows[i]` behind at a rate of 1, keeps to the others, and never saves money. The steps and the
// edges are fractions over `divisor`, which is above 0.
pub type Corner { steps: Wide, rows: List<Row>, edges: List<Wide>, divisor: Integer }

// Of thousands of lines, only a few ever stand in the way, so hints and cuts look at `obstacles`
// first. A row joins them once some hint has had to take it in.
pub type Relaxation { costs: Weights, rows: List<Row>, obstacles: List<Row> }

// No cost may be negative.
pub fn Relaxation.new(costs: Weights, rules: [Rule]) -> Relaxation {
  rows = List.filled_by(rules.size, at => Row(rules[at], :rule(at)))

  // An upper limit is an obstacle from the start. A cheap corner may never touch the ceiling, but
  // the ceiling can still leave only a sliver to search, and the cuts have to see that.
  Relaxation { costs, obstacles: rows.filter(row => row.rule.is_upper_limit()), rows }
}

fn Row.new(rule: Rule, source: Source?) -> Row {
  weights = Vector.of_ints(rule.weights)
  scale = max(weights.largest_part(), 1.0)
  Row { rule, source, weights: weights / scale, least: F64(rule.least) / scale }
}

// A `sign` of 1 keeps the pump at these steps or more, and -1 at these or fewer.
fn side(pump: Int, sign: Int, steps: Int) -> Row {
  var weights: Weights = [0; max_amines]
  weights[pump] = sign
  Row {
    rule: Rule { weights, least: sign * steps },
    source: none,
    weights: Vector.axis(pump) * F64(sign),
    least: F64(sign * steps),
  }
}

pub fn Corner.lowest(region: Region) -> Corner {
  rows = List.filled_by(max_amines, pump => side(pump, 1, region.low[pump]))
  edges = rows.map(row => Wide.of(row.rule.weights))
  Corner {
    steps: Wide.of(region.low.map(steps => Int(steps))),
    rows,
    edges,
    divisor: Integer.from_int(1),
  }
}

// `cuts` are further rules, for this hint alone. `start` is the region's lowest corner or, to save
// time, an earlier hint's, for a region that holds this one and for cuts that these begin with.
pub fn Relaxation.hint(edit self, region: Region, cuts: [Rule], take start: Corner) -> Hint {
  var limits = List.filled_by(cuts.size, at => Row(cuts[at], :cut(at))) + @obstacles
  for pump in 0..max_amines {
    limits.push(side(pump, 1, region.low[pump]))
    limits.push(side(pump, -1, region.high[pump]))
  }

  // Take in one missed row at a time, at the least extra cost.
  var corner = start
  loop {
    missed = corner.missed(limits) else {
      obstacle = corner.missed(@rows) else break
      @obstacles.push(obstacle)
      limits.push(obstacle)
      continue
    }

    gains = corner.edges.map(edge => edge.weighed(missed.rule.weights))
    edge = corner.cheapest_edge(gains, @costs) else return Hint {
      corner: none,
      mixture: corner.mixture(gains.map(gain => gain.neg()), missed.source),
    }

    corner.pivot(edge, missed, gains)
  }

  mixture = corner.mixture(corner.edges.map(edge => edge.weighed(@costs)), :budget)
  Hint { corner, mixture }
}

pub fn Relaxation.obstacle_rules(self) -> List<Rule> { @obstacles.map(row => row.rule) }

pub fn Corner.rough_steps(self) -> Vector { @steps.over(@divisor) }

pub fn Corner.rough_edges(self) -> List<Vector> { @edges.map(edge => edge.over(@divisor)) }

// Returns the weighted total of the steps, rounded down, or none if it's whole.
pub fn Corner.whole_below(self, weights: Weights) -> Int? {
  total = @steps.weighed(weights).div_rem_floor(@divisor) else panic("the divisor is above 0")
  if total.remainder.is_zero() { return none }
  total.quotient.to_int() else panic("the steps are within the pumps' ranges")
}

// Returns a row that the steps don't meet. Floats settle all but the close calls.
fn Corner.missed(self, rows: [Row]) -> Row? {
  steps = @rough_steps()
  doubt = tolerance * (1.0 + steps.largest_part())
  worst = try rows.max_by(row => row.shortfall(steps))
  if worst.shortfall(steps) > doubt { return worst }
  rows.first_where(row => {
    row.shortfall(steps) > -doubt
      and not @rows.any(own => own.rule == row.rule)
      and @excess(row.rule).negative
  })
}

fn Row.shortfall(self, steps: Vector) -> F64 { @least - dot(@weights, steps) }

// How far the steps go beyond what the rule asks, times the divisor.
fn Corner.excess(self, rule: Rule) -> Integer {
  @steps.weighed(rule.weights).sub(@divisor.mul_int(rule.least))
}

// `gains` is how fast each edge leads toward a row. Returns none if no edge does, since the row
// then can't be met along with the corner's.
fn Corner.cheapest_edge(self, gains: [Integer], costs: Weights) -> Size? {
  var cheapest: Size? = none
  for at, gain in gains {
    if gain.sign() <= 0 { continue }
    if cheapest is some(other)
        and not is_cheaper(@edges[at], gain, @edges[other], gains[other], costs) {
      continue
    }

    cheapest = at
  }

  cheapest
}

// Compares two edges for the same gain. Of two that cost the same, the one that uses less of the
// later pumps counts as cheaper. So there are no ties, and the method can't go round in circles.
fn is_cheaper(edge: Wide, gain: Integer, other: Wide, other_gain: Integer, costs: Weights) -> Bool {
  var order = edge.weighed(costs).mul(other_gain).compare(other.weighed(costs).mul(gain))
  for pump in reverse 0..max_amines {
    if order == 0 {
      order = edge.parts[pump].mul(other_gain).compare(other.parts[pump].mul(gain))
    }
  }

  order < 0
}

// Follows one edge until it meets the row. This is Bareiss's elimination, in which the old divisor
// always goes in evenly, so the numbers stay as small as the rows' determinants.
fn Corner.pivot(edit self, at: Size, row: Row, gains: [Integer]) {
  direction = copy @edges[at]
  @steps.combine(gains[at], direction, @excess(row.rule), @divisor)
  for other, edit edge in @edges {
    if other != at { edge.combine(gains[at], direction, gains[other], @divisor) }
  }

  @divisor = gains[at]
  @rows[at] = row
}

// Mixes the corner's rows in these shares, which the `opposite` rule then cancels. The region's
// sides are left out, since `rules_out` allows for those itself.
fn Corner.mixture(self, shares: [Integer], opposite: Source?) -> List<Multiple> {
  var mixture = List<Multiple>()
  if opposite is some(source) { mixture.push(Multiple { source, times: @divisor }) }
  for at, row in @rows {
    if row.source is some(source) { mixture.push(Multiple { source, times: shares[at] }) }
  }

  mixture
}
