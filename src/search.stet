// Finds the cheapest setting that meets some rules, by branch and bound.

import arrays
import ./blend { Blend }
import ./plant { Steps, max_amines }
import ./relaxation { Relaxation }
import ./rules { Region, Rule, Setting, Weights, rules_out, weigh }

// A hint's steps count as whole if they're this close.
const slack = 1.0e-6

// If any setting will do, the costs only steer the search.
pub type Goal = cheapest | any_setting

// Returns none if no setting in the range meets all the rules.
pub fn find(goal: Goal, costs: Weights, rules: [Rule], range: Region) -> Setting? {
  relaxation = Relaxation.new(costs, rules)

  // The last of these is the budget, which drops to just below each setting that's found.
  var wanted = rules + [Rule.at_most(costs, weigh(costs, range.high))]
  var best: Setting? = none, pending: List<Region> = [range]
  while pending.pop() is some(region) {
    hint = relaxation.hint(region)
    if rules_out(wanted, hint.mixture, region) { continue }

    candidate = rounded_up(hint.steps, region)
    if wanted.all(rule => rule.is_met_by(candidate)) {
      if goal is :any_setting { return candidate }
      best = candidate
      wanted[rules.size] = Rule.at_most(costs, weigh(costs, candidate) - 1)
      pending.push(region)
    } else if region.low != region.high {
      (pump, steps) = where_to_split(region, hint.steps, costs)
      (lower, upper) = region.split(pump, steps)
      pending.push(upper)
      pending.push(lower)
    }
  }

  best
}

fn rounded_up(steps: Blend, region: Region) -> Setting {
  arrays.filled_by(pump => {
    (steps.parts[pump] - slack).ceil().to_int_clamped(region.low[pump], region.high[pump])
  })
}

// Splits at the hint's fraction of a step that costs most to round. If it has none, halves the
// widest side.
fn where_to_split(region: Region, hint: Blend, costs: Weights) -> (Size, Steps) {
  pumps = List.filled_by(max_amines, pump => Size(pump))
  between_steps = pumps.filter(pump => {
    steps = hint.parts[pump]
    F64(region.low[pump]) < steps < F64(region.high[pump]) and (steps - steps.round()).abs() > slack
  })

  if between_steps.max_by(pump => costs[pump]) is some(pump) {
    return (pump, hint.parts[pump].to_int_clamped(region.low[pump], region.high[pump] - 1))
  }

  widest = pumps.max_by(pump => region.high[pump] - region.low[pump]) else panic("there are pumps")
  (widest, (region.low[widest] + region.high[widest]) / 2)
}
