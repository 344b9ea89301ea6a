// Finds the cheapest setting that meets some rules, by branch and bound.
//
// The search keeps a list of branches, which between them hold every setting that could still beat
// the best one so far. For each branch, it does this:
// 1. `relaxation` gives a hint: the cheapest point if steps could be fractions, and a mixture of
//    the rules that stand in the way. It works in exact fractions, with the big numbers in `wide`.
// 2. `mixture` checks whether that mixture rules out the whole branch. If so, the branch is
//    dropped.
// 3. The point is rounded up to whole steps. If that meets the rules and the budget, it's the
//    best so far.
// 4. Otherwise the branch is divided in two. `cuts` divides it along a direction from `lattice`,
//    and those two work in the floats of `vector`. Failing that, one pump's range is split.
//
// The proof of `find` rests on ../rules, on `mixture`, and on the claim in `cuts` that no setting
// falls between a cut's two sides. It doesn't trust `relaxation`, `wide`, `lattice` or `vector`, or
// where `cuts` chooses to cut. A mistake there can make the search slow, make it panic, or change
// which of two equally cheap settings it finds. It can't make the answer wrong.

import ../pumps { Setting, Steps, max_amines }
import ../rules { Region, Rule, Weights, is_in, is_part, meets_all, tighten, total, weigh }
import ./cuts
import ./mixture { Wanted, rules_out }
import ./relaxation { Corner, Relaxation }
import ./vector { Vector }

// Cuts can go on without getting anywhere. Splitting a region always gets somewhere.
const max_cuts = 200

// A hint's steps count as whole if they're this close.
const slack = 1.0e-6

// If any setting will do, the costs only steer the search.
pub type Goal = cheapest | any_setting

// A part of the search: the settings in a region that also meet some cuts. Its hint starts from
// the corner of the part that it came from.
type Branch { region: Region, cuts: List<Rule> = [], start: Corner }

// Returns none if no setting in the range meets all the rules.
pub fn find(goal: Goal, costs: Weights, rules: [Rule], range: Region) -> Setting? {
  require every pump in 0..max_amines { range.low[pump] <= range.high[pump] and costs[pump] >= 0 }
  claim if result is some(found) { is_in(found, range) and meets_all(found, rules) }
  claim every other: Setting {
    if is_in(other, range) and meets_all(other, rules) {
      result is some(found) and (goal is :any_setting or total(costs, found) <= total(costs, other))
    }
  }

  var relaxation = Relaxation.new(costs, rules)

  // The most that a setting may cost. It drops to just below each one that's found.
  var budget = weigh(costs, range.high)
  var best: Setting? = none
  var pending: List<Branch> = [Branch { region: range, start: Corner.lowest(range) }]
  while pending.pop() is some(branch) {
    // The best so far would do as an answer, and whatever is within the budget is cheaper.
    invariant if best is some(found) { is_in(found, range) and meets_all(found, rules) }
    invariant every other: Setting {
      if total(costs, other) <= budget { beats(other, best, costs) }
    }

    invariant every branch in pending { is_part(branch.region, range) }

    // Any setting that would beat the best so far is within the budget, and is still to be
    // searched.
    invariant every other: Setting {
      if is_in(other, range) and meets_all(other, rules) and beats(other, best, costs) {
        total(costs, other) <= budget and any branch in pending { holds(branch, other) }
      }
    }

    region = branch.region
    wanted = Wanted { rules, cuts: branch.cuts, budget: Rule.at_most(costs, budget) }
    hint = relaxation.hint(region, branch.cuts, branch.start)
    if rules_out(wanted, hint.mixture, region) { continue }

    start = hint.corner else panic("a branch with no corner is ruled out")
    candidate = rounded_up(start.rough_steps(), region)
    obstacles = relaxation.obstacle_rules() + branch.cuts
    if rules.all(rule => rule.is_met_by(candidate)) and weigh(costs, candidate) <= budget {
      if goal is :any_setting { return candidate }
      best = candidate
      budget = tighten(costs, weigh(costs, candidate) - 1)
      pending.push(Branch { region, cuts: branch.cuts, start })
    } else if branch.cuts.size < max_cuts
        and cuts.around(start, region, costs, budget, obstacles) is some((below, above)) {
      pending.push(Branch { region, cuts: branch.cuts + [above], start })
      pending.push(Branch { region, cuts: branch.cuts + [below], start })
    } else if region.low != region.high {
      (pump, steps) = where_to_split(region, start.rough_steps(), costs)
      (lower, upper) = region.split(pump, steps)
      pending.push(Branch { region: upper, cuts: branch.cuts, start })
      pending.push(Branch { region: lower, cuts: branch.cuts, start })
    } else {
      // The region holds only the candidate.
      prove every other: Setting {
        if is_in(other, region) { other == candidate }
      }

      prove every other: Setting {
        if is_in(other, region) {
          not (meets_all(other, rules) and total(costs, other) <= budget)
        }
      }
    }
  }

  best
}

spec fn beats(setting: Setting, best: Setting?, costs: Weights) -> Bool {
  if best is some(found) { total(costs, setting) < total(costs, found) } else { true }
}

spec fn holds(branch: Branch, setting: Setting) -> Bool {
  is_in(setting, branch.region) and meets_all(setting, branch.cuts)
}

fn rounded_up(steps: Vector, region: Region) -> Setting {
  claim is_in(result, region)

  var setting = region.low
  for pump in 0..max_amines {
    whole = (steps.parts[pump] - slack).ceil()
    setting[pump] = whole.to_int_clamped(region.low[pump], region.high[pump])
  }

  setting
}

// Splits at the hint's fraction of a step that costs most to round. If it has none, halves the
// widest side.
fn where_to_split(region: Region, hint: Vector, costs: Weights) -> (Size, Steps) {
  pumps = List.filled_by(max_amines, pump => Size(pump))
  between_steps = pumps.filter(pump => {
    steps = hint.parts[pump]
    F64(region.low[pump]) < steps < F64(region.high[pump]) and (steps - steps.round()).abs() > slack
  })

  if between_steps.max_by(pump => costs[pump]) is some(pump) {
    return (pump, hint.parts[pump].to_int_clamped(region.low[pump], region.high[pump] - 1))
  }

  widest = pumps.max_by(pump => region.high[pump] - region.low[pump]) else panic("there are pumps")
  (widest, (region.low[widest] + region.high[widest]) / 2)
}
