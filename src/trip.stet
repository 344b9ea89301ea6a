// Decides whether to send the operator to the pumps.

import ./advice { is_allowed, problem_for }
import ./ceiling { Ceiling, is_under }
import ./cost
import ./plant { Plant }
import ./pumps { Setting, max_amines }
import ./rules { meets, meets_all }
import ./steam { Distribution }
import ./targets { target_rules }
import ./verdict { Problem }

pub type Trip =
  | already_set
  | not_worth_it(saving: Int)  // in the units of cost.stet
  | needed(Reasons)            // There are none if the trip is only to save money.

// Why the pumps can't be left at a setting. The pumps and the lines are in the layout's order.
pub data Reasons { out_of_range: List<Size>, is_over_ceiling: Bool, under_target: List<Size> }

fn Reasons.is_empty(self) -> Bool {
  @out_of_range.is_empty() and not @is_over_ceiling and @under_target.is_empty()
}

pub fn Trip.judge(plant: Plant, ratios: Distribution, now: Setting, dose: Setting) -> Trip {
  spec is_safe = is_allowed(plant, Ceiling.of(plant, ratios), now)
    and meets_all(now, target_rules(plant, ratios))
  spec saved = cost.at_prices(plant, now) - cost.at_prices(plant, dose)
  spec is_too_little = saved * 24 < plant.min_saving_per_day.cents * 1_000_000

  claim (result is :already_set) == (now == dose)

  // Nobody is sent just to save too little, and everybody is sent to save enough.
  claim (result is :needed(_)) == (now != dose and not (is_safe and is_too_little))

  // The pumps are never left out of range, over the ceiling, or with a line short.
  claim if result is :not_worth_it(saving) { is_safe and saving == saved }

  // A trip comes with every reason why the pumps can't be left, and with no other.
  claim if result is :needed(reasons) {
    every at, amine in plant.amines {
      reasons.out_of_range.has(at) != (amine.pump.min_steps <= now[at] <= amine.pump.max_steps)
    }
  }

  claim if result is :needed(reasons) {
    reasons.is_over_ceiling != is_under(plant, Ceiling.of(plant, ratios), now)
  }

  claim if result is :needed(reasons) {
    every line, target in target_rules(plant, ratios) {
      reasons.under_target.has(line) != meets(now, target)
    }
  }

  if now == dose { return :already_set }

  reasons = reasons_against(problem_for(plant, ratios), now)
  if not reasons.is_empty() { return :needed(reasons) }

  saving = cost.of(plant, now) - cost.of(plant, dose)
  is_worth_it = cost.is_at_least(saving, plant.min_saving_per_day)
  if is_worth_it { :needed(reasons) } else { :not_worth_it(saving) }
}

// All that keeps this setting from doing as a dose, whatever it costs.
fn reasons_against(problem: Problem, setting: Setting) -> Reasons {
  claim every pump: Size {
    result.out_of_range.has(pump)
      == (pump < max_amines
        and not (problem.range.low[pump] <= setting[pump] <= problem.range.high[pump]))
  }

  claim result.is_over_ceiling != problem.ceiling.holds(setting)
  claim every line: Size {
    result.under_target.has(line)
      == (line < problem.targets.size and not meets(setting, problem.targets[line]))
  }

  claim result.is_empty() == (problem.allows(setting) and meets_all(setting, problem.targets))

  range = problem.range
  var out_of_range = List<Size>(), under_target = List<Size>()
  for pump, steps in setting {
    if not (range.low[pump] <= steps <= range.high[pump]) { out_of_range.push(pump) }
  }

  for line, target in problem.targets {
    if not target.is_met_by(setting) { under_target.push(line) }
  }

  is_over_ceiling = problem.ceiling.is_exceeded_by(setting)
  Reasons { out_of_range, is_over_ceiling, under_target }
}
