// Puts a plant to the search as a Problem, and says what the verdict means in the layout's terms.

import ./ceiling { Ceiling, is_under }
import ./cost
import ./plant { Layout, Plant }
import ./pumps { Setting, max_amines }
import ./rules { Region, Rule, meets, meets_all, total }
import ./steam { Distribution }
import ./targets { target_rules }
import ./verdict { Problem, Verdict }

// These claims are in the layout's own terms, apart from the rules that stand for the pH targets
// and for the ceiling on what returns.
pub fn advise(plant: Plant, ratios: Distribution) -> Verdict {
  spec targets = target_rules(plant, ratios)
  spec ceiling = Ceiling.of(plant, ratios)

  // No pump is set outside its range, the steam is never overdosed, and no line is left short.
  claim if result is :dose(dose) {
    is_allowed(plant, ceiling, dose) and meets_all(dose, targets)
  }

  // If any setting would do, there's a dose, and it costs no more.
  claim every other: Setting {
    if is_allowed(plant, ceiling, other) and meets_all(other, targets) {
      result is :dose(dose) and cost.at_prices(plant, dose) <= cost.at_prices(plant, other)
    }
  }

  // If some lines can't be reached even alone, the refusal names just those.
  claim if result is :out_of_reach(lines) {
    lines.size > 0 and every line in lines {
      line < plant.lines.size and not can_reach(plant, ceiling, targets, [line])
    }
  }

  claim every line in 0..plant.lines.size {
    can_reach(plant, ceiling, targets, [line])
      or (result is :out_of_reach(lines) and lines.has(line))
  }

  // Otherwise it names lines that can't be reached together, and that could be without any one.
  claim if result is :in_conflict(lines) {
    lines.size > 0 and not can_reach(plant, ceiling, targets, lines)
  }

  claim if result is :in_conflict(lines) {
    every line in lines {
      line < plant.lines.size
        and can_reach(plant, ceiling, targets, lines.filter(other => other != line))
    }
  }

  problem = problem_for(plant, ratios)
  verdict = problem.decide()

  // These steps put `decide`'s reasons for a refusal in the layout's terms.
  prove every line in 0..plant.lines.size {
    can_reach(plant, ceiling, targets, [line]) != problem.is_impossible([line])
  }

  if verdict is :in_conflict(lines) {
    prove every line in lines {
      can_reach(plant, ceiling, targets, lines.filter(other => other != line))
    } by {
      reach_without(plant, ceiling, problem, line, lines)
    }
  }

  verdict
}

// The verdict is the same wherever the pumps are now, and whatever saving is worth a trip.
pub proof fn now_steps_are_ignored(a: Layout, b: Layout, ratios: Distribution) {
  require a.boiler == b.boiler, a.ceiling_mg_per_kg == b.ceiling_mg_per_kg, a.lines == b.lines
  require identical(
    a.amines.map(amine => amine.without_now_steps()),
    b.amines.map(amine => amine.without_now_steps()),
  )

  require Plant.of(a) succeeds, Plant.of(b) succeeds
  claim advise(Plant.of(a), ratios) == advise(Plant.of(b), ratios)
}

// A layout's lowest settings are within the ceiling by their feed, but what returns of them depends
// on the pressures.
pub fn is_lowest_over_ceiling(plant: Plant, ratios: Distribution) -> Bool {
  claim result
    == every setting: Setting { not is_allowed(plant, Ceiling.of(plant, ratios), setting) }

  var lowest: Setting = [0; max_amines]
  for at, amine in plant.amines { lowest[at] = amine.pump.min_steps }
  ceiling = Ceiling.of(plant, ratios)

  // Only the ceiling can rule out the lowest setting, and no other setting weighs less.
  prove is_allowed(plant, ceiling, lowest) == ceiling.holds(lowest)
  prove every setting: Setting {
    if is_allowed(plant, ceiling, setting) {
      total(ceiling.weights, lowest) <= total(ceiling.weights, setting)
    }
  } by {
    sum_le(
      range_list(0, max_amines),
      at => ceiling.weights[at] * lowest[at],
      at => ceiling.weights[at] * setting[at],
    )
  }

  ceiling.is_exceeded_by(lowest)
}

proof fn reach_without(
  plant: Plant,
  ceiling: Ceiling,
  problem: Problem,
  line: Size,
  lines: [Size],
) {
  require every setting: Setting {
    problem.allows(setting) == is_allowed(plant, ceiling, setting)
  }

  require problem.is_to_blame(line, lines)
  claim can_reach(plant, ceiling, problem.targets, lines.filter(other => other != line))
}

pub spec fn is_allowed(plant: Plant, ceiling: Ceiling, setting: Setting) -> Bool {
  every at, amine in plant.amines { amine.pump.min_steps <= setting[at] <= amine.pump.max_steps }
    and every unused in plant.amines.size..max_amines { setting[unused] == 0 }
    and is_under(plant, ceiling, setting)
}

spec fn can_reach(plant: Plant, ceiling: Ceiling, targets: [Rule], lines: [Size]) -> Bool {
  any setting: Setting {
    is_allowed(plant, ceiling, setting)
      and every line in lines { line >= targets.size or meets(setting, targets[line]) }
  }
}

pub fn problem_for(plant: Plant, ratios: Distribution) -> Problem {
  claim every setting: Setting {
    result.allows(setting) == is_allowed(plant, Ceiling.of(plant, ratios), setting)
  }

  claim every setting: Setting {
    total(result.costs, setting) == cost.at_prices(plant, setting)
  }

  claim result.ceiling == Ceiling.of(plant, ratios)
  claim result.targets == target_rules(plant, ratios)
  claim every at, amine in plant.amines {
    result.range.low[at] == amine.pump.min_steps and result.range.high[at] == amine.pump.max_steps
  }

  var range = Region { low: [0; max_amines], high: [0; max_amines] }
  for at, amine in plant.amines {
    range.low[at] = amine.pump.min_steps
    range.high[at] = amine.pump.max_steps
  }

  Problem {
    costs: cost.per_step(plant),
    ceiling: Ceiling.of(plant, ratios),
    range,
    targets: target_rules(plant, ratios),
  }
}
