// Puts the plant's chemistry to the search as exact rules, and predicts what its answer will do.

import ./blend { Blend }
import ./plant { Amine, Line, Plant, max_amines }
import ./rules { Region, Rule, Setting, Weights, total }
import ./steam { Distribution }
import ./verdict { Problem, Verdict }
import ./water

// What a line needs is counted in this many parts.
const whole_need = 1_000_000_000_000

pub fn advise(plant: Plant, ratios: Distribution) -> Verdict {
  // In the layout's own terms, no pump is set outside its range and the steam is never overdosed.
  claim if result is :dose(dose) {
    every at, amine in plant.amines { amine.pump.min_steps <= dose[at] <= amine.pump.max_steps }
  }

  claim if result is :dose(dose) {
    mg_per_h(plant, dose) * 1_000_000
      <= plant.ceiling_mg_per_kg.units * plant.lines.sum(line => line.condensate_kg_per_h.units)
  }

  problem_for(plant, ratios).decide()
}

spec fn mg_per_h(plant: Plant, setting: Setting) -> Int {
  range_list(0, plant.amines.size).sum(at => plant.amines[at].pump.step_g_per_h.units * setting[at])
}

// Each line's pH, in the layout's order.
pub fn predict_ph(plant: Plant, ratios: Distribution, setting: Setting) -> List<F64> {
  condensate = steam.in_condensate(plant, ratios, feed_mg_per_h(plant, setting))
  List.filled_by(plant.lines.size, at => water.ph_of(plant.lines[at], plant.amines, condensate[at]))
}

pub fn feed_mg_per_h(plant: Plant, setting: Setting) -> Blend {
  step = Blend.of(plant.amines.map(amine => F64(amine.pump.step_mg_per_h())))
  step * Blend.of(setting.map(steps => F64(steps)))
}

// In hundred-millionths of the currency, for each hour.
pub fn step_cost(amine: Amine) -> Int { amine.price_per_kg.units * amine.pump.step_mg_per_h() }

fn problem_for(plant: Plant, ratios: Distribution) -> Problem {
  claim every at, amine in plant.amines {
    result.range.low[at] == amine.pump.min_steps
      and result.range.high[at] == amine.pump.max_steps
      and result.costs[at] == amine.price_per_kg.units * amine.pump.step_g_per_h.units
  }

  claim every setting: Setting { total(result.feeds, setting) == mg_per_h(plant, setting) }
  claim result.ceiling == plant.ceiling_mg_per_h() and result.targets.size == plant.lines.size

  var costs: Weights = [0; max_amines], feeds: Weights = [0; max_amines]
  var range = Region { low: [0; max_amines], high: [0; max_amines] }
  for at, amine in plant.amines {
    costs[at] = step_cost(amine)
    feeds[at] = amine.pump.step_mg_per_h()
    range.low[at] = amine.pump.min_steps
    range.high[at] = amine.pump.max_steps
  }

  prove every setting: Setting { total(feeds, setting) == mg_per_h(plant, setting) } by {
    feeds_add_up(plant, feeds, setting, max_amines)
  }

  per_step = steam.in_condensate(plant, ratios, feed_mg_per_h(plant, [1; max_amines]))
  targets =
    List.filled_by(plant.lines.size, at => target_rule(plant.lines[at], plant.amines, per_step[at]))
  Problem { costs, feeds, ceiling: plant.ceiling_mg_per_h(), range, targets }
}

proof fn feeds_add_up(plant: Plant, feeds: Weights, setting: Setting, count: Int) {
  require 0 <= count <= max_amines
  require every at in 0..max_amines {
    feeds[at] == if at < plant.amines.size { plant.amines[at].pump.step_g_per_h.units } else { 0 }
  }

  claim range_list(0, count).sum(at => feeds[at] * setting[at])
    == range_list(0, min(count, plant.amines.size))
      .sum(at => plant.amines[at].pump.step_g_per_h.units * setting[at])

  if count > 0 { feeds_add_up(plant, feeds, setting, count - 1) }
}

// pH isn't linear in the dose, but at the target pH the charge that the amines carry is, and the
// line is at or above its target just when that's as much as it needs. Each step's share of the
// need is rounded down, so rounding errs toward protecting the line.
fn target_rule(line: Line, amines: [Amine], mg_per_kg_per_step: Blend) -> Rule {
  target_ph = F64(line.target_ph.units) / 100.0
  need = water.charge_needed(line, target_ph)
  if need <= 0.0 { return Rule { weights: [0; max_amines], least: 0 } }

  // A step that's more than enough counts as just enough, which changes no whole-step answer.
  shares = mg_per_kg_per_step * water.charge_per_mg(amines, target_ph) / need
  var weights: Weights = [0; max_amines]
  for at, share in shares.parts {
    parts = (min(share, 1.0) * F64(whole_need)).floor()
    weights[at] = parts.to_int() else panic("a share is from 0 to 1")
  }

  Rule { weights, least: whole_need }
}
