// Puts the plant's chemistry to the search as exact rules, and predicts what its answer will do.

import arrays
import ./blend { Blend }
import ./plant { Amine, Line, Plant, max_amines }
import ./rules { Region, Rule, Setting, Weights }
import ./steam { Distribution }
import ./verdict { Problem, Verdict }
import ./water

// What a line needs is counted in this many parts.
const whole_need = 1_000_000_000_000

pub fn advise(plant: Plant, ratios: Distribution) -> Verdict { problem_for(plant, ratios).decide() }

// Each line's pH, in the layout's order.
pub fn predict_ph(plant: Plant, ratios: Distribution, setting: Setting) -> List<F64> {
  condensate = steam.in_condensate(plant, ratios, feed_mg_per_h(plant, setting))
  List.filled_by(plant.lines.size, at => water.ph_of(plant.lines[at], plant.amines, condensate[at]))
}

pub fn feed_mg_per_h(plant: Plant, setting: Setting) -> Blend {
  step = Blend.of(plant.amines.map(amine => F64(amine.pump.step_mg_per_h())))
  step * Blend { parts: arrays.map(setting, steps => F64(steps)) }
}

// In hundred-millionths of the currency, for each hour.
pub fn step_cost(amine: Amine) -> Int { amine.price_per_kg.units * amine.pump.step_mg_per_h() }

fn problem_for(plant: Plant, ratios: Distribution) -> Problem {
  var costs: Weights = [0; max_amines], feeds: Weights = [0; max_amines]
  var range = Region { low: [0; max_amines], high: [0; max_amines] }
  for at, amine in plant.amines {
    costs[at] = step_cost(amine)
    feeds[at] = amine.pump.step_mg_per_h()
    range.low[at] = amine.pump.min_steps
    range.high[at] = amine.pump.max_steps
  }

  per_step = steam.in_condensate(plant, ratios, feed_mg_per_h(plant, [1; max_amines]))
  targets =
    List.filled_by(plant.lines.size, at => target_rule(plant.lines[at], plant.amines, per_step[at]))
  Problem { costs, feeds, ceiling: plant.ceiling_mg_per_h(), range, targets }
}

// pH isn't linear in the dose, but at the target pH the charge that the amines carry is, and the
// line is at or above its target just when that's as much as it needs. Each step's share of the
// need is rounded down, so rounding errs toward protecting the line.
fn target_rule(line: Line, amines: [Amine], mg_per_kg_per_step: Blend) -> Rule {
  target_ph = F64(line.target_ph.units) / 100.0
  need = water.charge_needed(line, target_ph)
  if need <= 0.0 { return Rule { weights: [0; max_amines], least: 0 } }

  // A step that's more than enough counts as just enough, which changes no whole-step answer.
  shares = mg_per_kg_per_step * water.charge_per_mg(amines, target_ph) / need
  weights: Weights = arrays.map(shares.parts, share => {
    (min(share, 1.0) * F64(whole_need)).floor().to_int() else panic("a share is from 0 to 1")
  })

  Rule { weights, least: whole_need }
}
