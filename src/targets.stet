// The lines' pH targets, as exact rules about the pumps' steps.

import ./blend { Blend }
import ./forecast
import ./plant { Amine, Line, Plant }
import ./pumps { max_amines }
import ./rules { Rule, Weights, meets }
import ./steam { Distribution }
import ./water

// What a line needs is counted in this many parts.
const whole_need = 1_000_000_000_000

// One rule for each line, in the layout's order. The least return is the worst for all of them.
pub fn target_rules(plant: Plant, ratios: Distribution) -> List<Rule> {
  claim result.size == plant.lines.size

  // A line that would be too acidic with no amine is never passed as needing none.
  claim every at, line in plant.lines {
    if water.charge_needed(line, F64(line.target_ph.units) / 100.0) > 0.0 {
      not meets([0; max_amines], result[at])
    }
  }

  entering = forecast.entering_mg_per_h(plant, ratios, [1; max_amines], :least)
  per_step = steam.in_condensate(plant, ratios, entering)
  List.filled_by(plant.lines.size, at => target_rule(plant.lines[at], plant.amines, per_step[at]))
}

// pH isn't linear in the dose, but at the target pH the charge that the amines carry is, and the
// line is at or above its target just when that's as much as it needs.
fn target_rule(line: Line, amines: [Amine], mg_per_kg_per_step: Blend) -> Rule {
  target_ph = F64(line.target_ph.units) / 100.0
  need = water.charge_needed(line, target_ph)
  if need <= 0.0 { return Rule { weights: [0; max_amines], least: 0 } }

  shares = mg_per_kg_per_step * water.charge_per_mg(amines, target_ph) / need
  var weights: Weights = [0; max_amines]
  for at, share in shares.parts { weights[at] = whole_parts(share) }
  Rule { weights, least: whole_need }
}

// Counts a step's share of a line's need in whole parts. A step that's more than enough counts as
// just enough, which changes no whole-step answer.
fn whole_parts(share: F64) -> Int {
  require share >= 0.0
  claim if share >= 1.0 { result == whole_need }

  // Rounding errs toward protecting the line, and by less than one part.
  claim if share < 1.0 { F64(result) <= share * F64(whole_need) < F64(result) + 1.0 }

  if share >= 1.0 { return whole_need }
  (share * F64(whole_need)).floor().to_int() else panic("a share is from 0 to 1")
}
