// Predicts what a setting of the pumps will do, once the plant has settled.

import ./blend { Blend }
import ./plant { Extreme, Plant }
import ./pumps { Setting }
import ./steam { Distribution }
import ./water

// Each line's pH, in the layout's order.
pub fn ph(plant: Plant, ratios: Distribution, setting: Setting, extreme: Extreme) -> List<F64> {
  condensate =
    steam.in_condensate(plant, ratios, entering_mg_per_h(plant, ratios, setting, extreme))
  List.filled_by(plant.lines.size, at => water.ph_of(plant.lines[at], plant.amines, condensate[at]))
}

// What's fed and what returns.
pub fn entering_mg_per_h(
  plant: Plant,
  ratios: Distribution,
  setting: Setting,
  extreme: Extreme,
) -> Blend {
  feed_mg_per_h(plant, setting) + returned_mg_per_h(plant, ratios, setting, extreme)
}

pub fn returned_mg_per_h(
  plant: Plant,
  ratios: Distribution,
  setting: Setting,
  extreme: Extreme,
) -> Blend {
  feed_mg_per_h(plant, setting) * steam.returned_per_fed(plant, ratios, extreme)
}

fn feed_mg_per_h(plant: Plant, setting: Setting) -> Blend {
  step = Blend.of(plant.amines.map(amine => F64(amine.pump.step_mg_per_h())))
  step * Blend.of(setting.map(steps => F64(steps)))
}
