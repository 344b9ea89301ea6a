// Follows the amines from the boiler water, through the steam, into each line's condensate.

import ./blend { Blend }
import ./plant { Plant }

// Each amine's distribution ratio in the boiler and in each line, at their present pressures.
pub data Distribution { boiler: Blend, lines: List<Blend> }

// Returns the amines in each line's condensate in mg/kg, for a feed in mg/h. Each is in proportion
// to that amine's feed.
pub fn in_condensate(plant: Plant, ratios: Distribution, feed: Blend) -> List<Blend> {
  order = plant.tree.flow_order()
  onward = steam_passed_on(plant, order)
  made = kilograms(plant.steam_g_per_h())
  blown_down = kilograms(plant.boiler.blowdown_kg_per_h.units)
  from_boiler = ratios.boiler * in_water(feed, ratios.boiler, made, blown_down)

  var condensate = List.filled(plant.lines.size, Blend.uniform(0.0))
  for line in order {
    in_steam = match plant.tree.upstream[line] {
      some(feeder) => ratios.lines[feeder] * condensate[feeder]
      none => from_boiler
    }

    steam = kilograms(onward[line])
    water = kilograms(plant.lines[line].condensate_kg_per_h.units)
    condensate[line] = in_water(in_steam * (steam + water), ratios.lines[line], steam, water)
  }

  condensate
}

// Amine that arrives (in mg/h) leaves in a flow of steam and a flow of water (in kg/h), and is
// `ratio` times as concentrated in the steam. Returns its concentration in the water.
fn in_water(arriving: Blend, ratio: Blend, steam: F64, water: F64) -> Blend {
  arriving / (ratio * steam + Blend.uniform(water))
}

// A line passes on, in g/h, the steam that condenses downstream of it.
fn steam_passed_on(plant: Plant, order: [Size]) -> List<Int> {
  var onward = List.filled(plant.lines.size, 0)
  for _, line in reverse order {
    feeder = plant.tree.upstream[line] else continue
    onward[feeder] += onward[line] + plant.lines[line].condensate_kg_per_h.units
  }

  onward
}

fn kilograms(grams: Int) -> F64 { F64(grams) / 1000.0 }
