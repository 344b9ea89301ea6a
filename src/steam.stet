// Follows the amines from the boiler water, through the steam, into each line's condensate, and
// back.

import ./blend { Blend }
import ./percent
import ./plant { Extreme, Plant }

// An amine's only way out may be so far down the lines that its share rounds to zero. This keeps
// what returns finite, and still far over any ceiling.
const least_share_lost = 1.0e-100

// Each amine's distribution ratio in the boiler and in each line, at their present pressures. A
// last line has none, since it passes on no steam.
pub data Distribution { boiler: Blend, lines: List<Blend?> }

// How much of each amine comes back to the boiler for each milligram that's fed, once the plant has
// settled. By then, as much is lost as is fed.
pub fn returned_per_fed(plant: Plant, ratios: Distribution, extreme: Extreme) -> Blend {
  if not plant.has_returns() { return Blend.uniform(0.0) }

  // Follow one milligram round the loop. What's lost is added up, and not found by taking what
  // returns from 1, which would leave only rounding errors in a loop that's nearly closed.
  one = Blend.uniform(1.0)
  blown_down = kilograms(plant.boiler.blowdown_kg_per_h.units)
  var lost = in_water(one, ratios.boiler, kilograms(plant.steam_g_per_h()), blown_down) * blown_down
  var returned = Blend.uniform(0.0)

  // `all` and `kept` are whole numbers, so their difference is exact.
  all = F64(percent.whole * percent.whole)
  past_deaerator = Blend.of_ints(
    plant.amines.map(amine => percent.whole - amine.deaerator_loss_percent.basis_points)
  )
  for at, mg_per_kg in in_condensate(plant, ratios, one) {
    line = plant.lines[at]
    share = mg_per_kg * kilograms(line.condensate_kg_per_h.units)
    kept = past_deaerator * F64(line.returned_percent.at(extreme).basis_points)
    returned += share * kept / all
    lost += share * (Blend.uniform(all) - kept) / all
  }

  returned / (lost + Blend.uniform(least_share_lost))
}

// Returns the amines in each line's condensate in mg/kg, for what enters the boiler in mg/h. Each
// is in proportion to how much of that amine enters.
pub fn in_condensate(plant: Plant, ratios: Distribution, entering: Blend) -> List<Blend> {
  order = plant.tree.flow_order()
  onward = steam_passed_on(plant, order)
  made = kilograms(plant.steam_g_per_h())
  blown_down = kilograms(plant.boiler.blowdown_kg_per_h.units)
  from_boiler = ratios.boiler * in_water(entering, ratios.boiler, made, blown_down)

  var condensate = List.filled(plant.lines.size, Blend.uniform(0.0))
  for line in order {
    in_steam = match plant.tree.upstream[line] {
      some(feeder) => {
        ratio = ratios.lines[feeder] else panic("a line that feeds another has a ratio")
        ratio * condensate[feeder]
      }
      none => from_boiler
    }

    steam = kilograms(onward[line])
    water = kilograms(plant.lines[line].condensate_kg_per_h.units)
    arriving = in_steam * (steam + water)
    condensate[line] = match ratios.lines[line] {
      some(ratio) => in_water(arriving, ratio, steam, water)
      none => arriving / water
    }
  }

  condensate
}

// Amine that arrives (in mg/h) leaves in a flow of steam and a flow of water (in kg/h), and is
// `ratio` times as concentrated in the steam. Returns its concentration in the water.
fn in_water(arriving: Blend, ratio: Blend, steam: F64, water: F64) -> Blend {
  arriving / (ratio * steam + Blend.uniform(water))
}

// A line passes on, in g/h, the steam that condenses downstream of it.
fn steam_passed_on(plant: Plant, order: [Size]) -> List<Int> {
  var onward = List.filled(plant.lines.size, 0)
  for _, line in reverse order {
    feeder = plant.tree.upstream[line] else continue
    onward[feeder] += onward[line] + plant.lines[line].condensate_kg_per_h.units
  }

  onward
}

fn kilograms(grams: Int) -> F64 { F64(grams) / 1000.0 }
