// The dosage ceiling, as an exact rule about the pumps' steps.

import ./blend { Blend }
import ./plant { Plant, max_amines }
import ./rules { Setting, Weights, total }

// A setting is within the ceiling if its weighted steps add up to no more than `most`.
pub data Ceiling { weights: Weights, most: Int }

// With returns, the ceiling is counted in this many parts, or at least half as many. Rounding adds
// under two parts to each of 800,000 steps, which is under 0.4 millionths of the ceiling.
const max_parts = 8_000_000_000_000

// A part is a power of two times this fraction of a mg/h, so that a feed is a whole number of
// parts. Then a setting from which nothing returns can use all of the ceiling.
const grains_per_mg = 1 << 44

// A step that's far over the ceiling counts as this. 800,000 of them still fit in an Int.
const too_much = 10_000_000_000_000

// What returns is a float, whose error grows by about 1e-15 with each line. This covers that.
const margin = 1.0 + 1.0e-7

// For a plant where nothing returns. The weights are in mg/h.
pub fn Ceiling.on_feed(plant: Plant) -> Ceiling {
  var weights: Weights = [0; max_amines]
  for at, amine in plant.amines { weights[at] = amine.pump.step_mg_per_h() }
  Ceiling { weights, most: plant.ceiling_mg_per_h() }
}

// `returned` is what comes back for one step of each pump, in mg/h. Rounding errs toward protecting
// the ceiling, and by less than a millionth of it.
pub fn Ceiling.with_returns(plant: Plant, returned: Blend) -> Ceiling {
  grains = i128(plant.ceiling_mg_per_kg.units) * plant.steam_g_per_h() * grains_per_mg / 1_000_000
  var grains_per_part: i128 = 1
  while grains / grains_per_part > max_parts { grains_per_part *= 2 }

  var weights: Weights = [0; max_amines]
  for at, amine in plant.amines {
    weights[at] = step_parts(amine.pump.step_mg_per_h(), returned.parts[at], grains_per_part)
  }

  Ceiling { weights, most: Int(grains / grains_per_part) }
}

fn step_parts(fed_mg: Int, returned_mg: F64, grains_per_part: i128) -> Int {
  require grains_per_part > 0, returned_mg >= 0.0

  fed = (i128(fed_mg) * grains_per_mg + grains_per_part - 1) / grains_per_part
  returned = (returned_mg * margin * F64(grains_per_mg) / F64(grains_per_part)).ceil()
  Int(min(fed + returned.to_int_clamped(0, too_much), too_much))
}
