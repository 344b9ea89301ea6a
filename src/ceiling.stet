// The dosage ceiling, as an exact rule about the pumps' steps.

import ./blend { Blend }
import ./forecast
import ./plant { Plant }
import ./pumps { Setting, max_amines }
import ./rules { Rule, Weights, total, weigh }
import ./steam { Distribution }

// A setting is within the ceiling if its weighted steps add up to no more than `most`. A step's
// weight is all that it brings into the boiler, fed or returned.
pub data Ceiling { weights: Weights, most: Int }

// With returns, the ceiling is counted in this many parts, or at least half as many. Rounding adds
// under two parts to each of 800,000 steps, which is under 0.4 millionths of the ceiling.
const max_parts = 8_000_000_000_000

// A part is a power of two times this fraction of a mg/h, so that a feed is a whole number of
// parts. Then a setting from which nothing returns can use all of the ceiling.
const grains_per_mg = 1 << 44

// A step that's far over the ceiling counts as this. 800,000 of them still fit in an Int.
const too_much = 10_000_000_000_000

// What returns is a float, whose error grows by about 1e-15 with each line. This covers that.
const margin = 1.0 + 1.0e-7

pub spec fn Ceiling.holds(self, setting: Setting) -> Bool { total(@weights, setting) <= @most }

// The feed alone is always within the ceiling. Only where something returns is more asked.
pub spec fn is_under(plant: Plant, ceiling: Ceiling, setting: Setting) -> Bool {
  is_feed_within(plant, setting)
    and (ceiling.holds(setting)
      or every line in plant.lines { line.returned_percent.max.basis_points == 0 })
}

spec fn is_feed_within(plant: Plant, setting: Setting) -> Bool {
  mg_per_h(plant, setting) * 1_000_000
    <= plant.ceiling_mg_per_kg.units * plant.lines.sum(line => line.condensate_kg_per_h.units)
}

spec fn mg_per_h(plant: Plant, setting: Setting) -> Int {
  range_list(0, plant.amines.size).sum(at => plant.amines[at].pump.step_g_per_h.units * setting[at])
}

// More of any line's condensate brings back more of every amine, so the most return is the worst
// for the ceiling.
pub fn Ceiling.of(plant: Plant, ratios: Distribution) -> Ceiling {
  claim every setting: Setting { result.holds(setting) == is_under(plant, result, setting) }
  claim every weight in result.weights { weight >= 0 }

  if not plant.has_returns() { return Ceiling.on_feed(plant) }
  Ceiling.with_returns(plant, forecast.returned_mg_per_h(plant, ratios, [1; max_amines], :most))
}

pub fn Ceiling.is_exceeded_by(self, setting: Setting) -> Bool { weigh(@weights, setting) > @most }

pub fn Ceiling.rule(self) -> Rule { Rule.at_most(@weights, @most) }

// For a plant where nothing returns. The weights are in mg/h.
fn Ceiling.on_feed(plant: Plant) -> Ceiling {
  claim every setting: Setting { result.holds(setting) == is_feed_within(plant, setting) }
  claim every weight in result.weights { weight >= 0 }

  var weights: Weights = [0; max_amines]
  for at, amine in plant.amines { weights[at] = amine.pump.step_mg_per_h() }
  prove every setting: Setting { total(weights, setting) == mg_per_h(plant, setting) } by {
    feeds_add_up(plant, weights, setting, max_amines)
  }

  Ceiling { weights, most: plant.ceiling_mg_per_h() }
}

proof fn feeds_add_up(plant: Plant, feeds: Weights, setting: Setting, count: Int) {
  require 0 <= count <= max_amines
  require every at in 0..max_amines {
    feeds[at] == if at < plant.amines.size { plant.amines[at].pump.step_g_per_h.units } else { 0 }
  }

  claim range_list(0, count).sum(at => feeds[at] * setting[at])
    == range_list(0, min(count, plant.amines.size))
      .sum(at => plant.amines[at].pump.step_g_per_h.units * setting[at])

  if count > 0 { feeds_add_up(plant, feeds, setting, count - 1) }
}

// `returned` is what comes back for one step of each pump, in mg/h. Rounding errs toward protecting
// the ceiling, and by less than a millionth of it.
fn Ceiling.with_returns(plant: Plant, returned: Blend) -> Ceiling {
  // Whatever the floats say, the feed can't be over the ceiling.
  claim every setting: Setting {
    if result.holds(setting) { is_feed_within(plant, setting) }
  }

  claim every weight in result.weights { weight >= 0 }

  grains = i128(plant.ceiling_mg_per_kg.units) * plant.steam_g_per_h() * grains_per_mg / 1_000_000
  var grains_per_part: i128 = 1
  while grains / grains_per_part > max_parts { grains_per_part *= 2 }

  var weights: Weights = [0; max_amines]
  for at, amine in plant.amines {
    weights[at] = step_parts(amine.pump.step_mg_per_h(), returned.parts[at], grains_per_part)
  }

  prove every setting: Setting {
    if total(weights, setting) <= max_parts {
      mg_per_h(plant, setting) * grains_per_mg <= total(weights, setting) * grains_per_part
    }
  } by {
    parts_cover_feed(plant, weights, grains_per_part, setting, max_amines)
  }

  Ceiling { weights, most: Int(grains / grains_per_part) }
}

// Whether a step's parts are at least its feed, or too many for any ceiling.
spec fn covers(parts: Int, fed_mg: Int, grains_per_part: Int) -> Bool {
  parts >= 0 and (parts > max_parts or parts * grains_per_part >= fed_mg * grains_per_mg)
}

proof fn parts_cover_feed(
  plant: Plant,
  weights: Weights,
  grains_per_part: Int,
  setting: Setting,
  count: Int,
) {
  require 0 <= count <= max_amines, grains_per_part > 0
  require every weight in weights { weight >= 0 }
  require every at, amine in plant.amines {
    covers(weights[at], amine.pump.step_g_per_h.units, grains_per_part)
  }

  spec parts = range_list(0, count).sum(at => weights[at] * setting[at])
  spec fed_mg = range_list(0, min(count, plant.amines.size))
    .sum(at => plant.amines[at].pump.step_g_per_h.units * setting[at])
  claim covers(parts, fed_mg, grains_per_part)

  if count > 0 {
    last = count - 1
    parts_cover_feed(plant, weights, grains_per_part, setting, last)
    if last < plant.amines.size {
      covers_steps(
        weights[last],
        plant.amines[last].pump.step_g_per_h.units,
        grains_per_part,
        setting[last],
      )
    }
  }
}

proof fn covers_steps(parts: Int, fed_mg: Int, grains_per_part: Int, steps: Int) {
  require covers(parts, fed_mg, grains_per_part), steps >= 0
  claim covers(parts * steps, fed_mg * steps, grains_per_part)
}

fn step_parts(fed_mg: Int, returned_mg: F64, grains_per_part: i128) -> Int {
  require fed_mg > 0, returned_mg >= 0.0, grains_per_part > 0
  claim covers(result, fed_mg, grains_per_part)

  fed = (i128(fed_mg) * grains_per_mg + grains_per_part - 1) / grains_per_part
  returned = (returned_mg * margin * F64(grains_per_mg) / F64(grains_per_part)).ceil()
  Int(min(fed + returned.to_int_clamped(0, too_much), too_much))
}
