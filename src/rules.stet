// Exact linear rules about the pumps' settings. Nothing here is a float.

import ./plant { Steps, max_amines }

// Each pump's steps, in the layout's order. The places past the last pump stay at zero.
pub type Setting = [Steps; max_amines]

// What one step of each pump counts for.
pub type Weights = [Int; max_amines]

// A setting meets a rule if its weighted steps add up to at least `least`. An upper limit is
// written with both sides negated.
pub data Rule { weights: Weights, least: Int }

// All the settings that have each pump from its `low` to its `high`.
pub data Region { low: Setting, high: Setting }

// One part of a mixture of rules. `rule` is a position in their list.
pub data Multiple { rule: Size, times: Size }

pub fn weigh(weights: Weights, setting: Setting) -> Int {
  var total = 0
  for pump in 0..max_amines { total += weights[pump] * setting[pump] }
  total
}

// Rounds the limit down to a multiple of the weights' common divisor. That excludes no whole steps,
// and saves the search from trying every way to share a dose among amines that are alike.
pub fn Rule.at_most(weights: Weights, most: Int) -> Rule {
  var negated = weights, divisor = 0
  for pump in 0..max_amines {
    negated[pump] = -weights[pump]
    divisor = divisor.gcd(weights[pump])
  }

  excess = if divisor > 0 { most.floor_mod(divisor) } else { 0 }
  Rule { weights: negated, least: excess - most }
}

pub fn Rule.is_met_by(self, setting: Setting) -> Bool { weigh(@weights, setting) >= @least }

pub fn Region.has(self, setting: Setting) -> Bool {
  for pump in 0..max_amines {
    if not (@low[pump] <= setting[pump] <= @high[pump]) { return false }
  }

  true
}

// Splits the region into the settings with this pump at `steps` or less, and the rest.
pub fn Region.split(self, pump: Size, steps: Steps) -> (Region, Region) {
  require pump < max_amines, @low[pump] <= steps < @high[pump]

  var lower = self, upper = self
  lower.high[pump] = steps
  upper.low[pump] = steps + 1
  (lower, upper)
}

// A setting that meets all the rules also meets any sum of their multiples. So if the region's most
// favorable corner misses such a sum, no setting in the region meets all the rules.
pub fn rules_out(rules: [Rule], mixture: [Multiple], region: Region) -> Bool {
  var weights: [i128; max_amines] = [0; max_amines], least: i128 = 0
  for multiple in mixture {
    rule = rules[multiple.rule]
    for pump in 0..max_amines { weights[pump] += i128(multiple.times) * rule.weights[pump] }
    least += i128(multiple.times) * rule.least
  }

  var most: i128 = 0
  for pump in 0..max_amines {
    most += weights[pump] * if weights[pump] > 0 { region.high[pump] } else { region.low[pump] }
  }

  most < least
}
