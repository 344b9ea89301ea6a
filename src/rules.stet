// Exact linear rules about the pumps' settings. Nothing here is a float.

import ./pumps { Setting, Steps, max_amines }

// What one step of each pump counts for.
pub type Weights = [Int; max_amines]

// A setting meets a rule if its weighted steps add up to at least `least`. An upper limit is
// written with both sides negated.
pub data Rule { weights: Weights, least: Int }

// All the settings that have each pump from its `low` to its `high`.
pub data Region { low: Setting, high: Setting }

pub spec fn total(weights: Weights, setting: Setting) -> Int {
  range_list(0, max_amines).sum(pump => weights[pump] * setting[pump])
}

pub spec fn meets(setting: Setting, rule: Rule) -> Bool {
  total(rule.weights, setting) >= rule.least
}

pub spec fn meets_all(setting: Setting, rules: [Rule]) -> Bool {
  every rule in rules { meets(setting, rule) }
}

pub spec fn is_in(setting: Setting, region: Region) -> Bool {
  every pump in 0..max_amines { region.low[pump] <= setting[pump] <= region.high[pump] }
}

pub spec fn is_part(region: Region, range: Region) -> Bool {
  every pump in 0..max_amines {
    range.low[pump] <= region.low[pump] <= region.high[pump] <= range.high[pump]
  }
}

pub fn weigh(weights: Weights, setting: Setting) -> Int {
  claim result == total(weights, setting)

  var sum = 0
  for pump in 0..max_amines { sum += weights[pump] * setting[pump] }
  sum
}

// Rounds a limit on the weighted steps down to a multiple of the weights' common divisor. That
// excludes no whole steps, and saves the search from trying every way to share a dose among amines
// that are alike.
pub fn tighten(weights: Weights, most: Int) -> Int {
  claim every setting: Setting {
    (total(weights, setting) <= result) == (total(weights, setting) <= most)
  }

  divisor = common_divisor(weights)
  rounded = most - most.floor_mod(divisor)
  prove every setting: Setting {
    (total(weights, setting) <= rounded) == (total(weights, setting) <= most)
  } by {
    total_is_multiple(weights, setting, divisor)
  }

  rounded
}

pub fn Rule.at_most(weights: Weights, most: Int) -> Rule {
  claim every setting: Setting { meets(setting, result) == (total(weights, setting) <= most) }

  Rule { weights: negated(weights), least: -tighten(weights, most) }
}

pub fn Rule.more_than(weights: Weights, most: Int) -> Rule {
  claim every setting: Setting { meets(setting, result) == (total(weights, setting) > most) }

  Rule.at_most(negated(weights), -most - 1)
}

fn negated(weights: Weights) -> Weights {
  claim every setting: Setting { total(result, setting) == -total(weights, setting) }

  var opposite = weights
  for pump in 0..max_amines { opposite[pump] = -weights[pump] }
  opposite
}

fn common_divisor(weights: Weights) -> Int {
  claim result > 0 and every weight in weights { weight % result == 0 }

  var divisor = 0
  for at, weight in weights {
    invariant every done in 0..at {
      if divisor == 0 { weights[done] == 0 } else { weights[done] % divisor == 0 }
    }

    next = divisor.gcd(weight)
    prove every done in 0..at {
      if divisor > 0 { weights[done] % next == 0 }
    }

    divisor = next
  }

  max(divisor, 1)
}

proof fn total_is_multiple(weights: Weights, setting: Setting, divisor: Int) {
  require divisor > 0, every weight in weights { weight % divisor == 0 }
  claim total(weights, setting) % divisor == 0

  sum_scaled(
    range_list(0, max_amines),
    divisor,
    pump => weights[pump] / divisor * setting[pump],
    pump => weights[pump] * setting[pump],
  )
}

pub fn Rule.is_met_by(self, setting: Setting) -> Bool { weigh(@weights, setting) >= @least }

// Whether turning some pump up can break this rule.
pub fn Rule.is_upper_limit(self) -> Bool { @weights.any(weight => weight < 0) }

// Splits the region into the settings with this pump at `steps` or less, and the rest.
pub fn Region.split(self, pump: Size, steps: Steps) -> (Region, Region) {
  require pump < max_amines, @low[pump] <= steps < @high[pump]
  claim every setting: Setting {
    is_in(setting, self) == (is_in(setting, result.0) or is_in(setting, result.1))
  }

  claim every range: Region {
    if is_part(self, range) { is_part(result.0, range) and is_part(result.1, range) }
  }

  var lower = self, upper = self
  lower.high[pump] = steps
  upper.low[pump] = steps + 1
  (lower, upper)
}
