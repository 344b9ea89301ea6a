// Exact linear rules about the pumps' settings. Nothing here is a float.

import big { Integer }
import ./pumps { Setting, Steps, max_amines }

// What one step of each pump counts for.
pub type Weights = [Int; max_amines]

// A setting meets a rule if its weighted steps add up to at least `least`. An upper limit is
// written with both sides negated.
pub data Rule { weights: Weights, least: Int }

// All the settings that have each pump from its `low` to its `high`.
pub data Region { low: Setting, high: Setting }

// One part of a mixture of rules. `rule` is a position in their list.
pub data Multiple { rule: Size, times: Integer } where not times.negative

pub spec fn total(weights: Weights, setting: Setting) -> Int {
  range_list(0, max_amines).sum(pump => weights[pump] * setting[pump])
}

pub spec fn meets(setting: Setting, rule: Rule) -> Bool {
  total(rule.weights, setting) >= rule.least
}

pub spec fn meets_all(setting: Setting, rules: [Rule]) -> Bool {
  every rule in rules { meets(setting, rule) }
}

pub spec fn is_in(setting: Setting, region: Region) -> Bool {
  every pump in 0..max_amines { region.low[pump] <= setting[pump] <= region.high[pump] }
}

pub spec fn is_part(region: Region, range: Region) -> Bool {
  every pump in 0..max_amines {
    range.low[pump] <= region.low[pump] <= region.high[pump] <= range.high[pump]
  }
}

pub fn weigh(weights: Weights, setting: Setting) -> Int {
  claim result == total(weights, setting)

  var sum = 0
  for pump in 0..max_amines { sum += weights[pump] * setting[pump] }
  sum
}

// Rounds the limit down to a multiple of the weights' common divisor. That excludes no whole steps,
// and saves the search from trying every way to share a dose among amines that are alike.
pub fn Rule.at_most(weights: Weights, most: Int) -> Rule {
  claim every setting: Setting { meets(setting, result) == (total(weights, setting) <= most) }

  divisor = common_divisor(weights)
  rounded = most - most.floor_mod(divisor)
  prove every setting: Setting {
    (total(weights, setting) <= rounded) == (total(weights, setting) <= most)
  } by {
    total_is_multiple(weights, setting, divisor)
    multiple_below(total(weights, setting), most, divisor)
  }

  Rule { weights: negated(weights), least: -rounded }
}

pub fn Rule.more_than(weights: Weights, most: Int) -> Rule {
  claim every setting: Setting { meets(setting, result) == (total(weights, setting) > most) }

  Rule.at_most(negated(weights), -most - 1)
}

fn negated(weights: Weights) -> Weights {
  claim every setting: Setting { total(result, setting) == -total(weights, setting) }

  var opposite = weights
  for pump in 0..max_amines { opposite[pump] = -weights[pump] }
  opposite
}

fn common_divisor(weights: Weights) -> Int {
  claim result > 0 and every weight in weights { weight % result == 0 }

  var divisor = 0
  for at, weight in weights {
    invariant every done in 0..at {
      if divisor == 0 { weights[done] == 0 } else { weights[done] % divisor == 0 }
    }

    next = divisor.gcd(weight)
    prove every done in 0..at {
      if divisor > 0 { weights[done] % next == 0 }
    }

    divisor = next
  }

  max(divisor, 1)
}

proof fn total_is_multiple(weights: Weights, setting: Setting, divisor: Int) {
  require divisor > 0, every weight in weights { weight % divisor == 0 }
  claim total(weights, setting) % divisor == 0

  sum_scaled(
    range_list(0, max_amines),
    divisor,
    pump => weights[pump] / divisor * setting[pump],
    pump => weights[pump] * setting[pump],
  )
}

proof fn multiple_below(multiple: Int, most: Int, divisor: Int) {
  require divisor > 0, multiple % divisor == 0
  claim (multiple <= most - most.floor_mod(divisor)) == (multiple <= most)
}

pub fn Rule.is_met_by(self, setting: Setting) -> Bool { weigh(@weights, setting) >= @least }

// Splits the region into the settings with this pump at `steps` or less, and the rest.
pub fn Region.split(self, pump: Size, steps: Steps) -> (Region, Region) {
  require pump < max_amines, @low[pump] <= steps < @high[pump]
  claim every setting: Setting {
    is_in(setting, self) == (is_in(setting, result.0) or is_in(setting, result.1))
  }

  claim every range: Region {
    if is_part(self, range) { is_part(result.0, range) and is_part(result.1, range) }
  }

  var lower = self, upper = self
  lower.high[pump] = steps
  upper.low[pump] = steps + 1
  (lower, upper)
}

// A setting that meets all the rules also meets any sum of their multiples. So if the region's most
// favorable corner misses such a sum, no setting in the region meets all the rules.
pub fn rules_out(rules: [Rule], mixture: [Multiple], region: Region) -> Bool {
  claim if result {
    every setting: Setting { not (is_in(setting, region) and meets_all(setting, rules)) }
  }

  var mixed = Mixed {
    weights: List.filled(max_amines, Integer.from_int(0)),
    least: Integer.from_int(0),
  }

  for multiple in mixture {
    invariant every setting: Setting {
      if meets_all(setting, rules) { mixed.total(setting) >= mixed.least.value() }
    }

    mixed = mixed.plus(rules[multiple.rule], multiple.times)
  }

  mixed.most_in(region).compare(mixed.least) < 0
}

// A sum of multiples of rules, which needs wider numbers than they do.
type Mixed { weights: List<Integer>, least: Integer } where weights.size == max_amines

spec fn Mixed.total(self, setting: Setting) -> Int {
  range_list(0, max_amines).sum(pump => @weights[pump].value() * setting[pump])
}

fn Mixed.plus(self, rule: Rule, times: Integer) -> Mixed {
  require not times.negative
  claim every setting: Setting {
    if meets(setting, rule) and @total(setting) >= @least.value() {
      result.total(setting) >= result.least.value()
    }
  }

  sum = Mixed {
    weights: List.filled_by(
      max_amines,
      pump => @weights[pump].add(times.mul_int(rule.weights[pump])),
    ),
    least: @least.add(times.mul_int(rule.least)),
  }

  prove every setting: Setting {
    sum.total(setting) == @total(setting) + times.value() * total(rule.weights, setting)
  } by {
    totals_add(self, rule, times.value(), sum, setting, max_amines)
  }

  sum
}

proof fn totals_add(
  mixed: Mixed,
  rule: Rule,
  times: Int,
  sum: Mixed,
  setting: Setting,
  count: Int,
) {
  require 0 <= count <= max_amines
  require every pump in 0..max_amines {
    sum.weights[pump].value() == mixed.weights[pump].value() + times * rule.weights[pump]
  }

  claim range_list(0, count).sum(pump => sum.weights[pump].value() * setting[pump])
    == range_list(0, count).sum(pump => mixed.weights[pump].value() * setting[pump])
      + times * range_list(0, count).sum(pump => rule.weights[pump] * setting[pump])

  if count > 0 {
    last = count - 1
    totals_add(mixed, rule, times, sum, setting, last)
    multiply_both_sides(
      sum.weights[last].value(),
      mixed.weights[last].value() + times * rule.weights[last],
      setting[last],
    )
  }
}

fn Mixed.most_in(self, region: Region) -> Integer {
  claim every setting: Setting {
    if is_in(setting, region) { @total(setting) <= result.value() }
  }

  var most = Integer.from_int(0)
  for pump in 0..max_amines {
    invariant every setting: Setting {
      if is_in(setting, region) {
        range_list(0, pump).sum(done => @weights[done].value() * setting[done]) <= most.value()
      }
    }

    weight = @weights[pump]
    most =
      most.add(weight.mul_int(if weight.negative { region.low[pump] } else { region.high[pump] }))
  }

  most
}
