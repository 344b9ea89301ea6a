// Checks, exactly, a hint's reason why part of the search can be dropped.

import big { Integer }
import ../pumps { Setting, max_amines }
import ../rules { Region, Rule, is_in, meets, meets_all, total }

// All that a setting has to meet in one branch of the search.
pub data Wanted { rules: [Rule], cuts: [Rule], budget: Rule }

// Names one of those rules. A hint gives only names, so it can't make up a rule.
pub type Source = rule(at: Size) | cut(at: Size) | budget

// One part of a mixture of rules.
pub data Multiple { source: Source, times: Integer } where not times.negative

pub spec fn is_wanted(setting: Setting, wanted: Wanted) -> Bool {
  meets_all(setting, wanted.rules)
    and meets_all(setting, wanted.cuts)
    and meets(setting, wanted.budget)
}

fn Wanted.rule_from(self, source: Source) -> Rule {
  match source {
    :rule(at) => @rules[at]
    :cut(at) => @cuts[at]
    :budget => @budget
  }
}

// A setting that meets all the rules also meets any sum of their multiples. So if the region's most
// favorable corner misses such a sum, no setting in the region meets all the rules.
pub fn rules_out(wanted: Wanted, mixture: [Multiple], region: Region) -> Bool {
  claim if result {
    every setting: Setting { not (is_in(setting, region) and is_wanted(setting, wanted)) }
  }

  var mixed = Mixed {
    weights: List.filled(max_amines, Integer.from_int(0)),
    least: Integer.from_int(0),
  }

  for multiple in mixture {
    invariant every setting: Setting {
      if is_wanted(setting, wanted) { mixed.total(setting) >= mixed.least.value() }
    }

    mixed = mixed.plus(wanted.rule_from(multiple.source), multiple.times)
  }

  mixed.most_in(region).compare(mixed.least) < 0
}

// A sum of multiples of rules, which needs wider numbers than they do.
type Mixed { weights: List<Integer>, least: Integer } where weights.size == max_amines

spec fn Mixed.total(self, setting: Setting) -> Int {
  range_list(0, max_amines).sum(pump => @weights[pump].value() * setting[pump])
}

fn Mixed.plus(self, rule: Rule, times: Integer) -> Mixed {
  require not times.negative
  claim every setting: Setting {
    if meets(setting, rule) and @total(setting) >= @least.value() {
      result.total(setting) >= result.least.value()
    }
  }

  sum = Mixed {
    weights: List.filled_by(
      max_amines,
      pump => @weights[pump].add(times.mul_int(rule.weights[pump])),
    ),
    least: @least.add(times.mul_int(rule.least)),
  }

  prove every setting: Setting {
    sum.total(setting) == @total(setting) + times.value() * total(rule.weights, setting)
  } by {
    totals_add(self, rule, times.value(), sum, setting, max_amines)
  }

  sum
}

proof fn totals_add(
  mixed: Mixed,
  rule: Rule,
  times: Int,
  sum: Mixed,
  setting: Setting,
  count: Int,
) {
  require 0 <= count <= max_amines
  require every pump in 0..max_amines {
    sum.weights[pump].value() == mixed.weights[pump].value() + times * rule.weights[pump]
  }

  claim range_list(0, count).sum(pump => sum.weights[pump].value() * setting[pump])
    == range_list(0, count).sum(pump => mixed.weights[pump].value() * setting[pump])
      + times * range_list(0, count).sum(pump => rule.weights[pump] * setting[pump])

  if count > 0 {
    last = count - 1
    totals_add(mixed, rule, times, sum, setting, last)
    multiply_both_sides(
      sum.weights[last].value(),
      mixed.weights[last].value() + times * rule.weights[last],
      setting[last],
    )
  }
}

fn Mixed.most_in(self, region: Region) -> Integer {
  claim every setting: Setting {
    if is_in(setting, region) { @total(setting) <= result.value() }
  }

  var most = Integer.from_int(0)
  for pump in 0..max_amines {
    invariant every setting: Setting {
      if is_in(setting, region) {
        range_list(0, pump).sum(done => @weights[done].value() * setting[done]) <= most.value()
      }
    }

    weight = @weights[pump]
    most =
      most.add(weight.mul_int(if weight.negative { region.low[pump] } else { region.high[pump] }))
  }

  most
}
