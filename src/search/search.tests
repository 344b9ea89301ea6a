import random
import ../small_problems { Few, SmallRegion, SmallRule, setting_of, weights_of }

fn expect_cheapest(costs: [Few; 3], rules: [SmallRule], range: SmallRegion) {
  cost = weights_of(costs[0], costs[1], costs[2])
  settings = range.settings_that_meet(rules)
  found = find(:cheapest, cost, rules.map(rule => rule.widened()), range.widened())
  expect (found is none) == settings.is_empty()
  some_setting = find(:any_setting, cost, rules.map(rule => rule.widened()), range.widened())
  expect if some_setting is some(setting) { settings.has(setting) } else { settings.is_empty() }
  if found is some(best) {
    expect settings.has(best)
    expect settings.all(other => plain_cost(costs, best) <= plain_cost(costs, other))
  }
}

fn plain_cost(costs: [Few; 3], setting: Setting) -> Int {
  costs[0] * setting[0] + costs[1] * setting[1] + costs[2] * setting[2]
}

test "the search agrees with trying every setting" (
  costs: [Few; 3],
  rules: List<SmallRule>,
  range: SmallRegion,
) {
  expect_cheapest(costs, rules, range)
}

test "the search agrees with trying every setting, when the rules pull different ways" {
  var rng = random.new(1)
  for _ in 0..1000 {
    rules = List.filled_by(3, _ => SmallRule {
      weights: [rng.below(25) - 4, rng.below(25) - 4, rng.below(25) - 4],
      least: i8(rng.below(100)),
    })

    range = SmallRegion { low: [0, rng.below(2), 0], extra: [6, 6, 6] }
    expect_cheapest([rng.below(7), rng.below(7), rng.below(7)], rules, range)
  }
}

test "whole steps can favor the amine that's dearer by weight" {
  range = Region { low: setting_of(0, 0), high: setting_of(100, 100) }
  need = Rule { weights: weights_of(100, 10), least: 110 }
  expect find(:cheapest, weights_of(50, 9), [need], range) == setting_of(1, 1)
}

test "a setting that misses by one part in a trillion doesn't pass" {
  range = Region { low: setting_of(0, 0), high: setting_of(100_000, 100_000) }
  need = Rule { weights: weights_of(333_333_333_333, 0), least: 1_000_000_000_000 }
  expect find(:cheapest, weights_of(1, 1), [need], range) == setting_of(4, 0)
}

test "the largest costs and ranges don't overflow" {
  range = Region { low: [0; 8], high: [100_000; 8] }
  costs: Weights = [10_000_000_000_000; 8]
  need = Rule { weights: [1_250_000; 8], least: 1_000_000_000_000 }
  expect find(:cheapest, costs, [need], range) == range.high
}

test "eight amines that are just alike don't take forever" {
  range = Region { low: [0; 8], high: [1000; 8] }
  alike: Weights = [500; 8]
  need = Rule { weights: [10; 8], least: 20_005 }
  expect find(:cheapest, alike, [need], range)?.sum() == 2001
  expect find(:cheapest, alike, [need, Rule.at_most(alike, 1_000_499)], range) is none
}

test "seven amines that are just alike, beside a dearer one, don't take forever" {
  range = Region { low: [0; 8], high: [1000; 8] }
  need = Rule { weights: [10; 8], least: 20_005 }
  best = find(:cheapest, [401, 400, 400, 400, 400, 400, 400, 400], [need], range)
    else panic("the need can be met")
  expect best[0] == 0 and best.sum() == 2001
}

// Two pumps that are just alike can do what one with twice the range can.
test "a standby pump for each amine doesn't take forever" {
  needs = [
    Rule { weights: [701, 701, 113, 113, 59, 59, 0, 0], least: 9_000_000 },
    Rule { weights: [97, 97, 811, 811, 131, 131, 0, 0], least: 9_000_000 },
    Rule { weights: [43, 43, 151, 151, 907, 907, 0, 0], least: 9_000_000 },
  ]

  costs: Weights = [310, 310, 421, 421, 563, 563, 0, 0]
  paired = Region { low: [0; 8], high: [10_000, 10_000, 10_000, 10_000, 10_000, 10_000, 0, 0] }
  single = Region { low: [0; 8], high: [20_000, 0, 20_000, 0, 20_000, 0, 0, 0] }
  expected = find(:cheapest, costs, needs, single) else panic("the needs can be met")
  expect find(:cheapest, costs, needs, paired).map(best => weigh(costs, best))
    == weigh(costs, expected)
}
