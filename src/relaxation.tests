import ./rules { rules_out }
import ./small_problems { setting_of, weights_of }

const costs = weights_of(30, 20)
const region = Region { low: setting_of(0, 0), high: setting_of(10, 10) }

// These cross at (3.5, 1.5), which costs 135.
const needs: List<Rule> = [
  Rule { weights: weights_of(3, 1), least: 12 },
  Rule { weights: weights_of(1, 3), least: 8 },
]

// `Rule.at_most` would round this down to a cost that whole steps can have.
fn budget(most: Int) -> Rule { Rule { weights: weights_of(-30, -20), least: -most } }

test "the hint is the cheapest fractional setting, and shows that nothing costs less" {
  hint = Relaxation.new(costs, needs).hint(region)
  expect (hint.steps - Blend.of([3.5, 1.5])).largest_part() < 1.0e-9
  expect rules_out(needs + [budget(134)], hint.mixture, region)
  expect not rules_out(needs + [budget(136)], hint.mixture, region)
}

test "the hint keeps to the region" {
  hint = Relaxation.new(costs, needs).hint(region.split(0, 3).0)
  expect (hint.steps - Blend.of([3.0, 3.0])).largest_part() < 1.0e-9
}

test "the hint shows when rules can't be met together" {
  all_rules = needs + [Rule.at_most(weights_of(1, 1), 4)]
  expect rules_out(all_rules, Relaxation.new(costs, all_rules).hint(region).mixture, region)
}
