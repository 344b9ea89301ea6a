import random
import ../rules { weigh }
import ../small_problems { setting_of, weights_of }
import ./mixture { Wanted, only, rules_out }

const costs = weights_of(30, 20)
const region = Region { low: setting_of(0, 0), high: setting_of(10, 10) }

// These cross at (3.5, 1.5), which costs 135.
const needs: List<Rule> = [
  Rule { weights: weights_of(3, 1), least: 12 },
  Rule { weights: weights_of(1, 3), least: 8 },
]

// `Rule.at_most` would round the budget down to a cost that whole steps can have.
fn needs_within(budget: Int) -> Wanted {
  Wanted { rules: needs, cuts: [], budget: Rule { weights: weights_of(-30, -20), least: -budget } }
}

fn hint_for(rules: [Rule], part: Region) -> Hint {
  var relaxation = Relaxation.new(costs, rules)
  relaxation.hint(part, [], Corner.lowest(part))
}

test "the hint is the cheapest fractional setting, and shows that nothing costs less" {
  hint = hint_for(needs, region)
  expect hint.corner?.rough_steps() == Vector.of([3.5, 1.5])
  expect rules_out(needs_within(134), hint.mixture, region)
  expect not rules_out(needs_within(135), hint.mixture, region)
}

test "the hint keeps to the region, wherever it starts" {
  start = each(Corner.lowest(region), hint_for(needs, region).corner else panic("there's one"))
  var relaxation = Relaxation.new(costs, needs)
  hint = relaxation.hint(region.split(0, 3).0, [], start)
  expect hint.corner?.rough_steps() == Vector.of([3.0, 3.0])
}

test "the hint shows when rules can't be met together" {
  all_rules = needs + [Rule.at_most(weights_of(1, 1), 4)]
  hint = hint_for(all_rules, region)
  expect hint.corner is none and rules_out(only(all_rules), hint.mixture, region)
}

test "the hint tells a cut from a rule" {
  cuts = [Rule.at_most(weights_of(1, 1), 4)]
  var relaxation = Relaxation.new(costs, needs)
  hint = relaxation.hint(region, cuts, Corner.lowest(region))
  expect hint.corner is none and rules_out(Wanted { ..only(needs), cuts }, hint.mixture, region)
}

test "the obstacles are the upper limits, and the rules that have stood in the way" {
  ceiling = Rule.at_most(weights_of(1, 1), 9)
  var relaxation =
    Relaxation.new(costs, needs + [Rule { weights: weights_of(1, 1), least: 1 }, ceiling])
  expect relaxation.obstacle_rules() == [ceiling]
  _ = relaxation.hint(region, [], Corner.lowest(region))
  expect relaxation.obstacle_rules() == [ceiling] + needs
}

// These rules all but lie on top of each other, as those for alike amines do, and pass through or
// just by one setting. Some pumps cost nothing, or the same for what they give.
test "however alike the rules are, a hint meets them at the least cost, or shows that none can" {
  var rng = random.new(1), corners = 0
  range = Region { low: [0; 8], high: [100_000; 8] }
  for _ in 0..300 {
    var sizes: Weights = [0; 8], prices: Weights = [0; 8], near = copy range.low
    for pump in 0..max_amines {
      sizes[pump] = 1 + rng.below(70)
      prices[pump] = sizes[pump] * (rng.choice([0, 420, 420, 421]) else 0)
      near[pump] = rng.below(100_001)
    }

    drawn = List.filled_by(1 + rng.below(12), _ => {
      var weights = sizes
      scale = (rng.choice([-1, 1]) else 0) * (100_000_000 + rng.below(100_000_000))
      for edit weight in weights { weight = weight * scale + rng.below(2) }
      Rule { weights, least: weigh(weights, near) + rng.below(3) * rng.below(100_000) - 20_000 }
    })

    var relaxation = Relaxation.new(prices, drawn)
    hint = relaxation.hint(range, [], Corner.lowest(range))
    corner = hint.corner else {
      expect rules_out(only(drawn), hint.mixture, range)
      continue
    }

    corners += 1
    expect drawn.all(rule => not corner.excess(rule).negative)
    expect corner.rough_steps().parts.all(steps => 0.0 <= steps <= 100_000.001)
    cost = corner.steps.weighed(prices)
    just_under =
      cost.sub_int(1).div_rem_floor(corner.divisor)?.quotient.to_int() else panic("it fits")
    cheaper = Wanted { rules: drawn, cuts: [], budget: Rule.at_most(prices, just_under) }
    expect rules_out(cheaper, hint.mixture, range)
  }

  expect 50 < corners < 250
}
