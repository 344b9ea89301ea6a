import ../small_problems { setting_of, weights_of }
import ./relaxation { Relaxation }

const costs = weights_of(40, 40)
const region = Region { low: setting_of(0, 0), high: setting_of(1000, 1000) }

fn corner_for(rules: [Rule]) -> Corner? {
  var relaxation = Relaxation.new(costs, rules)
  relaxation.hint(region, [], Corner.lowest(region)).corner
}

fn cuts_for(least: Int) -> (Rule, Rule)? {
  need = Rule { weights: weights_of(10, 10), least }
  around(try corner_for([need]), region, costs, 20_039, [need])
}

test "two pumps for one amine are cut by their total" {
  (one, other) = cuts_for(5005) else panic("500.5 steps can be cut around")
  (few, many) = if one.is_met_by(setting_of(0, 0)) { (one, other) } else { (other, one) }
  first = each(0, 250, 500)
  expect few.is_met_by(setting_of(first, 500 - first))
  expect not few.is_met_by(setting_of(first, 501 - first))
  expect many.is_met_by(setting_of(first, 501 - first))
  expect not many.is_met_by(setting_of(first, 500 - first))
}

test "there's no cut around whole steps, or if no steps meet the rules" {
  expect cuts_for(each(5000, 20_005)) is none
}

test "a ceiling that leaves only a sliver is cut along, though the corner doesn't touch it" {
  feeds = weights_of(3, 5)
  rules = [Rule { weights: weights_of(30, 50), least: 25_005 }, Rule.at_most(feeds, 2501)]
  corner = corner_for(rules) else panic("the rules can be met")
  (one, other) = around(corner, region, costs, 80_000, rules) else panic("500.1 isn't whole")
  expect [one, other].has(Rule.at_most(feeds, 2500))
  expect around(corner, region, costs, 80_000, rules[..1]) != (one, other)
}
