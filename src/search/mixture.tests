import ../small_problems { SmallRegion, SmallRule, setting_of, weights_of }

test "a mixture rules out a region that neither of its rules does alone" {
  region = Region { low: setting_of(0, 0), high: setting_of(10, 10) }
  rules = [Rule { weights: weights_of(2, 1), least: 15 }, Rule.at_most(weights_of(1, 1), 7)]
  enough = Multiple { rule: 0, times: Integer.from_int(1) }
  ceiling = Multiple { rule: 1, times: Integer.from_int(2) }
  expect rules_out(rules, [enough, ceiling], region)
  expect not rules_out(rules, [enough], region) and not rules_out(rules, [ceiling], region)
}

test "the smallest difference between two huge multiples counts" {
  region = Region { low: setting_of(0, 0), high: setting_of(10, 10) }
  rules = [Rule { weights: weights_of(1, 0), least: 5 }, Rule.at_most(weights_of(1, 0), 5)]
  huge = Integer.from_int(10).pow(100)
  mixture = [Multiple { rule: 0, times: huge }, Multiple { rule: 1, times: huge.add_int(1) }]
  expect rules_out(rules, mixture, region.split(0, 5).1)
  expect not rules_out(rules, mixture, region.split(0, 4).1)
}

test "a region that's ruled out has no setting that meets the rules" (
  rules: [SmallRule; 3],
  times: [u8; 3],
  region: SmallRegion,
) {
  mixture = List.filled_by(3, rule => Multiple { rule, times: Integer.from_int(times[rule]) })
  if rules_out(rules.map(rule => rule.widened()), mixture, region.widened()) {
    expect region.settings_that_meet(rules).is_empty()
  }
}
