import ../small_problems { SmallRegion, SmallRule, setting_of, weights_of }

// The budget is one that every setting meets.
pub fn only(rules: [Rule]) -> Wanted {
  Wanted { rules, cuts: [], budget: Rule { weights: weights_of(0, 0), least: 0 } }
}

test "a mixture rules out a region that neither of its rules does alone" {
  region = Region { low: setting_of(0, 0), high: setting_of(10, 10) }
  rules = [Rule { weights: weights_of(2, 1), least: 15 }, Rule.at_most(weights_of(1, 1), 7)]
  enough = Multiple { source: :rule(0), times: Integer.from_int(1) }
  ceiling = Multiple { source: :rule(1), times: Integer.from_int(2) }
  expect rules_out(only(rules), [enough, ceiling], region)
  expect not rules_out(only(rules), [enough], region)
    and not rules_out(only(rules), [ceiling], region)
}

test "the smallest difference between two huge multiples counts" {
  region = Region { low: setting_of(0, 0), high: setting_of(10, 10) }
  rules = [Rule { weights: weights_of(1, 0), least: 5 }, Rule.at_most(weights_of(1, 0), 5)]
  huge = Integer.from_int(10).pow(100)
  mixture = [
    Multiple { source: :rule(0), times: huge },
    Multiple { source: :rule(1), times: huge.add_int(1) },
  ]
  expect rules_out(only(rules), mixture, region.split(0, 5).1)
  expect not rules_out(only(rules), mixture, region.split(0, 4).1)
}

test "a region that's ruled out has no setting that meets the rules" (
  rules: [SmallRule; 3],
  times: [u8; 3],
  region: SmallRegion,
) {
  mixture =
    List.filled_by(3, at => Multiple { source: :rule(at), times: Integer.from_int(times[at]) })
  if rules_out(only(rules.map(rule => rule.widened())), mixture, region.widened()) {
    expect region.settings_that_meet(rules).is_empty()
  }
}
