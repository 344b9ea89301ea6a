import ./small_problems { setting_of }

test "a split puts each setting in just one half" {
  (lower, upper) = Region { low: setting_of(1, 2), high: setting_of(5, 9) }.split(1, 4)
  expect lower == Region { low: setting_of(1, 2), high: setting_of(5, 4) }
  expect upper == Region { low: setting_of(1, 5), high: setting_of(5, 9) }
}
