test "equal fractions make equal settings" {
  expect Setting(150, 100) == Setting(3, 2)
  expect Setting(Int.max_value(), Int.max_value()) == gabriel
  expect Setting(14, 7) == relative_neighborhood
}

test "a setting outside 1 to 2 is refused" {
  (numerator, denominator) =
    each((99, 100), (201, 100), (0, 0), (1, 0), (-3, 2), (3, -2), (-3, -2), (Int.min_value(), 1))
  expect Setting.new(numerator, denominator) fails SettingOutOfRange { .. }
}

test "settings that are too close for floats are still told apart" {
  barely = Setting(Int.max_value(), Int.max_value() - 1)
  expect barely.approximate() == 1.0
  expect barely.is_wider_than(gabriel)
  expect not gabriel.is_wider_than(barely) and not barely.is_wider_than(barely)
}

expect "{Setting(6, 4)} {gabriel}" == "3/2 1"
expect Setting(5, 4).approximate() == 1.25

test "a refusal's reason is true of the numbers that were given" {
  (numerator, denominator) = (each(-7..=7), each(-3..=3))
  message = ("{Setting(numerator, denominator)}") catch problem { "{problem}" }
  value = F64(numerator) / F64(denominator)
  expect message.contains("positive denominator") == (denominator <= 0)
  expect message.contains("isn't between") == (denominator > 0 and (value < 1.0 or value > 2.0))
}
