test "a point and each failure say what they hold" {
  expect "{Point(3, -4)}" == "(3, -4)"
  expect "{BadPair.no_such_point(7)}" == "there is no point 7"
  expect "{NoSuchPoint { index: -1 }}" == "there is no point -1"
  expect "{BadPair.same_point(2)}" == "point 2 can't be linked to itself"

  point = ("{Point(5, -1_000_000_001)}") catch problem { "{problem}" }
  expect point == "(5, -1000000001) has a coordinate that isn't between -1000000000 and 1000000000"

  setting = ("{Setting(5, 2)}") catch problem { "{problem}" }
  expect setting == "the setting 5/2 isn't between 1 and 2"
}

test "-3/-2 is refused for its denominator, since its value is in range" {
  message = ("{Setting(-3, -2)}") catch problem { "{problem}" }
  expect message == "the setting -3/-2 needs a positive denominator"
}
