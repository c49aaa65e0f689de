test "air is colder and thinner higher up" {
  expect Quantity.temperature.at_sea_level(-10.0, 800) == -4.8
  expect Quantity.pressure.at_sea_level(1_000.0, 0) == 1_000.0
  expect Quantity.pressure.at_sea_level(915.0, 800) == 1_013.2
  expect Quantity.wind_speed.at_sea_level(9.0, 800) == 9.0
}

test "Finland's records are possible, and loggers' error codes aren't" {
  expect Quantity.temperature.is_possible(each<Value>(-51.5, 37.2), 0)
  expect Quantity.pressure.is_possible(each<Value>(939.7, 1_066.0), 0)
  expect Quantity.wind_speed.is_possible(each<Value>(0.0, 40.0), 0)
  expect not each(Quantity.all).is_possible(each<Value>(-99.9, -9_999.0, 9_999.0), 0)
}

test "whether a pressure is possible depends on the height" {
  expect Quantity.pressure.is_possible(860.0, 1_300)
  expect not Quantity.pressure.is_possible(860.0, 0)
  expect not Quantity.pressure.is_possible(1_013.0, 1_300)
}

test "directions are compared the short way around" {
  expect Quantity.wind_direction.difference(350.0, 10.0) == -20.0
  expect Quantity.wind_direction.difference(10.0, 350.0) == 20.0
  expect Quantity.wind_direction.difference(0.0, 360.0) == 0.0
  expect Quantity.wind_direction.difference(90.0, 270.0) == 180.0
  expect Quantity.wind_direction.difference(270.0, 90.0) == 180.0
  expect Quantity.wind_direction.difference(270.1, 90.0) == -179.9
  expect Quantity.pressure.difference(700.0, 1_050.0) == -350.0
}

test "a value is rounded to the nearest tenth, and a half away from zero" {
  (sent, given) = each<(SentValue, Str)>(
    (-5.24, "-5.2"),
    (-5.25, "-5.3"),
    (1_013.25, "1013.3"),
    (4.96, "5.0"),
    (0.05, "0.1"),
    (-0.04, "0.0"),
    (-999_999.95, "-1000000.0"),
  )
  expect rounded(sent).text() == given
}
