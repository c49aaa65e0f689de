test "a report has a station, a time and a value or a dash for each sensor" {
  report = parse("OBS kittila 2027-01-07T14:00:00+02:00 -31.5 - 2 270")
  expect report.station == "kittila"
  expect some(report.time) == time.parse("2027-01-07T12:00:00Z")
  expect report.values
    == Values { temperature: -31.5, pressure: none, wind_speed: 2.0, wind_direction: 270.0 }
}

test "anything else is malformed" {
  line = each(
    "",
    "OBS kittila 2027-01-07T12:00:00Z 1 2 3",
    "OBS kittila 2027-01-07T12:00:00Z 1 2 3 4 5",
    "OBS kit,tila 2027-01-07T12:00:00Z 1 2 3 4",
    "OBS kittila noon 1 2 3 4",
    "OBS kittila 2027-01-07T12:00:00Z NaN 2 3 4",
    "OBS kittila 2027-01-07T12:00:00Z 1.255 2 3 4",
    "OBS kittila 2027-01-07T12:00:00Z 1 2 3 4.2501",
    "OBS kittila 2027-01-07T12:00:00Z 1000000.1 2 3 4",
    "OBS kittila 2027-01-07T12:00:00Z 1000000.01 2 3 4",
  )
  expect parse(line) fails :malformed
}

test "any value reads back as it was written" (value: Value) {
  expect parse("OBS a 2027-01-07T12:00:00Z {value} - - -").values.of(:temperature) == value
}

test "any of the four may have two decimals" (
  a: SentValue,
  b: SentValue,
  c: SentValue,
  d: SentValue,
) {
  expect parse("OBS a 2027-01-07T12:00:00Z {a} {b} {c} {d}").values
    == Values { temperature: a, pressure: b, wind_speed: c, wind_direction: d }
}

test "zeros at the end make no difference" {
  word = each("1013.2", "1013.20", "1013.200", "1013.20000000000000000000000")
  expect parse_value(word) == 1_013.2
}
