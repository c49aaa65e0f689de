const noon = Moment.from_seconds(1_799_323_200)  // 2027-01-07T12:00:00Z

fn report_at(time: Moment, station: StationId = "a") -> Report {
  Report { station, time, values: Values { temperature: -5.0, pressure: none, wind_speed: none } }
}

test "a station has one report for each minute, which is the first" {
  var state = State {}, changed = report_at(noon)
  changed.values.temperature = 3.0
  expect state.receive(report_at(noon), noon) == :saved
  expect state.receive(report_at(noon), noon) == :repeat
  expect state.receive(changed, noon) fails :conflict
  expect state.receive(report_at(noon + 59s), noon) fails :conflict
  expect state.receive(report_at(noon + 60s), noon) == :saved
  expect state.receive(report_at(noon - 1s), noon) == :saved
  expect state.receive(report_at(noon, "b"), noon) == :saved
}

test "a report from the future or the distant past is refused" {
  var state = State {}
  expect state.receive(report_at(noon + 5m + 1s), noon) fails :future
  expect state.receive(report_at(noon - 16h - 1s), noon) fails :expired
  expect state.receive(report_at(noon + 5m), noon) == :saved
  expect state.receive(report_at(noon - 16h), noon) == :saved
}

test "a new report clears out its own station's expired ones" {
  var state = State {}
  for station in ["a", "b"] { _ = state.receive(report_at(noon, station), noon) }
  _ = state.receive(report_at(noon + 1h), noon + 1h)
  _ = state.receive(report_at(noon + 17h), noon + 17h)
  expect state.reports.all().keys() == [("a", noon + 1h), ("a", noon + 17h), ("b", noon)]
}
