import ./fixtures { midnight, network_of, noon, Place, values_of }
import ./leaning { Test }
import ./observation { Rejections }
import ./quantity { Tenths }
import ./towns/town { all_true, Town, warm_a }

const hourly = Schedule { interval: 1h, wait: 10m }

// For tests in other modules, which can't build one.
pub fn empty_state() -> State { State {} }

fn report_at(time: Moment, station: StationId = "a") -> Report {
  Report { station, time, values: values_of(:temperature, -5.0) }
}

fn one_station() -> Network { network_of([Place { id: "a", latitude: 62.5, height: 80 }]) }

// ## Reports

test "a station has one report for each minute, which is the first" {
  var state = State {}, changed = report_at(noon)
  changed.values.temperature = 3.0
  expect state.receive(report_at(noon), hourly, noon) == :saved
  expect state.receive(report_at(noon), hourly, noon) == :repeat
  expect state.receive(changed, hourly, noon) fails :conflict
  expect state.receive(report_at(noon + 59s), hourly, noon) fails :conflict
  expect state.receive(report_at(noon + 60s), hourly, noon) == :saved
  expect state.receive(report_at(noon - 1s), hourly, noon) == :saved
  expect state.receive(report_at(noon, "b"), hourly, noon) == :saved
}

test "a report from the future or the distant past is refused" {
  var state = State {}
  expect state.receive(report_at(noon + 5m + 1s), hourly, noon) fails :future
  expect state.receive(report_at(noon - 16h - 1s), hourly, noon) fails :expired
  expect state.receive(report_at(noon + 5m), hourly, noon) == :saved
  expect state.receive(report_at(noon - 16h), hourly, noon) == :late
}

test "a new report clears out its own station's expired ones" {
  var state = State {}
  for station in ["a", "b"] { _ = state.receive(report_at(noon, station), hourly, noon) }
  _ = state.receive(report_at(noon + 1h), hourly, noon + 1h)
  expect state.publish_next(one_station(), hourly, noon + 17h) == noon + 16h
  _ = state.receive(report_at(noon + 17h), hourly, noon + 17h)
  expect state.reports.all().keys() == [("a", noon + 1h), ("a", noon + 17h), ("b", noon)]
}

test "while sets are overdue, a report is kept until none of them could use it" {
  var state = State {}
  _ = state.receive(report_at(noon), hourly, noon)

  // The latest cutoff that's due is ten minutes back, and 47 before it may still get their sets.
  last_chance = noon + 12h + 48h + 10m - 1s
  _ = state.receive(report_at(last_chance), hourly, last_chance)
  expect state.reports.has(("a", noon))
  _ = state.receive(report_at(last_chance + 1s), hourly, last_chance + 1s)
  expect not state.reports.has(("a", noon))
}

test "a report that misses its set is late, and leaves the set alone" {
  var state = State {}
  expect state.publish_next(one_station(), hourly, noon + 10m) == noon
  frozen = state.set_at(noon)
  expect state.receive(report_at(noon), hourly, noon + 11m) == :late
  expect state.receive(report_at(noon + 1m), hourly, noon + 11m) == :saved
  expect state.publish_next(one_station(), hourly, noon + 11m) is none
  expect state.set_at(noon) == frozen
}

test "the store refuses to change a report, drop it early or take back its rejection" {
  var before = State {}, faulty = report_at(noon)
  faulty.values.pressure = 0.0
  _ = before.receive(faulty, hourly, noon)
  _ = before.publish_next(one_station(), hourly, noon + 10m)

  var after = copy before, tx = saved_state.fake_tx("", noon + 16h)
  match each(0..3) {
    0 => _ = after.reports.update(("a", noon), report => { report.values.pressure = 1_000.0 })
    1 => after.reports.remove(("a", noon))
    else => _ = after.reports.update(("a", noon), report => { report.rejected.pressure = false })
  }

  saved_state.run_rules(before, after, edit tx)
  expect tx.broken_rule is not none
}

// ## Sets

// Publishes noon's set from reports that were measured at these times, and returns its first row.
fn first_row(times: [Moment]) -> Text {
  var state = State {}
  for time in times { _ = state.receive(report_at(time), hourly, noon) }
  expect state.publish_next(one_station(), hourly, noon + 10m) == noon
  (state.set_at(noon) else panic("it was published")).csv.lines()[1]
}

test "a set has each sensor's latest reading from the hour up to its cutoff" {
  expect first_row([noon, noon - 10m, noon + 1m])
    .starts_with("a,62.5,25,80,temperature,2027-01-07T12:00:00.000Z,-5.0,unchecked")
  expect first_row([noon - 1h + 1s]).contains("11:00:01")
  expect first_row([noon - 1h, noon + 1s]).starts_with("a,62.5,25,80,temperature,,,missing")
}

test "a clock that was years ahead doesn't stop later sets" {
  var state = State {}
  expect state.publish_next(one_station(), hourly, noon + 10m) == noon
  expect state.publish_next(one_station(), hourly, noon + 100_000h) is not none
  expect state.publish_next(one_station(), hourly, noon + 70m) == noon + 1h
}

test "the store refuses to change or remove a set" {
  var before = State {}
  _ = before.publish_next(one_station(), hourly, noon + 10m)

  var after = copy before, tx = saved_state.fake_tx("", noon)
  if each(true, false) {
    after.published.remove(noon)
  } else {
    after.published.put(noon, PublishedSet { csv: "" })
  }

  saved_state.run_rules(before, after, edit tx)
  expect tx.broken_rule is not none
}

// ## Marks on rejected readings

test "a set marks the readings that it rejects, and no others" {
  var state = State {}, faulty = report_at(noon)
  faulty.values.pressure = 0.0
  _ = state.receive(report_at(noon - 10m), hourly, noon)
  _ = state.receive(faulty, hourly, noon)
  expect state.publish_next(one_station(), hourly, noon + 10m) == noon
  expect state.reports.all().values().map(report => report.rejected)
    == [Rejections {}, Rejections { pressure: true }]
}

test "a rejected reading doesn't come back when the interval is made longer" {
  var state = State {}, faulty = report_at(noon + 10m)
  faulty.values.temperature = -99.9
  _ = state.receive(faulty, hourly, noon + 10m)
  expect state.publish_next(one_station(), Schedule { interval: 10m, wait: 0s }, noon + 10m)
    == noon + 10m
  expect state.publish_next(one_station(), hourly, noon + 70m) == noon + 1h
  expect (state.set_at(noon + 1h) else panic("it was published")).csv.contains(
    "temperature,,,missing"
  )
}

test "only a value that's withheld as biased is marked so, and the store keeps that mark" {
  var town = Town(5)
  town.run_to(12, [3.0, 0.0, 0.0, 0.0, none])
  town.run_to(13, [3.0, 0.0, 0.0, 0.0, -9.0])
  expect town.row_of("e", 13).starts_with(",rejected,outlier,")
  marked =
    town.state.reports.all().to_list().filter(((_, report)) => report.biased != Rejections {})
  expect marked.map(((key, _)) => key) == [("a", noon), ("a", noon + 1h)]
  expect marked.all(((_, report)) => report.biased == Rejections { temperature: true })

  var after = copy town.state, tx = saved_state.fake_tx("", noon + 2h)
  _ = after.reports.update(("a", noon), report => { report.biased.temperature = false })
  saved_state.run_rules(town.state, after, edit tx)
  expect tx.broken_rule is not none
}

test "a value that's withheld as biased is marked as rejected too" {
  var town = Town()
  town.run_to(12, [each<Tenths>(3.0, 2.1, -2.1), 0.0, 0.0, 0.0])
  expect town.state.reports.get(("a", noon))?.rejected == Rejections { temperature: true }
}

// ## Records

test "a set records its tests, and a late report leaves them alone" {
  var town = Town(5)
  town.run_to(1, [3.0, 0.0, 0.0, 0.0, none])
  expect town.state.receive(report_at(midnight + 1h, "e"), hourly, midnight + 71m) == :late
  expect town.state.publish_next(town.network, hourly, midnight + 71m) is none
  expect town.tests_of("a") == List.filled(2, Test { lean: :high, offset: 3.0 })
  expect town.tests_of("b") == List.filled(2, Test { lean: :level, offset: 0.0 })
  expect town.tests_of("e").is_empty()
}

test "tests are kept for the period, and then cleared out a few at a time" {
  var town = Town()
  town.run_to(30, all_true)
  expect town.tests_of("a").size == 25 and town.state.tests.size() == 4 * 25

  town.schedule.period = 2h
  town.run_to(31, all_true)
  expect town.tests_of("a").size == 3 and town.state.tests.size() == 4 * (26 - 16)
  town.run_to(32, all_true)
  expect town.tests_of("a").size == 3 and town.state.tests.size() == 4 * 3
}

test "a clock that was years ahead doesn't empty the records" {
  var town = Town()
  town.run_to(2, warm_a)
  expect town.state.publish_next(town.network, hourly, midnight + 100_000h) is not none
  town.run_to(3, warm_a)
  expect town.tests_of("a").size == 4
}

test "the store refuses to change a test, drop it early or record one without its set" {
  var town = Town(5)
  town.run_to(0, [3.0, 0.0, 0.0, 0.0, none])

  var after = copy town.state, tx = saved_state.fake_tx("", midnight + 10m)
  level = Tests { temperature: Test { lean: :level, offset: 0.0 } }
  match each(0..4) {
    0 => after.tests.put(("a", midnight), level)
    1 => after.tests.remove(("a", midnight))
    2 => after.tests.put(("e", midnight), level)
    else => after.tests.put(("a", midnight + 1h), level)
  }

  saved_state.run_rules(town.state, after, edit tx)
  expect tx.broken_rule is not none
}
