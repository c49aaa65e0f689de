import csv
import time
import ./observation { Rejections }
import ./quantity { Tenths, Value }
import ./report { Values }

const noon = Moment.from_seconds(1_799_323_200)  // 2027-01-07T12:00:00Z
const hourly = Schedule { interval: 1h, wait: 10m }

fn report_at(time: Moment, station: StationId = "a") -> Report {
  Report {
    station,
    time,
    values: Values { temperature: -5.0, pressure: none, wind_speed: none, wind_direction: none },
  }
}

test "a station has one report for each minute, which is the first" {
  var state = State {}, changed = report_at(noon)
  changed.values.temperature = 3.0
  expect state.receive(report_at(noon), hourly, noon) == :saved
  expect state.receive(report_at(noon), hourly, noon) == :repeat
  expect state.receive(changed, hourly, noon) fails :conflict
  expect state.receive(report_at(noon + 59s), hourly, noon) fails :conflict
  expect state.receive(report_at(noon + 60s), hourly, noon) == :saved
  expect state.receive(report_at(noon - 1s), hourly, noon) == :saved
  expect state.receive(report_at(noon, "b"), hourly, noon) == :saved
}

test "a report from the future or the distant past is refused" {
  var state = State {}
  expect state.receive(report_at(noon + 5m + 1s), hourly, noon) fails :future
  expect state.receive(report_at(noon - 16h - 1s), hourly, noon) fails :expired
  expect state.receive(report_at(noon + 5m), hourly, noon) == :saved
  expect state.receive(report_at(noon - 16h), hourly, noon) == :late
}

test "a new report clears out its own station's expired ones" {
  var state = State {}
  for station in ["a", "b"] { _ = state.receive(report_at(noon, station), hourly, noon) }
  _ = state.receive(report_at(noon + 1h), hourly, noon + 1h)
  expect state.publish_next(one_station(), hourly, noon + 17h) == noon + 16h
  _ = state.receive(report_at(noon + 17h), hourly, noon + 17h)
  expect state.reports.all().keys() == [("a", noon + 1h), ("a", noon + 17h), ("b", noon)]
}

test "while sets are overdue, a report is kept until none of them could use it" {
  var state = State {}
  _ = state.receive(report_at(noon), hourly, noon)

  // The latest cutoff that's due is ten minutes back, and 47 before it may still get their sets.
  last_chance = noon + 12h + 48h + 10m - 1s
  _ = state.receive(report_at(last_chance), hourly, last_chance)
  expect state.reports.has(("a", noon))
  _ = state.receive(report_at(last_chance + 1s), hourly, last_chance + 1s)
  expect not state.reports.has(("a", noon))
}

fn one_station() -> Network {
  stations.parse("id,latitude,longitude,height,key\na,62.5,25,80,0123456789abcdef")
}

// Publishes noon's set from reports that were measured at these times, and returns its first row.
fn first_row(times: [Moment]) -> Text {
  var state = State {}
  for time in times { _ = state.receive(report_at(time), hourly, noon) }
  expect state.publish_next(one_station(), hourly, noon + 10m) == noon
  (state.set_at(noon) else panic("it was published")).csv.lines()[1]
}

test "a set has each sensor's latest reading from the hour up to its cutoff" {
  expect first_row([noon, noon - 10m, noon + 1m])
    .starts_with("a,62.5,25,80,temperature,2027-01-07T12:00:00.000Z,-5.0,unchecked")
  expect first_row([noon - 1h + 1s]).contains("11:00:01")
  expect first_row([noon - 1h, noon + 1s]).starts_with("a,62.5,25,80,temperature,,,missing")
}

test "a report that misses its set is late, and leaves the set alone" {
  var state = State {}
  expect state.publish_next(one_station(), hourly, noon + 10m) == noon
  frozen = state.set_at(noon)
  expect state.receive(report_at(noon), hourly, noon + 11m) == :late
  expect state.receive(report_at(noon + 1m), hourly, noon + 11m) == :saved
  expect state.publish_next(one_station(), hourly, noon + 11m) is none
  expect state.set_at(noon) == frozen
}

test "a clock that was years ahead doesn't stop later sets" {
  var state = State {}
  expect state.publish_next(one_station(), hourly, noon + 10m) == noon
  expect state.publish_next(one_station(), hourly, noon + 100_000h) is not none
  expect state.publish_next(one_station(), hourly, noon + 70m) == noon + 1h
}

test "the store refuses to change or remove a set" {
  var before = State {}
  _ = before.publish_next(one_station(), hourly, noon + 10m)

  var after = copy before, tx = saved_state.fake_tx("", noon)
  if each(true, false) {
    after.published.remove(noon)
  } else {
    after.published.put(noon, PublishedSet { csv: "" })
  }

  saved_state.run_rules(before, after, edit tx)
  expect tx.broken_rule is not none
}

test "a set marks the readings that it rejects, and no others" {
  var state = State {}, faulty = report_at(noon)
  faulty.values.pressure = 0.0
  _ = state.receive(report_at(noon - 10m), hourly, noon)
  _ = state.receive(faulty, hourly, noon)
  expect state.publish_next(one_station(), hourly, noon + 10m) == noon
  expect state.reports.all().values().map(report => report.rejected)
    == [Rejections {}, Rejections { pressure: true }]
}

test "a rejected reading doesn't come back when the interval is made longer" {
  var state = State {}, faulty = report_at(noon + 10m)
  faulty.values.temperature = -99.9
  _ = state.receive(faulty, hourly, noon + 10m)
  expect state.publish_next(one_station(), Schedule { interval: 10m, wait: 0s }, noon + 10m)
    == noon + 10m
  expect state.publish_next(one_station(), hourly, noon + 70m) == noon + 1h
  expect (state.set_at(noon + 1h) else panic("it was published")).csv.contains(
    "temperature,,,missing"
  )
}

// Six stations send a temperature each half hour from 10:00 to noon, which is too short to be
// stuck. The levels are 3 °C apart, so that there are jumps, outliers and changes that are only
// half shared.
type Level = Int where 0 <= it <= 6
type Morning = [[Level; 5]; 6]

fn town() -> Network {
  lines = List.filled_by(6, i => "s{i},60.0{i},25,0,0123456789abcdef\n")
  stations.parse("id,latitude,longitude,height,key\n" + lines.join(""))
}

fn reports_of(morning: Morning) -> List<Report> {
  var reports = List<Report>()
  for i, station in town().stations {
    for step, level in morning[i] {
      var report = report_at(noon - 2h + 30m * step, station.id)
      report.values.temperature = Value.of(Tenths.units(level * -30))
      reports.push(report)
    }
  }

  reports
}

// Publishes the sets for these cutoffs, and returns their text.
fn sets_from(reports: [Report], cutoffs: [Moment]) -> List<Text> {
  var state = State {}
  for report in reports { _ = state.receive(report, hourly, noon) }
  cutoffs.map(cutoff => {
    expect state.publish_next(town(), hourly, cutoff + 10m) == cutoff
    (state.set_at(cutoff) else panic("it was published")).csv
  })
}

test "a set is as it would be if what the earlier sets rejected had never been sent" (
  morning: Morning,
) {
  reports = reports_of(morning)
  published = sets_from(reports, [noon - 2h, noon - 1h, noon])
  earlier_rows = published[..2].flat_map(text => csv.rows(text, ','))
  unrejected = reports.filter(report => not earlier_rows.any(row => {
    row[0] == report.station and time.parse(row[5]) == report.time and row[7] == "rejected"
  }))

  expect sets_from(unrejected, [noon]) == published[2..]
}

test "the store refuses to change a report, drop it early or take back its rejection" {
  var before = State {}, faulty = report_at(noon)
  faulty.values.pressure = 0.0
  _ = before.receive(faulty, hourly, noon)
  _ = before.publish_next(one_station(), hourly, noon + 10m)

  var after = copy before, tx = saved_state.fake_tx("", noon + 16h)
  match each(0..3) {
    0 => _ = after.reports.update(("a", noon), report => { report.values.pressure = 1_000.0 })
    1 => after.reports.remove(("a", noon))
    else => _ = after.reports.update(("a", noon), report => { report.rejected.pressure = false })
  }

  saved_state.run_rules(before, after, edit tx)
  expect tx.broken_rule is not none
}
