import ./fixtures { noon }
import ./quantity { in_hundredths, SentValue }

const nothing = Values { temperature: none, pressure: none, wind_speed: none, wind_direction: none }

// The finding for the last of these values, which are `step` apart and end at noon.
fn finding_for(series: [SentValue], step: Duration, quantity: Quantity = :temperature) -> Finding? {
  history: History = List.filled_by(series.size, i => {
    value = series[i]
    time = noon - step * (series.size - 1 - i)
    values = Values {
      temperature: value,
      pressure: value,
      wind_speed: value,
      wind_direction: value,
    }

    (time, Observation { values })
  })

  latest_reading(history, quantity, 0, noon - 1h)?.finding
}

test "an impossible value is found, and doesn't count against the next" {
  expect finding_for([-5.0, -99.9], 10m) == :faulty(:impossible)
  expect finding_for([-5.0, -99.9, -5.1], 10m) == :steady
}

test "a thermometer is stuck after four hours without moving" {
  expect finding_for([0.2, 0.0, 0.0, 0.0, 0.0], 1h) == :steady
  expect finding_for([0.2, 0.0, 0.0, 0.0, 0.0, 0.0], 1h) == :faulty(:stuck(noon - 4h))
  expect finding_for(List<SentValue>.filled(24, 0.0), 10m) == :steady
  expect finding_for(List<SentValue>.filled(25, 0.0), 10m) == :faulty(:stuck(noon - 4h))
}

test "pressure and wind may rest for longer" {
  expect finding_for(List<SentValue>.filled(6, 1_000.0), 1h, :pressure) == :steady
  expect finding_for(List<SentValue>.filled(7, 1_000.0), 1h, :pressure)
    == :faulty(:stuck(noon - 6h))
  expect finding_for(List<SentValue>.filled(6, 0.0), 1h, :wind_speed) == :steady
  expect finding_for(List<SentValue>.filled(7, 0.0), 1h, :wind_speed) == :faulty(:stuck(noon - 6h))
}

test "a few equal values far apart are a coincidence" {
  expect finding_for([0.0, 0.0, 0.0], 3h) == :steady
  expect finding_for([0.0, 0.0, 0.0, 0.0], 3h) == :faulty(:stuck(noon - 9h))
}

test "the least movement frees a sensor, but an error code doesn't" {
  expect finding_for([0.0, 0.0, 0.0, 0.0, 0.0, 0.1], 1h) == :steady
  expect finding_for([0.0, 0.0, 0.0, 0.1, 0.0, 0.0], 1h) == :steady
  expect finding_for([0.0, 0.0, 0.0, -99.9, 0.0, 0.0], 1h) == :faulty(:stuck(noon - 5h))
}

test "a sensor is stuck if its rounded values are" {
  expect finding_for(List<SentValue>.filled(7, 1_013.25), 1h, :pressure)
    == :faulty(:stuck(noon - 6h))
  expect finding_for([0.01, 0.02, 0.01, 0.02, 0.01], 1h) == :faulty(:stuck(noon - 4h))
  expect finding_for([0.04, 0.04, 0.04, 25.03, 0.04], 1h) == :faulty(:stuck(noon - 4h))
  expect finding_for([0.04, 1.0, 0.0, 0.01, 0.02, 0.03, 0.04], 1h) == :faulty(:stuck(noon - 4h))
  expect finding_for([0.04, 0.04, 0.04, 0.05, 0.04], 1h) == :steady
  expect finding_for([-5.04, -5.05, -5.04, -5.05, -5.04, -5.05, -5.04], 1h) == :steady
}

test "a spike doesn't break a run, and isn't one of its four values" {
  expect finding_for([0.0, 0.0, 0.0, 25.0, 0.0], 1h) == :faulty(:stuck(noon - 4h))
  expect finding_for([0.0, 0.0, 25.0, 25.0, 0.0], 1h) == :steady
}

test "a spike is measured from the run's last value, for up to three hours" {
  expect finding_for([0.0, 0.0, 0.0, 9.1, 15.1, 21.1, 0.0], 1h) == :faulty(:stuck(noon - 6h))
  expect finding_for([0.0, 0.0, 0.0, 25.0, 15.0, 0.0], 1h)
    == :jump(Sample { time: noon - 1h, value: 15.0 })
  expect finding_for([0.0, 0.0, 0.0, 40.0, 40.0, 40.0, 40.0, 0.0], 1h) is some(:jump(_))
}

test "a sensor that's stuck is freed by a new value, however far off that is" {
  expect finding_for([0.0, 0.0, 0.0, 0.0, 0.0, 25.0], 1h) is some(:jump(_))
  expect finding_for([0.0, 0.0, 0.0, 0.0, 0.0, 25.0, 0.1], 1h) == :steady
}

test "cups can spike, but any turn frees a vane" {
  series: List<SentValue> = [5.0, 5.0, 5.0, 5.0, 5.0, 70.0, 5.0]
  expect finding_for(series, 1h, :wind_speed) == :faulty(:stuck(noon - 6h))
  expect finding_for(series, 1h, :wind_direction) == :steady
}

test "a report that lacks a value doesn't hide the one before" {
  history: History = [
    (noon - 10m, Observation { values: Values { ..nothing, temperature: -5.0 } }),
    (noon, Observation { values: Values { ..nothing, pressure: 1_000.0 } }),
  ]
  expect latest_reading(history, :temperature, 0, noon - 1h)?.time == noon - 10m
  expect latest_reading(history, :wind_speed, 0, noon - 1h) is none
}

test "how large a change is a jump depends on how long it took" {
  expect finding_for([-5.0, -9.0], 10m) == :steady
  expect finding_for([-5.0, -9.1], 10m) == :jump(Sample { time: noon - 10m, value: -5.0 })
  expect finding_for([-5.0, 4.0], 1h) == :steady
  expect finding_for([-5.0, 4.1], 1h) is some(:jump(_))
  expect finding_for([-5.0, 40.0], 3h) is some(:jump(_))
  expect finding_for([-5.0, 40.0], 3h + 1s) == :steady
  expect finding_for([1_000.0, 1_005.6], 1h, :pressure) is some(:jump(_))
  expect finding_for([2.0, 16.1], 1h, :wind_speed) is some(:jump(_))
}

test "the return from a spike isn't a jump" {
  expect finding_for([-5.0, 20.0, -5.2], 10m) == :steady
}

test "a jump between two cutoffs is still one at the next" {
  expect finding_for([-20.0, 0.0, 0.1, 0.0, 0.2], 10m)
    == :jump(Sample { time: noon - 40m, value: -20.0 })
}

// The finding for the last of these hourly speeds and directions.
fn vane_finding(winds: [(SentValue?, SentValue)]) -> Finding? {
  history: History = List.filled_by(winds.size, i => {
    (wind_speed, direction) = winds[i]
    values = Values { temperature: none, pressure: none, wind_speed, wind_direction: direction }
    (noon - 1h * (winds.size - 1 - i), Observation { values })
  })

  latest_reading(history, :wind_direction, 0, noon - 1h)?.finding
}

test "a direction means nothing in a calm, and may turn right around in a wind" {
  expect vane_finding([(1.9, 90.0)]) == :faulty(:calm)
  expect vane_finding([(2.0, 90.0)]) == :steady
  expect vane_finding([(none, 90.0)]) == :steady
  expect vane_finding([(5.0, 90.0), (5.0, 270.0)]) == :steady
}

test "a vane is stuck if it stays still in a wind, but not if it rested in a calm" {
  expect vane_finding(List<(SentValue?, SentValue)>.filled(7, (5.0, 90.0)))
    == :faulty(:stuck(noon - 6h))

  var winds = List<(SentValue?, SentValue)>.filled(7, (0.0, 90.0))
  winds.push((5.0, 90.0))
  expect vane_finding(winds) == :steady
}

test "a jump can't hide in small steps" {
  expect finding_for([-20.0, -20.0, -17.5, -15.0, -12.5, -10.0], 1m)
    == :jump(Sample { time: noon - 4m, value: -20.0 })
}

test "the return from a spike that came in small steps isn't a jump" {
  expect finding_for([-20.0, -17.5, -15.0, -12.5, -10.0, -7.5, -20.0], 1m) == :steady
}

// Up to 4 °C either way, so that some steps are jumps and others only add up to one.
type Step = Int where -40 <= it <= 40
type Minutes = Int where 1 <= it <= 15

test "a value is on the track unless it was found to be a jump when it was the latest" (
  steps: [(Minutes, Step); 20],
) {
  var history = History(), steady = List<Sample>(), time = noon, units = 0
  for (minutes, step) in steps {
    time += 1m * minutes
    units += step
    value = Value.of(Tenths.units(units)) else panic("it's small")
    history.push(
      (time, Observation { values: Values { ..nothing, temperature: in_hundredths(value) } })
    )

    reading = latest_reading(history, :temperature, 0, noon) else panic("there's one")
    expect reading.track == steady
    if reading.finding is :steady | :faulty(:stuck(_)) { steady.push(Sample { time, value }) }
  }
}

// Hourly temperatures that end at noon, each with whether a set has rejected it.
fn reading_after(series: [(SentValue, Bool)]) -> Reading? {
  history: History = List.filled_by(series.size, i => {
    (temperature, is_rejected) = series[i]
    var report = Observation { values: Values { ..nothing, temperature } }
    if is_rejected { report.rejected.add(:temperature) }
    (noon - 1h * (series.size - 1 - i), report)
  })

  latest_reading(history, :temperature, 0, noon - 2h)
}

test "a rejected value is left off the track, and no jump is measured from it" {
  reading = reading_after([(-25.0, true), (-5.0, false), (-17.0, false)]) else panic("there's one")
  expect reading.track == [Sample { time: noon - 1h, value: -5.0 }]
  expect reading.finding == :jump(reading.track[0])
}

test "a sensor stays stuck once its readings have been rejected" {
  var series = List<(SentValue, Bool)>.filled(12, (0.0, true))
  series.push((0.0, false))
  expect reading_after(series)?.finding == :faulty(:stuck(noon - 12h))
}

test "a spike that was rejected doesn't free a stuck sensor" {
  var series = List<(SentValue, Bool)>.filled(6, (0.0, true))
  series.extend([(25.0, true), (0.0, false)])
  expect reading_after(series)?.finding == :faulty(:stuck(noon - 7h))
}

test "a rejected reading isn't screened again, and the one before doesn't take its place" {
  expect reading_after([(-5.0, false), (-25.0, true)]) is none
}

// The limits are README.md's, after half an hour.
test "each quantity has its own limit for a jump" {
  (quantity, from, limit) = each<(Quantity, SentValue, SentValue)>(
    (:temperature, -5.0, -11.0),
    (:pressure, 1_000.0, 996.5),
    (:wind_speed, 20.0, 9.0),
  )
  beyond = SentValue.of(limit - 0.1) else panic("it's small")
  expect finding_for([from, limit], 30m, quantity) == :steady
  expect finding_for([from, beyond], 30m, quantity) is some(:jump(_))
}
