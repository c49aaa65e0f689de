import csv
import sim
import time
import ./fixtures { along, id_at, midnight, network_of, noon, Place, values_of }
import ./leaning { Lean, Test }
import ./observation { Rejections }
import ./quantity { Hundredths, in_hundredths, SentValue, Tenths, Value }
import ./report { Values }
import ./towns/town { all_true, at_hour, Town, true_temperature, warm_a }

const hourly = Schedule { interval: 1h, wait: 10m }

// For tests in other modules, which can't build one.
pub fn empty_state() -> State { State {} }

fn report_at(time: Moment, station: StationId = "a") -> Report {
  Report { station, time, values: values_of(:temperature, -5.0) }
}

test "a station has one report for each minute, which is the first" {
  var state = State {}, changed = report_at(noon)
  changed.values.temperature = 3.0
  expect state.receive(report_at(noon), hourly, noon) == :saved
  expect state.receive(report_at(noon), hourly, noon) == :repeat
  expect state.receive(changed, hourly, noon) fails :conflict
  expect state.receive(report_at(noon + 59s), hourly, noon) fails :conflict
  expect state.receive(report_at(noon + 60s), hourly, noon) == :saved
  expect state.receive(report_at(noon - 1s), hourly, noon) == :saved
  expect state.receive(report_at(noon, "b"), hourly, noon) == :saved
}

test "a report from the future or the distant past is refused" {
  var state = State {}
  expect state.receive(report_at(noon + 5m + 1s), hourly, noon) fails :future
  expect state.receive(report_at(noon - 16h - 1s), hourly, noon) fails :expired
  expect state.receive(report_at(noon + 5m), hourly, noon) == :saved
  expect state.receive(report_at(noon - 16h), hourly, noon) == :late
}

test "a new report clears out its own station's expired ones" {
  var state = State {}
  for station in ["a", "b"] { _ = state.receive(report_at(noon, station), hourly, noon) }
  _ = state.receive(report_at(noon + 1h), hourly, noon + 1h)
  expect state.publish_next(one_station(), hourly, noon + 17h) == noon + 16h
  _ = state.receive(report_at(noon + 17h), hourly, noon + 17h)
  expect state.reports.all().keys() == [("a", noon + 1h), ("a", noon + 17h), ("b", noon)]
}

test "while sets are overdue, a report is kept until none of them could use it" {
  var state = State {}
  _ = state.receive(report_at(noon), hourly, noon)

  // The latest cutoff that's due is ten minutes back, and 47 before it may still get their sets.
  last_chance = noon + 12h + 48h + 10m - 1s
  _ = state.receive(report_at(last_chance), hourly, last_chance)
  expect state.reports.has(("a", noon))
  _ = state.receive(report_at(last_chance + 1s), hourly, last_chance + 1s)
  expect not state.reports.has(("a", noon))
}

fn one_station() -> Network { network_of([Place { id: "a", latitude: 62.5, height: 80 }]) }

// Publishes noon's set from reports that were measured at these times, and returns its first row.
fn first_row(times: [Moment]) -> Text {
  var state = State {}
  for time in times { _ = state.receive(report_at(time), hourly, noon) }
  expect state.publish_next(one_station(), hourly, noon + 10m) == noon
  (state.set_at(noon) else panic("it was published")).csv.lines()[1]
}

test "a set has each sensor's latest reading from the hour up to its cutoff" {
  expect first_row([noon, noon - 10m, noon + 1m])
    .starts_with("a,62.5,25,80,temperature,2027-01-07T12:00:00.000Z,-5.0,unchecked")
  expect first_row([noon - 1h + 1s]).contains("11:00:01")
  expect first_row([noon - 1h, noon + 1s]).starts_with("a,62.5,25,80,temperature,,,missing")
}

test "a report that misses its set is late, and leaves the set alone" {
  var state = State {}
  expect state.publish_next(one_station(), hourly, noon + 10m) == noon
  frozen = state.set_at(noon)
  expect state.receive(report_at(noon), hourly, noon + 11m) == :late
  expect state.receive(report_at(noon + 1m), hourly, noon + 11m) == :saved
  expect state.publish_next(one_station(), hourly, noon + 11m) is none
  expect state.set_at(noon) == frozen
}

test "a clock that was years ahead doesn't stop later sets" {
  var state = State {}
  expect state.publish_next(one_station(), hourly, noon + 10m) == noon
  expect state.publish_next(one_station(), hourly, noon + 100_000h) is not none
  expect state.publish_next(one_station(), hourly, noon + 70m) == noon + 1h
}

test "the store refuses to change or remove a set" {
  var before = State {}
  _ = before.publish_next(one_station(), hourly, noon + 10m)

  var after = copy before, tx = saved_state.fake_tx("", noon)
  if each(true, false) {
    after.published.remove(noon)
  } else {
    after.published.put(noon, PublishedSet { csv: "" })
  }

  saved_state.run_rules(before, after, edit tx)
  expect tx.broken_rule is not none
}

test "a set marks the readings that it rejects, and no others" {
  var state = State {}, faulty = report_at(noon)
  faulty.values.pressure = 0.0
  _ = state.receive(report_at(noon - 10m), hourly, noon)
  _ = state.receive(faulty, hourly, noon)
  expect state.publish_next(one_station(), hourly, noon + 10m) == noon
  expect state.reports.all().values().map(report => report.rejected)
    == [Rejections {}, Rejections { pressure: true }]
}

test "a rejected reading doesn't come back when the interval is made longer" {
  var state = State {}, faulty = report_at(noon + 10m)
  faulty.values.temperature = -99.9
  _ = state.receive(faulty, hourly, noon + 10m)
  expect state.publish_next(one_station(), Schedule { interval: 10m, wait: 0s }, noon + 10m)
    == noon + 10m
  expect state.publish_next(one_station(), hourly, noon + 70m) == noon + 1h
  expect (state.set_at(noon + 1h) else panic("it was published")).csv.contains(
    "temperature,,,missing"
  )
}

// Six stations send a temperature each half hour from 10:00 to noon, which is too short to be
// stuck. The levels are 3 °C apart, so that there are jumps, outliers and changes that are only
// half shared.
type Level = Int where 0 <= it <= 6
type Morning = [[Level; 5]; 6]

// Publishes the sets from `first_hour` to noon, from the reports that `is_sent` lets through.
fn town_after(morning: Morning, first_hour: Int, is_sent: fn(Str, Moment) -> Bool) -> Town {
  network = network_of(along([0.0, 1.1, 2.2, 3.3, 4.4, 5.6]))
  var town = Town { network, state: empty_state(), hour: first_hour }
  for i, station in network.stations {
    for step, level in morning[i] {
      measured = noon - 2h + 30m * step
      values = values_of(:temperature, in_hundredths(Tenths.units(level * -30)))
      if is_sent(station.id, measured) { town.send(station.id, measured, values) }
    }
  }

  town.publish_to(12)
  town
}

test "a set is as it would be if what the earlier sets rejected had never been sent" (
  morning: Morning,
) {
  town = town_after(morning, 10, (_, _) => true)
  earlier_rows = [10, 11].flat_map(hour => csv.rows(town.set_at(hour), ','))
  without_rejected = town_after(morning, 12, (station, measured) => not earlier_rows.any(row => {
    row[0] == station and time.parse(row[5]) == measured and row[7] == "rejected"
  }))

  expect without_rejected.set_at(12) == town.set_at(12)
}

test "the store refuses to change a report, drop it early or take back its rejection" {
  var before = State {}, faulty = report_at(noon)
  faulty.values.pressure = 0.0
  _ = before.receive(faulty, hourly, noon)
  _ = before.publish_next(one_station(), hourly, noon + 10m)

  var after = copy before, tx = saved_state.fake_tx("", noon + 16h)
  match each(0..3) {
    0 => _ = after.reports.update(("a", noon), report => { report.values.pressure = 1_000.0 })
    1 => after.reports.remove(("a", noon))
    else => _ = after.reports.update(("a", noon), report => { report.rejected.pressure = false })
  }

  saved_state.run_rules(before, after, edit tx)
  expect tx.broken_rule is not none
}

// ## An iced sensor that spikes

// A sensor's values, each with how long before noon it was measured.
type Series = Map<Duration, Value>

// `value` every `step` from `first` before noon, apart from the `changes`.
fn resting_at(
  value: Value,
  first: Duration,
  step: Duration,
  changes: [(Duration, Value)],
) -> Series {
  var series = Series(), age = first
  while age >= 0s {
    series[age] = value
    age -= step
  }

  for (changed_age, changed) in changes { series[changed_age] = changed }
  series
}

// A thermometer that has read 0.0 °C every ten minutes since 03:00, apart from the `changes`.
fn iced(changes: [(Duration, Value)]) -> Series { resting_at(0.0, 9h, 10m, changes) }

// Three thermometers that alternate between these values every ten minutes from 03:00.
fn neighbors(values: [Value; 2] = [-2.0, -2.1]) -> List<Series> {
  List.filled(3, Map.of(List.filled_by(55, i => i), i => (9h - 10m * i, values[i % 2])))
}

// Publishes the sets from 03:00 to noon, for station a and the others.
fn town_at_noon(own: Series, others: [Series], quantity: Quantity = :temperature) -> Town {
  var town = Town { ..Town(1 + others.size), hour: 3 }
  for i, series in [own] + others {
    for age, value in series {
      town.send(StationId(id_at(i)), noon - age, values_of(quantity, in_hundredths(value)))
    }
  }

  town.publish_to(12)
  town
}

const stuck_since_three = ",rejected,stuck,0.0 hasn't moved since 2027-01-07T03:00:00.000Z"

test "a spike between cutoffs doesn't free an iced sensor, or make it a witness" {
  town = town_at_noon(iced([(30m, 25.0)]), neighbors())
  expect town.row_of("a", 12) == stuck_since_three
  expect town.row_of("b", 12) == "-2.0,accepted,,agrees with c d"
  expect town.row_of("c", 12) == "-2.0,accepted,,agrees with b d"
  expect town.row_of("d", 12) == "-2.0,accepted,,agrees with b c"
}

test "each of several spikes in a row is measured from the iced value" {
  own = iced([(40m, 25.0), (30m, 24.0), (20m, -20.0)])
  expect town_at_noon(own, neighbors()).row_of("a", 12) == stuck_since_three
}

test "a change that's too small for a jump is movement, and no spike" {
  expect town_at_noon(iced([(30m, 4.1)]), neighbors()).row_of("a", 12) == stuck_since_three
  expect town_at_noon(iced([(30m, 4.0)]), neighbors()).row_of("a", 12).starts_with("0.0,accepted,")
}

test "a run with a spike in it still has to last four hours" {
  expect town_at_noon(resting_at(0.0, 4h, 10m, [(30m, 25.0)]), neighbors()).row_of("a", 12)
    == ",rejected,stuck,0.0 hasn't moved since 2027-01-07T08:00:00.000Z"
  expect town_at_noon(resting_at(0.0, 3h + 50m, 10m, [(30m, 25.0)]), neighbors())
    .row_of("a", 12)
    .starts_with("0.0,accepted,")
}

test "a spike that a set published doesn't free an iced sensor, and stays in that set" {
  town = town_at_noon(resting_at(0.0, 6h, 1h, [(1h, 25.0)]), [])
  expect town.row_of("a", 12) == ",rejected,stuck,0.0 hasn't moved since 2027-01-07T06:00:00.000Z"
  expect town.row_of("a", 11).starts_with("25.0,unchecked,unconfirmed_jump,")
}

test "a spike that the neighbors confirmed is accepted, and still doesn't free the sensor" {
  others = List.filled(3, resting_at(-2.0, 3h, 1h, [(1h, -20.0)]))
  town = town_at_noon(resting_at(0.0, 5h, 1h, [(1h, -20.0)]), others)
  expect town.row_of("a", 11).starts_with("-20.0,accepted,confirmed_jump,")
  expect town.row_of("a", 12) == ",rejected,stuck,0.0 hasn't moved since 2027-01-07T07:00:00.000Z"
}

test "a thermometer that thaws is accepted" {
  own = iced([(30m, -8.0), (20m, -8.1), (10m, -8.2), (0s, -8.1)])
  expect town_at_noon(own, neighbors([-8.0, -8.1]))
    .row_of("a", 12)
    .starts_with("-8.1,accepted,confirmed_jump,")
}

test "a spike doesn't free a stuck barometer" {
  town = town_at_noon(resting_at(1_000.0, 7h, 10m, [(30m, 1_010.0)]), [], :pressure)
  expect town.row_of("a", 12, :pressure)
    == ",rejected,stuck,1000.0 hasn't moved since 2027-01-07T05:00:00.000Z"
}

// A spike's place among its sensor's reports, and how many tenths it is above `least_spike`.
type Slot = Int where 0 <= it < 54
type Excess = Int where 0 <= it <= 150

// Even in a row and an hour apart, three of these are all jumps. A set may reject one, publish it
// or never see it.
test "wherever its spikes fall, a stopped sensor's value is withheld, and it's no witness" (
  spikes: [(Slot, Excess); 3],
  has_neighbors: Bool,
) {
  step = sim.one_of([10m, 20m, 30m, 1h])
  (quantity, rest, least_spike) = sim.one_of<(Quantity, Value, Value)>([
    (:temperature, 0.0, 21.1),
    (:pressure, 1_000.0, 1_013.6),
    (:wind_speed, 0.0, 26.1),
  ])
  slots = 9h.seconds() / step.seconds()
  changes = spikes.map(((slot, excess)) => {
    (step * (slot % slots), Value(least_spike + Tenths.units(excess)))
  })

  own = resting_at(rest, 9h, step, changes[..])
  others = if has_neighbors { neighbors([Value(rest + 1.0), Value(rest + 1.1)]) } else { [] }
  town = town_at_noon(own, others, quantity)
  for hour in 10..=12 {
    if own.get(noon - at_hour(hour)) != rest { continue }
    expect town.row_of("a", hour, quantity).starts_with(",rejected,stuck,")
    if has_neighbors {
      expect town.row_of("b", hour, quantity).ends_with(",accepted,,agrees with c d")
    }
  }
}

// ## Records

test "a set records its tests, and a late report leaves them alone" {
  var town = Town(5)
  town.run_to(1, [3.0, 0.0, 0.0, 0.0, none])
  expect town.state.receive(report_at(midnight + 1h, "e"), hourly, midnight + 71m) == :late
  expect town.state.publish_next(town.network, hourly, midnight + 71m) is none
  expect town.tests_of("a") == List.filled(2, Test { lean: :high, offset: 3.0 })
  expect town.tests_of("b") == List.filled(2, Test { lean: :level, offset: 0.0 })
  expect town.tests_of("e").is_empty()
}

test "tests are kept for the period, and then cleared out a few at a time" {
  var town = Town()
  town.run_to(30, all_true)
  expect town.tests_of("a").size == 25 and town.state.tests.size() == 4 * 25

  town.schedule.period = 2h
  town.run_to(31, all_true)
  expect town.tests_of("a").size == 3 and town.state.tests.size() == 4 * (26 - 16)
  town.run_to(32, all_true)
  expect town.tests_of("a").size == 3 and town.state.tests.size() == 4 * 3
}

test "a clock that was years ahead doesn't empty the records" {
  var town = Town()
  town.run_to(2, warm_a)
  expect town.state.publish_next(town.network, hourly, midnight + 100_000h) is not none
  town.run_to(3, warm_a)
  expect town.tests_of("a").size == 4
}

test "the store refuses to change a test, drop it early or record one without its set" {
  var town = Town(5)
  town.run_to(0, [3.0, 0.0, 0.0, 0.0, none])

  var after = copy town.state, tx = saved_state.fake_tx("", midnight + 10m)
  level = Tests { temperature: Test { lean: :level, offset: 0.0 } }
  match each(0..4) {
    0 => after.tests.put(("a", midnight), level)
    1 => after.tests.remove(("a", midnight))
    2 => after.tests.put(("e", midnight), level)
    else => after.tests.put(("a", midnight + 1h), level)
  }

  saved_state.run_rules(town.state, after, edit tx)
  expect tx.broken_rule is not none
}

// ## Bias

test "a thermometer that's steadily off is withheld after half the period, and is no witness" {
  (error, lean) = each<(Tenths, Lean)>((3.0, :high), (2.1, :high), (-2.1, :low))
  var town = Town()
  town.run_to(12, [error, 0.0, 0.0, 0.0])
  expect town.statuses_of("a") == "a".repeat(12) + "b"
  expect town.row_of("a", 12) == ",rejected,biased,{lean.name} in 12 of 12 tests"
  expect town.row_of("b", 12) == "-8.8,accepted,,agrees with c d"
  expect town.row_of("c", 12) == "-8.8,accepted,,agrees with b d"
  expect town.row_of("d", 12) == "-8.8,accepted,,agrees with b c"
  expect town.state.reports.get(("a", midnight + 12h))?.rejected == Rejections { temperature: true }
}

test "only a value that's withheld as biased is marked so, and the store keeps that mark" {
  var town = Town(5)
  town.run_to(12, [3.0, 0.0, 0.0, 0.0, none])
  town.run_to(13, [3.0, 0.0, 0.0, 0.0, -9.0])
  expect town.row_of("e", 13).starts_with(",rejected,outlier,")
  marked =
    town.state.reports.all().to_list().filter(((_, report)) => report.biased != Rejections {})
  expect marked.map(((key, _)) => key) == [("a", midnight + 12h), ("a", midnight + 13h)]
  expect marked.all(((_, report)) => report.biased == Rejections { temperature: true })

  var after = copy town.state, tx = saved_state.fake_tx("", midnight + 14h)
  _ = after.reports.update(("a", midnight + 12h), report => { report.biased.temperature = false })
  saved_state.run_rules(town.state, after, edit tx)
  expect tx.broken_rule is not none
}

test "one that's off by just half the room is level, and always accepted" {
  var town = Town()
  town.run_to(48, [2.0, 0.0, 0.0, 0.0])
  expect town.statuses_of("a") == "a".repeat(49)
  expect town.tests_of("a") == List.filled(25, Test { lean: :level, offset: 2.0 })
}

test "one that goes wrong is withheld once three quarters of its tests lean" {
  var town = Town()
  town.run_to(23, all_true)
  town.run_to(42, warm_a)
  expect town.statuses_of("a") == "a".repeat(42) + "b"
  expect town.row_of("a", 42) == ",rejected,biased,high in 18 of 24 tests"
}

test "one that's repaired comes back after three tests" {
  var town = Town()
  town.run_to(13, warm_a)
  town.run_to(30, all_true)
  expect town.statuses_of("a") == "a".repeat(12) + "bbbbb" + "a".repeat(14)
}

test "three stations that read alike aren't biased, but two are" {
  var town = Town(6)
  town.run_to(30, [3.0, 0.0, 0.0, 0.0, 3.0, 3.0])
  expect town.network.stations.all(station => town.statuses_of(station.id) == "a".repeat(31))

  town = Town(5)
  town.run_to(12, [3.0, 0.0, 0.0, 0.0, 3.0])
  expect town.statuses_of(each("a", "e")) == "a".repeat(12) + "b"
}

test "a biased thermometer whose neighbors fall silent stays biased until its tests are too old" {
  var town = Town()
  town.run_to(12, warm_a)
  town.run_to(32, [3.0, none, none, none])
  expect town.statuses_of("a") == "a".repeat(12) + "b".repeat(20) + "u"
  expect town.row_of("a", 31) == ",rejected,biased,high in 6 of 6 tests"
  expect town.row_of("a", 32) == "-3.8,unchecked,few_neighbors,"
}

test "a station that's left with two neighbors on the list isn't biased" {
  var town = Town()
  town.run_to(12, warm_a)
  town.network = Town(3).network
  town.run_to(13, warm_a[..3])
  expect town.row_of("a", 13) == "-5.7,accepted,,agrees with b c"
}

test "a biased thermometer's other faults come first" {
  var town = Town()
  town.run_to(12, warm_a)
  town.run_to(13, [-90.0, 0.0, 0.0, 0.0])
  expect town.row_of("a", 13).starts_with(",rejected,impossible,")

  for hour in 14..=18 { town.run_to(hour, [Tenths.units(44 - hour), 0.0, 0.0, 0.0]) }
  expect town.row_of("a", 17).starts_with(",rejected,biased,")
  expect town.row_of("a", 18).starts_with(",rejected,stuck,")
}

test "an exempt thermometer is screened and tested, but never biased" {
  var town = Town(exempt: "temperature wind_speed")
  town.run_to(30, warm_a)
  expect town.statuses_of("a") == "a".repeat(31)
  expect town.tests_of("a") == List.filled(25, Test { lean: :high, offset: 3.0 })
  town.run_to(31, [5.0, 0.0, 0.0, 0.0])
  expect town.row_of("a", 31).starts_with(",rejected,outlier,")

  town.network = Town().network
  town.run_to(32, warm_a)
  expect town.row_of("a", 32) == ",rejected,biased,high in 24 of 24 tests"
}

test "an exempt barometer doesn't cover its station's thermometer" {
  var town = Town(exempt: "pressure")
  town.run_to(12, warm_a)
  expect town.statuses_of("a") == "a".repeat(12) + "b"
}

// In degrees. With this little scatter, the vane is over half the room from each neighbor.
type Bearing = Int where 0 <= it < 360
type Turn = Int where -129 <= it <= 129  // from straight backward
type Scatter = Int where -20 <= it <= 20

test "a vane that's turned is found biased, whichever way and however far, and stays withheld" (
  wind: Bearing,
  turn: Turn,
  scatter: [Scatter; 4],
) {
  var town = Town(5)
  errors = [180 + turn] + scatter[..].map(degrees => Int(degrees))
  for hour in 0..=13 {
    town.run_hour(errors.first_items(if hour < 13 { 5 } else { 3 }).map(error => {
      degrees = (wind + 3 * hour + error).floor_mod(360)
      some(values_of(:wind_direction, in_hundredths(Tenths.units(degrees * 10))))
    }))

    row = town.row_of("a", hour, :wind_direction)
    expect row.starts_with(",rejected,biased,") == (hour >= 12)
  }
}

// ## A biased sensor's own past

// The errors of stations that read this much below their usual course, on which a is 3.0 too warm.
fn dropped_by(drops: [Tenths]) -> List<Tenths?> {
  List.filled_by(drops.size, i => some((if i == 0 { Tenths(3.0) } else { 0.0 }) - drops[i]))
}

// A town that keeps to its usual course until the stations drop at `hour`.
fn town_after_drop(hour: Int, drops: [Tenths], exempt: Str = "") -> Town {
  var town = Town(drops.size, exempt)
  town.run_to(hour - 1, dropped_by(List<Tenths>.filled(drops.size, 0.0)))
  town.run_to(hour, dropped_by(drops))
  town
}

test "a thermometer that's long been biased has its cold snap accepted, and not tested" {
  drops = List<Tenths>.filled(4, 12.0)
  var town = town_after_drop(18, drops)
  expect town.row_of("a", 18) == "-17.2,accepted,confirmed_jump,jumped from -5.3; agrees with b c d"
  expect town.tests_of("a").size == 18
  town.run_to(19, dropped_by(drops))
  expect town.statuses_of("a") == "a".repeat(12) + "bbbbbbab"
}

test "a biased thermometer's cold snap confirms its neighbors'" {
  town = town_after_drop(18, [12.0, 12.0, 12.0, 0.0, 0.0, 0.0])
  for station in ["a", "b", "c"] {
    expect town.row_of(station, 18).contains(",accepted,confirmed_jump,")
  }

  for station in ["d", "e", "f"] {
    expect town.row_of(station, 18).starts_with("-8.2,accepted,,")
  }
}

test "a biased thermometer's lone jump is rejected as one, and isn't tested" {
  var town = town_after_drop(18, [12.0, 0.0, 0.0, 0.0])
  expect town.row_of("a", 18) == ",rejected,jump,-17.2 jumped from -5.3; differs from b c d"
  expect town.tests_of("a").size == 18
  town.run_to(19, warm_a)
  expect town.row_of("a", 19) == ",rejected,biased,high in 18 of 18 tests"
}

test "a jump from a withheld value has the usual limit" {
  expect town_after_drop(18, List<Tenths>.filled(4, 9.1)).row_of("a", 18)
    == ",rejected,biased,high in 18 of 18 tests"
  expect town_after_drop(18, List<Tenths>.filled(4, 9.2))
    .row_of("a", 18)
    .starts_with("-14.4,accepted,confirmed_jump,")
}

test "a biased thermometer's jump stays one for as long as its neighbors' do" {
  drops = List<Tenths>.filled(4, 20.0)
  var town = town_after_drop(13, drops)
  town.run_to(15, dropped_by(drops))
  for station in ["a", "b", "c", "d"] {
    for hour in [13, 14] {
      expect town.row_of(station, hour).contains(",accepted,confirmed_jump,")
    }
  }

  expect town.row_of("a", 13).starts_with("-25.7,")
  expect town.row_of("a", 15) == ",rejected,biased,high in 13 of 13 tests"
  expect town.tests_of("a").size == 14
}

test "a biased thermometer's cold snap is accepted whether or not it reports between cutoffs" {
  var town = Town()
  town.run_to(15, warm_a)
  if each(false, true) {
    town.send("a", at_hour(15) + 30m, values_of(:temperature, -5.0))
  }

  town.run_to(16, dropped_by(List<Tenths>.filled(4, 20.0)))
  expect town.row_of("a", 16).starts_with("-25.4,accepted,confirmed_jump,")
}

test "a withheld past gives a neighbor's jump no extra room" {
  drops: List<Tenths> = [12.0, 22.0, 12.0, 10.0, 0.0, 0.0, 0.0]
  town = town_after_drop(18, drops)
  for station in ["a", "c", "d"] {
    expect town.row_of(station, 18).contains(",accepted,confirmed_jump,")
  }

  expect town.row_of("b", 18)
    == ",rejected,jump,-30.2 jumped from -8.3; agrees with c; differs from a d e f g"
  expect town_after_drop(18, drops, exempt: "temperature").row_of("b", 18)
    == "-30.2,accepted,confirmed_jump,jumped from -8.3; agrees with a c; differs from d e f g"
}

// Publishes the next set, in which a reads `value` and the other three are true.
fn Town.run_with_a_at(edit self, value: Tenths) {
  @run_to(@hour, [value - true_temperature(@hour), 0.0, 0.0, 0.0])
}

test "a biased thermometer that keeps moving is never stuck, and is tested until it comes back" {
  var town = Town()
  town.run_to(11, warm_a)
  for hour in 12..=23 {
    town.run_with_a_at(if hour % 2 == 0 { -6.0 } else { -5.9 })
  }

  expect town.statuses_of("a") == "a".repeat(12) + "b".repeat(11) + "a"
  expect town.tests_of("a").size == 24
}

test "a biased thermometer that stops moving is stuck, and a withheld spike doesn't free it" {
  var town = Town()
  town.run_to(13, warm_a)
  for _ in 14..=21 { town.run_with_a_at(-5.6) }
  town.run_with_a_at(20.0)
  town.run_with_a_at(-5.6)
  expect town.statuses_of("a") == "a".repeat(12) + "bbbbbbrrrrbr"
  for hour in [18, 19, 20, 21, 23] {
    expect town.row_of("a", hour)
      == ",rejected,stuck,-5.6 hasn't moved since 2027-01-07T14:00:00.000Z"
  }
}

// In tenths of a degree. These errors are enough for a bias, and too small to lose a vote.
type SmallError = Int where 21 <= it <= 40
type SharpChange = Int where 92 <= it <= 300
type BiasedHour = Int where 12 <= it <= 40

test "a sharp change that the neighbors share is accepted, however long a sensor has been biased" (
  error: SmallError,
  change: SharpChange,
  hour: BiasedHour,
) {
  own = Tenths.units(error * sim.one_of([1, -1]))
  shared_change = Tenths.units(change * sim.one_of([1, -1]))
  var town = Town()
  town.run_to(hour, [own, 0.0, 0.0, 0.0])
  expect town.row_of("a", hour).starts_with(",rejected,biased,")
  town.run_to(hour + 1, [own + shared_change, shared_change, shared_change, shared_change])
  for station in town.network.stations {
    expect town.row_of(station.id, hour + 1).contains(",accepted,confirmed_jump,")
  }
}

// What happens in an hour. A front sets the weather for every station, and a slip is a's alone.
type Swing = Int where -12 <= it <= 12
type Event = nothing | front(Swing) | slip(Swing) | silence

// Whether a row's value counts as its sensor's own past: if it was kept, or withheld as biased.
fn is_own_past(row: Str) -> Bool { not row.contains(",rejected,") or row.contains(",biased,") }

test "a sensor's jumps agree with a plain model of its own past" (events: [Event; 10]) {
  var town = Town(), weather = Tenths(0.0), past = List<(Int, Tenths)>()
  town.schedule.period = 12h
  for hour, event in List<Event>.filled(8, :nothing) + copy events[..] {
    if event is :front(swing) { weather = Tenths.units(swing * 15) }
    error = weather + 3.0 + if event is :slip(swing) { Tenths.units(swing * 15) } else { 0.0 }
    town.run_to(hour, [if event is :silence { none } else { error }, weather, weather, weather])
    if event is :silence { continue }

    value = true_temperature(hour) + error
    has_jumped = past.any(((then, from)) => {
      hour - then <= 3 and (value - from).abs().units > 30 + 60 * (hour - then)
    })

    row = town.row_of("a", hour)
    expect row.contains("jumped from") == has_jumped
    if is_own_past(row) and not has_jumped { past.push((hour, value)) }
  }
}

// Whether a sensor that sent these rows is stuck if it now reads `value`, in NOTES.md's words.
fn model_is_stuck(sent: [(Int, Tenths, Text)], hour: Int, value: Tenths) -> Bool {
  var run = List<Int>()
  for (then, earlier, row) in sent {
    if hour - then > 12 { continue }
    if earlier == value {
      run.push(then)
    } else if is_own_past(row) and run.last() is some(last) {
      is_spike = then - last <= 3 and (earlier - value).abs().units > 30 + 60 * (then - last)
      if not is_spike { run.clear() }
    }
  }

  run.size >= 3 and hour - run[0] >= 4
}

// It keeps returning to a few values. It rests at the first, and the last two may be spikes.
type Choice = Int where 0 <= it < 9
const restless: [Tenths; 9] = [-6.0, -6.0, -6.0, -6.0, -6.0, -5.9, -5.9, 6.0, 20.0]

test "a biased sensor is stuck just when a plain model says that it has stopped" (
  choices: [Choice; 14],
) {
  var town = Town(), sent = List<(Int, Tenths, Text)>()
  town.schedule.period = 12h
  town.run_to(5, [5.0, 0.0, 0.0, 0.0])
  for choice in choices {
    hour = town.hour
    town.run_with_a_at(restless[choice])
    row = town.row_of("a", hour)
    expect row.starts_with(",rejected,stuck,") == model_is_stuck(sent, hour, restless[choice])
    sent.push((hour, restless[choice], row))
  }
}

// ## Two decimals

// These round to -5.1, -5.0 and 20.0. The last is a spike.
const fine: [(SentValue, Tenths); 9] = [
  (-5.05, -5.1),
  (-5.04, -5.0),
  (-5.03, -5.0),
  (-5.02, -5.0),
  (-5.01, -5.0),
  (-5.0, -5.0),
  (-4.96, -5.0),
  (-4.95, -5.0),
  (20.04, 20.0),
]

test "a sensor is stuck just when its rounded values have stopped" (choices: [Choice; 16]) {
  var town = Town(1), past = List<(Int, Tenths, Text)>()
  for hour, choice in choices {
    (sent, value) = fine[choice]
    town.run_hour([values_of(:temperature, sent)])
    row = town.row_of("a", hour)
    is_stuck = model_is_stuck(past, hour, value)
    expect row.starts_with(if is_stuck { ",rejected,stuck," } else { "{value},unchecked," })
    past.push((hour, value, row))
  }
}

// What a station's four sensors read in an hour. Most hours leave them at rest, and each value has
// hundredths that round away.
type Noise = Int where -4 <= it <= 4
data Hourly { choice: Choice, noise: [Noise; 4] }

fn Hourly.values(self, is_fine: Bool) -> Values {
  moved = [0, 0, 0, 0, 0, 0, 0, 10, 2_500][@choice]
  sent = List.filled_by(4, i => {
    rest = [-500, 100_000, 200, 9_000][i]
    SentValue(Hundredths.units(rest + moved + if is_fine { @noise[i] } else { 0 }))
  })

  Values { temperature: sent[0], pressure: sent[1], wind_speed: sent[2], wind_direction: sent[3] }
}

test "the sets and the records are as they would be if the stations had sent their rounded values" (
  hours: [[Hourly; 4]; 9],
) {
  [sent, rounded] = [true, false].map(is_fine => {
    var town = Town()
    for readings in hours {
      town.run_hour(readings.map(reading => some(reading.values(is_fine))))
    }

    records = town.network.stations.map(station => town.record_of(station.id))
    (List.filled_by(town.hour, hour => town.set_at(hour)), records)
  })[..] else panic("there are two")

  expect sent == rounded
}

// ## A model of the records

// A station's usual error in tenths of a degree, and the hours in which it does something else.
type Hour = Int where 0 <= it < 20
type Mishap = silent | reads_true | reads_warm | reads_cold | spikes
data Habit { error: Int, mishaps: Map<Int, Mishap> }

fn Habit.error_at(self, hour: Int) -> Int? {
  match @mishaps.get(hour) {
    none => @error
    some(:silent) => none
    some(:reads_true) => 0
    some(:reads_warm) => 21
    some(:reads_cold) => -45
    some(:spikes) => 250
  }
}

// README.md's rules for a test and a bias, written out plainly for thermometers in one place.
fn model_test(differences: [Int]) -> Test? {
  if differences.size < 3 { return none }
  above = differences.count(tenths => tenths > 20)
  below = differences.count(tenths => tenths < -20)
  var lean = Lean.level
  if above >= 3 and differences.size - above <= 1 { lean = :high }
  if below >= 3 and differences.size - below <= 1 { lean = :low }
  Test { lean, offset: Tenths.units(differences.sorted()[differences.size.ceil_div(2) - 1]) }
}

fn model_bias(tests: [(Int, Test)], hour: Int, period: Int) -> Text? {
  seen = tests.filter(((tested, _)) => hour - tested <= period)
  for lean in [Lean.high, Lean.low] {
    leaning = seen.filter(((_, test)) => test.lean == lean)
    if leaning.size < 6 or F64(leaning.size) < 0.75 * F64(seen.size) { continue }
    is_old = F64(hour - leaning[0].0) >= F64(period) / 2.0
    is_recent = leaning[leaning.size - 1].0 >= seen[seen.size - 3].0
    if is_old and is_recent { return "{lean.name} in {leaning.size} of {seen.size} tests" }
  }

  none
}

// The model takes the set's word for which readings are jumps or stuck, and how the vote went.
test "the records and the biased readings agree with a plain model" (
  mishaps: [List<(Hour, Mishap)>; 6],
) {
  period = sim.one_of([6, 7, 12, 15])
  errors = sim.one_of([[30, 0, 0, 0, 0, 0], [21, 0, 0, -25, 0, 0], [-50, -30, 0, 0, 0, 1]])
  habits = List.filled_by(6, i => Habit {
    error: errors[i],
    mishaps: Map.of(mishaps[i].first_items(6), ((hour, mishap)) => (Int(hour), mishap)),
  })

  var town = Town(6), model = List.filled(6, List<(Int, Test)>())
  town.schedule.period = Period(1h * period)
  for hour in 0..20 {
    sent = habits.map(habit => habit.error_at(hour))
    town.run_to(hour, sent.map(error => error.map(tenths => Tenths.units(tenths))))
    rows = town.network.stations.map(station => town.row_of(station.id, hour))
    for i, row in rows {
      if sent[i] is some(own) and not row.contains("jump") and not row.contains("stuck") {
        bias = model_bias(model[i], hour, period)
        expect row.strip_prefix(",rejected,biased,") == bias

        differences = List
          .filled_by(6, j => j)
          .filter(j => j != i and not rows[j].contains(",rejected,"))
          .filter_map(j => own - try sent[j])
        if model_test(differences) is some(test) { model[i].push((hour, test)) }
      } else {
        expect not row.contains("biased")
      }

      expect town.tests_of(town.network.stations[i].id)
        == model[i].filter(((tested, _)) => hour - tested <= period).map(((_, test)) => test)
    }
  }
}
