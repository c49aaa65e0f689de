// A sensor that's steadily off is withheld, until it's repaired.
import sim
import /src/fixtures { values_of }
import /src/leaning { Lean, Test }
import /src/quantity { in_hundredths, Tenths }
import /src/schedule { Period }
import ./town { all_true, Town, warm_a }

test "a thermometer that's steadily off is withheld after half the period, and is on no panel" {
  (error, lean) = each<(Tenths, Lean)>((3.0, :high), (2.1, :high), (-2.1, :low))
  var town = Town()
  town.run_to(12, [error, 0.0, 0.0, 0.0])
  expect town.statuses_of("a") == "a".repeat(12) + "b"
  expect town.row_of("a", 12) == ",rejected,biased,{lean.name} in 12 of 12 tests"
  expect town.row_of("b", 12) == "-8.8,accepted,,agrees with c d"
  expect town.row_of("c", 12) == "-8.8,accepted,,agrees with b d"
  expect town.row_of("d", 12) == "-8.8,accepted,,agrees with b c"
}

test "one that's off by just half the room is level, and always accepted" {
  var town = Town()
  town.run_to(48, [2.0, 0.0, 0.0, 0.0])
  expect town.statuses_of("a") == "a".repeat(49)
  expect town.tests_of("a") == List.filled(25, Test { lean: :level, offset: 2.0 })
}

test "one that goes wrong is withheld once three quarters of its tests lean" {
  var town = Town()
  town.run_to(23, all_true)
  town.run_to(42, warm_a)
  expect town.statuses_of("a") == "a".repeat(42) + "b"
  expect town.row_of("a", 42) == ",rejected,biased,high in 18 of 24 tests"
}

test "one that's repaired comes back after three tests" {
  var town = Town()
  town.run_to(13, warm_a)
  town.run_to(30, all_true)
  expect town.statuses_of("a") == "a".repeat(12) + "bbbbb" + "a".repeat(14)
}

test "three stations that read alike aren't biased, but two are" {
  var town = Town(6)
  town.run_to(30, [3.0, 0.0, 0.0, 0.0, 3.0, 3.0])
  expect town.network.stations.all(station => town.statuses_of(station.id) == "a".repeat(31))

  town = Town(5)
  town.run_to(12, [3.0, 0.0, 0.0, 0.0, 3.0])
  expect town.statuses_of(each("a", "e")) == "a".repeat(12) + "b"
}

test "a biased thermometer whose neighbors fall silent stays biased until its tests are too old" {
  var town = Town()
  town.run_to(12, warm_a)
  town.run_to(32, [3.0, none, none, none])
  expect town.statuses_of("a") == "a".repeat(12) + "b".repeat(20) + "u"
  expect town.row_of("a", 31) == ",rejected,biased,high in 6 of 6 tests"
  expect town.row_of("a", 32) == "-3.8,unchecked,few_neighbors,"
}

test "a station that's left with two neighbors on the list isn't biased" {
  var town = Town()
  town.run_to(12, warm_a)
  town.network = Town(3).network
  town.run_to(13, warm_a[..3])
  expect town.row_of("a", 13) == "-5.7,accepted,,agrees with b c"
}

test "a biased thermometer's other faults come first" {
  var town = Town()
  town.run_to(12, warm_a)
  town.run_to(13, [-90.0, 0.0, 0.0, 0.0])
  expect town.row_of("a", 13).starts_with(",rejected,impossible,")

  for hour in 14..=18 { town.run_to(hour, [Tenths.units(44 - hour), 0.0, 0.0, 0.0]) }
  expect town.row_of("a", 17).starts_with(",rejected,biased,")
  expect town.row_of("a", 18).starts_with(",rejected,stuck,")
}

test "an exempt thermometer is screened and tested, but never biased" {
  var town = Town(exempt: "temperature wind_speed")
  town.run_to(30, warm_a)
  expect town.statuses_of("a") == "a".repeat(31)
  expect town.tests_of("a") == List.filled(25, Test { lean: :high, offset: 3.0 })
  town.run_to(31, [5.0, 0.0, 0.0, 0.0])
  expect town.row_of("a", 31).starts_with(",rejected,outlier,")

  town.network = Town().network
  town.run_to(32, warm_a)
  expect town.row_of("a", 32) == ",rejected,biased,high in 24 of 24 tests"
}

test "an exempt barometer doesn't cover its station's thermometer" {
  var town = Town(exempt: "pressure")
  town.run_to(12, warm_a)
  expect town.statuses_of("a") == "a".repeat(12) + "b"
}

// In degrees. With this little scatter, the vane is over half the room from each neighbor.
type Bearing = Int where 0 <= it < 360
type Turn = Int where -129 <= it <= 129  // from straight backward
type Scatter = Int where -20 <= it <= 20

test "a vane that's turned is found biased, whichever way and however far, and stays withheld" (
  wind: Bearing,
  turn: Turn,
  scatter: [Scatter; 4],
) {
  var town = Town(5)
  errors = [180 + turn] + scatter[..].map(degrees => Int(degrees))
  for hour in 0..=13 {
    town.run_hour(errors.first_items(if hour < 13 { 5 } else { 3 }).map(error => {
      degrees = (wind + 3 * hour + error).floor_mod(360)
      some(values_of(:wind_direction, in_hundredths(Tenths.units(degrees * 10))))
    }))

    row = town.row_of("a", hour, :wind_direction)
    expect row.starts_with(",rejected,biased,") == (hour >= 12)
  }
}

// ## A plain model

// A station's usual error in tenths of a degree, and the hours in which it does something else.
type Hour = Int where 0 <= it < 20
type Mishap = silent | reads_true | reads_warm | reads_cold | spikes
data Habit { error: Int, mishaps: Map<Int, Mishap> }

fn Habit.error_at(self, hour: Int) -> Int? {
  match @mishaps.get(hour) {
    none => @error
    some(:silent) => none
    some(:reads_true) => 0
    some(:reads_warm) => 21
    some(:reads_cold) => -45
    some(:spikes) => 250
  }
}

// README.md's rules for a test and a bias, written out plainly for thermometers in one place.
fn model_test(differences: [Int]) -> Test? {
  if differences.size < 3 { return none }
  above = differences.count(tenths => tenths > 20)
  below = differences.count(tenths => tenths < -20)
  var lean = Lean.level
  if above >= 3 and differences.size - above <= 1 { lean = :high }
  if below >= 3 and differences.size - below <= 1 { lean = :low }
  Test { lean, offset: Tenths.units(differences.sorted()[differences.size.ceil_div(2) - 1]) }
}

fn model_bias(tests: [(Int, Test)], hour: Int, period: Int) -> Text? {
  seen = tests.filter(((tested, _)) => hour - tested <= period)
  for lean in [Lean.high, Lean.low] {
    leaning = seen.filter(((_, test)) => test.lean == lean)
    if leaning.size < 6 or F64(leaning.size) < 0.75 * F64(seen.size) { continue }
    is_old = F64(hour - leaning[0].0) >= F64(period) / 2.0
    is_recent = leaning[leaning.size - 1].0 >= seen[seen.size - 3].0
    if is_old and is_recent { return "{lean.name} in {leaning.size} of {seen.size} tests" }
  }

  none
}

// The model takes the set's word for which readings are jumps or stuck, and how the vote went.
test "the records and the biased readings agree with a plain model" (
  mishaps: [List<(Hour, Mishap)>; 6],
) {
  period = sim.one_of([6, 7, 12, 15])
  errors = sim.one_of([[30, 0, 0, 0, 0, 0], [21, 0, 0, -25, 0, 0], [-50, -30, 0, 0, 0, 1]])
  habits = List.filled_by(6, i => Habit {
    error: errors[i],
    mishaps: Map.of(mishaps[i].first_items(6), ((hour, mishap)) => (Int(hour), mishap)),
  })

  var town = Town(6), model = List.filled(6, List<(Int, Test)>())
  town.schedule.period = Period(1h * period)
  for hour in 0..20 {
    sent = habits.map(habit => habit.error_at(hour))
    town.run_to(hour, sent.map(error => error.map(tenths => Tenths.units(tenths))))
    rows = town.network.stations.map(station => town.row_of(station.id, hour))
    for i, row in rows {
      if sent[i] is some(own) and not row.contains("jump") and not row.contains("stuck") {
        bias = model_bias(model[i], hour, period)
        expect row.strip_prefix(",rejected,biased,") == bias

        differences = List
          .filled_by(6, j => j)
          .filter(j => j != i and not rows[j].contains(",rejected,"))
          .filter_map(j => own - try sent[j])
        if model_test(differences) is some(test) { model[i].push((hour, test)) }
      } else {
        expect not row.contains("biased")
      }

      expect town.tests_of(town.network.stations[i].id)
        == model[i].filter(((tested, _)) => hour - tested <= period).map(((_, test)) => test)
    }
  }
}
