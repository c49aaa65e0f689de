// A sensor that has stopped moving is withheld, and one that still moves isn't.
import sim
import /src/fixtures { id_at, noon, values_of }
import /src/quantity { in_hundredths, Quantity, SentValue, Tenths, Value }
import /src/stations { StationId }
import ./town { at_hour, is_own_past, Town, true_temperature, warm_a }

// ## Spikes

// A sensor's values, each with how long before noon it was measured.
type Series = Map<Duration, Value>

// `value` every `step` from `first` before noon, apart from the `changes`.
fn resting_at(
  value: Value,
  first: Duration,
  step: Duration,
  changes: [(Duration, Value)],
) -> Series {
  var series = Series(), age = first
  while age >= 0s {
    series[age] = value
    age -= step
  }

  for (changed_age, changed) in changes { series[changed_age] = changed }
  series
}

// A thermometer that has read 0.0 °C every ten minutes since 03:00, apart from the `changes`.
fn iced(changes: [(Duration, Value)]) -> Series { resting_at(0.0, 9h, 10m, changes) }

// Three thermometers that alternate between these values every ten minutes from 03:00.
fn neighbors(values: [Value; 2] = [-2.0, -2.1]) -> List<Series> {
  List.filled(3, Map.of(List.filled_by(55, i => i), i => (9h - 10m * i, values[i % 2])))
}

// Publishes the sets from 03:00 to noon, for station a and the others.
fn town_at_noon(own: Series, others: [Series], quantity: Quantity = :temperature) -> Town {
  var town = Town { ..Town(1 + others.size), hour: 3 }
  for i, series in [own] + others {
    for age, value in series {
      town.send(StationId(id_at(i)), noon - age, values_of(quantity, in_hundredths(value)))
    }
  }

  town.publish_to(12)
  town
}

const stuck_since_three = ",rejected,stuck,0.0 hasn't moved since 2027-01-07T03:00:00.000Z"

test "a spike between cutoffs doesn't free an iced sensor, or put it on a panel" {
  town = town_at_noon(iced([(30m, 25.0)]), neighbors())
  expect town.row_of("a", 12) == stuck_since_three
  expect town.row_of("b", 12) == "-2.0,accepted,,agrees with c d"
  expect town.row_of("c", 12) == "-2.0,accepted,,agrees with b d"
  expect town.row_of("d", 12) == "-2.0,accepted,,agrees with b c"
}

test "each of several spikes in a row is measured from the iced value" {
  own = iced([(40m, 25.0), (30m, 24.0), (20m, -20.0)])
  expect town_at_noon(own, neighbors()).row_of("a", 12) == stuck_since_three
}

test "a change that's too small for a jump is movement, and no spike" {
  expect town_at_noon(iced([(30m, 4.1)]), neighbors()).row_of("a", 12) == stuck_since_three
  expect town_at_noon(iced([(30m, 4.0)]), neighbors()).row_of("a", 12).starts_with("0.0,accepted,")
}

test "a run with a spike in it still has to last four hours" {
  expect town_at_noon(resting_at(0.0, 4h, 10m, [(30m, 25.0)]), neighbors()).row_of("a", 12)
    == ",rejected,stuck,0.0 hasn't moved since 2027-01-07T08:00:00.000Z"
  expect town_at_noon(resting_at(0.0, 3h + 50m, 10m, [(30m, 25.0)]), neighbors())
    .row_of("a", 12)
    .starts_with("0.0,accepted,")
}

test "a spike that a set published doesn't free an iced sensor, and stays in that set" {
  town = town_at_noon(resting_at(0.0, 6h, 1h, [(1h, 25.0)]), [])
  expect town.row_of("a", 12) == ",rejected,stuck,0.0 hasn't moved since 2027-01-07T06:00:00.000Z"
  expect town.row_of("a", 11).starts_with("25.0,unchecked,unconfirmed_jump,")
}

test "a spike that the neighbors confirmed is accepted, and still doesn't free the sensor" {
  others = List.filled(3, resting_at(-2.0, 3h, 1h, [(1h, -20.0)]))
  town = town_at_noon(resting_at(0.0, 5h, 1h, [(1h, -20.0)]), others)
  expect town.row_of("a", 11).starts_with("-20.0,accepted,confirmed_jump,")
  expect town.row_of("a", 12) == ",rejected,stuck,0.0 hasn't moved since 2027-01-07T07:00:00.000Z"
}

test "a thermometer that thaws is accepted" {
  own = iced([(30m, -8.0), (20m, -8.1), (10m, -8.2), (0s, -8.1)])
  expect town_at_noon(own, neighbors([-8.0, -8.1]))
    .row_of("a", 12)
    .starts_with("-8.1,accepted,confirmed_jump,")
}

test "a spike doesn't free a stuck barometer" {
  town = town_at_noon(resting_at(1_000.0, 7h, 10m, [(30m, 1_010.0)]), [], :pressure)
  expect town.row_of("a", 12, :pressure)
    == ",rejected,stuck,1000.0 hasn't moved since 2027-01-07T05:00:00.000Z"
}

// A spike's place among its sensor's reports, and how many tenths it is above `least_spike`.
type Slot = Int where 0 <= it < 54
type Excess = Int where 0 <= it <= 150

// Even in a row and an hour apart, three of these are all jumps. A set may reject one, publish it
// or never see it.
test "wherever its spikes fall, a stopped sensor's value is withheld, and it's on no panel" (
  spikes: [(Slot, Excess); 3],
  has_neighbors: Bool,
) {
  step = sim.one_of([10m, 20m, 30m, 1h])
  (quantity, rest, least_spike) = sim.one_of<(Quantity, Value, Value)>([
    (:temperature, 0.0, 21.1),
    (:pressure, 1_000.0, 1_013.6),
    (:wind_speed, 0.0, 26.1),
  ])
  slots = 9h.seconds() / step.seconds()
  changes = spikes.map(((slot, excess)) => {
    (step * (slot % slots), Value(least_spike + Tenths.units(excess)))
  })

  own = resting_at(rest, 9h, step, changes[..])
  others = if has_neighbors { neighbors([Value(rest + 1.0), Value(rest + 1.1)]) } else { [] }
  town = town_at_noon(own, others, quantity)
  for hour in 10..=12 {
    if own.get(noon - at_hour(hour)) != rest { continue }
    expect town.row_of("a", hour, quantity).starts_with(",rejected,stuck,")
    if has_neighbors {
      expect town.row_of("b", hour, quantity).ends_with(",accepted,,agrees with c d")
    }
  }
}

// ## Biased sensors

// Publishes the next set, in which a reads `value` and the other three are true.
fn Town.run_with_a_at(edit self, value: Tenths) {
  @run_to(@hour, [value - true_temperature(@hour), 0.0, 0.0, 0.0])
}

test "a biased thermometer that keeps moving is never stuck, and is tested until it comes back" {
  var town = Town()
  town.run_to(11, warm_a)
  for hour in 12..=23 {
    town.run_with_a_at(if hour % 2 == 0 { -6.0 } else { -5.9 })
  }

  expect town.statuses_of("a") == "a".repeat(12) + "b".repeat(11) + "a"
  expect town.tests_of("a").size == 24
}

test "a biased thermometer that stops moving is stuck, and a withheld spike doesn't free it" {
  var town = Town()
  town.run_to(13, warm_a)
  for _ in 14..=21 { town.run_with_a_at(-5.6) }
  town.run_with_a_at(20.0)
  town.run_with_a_at(-5.6)
  expect town.statuses_of("a") == "a".repeat(12) + "bbbbbbrrrrbr"
  for hour in [18, 19, 20, 21, 23] {
    expect town.row_of("a", hour)
      == ",rejected,stuck,-5.6 hasn't moved since 2027-01-07T14:00:00.000Z"
  }
}

// ## A plain model

// Whether a sensor that sent these rows is stuck if it now reads `value`, by the rules in README.md
// and NOTES.md.
fn model_is_stuck(sent: [(Int, Tenths, Text)], hour: Int, value: Tenths) -> Bool {
  var run = List<Int>()
  for (then, earlier, row) in sent {
    if hour - then > 12 { continue }
    if earlier == value {
      run.push(then)
    } else if is_own_past(row) and run.last() is some(last) {
      is_spike = then - last <= 3 and (earlier - value).abs().units > 30 + 60 * (then - last)
      if not is_spike { run.clear() }
    }
  }

  run.size >= 3 and hour - run[0] >= 4
}

// It keeps returning to a few values. It rests at the first, and the last two may be spikes.
type Choice = Int where 0 <= it < 9
const restless: [Tenths; 9] = [-6.0, -6.0, -6.0, -6.0, -6.0, -5.9, -5.9, 6.0, 20.0]

test "a biased sensor is stuck just when a plain model says that it has stopped" (
  choices: [Choice; 14],
) {
  var town = Town(), sent = List<(Int, Tenths, Text)>()
  town.schedule.period = 12h
  town.run_to(5, [5.0, 0.0, 0.0, 0.0])
  for choice in choices {
    hour = town.hour
    town.run_with_a_at(restless[choice])
    row = town.row_of("a", hour)
    expect row.starts_with(",rejected,stuck,") == model_is_stuck(sent, hour, restless[choice])
    sent.push((hour, restless[choice], row))
  }
}

// These round to -5.1, -5.0 and 20.0. The last is a spike.
const fine: [(SentValue, Tenths); 9] = [
  (-5.05, -5.1),
  (-5.04, -5.0),
  (-5.03, -5.0),
  (-5.02, -5.0),
  (-5.01, -5.0),
  (-5.0, -5.0),
  (-4.96, -5.0),
  (-4.95, -5.0),
  (20.04, 20.0),
]

test "a sensor is stuck just when its rounded values have stopped" (choices: [Choice; 16]) {
  var town = Town(1), past = List<(Int, Tenths, Text)>()
  for hour, choice in choices {
    (sent, value) = fine[choice]
    town.run_hour([values_of(:temperature, sent)])
    row = town.row_of("a", hour)
    is_stuck = model_is_stuck(past, hour, value)
    expect row.starts_with(if is_stuck { ",rejected,stuck," } else { "{value},unchecked," })
    past.push((hour, value, row))
  }
}
