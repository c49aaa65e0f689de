// A sharp change is left to the neighbors, even at a sensor that's biased.
import sim
import /src/fixtures { values_of }
import /src/quantity { Tenths }
import ./town { at_hour, is_own_past, Town, true_temperature, warm_a }

// The errors of stations that read this much below their usual course, on which a is 3.0 too warm.
fn dropped_by(drops: [Tenths]) -> List<Tenths?> {
  List.filled_by(drops.size, i => some((if i == 0 { Tenths(3.0) } else { 0.0 }) - drops[i]))
}

// A town that keeps to its usual course until the stations drop at `hour`.
fn town_after_drop(hour: Int, drops: [Tenths], exempt: Str = "") -> Town {
  var town = Town(drops.size, exempt)
  town.run_to(hour - 1, dropped_by(List<Tenths>.filled(drops.size, 0.0)))
  town.run_to(hour, dropped_by(drops))
  town
}

test "a thermometer that's long been biased has its cold snap accepted, and not tested" {
  drops = List<Tenths>.filled(4, 12.0)
  var town = town_after_drop(18, drops)
  expect town.row_of("a", 18) == "-17.2,accepted,confirmed_jump,jumped from -5.3; agrees with b c d"
  expect town.tests_of("a").size == 18
  town.run_to(19, dropped_by(drops))
  expect town.statuses_of("a") == "a".repeat(12) + "bbbbbbab"
}

test "a biased thermometer's cold snap confirms its neighbors'" {
  town = town_after_drop(18, [12.0, 12.0, 12.0, 0.0, 0.0, 0.0])
  for station in ["a", "b", "c"] {
    expect town.row_of(station, 18).contains(",accepted,confirmed_jump,")
  }

  for station in ["d", "e", "f"] {
    expect town.row_of(station, 18).starts_with("-8.2,accepted,,")
  }
}

test "a biased thermometer's lone jump is rejected as one, and isn't tested" {
  var town = town_after_drop(18, [12.0, 0.0, 0.0, 0.0])
  expect town.row_of("a", 18) == ",rejected,jump,-17.2 jumped from -5.3; differs from b c d"
  expect town.tests_of("a").size == 18
  town.run_to(19, warm_a)
  expect town.row_of("a", 19) == ",rejected,biased,high in 18 of 18 tests"
}

test "a jump from a withheld value has the usual limit" {
  expect town_after_drop(18, List<Tenths>.filled(4, 9.1)).row_of("a", 18)
    == ",rejected,biased,high in 18 of 18 tests"
  expect town_after_drop(18, List<Tenths>.filled(4, 9.2))
    .row_of("a", 18)
    .starts_with("-14.4,accepted,confirmed_jump,")
}

test "a biased thermometer's jump stays one for as long as its neighbors' do" {
  drops = List<Tenths>.filled(4, 20.0)
  var town = town_after_drop(13, drops)
  town.run_to(15, dropped_by(drops))
  for station in ["a", "b", "c", "d"] {
    for hour in [13, 14] {
      expect town.row_of(station, hour).contains(",accepted,confirmed_jump,")
    }
  }

  expect town.row_of("a", 13).starts_with("-25.7,")
  expect town.row_of("a", 15) == ",rejected,biased,high in 13 of 13 tests"
  expect town.tests_of("a").size == 14
}

test "a biased thermometer's cold snap is accepted whether or not it reports between cutoffs" {
  var town = Town()
  town.run_to(15, warm_a)
  if each(false, true) {
    town.send("a", at_hour(15) + 30m, values_of(:temperature, -5.0))
  }

  town.run_to(16, dropped_by(List<Tenths>.filled(4, 20.0)))
  expect town.row_of("a", 16).starts_with("-25.4,accepted,confirmed_jump,")
}

test "a withheld past gives a neighbor's jump no extra room" {
  drops: List<Tenths> = [12.0, 22.0, 12.0, 10.0, 0.0, 0.0, 0.0]
  town = town_after_drop(18, drops)
  for station in ["a", "c", "d"] {
    expect town.row_of(station, 18).contains(",accepted,confirmed_jump,")
  }

  expect town.row_of("b", 18)
    == ",rejected,jump,-30.2 jumped from -8.3; agrees with c; differs from a d e f g"
  expect town_after_drop(18, drops, exempt: "temperature").row_of("b", 18)
    == "-30.2,accepted,confirmed_jump,jumped from -8.3; agrees with a c; differs from d e f g"
}

// In tenths of a degree. These errors are enough for a bias, and too small to lose a vote.
type SmallError = Int where 21 <= it <= 40
type SharpChange = Int where 92 <= it <= 300
type BiasedHour = Int where 12 <= it <= 40

test "a sharp change that the neighbors share is accepted, however long a sensor has been biased" (
  error: SmallError,
  change: SharpChange,
  hour: BiasedHour,
) {
  own = Tenths.units(error * sim.one_of([1, -1]))
  shared_change = Tenths.units(change * sim.one_of([1, -1]))
  var town = Town()
  town.run_to(hour, [own, 0.0, 0.0, 0.0])
  expect town.row_of("a", hour).starts_with(",rejected,biased,")
  town.run_to(hour + 1, [own + shared_change, shared_change, shared_change, shared_change])
  for station in town.network.stations {
    expect town.row_of(station.id, hour + 1).contains(",accepted,confirmed_jump,")
  }
}

// ## A plain model

// What happens in an hour. A front sets the weather for every station, and a slip is a's alone.
type Swing = Int where -12 <= it <= 12
type Event = nothing | front(Swing) | slip(Swing) | silence

test "a sensor's jumps agree with a plain model of its own past" (events: [Event; 10]) {
  var town = Town(), weather = Tenths(0.0), past = List<(Int, Tenths)>()
  town.schedule.period = 12h
  for hour, event in List<Event>.filled(8, :nothing) + copy events[..] {
    if event is :front(swing) { weather = Tenths.units(swing * 15) }
    error = weather + 3.0 + if event is :slip(swing) { Tenths.units(swing * 15) } else { 0.0 }
    town.run_to(hour, [if event is :silence { none } else { error }, weather, weather, weather])
    if event is :silence { continue }

    value = true_temperature(hour) + error
    has_jumped = past.any(((then, from)) => {
      hour - then <= 3 and (value - from).abs().units > 30 + 60 * (hour - then)
    })

    row = town.row_of("a", hour)
    expect row.contains("jumped from") == has_jumped
    if is_own_past(row) and not has_jumped { past.push((hour, value)) }
  }
}
