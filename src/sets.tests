import csv
import ./fixtures { id_at, in_one_place, network_of, noon, Place }
import ./observation { Observation }
import ./quantity { SentValue }
import ./report { Values }
import ./set_csv

fn set_at_noon(places: [Place], histories: [History]) -> ScreenedSet {
  build(network_of(places), histories, List<Biases>.filled(histories.size, [none; 4]), noon - 1h)
}

// Three coastal stations read -40 °C and 1,040 hPa. Returns a set with a fell beside them, whose
// pressure should be 925 hPa.
fn set_with_fell(temperature: SentValue?, pressure: SentValue) -> ScreenedSet {
  coast = Values { temperature: -40.0, pressure: 1_040.0, wind_speed: none, wind_direction: none }
  sent = List.filled(3, coast) + [Values { ..coast, temperature, pressure }]
  histories: List<History> = sent.map(values => [(noon, Observation { values })])
  set_at_noon(in_one_place(3) + [Place { id: "fell", height: 800 }], histories)
}

fn fell_pressure_status(temperature: SentValue?, pressure: SentValue) -> Text {
  rows = csv.rows(set_csv.write(set_with_fell(temperature, pressure).rows), ',')
  row = rows.first_where(cells => cells[0] == "fell" and cells[4] == "pressure")
    else panic("no row")
  row[7]
}

test "pressure is adjusted by the accepted temperatures, and never by a rejected one" {
  temperature = each<SentValue?>(-42.0, none, 30.0, -99.9)
  expect fell_pressure_status(temperature, 925.0) == "accepted"
  expect fell_pressure_status(temperature, 937.0) == "rejected"
}

test "a barometer is tested at sea level, by the accepted temperatures" {
  set = set_with_fell(each<SentValue?>(none, 30.0), 930.0)
  expect set.rows[7].station.id == "fell" and set.rows[7].quantity == :pressure
  expect set.tests[3].pressure == Test { lean: :high, offset: 5.7 }
}

type Minute = Int where 0 <= it <= 720

// Values may be anything that a report can carry, so most are far out of range.
data Sender { height: stations.Height, reports: List<(Minute, Observation)> }

test "whatever is reported, each sensor gets one row, with a value or a reason" (
  first: Sender,
  others: List<Sender>,
) {
  senders = [first] + others
  places = List.filled_by(senders.size, i => Place { id: id_at(i), height: senders[i].height })
  histories: List<History> = senders.map(sender => {
    sender.reports.map(((age, report)) => (noon - 1m * age, report)).sorted_by(((time, _)) => time)
  })

  rows = csv.rows(set_csv.write(set_at_noon(places, histories).rows), ',')
  expect rows.size == 1 + 4 * senders.size
  for row in rows[1..] {
    [_, _, _, _, _, _, value, status, reason, detail] = row[..] else panic("a row has ten cells")
    expect value.is_empty() == (status == "rejected" or status == "missing")
    if status == "rejected" { expect not reason.is_empty() and not detail.is_empty() }
  }
}

// A station's temperatures, each with how long before noon it was measured.
type Series = List<(Duration, SentValue)>

// Returns each temperature's status and reason at noon, for stations that are all in one place.
fn verdicts_on(town: [Series]) -> List<Text> {
  histories: List<History> = town.map(series => series.map(((age, temperature)) => {
    values = Values { temperature, pressure: none, wind_speed: none, wind_direction: none }
    (noon - age, Observation { values })
  }))

  rows = set_at_noon(in_one_place(town.size), histories).rows
  rows[..town.size].map(row => "{row.entry.status.name} {row.entry.reason}")
}

// No set judges a value from between two cutoffs, so the faulty one at ten to twelve is unrejected.
test "a thermometer that reads 10 °C too warm isn't let through by a cold front" {
  good: Series = [(10m, -5.0), (0s, -20.0)]
  faulty: Series = [(10m, 5.0), (0s, -10.0)]
  expect verdicts_on([faulty, good, good, good])[..2]
    == ["rejected jump", "accepted confirmed_jump"]
}

test "a cold snap is accepted if the neighbors have it too, however long ago they were last mild" {
  last_mild = each(10m, 100m, 3h)  // The front came to them first, or they report less often.
  own: Series = [(10m, -5.0), (0s, -21.0)]
  neighbor: Series = [(last_mild, -5.0), (0s, -18.0)]
  expect verdicts_on([own, neighbor, neighbor, neighbor])[0] == "accepted confirmed_jump"
}

test "the worst reading goes first, however narrowly it's the worst" {
  town: List<Series> = [[(0s, 0.1)], [(0s, -20.0)], [(0s, -20.0)], [(0s, -40.0)]]
  expect verdicts_on(town)[0] == "rejected outlier"
}

test "a dispute that never settles is marked, and not passed as good" {
  town: List<Series> = [[(0s, -30.0)], [(0s, -20.0)], [(0s, -10.0)], [(0s, 0.0)]]
  expect verdicts_on(town).all(verdict => verdict == "unchecked disputed")
}

test "a jump in a dispute that never settles is marked as disputed too" {
  town: List<Series> =
    List.filled_by(4, i => [(10m, -15.0), (0s, [SentValue(-30.0), -20.0, -10.0, 0.0][i])])
  expect verdicts_on(town).all(verdict => verdict == "unchecked disputed")
}
