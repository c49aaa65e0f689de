// What mustn't affect a set: the readings that earlier sets rejected, and hundredths.
import csv
import time
import /src/fixtures { along, network_of, noon, values_of }
import /src/quantity { Hundredths, in_hundredths, SentValue, Tenths }
import /src/report { Values }
import /src/state { empty_state }
import ./town { Town }

// ## Rejected readings

// Six stations send a temperature each half hour from 10:00 to noon, which is too short to be
// stuck. The levels are 3 °C apart, so that there are jumps, outliers and changes that are only
// half shared.
type Level = Int where 0 <= it <= 6
type Morning = [[Level; 5]; 6]

// Publishes the sets from `first_hour` to noon, from the reports that `is_sent` lets through.
fn town_after(morning: Morning, first_hour: Int, is_sent: fn(Str, Moment) -> Bool) -> Town {
  network = network_of(along([0.0, 1.1, 2.2, 3.3, 4.4, 5.6]))
  var town = Town { network, state: empty_state(), hour: first_hour }
  for i, station in network.stations {
    for step, level in morning[i] {
      measured = noon - 2h + 30m * step
      values = values_of(:temperature, in_hundredths(Tenths.units(level * -30)))
      if is_sent(station.id, measured) { town.send(station.id, measured, values) }
    }
  }

  town.publish_to(12)
  town
}

test "a set is as it would be if what the earlier sets rejected had never been sent" (
  morning: Morning,
) {
  town = town_after(morning, 10, (_, _) => true)
  earlier_rows = [10, 11].flat_map(hour => csv.rows(town.set_at(hour), ','))
  without_rejected = town_after(morning, 12, (station, measured) => not earlier_rows.any(row => {
    row[0] == station and time.parse(row[5]) == measured and row[7] == "rejected"
  }))

  expect without_rejected.set_at(12) == town.set_at(12)
}

// ## Hundredths

// What a station's four sensors read in an hour. Most hours leave them at rest, and each value has
// hundredths that round away.
type Choice = Int where 0 <= it < 9
type Noise = Int where -4 <= it <= 4
data Hourly { choice: Choice, noise: [Noise; 4] }

fn Hourly.values(self, is_fine: Bool) -> Values {
  moved = [0, 0, 0, 0, 0, 0, 0, 10, 2_500][@choice]
  sent = List.filled_by(4, i => {
    rest = [-500, 100_000, 200, 9_000][i]
    SentValue(Hundredths.units(rest + moved + if is_fine { @noise[i] } else { 0 }))
  })

  Values { temperature: sent[0], pressure: sent[1], wind_speed: sent[2], wind_direction: sent[3] }
}

test "the sets and the records are as they would be if the stations had sent their rounded values" (
  hours: [[Hourly; 4]; 9],
) {
  [sent, rounded] = [true, false].map(is_fine => {
    var town = Town()
    for readings in hours {
      town.run_hour(readings.map(reading => some(reading.values(is_fine))))
    }

    records = town.network.stations.map(station => town.record_of(station.id))
    (List.filled_by(town.hour, hour => town.set_at(hour)), records)
  })[..] else panic("there are two")

  expect sent == rounded
}
