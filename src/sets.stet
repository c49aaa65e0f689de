// Writes the set of observations for a cutoff, as CSV.
import csv
import time
import ./history { History }
import ./quantity { Quantity }
import ./stations { Network }

const columns: List<Text> = [
  "station", "latitude", "longitude", "height", "quantity", "time", "value", "status",
]

// `histories` has an item for each of the network's stations.
pub fn build(network: Network, histories: [History], window_start: Moment) -> Text {
  require histories.size == network.stations.size

  var writer = csv.Writer.for_programs(',', :lf)
  writer.write_row(columns)
  for quantity in Quantity.all {
    for i, station in network.stations {
      writer.write_row(
        [station.id, "{station.latitude}", "{station.longitude}", "{station.height}", quantity.name]
          + match history.latest_reading(histories[i], quantity, window_start) {
            some(reading) => [time.format(reading.time), "{reading.value}", "unchecked"]
            none => ["", "", "missing"]
          }
      )
    }
  }

  writer.take_text()
}
