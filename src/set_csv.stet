// Writes a set's rows as the CSV that modelers fetch.
import csv
import time
import ./sets { Row }

const columns: List<Text> = [
  "station", "latitude", "longitude", "height", "quantity", "time", "value", "status", "reason",
  "detail",
]

pub fn write(rows: [Row]) -> Text {
  var writer = csv.Writer.for_programs(',', :lf)
  writer.write_row(columns)
  for row in rows { writer.write_row(cells_of(row)) }
  writer.take_text()
}

fn cells_of(row: Row) -> List<Text> {
  Row { station, quantity, time: measured, entry } = row
  [
    station.id,
    "{station.latitude}",
    "{station.longitude}",
    "{station.height}",
    quantity.name,
    measured.map(moment => time.format(moment)) else "",
    entry.value.map(value => value.text()) else "",
    entry.status.name,
    entry.reason,
    entry.detail,
  ]
}
