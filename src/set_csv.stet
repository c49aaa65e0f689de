// Writes a set's rows as the CSV that modelers fetch.
import csv
import time
import ./quantity { Tenths }
import ./sets { Row }

const columns: List<Text> = [
  "station", "latitude", "longitude", "height", "quantity", "time", "value", "status", "reason",
  "detail",
]

pub fn write(rows: [Row]) -> Text {
  // The text is one line for each row of the table, which reads back as that row.
  claim csv.is_written_table(result, table_of(rows), ',', false)

  table = table_of(rows)
  var writer = csv.Writer.for_programs(',', :lf)
  for at, cells in table {
    spec before = writer.pending_text()
    writer.write_row(cells)
    proof csv.written_table_grows(writer.pending_text(), before, table, at, writer)
  }

  writer.take_text()
}

fn table_of(rows: [Row]) -> List<List<Text>> {
  claim result.size == rows.size + 1 and result[0] == columns
  claim every i, row in rows { shows(result[i + 1], row) }

  [copy columns] + rows.map(row => cells_of(row))
}

// The station's place is left to tests, since a proof doesn't know how a float is printed.
spec fn shows(cells: [Text], row: Row) -> Bool {
  [station, _, _, _, quantity, measured, value, status, reason, detail] = cells else return false
  station == row.station.id
    and quantity == row.quantity.name
    and measured == if row.time is some(moment) { time.format(moment) } else { "" }
    and if row.entry.value is some(number) { Tenths.read(value) == number } else { value == "" }
    and status == row.entry.status.name
    and reason == row.entry.reason
    and detail == row.entry.detail
}

fn cells_of(row: Row) -> List<Text> {
  claim shows(result, row)

  Row { station, quantity, time: measured, entry, is_biased: _ } = row
  [
    station.id,
    "{station.latitude}",
    "{station.longitude}",
    "{station.height}",
    quantity.name,
    measured.map(moment => time.format(moment)) else "",
    entry.value.map(value => value.text()) else "",
    entry.status.name,
    entry.reason,
    entry.detail,
  ]
}
