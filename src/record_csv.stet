// Writes a station's record as the CSV that technicians fetch.
import csv
import time
import ./quantity { Quantity }
import ./record { Record }

pub fn write(record: Record) -> Text {
  var writer = csv.Writer.for_programs(',', :lf)
  writer.write_row(["cutoff", "quantity", "lean", "offset"])
  for (cutoff, tests) in record {
    for quantity in Quantity.all {
      test = tests.of(quantity) else continue
      writer.write_row([time.format(cutoff), quantity.name, test.lean.name, test.offset.text()])
    }
  }

  writer.take_text()
}
