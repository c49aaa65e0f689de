// The tests in this folder follow a town through many sets, for the rules that depend on what the
// earlier sets did. They use the real state, without a server around it.
import /src/fixtures { in_one_place, midnight, network_of, values_of }
import /src/leaning { Test }
import /src/quantity { in_hundredths, Quantity, Tenths }
import /src/record { Record }
import /src/report { Report, Values }
import /src/schedule { Schedule }
import /src/state { empty_state, State }
import /src/stations { Network, StationId }

pub data Town {
  network: Network,
  state: State,
  schedule: Schedule = Schedule { interval: 1h, wait: 10m },
  hour: Int = 0,  // of the next cutoff
}

pub fn at_hour(hour: Int) -> Moment { midnight + 1h * hour }

// Stations a, b and so on, all in one place. `exempt` is for a.
pub fn Town.new(count: Size = 4, exempt: Str = "") -> Town {
  var places = in_one_place(count)
  places[0].exempt = exempt
  Town { network: network_of(places), state: empty_state() }
}

// The report arrives as soon as it's measured.
pub fn Town.send(edit self, station: StationId, time: Moment, values: Values) {
  expect @state.receive(Report { station, time, values }, @schedule, time) == :saved
}

// Publishes the sets up to and including `last_hour`.
pub fn Town.publish_to(edit self, last_hour: Int) {
  while @hour <= last_hour {
    expect @state.publish_next(@network, @schedule, at_hour(@hour) + 10m) == at_hour(@hour)
    @hour += 1
  }
}

// Publishes the next set, once the first stations have sent these values for it.
pub fn Town.run_hour(edit self, reports: [Values?]) {
  for i, sent in reports {
    values = sent else continue
    @send(copy @network.stations[i].id, at_hour(@hour), values)
  }

  @publish_to(@hour)
}

// It begins at -10.0 °C, and rises by 0.1 each hour.
pub fn true_temperature(hour: Int) -> Tenths { Tenths.units(hour - 100) }

// Runs the hours up to and including `last_hour`. Each station reads the true temperature plus its
// error, or is silent if that's none.
pub fn Town.run_to(edit self, last_hour: Int, errors: [Tenths?]) {
  while @hour <= last_hour {
    truth = true_temperature(@hour)
    @run_hour(errors.map(error => values_of(:temperature, in_hundredths(truth + try error))))
  }
}

pub const all_true: List<Tenths?> = [0.0, 0.0, 0.0, 0.0]
pub const warm_a: List<Tenths?> = [3.0, 0.0, 0.0, 0.0]

pub fn Town.set_at(self, hour: Int) -> Text {
  (@state.set_at(at_hour(hour)) else panic("it was published")).csv
}

// Returns the columns of a set's row from `value` on.
pub fn Town.row_of(self, station: Str, hour: Int, quantity: Quantity = :temperature) -> Text {
  fixtures.row_of(@set_at(hour), station, quantity)
}

// Whether a row's value counts as its sensor's own past: if it was kept, or withheld as biased.
pub fn is_own_past(row: Str) -> Bool { not row.contains(",rejected,") or row.contains(",biased,") }

// A letter for a thermometer in each set: accepted, unchecked, missing, biased or other rejected.
pub fn Town.statuses_of(self, station: Str) -> Text {
  letters = List.filled_by(@hour, hour => {
    cells = @row_of(station, hour).split(',').map(cell => Text(cell))
    Text(if cells[2] == "biased" { "b" } else { cells[1][..1] })
  })

  letters.join("")
}

// A station's record, up to the latest set and over its period.
pub fn Town.record_of(self, station: StationId) -> Record {
  @state.record_of(station, at_hour(@hour - 1), @schedule.period)
}

pub fn Town.tests_of(self, station: StationId) -> List<Test> {
  @record_of(station).filter_map(((_, tests)) => tests.temperature)
}
