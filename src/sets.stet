// Makes the set of observations for a cutoff, with a row for each station and quantity.
import time
import ./comparison { Site }
import ./history { Finding, History, Reading }
import ./jury { Panel }
import ./leaning { Test }
import ./quantity { AirTemperature, is_nearest_tenth, Quantity, Value }
import ./record { Bias, Biases, Tests }
import ./screening { Verdict }
import ./stations { Network, Station }

pub type Status = accepted | unchecked | rejected | missing

// What a set says about one sensor. The reason is a word for programs, and the detail is for
// people.
pub data Entry { value: Value? = none, status: Status, reason: Text = "", detail: Text = "" }

// `time` is when the reading was measured, if there was one. `test` is for the sensor's record, and
// isn't published with the set.
pub data Row {
  station: Station,
  quantity: Quantity,
  time: Moment?,
  entry: Entry,
  test: Test? = none,
}

pub fn Row.is_biased(self) -> Bool { @entry.reason == "biased" }

// `histories` and `biases` have an item for each of the network's stations. The rows go by
// quantity, and then by station.
pub fn build(
  network: Network,
  histories: [History],
  biases: [Biases],
  window_start: Moment,
) -> List<Row> {
  require histories.size == biases.size == network.stations.size
  spec count = histories.size
  claim result.size == 4 * count

  // Each row has its own sensor's reading, verdict and test. Only this set's accepted temperatures
  // are used to adjust its pressures.
  claim every quantity: Quantity {
    rows = result[Int(quantity) * count..(Int(quantity) + 1) * count]
    air = if quantity is :temperature { unknown_air(count) } else { accepted_air(result[..count]) }
    sites = sites_of(quantity, network, histories, window_start, air)
    verdicts = screening.screen(network, quantity, sites, biases_of(quantity, network, biases))
    every i, row in rows {
      is_row_for(row, network.stations[i], quantity, sites[i]?.reading, verdicts[i])
        and row.test == leaning.test_all(network, quantity, sites, verdicts)[i]
    }
  }

  // Whatever the screening does, the model is only given what the station last sent, rounded, and
  // never an impossible value or one from a sensor that has stopped.
  claim every quantity: Quantity {
    rows = result[Int(quantity) * count..(Int(quantity) + 1) * count]
    every i, row in rows { is_safe_for_model(row, histories[i], window_start) }
  }

  temperatures =
    rows_of(:temperature, network, histories, biases, window_start, unknown_air(histories.size))
  air = accepted_air(temperatures)
  temperatures
    + rows_of(:pressure, network, histories, biases, window_start, air)
    + rows_of(:wind_speed, network, histories, biases, window_start, air)
    + rows_of(:wind_direction, network, histories, biases, window_start, air)
}

// Returns each station's tests, from the rows of a whole set.
pub fn tests_by_station(rows: [Row]) -> List<Tests> {
  claim result.size == rows.size / 4
  claim every quantity: Quantity {
    every i, tests in result {
      tests.of(quantity) == rows[Int(quantity) * result.size + i].test
    }
  }

  count = rows.size / 4
  List.filled_by(count, i => Tests {
    temperature: rows[i].test,
    pressure: rows[count + i].test,
    wind_speed: rows[2 * count + i].test,
    wind_direction: rows[3 * count + i].test,
  })
}

spec fn is_row_for(
  row: Row,
  station: Station,
  quantity: Quantity,
  reading: Reading?,
  verdict: Verdict,
) -> Bool {
  Entry { value, status, reason, .. } = row.entry
  has_jumped = reading?.finding is some(:jump(_))
  identical(row.station, station)
    and row.quantity == quantity
    and row.time == reading?.time
    and value == if status is :accepted | :unchecked { reading?.value } else { none }
    and match verdict {
      :missing => status is :missing and reason == ""
      :accepted(_) => status is :accepted
        and reason == if has_jumped { "confirmed_jump" } else { "" }
      :unchecked(panel) if panel.dissenters() >= 3 => status is :unchecked and reason == "disputed"
      :unchecked(_) => status is :unchecked
        and reason == if has_jumped { "unconfirmed_jump" } else { "few_neighbors" }
      :rejected(:faulty(:impossible)) => status is :rejected and reason == "impossible"
      :rejected(:faulty(:stuck(_))) => status is :rejected and reason == "stuck"
      :rejected(:faulty(:calm)) => status is :rejected and reason == "calm"
      :rejected(:biased(_)) => status is :rejected and reason == "biased"
      :rejected(:contradicted(_)) => status is :rejected
        and reason == if has_jumped { "jump" } else { "outlier" }
    }
}

spec fn is_safe_for_model(row: Row, reports: History, window_start: Moment) -> Bool {
  value = row.entry.value else return true
  height = row.station.height
  reports.last_where(((_, report)) => report.values.of(row.quantity) is not none)
      is some((time, latest))
    and row.time == time
    and time > window_start
    and latest.values.as_sent(row.quantity) is some(sent)
    and is_nearest_tenth(value, sent)
    and history.is_in_range(row.quantity, value, height)
    and not (history.is_oldest_first(reports)
      and history.is_stuck_at(value, reports, row.quantity, height))
}

fn rows_of(
  quantity: Quantity,
  network: Network,
  histories: [History],
  biases: [Biases],
  window_start: Moment,
  air: [AirTemperature?],
) -> List<Row> {
  require histories.size == biases.size == air.size == network.stations.size
  claim result.size == histories.size
  claim every i, row in result {
    own = sites_of(quantity, network, histories, window_start, air)
    is_row_for(
      row,
      network.stations[i],
      quantity,
      own[i]?.reading,
      screening.screen(network, quantity, own, biases_of(quantity, network, biases))[i],
    )
  }

  claim every i, row in result {
    own = sites_of(quantity, network, histories, window_start, air)
    row.test
      == leaning.test_all(
        network,
        quantity,
        own,
        screening.screen(network, quantity, own, biases_of(quantity, network, biases)),
      )[i]
  }

  claim every i, row in result { is_safe_for_model(row, histories[i], window_start) }

  sites = sites_of(quantity, network, histories, window_start, air)
  verdicts = screening.screen(network, quantity, sites, biases_of(quantity, network, biases))
  tests = leaning.test_all(network, quantity, sites, verdicts)
  List.filled_by(sites.size, i => {
    entry = entry_for(sites[i], verdicts[i], network)
    Row {
      station: network.stations[i],
      quantity,
      time: sites[i]?.reading.time,
      entry,
      test: tests[i],
    }
  })
}

// Each station's latest reading, with its height and its `air`.
fn sites_of(
  quantity: Quantity,
  network: Network,
  histories: [History],
  window_start: Moment,
  air: [AirTemperature?],
) -> List<Site?> {
  require histories.size == air.size == network.stations.size
  claim result.size == histories.size
  claim every i, site in result {
    height = network.stations[i].height
    if history.latest_reading(histories[i], quantity, height, window_start) is some(reading) {
      site == Site { reading, height, air: air[i] }
    } else {
      site is none
    }
  }

  List.filled_by(histories.size, i => {
    height = network.stations[i].height
    reading = try history.latest_reading(histories[i], quantity, height, window_start)
    Site { reading, height, air: air[i] }
  })
}

// The bias that each station's sensor may be withheld for. A station can have tests from before its
// neighbors were taken off the list, and those don't count against it.
fn biases_of(quantity: Quantity, network: Network, biases: [Biases]) -> List<Bias?> {
  require biases.size == network.stations.size
  claim result.size == biases.size
  claim every i, bias in result {
    if network.neighbors[i].size >= 3 and not network.stations[i].exempt.has(quantity) {
      bias == biases[i][Int(quantity)]
    } else {
      bias is none
    }
  }

  List.filled_by(biases.size, i => {
    can_be_biased = network.neighbors[i].size >= leaning.min_witnesses
      and not network.stations[i].exempt.has(quantity)
    if can_be_biased { biases[i][Int(quantity)] } else { none }
  })
}

fn unknown_air(count: Size) -> List<AirTemperature?> { List.filled(count, none) }

// Only an accepted temperature is used, so that an iced thermometer can't spoil a pressure.
fn accepted_air(temperatures: [Row]) -> List<AirTemperature?> {
  claim result.size == temperatures.size
  claim every i, air in result {
    if air is some(degrees) {
      temperatures[i].entry.status is :accepted and temperatures[i].entry.value == degrees
    }
  }

  temperatures.map(row => {
    if row.entry.status is :accepted { AirTemperature.of(try row.entry.value) } else { none }
  })
}

// A rejected value is only mentioned in the detail, so that a model that ignores the status still
// can't use it.
fn entry_for(site: Site?, verdict: Verdict, network: Network) -> Entry {
  claim if verdict is :rejected(_) { result.value is none } else { result.status is not :rejected }
  claim if verdict is :rejected(_) and site is not none {
    result.status is :rejected and not result.reason.is_empty()
  }

  claim if verdict is :accepted(_) | :unchecked(_) { result.value == site?.reading.value }
  claim if result.status is :accepted { verdict is :accepted(_) }

  Site { reading: Reading { value, finding, .. }, .. } = site else return Entry { status: :missing }
  has_jumped = finding is :jump(_)
  match verdict {
    :missing => Entry { status: :missing }
    :accepted(panel) => {
      reason = if has_jumped { "confirmed_jump" } else { "" }
      Entry { value, status: :accepted, reason, detail: describe(finding, panel, network) }
    }
    :unchecked(panel) => {
      reason = if panel.contradicts() {
        "disputed"
      } else if has_jumped {
        "unconfirmed_jump"
      } else {
        "few_neighbors"
      }

      Entry { value, status: :unchecked, reason, detail: describe(finding, panel, network) }
    }
    :rejected(:contradicted(panel)) => {
      reason = if has_jumped { "jump" } else { "outlier" }
      rejection(reason, "{value} {describe(finding, panel, network)}")
    }
    :rejected(:faulty(:impossible)) => rejection("impossible", "{value} is out of range")
    :rejected(:faulty(:calm)) => rejection("calm", "{value} was measured in too little wind")
    :rejected(:biased(Bias { lean, leaning: count, total })) =>
      rejection("biased", "{lean.name} in {count} of {total} tests")
    :rejected(:faulty(:stuck(since))) =>
      rejection("stuck", "{value} hasn't moved since {time.format(since)}")
  }
}

fn rejection(reason: Str, detail: Str) -> Entry { Entry { status: :rejected, reason, detail } }

// As in "jumped from -5.0; agrees with b; differs from c d e".
fn describe(finding: Finding, panel: Panel, network: Network) -> Text {
  var clauses = List<Text>()
  if finding is :jump(from) { clauses.push("jumped from {from.value}") }
  for (agrees, verb) in [(true, "agrees with"), (false, "differs from")] {
    names = panel.opinions
      .filter(opinion => opinion.comparison.agrees == agrees)
      .map(opinion => network.stations[opinion.neighbor].id)
    if not names.is_empty() { clauses.push("{verb} {names.join(" ")}") }
  }

  clauses.join("; ")
}
