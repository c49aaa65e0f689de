// Makes the set of observations for a cutoff, with a row for each station and quantity.
import time
import ./comparison { Site }
import ./history { Finding, History, Reading }
import ./jury { Panel }
import ./leaning { Test }
import ./quantity { AirTemperature, is_nearest_tenth, Quantity, Value }
import ./record { Bias, Biases, Tests }
import ./screening { Verdict }
import ./stations { Network, Station }

pub type Status = accepted | unchecked | rejected | missing

// What a set says about one sensor. The reason is a word for programs, and the detail is for
// people.
pub data Entry { value: Value? = none, status: Status, reason: Text = "", detail: Text = "" }

// `time` is when the reading was measured, if there was one. `is_biased` says whether it's withheld
// for its sensor's bias, which the store marks.
pub data Row {
  station: Station,
  quantity: Quantity,
  time: Moment?,
  entry: Entry,
  is_biased: Bool = false,
}

// The rows go by quantity, and then by station. The tests aren't published with them, but are for
// each station's record.
pub data ScreenedSet { rows: List<Row>, tests: List<Tests> }

// One quantity's share of a set, with a row and a test for each station.
data Section { rows: List<Row>, tests: List<Test?> }

// `histories` and `biases` have an item for each of the network's stations.
pub fn build(
  network: Network,
  histories: [History],
  biases: [Biases],
  window_start: Moment,
) -> ScreenedSet {
  require histories.size == biases.size == network.stations.size
  spec count = histories.size
  claim result.rows.size == 4 * count and result.tests.size == count

  // Each row has its own sensor's reading, verdict and test. Only this set's accepted temperatures
  // are used to adjust its pressures.
  claim every quantity: Quantity {
    rows = result.rows[Int(quantity) * count..(Int(quantity) + 1) * count]
    air = if quantity is :temperature {
      unknown_air(count)
    } else {
      accepted_air(result.rows[..count])
    }

    sites = sites_of(quantity, network, histories, window_start, air)
    verdicts = screening.screen(network, quantity, sites, biases_of(quantity, network, biases))
    every i, row in rows {
      is_row_for(row, network.stations[i], quantity, sites[i]?.reading, verdicts[i])
        and result.tests[i].of(quantity) == leaning.test_all(network, quantity, sites, verdicts)[i]
    }
  }

  // Whatever the screening does, the model is only given what the station last sent, rounded, and
  // never an impossible value or one from a sensor that has stopped.
  claim every quantity: Quantity {
    rows = result.rows[Int(quantity) * count..(Int(quantity) + 1) * count]
    every i, row in rows { is_safe_for_model(row, histories[i], window_start) }
  }

  claim every row in result.rows { row.is_biased == (row.entry.reason == "biased") }

  temperature =
    section_for(:temperature, network, histories, biases, window_start, unknown_air(histories.size))
  air = accepted_air(temperature.rows)
  pressure = section_for(:pressure, network, histories, biases, window_start, air)
  speed = section_for(:wind_speed, network, histories, biases, window_start, air)
  direction = section_for(:wind_direction, network, histories, biases, window_start, air)
  tests = List.filled_by(histories.size, i => Tests {
    temperature: temperature.tests[i],
    pressure: pressure.tests[i],
    wind_speed: speed.tests[i],
    wind_direction: direction.tests[i],
  })

  ScreenedSet { rows: temperature.rows + pressure.rows + speed.rows + direction.rows, tests }
}

spec fn is_row_for(
  row: Row,
  station: Station,
  quantity: Quantity,
  reading: Reading?,
  verdict: Verdict,
) -> Bool {
  Entry { value, status, reason, .. } = row.entry
  has_jumped = reading?.finding is some(:jump(_))
  identical(row.station, station)
    and row.quantity == quantity
    and row.time == reading?.time
    and row.is_biased == (verdict is :rejected(:biased(_)))
    and value == if status is :accepted | :unchecked { reading?.value } else { none }
    and match verdict {
      :missing => status is :missing and reason == ""
      :accepted(_) => status is :accepted
        and reason == if has_jumped { "confirmed_jump" } else { "" }
      :unchecked(panel) if panel.dissenters() >= 3 => status is :unchecked and reason == "disputed"
      :unchecked(_) => status is :unchecked
        and reason == if has_jumped { "unconfirmed_jump" } else { "few_neighbors" }
      :rejected(:faulty(:impossible)) => status is :rejected and reason == "impossible"
      :rejected(:faulty(:stuck(_))) => status is :rejected and reason == "stuck"
      :rejected(:faulty(:calm)) => status is :rejected and reason == "calm"
      :rejected(:biased(_)) => status is :rejected and reason == "biased"
      :rejected(:contradicted(_)) => status is :rejected
        and reason == if has_jumped { "jump" } else { "outlier" }
    }
}

spec fn is_safe_for_model(row: Row, reports: History, window_start: Moment) -> Bool {
  value = row.entry.value else return true
  height = row.station.height
  reports.last_where(((_, report)) => report.values.of(row.quantity) is not none)
      is some((time, latest))
    and row.time == time
    and time > window_start
    and latest.values.as_sent(row.quantity) is some(sent)
    and is_nearest_tenth(value, sent)
    and history.is_in_range(row.quantity, value, height)
    and not (history.is_oldest_first(reports)
      and history.is_stuck_at(value, reports, row.quantity, height))
}

fn section_for(
  quantity: Quantity,
  network: Network,
  histories: [History],
  biases: [Biases],
  window_start: Moment,
  air: [AirTemperature?],
) -> Section {
  require histories.size == biases.size == air.size == network.stations.size
  claim result.rows.size == result.tests.size == histories.size
  claim every i, row in result.rows {
    own = sites_of(quantity, network, histories, window_start, air)
    screened = screening.screen(network, quantity, own, biases_of(quantity, network, biases))
    is_row_for(row, network.stations[i], quantity, own[i]?.reading, screened[i])
      and result.tests[i] == leaning.test_all(network, quantity, own, screened)[i]
  }

  claim every i, row in result.rows { is_safe_for_model(row, histories[i], window_start) }
  claim every row in result.rows { row.is_biased == (row.entry.reason == "biased") }

  sites = sites_of(quantity, network, histories, window_start, air)
  verdicts = screening.screen(network, quantity, sites, biases_of(quantity, network, biases))
  rows = List.filled_by(sites.size, i => Row {
    station: network.stations[i],
    quantity,
    time: sites[i]?.reading.time,
    entry: entry_for(sites[i], verdicts[i], network),
    is_biased: verdicts[i] is :rejected(:biased(_)),
  })

  Section { rows, tests: leaning.test_all(network, quantity, sites, verdicts) }
}

// Each station's latest reading, with its height and its `air`.
fn sites_of(
  quantity: Quantity,
  network: Network,
  histories: [History],
  window_start: Moment,
  air: [AirTemperature?],
) -> List<Site?> {
  require histories.size == air.size == network.stations.size
  claim result.size == histories.size
  claim every i, site in result {
    height = network.stations[i].height
    if history.latest_reading(histories[i], quantity, height, window_start) is some(reading) {
      site == Site { reading, height, air: air[i] }
    } else {
      site is none
    }
  }

  List.filled_by(histories.size, i => {
    height = network.stations[i].height
    reading = try history.latest_reading(histories[i], quantity, height, window_start)
    Site { reading, height, air: air[i] }
  })
}

// The bias that each station's sensor may be withheld for. A station can have tests from before its
// neighbors were taken off the list, and those don't count against it.
fn biases_of(quantity: Quantity, network: Network, biases: [Biases]) -> List<Bias?> {
  require biases.size == network.stations.size
  claim result.size == biases.size
  claim every i, bias in result {
    if network.neighbors[i].size >= 3 and not network.stations[i].exempt.has(quantity) {
      bias == biases[i][Int(quantity)]
    } else {
      bias is none
    }
  }

  List.filled_by(biases.size, i => {
    can_be_biased = network.neighbors[i].size >= leaning.min_panel_size
      and not network.stations[i].exempt.has(quantity)
    if can_be_biased { biases[i][Int(quantity)] } else { none }
  })
}

fn unknown_air(count: Size) -> List<AirTemperature?> { List.filled(count, none) }

// Only an accepted temperature is used, so that an iced thermometer can't spoil a pressure.
fn accepted_air(temperatures: [Row]) -> List<AirTemperature?> {
  claim result.size == temperatures.size
  claim every i, air in result {
    if air is some(degrees) {
      temperatures[i].entry.status is :accepted and temperatures[i].entry.value == degrees
    }
  }

  temperatures.map(row => {
    if row.entry.status is :accepted { AirTemperature.of(try row.entry.value) } else { none }
  })
}

// A rejected value is only mentioned in the detail, so that a model that ignores the status still
// can't use it.
fn entry_for(site: Site?, verdict: Verdict, network: Network) -> Entry {
  Site { reading: Reading { value, finding, .. }, .. } = site else return Entry { status: :missing }
  has_jumped = finding is :jump(_)
  match verdict {
    :missing => Entry { status: :missing }
    :accepted(panel) => {
      reason = if has_jumped { "confirmed_jump" } else { "" }
      Entry { value, status: :accepted, reason, detail: describe(finding, panel, network) }
    }
    :unchecked(panel) => {
      reason = if panel.contradicts() {
        "disputed"
      } else if has_jumped {
        "unconfirmed_jump"
      } else {
        "few_neighbors"
      }

      Entry { value, status: :unchecked, reason, detail: describe(finding, panel, network) }
    }
    :rejected(:contradicted(panel)) => {
      reason = if has_jumped { "jump" } else { "outlier" }
      rejection(reason, "{value} {describe(finding, panel, network)}")
    }
    :rejected(:faulty(:impossible)) => rejection("impossible", "{value} is out of range")
    :rejected(:faulty(:calm)) => rejection("calm", "{value} was measured in too little wind")
    :rejected(:biased(Bias { lean, leaning: count, total })) =>
      rejection("biased", "{lean.name} in {count} of {total} tests")
    :rejected(:faulty(:stuck(since))) =>
      rejection("stuck", "{value} hasn't moved since {time.format(since)}")
  }
}

fn rejection(reason: Str, detail: Str) -> Entry { Entry { status: :rejected, reason, detail } }

// As in "jumped from -5.0; agrees with b; differs from c d e".
fn describe(finding: Finding, panel: Panel, network: Network) -> Text {
  var clauses = List<Text>()
  if finding is :jump(from) { clauses.push("jumped from {from.value}") }
  for (agrees, verb) in [(true, "agrees with"), (false, "differs from")] {
    names = panel.opinions
      .filter(opinion => opinion.comparison.agrees == agrees)
      .map(opinion => network.stations[opinion.neighbor].id)
    if not names.is_empty() { clauses.push("{verb} {names.join(" ")}") }
  }

  clauses.join("; ")
}
