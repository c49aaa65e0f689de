// Writes the set of observations for a cutoff, as CSV.
import csv
import time
import ./history { Finding, History, Reading }
import ./jury { Panel }
import ./quantity { AirTemperature, Quantity, Value }
import ./screening { Verdict }
import ./stations { Network }

const columns: List<Text> = [
  "station", "latitude", "longitude", "height", "quantity", "time", "value", "status", "reason",
  "detail",
]

type Status = accepted | unchecked | rejected | missing

// What a set says about one sensor. The reason is a word for programs, and the detail is for
// people.
data Entry { value: Value? = none, status: Status, reason: Text = "", detail: Text = "" }

// A reading that a set rejected. `station` is a position in the network's list.
pub data Rejection { station: Size, quantity: Quantity, time: Moment }

pub data Screened { csv: Text, rejections: List<Rejection> }

// `histories` has an item for each of the network's stations.
pub fn build(network: Network, histories: [History], window_start: Moment) -> Screened {
  require histories.size == network.stations.size

  var writer = csv.Writer.for_programs(',', :lf), rejections = List<Rejection>()
  writer.write_row(columns)

  // Temperature comes first, and the pressures are then screened with its help.
  var air = List<AirTemperature?>.filled(histories.size, none)
  for quantity in Quantity.all {
    readings = List.filled_by(histories.size, i => {
      history.latest_reading(histories[i], quantity, network.stations[i].height, window_start)
    })

    for i, verdict in screening.screen(network, quantity, readings, air) {
      if quantity is :temperature { air[i] = screening.accepted_air(readings[i], verdict) }
      if verdict is :rejected(_) and readings[i] is some(reading) {
        rejections.push(Rejection { station: i, quantity, time: reading.time })
      }

      station = network.stations[i]
      entry = entry_for(readings[i], verdict, network)
      writer.write_row([
        station.id,
        "{station.latitude}",
        "{station.longitude}",
        "{station.height}",
        quantity.name,
        readings[i].map(reading => time.format(reading.time)) else "",
        entry.value.map(value => value.text()) else "",
        entry.status.name,
        entry.reason,
        entry.detail,
      ])
    }
  }

  Screened { csv: writer.take_text(), rejections }
}

// A rejected value is only mentioned in the detail, so that a model that ignores the status still
// can't use it.
fn entry_for(reading: Reading?, verdict: Verdict, network: Network) -> Entry {
  claim if verdict is :rejected(_) { result.value is none } else { result.status is not :rejected }
  claim if verdict is :rejected(_) and reading is not none {
    result.status is :rejected and not result.reason.is_empty()
  }

  claim if verdict is :accepted(_) | :unchecked(_) { result.value == reading?.value }
  claim if result.status is :accepted { verdict is :accepted(_) }

  Reading { value, finding, .. } = reading else return Entry { status: :missing }
  has_jumped = finding is :jump(_)
  match verdict {
    :missing => Entry { status: :missing }
    :accepted(panel) => {
      reason = if has_jumped { "confirmed_jump" } else { "" }
      Entry { value, status: :accepted, reason, detail: describe(finding, panel, network) }
    }
    :unchecked(panel) => {
      reason = if has_jumped {
        "unconfirmed_jump"
      } else if panel.contradicts() {
        "disputed"
      } else {
        "few_neighbors"
      }

      Entry { value, status: :unchecked, reason, detail: describe(finding, panel, network) }
    }
    :rejected(:contradicted(panel)) => {
      reason = if has_jumped { "jump" } else { "outlier" }
      rejection(reason, "{value} {describe(finding, panel, network)}")
    }
    :rejected(:impossible) => rejection("impossible", "{value} is out of range")
    :rejected(:calm) => rejection("calm", "{value} was measured in too little wind")
    :rejected(:stuck(since)) =>
      rejection("stuck", "{value} hasn't moved since {time.format(since)}")
  }
}

fn rejection(reason: Str, detail: Str) -> Entry { Entry { status: :rejected, reason, detail } }

// As in "jumped from -5.0; agrees with b; differs from c d e".
fn describe(finding: Finding, panel: Panel, network: Network) -> Text {
  var clauses = List<Text>()
  if finding is :jump(from) { clauses.push("jumped from {from.value}") }
  for (agrees, verb) in [(true, "agrees with"), (false, "differs from")] {
    names = panel.opinions
      .filter(opinion => opinion.comparison.agrees == agrees)
      .map(opinion => network.stations[opinion.neighbor].id)
    if not names.is_empty() { clauses.push("{verb} {names.join(" ")}") }
  }

  clauses.join("; ")
}
