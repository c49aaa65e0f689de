// The stored data, and the rules that every change to it has to follow.
import server/saved_state
import server/store
import ./history { History }
import ./observation { Observation }
import ./quantity { Quantity }
import ./record { Biases, Record, Tests }
import ./report { Report }
import ./schedule { Period, Schedule }
import ./set_csv
import ./sets { Row, ScreenedSet }
import ./stations { Network, StationId }

// Long enough for any set that's made on time, with an hour to spare.
const retention = history.span + schedule.max_wait + 1h

// How far ahead of the server's clock a station's may be.
const max_clock_lead = 5m

// A set clears out at most this many of a station's old tests. After an outage, or if the period is
// made shorter, clearing them all could be too large a change to save, and no set would be made.
const max_tests_cleared = 16

// A set is saved as the very text that modelers fetch, so that it stays the same even if the list
// of stations or this program changes.
pub data PublishedSet { csv: Text }

pub type State {
  reports: store.Table<(StationId, Moment), Observation> = store.Table(),
  published: store.Table<Moment, PublishedSet, store.OnDisk> = store.Table(),
  // The cutoff of the set that was made last. Asking the disk would slow every report.
  last_published: Moment? = none,
  // By station and cutoff. There's no row where a set tested none of a station's sensors.
  tests: store.Table<(StationId, Moment), Tests> = store.Table(),
}

pub State is store.Tables

pub const database = saved_state.Database<State>.new()

pub State is saved_state.Stored {
  fn rules(before: State, after: State, edit tx: saved_state.Tx) {
    sets_are_frozen = after.published.all_old_rows(before.published, _ => false)
    kept_sets_are_frozen =
      tx.keeps_rule("a published set is never changed or removed", sets_are_frozen)
    proved require kept_sets_are_frozen

    reports_last = after.reports.all_changes(before.reports, ((_, time), earlier, later) => {
      stored = earlier else return true
      if later is some(kept) { is_same_report(stored, kept) } else { time < tx.now - 16h }
    })

    kept_reports_last =
      tx.keeps_rule("a report and its rejections are kept for 16 hours", reports_last)
    proved require kept_reports_last

    tests_are_frozen = after.tests.all_changes(before.tests, ((_, cutoff), earlier, later) => {
      if earlier is none {
        return after.published.has(cutoff) and not before.published.has(cutoff)
      }

      later is none and after.last_published is some(last) and cutoff < last - schedule.min_period
    })

    kept_tests_are_frozen =
      tx.keeps_rule("tests are only recorded with their set, and never change", tests_are_frozen)
    proved require kept_tests_are_frozen
  }
}

// Whether a report has the same values as before, and still has each mark that it had.
fn is_same_report(before: Observation, after: Observation) -> Bool {
  after.values == before.values and Quantity.all.all(quantity => {
    (after.rejected.has(quantity) or not before.rejected.has(quantity))
      and (after.biased.has(quantity) or not before.biased.has(quantity))
  })
}

// ## Reports

// A late report missed its set, but is still part of its station's past.
pub type Receipt = saved | late | repeat
pub type Refusal = future | expired | conflict

// Saves a report, and forgets its station's expired ones. Only the first report that's measured in
// each minute is kept, which limits the room that one station can take.
pub fn State.receive(edit self, report: Report, schedule: Schedule, now: Moment) -> Receipt
    fails Refusal {
  claim if succeeds {
    @reports.row((report.station, report.time))?.values == report.values
  }

  // A report that's said to be on time belongs to a set that isn't frozen yet.
  claim if succeeds and result is :saved {
    @published.row(schedule.cutoff_for(report.time)) is none
  }

  // No report that's stored is changed, or dropped while a set that's still to come could use it.
  claim every key: (StationId, Moment) {
    if (old self).reports.row(key) is some(stored) and @reports.row(key) != stored {
      @reports.row(key) is none
        and key.1 < now - 16h
        and (@last_published == schedule.latest_due(now)
          or key.1 < schedule.earliest_due(now) - 12h)
    }
  }

  Report { station, time, values } = report
  if time > now + max_clock_lead { fail :future }
  if time < now - retention { fail :expired }
  if @reports.get((station, time))?.values == values { return :repeat }

  minute = time.round_down(1m)
  if @reports.all().from((station, minute)).before((station, minute + 1m)).count() > 0 {
    fail :conflict
  }

  @reports.insert((station, time), Observation { values })
  _ = @reports.remove_range(:between((station, Moment.epoch()), (station, @expiry(schedule, now))))

  // A cutoff from before the first start, or deep in an outage, has passed without getting a set.
  cutoff = schedule.cutoff_for(time)
  if cutoff < schedule.latest_due(now) or @published.has(cutoff) { :late } else { :saved }
}

// Reports from before this time may be forgotten. Sets are overdue after a pause or a jump of the
// clock, and a report may arrive before the publisher has caught up.
fn State.expiry(self, schedule: Schedule, now: Moment) -> Moment {
  if @last_published == schedule.latest_due(now) { return now - retention }
  min(now - retention, schedule.earliest_due(now) - history.span)
}

fn State.history_of(self, station: StationId, cutoff: Moment) -> History {
  claim are_rows_between(result, @reports, station, cutoff - 12h, cutoff)
  claim history.is_oldest_first(result)

  rows_between(@reports, station, cutoff - history.span, cutoff)
}

// ## Sets

// Publishes the oldest set that's due, if there is one, and returns its cutoff. The readings that
// it rejects are marked in the same change, so that no later set can take them as evidence. Its
// tests are recorded in that change too, and so exactly once.
pub fn State.publish_next(edit self, network: Network, schedule: Schedule, now: Moment) -> Moment? {
  // What's saved is the set that's made from each station's own reports and record. Each reading
  // that it rejects is marked, as biased only if it was, and each of its tests is recorded.
  claim if result is some(cutoff) {
    histories = (old self).histories_at(network, cutoff)
    biases = (old self).biases_at(network, cutoff, schedule.period)
    ScreenedSet { rows, tests } =
      sets.build(network, histories, biases, schedule.window_start(cutoff))
    @published.row(cutoff) is some(set)
      and set.csv == set_csv.write(rows)
      and (every row in rows { @is_marked(row) })
      and @has_only_biases_of(old self, rows)
      and @has_recorded(old self, network, tests, cutoff)
  }

  claim if result is some(cutoff) { @keeps_tests_of(old self, cutoff - schedule.period) }

  claim @last_published == if result is not none { result } else { old @last_published }

  cutoff = try schedule.next_to_publish(@latest_cutoff(schedule.latest_due(now)), now)
  biases = @biases_at(network, cutoff, schedule.period)
  made = sets.build(network, @histories_at(network, cutoff), biases, schedule.window_start(cutoff))
  @published.insert(cutoff, PublishedSet { csv: set_csv.write(made.rows) })
  @last_published = cutoff
  @mark_rejected(made.rows)
  @record_tests(network, made.tests, cutoff, schedule.period)
  cutoff
}

fn State.histories_at(self, network: Network, cutoff: Moment) -> List<History> {
  claim result.size == network.stations.size
  claim every i, station in network.stations { result[i] == @history_of(station.id, cutoff) }

  network.stations.map(station => @history_of(station.id, cutoff))
}

// The records are read one at a time, since together they may have millions of tests.
fn State.biases_at(self, network: Network, cutoff: Moment, period: Period) -> List<Biases> {
  claim result.size == network.stations.size
  claim every i, station in network.stations {
    result[i] == record.biases_in(@record_of(station.id, cutoff, period), cutoff, period)
  }

  network.stations.map(
    station => record.biases_in(@record_of(station.id, cutoff, period), cutoff, period)
  )
}

fn State.mark_rejected(edit self, rows: [Row]) {
  proved require every row in rows { row.is_biased == (row.entry.reason == "biased") }
  claim every row in rows { @is_marked(row) }
  claim @has_reports_of(old self)
  claim @has_only_biases_of(old self, rows)

  for row in rows {
    if row.entry.status is :rejected and row.time is some(time) {
      _ = @reports.update((row.station.id, time), report => {
        report.rejected.add(row.quantity)
        if row.is_biased { report.biased.add(row.quantity) }
      })
    }
  }
}

spec fn State.has_reports_of(self, before: State) -> Bool {
  every key: (StationId, Moment) {
    if before.reports.row(key) is some(stored) {
      @reports.row(key) is some(kept) and is_same_report(stored, kept)
    } else {
      @reports.row(key) is none
    }
  }
}

spec fn State.is_marked(self, row: Row) -> Bool {
  if row.entry.status is :rejected
      and row.time is some(time)
      and @reports.row((row.station.id, time)) is some(report) {
    report.rejected.has(row.quantity)
      and (row.entry.reason != "biased" or report.biased.has(row.quantity))
  } else {
    true
  }
}

// Whether each value that's newly marked as biased is one that these rows give that reason for.
spec fn State.has_only_biases_of(self, before: State, rows: [Row]) -> Bool {
  every key: (StationId, Moment) {
    every quantity: Quantity {
      if @reports.row(key) is some(kept)
          and kept.biased.has(quantity)
          and before.reports.row(key) is some(stored)
          and not stored.biased.has(quantity) {
        any row in rows {
          row.station.id == key.0
            and row.time == key.1
            and row.quantity == quantity
            and row.entry.reason == "biased"
        }
      }
    }
  }
}

// The latest cutoff that has a set, up to and including `limit`.
pub fn State.latest_cutoff(self, limit: Moment) -> Moment? {
  @published.all().through(limit).reversed().limit(1).keys().first()
}

pub fn State.set_at(self, cutoff: Moment) -> PublishedSet? { @published.get(cutoff) }

// ## Records

// Only a station's new tests clear out its old ones, so a clock that's been set far ahead, where
// nobody's reports are heard, doesn't empty the records.
fn State.record_tests(edit self, network: Network, tests: [Tests], cutoff: Moment, period: Period) {
  require tests.size == network.stations.size
  claim @has_recorded(old self, network, tests, cutoff)
  claim @keeps_tests_of(old self, cutoff - period)

  for i, station in network.stations {
    if tests[i] == (Tests {}) { continue }
    @tests.insert((station.id, cutoff), tests[i])
    _ = @tests.remove_range(
      :between((station.id, Moment.epoch()), (station.id, cutoff - period)),
      max_tests_cleared,
    )
  }
}

// Whether each station's tests have been added under this cutoff, and nothing else has.
spec fn State.has_recorded(
  self,
  before: State,
  network: Network,
  tests: [Tests],
  cutoff: Moment,
) -> Bool {
  tests.size == network.stations.size
    and (every i in 0..tests.size {
      tests[i] == (Tests {}) or @tests.row((network.stations[i].id, cutoff)) == tests[i]
    })
    and every key: (StationId, Moment) {
      if before.tests.row(key) is none and @tests.row(key) is some(added) {
        any i in 0..tests.size {
          key == (network.stations[i].id, cutoff) and added == tests[i]
        }
      }
    }
}

// Whether no test has changed, and only ones from before `start` have been dropped.
spec fn State.keeps_tests_of(self, before: State, start: Moment) -> Bool {
  every key: (StationId, Moment) {
    if before.tests.row(key) is some(stored) {
      @tests.row(key) == stored or (@tests.row(key) is none and key.1 < start)
    }
  }
}

// A station's tests from the set for `cutoff`, if it's been made, and from that set's period.
pub fn State.record_of(self, station: StationId, cutoff: Moment, period: Period) -> Record {
  claim are_rows_between(result, @tests, station, cutoff - period, cutoff)

  rows_between(@tests, station, cutoff - period, cutoff)
}

// ## Tables by station and time

// Returns a station's rows from `first` through `last`, with their times.
fn rows_between<V: Copy + Owned + Equal>(
  table: store.Table<(StationId, Moment), V>,
  station: StationId,
  first: Moment,
  last: Moment,
) -> List<(Moment, V)> {
  claim are_rows_between(result, table, station, first, last)

  rows = table.all().from((station, first)).through((station, last)).to_list()

  // Keys go by station and then by time, so the walk has just this station's, in order.
  prove every (key, row) in rows { table.row(key) == row }
  prove every (key, _) in rows { key.0 == station }
  prove every (key, _) in rows { first <= key.1 <= last }
  prove every time: Moment {
    if first <= time <= last and table.row((station, time)) is some(row) {
      rows.has(((station, time), row))
    }
  }

  prove every i in 1..rows.size { rows[i - 1].0 < rows[i].0 }
  prove every i in 1..rows.size { rows[i - 1].0.1 < rows[i].0.1 }
  rows.map(((key, row)) => (key.1, row))
}

// Whether these are all of the station's rows from `first` through `last`, oldest first.
spec fn are_rows_between<V: Copy + Owned + Equal>(
  rows: [(Moment, V)],
  table: store.Table<(StationId, Moment), V>,
  station: StationId,
  first: Moment,
  last: Moment,
) -> Bool {
  (every i in 1..rows.size { rows[i - 1].0 < rows[i].0 })
    and (every (time, row) in rows { first <= time <= last and table.row((station, time)) == row })
    and every time: Moment {
      if first <= time <= last and table.row((station, time)) is some(row) { rows.has((time, row)) }
    }
}
