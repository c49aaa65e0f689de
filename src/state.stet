// The stored data, and the rules that every change to it has to follow.
import server/saved_state
import server/store
import ./history { History }
import ./observation { Observation }
import ./report { Report }
import ./schedule { Schedule }
import ./set_csv
import ./sets
import ./stations { Network, StationId }

// A report is kept for as long as a set that isn't frozen yet may need it, and an hour to spare.
const retention = history.span + schedule.max_wait + 1h

// How far ahead of the server's clock a station's may be.
const max_clock_lead = 5m

// A set is saved as the very text that modelers fetch, so that it stays the same even if the list
// of stations or this program changes.
pub data PublishedSet { csv: Text }

pub type State {
  reports: store.Table<(StationId, Moment), Observation> = store.Table(),
  published: store.Table<Moment, PublishedSet, store.OnDisk> = store.Table(),
}

pub State is store.Tables

pub const database = saved_state.Database<State>.new()

pub State is saved_state.Stored {
  fn rules(before: State, after: State, edit tx: saved_state.Tx) {
    sets_are_frozen = after.published.all_old_rows(before.published, _ => false)
    kept_sets_are_frozen =
      tx.keeps_rule("a published set is never changed or removed", sets_are_frozen)
    proved require kept_sets_are_frozen
  }
}

// ## Reports

// A late report missed its set, but is still part of its station's past.
pub type Receipt = saved | late | repeat
pub type Refusal = future | expired | conflict

// Saves a report, and forgets its station's expired ones. Only the first report that's measured in
// each minute is kept, which limits the room that one station can take.
pub fn State.receive(edit self, report: Report, schedule: Schedule, now: Moment) -> Receipt
    fails Refusal {
  Report { station, time, values } = report
  if time > now + max_clock_lead { fail :future }
  if time < now - retention { fail :expired }
  if @reports.get((station, time))?.values == values { return :repeat }

  minute = time.round_down(1m)
  if @reports.all().from((station, minute)).before((station, minute + 1m)).count() > 0 {
    fail :conflict
  }

  @reports.insert((station, time), Observation { values })
  _ = @reports.remove_range(:between((station, Moment.epoch()), (station, now - retention)))

  // A cutoff from before the first start, or deep in an outage, has passed without getting a set.
  cutoff = schedule.cutoff_for(time)
  if cutoff < schedule.latest_due(now) or @published.has(cutoff) { :late } else { :saved }
}

fn State.history_of(self, station: StationId, cutoff: Moment) -> History {
  @reports.all()
    .from((station, cutoff - history.span))
    .through((station, cutoff))
    .map(row => (row.key().1, row.value()))
}

// ## Sets

// Publishes the oldest set that's due, if there is one, and returns its cutoff. The readings that
// it rejects are marked in the same change, so that no later set can take them as evidence.
pub fn State.publish_next(edit self, network: Network, schedule: Schedule, now: Moment) -> Moment? {
  cutoff = try schedule.next_to_publish(@latest_cutoff(schedule.latest_due(now)), now)
  histories = network.stations.map(station => @history_of(station.id, cutoff))
  rows = sets.build(network, histories, schedule.window_start(cutoff))
  @published.insert(cutoff, PublishedSet { csv: set_csv.write(rows) })
  for row in rows {
    if row.entry.status is :rejected and row.time is some(time) {
      _ = @reports.update((row.station.id, time), report => report.rejected.add(row.quantity))
    }
  }

  cutoff
}

// The latest cutoff that has a set, up to and including `limit`.
pub fn State.latest_cutoff(self, limit: Moment) -> Moment? {
  @published.all().through(limit).reversed().limit(1).keys().first()
}

pub fn State.set_at(self, cutoff: Moment) -> PublishedSet? { @published.get(cutoff) }
