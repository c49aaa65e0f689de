// The stored data, and the rules that every change to it has to follow.
import server/saved_state
import server/store
import ./report { Report, Values }
import ./stations { StationId }

// How long a report is kept.
const retention = 16h

// How far ahead of the server's clock a station's may be.
const max_clock_lead = 5m

pub type State { reports: store.Table<(StationId, Moment), Values> = store.Table() }

pub State is store.Tables

pub const database = saved_state.Database<State>.new()

pub State is saved_state.Stored {
  fn rules(_before: State, _after: State, edit _tx: saved_state.Tx) {}
}

pub type Receipt = saved | repeat
pub type Refusal = future | expired | conflict

// Saves a report, and forgets its station's expired ones. Only the first report that's measured in
// each minute is kept, which limits the room that one station can take.
pub fn State.receive(edit self, report: Report, now: Moment) -> Receipt fails Refusal {
  Report { station, time, values } = report
  if time > now + max_clock_lead { fail :future }
  if time < now - retention { fail :expired }
  if @reports.get((station, time)) == values { return :repeat }

  minute = time.round_down(1m)
  if @reports.all().from((station, minute)).before((station, minute + 1m)).count() > 0 {
    fail :conflict
  }

  @reports.insert((station, time), values)
  _ = @reports.remove_range(:between((station, Moment.epoch()), (station, now - retention)))
  :saved
}
