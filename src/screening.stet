// Gives each reading of one quantity its verdict.
import ./history { Reading }

pub type Reason = impossible | stuck(since: Moment)
pub type Verdict = missing | unchecked | rejected(Reason)

// `readings` and the result have an item for each station.
pub fn screen(readings: [Reading?]) -> List<Verdict> {
  readings.map(reading => verdict_on(reading))
}

fn verdict_on(reading: Reading?) -> Verdict {
  finding = reading?.finding else return :missing
  match finding {
    :impossible => :rejected(:impossible)
    :stuck(since) => :rejected(:stuck(since))
    :steady => :unchecked
  }
}
