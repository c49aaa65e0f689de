// Checks a sensor's reading against its own past.
part specs/history, proofs/history

import ./observation { Observation }
import ./quantity { Quantity, Tenths, Value }
import ./report { Values }
import ./stations { Height }

// How far back from a cutoff the checks look.
pub const span = 12h

// A sensor is stuck once it has given the same value this many times running, over this long.
const min_repeats = 4

table stuck_after(quantity: Quantity) -> Duration {
  :temperature                                => 4h
  :pressure or :wind_speed or :wind_direction => 6h
}

// A change is a jump if it's more than this, which grows with the time that it took.
data JumpLimit { base: Tenths, per_hour: Tenths }

table jump_limit(quantity: Quantity) -> JumpLimit? {
  :temperature    => JumpLimit { base: 3.0, per_hour: 6.0 }
  :pressure       => JumpLimit { base: 1.5, per_hour: 4.0 }
  :wind_speed     => JumpLimit { base: 8.0, per_hour: 6.0 }
  :wind_direction => none  // A squall can turn the wind right around.
}

// Over longer than this, no change is sudden.
const max_jump_time = 3h

// In less wind than this, a vane just points wherever it last stopped.
const min_speed_for_direction: Tenths = 2.0

// A station's reports from the `span` up to a cutoff, oldest first.
pub type History = List<(Moment, Observation)>

pub data Sample { time: Moment, value: Value }

// What's wrong with a reading, whatever its neighbors say.
pub type Fault = impossible | stuck(since: Moment) | calm

// What a sensor's own past says about its reading.
pub type Finding = steady | jump(from: Sample) | faulty(Fault)

// `track` is the sensor's earlier values, oldest first, without the meaningless ones, the rejected
// ones and the jumps. It's all that the neighbors are told of the sensor's past. A jump may be from
// a value that isn't on it, since the sensor's own past includes those withheld as biased.
pub data Reading { time: Moment, value: Value, finding: Finding, track: List<Sample> = [] }

// Returns the sensor's latest reading, if that's from after `window_start` and no set has rejected
// it yet. One may have, if the interval has since been made longer or the clock set back.
pub fn latest_reading(
  history: History,
  quantity: Quantity,
  height: Height,
  window_start: Moment,
) -> Reading? {
  // It's the sensor's latest value, and is left out only if it's too old or already rejected.
  claim if history.last_where(((_, report)) => report.values.of(quantity) is not none)
      is some((time, report)) {
    if time > window_start and not report.rejected.has(quantity) {
      result is some(reading)
        and reading.time == time
        and reading.value == report.values.of(quantity)
        and (reading.finding is :faulty(:calm))
          == (is_in_range(quantity, reading.value, height) and is_in_calm(quantity, report.values))
    } else {
      result is none
    }
  } else {
    result is none
  }

  claim if result is some(reading) {
    (reading.finding is :faulty(:impossible)) == not is_in_range(quantity, reading.value, height)
  }

  // Any other reading is found stuck exactly when its sensor has stopped moving.
  claim if is_oldest_first(history)
      and result is some(reading)
      and reading.finding is not :faulty(:impossible | :calm) {
    (reading.finding is :faulty(:stuck(_))) == is_stuck_at(reading.value, history, quantity, height)
  }

  // It's never called stuck at a value that it hasn't given before.
  claim if result is some(reading) and reading.finding is :faulty(:stuck(_)) {
    any (time, report) in history {
      time < reading.time and report.values.of(quantity) == reading.value
    }
  }

  // What the neighbors are told of its past was really reported, and never rejected.
  claim if result is some(reading) {
    every sample in reading.track { is_unrejected(sample, history, quantity) }
  }

  // So was the start of its jump, unless that was withheld as biased.
  claim if result is some(reading) and reading.finding is :jump(from) {
    is_own(from, history, quantity)
      and (reading.track.has(from) or any (_, report) in history { report.biased.has(quantity) })
  }

  last = try history.find_last_where(((_, report)) => report.values.of(quantity) is not none)
  (time, Observation { values, rejected, biased: _ }) = history[last]
  if time <= window_start or rejected.has(quantity) { return none }
  latest = Sample { time, value: try values.of(quantity) }

  before = history[..last]
  earlier = samples_for(:run_of(latest.value), before, quantity, height)
  proof samples_end_with(history, last, quantity, height, latest.value)

  // The rejected values have to go before the jumps do, or the good values after one would be taken
  // for jumps from it. So a sensor that has been biased needs a second track, for its own jumps.
  track = without_jumps(quantity, samples_for(:neighbors, before, quantity, height))
  own_track = if before.any(((_, report)) => report.biased.has(quantity)) {
    without_jumps(quantity, samples_for(:jumps, before, quantity, height))
  } else {
    copy track
  }

  finding: Finding = if not quantity.is_possible(latest.value, height) {
    :faulty(:impossible)
  } else if is_too_calm(quantity, values) {
    :faulty(:calm)
  } else if stuck_since(quantity, earlier, latest) is some(since) {
    :faulty(:stuck(since))
  } else if start_of_jump(quantity, own_track, latest) is some(from) {
    :jump(from)
  } else {
    :steady
  }

  Reading { time: latest.time, value: latest.value, finding, track }
}

// ## A sensor's past

// What a sensor's earlier values are wanted for. That decides which of the rejected ones count.
type Purpose = neighbors | jumps | run_of(Value)

fn Purpose.counts(self, report: Observation, quantity: Quantity) -> Bool {
  if not report.rejected.has(quantity) { return true }
  match self {
    // A rejected value is never evidence about another sensor.
    :neighbors => false
    // A biased sensor still follows the weather, so its withheld values say how it has moved.
    :jumps => report.biased.has(quantity)
    // A run's rejected repeats count too, or withholding a stuck sensor would in time set it free.
    // Other faulty values don't, or one would free it at once.
    :run_of(value) => report.biased.has(quantity) or report.values.of(quantity) == value
  }
}

fn samples_for(
  purpose: Purpose,
  reports: [(Moment, Observation)],
  quantity: Quantity,
  height: Height,
) -> List<Sample> {
  claim result == samples_in(past_for(purpose, reports, quantity), quantity, height)
  claim if is_oldest_first(reports) { are_oldest_first(result) }
  claim every sample in result {
    match purpose {
      :neighbors => is_unrejected(sample, reports, quantity)
      :jumps => is_own(sample, reports, quantity)
      :run_of(_) => was_sent(sample, reports, quantity)
    }
  }

  var samples = List<Sample>()
  for at, (time, report) in reports {
    invariant samples == samples_in(past_for(purpose, reports[..at], quantity), quantity, height)
    invariant if is_oldest_first(reports) {
      are_oldest_first(samples) and every sample in samples {
        any j in 0..at { sample.time == reports[j].0 }
      }
    }

    if not purpose.counts(report, quantity) { continue }
    sample = meaningful_sample(time, report.values, quantity, height) else continue
    samples.push(sample)
  }

  samples
}

// An error code says nothing about the weather, and mustn't hide that a sensor is stuck. Nor is a
// vane stuck just because it rests in a calm.
fn meaningful_sample(time: Moment, values: Values, quantity: Quantity, height: Height) -> Sample? {
  claim if values.of(quantity) is some(value)
      and is_in_range(quantity, value, height)
      and not is_in_calm(quantity, values) {
    result == Sample { time, value }
  } else {
    result is none
  }

  value = try values.of(quantity)
  if not quantity.is_possible(value, height) or is_too_calm(quantity, values) { return none }
  Sample { time, value }
}

// ## The checks

fn is_too_calm(quantity: Quantity, values: Values) -> Bool {
  quantity is :wind_direction
    and values.of(:wind_speed) is some(speed)
    and 0 <= speed < min_speed_for_direction
}

// Equal values with nothing but spikes between them.
data Run { since: Moment, last: Sample, size: Size }

// A spike is a jump from the run's last value, and neither breaks the run nor adds to it. The track
// can't say what's a spike, since it lacks the stuck values that the sets rejected.
fn stuck_since(quantity: Quantity, earlier: [Sample], latest: Sample) -> Moment? {
  claim if are_oldest_first(earlier) {
    (result is not none) == has_stopped(quantity, earlier + [latest])
  }

  claim if result is some(since) {
    since < latest.time and earlier.has(Sample { time: since, value: latest.value })
  }

  var run: Run? = none
  spec var first = 0
  for at, sample in earlier {
    invariant 0 <= first <= at
    invariant if run is some(so_far) {
      first < at
        and earlier[first] == Sample { time: so_far.since, value: latest.value }
        and earlier[..at].last_where(other => other.value == latest.value) == so_far.last
        and so_far.size == earlier[first..at].count(other => other.value == latest.value)
    } else {
      first == at
    }

    invariant if are_oldest_first(earlier) {
      every i in first..at { not breaks_run(i, latest.value, earlier, quantity) }
        and every j in 0..first {
          earlier[j].value != latest.value
            or any i in j..first { breaks_run(i, latest.value, earlier, quantity) }
        }
    }

    if sample.value == latest.value {
      run = Run { since: run?.since else sample.time, last: sample, size: (run?.size else 0) + 1 }
    } else if run is some(so_far) and jump_excess(quantity, so_far.last, sample) is none {
      run = none
    }

    spec first = if run is none { at + 1 } else { first }
  }

  Run { since, size, .. } = try run
  if size + 1 >= min_repeats and latest.time - since >= stuck_after(quantity) {
    since
  } else {
    none
  }
}

// Measuring from the last value that wasn't itself a jump means that the return from a spike isn't
// one, and that a sensor can't make a jump good by repeating it.
fn without_jumps(quantity: Quantity, samples: [Sample]) -> List<Sample> {
  claim every sample in result { samples.has(sample) }

  limit = jump_limit(quantity) else return copy samples

  // Trying the whole track for each sample would be slow, and its landmarks give the same answer. A
  // value stops being one once a later value is within mere drift of it, since any jump from the
  // first is then a jump from the second too.
  var track = List<Sample>(), landmarks = List<Sample>()
  for sample in samples {
    if landmarks.any(from => jump_excess(quantity, from, sample) is not none) { continue }
    track.push(sample)
    landmarks.retain(from => limit.beyond_drift(from, sample) > 0)
    landmarks.push(sample)
  }

  track
}

// The whole track is tried, since at a station that reports often, a jump is a run of small steps.
fn start_of_jump(quantity: Quantity, track: [Sample], latest: Sample) -> Sample? {
  jumps = track.filter_map(sample => (try jump_excess(quantity, sample, latest), sample))
  jumps.max_by(((excess, _)) => excess).map(((_, sample)) => sample)
}

// Returns how far a change goes past its limit, or none if it isn't a jump.
fn jump_excess(quantity: Quantity, from: Sample, to: Sample) -> Tenths? {
  if to.time - from.time > max_jump_time { return none }
  limit = try jump_limit(quantity)
  excess = limit.beyond_drift(from, to) - limit.base
  if excess > 0 { excess } else { none }
}

// How much of a change is more than the time that it took can account for.
fn JumpLimit.beyond_drift(self, from: Sample, to: Sample) -> Tenths {
  drift = (@per_hour * (to.time - from.time).seconds()).div(3_600, :down)
  (to.value - from.value).abs() - drift
}
