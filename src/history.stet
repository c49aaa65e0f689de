// Checks a sensor's reading against its own past.
import ./quantity { Quantity, Tenths, Value }
import ./report { Values }
import ./stations { Height }

// How far back from a cutoff the checks look.
pub const span = 12h

// A sensor is stuck once it has given the same value this many times running, over this long.
const min_repeats = 4

table stuck_after(quantity: Quantity) -> Duration {
  :temperature             => 4h
  :pressure or :wind_speed => 6h
}

// A change is a jump if it's more than this, which grows with the time that it took.
data JumpLimit { base: Tenths, per_hour: Tenths }

table jump_limit(quantity: Quantity) -> JumpLimit {
  :temperature => JumpLimit { base: 3.0, per_hour: 6.0 }
  :pressure    => JumpLimit { base: 1.5, per_hour: 4.0 }
  :wind_speed  => JumpLimit { base: 8.0, per_hour: 6.0 }
}

// Over longer than this, no change is sudden.
const max_jump_time = 3h

// A station's reports from the `span` up to a cutoff, oldest first.
pub type History = List<(Moment, Values)>

pub data Sample { time: Moment, value: Value }

// What a sensor's own past says about its reading.
pub type Finding = steady | jump(from: Sample) | impossible | stuck(since: Moment)

// `track` is the sensor's earlier values, oldest first, without the impossible ones and the jumps.
pub data Reading { time: Moment, value: Value, finding: Finding, track: List<Sample> = [] }

// Returns the sensor's latest reading, if that's from after `window_start`.
pub fn latest_reading(
  history: History,
  quantity: Quantity,
  height: Height,
  window_start: Moment,
) -> Reading? {
  var samples = history.filter_map(((time, values)) => {
    values.of(quantity).map(value => Sample { time, value })
  })

  latest = try samples.pop()
  if latest.time <= window_start { return none }

  // An error code says nothing about the weather, and mustn't hide that a sensor is stuck.
  earlier = samples.filter(sample => quantity.is_possible(sample.value, height))
  track = without_jumps(quantity, earlier)
  finding: Finding = if not quantity.is_possible(latest.value, height) {
    :impossible
  } else if stuck_since(quantity, earlier, latest) is some(since) {
    :stuck(since)
  } else if track.last() is some(previous) and is_jump(quantity, previous, latest) {
    :jump(previous)
  } else {
    :steady
  }

  Reading { time: latest.time, value: latest.value, finding, track }
}

fn stuck_since(quantity: Quantity, earlier: [Sample], latest: Sample) -> Moment? {
  last_different = earlier.find_last_where(sample => sample.value != latest.value) else -1
  same = earlier[last_different + 1..]
  if same.size + 1 < min_repeats { return none }
  if latest.time - same[0].time >= stuck_after(quantity) { same[0].time } else { none }
}

// Measuring from the last value that wasn't itself a jump means that the return from a spike isn't
// one, and that a sensor can't make a jump good by repeating it.
fn without_jumps(quantity: Quantity, samples: [Sample]) -> List<Sample> {
  var track = List<Sample>()
  for sample in samples {
    if track.last() is some(previous) and is_jump(quantity, previous, sample) { continue }
    track.push(sample)
  }

  track
}

fn is_jump(quantity: Quantity, from: Sample, to: Sample) -> Bool {
  elapsed = to.time - from.time
  if elapsed > max_jump_time { return false }
  JumpLimit { base, per_hour } = jump_limit(quantity)
  (to.value - from.value).abs() > base + (per_hour * elapsed.seconds()).div(3_600, :down)
}
