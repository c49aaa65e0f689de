// Checks a sensor's reading against its own past.
import ./quantity { Quantity, Value }
import ./report { Values }
import ./stations { Height }

// How far back from a cutoff the checks look.
pub const span = 12h

// A sensor is stuck once it has given the same value this many times running, over this long.
const min_repeats = 4

table stuck_after(quantity: Quantity) -> Duration {
  :temperature             => 4h
  :pressure or :wind_speed => 6h
}

// A station's reports from the `span` up to a cutoff, oldest first.
pub type History = List<(Moment, Values)>

pub data Sample { time: Moment, value: Value }

// What a sensor's own past says about its reading.
pub type Finding = steady | impossible | stuck(since: Moment)

pub data Reading { time: Moment, value: Value, finding: Finding }

// Returns the sensor's latest reading, if that's from after `window_start`.
pub fn latest_reading(
  history: History,
  quantity: Quantity,
  height: Height,
  window_start: Moment,
) -> Reading? {
  var samples = history.filter_map(((time, values)) => {
    values.of(quantity).map(value => Sample { time, value })
  })

  latest = try samples.pop()
  if latest.time <= window_start { return none }

  // An error code says nothing about the weather, and mustn't hide that a sensor is stuck.
  earlier = samples.filter(sample => quantity.is_possible(sample.value, height))
  finding: Finding = if not quantity.is_possible(latest.value, height) {
    :impossible
  } else if stuck_since(quantity, earlier, latest) is some(since) {
    :stuck(since)
  } else {
    :steady
  }

  Reading { time: latest.time, value: latest.value, finding }
}

fn stuck_since(quantity: Quantity, earlier: [Sample], latest: Sample) -> Moment? {
  last_different = earlier.find_last_where(sample => sample.value != latest.value) else -1
  same = earlier[last_different + 1..]
  if same.size + 1 < min_repeats { return none }
  if latest.time - same[0].time >= stuck_after(quantity) { same[0].time } else { none }
}
