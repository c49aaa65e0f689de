// Checks a sensor's reading against its own past.
import ./quantity { Quantity, Value }
import ./report { Values }

// How far back from a cutoff the checks look.
pub const span = 12h

// A station's reports from the `span` up to a cutoff, oldest first.
pub type History = List<(Moment, Values)>

pub data Sample { time: Moment, value: Value }

// Returns the sensor's latest reading, if that's from after `window_start`.
pub fn latest_reading(history: History, quantity: Quantity, window_start: Moment) -> Sample? {
  samples =
    history.filter_map(((time, values)) => values.of(quantity).map(value => Sample { time, value }))
  latest = try samples.last()
  if latest.time > window_start { latest } else { none }
}
