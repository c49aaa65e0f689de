// When the cutoffs are, and which reports and earlier tests belong to each.

// After an outage, only this many of the latest cutoffs get their sets.
const max_catch_up = 48

// However far apart the cutoffs are, no reading in a set is older than this.
pub const max_window = 1h

pub const max_wait = 3h

pub type Interval = Duration
  where 1s <= it <= 24h and it.micros() % 1_000_000 == 0,
    "must be a whole number of seconds, from 1s to 24h"

pub type Wait = Duration where 0s <= it <= max_wait, "must be at most 3h"

pub const min_period = 10m
pub const default_period = 24h

pub type Period = Duration where min_period <= it <= 48h, "must be from 10m to 48h"

// There's a cutoff at each multiple of `interval` since 1970. Its set is frozen `wait` later, which
// gives the last reports time to arrive. It looks at the tests of the `period` before it.
pub data Schedule { interval: Interval, wait: Wait, period: Period = default_period }

// A cutoff's set takes readings from after this time, up to and including the cutoff.
pub fn Schedule.window_start(self, cutoff: Moment) -> Moment { cutoff - min(@interval, max_window) }

// The first cutoff at or after a time.
pub fn Schedule.cutoff_for(self, time: Moment) -> Moment { time.round_up(@interval) }

// The latest cutoff whose wait is over.
pub fn Schedule.latest_due(self, now: Moment) -> Moment { (now - @wait).round_down(@interval) }

// The oldest cutoff that may still get a set.
pub fn Schedule.earliest_due(self, now: Moment) -> Moment {
  @latest_due(now) - @interval * (max_catch_up - 1)
}

// Returns the cutoff to publish next, if any is due. `previous` is the latest that has a set, up to
// `latest_due`.
pub fn Schedule.next_to_publish(self, previous: Moment?, now: Moment) -> Moment? {
  claim if result is some(cutoff) and previous is some(published) { cutoff > published }
  claim if result is some(cutoff) { cutoff >= @earliest_due(now) }

  // Rounding isn't exact at the very start of a Moment's range, 18,000 years ago.
  claim if result is some(cutoff) and now >= Moment.epoch() { cutoff <= now - @wait }

  latest = @latest_due(now)
  published = previous else return latest
  if published >= latest { return none }
  max(published.round_down(@interval) + @interval, @earliest_due(now))
}
