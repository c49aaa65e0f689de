// What's claimed of `latest_reading` across two histories, and the terms in which history.stet's
// claims are written. Their limits are written out again, so that one slip can't change both.
part of history

// What the neighbors are told of a reading and its past is just as it would be if the reports whose
// values were rejected, as biased or not, had never been sent.
pub proof fn rejected_past_is_ignored(
  history: History,
  quantity: Quantity,
  height: Height,
  window_start: Moment,
) {
  claim if latest_reading(history, quantity, height, window_start) is some(reading)
      and latest_reading(without_rejected(history, quantity), quantity, height, window_start)
        is some(other) {
    other == Reading { ..reading, finding: other.finding }
  }

  if history.find_last_where(((_, report)) => report.values.of(quantity) is not none)
      is some(last) {
    if not history[last].1.rejected.has(quantity) { latest_is_kept(history, last, quantity) }
  }
}

// A reading jumps just as it would if the values that were withheld as biased had been accepted,
// and the other rejected ones had never been sent.
pub proof fn biased_past_counts(
  history: History,
  quantity: Quantity,
  height: Height,
  window_start: Moment,
) {
  claim if latest_reading(history, quantity, height, window_start) is some(reading)
      and latest_reading(as_if_accepted(history, quantity), quantity, height, window_start)
        is some(other) {
    other.finding == reading.finding
      or reading.finding is :faulty(:stuck(_))
      or other.finding is :faulty(:stuck(_))
  }

  if history.find_last_where(((_, report)) => report.values.of(quantity) is not none)
      is some(last) {
    if not history[last].1.rejected.has(quantity) {
      latest_is_own(history, last, quantity)
      accepting_keeps_samples(history[..last], quantity, height)
    }
  }
}

// A sensor that has wavered in the last four hours isn't called stuck, even if it was biased then.
pub proof fn wavering_is_never_stuck(
  history: History,
  quantity: Quantity,
  height: Height,
  window_start: Moment,
  at: Int,
) {
  require is_oldest_first(history), 0 <= at < history.size

  spec time = history[at].0
  spec report = history[at].1
  claim if latest_reading(history, quantity, height, window_start) is some(reading)
      and meaningful_sample(time, report.values, quantity, height) is some(sample)
      and (not report.rejected.has(quantity) or report.biased.has(quantity))
      and is_waver(sample, Sample { time: reading.time, value: reading.value }) {
    reading.finding is not :faulty(:stuck(_))
  }

  if latest_reading(history, quantity, height, window_start) is some(reading)
      and history.find_last_where(((_, other)) => other.values.of(quantity) is not none)
        is some(last) {
    if at < last {
      is_sampled(history[..last], at, quantity, height, reading.value)
    }

    waver_breaks_run(
      quantity,
      samples_for(:run_of(reading.value), history[..last], quantity, height),
      Sample { time: reading.time, value: reading.value },
    )
  }
}

// A reading, and all that's found of it, is the same as if its station had sent the rounded values.
pub proof fn hundredths_are_ignored(
  history: History,
  other: History,
  quantity: Quantity,
  height: Height,
  window_start: Moment,
) {
  require round_alike(history, other)

  claim if latest_reading(history, quantity, height, window_start) returns reading
      and latest_reading(other, quantity, height, window_start) returns same {
    reading == same
  }

  if history.find_last_where(((_, report)) => report.values.of(quantity) is not none)
      is some(last) {
    prove other.find_last_where(((_, report)) => report.values.of(quantity) is not none) == last
    prove history[..last].any(((_, report)) => report.biased.has(quantity))
      == other[..last].any(((_, report)) => report.biased.has(quantity))
    prove is_too_calm(quantity, history[last].1.values)
      == is_too_calm(quantity, other[last].1.values)
    if history[last].1.values.of(quantity) is some(value) {
      samples_are_alike(history[..last], other[..last], quantity, height, value)
    }
  }
}

// ## Terms

pub spec fn is_oldest_first(history: [(Moment, Observation)]) -> Bool {
  every i in 0..history.size {
    every j in 0..i { history[j].0 <= history[i].0 }
  }
}

pub spec fn is_in_range(quantity: Quantity, value: Value, height: Height) -> Bool {
  match quantity {
    :temperature => -60 <= value <= 45
    :pressure => 900 <= quantity.at_sea_level(value, height) <= 1_090
    :wind_speed => 0 <= value <= 75
    :wind_direction => 0 <= value <= 360
  }
}

// Whether two histories differ only in what rounding hides.
spec fn round_alike(a: [(Moment, Observation)], b: [(Moment, Observation)]) -> Bool {
  a.size == b.size and every i in 0..a.size {
    a[i].0 == b[i].0
      and a[i].1.rejected == b[i].1.rejected
      and a[i].1.biased == b[i].1.biased
      and every quantity: Quantity { a[i].1.values.of(quantity) == b[i].1.values.of(quantity) }
  }
}

spec fn without_rejected(
  history: [(Moment, Observation)],
  quantity: Quantity,
) -> List<(Moment, Observation)> {
  history.filter(((_, report)) => not report.rejected.has(quantity))
}

// The reports whose values were kept, or withheld only as biased.
spec fn own_past(
  history: [(Moment, Observation)],
  quantity: Quantity,
) -> List<(Moment, Observation)> {
  history.filter(((_, report)) => not report.rejected.has(quantity) or report.biased.has(quantity))
}

// A sensor's own past, and any rejected reports that repeat `value`.
spec fn own_past_and_repeats(
  history: [(Moment, Observation)],
  quantity: Quantity,
  value: Value,
) -> List<(Moment, Observation)> {
  history.filter(((_, report)) => {
    not report.rejected.has(quantity)
      or report.biased.has(quantity)
      or report.values.of(quantity) == value
  })
}

spec fn past_for(
  purpose: Purpose,
  history: [(Moment, Observation)],
  quantity: Quantity,
) -> List<(Moment, Observation)> {
  match purpose {
    :neighbors => without_rejected(history, quantity)
    :jumps => own_past(history, quantity)
    :run_of(value) => own_past_and_repeats(history, quantity, value)
  }
}

spec fn as_if_accepted(
  history: [(Moment, Observation)],
  quantity: Quantity,
) -> List<(Moment, Observation)> {
  own_past(history, quantity).map(((time, report)) => (time, Observation { values: report.values }))
}

spec fn was_sent(sample: Sample, history: [(Moment, Observation)], quantity: Quantity) -> Bool {
  any (time, report) in history {
    time == sample.time and report.values.of(quantity) == sample.value
  }
}

spec fn is_unrejected(
  sample: Sample,
  history: [(Moment, Observation)],
  quantity: Quantity,
) -> Bool {
  any (time, report) in history {
    time == sample.time
      and report.values.of(quantity) == sample.value
      and not report.rejected.has(quantity)
  }
}

spec fn is_own(sample: Sample, history: [(Moment, Observation)], quantity: Quantity) -> Bool {
  any (time, report) in history {
    time == sample.time
      and report.values.of(quantity) == sample.value
      and (not report.rejected.has(quantity) or report.biased.has(quantity))
  }
}

spec fn is_in_calm(quantity: Quantity, values: Values) -> Bool {
  quantity is :wind_direction and values.of(:wind_speed) is some(speed) and 0 <= speed < 2
}

spec fn samples_in(
  reports: [(Moment, Observation)],
  quantity: Quantity,
  height: Height,
) -> [Sample] {
  reports.filter_map(((time, report)) => meaningful_sample(time, report.values, quantity, height))
}

// A rejected value can show that a sensor is still stuck, but only a biased one that it has moved.
pub spec fn is_stuck_at(
  value: Value,
  history: [(Moment, Observation)],
  quantity: Quantity,
  height: Height,
) -> Bool {
  has_stopped(
    quantity,
    samples_in(own_past_and_repeats(history, quantity, value), quantity, height),
  )
}

// Whether the samples end with four or more equal values and nothing but spikes between them, over
// four hours for a thermometer and six for any other sensor.
spec fn has_stopped(quantity: Quantity, samples: [Sample]) -> Bool {
  latest = samples.last() else return false
  any first in 0..samples.size {
    samples[first].value == latest.value
      and every i in first..samples.size { not breaks_run(i, latest.value, samples, quantity) }
      and samples[first..].count(sample => sample.value == latest.value) >= 4
      and latest.time - samples[first].time >= if quantity is :temperature { 4h } else { 6h }
  }
}

spec fn breaks_run(at: Int, value: Value, samples: [Sample], quantity: Quantity) -> Bool {
  sample = samples.get(at) else return false
  sample.value != value and not is_spike(sample, value, samples[..at], quantity)
}

// Whether a sample is a jump from the last time before it that the sensor gave `value`.
spec fn is_spike(sample: Sample, value: Value, before: [Sample], quantity: Quantity) -> Bool {
  from = before.last_where(other => other.value == value) else return false
  elapsed = sample.time - from.time
  tenths = (sample.value.units - value.units).abs()
  elapsed <= 3h and match quantity {
    :temperature => (tenths - 30) * 3_600 > 60 * elapsed.seconds()
    :pressure => (tenths - 15) * 3_600 > 40 * elapsed.seconds()
    :wind_speed => (tenths - 80) * 3_600 > 60 * elapsed.seconds()
    :wind_direction => false
  }
}

// Whether a sample is recent, and differs from the latest by too little for any sensor's spike.
spec fn is_waver(sample: Sample, latest: Sample) -> Bool {
  latest.time - sample.time < 4h and 0 < (sample.value.units - latest.value.units).abs() <= 15
}

spec fn are_oldest_first(samples: [Sample]) -> Bool {
  every i in 0..samples.size {
    every j in 0..i { samples[j].time <= samples[i].time }
  }
}
