// Lemmas for the claims in history.stet.
part of history

// The reports after a sensor's latest value add nothing to its samples.
proof fn samples_end_with(
  history: [(Moment, Observation)],
  last: Int,
  quantity: Quantity,
  height: Height,
  value: Value,
) {
  require 0 <= last < history.size, history[last].1.values.of(quantity) == value
  require every i in last + 1..history.size { history[i].1.values.of(quantity) is none }
  claim if meaningful_sample(history[last].0, history[last].1.values, quantity, height)
      is some(latest) {
    samples_in(own_past_and_repeats(history, quantity, value), quantity, height)
      == samples_in(own_past_and_repeats(history[..last], quantity, value), quantity, height)
        + [latest]
  }

  before = own_past_and_repeats(history[..last], quantity, value)
  after = own_past_and_repeats(history[last + 1..], quantity, value)
  prove history == history[..last] + [history[last]] + history[last + 1..]
  prove own_past_and_repeats(history, quantity, value) == before + [history[last]] + after
  prove every (_, report) in after { report.values.of(quantity) is none }
  prove samples_in(after, quantity, height).size == 0
}

// Leaving out the rejected reports leaves the same one last, after the same unrejected ones.
proof fn latest_is_kept(history: [(Moment, Observation)], last: Int, quantity: Quantity) {
  require 0 <= last < history.size
  require history[last].1.values.of(quantity) is not none,
    not history[last].1.rejected.has(quantity)
  require every i in last + 1..history.size { history[i].1.values.of(quantity) is none }

  spec kept = without_rejected(history, quantity)
  spec before = without_rejected(history[..last], quantity)
  claim before.size < kept.size
    and kept[..before.size] == before
    and kept[before.size] == history[last]
  claim kept.find_last_where(((_, report)) => report.values.of(quantity) is not none) == before.size
  claim without_rejected(before, quantity) == before

  prove history == history[..last] + [history[last]] + history[last + 1..]
}

// Accepting the biased values leaves the same report last, after the sensor's own past.
proof fn latest_is_own(history: [(Moment, Observation)], last: Int, quantity: Quantity) {
  require 0 <= last < history.size
  require history[last].1.values.of(quantity) is not none,
    not history[last].1.rejected.has(quantity)
  require every i in last + 1..history.size { history[i].1.values.of(quantity) is none }

  spec kept = as_if_accepted(history, quantity)
  spec before = as_if_accepted(history[..last], quantity)
  claim before.size < kept.size
    and kept[..before.size] == before
    and kept[before.size] == (history[last].0, Observation { values: history[last].1.values })
  claim kept.find_last_where(((_, report)) => report.values.of(quantity) is not none) == before.size

  prove history == history[..last] + [history[last]] + history[last + 1..]
}

// Once the biased values are accepted, the unrejected samples are those of the sensor's own past.
proof fn accepting_keeps_samples(
  reports: [(Moment, Observation)],
  quantity: Quantity,
  height: Height,
) {
  spec accepted = as_if_accepted(reports, quantity)
  claim every (_, report) in accepted { not report.biased.has(quantity) }
  claim samples_in(without_rejected(accepted, quantity), quantity, height)
    == samples_in(own_past(reports, quantity), quantity, height)
  claim if every (_, report) in reports { not report.biased.has(quantity) } {
    without_rejected(reports, quantity) == own_past(reports, quantity)
  }
}

proof fn is_sampled(
  reports: [(Moment, Observation)],
  at: Int,
  quantity: Quantity,
  height: Height,
  value: Value,
) {
  require 0 <= at < reports.size
  claim if meaningful_sample(reports[at].0, reports[at].1.values, quantity, height) is some(sample)
      and (not reports[at].1.rejected.has(quantity) or reports[at].1.biased.has(quantity)) {
    samples_in(own_past_and_repeats(reports, quantity, value), quantity, height).has(sample)
  }
}

// A run that's long enough began before the waver, which is no spike.
proof fn waver_breaks_run(quantity: Quantity, earlier: [Sample], latest: Sample) {
  require are_oldest_first(earlier)
  claim every i in 0..earlier.size {
    if is_waver(earlier[i], latest) { not has_stopped(quantity, earlier + [latest]) }
  }
}

// Every list of samples is made from the rounded values.
proof fn samples_are_alike(
  a: [(Moment, Observation)],
  b: [(Moment, Observation)],
  quantity: Quantity,
  height: Height,
  value: Value,
) {
  require round_alike(a, b)
  claim samples_in(own_past_and_repeats(a, quantity, value), quantity, height)
    == samples_in(own_past_and_repeats(b, quantity, value), quantity, height)
  claim samples_in(without_rejected(a, quantity), quantity, height)
    == samples_in(without_rejected(b, quantity), quantity, height)
  claim samples_in(own_past(a, quantity), quantity, height)
    == samples_in(own_past(b, quantity), quantity, height)

  if a.size > 0 {
    last = a.size - 1
    samples_are_alike(a[..last], b[..last], quantity, height, value)
    prove meaningful_sample(a[last].0, a[last].1.values, quantity, height)
      == meaningful_sample(b[last].0, b[last].1.values, quantity, height)
    samples_grow_by_last(a, quantity, height, value)
    samples_grow_by_last(b, quantity, height, value)
  }
}

proof fn samples_grow_by_last(
  reports: [(Moment, Observation)],
  quantity: Quantity,
  height: Height,
  value: Value,
) {
  require reports.size > 0

  spec before = reports[..reports.size - 1]
  spec last = reports[reports.size - 1]
  spec is_own_past = not last.1.rejected.has(quantity) or last.1.biased.has(quantity)
  spec added = samples_in([last], quantity, height)
  claim samples_in(own_past_and_repeats(reports, quantity, value), quantity, height)
    == samples_in(own_past_and_repeats(before, quantity, value), quantity, height)
      + if is_own_past or last.1.values.of(quantity) == value { added } else { [] }
  claim samples_in(without_rejected(reports, quantity), quantity, height)
    == samples_in(without_rejected(before, quantity), quantity, height)
      + if last.1.rejected.has(quantity) { [] } else { added }
  claim samples_in(own_past(reports, quantity), quantity, height)
    == samples_in(own_past(before, quantity), quantity, height)
      + if is_own_past { added } else { [] }
}
