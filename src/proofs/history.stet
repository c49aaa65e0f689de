// Lemmas for the claims in history.stet.
part of history

// The reports after a sensor's latest value add nothing to its samples.
proof fn samples_end_with(
  history: [(Moment, Observation)],
  last: Int,
  quantity: Quantity,
  height: Height,
) {
  require 0 <= last < history.size
  require every i in last + 1..history.size { history[i].1.values.of(quantity) is none }
  claim if meaningful_sample(history[last].0, history[last].1.values, quantity, height)
      is some(latest) {
    samples_in(history, quantity, height)
      == samples_in(history[..last], quantity, height) + [latest]
  }

  prove history == history[..last] + [history[last]] + history[last + 1..]
  prove samples_in(history[last + 1..], quantity, height).size == 0
}
