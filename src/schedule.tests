import ./fixtures { noon }

const hourly = Schedule { interval: 1h, wait: 10m }

test "a cutoff is due once its wait is over" {
  expect hourly.next_to_publish(noon - 1h, noon + 10m - 1us) is none
  expect hourly.next_to_publish(noon - 1h, noon + 10m) == noon
  expect hourly.next_to_publish(noon, noon + 10m) is none
}

test "a new server begins with the latest cutoff that's due" {
  expect hourly.next_to_publish(none, noon + 5m) == noon - 1h
}

test "missed cutoffs are published in order, but only the latest 48" {
  expect hourly.next_to_publish(noon - 3h, noon + 10m) == noon - 2h
  expect hourly.next_to_publish(noon - 1000h, noon + 10m) == noon - 47h
}

test "after the interval is changed, the cutoffs follow the new one" {
  expect hourly.next_to_publish(noon - 100m, noon + 10m) == noon - 1h
}

test "a window lasts from one cutoff to the next, but at most an hour" {
  expect Schedule { interval: 10m, wait: 0s }.window_start(noon) == noon - 10m
  expect Schedule { interval: 6h, wait: 0s }.window_start(noon) == noon - 1h
  expect hourly.cutoff_for(noon) == noon and hourly.cutoff_for(noon + 1s) == noon + 1h
}
