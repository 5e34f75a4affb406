const three_samples = Logger { sample_every_s: 0.5, samples_per_value: 3, log_every_s: 10 }

test "a value is the mean of its samples, to the nearest micrometre" {
  expect three_samples.average([:valid(10), :valid(20), :valid(60)]) == :valid(30)
  expect three_samples.average([:valid(0), :valid(0), :valid(1)]) == :valid(0)
  expect three_samples.average([:valid(0), :valid(1), :valid(1)]) == :valid(1)
}

test "one dry sample spoils the value, wherever it falls" {
  var window: List<Reading> = [:valid(10), :valid(20), :valid(60)]
  window[each(0..3)] = :invalid
  expect three_samples.average(window) == :invalid
}

test "a value is never outside its samples" (a: Micrometres, b: Micrometres, c: Micrometres) {
  value = three_samples.average([:valid(a), :valid(b), :valid(c)])
  expect value is :valid(mean) and min(a, min(b, c)) <= mean <= max(a, max(b, c))
}

test "a sample is invalid while the inlet is above water" {
  expect sample(1.2345678, true) == :valid(1_234_568)
  expect sample(1.2345678, false) == :invalid
}

test "the logger's times" {
  expect three_samples.sample_time(3, 1) == 30.5
  expect three_samples.values_in(39) == 3
  expect three_samples.value_time(0) == 0.5 and three_samples.value_time(2) == 20.5
}

test "a sliding window gives each window's own value" (samples: List<Reading>) {
  windows = List.filled_by(
    max(samples.size - 2, 0),
    first => three_samples.average(samples[first..first + 3]),
  )
  expect three_samples.sliding_averages(samples) == windows
}
