// Days of 24 samples, with the default noise and with none.
pub const hourly = Recipe { seed: 1, interval: 3600, weather: 4, wander: 0.5, jitter: 0.3 }
pub const calm_hourly = Recipe { ..hourly, weather: 0, wander: 0, jitter: 0 }

// The faults are written as they are on the command line.
pub fn bench_with(recipe: Recipe, trace_count: TraceCount, requests: [Str]) -> Bench {
  Bench(recipe, trace_count, requests.map(text => Request.read(text) else panic("not a fault")))
}

test "faults that are out of order, repeated or of no size are all kept as given" {
  expect bench_with(hourly, 2, ["ramp:2@20", "step:0@3+1", "ramp:2@20"]).faults == [
    Fault { shape: :ramp, size: 2, onset: 20, end: 24 },
    Fault { shape: :step, size: 0, onset: 3, end: 4 },
    Fault { shape: :ramp, size: 2, onset: 20, end: 24 },
  ]
}

test "one fault that doesn't fit is refused by name, even among others that do" {
  expect bench_with(hourly, 2, ["step:1@0", "spike:1@20+5", "step:1@23"]) fails FaultOutsideDay {
    request: Request { shape: :spike, size: 1, onset: 20, length: 5 },
    last_sample: 23,
  }
}
