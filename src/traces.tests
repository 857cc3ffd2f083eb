const calm = Recipe { seed: 1, interval: 60, weather: 0, wander: 0, jitter: 0 }
const noisy = Recipe { seed: 1, interval: 600, weather: 4, wander: 0.5, jitter: 0.3 }

// How far each reading is from that of a day with no noise.
fn errors(recipe: Recipe) -> List<Reading> {
  ideal = synthesize(calm, 1)
  samples = synthesize(recipe, 1)
  List.filled_by(samples.size, at => samples[at].reading - ideal[at].reading)
}

fn largest(values: [F64]) -> F64 { values.map(value => value.abs()).max() else 0.0 }

fn largest_step(values: [F64]) -> F64 {
  largest(List.filled_by(values.size - 1, at => values[at + 1] - values[at]))
}

fn root_mean_square(values: [F64]) -> F64 {
  (values.sum(value => value * value) / F64(values.size)).sqrt()
}

test "the same seed and settings give identical traces" (seed: u64, number: u16) {
  recipe = Recipe { ..noisy, seed }
  expect synthesize(recipe, number) == synthesize(recipe, number)
}

test "neighboring seeds and trace numbers give different days" {
  expect synthesize(noisy, 1) != synthesize(noisy, 2)
  expect synthesize(noisy, 1) != synthesize(Recipe { ..noisy, seed: 2 }, 1)
  expect synthesize(noisy, 2) != synthesize(Recipe { ..noisy, seed: 2 }, 1)
}

// Its first trace is the fourth of seed 1.
const three_days_on: u64 = 7681369315911520509

type FewDays = Int where 1 <= it <= 6

test "two runs share a day exactly when they have a trace in common" (
  count: FewDays,
  other_count: FewDays,
) {
  (seed, other) = (each(u64(1), 2, three_days_on), each(u64(1), 2, three_days_on))
  recipe = Recipe { ..noisy, interval: 21600 }
  ours = List.filled_by(count, index => synthesize(Recipe { ..recipe, seed }, index + 1))
  theirs =
    List.filled_by(other_count, index => synthesize(Recipe { ..recipe, seed: other }, index + 1))
  expect share_a_day(seed, count, other, other_count) == ours.any(day => theirs.has(day))
}

test "different seeds share a day once one's traces reach the other's" {
  expect not share_a_day(1, 3, three_days_on, 100) and not share_a_day(three_days_on, 100, 1, 3)
  expect share_a_day(1, 4, three_days_on, 1) and share_a_day(three_days_on, 1, 1, 4)
}

test "every bit of the seed counts" {
  flipped = noisy.seed ^ (u64(1) << each(0..64))
  expect synthesize(noisy, 1) != synthesize(Recipe { ..noisy, seed: flipped }, 1)
}

test "the expected oil follows the load and ambient readings, and not the oil's" (seed: u64) {
  day = synthesize(Recipe { ..noisy, seed }, 1)
  for at in 1..day.size {
    reading = day[at].reading
    expect day[at].expected_oil
      == thermal.oil_after(600.0, day[at - 1].expected_oil, reading.load, reading.ambient)
  }
}

fn residual_of(oil: F64, expected_oil: F64) -> Degrees {
  Sample { reading: Reading { load: 0.5, ambient: 20.0, oil }, expected_oil }.residual()
}

test "a residual is rounded to the nearest thousandth, and a half to the even one" {
  expect residual_of(50.0006, expected_oil: 48.0) == 2.001
  expect residual_of(48.0, expected_oil: 50.0004) == -2
  expect residual_of(50.0625, expected_oil: 50.0) == 0.062
  expect residual_of(50.0, expected_oil: 50.1875) == -0.188
}

test "with no noise, the oil is just as expected" {
  expect synthesize(calm, 1).all(sample => sample.residual() == 0)
}

test "the load peaks in the evening, the oil follows it, and the day ends as it began" {
  day = synthesize(calm, 1)
  busiest = day.find_max_by(sample => sample.reading.load) else panic("a day has samples")
  hottest = day.find_max_by(sample => sample.reading.oil) else panic("a day has samples")
  expect 18 * 60 <= busiest < hottest < 23 * 60
  expect day[0].reading.oil.is_near(day[1439].reading.oil, 0.1)
}

test "the weather is smooth, keeps to its size, and reaches the residual" {
  recipe = Recipe { ..calm, weather: 4, seed: u64(each(1..6)) }
  drift = errors(recipe).map(error => error.ambient)
  expect 0.5 < largest(drift) <= 4.0
  expect largest_step(drift) < 0.1
  expect synthesize(recipe, 1).any(sample => sample.residual() != 0)
}

test "each sensor has its own wander, which is smooth and keeps to its size" {
  wander = errors(Recipe { ..calm, wander: 2, seed: u64(each(1..6)) })
  oil = wander.map(error => error.oil)
  ambient = wander.map(error => error.ambient)
  load_percent = wander.map(error => 100.0 * error.load)
  for sensor in [oil, ambient, load_percent] {
    expect 0.5 < largest(sensor) <= 2.0
    expect largest_step(sensor) < 0.1
  }

  expect largest(wander.map(error => error.oil - error.ambient)) > 0.1
  expect largest(wander.map(error => error.oil - 100.0 * error.load)) > 0.1
  expect largest(wander.map(error => error.ambient - 100.0 * error.load)) > 0.1
}

test "jitter has the standard deviation that was asked for" {
  jitter = errors(Recipe { ..calm, jitter: 2 })
  expect root_mean_square(jitter.map(error => error.oil)).is_near(2.0, 0.1)
  expect root_mean_square(jitter.map(error => error.ambient)).is_near(2.0, 0.1)
  expect root_mean_square(jitter.map(error => error.load)).is_near(0.02, 0.001)
}

test "the loudest noise still gives residuals" {
  interval: Interval = each(60, 86_400)
  recipe = Recipe { seed: 1, interval, weather: 1_000_000, wander: 1_000_000, jitter: 1_000_000 }
  expect synthesize(recipe, 1).all(sample => sample.residual().abs() < 100_000_000_000)
}

test "faults add to the oil readings alone, and to each other where they overlap" {
  before = synthesize(noisy, 1)
  var after = copy before
  inject(edit after, [
    Fault { shape: :step, size: 2, onset: 1, end: 4 },
    Fault { shape: :ramp, size: 1, onset: 3, end: 5 },
  ])

  added: List<Degrees> = [0, 2, 2, 2.5, 1]
  for at, sample in after {
    expect sample.residual() - before[at].residual() == (added.get(at) else 0)
    expect sample.reading.load == before[at].reading.load
    expect sample.reading.ambient == before[at].reading.ambient
    expect sample.expected_oil == before[at].expected_oil
  }
}
