// Synthesizes a day of sensor readings from a load cycle, the weather and the sensors' errors.
import math { tau }
import random
import extra/perlin
import ./degrees { Degrees, NoiseLevel }
import ./faults { Fault }
import ./thermal { Reading }

const seconds_per_hour = 3600
const seconds_per_day = 86_400

// The seconds from one sample to the next.
pub type Interval = Int
  where 1 <= it <= seconds_per_day and seconds_per_day % it == 0,
    "has to be a number of seconds that divides a day evenly"

// All that a trace depends on, apart from its number.
pub data Recipe {
  seed: u64,
  interval: Interval,
  weather: NoiseLevel,  // the furthest that the air strays from its daily cycle
  wander: NoiseLevel,   // the furthest that a thermometer slowly strays
  jitter: NoiseLevel,   // the standard deviation of a thermometer's error from sample to sample
}

pub fn Recipe.sample_count(self) -> Size {
  // The samples cover exactly one day.
  claim result * @interval == 24 * 60 * 60

  seconds_per_day / @interval
}

// `expected_oil` is what the thermal model makes of the load and ambient readings so far. It never
// looks at the oil readings, so it can't follow a fault and hide it.
pub data Sample { reading: Reading, expected_oil: F64 }

// How much hotter the oil reads than expected. This is what the detector watches.
pub fn Sample.residual(self) -> Degrees {
  Degrees.from_float(@reading.oil - @expected_oil, :half_even)
    else panic("the limits on faults and noise keep the readings in range")
}

// Sun and wind come with the weather, and act on the tank but not on the shaded thermometer. So the
// oil feels this much more of the weather than the ambient readings show.
const unmeasured_weather_share = 0.15

// Each sensor's error, for each °C of wander or jitter.
const error_per_degree = Reading { load: 0.01, ambient: 1.0, oil: 1.0 }

// A wave from -1 to 1 that repeats every `period` hours, and is highest at the hour `peak`.
fn wave(hour: F64, period: F64, peak: F64) -> F64 { (tau * (hour - peak) / period).cos() }

// It's low at night, with a shoulder in the morning and a peak in the evening.
fn daily_load(hour: F64) -> F64 {
  0.65 + 0.2 * wave(hour, period: 24.0, peak: 16.0) + 0.12 * wave(hour, period: 12.0, peak: 20.0)
}

fn daily_ambient(hour: F64) -> F64 { 18.0 + 5.0 * wave(hour, period: 24.0, peak: 15.0) }

// A smooth random curve through time, from -1 to 1.
type Curve { noise: perlin.Noise, x: F64, y: F64 }

// `hours` is about the time from one of the curve's peaks to the next.
fn Curve.new(edit rng: random.Rng, hours: F64) -> Curve {
  // The noise is 0 at the points of its grid, so starting at one would make every midnight calm.
  Curve {
    noise: perlin.Noise { grid_spacing: hours, seed: rng.next(), octaves: 3 },
    x: hours * rng.float(),
    y: hours * rng.float(),
  }
}

fn Curve.at(self, hour: F64) -> F64 { @noise.sample(@x + hour, @y) }

type Sensors { load_wander: Curve, ambient_wander: Curve, oil_wander: Curve, rng: random.Rng }

fn Sensors.new(take rng: random.Rng) -> Sensors {
  load_wander = Curve(edit rng, hours: 6.0)
  ambient_wander = Curve(edit rng, hours: 6.0)
  oil_wander = Curve(edit rng, hours: 6.0)
  Sensors { load_wander, ambient_wander, oil_wander, rng }
}

fn Sensors.measure(edit self, actual: Reading, hour: F64, recipe: Recipe) -> Reading {
  wander = Reading {
    load: @load_wander.at(hour),
    ambient: @ambient_wander.at(hour),
    oil: @oil_wander.at(hour),
  }

  jitter = Reading { load: @rng.normal(), ambient: @rng.normal(), oil: @rng.normal() }
  actual + error_per_degree * (wander * F64(recipe.wander) + jitter * F64(recipe.jitter))
}

// Where all of a trace's random numbers come from.
fn generator(seed: u64, number: Int) -> random.Rng { random.stream(seed, number) }

// Traces that have the same origin are the same day.
pub fn origin(seed: u64, number: Int) -> (u64, u64, u64, u64) { generator(seed, number).stand_in() }

pub spec fn are_apart(seed: u64, count: Int, other: u64, other_count: Int) -> Bool {
  every ours in 1..=count {
    every theirs in 1..=other_count { origin(seed, ours) != origin(other, theirs) }
  }
}

// Whether any of the first `count` traces of `seed` is among the first `other_count` of `other`.
// Comparing the seeds isn't enough, since a few have each other's days under other numbers.
pub fn share_a_day(seed: u64, count: Int, other: u64, other_count: Int) -> Bool {
  claim result == not are_apart(seed, count, other, other_count)

  origins = Set.of(List.filled_by(count, index => origin(seed, index + 1)))
  for number in 1..=other_count {
    if origins.has(origin(other, number)) { return true }
  }

  false
}

// Returns a day with no faults, from midnight. Each `number` has its own weather and errors.
pub fn synthesize(recipe: Recipe, number: Int) -> List<Sample> uses nothing {
  claim result.size == recipe.sample_count()

  var rng = generator(recipe.seed, number)
  weather_curve = Curve(edit rng, hours: 12.0)
  var sensors = Sensors(rng), samples = List<Sample>()
  var oil = thermal.settled_oil(daily_load(0.0), daily_ambient(0.0)), expected_oil = oil
  seconds = F64(recipe.interval)

  // The day before is simulated too, so that the oil and the model have warmed up by midnight.
  for at in -recipe.sample_count()..recipe.sample_count() {
    invariant samples.size == max(at, 0)

    hour = F64(at) * seconds / F64(seconds_per_hour)
    weather = F64(recipe.weather) * weather_curve.at(hour)
    load = daily_load(hour)
    ambient = daily_ambient(hour) + weather
    oil = thermal.oil_after(seconds, oil, load, ambient + unmeasured_weather_share * weather)

    reading = sensors.measure(Reading { load, ambient, oil }, hour, recipe)
    expected_oil = thermal.oil_after(seconds, expected_oil, reading.load, reading.ambient)
    if at >= 0 { samples.push(Sample { reading, expected_oil }) }
  }

  samples
}

// The oil reading of the sample `at`, once each fault that's under way there has been added in
// turn.
spec fn oil_with_faults(oil: F64, faults: [Fault], at: Int) -> F64 {
  last = faults.last() else return oil
  earlier = oil_with_faults(oil, faults[..faults.size - 1], at)
  if last.onset <= at < last.end { earlier + F64(last.offset(at)) } else { earlier }
}

// Whether `faulty` is `healthy` with the faults added to its oil readings, and no other change.
pub spec fn differs_by_faults(faulty: [Sample], healthy: [Sample], faults: [Fault]) -> Bool {
  faulty.size == healthy.size and every at, sample in healthy {
    oil = oil_with_faults(sample.reading.oil, faults, at)
    identical(faulty[at], Sample { ..sample, reading: Reading { ..sample.reading, oil } })
  }
}

// Adds each fault to the oil readings of its samples.
pub fn inject(edit samples: [Sample], faults: [Fault]) uses nothing {
  require every fault in faults { fault.end <= samples.size }
  claim differs_by_faults(samples, old samples, faults)

  // A fault leaves no mark before its onset or after its end.
  claim every at in 0..samples.size {
    if every fault in faults { at < fault.onset or at >= fault.end } {
      identical(samples[at], (old samples)[at])
    }
  }

  for fault in faults {
    for at in fault.onset..fault.end { samples[at].reading.oil += F64(fault.offset(at)) }
  }
}
