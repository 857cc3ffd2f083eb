// These tests run the `trace` command.
import server/scenarios
import ./main { no_noise, output_of, with_tool }
import ./small_runs { SmallFault, noisy_options }

// A CSV row's readings, in thousandths.
data Row { load: Int, ambient: Int, oil: Int, expected_oil: Int, residual: Int }

fn rows_of(csv: Str) -> List<Row> {
  csv.lines()[1..].map(line => {
    cells = line.split(',').map(cell => cell.replace(".", "").to_int() else panic("not a number"))
    [_, _, _, load, ambient, oil, expected_oil, residual] = cells else panic("not a row")
    Row { load, ambient, oil, expected_oil, residual }
  })
}

// What a fault adds at an hour, in thousandths of a degree, by README.md's words and unrounded.
fn added_at(fault: SmallFault, hour: Int) -> F64 {
  (first, last) = fault.span()
  if hour < first or hour > last { return 0.0 }
  size = 1000.0 * F64(fault.size)
  each_sample = size / F64(last - first + 1)
  match fault.shape {
    :step => size
    :ramp => size - each_sample * F64(last - hour)
    :spike => size - each_sample * F64(hour - first)
  }
}

test "with no noise, a trace's residuals are its faults" with scenarios {
  with_tool(() => {
    rows = output_of("trace {no_noise} --interval 21600 -f ramp:3@1").lines()
    expect rows.map(row => row.cut_last(',').1 else "")
      == ["residual", "0.000", "1.000", "2.000", "3.000"]
  })
}

// People keep a seed to repeat an experiment, so a change to these numbers has to be deliberate.
test "a seed gives the trace that it always has" with scenarios {
  with_tool(() => {
    expect output_of("trace --seed 7 --interval 21600") == """
      trace,sample,seconds,load,ambient,oil,expected_oil,residual
      1,0,0,0.488,14.083,41.972,41.006,0.967
      1,1,21600,0.538,14.256,39.738,39.192,0.546
      1,2,43200,0.686,22.264,51.531,51.584,-0.053
      1,3,64800,0.888,23.295,64.761,64.736,0.025

      """
  })
}

test "a seed's later traces are those that it always has given" with scenarios {
  with_tool(() => {
    expect output_of("trace --seed 7 --interval 43200 --traces 3").lines()[3..] == [
      "2,0,0,0.490,16.003,38.248,38.919,-0.672",
      "2,1,43200,0.680,19.250,51.005,50.588,0.417",
      "3,0,0,0.488,12.029,34.346,34.848,-0.502",
      "3,1,43200,0.696,20.824,52.905,52.827,0.077",
    ]
  })
}

test "overlapping faults add up in the CSV, and every trace has them" with scenarios {
  with_tool(() => {
    faults = "-f ramp:0.002@0 -f spike:3@1+3 -f step:-0.5@2+1"
    expect output_of("trace --traces 2 --interval 21600 {faults} {no_noise}") == """
      trace,sample,seconds,load,ambient,oil,expected_oil,residual
      1,0,0,0.490,14.464,41.544,41.544,0.000
      1,1,21600,0.537,14.464,42.409,39.408,3.001
      1,2,43200,0.690,21.536,52.720,51.218,1.502
      1,3,64800,0.883,21.536,63.957,62.955,1.002
      2,0,0,0.490,14.464,41.544,41.544,0.000
      2,1,21600,0.537,14.464,42.409,39.408,3.001
      2,2,43200,0.690,21.536,52.720,51.218,1.502
      2,3,64800,0.883,21.536,63.957,62.955,1.002

      """
  })
}

test "a fault is added to each of a seed's noisy traces" with scenarios {
  with_tool(() => {
    days = "--seed 12 --traces 2 --interval 14400"
    expect output_of("trace {days} -f step:2@3+2") == """
      trace,sample,seconds,load,ambient,oil,expected_oil,residual
      1,0,0,0.485,14.208,44.027,44.307,-0.280
      1,1,14400,0.382,14.673,36.631,36.481,0.150
      1,2,28800,0.669,19.187,46.561,45.883,0.678
      1,3,43200,0.690,22.428,54.140,51.883,2.257
      1,4,57600,0.791,21.251,59.633,57.009,2.624
      1,5,72000,0.867,21.458,62.845,62.024,0.821
      2,0,0,0.486,12.572,42.856,43.068,-0.212
      2,1,14400,0.386,12.707,34.286,34.841,-0.555
      2,2,28800,0.677,15.973,43.690,43.492,0.198
      2,3,43200,0.685,19.671,51.043,49.055,1.988
      2,4,57600,0.794,22.411,58.729,57.011,1.718
      2,5,72000,0.875,19.948,61.291,61.358,-0.067

      """
  })
}

test "a reading that's just below zero is written with no sign" with scenarios {
  with_tool(() => {
    expect output_of("trace --seed 8363 --weather 40 --interval 3600").lines()[10]
      == "1,9,32400,0.707,0.000,19.070,22.395,-3.325"
  })
}

test "asking for more traces leaves the earlier ones as they were" with scenarios {
  with_tool(() => {
    three = output_of("trace --interval 3600 --traces 3")
    expect three.lines().size == 1 + 3 * 24
    expect three.starts_with(output_of("trace --interval 3600 --traces 2"))
  })
}

test "in the CSV, faults move the oil and the residual, and nothing else" (
  seed: u64,
  injected: List<SmallFault>,
) with scenarios {
  with_tool(() => {
    healthy = rows_of(output_of("trace {noisy_options(seed, 2, [])}"))
    faulty = rows_of(output_of("trace {noisy_options(seed, 2, injected)}"))
    expect healthy.size == 48 and faulty.size == 48
    for at, row in faulty {
      // Each fault's offset is rounded to a thousandth, so it may be out by half of one.
      added = injected.sum(fault => added_at(fault, at % 24))
      rounding = 0.5 * F64(injected.count(fault => added_at(fault, at % 24) != 0.0))
      moved = row.oil - healthy[at].oil
      expect (F64(moved) - added).abs() <= rounding + 1e-6
      expect row == Row { ..healthy[at], oil: row.oil, residual: healthy[at].residual + moved }
      expect (row.residual - (row.oil - row.expected_oil)).abs() <= 1
    }
  })
}
