// The `trace` command: writes the traces as CSV, for plotting or for trying another detector. Every
// cell is a number, so none needs quotes.
import ./bench { Bench }
import ./traces { Sample }

const header = "trace,sample,seconds,load,ambient,oil,expected_oil,residual\n"

// Without `round_to`, a reading that's just below zero would be written as -0.000.
fn cell(value: F64) -> Text { value.round_to(3).to_fixed(3) }

fn cells(sample: Sample) -> Text {
  reading = sample.reading
  values = [reading.load, reading.ambient, reading.oil, sample.expected_oil]
  "{values.map(cell).join(",")},{sample.residual()}"
}

pub fn write_csv<E>(bench: Bench, write: fn([u8]) fails E) {
  write(header)
  for number in 1..=bench.trace_count {
    for at, sample in bench.trace(number) {
      write("{number},{at},{at * bench.recipe.interval},{cells(sample)}\n")
    }
  }
}
