// Runs that are small enough for a test to generate, and for a plain model to work out.
import ./faults { Shape }

pub type Hour = Int where 0 <= it < 24
pub type Small = Int where -2 <= it <= 6
pub data SmallFault { shape: Shape, size: Small, first: Hour, last: Hour }

// Its first and last samples.
pub fn SmallFault.span(self) -> (Int, Int) { (min(@first, @last), max(@first, @last)) }

fn SmallFault.option(self) -> Text {
  (first, last) = @span()
  "-f {@shape.name}:{@size}@{first}+{last - first + 1}"
}

// Noisy days of 24 samples.
pub fn noisy_options(seed: u64, trace_count: Int, injected: [SmallFault]) -> Text {
  fault_options = injected.map(fault => fault.option()).join(" ")
  "--seed {seed} --interval 3600 --traces {trace_count} --jitter 1 {fault_options}"
}
