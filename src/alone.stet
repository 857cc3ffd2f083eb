// Judges each of a bench's faults alone, on a day that has that fault and no other.
import ./bench { Bench }
import ./cusum { Tuning }
import ./scoring { Outcome }

// Whether each fault's outcome is the one that it has on this trace of a bench with no other fault.
// That's what a sweep is proved to find, when it's given just that fault.
pub spec fn are_right(outcomes: [Outcome], bench: Bench, tuning: Tuning, number: Int) -> Bool {
  outcomes.size == bench.faults.size and every index, fault in bench.faults {
    bench.with_only(index).residuals(number) returns _
      and cusum.alarms(bench.with_only(index).residuals(number), tuning) returns _
      and scoring.is_right(
        outcomes[index],
        fault,
        cusum.alarms(bench.with_only(index).residuals(number), tuning),
      )
  }
}
