// Judges each of a bench's faults alone, on a day that has that fault and no other.
import ./bench { Bench }
import ./cusum { Setting }
import ./scoring { Outcome }
import ./traces

// Whether each fault's outcome is the one that it has on this trace of a bench with no other fault.
// That's what a sweep is proved to find, when it's given just that fault.
pub spec fn are_right(outcomes: [Outcome], bench: Bench, setting: Setting, number: Int) -> Bool {
  outcomes.size == bench.faults.size and are_right_so_far(outcomes, bench, setting, number)
}

// The same, for outcomes that may stop short of the last fault.
spec fn are_right_so_far(outcomes: [Outcome], bench: Bench, setting: Setting, number: Int) -> Bool {
  outcomes.size <= bench.faults.size and every index, outcome in outcomes {
    bench.with_only(index).residuals(number) returns _
      and cusum.alarms(bench.with_only(index).residuals(number), setting) returns _
      and scoring.is_right(
        outcome,
        bench.faults[index],
        cusum.alarms(bench.with_only(index).residuals(number), setting),
      )
  }
}

// Returns the faults' outcomes on one trace, for each of the settings. A day takes far longer to
// synthesize than to scan, so they all share one.
pub fn judge(bench: Bench, settings: [Setting], number: Int) -> List<List<Outcome>> uses nothing {
  claim result.size == settings.size
  claim every index, setting in settings { are_right(result[index], bench, setting, number) }

  healthy = traces.synthesize(bench.recipe, number)
  var judged = List.filled(settings.size, List<Outcome>())
  for which, fault in bench.faults {
    invariant judged.size == settings.size and every other, outcomes in judged {
      outcomes.size == which and are_right_so_far(outcomes, bench, settings[other], number)
    }

    residuals = bench.with_only(which).residuals_on(copy healthy)
    prove bench.with_only(which).residuals(number) returns _
    prove residuals == bench.with_only(which).residuals(number)
    for index, setting in settings {
      // The settings before `index` have had this fault, and the rest only the faults before it.
      invariant judged.size == settings.size and every other, outcomes in judged {
        outcomes.size == (if other < index { which + 1 } else { which })
          and are_right_so_far(outcomes, bench, settings[other], number)
      }

      judged[index].push(scoring.outcome_of(fault, cusum.alarms(residuals, setting)))
    }
  }

  judged
}
