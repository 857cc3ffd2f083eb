// Judges each of a bench's faults alone, on a day that has that fault and no other.
import ./bench { Bench }
import ./cusum { Setting }
import ./degrees { Degrees }
import ./scoring { Outcome }
import ./traces { Recipe, Sample }

// Whether each fault's outcome is the one that it has on this trace of a bench with no other fault.
// That's what a sweep is proved to find, when it's given just that fault.
pub spec fn match_each_fault_alone(
  outcomes: [Outcome],
  bench: Bench,
  setting: Setting,
  number: Int,
) -> Bool {
  outcomes.size == bench.faults.size and match_first_faults_alone(outcomes, bench, setting, number)
}

// The same, for outcomes that may stop short of the last fault.
spec fn match_first_faults_alone(
  outcomes: [Outcome],
  bench: Bench,
  setting: Setting,
  number: Int,
) -> Bool {
  outcomes.size <= bench.faults.size and every index, outcome in outcomes {
    bench.with_only(index).residuals(number) returns _
      and cusum.alarms(bench.with_only(index).residuals(number), setting) returns _
      and scoring.is_right(
        outcome,
        bench.faults[index],
        cusum.alarms(bench.with_only(index).residuals(number), setting),
      )
  }
}

// A trace with no faults. It takes far longer to synthesize than to copy or to scan, so all of a
// day's runs start from one of these.
pub type HealthyDay { pub readonly recipe: Recipe, pub readonly number: Int, samples: List<Sample> }
  claim traces.synthesize(@recipe, @number) returns _
    and identical(@samples, traces.synthesize(@recipe, @number))

pub fn HealthyDay.new(recipe: Recipe, number: Int) -> HealthyDay uses nothing {
  claim result.recipe == recipe and result.number == number

  HealthyDay { recipe, number, samples: traces.synthesize(recipe, number) }
}

// The day's residuals with all of this bench's faults.
pub fn HealthyDay.residuals_for(self, bench: Bench) -> List<Degrees> uses nothing {
  proved require bench.recipe == @recipe

  // Starting from a copy gives just what synthesizing the day again would, as a sweep does.
  claim bench.residuals(@number) returns _ and result == bench.residuals(@number)

  bench.residuals_on(copy @samples)
}

// Returns each fault's outcome on the day.
pub fn judge(bench: Bench, day: HealthyDay, setting: Setting) -> List<Outcome> uses nothing {
  proved require day.recipe == bench.recipe
  claim match_each_fault_alone(result, bench, setting, day.number)

  var outcomes = List<Outcome>()
  for which, fault in bench.faults {
    residuals = day.residuals_for(bench.with_only(which))
    outcomes.push(scoring.outcome_of(fault, cusum.alarms(residuals, setting)))
  }

  outcomes
}

// Returns what `judge` does for each of the settings. They share each fault's residuals, which take
// longer to work out than to scan.
pub fn judge_at_each(bench: Bench, day: HealthyDay, settings: [Setting]) -> List<List<Outcome>>
    uses nothing {
  proved require day.recipe == bench.recipe
  claim result.size == settings.size
  claim every index, setting in settings {
    match_each_fault_alone(result[index], bench, setting, day.number)
  }

  var judged = List.filled(settings.size, List<Outcome>())
  for which, fault in bench.faults {
    invariant judged.size == settings.size and every other, outcomes in judged {
      outcomes.size == which
        and match_first_faults_alone(outcomes, bench, settings[other], day.number)
    }

    residuals = day.residuals_for(bench.with_only(which))
    for index, setting in settings {
      // The settings before `index` have had this fault, and the rest only the faults before it.
      invariant judged.size == settings.size and every other, outcomes in judged {
        outcomes.size == (if other < index { which + 1 } else { which })
          and match_first_faults_alone(outcomes, bench, settings[other], day.number)
      }

      judged[index].push(scoring.outcome_of(fault, cusum.alarms(residuals, setting)))
    }
  }

  judged
}
