// Judges a detector's alarms against the faults that were injected. Here `alarms` has an item for
// each sample of a trace, which says whether it raised an alarm.
import ./faults { Fault }

pub type Outcome = caught(latency: Size) | missed

// `outcomes` is in the order of the faults, and `false_alarms` has sample numbers.
pub data Score { outcomes: List<Outcome>, false_alarms: List<Size> }

pub spec fn is_right(outcome: Outcome, fault: Fault, alarms: [Bool]) -> Bool {
  match outcome {
    :caught(latency) => {
      first = fault.onset + latency
      fault.onset <= first < fault.end
        and first < alarms.size
        and alarms[first]
        and every at in fault.onset..first { not alarms[at] }
    }
    :missed => every at in fault.onset..fault.end { at < alarms.size and not alarms[at] }
  }
}

spec fn is_false_alarm(at: Int, faults: [Fault], alarms: [Bool]) -> Bool {
  0 <= at < alarms.size
    and alarms[at]
    and every fault in faults { at < fault.onset or at >= fault.end }
}

// Whether the score has each fault's outcome, and every false alarm once and in order.
pub spec fn Score.is_right_for(self, faults: [Fault], alarms: [Bool]) -> Bool {
  @outcomes.size == faults.size
    and (every index, fault in faults { is_right(@outcomes[index], fault, alarms) })
    and (every at: Size { @false_alarms.has(at) == is_false_alarm(at, faults, alarms) })
    and every index in 1..@false_alarms.size { @false_alarms[index - 1] < @false_alarms[index] }
}

pub fn outcome_of(fault: Fault, alarms: [Bool]) -> Outcome {
  require fault.end <= alarms.size
  claim is_right(result, fault, alarms)

  for at in fault.onset..fault.end {
    if alarms[at] { return :caught(at - fault.onset) }
  }

  :missed
}

fn find_false_alarms(faults: [Fault], alarms: [Bool]) -> List<Size> {
  claim every at: Size { result.has(at) == is_false_alarm(at, faults, alarms) }
  claim every index in 1..result.size { result[index - 1] < result[index] }

  var found = List<Size>()
  for at, is_alarm in alarms {
    if is_alarm and not faults.any(fault => fault.is_under_way(at)) { found.push(at) }
  }

  found
}

pub fn score(faults: [Fault], alarms: [Bool]) -> Score {
  require every fault in faults { fault.end <= alarms.size }
  claim result.is_right_for(faults, alarms)

  // A detector never gets the credit for an alarm that it's also blamed for.
  claim every index, fault in faults {
    if result.outcomes[index] is :caught(latency) {
      every at in result.false_alarms { at != fault.onset + latency }
    }
  }

  Score {
    outcomes: faults.map(fault => outcome_of(fault, alarms)),
    false_alarms: find_false_alarms(faults, alarms),
  }
}
