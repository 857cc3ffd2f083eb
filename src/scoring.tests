// Scores a run that's drawn as one character for each sample, with ! for an alarm. Each span is a
// fault's onset and end.
fn scored(run: Str, spans: [(Size, Size)]) -> Score {
  faults = spans.map(((onset, end)) => Fault { shape: :step, size: 1, onset, end })
  score(faults, run.bytes.map(mark => mark == '!'))
}

test "an alarm at the onset has a latency of zero" {
  expect scored("..!...", [(2, 5)]) == Score { outcomes: [:caught(0)], false_alarms: [] }
}

test "an alarm on a fault's last sample catches it" {
  expect scored("....!.", [(2, 5)]) == Score { outcomes: [:caught(2)], false_alarms: [] }
}

test "alarms just before and just after a fault are false, and it's missed" {
  expect scored(".!...!", [(2, 5)]) == Score { outcomes: [:missed], false_alarms: [1, 5] }
}

test "further alarms during a fault count for nothing" {
  expect scored("...!!.", [(2, 5)]) == Score { outcomes: [:caught(1)], false_alarms: [] }
}

test "with no faults, every alarm is false" {
  expect scored("!.!!", []) == Score { outcomes: [], false_alarms: [0, 2, 3] }
}

test "faults keep their order, and an alarm between two is false" {
  expect scored("..!..!", [(4, 6), (0, 2)])
    == Score { outcomes: [:caught(1), :missed], false_alarms: [2] }
}

test "one alarm catches every fault that's under way, and none that has ended" {
  expect scored("...!..", [(0, 6), (3, 4), (1, 3)])
    == Score { outcomes: [:caught(3), :caught(0), :missed], false_alarms: [] }
}
