test "a list keeps its order and its repeats" {
  expect Drifts.read("2,0,0.25,2") == Drifts { values: [2, 0, 0.25, 2] }
  expect Thresholds.read("8,0.5,2") == Thresholds { values: [8, 0.5, 2] }
}

test "a drift may be 0, but a threshold may not" {
  expect Drifts.read("2,0") == Drifts { values: [2, 0] }
  expect Thresholds.read("2,0") is none
}

test "a mistyped list of drifts or of thresholds is refused" {
  text = each("", ",", "2,", ",2", "-1", "2,-1", "2 4", "0.0001", "inf")
  expect Drifts.read(text) is none
  expect Thresholds.read(text) is none
}
