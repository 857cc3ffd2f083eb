// Draws a run as one character for each sample, with ! for an alarm.
fn drawn(residuals: [Degrees], drift: Drift, threshold: Threshold) -> Text {
  alarms(residuals, Setting { drift, threshold })
    .map(is_alarm => if is_alarm { "!" } else { "." })
    .join("")
}

test "no samples raise no alarms" { expect drawn([], drift: 0, threshold: 1) == "" }

test "a sum that just meets the threshold raises an alarm" {
  expect drawn([0.7, 0.1, 0.1, 0.1], drift: 0, threshold: 1) == "...!"
  expect drawn([0.7, 0.1, 0.1, 0.099], drift: 0, threshold: 1) == "...."
}

test "the drift is taken from every sample" {
  expect drawn([2, 2, 2, 2], drift: 0.5, threshold: 6) == "...!"
  expect drawn([2, 2, 2, 2], drift: 2, threshold: 0.001) == "...."
}

test "a cold spell doesn't delay the next alarm" {
  expect drawn([-50, -50, 1, 1], drift: 0, threshold: 2) == "...!"
}

test "nothing is carried past an alarm" {
  expect drawn([100, 1, 1, 1, 1], drift: 0, threshold: 2) == "!.!.!"
}

test "the largest numbers don't overflow" {
  highest = Degrees.units(Int.max_value())
  lowest = Degrees.units(Int.min_value())
  expect drawn([1, highest, lowest], drift: 0, threshold: highest) == ".!."
  expect drawn([lowest, highest], drift: highest, threshold: 1) == ".."
}
