test "days that raise no alarm get the lowest threshold of all" {
  expect lowest_threshold([], drift: 0, allowed: 0) == 0.001
  expect lowest_threshold([[1, -3, 1]], drift: 1, allowed: 0) == 0.001
}

test "to allow no alarm, the threshold is just above the highest sum" {
  expect lowest_threshold([[1, 2, -9, 1], [2]], drift: 0.5, allowed: 0) == 2.001
}

test "the days share the allowance, but not the sum" {
  days: List<List<Degrees>> = [[1, 1], [1, 2]]
  expect lowest_threshold(days, drift: 0, allowed: 1) == 2.001
  expect lowest_threshold(days, drift: 0, allowed: 2) == 1.001
  expect lowest_threshold(days, drift: 0, allowed: 4) == 0.001
}

test "equal peaks go together, even if that leaves some of the allowance unused" {
  expect lowest_threshold([[5], [5], [5]], drift: 0, allowed: 2) == 5.001
}

type Thousandths = Int where -20 <= it <= 40
type Few = Int where 0 <= it <= 10

test "the search agrees with trying every threshold in turn" (
  drawn: List<List<Thousandths>>,
  drift_thousandths: Few,
  allowed: Few,
) {
  days = drawn.map(day => day.map(residual => Degrees.units(residual)))
  drift = Degrees.units(drift_thousandths)
  var threshold: Threshold = 0.001
  while count_alarms(days, Setting { drift, threshold }) > allowed { threshold += 0.001 }
  expect lowest_threshold(days, drift, allowed) == threshold
}
