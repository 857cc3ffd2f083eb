test "a budget is read and shown as it's written" {
  expect Budget.read("1/30") == Budget { count: 1, days: 30 }
  expect Budget.read("0/1") == Budget { count: 0, days: 1 }
  expect "{Budget { count: 2000, days: 6000 }}" == "2000/6000"
}

test "a mistyped budget is refused" {
  expect Budget.read(each("", "/", "1", "1/", "/30", "1/0", "1/2/3")) is none
}

test "a budget's numbers are plain digits that fit in an Int" {
  number = each("-1", "+1", "0.5", " 1", "1e3", "1,000", "9223372036854775808")
  expect Budget.read("{number}/30") is none
  expect Budget.read("1/{number}") is none
}

test "the allowance is rounded down, after multiplying" {
  expect Budget { count: 1, days: 30 }.allowed(59) == 1
  expect Budget { count: 1, days: 30 }.allowed(60) == 2
  expect Budget { count: 2, days: 7 }.allowed(20) == 5
  expect Budget { count: 0, days: 1 }.allowed(1000) == 0
}

test "the largest budget doesn't overflow" {
  expect "{Budget { count: Int.max_value(), days: 1 }.allowed(2)}" == "18446744073709551614"
}
