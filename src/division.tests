test "a pot that divides exactly leaves no remainder" {
  expect divide(40, [30, 10]) == [30, 10]
  expect divide(7, [0, 3]) == [0, 7]
  expect divide(0, [5, 5]) == [0, 0]
}

test "the whole remainder goes to the earliest rewarded answer, even if it won the least" {
  expect divide(11, [5, 5, 5]) == [5, 3, 3]
  expect divide(10, [0, 1, 0, 20]) == [0, 1, 0, 9]
  expect divide(1, [1, 99]) == [1, 0]
}

test "the points of a million members can be divided" {
  expect divide(50_000_001, [25_000_000, 25_000_000]) == [25_000_001, 25_000_000]
}
