fn answer(choice: Choice, squares: Squares, first: Int, last: Int) -> Answer {
  Answer {
    choice,
    squares,
    first_day: Date.from_day_number(first),
    last_day: Date.from_day_number(last),
  }
}

test "a closure overrules a permission only if they share both a day and a square" {
  permission = answer(:open, [1, 2], 10, 20)
  expect answer(:crops, [2, 3], 5, 10).overrules(permission)
  expect answer(:crops, [2, 3], 20, 25).overrules(permission)
  expect not answer(:crops, [2, 3], 5, 9).overrules(permission)
  expect not answer(:crops, [2, 3], 21, 25).overrules(permission)
  expect not answer(:crops, [3], 10, 20).overrules(permission)
}
