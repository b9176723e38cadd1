fn answer(choice: Choice, squares: Squares, first: Int, last: Int) -> Answer {
  Answer {
    choice,
    squares,
    first_day: Date.from_day_number(first),
    last_day: Date.from_day_number(last),
  }
}

test "a closure overrules a permission only if they share both a day and a square" {
  permission = answer(:open, [1, 2], 10, 20)
  expect answer(:crops, [2, 3], 5, 10).overrules(permission)
  expect answer(:crops, [2, 3], 20, 25).overrules(permission)
  expect not answer(:crops, [2, 3], 5, 9).overrules(permission)
  expect not answer(:crops, [2, 3], 21, 25).overrules(permission)
  expect not answer(:crops, [3], 10, 20).overrules(permission)
}

test "an answer is split around a day, even at the calendar's end" {
  last = (Date.of(9999, 12, 31) else panic("that's a date")).day_number()
  whole = answer(:crops, [2, 1], last - 2, last)
  expect whole.part_before(whole.first_day) is none
  expect whole.part_after(whole.first_day) == answer(:crops, [2, 1], last - 1, last)
  expect whole.part_before(whole.last_day) == answer(:crops, [2, 1], last - 2, last - 1)
  expect whole.part_after(whole.last_day) is none
}
