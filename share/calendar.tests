import ../src/helpers/dates { march }

test "each kind of week skips its own days off" {
  wednesday = march(3)
  expect Week.monday_to_friday.last_of(3, wednesday) == march(8)
  expect Week.sunday_to_thursday.last_of(2, wednesday) == march(7)
  expect Week.weekends.last_of(3, wednesday) == march(13)
  expect Week.every_day.last_of(3, wednesday) == march(6)
}

test "a count leaves out the day that it starts from" {
  expect Week.monday_to_friday.count_after(march(1), march(8)) == 5
  expect Week.every_day.count_after(march(8), each(march(1), march(8))) == 0
}

test "weekdays agree with the standard library's" (day: time.DayNumber) {
  expect weekday(day) + 1 == date_of(day).weekday()
}
