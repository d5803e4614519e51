import ./helpers/calendar { february, march }

test "a day has come from the moment that it begins in the earliest time zone" {
  midnight = march(1).start_of_day()
  expect has_come(february(28), midnight) and has_come(march(1), midnight)
  expect not has_come(march(2), midnight + 599m)
  expect has_come(march(2), midnight + 10h)
}

test "a year that was typed with two digits is refused" {
  day = time.Date.of(27, 2, 1) else never
  expect check_is_past(day, march(1).start_of_day()) fails e and e.message.contains("2000")
}
