test "weekdays and weeks agree with the calendar" (day: Day) {
  expect weekday(day) == date_of(day).weekday()
  expect date_of(monday_of(day)) == date_of(day).monday()
  expect date_of(WeekStart.sunday.first_day(day) + 1) == date_of(day + 1).monday()
  expect day_of(date_of(day)) == day
}

fn can_be_saved(text: Str) -> Bool {
  day_of(Date.parse(text) else panic("not a date")) is not none
}

test "days from 1970 to 2999 can be saved" {
  expect can_be_saved("1970-01-01") and can_be_saved("2999-12-31")
  expect not can_be_saved("1969-12-31") and not can_be_saved("3000-01-01")
}
