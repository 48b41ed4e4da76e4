test "a form that's left alone gives the schedule that it opened with" (schedule: Schedule) {
  expect ScheduleDraft(schedule).schedule() == schedule
}
