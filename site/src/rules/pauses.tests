test "a pause covers its first day and its last, for the habits that it names" {
  trip = Pause { reason: "Trip", first: 10, last: 12, scope: :only([3, 1]) }
  expect [9, 10, 11, 12, 13].filter(day => trip.covers(1, day)) == [10, 11, 12]
  expect [1, 2, 3].filter(id => trip.covers(id, 11)) == [1, 3]
  expect [9, 10, 12, 13].map(day => trip.stage(day)) == [:planned, :under_way, :under_way, :over]
}
