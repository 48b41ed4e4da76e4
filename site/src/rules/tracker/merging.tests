import ../sketches { daily, monday }

test "an unsaved amount is carried over, unless the other tab changed its day, its unit or its habit" {
  var mine = reading
  mine.add_amount(1, monday + 1, 5, "pages", monday + 1)
  var theirs = reading
  step = each(0..4)
  match step {
    0 => theirs.add_amount(1, monday, 5, "pages", monday + 1)
    1 => theirs.add_amount(1, monday + 1, 5, "pages", monday + 1)
    2 => theirs.set_schedule_from(1, daily(20, "minutes"), monday + 1, monday + 1)
    else => theirs.remove_habit(1)
  }

  var expected = copy theirs
  if step == 0 { expected.add_amount(1, monday + 1, 5, "pages", monday + 1) }
  is_whole = theirs.carry_over(reading, mine)
  expect is_whole == (step == 0) and theirs == expected
}

test "an unsaved clearing is carried over, and a check mark that both tabs made isn't lost" {
  var base = two_habits()
  base.check(1, monday, monday)
  var mine = copy base, theirs = copy base
  mine.uncheck(1, monday)
  mine.check(2, monday, monday)
  theirs.check(2, monday, monday)
  is_whole = theirs.carry_over(base, mine)
  expect is_whole and theirs == mine
}
