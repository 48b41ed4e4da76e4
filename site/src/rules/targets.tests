test "a number is read as people type it" {
  expect read_number(" 20 ") == 20 and read_number("0") == 0 and read_number("007") == 7
  expect read_number("0.8") == 0.8 and read_number(".8") == 0.8 and read_number("0,8") == 0.8
  expect read_number("10,000") == 10_000 and read_number("1,500.25") == 1_500.25
  expect read_number("1,50") == 1.5 and read_number("3.") == 3
}

test "anything else is refused, and never rounded" {
  for typed in [
    "", ".", ",", "-1", "+1", "1.234", "1.000", "0,125", "1e3", "1.e3", "1,2,3", "1.500,25",
    "1,5.2", "1 2", "ten",
  ] {
    expect read_number(typed) is none
  }

  expect read_number("9".repeat(30)) is none
}
