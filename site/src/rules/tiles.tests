import ./sketches { monday, sketch }

test "each day shows the streak as it ended, which carries in from before the wall" {
  log = sketch(:daily, "xxx*x.x x")
  tiles = tiles_between(log, monday + 2, monday + 9, monday + 8)
  expect tiles.map(tile => tile.streak) == [3, 3, 4, 0, 1, 2, 2, 2]
  expect tiles.map(tile => Int(tile.is_in_streak(monday + 8))) == [1, 1, 1, 0, 1, 1, 1, 0]
}
