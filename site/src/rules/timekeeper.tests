import ./examples { start }

test "time goes on from where it was after the date is set back" {
  var keeper = Timekeeper()
  expect keeper.read(start + 60s, start) == start + 60s
  expect keeper.read(start + 11s, start + 61s) == start + 61s

  // The stopwatch is lost at a reload, but the correction isn't.
  expect keeper.read(start + 20s, Moment.epoch()) == start + 70s
}

test "a stopwatch that wavers adds no time" {
  var keeper = Timekeeper()
  for second in 0..1000 {
    date = start + 1s * second
    expect keeper.read(date, date + if second % 2 == 0 { 100ms } else { -100ms }) == date
  }
}
