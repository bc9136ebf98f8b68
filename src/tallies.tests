test "a step's delay is measured from the step before, in the visits that reached it" {
  var tally = Tally(4, 100)
  visits: List<List<Int>> = [[], [0], [0, 50], [100, 110, 112], [7, 27, 90]]
  for seconds in visits {
    tally.add(seconds.map(second => Moment.from_seconds(second)))
  }

  expect tally.total == 5 and tally.reached == [4, 3, 2, 0]
  expect List.filled_by(4, step => tally.typical_delay(step)) == [none, 20s, 2s, none]
}
