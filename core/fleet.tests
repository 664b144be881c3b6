const now = Moment.epoch()

// Members 0 and 1 are in group 0, and members 1 and 2 are in group 1. Each group needs one.
fn overlapping() -> Fleet {
  var fleet = Fleet.new([1, 1], [Set.of([0]), Set.of([0, 1]), Set.of([1])])
  for node in 0..3 { fleet.report(node, :healthy, now, now) }
  fleet
}

test "a report counts once in each of the member's groups" {
  var fleet = overlapping()
  fleet.report(1, :healthy, now, now)
  expect fleet.available == [2, 2]
  fleet.report(1, :unhealthy, now, now)
  expect fleet.available == [1, 1]
  fleet.report(2, :unhealthy, now, now)
  expect fleet.available == [1, 0]
}
