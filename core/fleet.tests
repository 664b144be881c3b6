const now = Moment.epoch()

// Members 0 and 1 are in group 0, and members 1 and 2 are in group 1. Each group needs one.
fn overlapping() -> Fleet {
  var fleet = Fleet.new([1, 1], [Set.of([0]), Set.of([0, 1]), Set.of([1])])
  for node in 0..3 { fleet.report(:member(node), :healthy, now, now) }
  fleet
}

test "a report counts once in each of the member's groups" {
  var fleet = overlapping()
  fleet.report(:member(1), :healthy, now, now)
  expect fleet.available == [2, 2]
  fleet.report(:member(1), :unhealthy, now, now)
  expect fleet.available == [1, 1]
  fleet.report(:member(2), :unhealthy, now, now)
  expect fleet.available == [1, 0]
}

fn step(node: Size, kind: Kind) -> Issued { Issued { node: :member(node), kind, deadline: now } }

test "a drain needs room in every one of the member's groups" {
  var fleet = overlapping()
  expect fleet.start(step(0, :drain))
  expect not fleet.start(step(1, :drain))
  expect fleet.start(step(2, :drain))
  expect fleet.available == [1, 1]
}

test "a member that's reported unhealthy can be drained from a group that's short" {
  var fleet = overlapping()
  for node in [0, 1] { fleet.report(:member(node), :unhealthy, now, now) }
  expect fleet.start(step(0, :drain))
}

test "a member that hasn't reported is drained only if its group can do without it" {
  var fleet = Fleet.new([1], [Set.of([0]), Set.of([0])])
  expect not fleet.start(step(0, :drain))
  fleet.report(:member(1), :healthy, now, now)
  expect fleet.start(step(0, :drain))
}

test "only a drained member is updated or verified, one step at a time" {
  kind = each(Kind.update, Kind.verify)
  var fleet = overlapping()
  expect not fleet.start(step(0, kind))
  expect fleet.start(step(0, :drain)) and not fleet.start(step(0, kind))
  expect fleet.finish(0, :succeeded, now)
  expect fleet.start(step(0, kind)) and not fleet.start(step(0, kind))
}

test "a member counts again once it's verified and has been seen healthy since" {
  var fleet = overlapping()
  for number, kind in Kind.all.first_items(3) {
    expect fleet.start(step(0, kind))
    fleet.report(:member(0), :healthy, now, now)
    expect fleet.available[0] == 1
    expect fleet.finish(number, :succeeded, now + 5s)
  }

  fleet.report(:member(0), :healthy, now + 4s, now + 6s)
  expect fleet.available[0] == 1
  fleet.report(:member(0), :healthy, now + 5s, now + 6s)
  expect fleet.available[0] == 2
}

test "a step's second result is ignored" {
  var fleet = overlapping()
  expect fleet.start(step(0, :drain)) and fleet.finish(0, :succeeded, now)
  expect fleet.start(step(0, :update))
  expect not fleet.finish(0, each(Outcome.all), now) and fleet.is_in_flight(1)
}
