// A queue of times at which to look at steps, so that the late ones are found without a search.

pub data Alarm { time: Moment, step: Size }

pub type Alarms { heap: Heap<Alarm> }

// A Heap has no `==`, and a Rollout that holds one would have none either.
pub Alarms is Equal {
  fn equals(self, other: Alarms) -> Bool { @heap.unordered() == other.heap.unordered() }
}

fn is_earlier(a: Alarm, b: Alarm) -> Bool { a.time < b.time }

pub fn Alarms.new(take alarms: List<Alarm>) -> Alarms {
  Alarms { heap: Heap.of(alarms, is_earlier) }
}

pub fn Alarms.add(edit self, alarm: Alarm) { @heap.push(alarm, is_earlier) }

// Removes and returns an alarm whose time has come, if there's one.
pub fn Alarms.pop_due(edit self, now: Moment) -> Alarm? {
  first = try @heap.peek()
  if now < first.time { return none }
  @heap.pop(is_earlier)
}
