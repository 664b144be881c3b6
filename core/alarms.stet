// A queue of times at which to look at steps, so that the late ones are found without a search.

pub data Alarm { time: Moment, step: Size }

pub type Alarms { heap: Heap<Alarm> }
  claim is_heap(@heap.items(), is_earlier)

// A Heap has no `==`, and a Rollout that holds one would have none either.
pub Alarms is Equal {
  fn equals(self, other: Alarms) -> Bool { @heap.unordered() == other.heap.unordered() }
}

fn is_earlier(a: Alarm, b: Alarm) -> Bool { a.time < b.time }

// Whether the step has an alarm that's no later than that time.
pub spec fn Alarms.rings_by(self, step: Int, time: Moment) -> Bool {
  any alarm in @heap.items() { alarm.step == step and alarm.time <= time }
}

pub fn Alarms.new(take alarms: List<Alarm>) -> Alarms {
  claim every alarm in old alarms { result.rings_by(alarm.step, alarm.time) }

  Alarms { heap: Heap.of(alarms, is_earlier) }
}

pub fn Alarms.add(edit self, alarm: Alarm) {
  claim @rings_by(alarm.step, alarm.time)
  claim every step: Size, time: Moment {
    if (old self).rings_by(step, time) { @rings_by(step, time) }
  }

  @heap.push(alarm, is_earlier)
}

// Removes an alarm whose time has come, if there's one, and returns its step.
pub fn Alarms.pop_due(edit self, now: Moment) -> Size? {
  claim every step: Size, time: Moment {
    if (old self).rings_by(step, time) { result == step or @rings_by(step, time) }
  }

  claim if result is none {
    every step: Size { not @rings_by(step, now) }
  }

  first = try @heap.peek()
  if now < first.time { return none }
  @heap.pop(is_earlier)?.step
}
