// The user's choices about how a rollout proceeds.

part of rollout

pub type Positive = Int where it >= 1
pub type Period = Duration where it >= 0s
pub type Timeout = Duration where it > 0s
pub type Response = roll_back | pause

pub data Policy {
  // The most temporary members that may exist at once.
  surge: Size = 0,
  // How long a domain's changed members have to stay healthy before the rollout moves on.
  soak: Period = 5m,
  // The most members to change at the same time. With none, only the groups limit that.
  max_at_once: Positive? = none,
  // A report that's dated further than this from the present counts as no report, and a soak needs
  // them at least this often. With none, a report stands until it's replaced.
  max_report_age: Timeout? = none,
  timeouts: Timeouts = Timeouts {},
  // How many failures to carry on past, and what to do about any more. A rollback is allowed as
  // many again, and then pauses.
  tolerated_failures: Size = 0,
  on_failure: Response = :roll_back,
}

// How long each kind of step may take before it counts as a failure.
pub data Timeouts {
  drain: Timeout = 1h,
  update: Timeout = 1h,
  verify: Timeout = 1h,
  add: Timeout = 1h,
  retire: Timeout = 1h,
}

fn Timeouts.of(self, kind: Kind) -> Duration {
  match kind {
    :drain => @drain
    :update => @update
    :verify => @verify
    :add => @add
    :retire => @retire
  }
}
