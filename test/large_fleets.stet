// Updates large fleets of several shapes and then rolls them back, and prints how long each took.

import rollout { Policy }
import ./fleets { Worker, sharded_plan }

data Shape { name: Text, size: Size, domains: Size, spare: Size, policy: Policy }

fn main() {
  for shape in [
    Shape { name: "wide", size: 100_000, domains: 5, spare: 1, policy: Policy {} },
    Shape {
      name: "probed when woken",
      size: 100_000,
      domains: 5,
      spare: 1,
      policy: Policy { max_report_age: 1m },
    },
    Shape { name: "surging", size: 100_000, domains: 5, spare: 0, policy: Policy { surge: 1000 } },
    Shape { name: "a domain each", size: 100_000, domains: 100_000, spare: 1, policy: Policy {} },
    Shape {
      name: "one by one",
      size: 5000,
      domains: 5,
      spare: 1,
      policy: Policy { max_at_once: 1 },
    },
    Shape {
      name: "one by one, surging",
      size: 2000,
      domains: 5,
      spare: 0,
      policy: Policy { surge: 1 },
    },
    Shape {
      name: "a domain each, surging",
      size: 5000,
      domains: 5000,
      spare: 0,
      policy: Policy { surge: 1 },
    },
  ] {
    started = Clock.monotonic()
    var worker = Worker.new(sharded_plan(shape.size, shape.domains, shape.spare, shape.policy))
    worker.probes_when_woken = shape.policy.max_report_age is not none
    worker.probe()
    if worker.run_to_rest() is not :updated { panic("it wasn't updated") }
    worker.change.roll_back()
    if worker.run_to_rest() is not :rolled_back { panic("it wasn't rolled back") }

    Console.print("{shape.name}, {shape.size} members: {Clock.monotonic() - started}")
  }
}
