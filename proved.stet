// This file is only here for its proofs, and the package's users can't import it.

import ./rollout { Outcome, Rollout, StepId }

// A step's second result changes nothing, even if it disagrees with the first.
pub fn record_twice(
  edit change: Rollout<Int, Int>,
  id: StepId,
  first: (Outcome, Moment),
  second: (Outcome, Moment),
) -> ProofOnly<Bool> {
  claim if succeeds { result }

  change.record(id, first.0, first.1)
  spec once = change
  change.record(id, second.0, second.1)
  proof_only(identical(change, once))
}
