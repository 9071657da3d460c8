// Proves that a claimant's view gives away nothing about other recoveries. Nothing calls this code.
import error
import ./recovery { Recovery }
import ./roles { Staff }
import ./state { State }
import ./views { ClaimantView }

type Outcome = shown(ClaimantView) | refused(error.Error)

inline fn view_of(state: State, staff: Staff, id: Str, now: Moment) -> Outcome {
  :shown(views.for_claimant(state, staff, id, now) catch refusal { return :refused(refusal) })
}

// It makes no difference, even to a refusal, whether another recovery exists or what's in it.
pub fn other_recoveries_are_hidden(
  edit state: State,
  staff: Staff,
  id: Str,
  other_id: Str,
  other: Recovery,
  now: Moment,
) -> ProofOnly<Bool> fails nothing {
  claim result

  if other_id == id { return proof_only(true) }
  before = view_of(state, staff, id, now)
  state.recoveries.put(other_id, other)
  after = view_of(state, staff, id, now)
  proof_only(identical(before, after))
}
