// Which proofs a claimant can still give, and which to request.
import json { Json }
import ./policy { Proof }
import ./recovery { Recovery }
import ./state { State }
import ./weighing

pub type Availability =
  | available
  | passed
  | lost
  | locked
  | not_set_up  // The account has no code, or no colleague, left to give it with.

pub Availability is Json

pub fn availability(state: State, recovery: Recovery, proof: Proof, now: Moment) -> Availability {
  if recovery.passed().has(proof) { return :passed }

  account = state.account(recovery.account)
  if account.has_lost_device_for(proof) { return :lost }
  if account.is_locked(proof.method, now) { return :locked }

  is_set_up = match proof.method {
    :backup_code => not account.unused_codes.is_empty()
    :colleague => spare_colleagues(state, recovery) > 0
    :desk => true
  }

  if is_set_up { :available } else { :not_set_up }
}

// The account's list may name someone twice, but they can still give only one proof.
fn spare_colleagues(state: State, recovery: Recovery) -> Size {
  claim if result > 0 { has_spare_colleague(state, recovery) }

  Set.of(state.account(recovery.account).colleagues).count(name => {
    state.account(name).token is not none and not recovery.has_witness(name)
  })
}

spec fn has_spare_colleague(state: State, recovery: Recovery) -> Bool {
  any name in state.account(recovery.account).colleagues {
    state.accounts.row(name)?.token is not none and not recovery.has_witness(name)
  }
}

// A skipped or denied proof would still be accepted, so it's passed over only while there's a way
// in without any of those.
pub fn next_proof(state: State, recovery: Recovery, now: Moment) -> Proof? {
  // However much was skipped, a proof that has passed, or is lost or locked, is never requested.
  claim if result is some(proof) {
    account = state.account(recovery.account)
    state.policy.proofs.has(proof)
      and not recovery.passed().has(proof)
      and now >= account.failures_at(proof.method).locked_until
      and every device in proof.devices { not account.lost.has(device) }
  }

  // Nor is one that the account has no code or no colleague for.
  claim if result is some(proof) {
    account = state.account(recovery.account)
    match proof.method {
      :backup_code => account.unused_codes.size > 0
      :colleague => has_spare_colleague(state, recovery)
      :desk => true
    }
  }

  if recovery.stage is not :gathering { return none }

  available =
    state.policy.proofs.filter(proof => availability(state, recovery, proof, now) is :available)

  preferred = available.filter(proof => not recovery.has_skipped(proof))

  // With nothing left out, a second search would only repeat the first, which can be slow.
  if preferred.size == available.size { return choose_among(available, state, recovery) }
  choose_among(preferred, state, recovery) else choose_among(available, state, recovery)
}

fn choose_among(candidates: [Proof], state: State, recovery: Recovery) -> Proof? {
  options = weighing.Options {
    passed: recovery.passed(),
    available: candidates,
    spare_colleagues: spare_colleagues(state, recovery),
  }

  weighing.next_proof(options, state.policy.strength_needed)
}
