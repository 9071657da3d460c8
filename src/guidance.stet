// Which proofs a claimant can still give, and which to request.
part ways_in

import json { Json }
import ./policy { Proof }
import ./recovery { Recovery }
import ./state { State }
import ./weighing

pub type Availability =
  | available
  | passed
  | lost
  | locked
  | not_set_up  // The account has no code, or no colleague, left to give it with.

pub Availability is Json

pub fn availability(state: State, recovery: Recovery, proof: Proof, now: Moment) -> Availability {
  claim if state.policy.proofs.has(proof) {
    (result is :available) == can_be_given(state, recovery, proof, now)
  }

  if recovery.passed().has(proof) { return :passed }

  account = state.account(recovery.account)
  if account.has_lost_device_for(proof) { return :lost }
  if account.is_locked(proof.method, now) { return :locked }

  is_set_up = match proof.method {
    :backup_code => not account.unused_codes.is_empty()
    :colleague => spare_colleagues(state, recovery) > 0
    :desk => true
  }

  if is_set_up { :available } else { :not_set_up }
}

// The account's list may name someone twice, but they can still give only one proof.
fn spare_colleagues(state: State, recovery: Recovery) -> Size {
  claim if result > 0 { has_spare_colleague(state, recovery) }
  claim result == spare_count(state, recovery)

  Set.of(state.account(recovery.account).colleagues).keys().count(name => {
    state.account(name).token is not none and not recovery.has_witness(name)
  })
}

spec fn has_spare_colleague(state: State, recovery: Recovery) -> Bool {
  any name in state.account(recovery.account).colleagues {
    state.accounts.row(name)?.token is not none and not recovery.has_witness(name)
  }
}

// A skipped or denied proof would still be accepted, so it's passed over only while there's a way
// in without any of those.
pub fn next_proof(state: State, recovery: Recovery, now: Moment) -> Proof? {
  // However much was skipped, a proof that has passed, or is lost or locked, is never requested.
  claim if result is some(proof) {
    account = state.account(recovery.account)
    state.policy.proofs.has(proof)
      and not recovery.passed().has(proof)
      and now >= account.failures_at(proof.method).locked_until
      and every device in proof.devices { not account.lost.has(device) }
  }

  // Nor is one that the account has no code or no colleague for.
  claim if result is some(proof) {
    account = state.account(recovery.account)
    match proof.method {
      :backup_code => account.unused_codes.size > 0
      :colleague => has_spare_colleague(state, recovery)
      :desk => true
    }
  }

  // Whoever has a way in is asked for a proof, and what they're asked for is part of a way in.
  claim if result is none and recovery.stage is :gathering {
    every way: List<Proof> {
      not (is_way_in(state, recovery, way, now) and has_more_to_give(recovery, way))
    }
  }

  claim if result is some(proof) {
    any way: List<Proof> { is_way_in(state, recovery, way, now) and way.has(proof) }
  }

  // They're asked again for a skipped or denied proof only if every way in takes one of those.
  claim if result is some(proof) and recovery.skipped.has(proof.name) {
    every way: List<Proof> {
      if is_way_in(state, recovery, way, now) and has_more_to_give(recovery, way) {
        takes_a_skipped_proof(recovery, way)
      }
    }
  }

  if recovery.stage is not :gathering { return none }

  available =
    state.policy.proofs.filter(proof => availability(state, recovery, proof, now) is :available)

  preferred = available.filter(proof => not recovery.has_skipped(proof))

  // With nothing left out, a second search would only repeat the first, which can be slow.
  if preferred.size == available.size {
    return choose_among(available, state, recovery, proof_only(now))
  }

  choose_among(preferred, state, recovery, proof_only(now))
    else choose_among(available, state, recovery, proof_only(now))
}

fn choose_among(
  candidates: [Proof],
  state: State,
  recovery: Recovery,
  now: ProofOnly<Moment>,
) -> Proof? {
  proved require every proof in candidates { can_be_given(state, recovery, proof, now) }
  claim if result is some(proof) {
    candidates.has(proof)
      and any way: List<Proof> { is_way_in(state, recovery, way, now) and way.has(proof) }
  }

  claim if result is none {
    every way: List<Proof> {
      if is_way_in(state, recovery, way, now) and has_more_to_give(recovery, way) {
        any proof in way {
          not has_passed(recovery, proof) and not candidates.has(proof)
        }
      }
    }
  }

  options = weighing.Options {
    passed: recovery.passed(),
    available: candidates,
    spare_colleagues: spare_colleagues(state, recovery),
  }

  prove every proof: Proof { options.passed.has(proof) == has_passed(recovery, proof) }
  prove every way: List<Proof> {
    way.sum(proof => options.colleagues_for(proof))
      == way.count(proof => proof.method is :colleague and not has_passed(recovery, proof))
  }

  weighing.next_proof(options, state.policy.strength_needed)
}
