// Which proofs a claimant can still give, and which to request.
part ways_in

import json { Json }
import ./policy { Method, Proof }
import ./recovery { Recovery }
import ./roles { Staff }
import ./state { State }
import ./weighing { Spare }

pub type Availability =
  | available
  | passed
  | lost
  | locked
  | not_set_up  // There's no code, no colleague or nobody at the desk left to give it.

pub Availability is Json

pub fn availability(
  state: State,
  staff: Staff,
  recovery: Recovery,
  proof: Proof,
  now: Moment,
) -> Availability {
  claim if state.policy.proofs.has(proof) {
    (result is :available) == can_be_given(state, staff, recovery, proof, now)
  }

  if recovery.passed().has(proof) { return :passed }

  account = state.account(recovery.account)
  if account.has_lost_device_for(proof) { return :lost }
  if account.is_locked(proof.method, now) { return :locked }

  is_set_up = match proof.method {
    :backup_code => not account.unused_codes.is_empty()
    :colleague => spare_colleagues(state, recovery) > 0
    :desk => spare_staff(staff, recovery) > 0
  }

  if is_set_up { :available } else { :not_set_up }
}

fn can_vouch(state: State, recovery: Recovery, colleague: Str) -> Bool {
  state.account(colleague).token is not none and not recovery.has_witness(colleague)
}

fn can_check(recovery: Recovery, clerk: Str) -> Bool {
  clerk != recovery.account and not recovery.has_witness(clerk)
}

// The account's list may name someone twice, but they can still give only one proof.
fn spare_colleagues(state: State, recovery: Recovery) -> Size {
  claim result == colleagues_left(state, recovery)

  Set.of(state.account(recovery.account).colleagues)
    .keys()
    .count(name => can_vouch(state, recovery, name))
}

fn spare_staff(staff: Staff, recovery: Recovery) -> Size {
  claim result == staff_left(staff, recovery)

  staff.names.keys().count(name => can_check(recovery, name))
}

fn spare_people(state: State, staff: Staff, recovery: Recovery) -> Spare {
  claim result.colleagues == colleagues_left(state, recovery)
  claim result.staff == staff_left(staff, recovery)
  claim result.people == result.colleagues + result.staff - left_as_both(state, staff, recovery)

  (colleagues, clerks) = (spare_colleagues(state, recovery), spare_staff(staff, recovery))
  both = Set.of(state.account(recovery.account).colleagues).keys().count(name => {
    can_vouch(state, recovery, name) and staff.names.has(name) and can_check(recovery, name)
  })

  Spare { colleagues, staff: clerks, people: colleagues + clerks - both }
}

// A skipped or denied proof would still be accepted, so it's passed over only while there's a way
// in without any of those.
pub fn next_proof(state: State, staff: Staff, recovery: Recovery, now: Moment) -> Proof? {
  // However much was skipped, only a proof that would be accepted now is requested.
  claim if result is some(proof) { can_be_given(state, staff, recovery, proof, now) }

  // Whoever has a way in is asked for a proof, and what they're asked for is part of a way in.
  claim if result is none and recovery.stage is :gathering {
    every way: List<Proof> {
      not (is_way_in(state, staff, recovery, way, now) and has_more_to_give(recovery, way))
    }
  }

  claim if result is some(proof) {
    any way: List<Proof> {
      is_way_in(state, staff, recovery, way, now) and way.has(proof)
    }
  }

  // They're asked again for a skipped or denied proof only if every way in takes one of those.
  claim if result is some(proof) and recovery.skipped.has(proof.name) {
    every way: List<Proof> {
      if is_way_in(state, staff, recovery, way, now) and has_more_to_give(recovery, way) {
        takes_a_skipped_proof(recovery, way)
      }
    }
  }

  if recovery.stage is not :gathering { return none }

  available = state.policy.proofs.filter(
    proof => availability(state, staff, recovery, proof, now) is :available
  )

  preferred = available.filter(proof => not recovery.has_skipped(proof))

  // With nothing left out, a second search would only repeat the first, which can be slow.
  if preferred.size == available.size {
    return choose_among(available, state, staff, recovery, proof_only(now))
  }

  choose_among(preferred, state, staff, recovery, proof_only(now))
    else choose_among(available, state, staff, recovery, proof_only(now))
}

fn choose_among(
  candidates: [Proof],
  state: State,
  staff: Staff,
  recovery: Recovery,
  now: ProofOnly<Moment>,
) -> Proof? {
  proved require every proof in candidates { can_be_given(state, staff, recovery, proof, now) }
  claim if result is some(proof) {
    candidates.has(proof) and any way: List<Proof> {
      is_way_in(state, staff, recovery, way, now) and way.has(proof)
    }
  }

  claim if result is none {
    every way: List<Proof> {
      if is_way_in(state, staff, recovery, way, now) and has_more_to_give(recovery, way) {
        any proof in way {
          not has_passed(recovery, proof) and not candidates.has(proof)
        }
      }
    }
  }

  options = weighing.Options {
    passed: recovery.passed(),
    available: candidates,
    spare: spare_people(state, staff, recovery),
  }

  prove every proof: Proof { options.passed.has(proof) == has_passed(recovery, proof) }
  prove every way: List<Proof> {
    way.sum(proof => options.people_for(proof, :colleague))
      == still_to_give(recovery, way, :colleague)
  }

  prove every way: List<Proof> {
    way.sum(proof => options.people_for(proof, :desk)) == still_to_give(recovery, way, :desk)
  }

  weighing.next_proof(options, state.policy.strength_needed)
}
