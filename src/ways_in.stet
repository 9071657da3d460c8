// What it means for a claimant to have a way in, for the claims on `next_proof`. Those on
// `try_code` and `testify` show that `can_be_given` is what's really accepted.
part of guidance

spec fn has_passed(recovery: Recovery, proof: Proof) -> Bool {
  any item in recovery.evidence { item.proof == proof }
}

pub spec fn has_testified(recovery: Recovery, person: Str) -> Bool {
  any item in recovery.evidence {
    item.source is :witness(:colleague(name, _) | :desk(name)) and name == person
  }
}

spec fn is_spare_colleague(state: State, recovery: Recovery, colleague: Str) -> Bool {
  state.accounts.row(colleague)?.token is not none and not has_testified(recovery, colleague)
}

spec fn is_spare_staff(staff: Staff, recovery: Recovery, person: Str) -> Bool {
  staff.names.has(person) and person != recovery.account and not has_testified(recovery, person)
}

spec fn colleagues_left(state: State, recovery: Recovery) -> Int {
  account = state.accounts.row(recovery.account) else return 0
  Set.of(account.colleagues).keys().count(name => is_spare_colleague(state, recovery, name))
}

spec fn staff_left(staff: Staff, recovery: Recovery) -> Int {
  staff.names.keys().count(name => is_spare_staff(staff, recovery, name))
}

// Those who could give either kind of proof, but can still give only one.
spec fn left_as_both(state: State, staff: Staff, recovery: Recovery) -> Int {
  account = state.accounts.row(recovery.account) else return 0
  Set.of(account.colleagues).keys().count(name => {
    is_spare_colleague(state, recovery, name) and is_spare_staff(staff, recovery, name)
  })
}

pub spec fn can_be_given(
  state: State,
  staff: Staff,
  recovery: Recovery,
  proof: Proof,
  now: Moment,
) -> Bool {
  account = state.accounts.row(recovery.account) else return false
  state.policy.proofs.has(proof)
    and not has_passed(recovery, proof)
    and (every device in proof.devices { not account.lost.has(device) })
    and now >= state.failures_of(recovery, proof.method).locked_until
    and match proof.method {
      :backup_code => account.unused_codes.size > 0 and account.sheet_lost_as.size == 0
      :colleague => colleagues_left(state, recovery) > 0
      :desk => staff_left(staff, recovery) > 0
    }
}

spec fn still_to_give(recovery: Recovery, way: [Proof], method: Method) -> Int {
  way.count(proof => proof.method == method and not has_passed(recovery, proof))
}

// There's a different person for each colleague's or desk proof that's still to be given.
spec fn has_enough_people(state: State, staff: Staff, recovery: Recovery, way: [Proof]) -> Bool {
  (vouches, checks) =
    (still_to_give(recovery, way, :colleague), still_to_give(recovery, way, :desk))
  (colleagues, clerks) = (colleagues_left(state, recovery), staff_left(staff, recovery))
  vouches <= colleagues
    and checks <= clerks
    and vouches + checks <= colleagues + clerks - left_as_both(state, staff, recovery)
}

// Independent proofs that are enough, each of which has passed or can be given now.
spec fn is_way_in(
  state: State,
  staff: Staff,
  recovery: Recovery,
  way: [Proof],
  now: Moment,
) -> Bool {
  weighing.are_independent(way)
    and (every proof in way {
      has_passed(recovery, proof) or can_be_given(state, staff, recovery, proof, now)
    })
    and weighing.worth(way) >= state.policy.strength_needed
    and has_enough_people(state, staff, recovery, way)
}

spec fn has_more_to_give(recovery: Recovery, way: [Proof]) -> Bool {
  any proof in way { not has_passed(recovery, proof) }
}

spec fn takes_a_skipped_proof(recovery: Recovery, way: [Proof]) -> Bool {
  any proof in way {
    recovery.skipped.has(proof.name) and not has_passed(recovery, proof)
  }
}
