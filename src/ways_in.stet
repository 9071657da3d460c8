// What it means for a claimant to have a way in, for the claims on `next_proof`. Those on
// `try_code` and `testify` show that `can_be_given` is what's really accepted.
part of guidance

spec fn has_passed(recovery: Recovery, proof: Proof) -> Bool {
  any item in recovery.evidence { item.proof == proof }
}

pub spec fn has_testified(recovery: Recovery, person: Str) -> Bool {
  any item in recovery.evidence {
    item.source is :witness(:colleague(name, _) | :desk(name)) and name == person
  }
}

spec fn is_spare(state: State, recovery: Recovery, colleague: Str) -> Bool {
  state.accounts.row(colleague)?.token is not none and not has_testified(recovery, colleague)
}

spec fn spare_count(state: State, recovery: Recovery) -> Int {
  account = state.accounts.row(recovery.account) else return 0
  Set.of(account.colleagues).keys().count(colleague => is_spare(state, recovery, colleague))
}

// It takes for granted that the desk has someone who hasn't given a proof yet.
pub spec fn can_be_given(state: State, recovery: Recovery, proof: Proof, now: Moment) -> Bool {
  account = state.accounts.row(recovery.account) else return false
  state.policy.proofs.has(proof)
    and not has_passed(recovery, proof)
    and (every device in proof.devices { not account.lost.has(device) })
    and now >= state.failures_of(recovery, proof.method).locked_until
    and match proof.method {
      :backup_code => account.unused_codes.size > 0
      :colleague => spare_count(state, recovery) > 0
      :desk => true
    }
}

// Independent proofs that are enough, each of which has passed or can be given now.
spec fn is_way_in(state: State, recovery: Recovery, way: [Proof], now: Moment) -> Bool {
  weighing.are_independent(way)
    and (every proof in way {
      has_passed(recovery, proof) or can_be_given(state, recovery, proof, now)
    })
    and weighing.worth(way) >= state.policy.strength_needed
    and way.count(proof => proof.method is :colleague and not has_passed(recovery, proof))
      <= spare_count(state, recovery)
}

spec fn has_more_to_give(recovery: Recovery, way: [Proof]) -> Bool {
  any proof in way { not has_passed(recovery, proof) }
}

spec fn takes_a_skipped_proof(recovery: Recovery, way: [Proof]) -> Bool {
  any proof in way {
    recovery.skipped.has(proof.name) and not has_passed(recovery, proof)
  }
}
