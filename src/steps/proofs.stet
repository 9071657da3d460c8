// Giving a proof, failing at one and skipping one.
part of state

fn State.proof_named(self, name: Str) -> Proof {
  @policy.proofs.first_where(proof => proof.name == name)
    else fail error.bad_request("There's no such proof.", code: "unknown_proof")
}

pub fn State.skip(edit self, id: Str, proof_name: Str, now: Moment) {
  claim if succeeds { is_within_reach(old self, self, id) }
  claim if succeeds { @has_marked_skipped(old self, id, proof_name) }

  var recovery = @open_recovery(id, now)
  recovery.skipped.push_unique(@proof_named(proof_name).name)
  @recoveries.put(id, recovery)
}

// Returns the proof, or fails with the reason that it can't be given now. It needn't be the one
// that's requested, which may have changed while the claimant walked to the desk.
fn State.proof_to_give(
  self,
  staff: Staff,
  recovery: Recovery,
  name: Str,
  method: Method,
  now: Moment,
) -> Proof {
  if recovery.stage is not :gathering {
    fail error.conflict("This recovery takes no more proofs.", code: "not_gathering")
  }

  proof = @proof_named(name)
  if proof.method != method {
    fail error.bad_request("That proof is given in another way.", code: "wrong_method")
  }

  match guidance.availability(self, staff, recovery, proof, now) {
    :available => proof
    :passed => fail error.conflict("That proof has already passed.", code: "passed")
    :lost => fail error.conflict("That proof relies on a lost device.", code: "lost")
    :locked =>
      fail error.new(423, "Too many attempts have failed. Try again later.", code: "locked")
    :not_set_up =>
      fail error.conflict("This account has no way to give that proof.", code: "not_set_up")
  }
}

// Returns whether the code was right. A wrong one isn't a failure, since its count has to be saved.
pub fn State.try_code(
  edit self,
  staff: Staff,
  id: Str,
  proof_name: Str,
  code: Hash,
  now: Moment,
) -> Bool {
  claim if succeeds { is_within_reach(old self, self, id) }

  // A code is tried exactly when its proof can be given, and a right one passes it.
  claim succeeds == (old self).takes_proof(staff, id, proof_name, :backup_code, now)
  claim if succeeds and result { @has_added(old self, id, proof_name, :code(code)) }

  // During a lockout, even the right code is refused.
  claim if (old self).is_locked_out(id, :backup_code, now) { fails }
  claim if succeeds { result == (old self).is_unused_code(id, code) }

  // A wrong code is counted, and uses up none of the real ones.
  claim if succeeds and not result { @has_counted_failure(old self, id, :backup_code, now) }

  claim every other: Text {
    if other != code {
      @is_unused_code(id, other) == (old self).is_unused_code(id, other)
    }
  }

  var recovery = @recovery(id, now), account = @account(recovery.account)
  proof = @proof_to_give(staff, recovery, proof_name, :backup_code, now)
  is_right = account.spend_code(code)
  if is_right {
    recovery.evidence.push(Evidence { proof, source: :code(code) })
  } else {
    account.count_failure(proof.method, @policy, now)
  }

  @accounts.put(recovery.account, account)
  @advance(id, recovery, now)
  is_right
}

pub fn State.testify(
  edit self,
  staff: Staff,
  id: Str,
  witness: Witness,
  verdict: Verdict,
  now: Moment,
) {
  // A verdict is taken exactly when its proof can be given, by this person, for this account.
  claim succeeds
    == ((old self).takes_proof(staff, id, verdict.proof, method_of(:witness(witness)), now)
      and (old self).recoveries.row(id) is some(was)
      and was.account == verdict.account
      and may_confirm(old self, witness, was.account)
      and not guidance.has_testified(was, witness.person()))

  claim if succeeds and verdict.confirmed {
    @has_added(old self, id, verdict.proof, :witness(witness))
  }

  // During a lockout no verdict is taken, and otherwise a denial is counted.
  claim if (old self).is_locked_out(id, method_of(:witness(witness)), now) { fails }
  claim if succeeds and not verdict.confirmed {
    @has_counted_failure(old self, id, method_of(:witness(witness)), now)
      and @has_marked_skipped(old self, id, verdict.proof)
  }

  var recovery = @recovery(id, now)
  if recovery.account != verdict.account or not @may_testify(witness, recovery.account) {
    fail error.not_found()
  }

  proof = @proof_to_give(staff, recovery, verdict.proof, witness.method(), now)
  if recovery.has_witness(witness.person()) {
    fail error.conflict("One person can give only one proof.", code: "same_witness")
  }

  if verdict.confirmed {
    recovery.evidence.push(Evidence { proof, source: :witness(witness) })
  } else {
    recovery.skipped.push_unique(proof.name)
    _ = @accounts.update(
      recovery.account,
      account => account.count_failure(proof.method, @policy, now),
    )
  }

  @advance(id, recovery, now)
}

fn State.may_testify(self, witness: Witness, account: Str) -> Bool {
  witness.person() != account and match witness {
    :desk(_) => true
    :colleague(name, token) => @account(account).colleagues.any(colleague => colleague == name)
      and @account(name).token?.hash == token
  }
}

// The recovery takes proofs, and the one with this name and method can be given now.
spec fn State.takes_proof(
  self,
  staff: Staff,
  id: Str,
  name: Str,
  method: Method,
  now: Moment,
) -> Bool {
  @live_recovery(id, now) is some(recovery)
    and recovery.stage is :gathering
    and any proof in @policy.proofs {
      proof.name == name
        and proof.method == method
        and guidance.can_be_given(self, staff, recovery, proof, now)
    }
}

// The evidence is what it was `before`, and one more item.
spec fn State.has_added(self, before: State, id: Str, name: Str, source: Source) -> Bool {
  (some(was), some(recovery)) = (before.recoveries.row(id), @recoveries.row(id)) else return false
  recovery.evidence.last() is some(item)
    and recovery.evidence == was.evidence + [item]
    and item.proof.name == name
    and item.source == source
}

spec fn State.has_marked_skipped(self, before: State, id: Str, name: Str) -> Bool {
  (some(was), some(recovery)) = (before.recoveries.row(id), @recoveries.row(id)) else return false
  every other: Text {
    recovery.skipped.has(other) == (other == name or was.skipped.has(other))
  }
}

spec fn State.is_unused_code(self, id: Str, code: Hash) -> Bool {
  @recoveries.row(id) is some(recovery)
    and @accounts.row(recovery.account) is some(account)
    and account.unused_codes.has(code)
}

// The failed attempts at a method, on the account that this recovery is for.
pub spec fn State.failures_of(self, recovery: Recovery, method: Method) -> Failures {
  account = @accounts.row(recovery.account) else return Failures {}
  account.failures.get(method) else Failures {}
}

spec fn State.is_locked_out(self, id: Str, method: Method, now: Moment) -> Bool {
  @recoveries.row(id) is some(recovery) and now < @failures_of(recovery, method).locked_until
}

// There's one more failed attempt than `before`, and a whole lockout if that reaches the limit.
spec fn State.has_counted_failure(
  self,
  before: State,
  id: Str,
  method: Method,
  now: Moment,
) -> Bool {
  recovery = before.recoveries.row(id) else return false
  failures = @failures_of(recovery, method)
  failures.count == before.failures_of(recovery, method).count + 1
    and (failures.count < before.policy.max_failures
      or failures.locked_until >= now + Duration.from_seconds(before.policy.lockout_seconds))
    and @recoveries.row(id)?.evidence == recovery.evidence
}
