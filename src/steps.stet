// The steps of a recovery, as changes to the State. A step that fails is rolled back.
part of state

pub fn State.recovery(self, id: Str, now: Moment) -> Recovery {
  recovery = error.found(@recoveries.get(id))
  if now >= recovery.expires { fail error.not_found() }
  recovery
}

fn State.open_recovery(self, id: Str, now: Moment) -> Recovery {
  recovery = @recovery(id, now)
  if not recovery.is_open() {
    fail error.conflict("This recovery has ended.", code: "ended")
  }

  recovery
}

fn State.proof_named(self, name: Str) -> Proof {
  @policy.proofs.first_where(proof => proof.name == name)
    else fail error.bad_request("There's no such proof.", code: "unknown_proof")
}

pub fn State.start_recovery(edit self, id: Str, name: Str, token_hash: Str, now: Moment) {
  if not @accounts.has(name) { fail error.not_found() }
  @recoveries.insert(id, Recovery {
    account: name,
    token_hash,
    started: now,
    expires: now + lifetime,
  })
}

pub fn State.skip(edit self, id: Str, proof_name: Str, now: Moment) {
  var recovery = @open_recovery(id, now)
  recovery.skipped.push_unique(@proof_named(proof_name).name)
  @recoveries.put(id, recovery)
}

// Returns the proof, or fails with the reason that it can't be given now. It needn't be the one
// that's requested, which may have changed while the claimant walked to the desk.
fn State.proof_to_give(self, recovery: Recovery, name: Str, method: Method, now: Moment) -> Proof {
  if recovery.stage is not :gathering {
    fail error.conflict("This recovery takes no more proofs.", code: "not_gathering")
  }

  proof = @proof_named(name)
  if proof.method != method {
    fail error.bad_request("That proof is given in another way.", code: "wrong_method")
  }

  match guidance.availability(self, recovery, proof, now) {
    :available => proof
    :passed => fail error.conflict("That proof has already passed.", code: "passed")
    :locked =>
      fail error.new(423, "Too many attempts have failed. Try again later.", code: "locked")
    :not_set_up =>
      fail error.conflict("This account has no way to give that proof.", code: "not_set_up")
  }
}

// Returns whether the code was right. A wrong one isn't a failure, since its count has to be saved.
pub fn State.try_code(edit self, id: Str, proof_name: Str, code: Hash, now: Moment) -> Bool {
  var recovery = @recovery(id, now), account = @account(recovery.account)
  proof = @proof_to_give(recovery, proof_name, :backup_code, now)
  is_right = account.spend_code(code)
  if is_right {
    recovery.evidence.push(Evidence { proof, source: :code(code) })
  } else {
    account.count_failure(proof.method, @policy, now)
  }

  @accounts.put(recovery.account, account)
  @advance(id, recovery, now)
  is_right
}

pub fn State.testify(edit self, id: Str, witness: Witness, verdict: Verdict, now: Moment) {
  var recovery = @recovery(id, now)
  if recovery.account != verdict.account or not @may_testify(witness, recovery.account) {
    fail error.not_found()
  }

  proof = @proof_to_give(recovery, verdict.proof, witness.method(), now)
  if recovery.has_witness(witness.person()) {
    fail error.conflict("One person can give only one proof.", code: "same_witness")
  }

  if verdict.confirmed {
    recovery.evidence.push(Evidence { proof, source: :witness(witness) })
  } else {
    recovery.skipped.push_unique(proof.name)
    _ = @accounts.update(
      recovery.account,
      account => account.count_failure(proof.method, @policy, now),
    )
  }

  @advance(id, recovery, now)
}

fn State.may_testify(self, witness: Witness, account: Str) -> Bool {
  witness.person() != account and match witness {
    :desk(_) => true
    :colleague(name, token) => @account(account).colleagues.any(colleague => colleague == name)
      and @account(name).token?.hash == token
  }
}

// Saves a recovery whose evidence may have changed, and begins its wait if that's now enough.
fn State.advance(edit self, id: Str, take recovery: Recovery, now: Moment) {
  is_enough = weighing.strength(recovery.passed()) >= @policy.strength_needed
  if recovery.stage is :gathering and is_enough {
    var account = @account(recovery.account)
    until = account.begin_wait(@policy, now)
    recovery.stage = :waiting(until)
    recovery.expires = until + lifetime
    @accounts.put(recovery.account, account)
  }

  @recoveries.put(id, recovery)
}

// It's still in time once the wait is over, for as long as the token hasn't been collected.
pub fn State.cancel(edit self, id: Str, now: Moment) {
  var recovery = @recovery(id, now)
  recovery.stage = :canceled
  @recoveries.put(id, recovery)
}
