// The steps of a recovery, as changes to the State. A step that fails is rolled back.
part of state

pub fn State.recovery(self, id: Str, now: Moment) -> Recovery {
  recovery = error.found(@recoveries.get(id))
  if now >= recovery.expires { fail error.not_found() }
  recovery
}

fn State.proof_named(self, name: Str) -> Proof {
  @policy.proofs.first_where(proof => proof.name == name)
    else fail error.bad_request("There's no such proof.", code: "unknown_proof")
}

pub fn State.start_recovery(edit self, id: Str, name: Str, token_hash: Str, now: Moment) {
  if not @accounts.has(name) { fail error.not_found() }
  @recoveries.insert(id, Recovery {
    account: name,
    token_hash,
    started: now,
    expires: now + lifetime,
  })
}

pub fn State.skip(edit self, id: Str, proof_name: Str, now: Moment) {
  var recovery = @recovery(id, now)
  recovery.skipped.push_unique(@proof_named(proof_name).name)
  @recoveries.put(id, recovery)
}
