// The rules about what passes as a proof, and about the attempts that fail.
part of state

inline fn evidence_rules(before: State, after: State, edit tx: Tx) {
  codes_are_spent = after.recoveries.all_changes(before.recoveries, (_, was, row) => {
    row is not some(recovery) or new_codes_are_spent(before, after, was, recovery)
  })

  kept_codes_are_spent =
    tx.keeps_rule("a code counts only in the change that spends it", codes_are_spent)
  proved require kept_codes_are_spent

  nothing_repeats = after.recoveries.all_changes(before.recoveries, (_, was, row) => {
    row is not some(later)
      or has_no_repeats(later.evidence)
      or (was is some(earlier) and not has_no_repeats(earlier.evidence))
  })

  kept_nothing_repeats =
    tx.keeps_rule("a recovery has each proof and each person only once", nothing_repeats)
  proved require kept_nothing_repeats

  witnesses_speak = all_new_evidence(before, after, (_, recovery, item) => {
    item.source is not :witness(witness)
      or (is_caller(witness, tx.user_id, tx.role)
        and may_confirm(before, witness, recovery.account))
  })

  kept_witnesses_speak = tx.keeps_rule(
    "a witness's word is added only by them, and only if they may give it",
    witnesses_speak,
  )
  proved require kept_witnesses_speak

  proofs_are_defined = all_new_evidence(before, after, (_, _, item) => {
    before.policy.proofs.has(item.proof) and item.proof.method == method_of(item.source)
  })

  kept_proofs_are_defined =
    tx.keeps_rule("a proof passes only in the way that the policy says", proofs_are_defined)
  proved require kept_proofs_are_defined
}

inline fn lockout_rules(before: State, after: State, edit tx: Tx) {
  failures_stay = all_account_edits(before, after, (_, was, account) => {
    keeps_failures(was, account) or is_just_recovered(before, after, account)
  })

  kept_failures_stay = tx.keeps_rule(
    "failed attempts and lockouts are reset only by a completed recovery",
    failures_stay,
  )
  proved require kept_failures_stay

  lockouts_hold = all_new_evidence(before, after, (_, recovery, item) => {
    before.accounts.get(recovery.account) is some(account)
      and tx.now >= account.failures_at(item.proof.method).locked_until
  })

  kept_lockouts_hold = tx.keeps_rule("no proof passes during its lockout", lockouts_hold)
  proved require kept_lockouts_hold
}

fn new_codes_are_spent(before: State, after: State, was: Recovery?, recovery: Recovery) -> Bool {
  recovery.evidence.all(item => {
    :code(code) = item.source else return true
    (was is some(earlier) and earlier.evidence.has(item))
      or (before.has_code(recovery.account, code) and not after.has_code(recovery.account, code))
  })
}

fn State.has_code(self, name: Str, code: Hash) -> Bool {
  @accounts.get(name) is some(account) and account.unused_codes.has(code)
}

fn has_no_repeats(items: [Evidence]) -> Bool {
  every i in 0..items.size {
    every j in 0..i {
      items[j].proof != items[i].proof and not are_by_one_person(items[j], items[i])
    }
  }
}

fn are_by_one_person(one: Evidence, other: Evidence) -> Bool {
  (:witness(first), :witness(second)) = (one.source, other.source) else return false
  first.person() == second.person()
}

fn is_caller(witness: Witness, user_id: Str, role: Int) -> Bool {
  match witness {
    :colleague(name, _) =>
      role == roles.not_staff and user_id.strip_prefix("employee:") == some(name[..])
    :desk(name) => role >= roles.desk and user_id == name
  }
}

fn may_confirm(state: State, witness: Witness, name: Str) -> Bool {
  account = state.accounts.get(name) else return false
  match witness {
    :colleague(colleague, token) => colleague != name
      and account.colleagues.any(named => named == colleague)
      and state.accounts.get(colleague)?.token?.hash == token
    :desk(clerk) => clerk != name
  }
}

fn method_of(source: Source) -> Method {
  match source {
    :code(_) => :backup_code
    :witness(:colleague(_, _)) => :colleague
    :witness(:desk(_)) => :desk
  }
}

fn keeps_failures(was: Account, account: Account) -> Bool {
  Method.all.all(method => {
    (earlier, later) = (was.failures_at(method), account.failures_at(method))
    later.count >= earlier.count and later.locked_until >= earlier.locked_until
  })
}

fn is_just_recovered(before: State, after: State, account: Account) -> Bool {
  id = account.token?.recovery else return false
  before.recoveries.get(id)?.stage is some(:waiting(_))
    and after.recoveries.get(id)?.stage == some(:completed)
}
