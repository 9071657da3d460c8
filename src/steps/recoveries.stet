// Starting a recovery, and the ways in which it ends.
part of state

pub fn State.recovery(self, id: Str, now: Moment) -> Recovery {
  recovery = error.found(@recoveries.get(id))
  if not @is_live(recovery, now) { fail error.not_found() }
  recovery
}

// A recovery that isn't live is treated as if it had already been removed.
pub fn State.is_live(self, recovery: Recovery, now: Moment) -> Bool {
  not @account(recovery.account).is_closed and now < recovery.expires
}

pub fn State.open_recovery(self, id: Str, now: Moment) -> Recovery {
  recovery = @recovery(id, now)
  if not recovery.is_open() { fail ended() }

  recovery
}

fn ended() -> error.Error { error.conflict("This recovery has ended.", code: "ended") }

pub fn State.start_recovery(
  edit self,
  id: Str,
  name: Str,
  token_hash: Str,
  now: Moment,
  lost: [Name] = [],
) {
  claim if succeeds {
    @lists_as_lost(name, lost) and @has_added_reports(old self, id, lost)
  }

  @mark_lost(name, lost, now)
  if @account(name).is_closed { fail error.not_found() }
  @recoveries.insert(id, Recovery {
    account: name,
    token_hash,
    started: now,
    expires: now + lifetime,
  })

  @add_reports(id, lost)
}

// Nobody is left who could take back its reports, so those losses become firm.
pub fn State.remove_recovery(edit self, id: Str) {
  recovery = @recoveries.get(id) else return
  if not recovery.reports.is_empty() {
    _ = @accounts.update(recovery.account, account => {
      standing = recovery.reports.filter(report => account.report_of(report.device) == report)
      account.make_firm(standing.map(report => report.device))
    })
  }

  @recoveries.remove(id)
}

// It's still in time once the wait is over, for as long as the token hasn't been collected.
pub fn State.cancel(edit self, id: Str, now: Moment) {
  claim succeeds == ((old self).live_recovery(id, now) is some(was) and was.stage is not :completed)
  claim if succeeds { @recoveries.row(id)?.stage == some(:canceled) }

  var recovery = @recovery(id, now)
  if recovery.stage is :completed { fail ended() }
  recovery.stage = :canceled
  @recoveries.put(id, recovery)
}

// Gives the account a new token, in place of whichever it had.
pub fn State.finish(edit self, id: Str, token_hash: Str, now: Moment) {
  claim if succeeds { is_within_reach(old self, self, id) }

  // A wait that's over gives the token, if the evidence still stands.
  claim if (old self).live_recovery(id, now) is some(was)
      and was.stage is :waiting(until)
      and now >= until
      and (old self).accounts.row(was.account) is some(owner)
      and has_enough_evidence(old self, owner, was) {
    succeeds and @accounts.row(was.account)?.token?.hash == token_hash
  }

  // The evidence is enough with each device counted once, and with none of those that were lost.
  claim if succeeds and (old self).recoveries.row(id) is some(was) and was.stage is not :completed {
    proofs = weighing.counted(was.passed())
    weighing.are_independent(proofs)
      and proofs.sum(proof => proof.strength) >= (old self).policy.strength_needed
      and (old self).accounts.row(was.account) is some(owner)
      and every proof in proofs {
        every device in owner.lost { not proof.devices.has(device) }
      }
  }

  var recovery = @recovery(id, now), account = @account(recovery.account)
  if @why_not_finish(id, recovery, now) is some(refusal) { fail refusal }

  account.token = Token { hash: token_hash, recovery: id }
  if recovery.stage is not :completed {
    account.failures = Map()
    recovery.stage = :completed
    recovery.expires = now + retry_window
  }

  @accounts.put(recovery.account, account)
  @recoveries.put(id, recovery)
  @cancel_rivals(recovery.account)
  @reassess_around(recovery.account, now)
}

fn State.why_not_finish(self, id: Str, recovery: Recovery, now: Moment) -> error.Error? {
  is_enough = weighing.strength(recovery.passed()) >= @policy.strength_needed
    and recovery.evidence.all(item => @still_counts(item, recovery.account))
  match recovery.stage {
    :waiting(until) if is_enough and now >= until => none
    :notifying | :waiting(_) if is_enough =>
      error.conflict("The waiting period isn't over.", code: "still_waiting")
    :gathering | :notifying | :waiting(_) =>
      error.conflict("More evidence is needed.", code: "not_enough")
    :completed if @account(recovery.account).token?.recovery == id => none
    :completed | :canceled => ended()
  }
}

// Evidence that others had gathered mustn't take the account straight back.
fn State.cancel_rivals(edit self, name: Str) {
  claim @has_only_canceled_since(old self, name)

  for other in @recoveries.all_with_key(it => it.rests_on, name).keys() {
    _ = @recoveries.update(other, rival => {
      if rival.account == name and rival.is_open() { rival.stage = :canceled }
    })
  }
}

pub spec fn State.live_recovery(self, id: Str, now: Moment) -> Recovery? {
  recovery = try @recoveries.row(id)
  account = try @accounts.row(recovery.account)
  if now < recovery.expires and not account.is_closed { recovery } else { none }
}

// Nothing has changed, except that some of this account's open recoveries have been canceled.
spec fn State.has_only_canceled_since(self, earlier: State, name: Str) -> Bool {
  identical(@policy, earlier.policy) and identical(@accounts, earlier.accounts) and every id: Text {
    match (earlier.recoveries.row(id), @recoveries.row(id)) {
      (some(was), some(recovery)) => identical(recovery, was)
        or (was.account == name
          and was.is_open()
          and identical(recovery, Recovery { ..was, stage: :canceled }))
      (was, recovery) => was is none and recovery is none
    }
  }
}
