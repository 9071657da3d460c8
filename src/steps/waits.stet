// Keeping each recovery's stage true to its evidence, which begins its wait or calls it off.
part of state

// Saves a recovery whose evidence or contacts may have changed. If the evidence is enough, each
// contact is to be sent a notice, and with no contacts the wait begins. If not, that's called off.
fn State.advance(edit self, id: Str, take recovery: Recovery, now: Moment) {
  is_enough = weighing.strength(recovery.passed()) >= @policy.strength_needed
  if recovery.is_open() and not is_enough {
    recovery.stage = :gathering
    recovery.notices = []
  } else if recovery.is_open() {
    contacts = @account(recovery.account).contacts
    recovery.address_notices(contacts.keys())
    if recovery.stage is :gathering { recovery.stage = :notifying }
    if recovery.stage is :notifying and contacts.is_empty() { @begin_wait(edit recovery, now) }
  }

  @recoveries.put(id, recovery)
}

fn State.begin_wait(edit self, edit recovery: Recovery, now: Moment) {
  var account = @account(recovery.account)
  until = account.begin_wait(@policy, recovery.promised_end(), now)
  recovery.stage = :waiting(until)
  recovery.expires = until + lifetime
  recovery.wait_seconds = (until - now).seconds()
  @accounts.put(recovery.account, account)
}

// Call this after a change to an account that may void some evidence, or change who is to be told.
fn State.reassess_around(edit self, name: Str, now: Moment) {
  @reassess(@recoveries.all_with_key(it => it.rests_on, name).keys(), now)
}

// Void evidence is dropped for good. If it were only ignored, marking a phone as found would bring
// back what a thief had done with it.
fn State.reassess(edit self, ids: [Text], now: Moment) {
  claim @is_as_sound_as(old self) and every id in ids { @is_sound(id) }
  claim @is_only_reassessed_since(old self, now)

  for done, id in ids {
    invariant @is_as_sound_as(old self) and every i in 0..done { @is_sound(ids[i]) }
    invariant @is_only_reassessed_since(old self, now)

    var recovery = @recoveries.get(id) else panic("an index has only rows that exist")

    // One that has expired keeps nothing, so that no wait begins and brings it back.
    is_live = @is_live(recovery, now)
    recovery.evidence =
      recovery.evidence.filter(item => is_live and @still_counts(item, recovery.account))
    @advance(id, recovery, now)
  }
}

fn State.still_counts(self, item: Evidence, account: Str) -> Bool {
  @policy.proofs.has(item.proof)
    and not @account(account).has_lost_device_for(item.proof)
    and (item.source is not :witness(witness) or @may_testify(witness, account))
}

// If the recovery is open, none of its evidence relies on a lost device, and it's notifying or
// waiting exactly when that evidence is enough. One that has expired is no exception, since the
// clock may go back.
spec fn State.is_sound(self, id: Str) -> Bool {
  recovery = @recoveries.row(id) else return true
  if not recovery.is_open() { return true }
  account = @accounts.row(recovery.account) else return false
  if account.is_closed { return true }
  (every item in recovery.evidence {
    every device in item.proof.devices { not account.lost.has(device) }
  })
    and (recovery.stage is :notifying | :waiting(_))
      == (weighing.best_total(recovery.evidence.map(item => item.proof)) >= @policy.strength_needed)
}

spec fn State.is_as_sound_as(self, earlier: State) -> Bool {
  every id: Text {
    if earlier.is_sound(id) { @is_sound(id) }
  }
}

// Nothing has changed, except that evidence has been dropped, notices have been added or dropped,
// and waits have begun or been called off.
spec fn State.is_only_reassessed_since(self, earlier: State, now: Moment) -> Bool {
  identical(@policy, earlier.policy)
    and every name: Text {
      match (earlier.accounts.row(name), @accounts.row(name)) {
        (some(was), some(account)) => account.wait_ends >= was.wait_ends
          and identical(account, Account { ..was, wait_ends: account.wait_ends })
        (was, account) => was is none and account is none
      }
    }
    and every id: Text {
      match (earlier.recoveries.row(id), @recoveries.row(id)) {
        (some(was), some(recovery)) => has_gained_nothing(was, recovery)
          and (was.stage == recovery.stage
            or (was.is_open()
              and recovery.is_open()
              and has_whole_wait(earlier, self, recovery, now)
              and (recovery.stage is not :waiting(_) or has_no_contacts(earlier, recovery))
              and (recovery.stage is not :gathering or recovery.notices.is_empty())))
        (was, recovery) => was is none and recovery is none
      }
    }
}

spec fn has_gained_nothing(was: Recovery, recovery: Recovery) -> Bool {
  recovery.account == was.account
    and recovery.token_hash == was.token_hash
    and recovery.skipped == was.skipped
    and recovery.links == was.links
    and recovery.reports == was.reports
    and identical(recovery.promises, was.promises)
    and recovery.firm_promise == was.firm_promise
    and (every item in recovery.evidence { was.evidence.has(item) })
    and (has_no_repeats(recovery.evidence) or not has_no_repeats(was.evidence))
}
