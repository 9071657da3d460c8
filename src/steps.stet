// The steps of a recovery, as changes to the State. A step that fails is rolled back.
part of state

// Saves a recovery whose evidence or contacts may have changed. If the evidence is enough, each
// contact is to be sent a notice, and with no contacts the wait begins. If not, that's called off.
fn State.advance(edit self, id: Str, take recovery: Recovery, now: Moment) {
  is_enough = weighing.strength(recovery.passed()) >= @policy.strength_needed
  if recovery.is_open() and not is_enough {
    recovery.stage = :gathering
    recovery.notices = []
  } else if recovery.is_open() {
    contacts = @account(recovery.account).contacts
    recovery.address_notices(contacts.keys())
    if recovery.stage is :gathering { recovery.stage = :notifying }
    if recovery.stage is :notifying and contacts.is_empty() { @begin_wait(edit recovery, now) }
  }

  @recoveries.put(id, recovery)
}

fn State.begin_wait(edit self, edit recovery: Recovery, now: Moment) {
  var account = @account(recovery.account)
  until = account.begin_wait(@policy, recovery.promised_end(), now)
  recovery.stage = :waiting(until)
  recovery.expires = until + lifetime
  recovery.wait_seconds = (until - now).seconds()
  @accounts.put(recovery.account, account)
}

pub fn State.set_policy(edit self, take policy: Policy, now: Moment) {
  claim @brings_back_no_sheet_of(old self)

  dropped = @policy.sheet_devices().filter(device => not policy.sheet_devices().has(device))
  for done, device in dropped {
    invariant @has_only_kept_sheets_lost_since(old self)
    invariant every i in 0..done { @has_kept_sheets_lost(dropped[i]) }

    @keep_sheets_lost(device)
  }

  @policy = policy

  // A proof knows which rows have one key of this index, but not which are in a range of keys.
  var ids = List<Text>()
  for urgency in 0..without_evidence {
    invariant every id: Text {
      if @recoveries.row(id) is some(recovery)
          and recovery.is_open()
          and recovery.urgency() < urgency {
        ids.has(id)
      }
    }

    ids += @recoveries.all_with_key(it => it.open, urgency).keys()
  }

  @reassess(ids, now)
}

pub fn State.set_colleagues(edit self, name: Name, take colleagues: Colleagues, now: Moment) {
  var account = error.found(@accounts.get(name))
  error.check(not colleagues.has(name), "Nobody can vouch for themselves.")
  error.check(colleagues.all(colleague => @accounts.has(colleague)), "A colleague has no account.")
  account.colleagues = colleagues
  @accounts.put(name, account)
  @reassess_around(name, now)
}

pub fn State.set_contacts(edit self, name: Str, take contacts: Contacts, now: Moment) {
  // No link to a removed contact is left, so adding that contact again can't bring one back.
  claim if succeeds {
    every id: Text { @has_links_only_to(id, name, old contacts) }
  }

  var account = error.found(@accounts.get(name))
  @drop_links(name, kept: contacts)
  @drop_refused_notices(name)
  account.contacts = contacts
  @accounts.put(name, account)
  @reassess_around(name, now)
}

pub fn State.revoke_token(edit self, name: Str, now: Moment) {
  if not @accounts.update(name, account => { account.token = none }) { fail error.not_found() }
  @reassess_around(name, now)
}

pub fn State.close_account(edit self, name: Str, now: Moment) {
  @revoke_token(name, now)
  _ = @accounts.update(name, account => { account.is_closed = true })
}

// Call this after a change to an account that may void some evidence, or change who is to be told.
fn State.reassess_around(edit self, name: Str, now: Moment) {
  @reassess(@recoveries.all_with_key(it => it.rests_on, name).keys(), now)
}

// Void evidence is dropped for good. If it were only ignored, marking a phone as found would bring
// back what a thief had done with it.
fn State.reassess(edit self, ids: [Text], now: Moment) {
  claim @is_as_sound_as(old self) and every id in ids { @is_sound(id) }
  claim @is_only_reassessed_since(old self, now)

  for done, id in ids {
    invariant @is_as_sound_as(old self) and every i in 0..done { @is_sound(ids[i]) }
    invariant @is_only_reassessed_since(old self, now)

    var recovery = @recoveries.get(id) else panic("an index has only rows that exist")

    // One that has expired keeps nothing, so that no wait begins and brings it back.
    is_live = @is_live(recovery, now)
    recovery.evidence =
      recovery.evidence.filter(item => is_live and @still_counts(item, recovery.account))
    @advance(id, recovery, now)
  }
}

fn State.still_counts(self, item: Evidence, account: Str) -> Bool {
  @policy.proofs.has(item.proof)
    and not @account(account).has_lost_device_for(item.proof)
    and (item.source is not :witness(witness) or @may_testify(witness, account))
}
