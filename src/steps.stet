// The steps of a recovery, as changes to the State. A step that fails is rolled back.
part of state

// Saves a recovery whose evidence or contacts may have changed. If the evidence is enough, each
// contact is to be sent a notice, and with no contacts the wait begins. If not, that's called off.
fn State.advance(edit self, id: Str, take recovery: Recovery, now: Moment) {
  is_enough = weighing.strength(recovery.passed()) >= @policy.strength_needed
  if recovery.is_open() and not is_enough {
    recovery.stage = :gathering
    recovery.notices = []
  } else if recovery.is_open() {
    contacts = @account(recovery.account).contacts
    recovery.address_notices(contacts.keys())
    if recovery.stage is :gathering { recovery.stage = :notifying }
    if recovery.stage is :notifying and contacts.is_empty() { @begin_wait(edit recovery, now) }
  }

  @recoveries.put(id, recovery)
}

fn State.begin_wait(edit self, edit recovery: Recovery, now: Moment) {
  var account = @account(recovery.account)
  until = account.begin_wait(@policy, recovery.promised_end(), now)
  recovery.stage = :waiting(until)
  recovery.expires = until + lifetime
  recovery.wait_seconds = (until - now).seconds()
  @accounts.put(recovery.account, account)
}

// The owner's or an administrator's report, which can't be taken back.
pub fn State.report_lost(edit self, name: Str, devices: [Name], now: Moment) {
  claim succeeds == (old self).takes_report(name, devices)
  claim if succeeds {
    @lists_as_lost(name, devices) and every device in devices { @is_beyond_claimants(name, device) }
  }

  @mark_lost(name, devices, now)
  _ = @accounts.update(name, account => account.make_firm(devices))
}

pub fn State.report_as_claimant(edit self, id: Str, devices: [Name], now: Moment) {
  claim if succeeds { is_within_reach(old self, self, id) }
  claim succeeds
    == ((old self).live_recovery(id, now) is some(was)
      and was.is_open()
      and (old self).takes_report(was.account, devices))

  claim if succeeds and (old self).recoveries.row(id) is some(was) {
    @lists_as_lost(was.account, devices) and @has_added_reports(old self, id, devices)
  }

  name = @open_recovery(id, now).account
  @mark_lost(name, devices, now)
  @add_reports(id, devices)
}

fn State.add_reports(edit self, id: Str, devices: [Name]) {
  claim identical(@policy, old @policy) and identical(@accounts, old @accounts)
  claim @recoveries.differs_only_at(old @recoveries, id)
  claim (old self).recoveries.row(id) is some(was)
    and @recoveries.row(id) is some(recovery)
    and @accounts.row(was.account) is some(account)
    and identical(recovery, Recovery { ..was, reports: recovery.reports })
    and (every report in recovery.reports { was.reports.has(report) or devices.has(report.device) })
    and every device in devices {
      if account.losses.get(device) is some(loss) {
        recovery.reports.has(Report { device, loss: loss.number })
      }
    }

  var recovery = @recoveries.get(id) else panic("the caller has found or added it")
  account = @account(recovery.account)
  for device in devices {
    if account.report_of(device) is some(report) { recovery.reports.push_unique(report) }
  }

  @recoveries.put(id, recovery)
}

// What every report does, whoever makes it.
fn State.mark_lost(edit self, name: Str, devices: [Name], now: Moment) {
  claim every id: Text {
    if succeeds and (old self).recoveries.row(id)?.account == name {
      is_within_reach(old self, self, id)
    }
  }

  // A report is recorded, and is refused only for an unknown account or device.
  claim if succeeds { @lists_as_lost(name, devices) }
  claim succeeds == (old self).takes_report(name, devices)
  claim if succeeds { @has_numbered(old self, name, devices) }
  claim if succeeds and (old self).accounts.row(name) is some(was) {
    @accounts.row(name) is some(account)
      and account.next_loss >= was.next_loss
      and every device in account.lost { is_same_or_new_loss(was, account, device) }
  }

  // It voids the evidence that relied on those devices, and calls off any wait that needed it.
  claim if succeeds {
    @is_as_sound_as(old self) and @brings_back_no_sheet_of(old self)
  }

  // Anyone can send one, so one that has no news mustn't go through the account's recoveries.
  claim if (old self).lists_as_lost(name, devices) { State.reassess never called }

  var account = error.found(@accounts.get(name))
  sheet_devices = @policy.sheet_devices()
  has_news = devices.any(device => not account.lost.has(device))
  spec was = account
  for device in devices {
    invariant every other: Name {
      if account.lost.has(other) and account.losses.get(other) is none {
        was.lost.has(other) and was.losses.get(other) is none
      }
    }

    // A misspelled name would otherwise leave the real device trusted.
    if not @policy.proofs.any(proof => proof.devices.has(device)) {
      fail error.bad_request("No proof relies on that device.", code: "unknown_device")
    }

    account.lose(device)

    // If this were left to `set_policy`, a stranger's reports could make it run out of time.
    if sheet_devices.has(device) { account.sheet_lost_as.push_unique(device) }
  }

  if not has_news { return }

  @accounts.put(name, account)
  @reassess_around(name, now)
}

// Only this recovery's report goes. If the loss went with it, a thief could undo the owner's report
// by making one too.
pub fn State.take_back(edit self, id: Str, device: Name, now: Moment) {
  claim if succeeds { is_within_reach(old self, self, id) }

  // It takes an open recovery's own report of the present loss, and a refusal changes nothing.
  claim succeeds
    == ((old self).live_recovery(id, now) is some(was)
      and was.is_open()
      and (old self).has_reported(id, device))

  claim if fails { identical(self, old self) }
  claim if succeeds {
    not @has_reported(id, device)
      and @has_only_withdrawn(old self, id, device)
      and identical(@policy, old @policy)
  }

  // The device is found exactly when nobody else's report of it stands.
  claim if succeeds and (old self).recoveries.row(id) is some(was) {
    if (old self).is_reported_by_another(was.account, device, id) {
      identical(@accounts, old @accounts)
    } else {
      @has_only_found(old self, was.account, device)
    }
  }

  // Whatever had been done with a lost device counts for nothing afterwards, in any recovery.
  claim every other: Text {
    if (old self).is_sound(other)
        and @live_recovery(other, now) is some(recovery)
        and recovery.is_open()
        and (old self).lists_as_lost(recovery.account, [device]) {
      every item in recovery.evidence { not item.proof.devices.has(device) }
    }
  }

  var recovery = @open_recovery(id, now)
  name = recovery.account
  account = @account(name)
  loss = error.found(account.losses.get(device))
  report = Report { device, loss: loss.number }
  if not account.lost.has(device) or not recovery.reports.has(report) { fail error.not_found() }

  recovery.reports.retain(other => other != report)
  @recoveries.put(id, recovery)
  others = @recoveries.count_by(it => it.report, (name, device, loss.number))
  spec rivals = @recoveries.rows_with(it => it.report, (name, device, loss.number))
  prove if others != 0 { rivals.has(rivals.keys()[0]) }
  prove if others != 0 { (old self).is_reported_by_another(name, device, id) }
  if others == 0 and not loss.is_firm { @mark_found(name, device) }
}

pub fn State.mark_found(edit self, name: Str, device: Name) {
  claim succeeds == ((old self).accounts.row(name) is some(was) and was.lost.has(device))
  claim if succeeds { @has_only_found(old self, name, device) }

  var account = error.found(@accounts.get(name))
  if not account.lost.has(device) { fail error.not_found() }
  account.lost.retain(lost => lost != device)
  account.sheet_lost_as.retain(lost => lost != device)
  _ = account.losses.swap_remove(device)
  @accounts.put(name, account)
}

pub fn State.issue_codes(edit self, name: Str, take codes: List<Hash>, now: Moment) {
  var account = error.found(@accounts.get(name))
  if codes.any(code => account.unused_codes.has(code)) { panic("new codes are random") }
  account.unused_codes = codes
  account.sheet_lost_as = []
  @accounts.put(name, account)

  // Whoever has the old sheet may have given one of its codes already.
  ids = @recoveries.all_with_key(it => it.rests_on, name).keys()
  @void_codes(name, ids)
  @reassess(ids, now)
}

// Some of these recoveries may be for other accounts, which this one's owner has vouched for.
fn State.void_codes(edit self, name: Str, ids: [Text]) {
  claim @has_only_dropped_codes_since(old self, name, ids)
  claim every id in ids { not @holds_code(id, name) }

  for done, id in ids {
    invariant @has_only_dropped_codes_since(old self, name, ids)
    invariant every i in 0..done { not @holds_code(ids[i], name) }

    _ = @recoveries.update(id, recovery => if recovery.account == name {
      recovery.evidence.retain(item => item.source is not :code(_))
    })
  }
}

pub fn State.set_policy(edit self, take policy: Policy, now: Moment) {
  claim @brings_back_no_sheet_of(old self)

  dropped = @policy.sheet_devices().filter(device => not policy.sheet_devices().has(device))
  for done, device in dropped {
    invariant @has_only_kept_sheets_lost_since(old self)
    invariant every i in 0..done { @has_kept_sheets_lost(dropped[i]) }

    @keep_sheets_lost(device)
  }

  @policy = policy

  // A proof knows which rows have one key of this index, but not which are in a range of keys.
  var ids = List<Text>()
  for urgency in 0..without_evidence {
    invariant every id: Text {
      if @recoveries.row(id) is some(recovery)
          and recovery.is_open()
          and recovery.urgency() < urgency {
        ids.has(id)
      }
    }

    ids += @recoveries.all_with_key(it => it.open, urgency).keys()
  }

  @reassess(ids, now)
}

// Call this before the policy stops saying that the device stands for the sheet of codes. It's for
// losses that were reported before the sheet was issued, before the device stood for it, or under
// a release that had no `sheet_lost_as`.
fn State.keep_sheets_lost(edit self, device: Name) {
  claim @has_only_kept_sheets_lost_since(old self) and @has_kept_sheets_lost(device)

  names = @accounts.all_with_key(it => it.lost_by_name, device).keys()
  for done, name in names {
    invariant @has_only_kept_sheets_lost_since(old self)
    invariant every i in 0..done {
      if @accounts.row(names[i]) is some(account) { account.sheet_lost_as.has(device) }
    }

    _ = @accounts.update(name, account => account.sheet_lost_as.push_unique(device))
  }
}

pub fn State.set_colleagues(edit self, name: Name, take colleagues: Colleagues, now: Moment) {
  var account = error.found(@accounts.get(name))
  error.check(not colleagues.has(name), "Nobody can vouch for themselves.")
  error.check(colleagues.all(colleague => @accounts.has(colleague)), "A colleague has no account.")
  account.colleagues = colleagues
  @accounts.put(name, account)
  @reassess_around(name, now)
}

pub fn State.set_contacts(edit self, name: Str, take contacts: Contacts, now: Moment) {
  // No link to a removed contact is left, so adding that contact again can't bring one back.
  claim if succeeds {
    every id: Text { @has_links_only_to(id, name, old contacts) }
  }

  var account = error.found(@accounts.get(name))
  @drop_links(name, kept: contacts)
  @drop_refused_notices(name)
  account.contacts = contacts
  @accounts.put(name, account)
  @reassess_around(name, now)
}

pub fn State.revoke_token(edit self, name: Str, now: Moment) {
  if not @accounts.update(name, account => { account.token = none }) { fail error.not_found() }
  @reassess_around(name, now)
}

pub fn State.close_account(edit self, name: Str, now: Moment) {
  @revoke_token(name, now)
  _ = @accounts.update(name, account => { account.is_closed = true })
}

// Call this after a change to an account that may void some evidence, or change who is to be told.
fn State.reassess_around(edit self, name: Str, now: Moment) {
  @reassess(@recoveries.all_with_key(it => it.rests_on, name).keys(), now)
}

// Void evidence is dropped for good. If it were only ignored, marking a phone as found would bring
// back what a thief had done with it.
fn State.reassess(edit self, ids: [Text], now: Moment) {
  claim @is_as_sound_as(old self) and every id in ids { @is_sound(id) }
  claim @is_only_reassessed_since(old self, now)

  for done, id in ids {
    invariant @is_as_sound_as(old self) and every i in 0..done { @is_sound(ids[i]) }
    invariant @is_only_reassessed_since(old self, now)

    var recovery = @recoveries.get(id) else panic("an index has only rows that exist")

    // One that has expired keeps nothing, so that no wait begins and brings it back.
    is_live = @is_live(recovery, now)
    recovery.evidence =
      recovery.evidence.filter(item => is_live and @still_counts(item, recovery.account))
    @advance(id, recovery, now)
  }
}

fn State.still_counts(self, item: Evidence, account: Str) -> Bool {
  @policy.proofs.has(item.proof)
    and not @account(account).has_lost_device_for(item.proof)
    and (item.source is not :witness(witness) or @may_testify(witness, account))
}
