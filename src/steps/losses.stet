// Reporting a device lost, taking a report back, and finding the device. A loss belongs to the
// account, whoever reports it, so it holds for every recovery.
part of state

// The owner's or an administrator's report, which can't be taken back.
pub fn State.report_lost(edit self, name: Str, devices: [Name], now: Moment) {
  claim succeeds == (old self).takes_report(name, devices)
  claim if succeeds {
    @lists_as_lost(name, devices) and every device in devices { @is_beyond_claimants(name, device) }
  }

  @mark_lost(name, devices, now)
  _ = @accounts.update(name, account => account.make_firm(devices))
}

pub fn State.report_as_claimant(edit self, id: Str, devices: [Name], now: Moment) {
  claim if succeeds { is_within_reach(old self, self, id) }
  claim succeeds
    == ((old self).live_recovery(id, now) is some(was)
      and was.is_open()
      and (old self).takes_report(was.account, devices))

  claim if succeeds and (old self).recoveries.row(id) is some(was) {
    @lists_as_lost(was.account, devices) and @has_added_reports(old self, id, devices)
  }

  name = @open_recovery(id, now).account
  @mark_lost(name, devices, now)
  @add_reports(id, devices)
}

fn State.add_reports(edit self, id: Str, devices: [Name]) {
  claim identical(@policy, old @policy) and identical(@accounts, old @accounts)
  claim @recoveries.differs_only_at(old @recoveries, id)
  claim (old self).recoveries.row(id) is some(was)
    and @recoveries.row(id) is some(recovery)
    and @accounts.row(was.account) is some(account)
    and identical(recovery, Recovery { ..was, reports: recovery.reports })
    and (every report in recovery.reports { was.reports.has(report) or devices.has(report.device) })
    and every device in devices {
      if account.losses.get(device) is some(loss) {
        recovery.reports.has(Report { device, loss: loss.number })
      }
    }

  var recovery = @recoveries.get(id) else panic("the caller has found or added it")
  account = @account(recovery.account)
  for device in devices {
    if account.report_of(device) is some(report) { recovery.reports.push_unique(report) }
  }

  @recoveries.put(id, recovery)
}

// What every report does, whoever makes it.
fn State.mark_lost(edit self, name: Str, devices: [Name], now: Moment) {
  claim every id: Text {
    if succeeds and (old self).recoveries.row(id)?.account == name {
      is_within_reach(old self, self, id)
    }
  }

  // A report is recorded, and is refused only for an unknown account or device.
  claim if succeeds { @lists_as_lost(name, devices) }
  claim succeeds == (old self).takes_report(name, devices)
  claim if succeeds { @has_numbered(old self, name, devices) }
  claim if succeeds and (old self).accounts.row(name) is some(was) {
    @accounts.row(name) is some(account)
      and account.next_loss >= was.next_loss
      and every device in account.lost { is_same_or_new_loss(was, account, device) }
  }

  // It voids the evidence that relied on those devices, and calls off any wait that needed it.
  claim if succeeds {
    @is_as_sound_as(old self) and @brings_back_no_sheet_of(old self)
  }

  // Anyone can send one, so one that has no news mustn't go through the account's recoveries.
  claim if (old self).lists_as_lost(name, devices) { State.reassess never called }

  var account = error.found(@accounts.get(name))
  sheet_devices = @policy.sheet_devices()
  has_news = devices.any(device => not account.lost.has(device))
  spec was = account
  for done, device in devices {
    // The prover can do without these two, but only by a long search.
    invariant every i in 0..done { account.lost.has(devices[i]) }
    invariant account.next_loss >= was.next_loss
      and every other in account.lost { is_same_or_new_loss(was, account, other) }

    invariant every other: Name {
      if account.has_legacy_loss(other) { was.has_legacy_loss(other) }
    }

    // A misspelled name would otherwise leave the real device trusted.
    if not @policy.proofs.any(proof => proof.devices.has(device)) {
      fail error.bad_request("No proof relies on that device.", code: "unknown_device")
    }

    // If the sheet were left to `set_policy`, a stranger's reports could make that run out of time.
    account.lose(device, is_sheet: sheet_devices.has(device))
  }

  if not has_news { return }

  @accounts.put(name, account)
  @reassess_around(name, now)
}

// Only this recovery's report goes. If the loss went with it, a thief could undo the owner's report
// by making one too.
pub fn State.take_back(edit self, id: Str, device: Name, now: Moment) {
  claim if succeeds { is_within_reach(old self, self, id) }

  // It takes an open recovery's own report of the present loss, and a refusal changes nothing.
  claim succeeds
    == ((old self).live_recovery(id, now) is some(was)
      and was.is_open()
      and (old self).has_reported(id, device))

  claim if fails { identical(self, old self) }
  claim if succeeds {
    not @has_reported(id, device)
      and @has_only_withdrawn(old self, id, device)
      and identical(@policy, old @policy)
  }

  // The device is found exactly when nobody else's report of it stands.
  claim if succeeds and (old self).recoveries.row(id) is some(was) {
    if (old self).is_reported_by_another(was.account, device, id) {
      identical(@accounts, old @accounts)
    } else {
      @has_only_found(old self, was.account, device)
    }
  }

  // Whatever had been done with a lost device counts for nothing afterwards, in any recovery.
  claim every other: Text {
    if (old self).is_sound(other)
        and @live_recovery(other, now) is some(recovery)
        and recovery.is_open()
        and (old self).lists_as_lost(recovery.account, [device]) {
      every item in recovery.evidence { not item.proof.devices.has(device) }
    }
  }

  var recovery = @open_recovery(id, now)
  name = recovery.account
  account = @account(name)
  loss = error.found(account.losses.get(device))
  report = Report { device, loss: loss.number }
  if not account.lost.has(device) or not recovery.reports.has(report) { fail error.not_found() }

  recovery.reports.retain(other => other != report)
  @recoveries.put(id, recovery)
  others = @recoveries.count_by(it => it.report, (name, device, loss.number))

  // The count is of rows in an index, but the claims speak of another recovery that has a report.
  // These steps show the prover such a recovery, which is the first of those rows.
  spec rivals = @recoveries.rows_with(it => it.report, (name, device, loss.number))
  prove if others != 0 { rivals.has(rivals.keys()[0]) }
  prove if others != 0 { (old self).is_reported_by_another(name, device, id) }

  if others == 0 and not loss.is_firm { @mark_found(name, device) }
}

pub fn State.mark_found(edit self, name: Str, device: Name) {
  claim succeeds == ((old self).accounts.row(name) is some(was) and was.lost.has(device))
  claim if succeeds { @has_only_found(old self, name, device) }

  var account = error.found(@accounts.get(name))
  if not account.lost.has(device) { fail error.not_found() }
  account.find(device)
  @accounts.put(name, account)
}

spec fn State.lists_as_lost(self, name: Str, devices: [Name]) -> Bool {
  @accounts.row(name) is some(account) and every device in devices { account.lost.has(device) }
}

spec fn State.takes_report(self, name: Str, devices: [Name]) -> Bool {
  @accounts.row(name) is not none and every device in devices {
    any proof in @policy.proofs { proof.devices.has(device) }
  }
}

// The recovery has a report of the device's present loss, and not just of an earlier one.
spec fn State.has_reported(self, id: Str, device: Name) -> Bool {
  recovery = @recoveries.row(id) else return false
  account = @accounts.row(recovery.account) else return false
  account.lost.has(device)
    and account.losses.get(device) is some(loss)
    and recovery.reports.has(Report { device, loss: loss.number })
}

// No taking back can end this loss.
spec fn State.is_beyond_claimants(self, name: Str, device: Name) -> Bool {
  account = @accounts.row(name) else return false
  account.losses.get(device)?.is_firm == some(true) or account.has_legacy_loss(device)
}

spec fn State.is_reported_by_another(self, name: Str, device: Name, id: Str) -> Bool {
  @is_beyond_claimants(name, device) or any other: Text {
    other != id and @recoveries.row(other)?.account == name and @has_reported(other, device)
  }
}

// Each of these losses has a number, unless it was already there as a legacy loss.
spec fn State.has_numbered(self, before: State, name: Str, devices: [Name]) -> Bool {
  (some(was), some(account)) = (before.accounts.row(name), @accounts.row(name)) else return false
  every device in devices {
    account.losses.get(device) is not none or was.has_legacy_loss(device)
  }
}

// The recovery has a report of each of these devices, unless its loss is a legacy one. It has
// gained no other.
spec fn State.has_added_reports(self, before: State, id: Str, devices: [Name]) -> Bool {
  recovery = @recoveries.row(id) else return false
  (every device in devices {
    @has_reported(id, device)
      or (before.accounts.row(recovery.account) is some(was) and was.has_legacy_loss(device))
  })
    and every report in recovery.reports {
      devices.has(report.device)
        or (before.recoveries.row(id) is some(was) and was.reports.has(report))
    }
}

// No recovery has changed, except for this one's reports of the device. So all evidence, skips,
// waits and notices are as they were.
spec fn State.has_only_withdrawn(self, earlier: State, id: Str, device: Name) -> Bool {
  (some(was), some(recovery)) = (earlier.recoveries.row(id), @recoveries.row(id)) else return false
  @recoveries.differs_only_at(earlier.recoveries, id)
    and identical(recovery, Recovery { ..was, reports: recovery.reports })
    and every report: Report {
      report.device == device or recovery.reports.has(report) == was.reports.has(report)
    }
}

// The account no longer has a loss of this device, and nothing else about any account has changed.
spec fn State.has_only_found(self, earlier: State, name: Str, device: Name) -> Bool {
  (some(was), some(account)) = (earlier.accounts.row(name), @accounts.row(name)) else return false
  @accounts.differs_only_at(earlier.accounts, name)
    and identical(account, Account {
      ..was,
      lost: account.lost,
      sheet_lost_as: account.sheet_lost_as,
      losses: account.losses,
    })
    and every other: Name {
      account.lost.has(other) == (other != device and was.lost.has(other))
        and account.sheet_lost_as.has(other) == (other != device and was.sheet_lost_as.has(other))
        and account.losses.get(other) == if other == device { none } else { was.losses.get(other) }
    }
}
