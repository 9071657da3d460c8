// The terms that the claims about steps use. They read the rows themselves, and call none of the
// steps, so that one slip can't be in both.
part of state

spec fn State.lists_as_lost(self, name: Str, devices: [Name]) -> Bool {
  @accounts.row(name) is some(account) and every device in devices { account.lost.has(device) }
}

spec fn State.takes_report(self, name: Str, devices: [Name]) -> Bool {
  @accounts.row(name) is not none and every device in devices {
    any proof in @policy.proofs { proof.devices.has(device) }
  }
}

// The recovery has a report of the device's present loss, and not just of an earlier one.
spec fn State.has_reported(self, id: Str, device: Name) -> Bool {
  recovery = @recoveries.row(id) else return false
  account = @accounts.row(recovery.account) else return false
  account.lost.has(device)
    and account.losses.get(device) is some(loss)
    and recovery.reports.has(Report { device, loss: loss.number })
}

// The loss is firm, or an earlier release stored it.
spec fn State.is_beyond_claimants(self, name: Str, device: Name) -> Bool {
  @accounts.row(name) is some(account) and account.losses.get(device)?.is_firm != some(false)
}

spec fn State.is_reported_by_another(self, name: Str, device: Name, id: Str) -> Bool {
  @is_beyond_claimants(name, device) or any other: Text {
    other != id and @recoveries.row(other)?.account == name and @has_reported(other, device)
  }
}

// Each of these losses has a number, unless an earlier release stored it.
spec fn State.has_numbered(self, before: State, name: Str, devices: [Name]) -> Bool {
  (some(was), some(account)) = (before.accounts.row(name), @accounts.row(name)) else return false
  every device in devices {
    account.losses.get(device) is not none
      or (was.lost.has(device) and was.losses.get(device) is none)
  }
}

// The recovery has a report of each of these devices, unless an earlier release stored its loss.
// It has gained no other.
spec fn State.has_added_reports(self, before: State, id: Str, devices: [Name]) -> Bool {
  recovery = @recoveries.row(id) else return false
  (every device in devices {
    @has_reported(id, device)
      or (before.accounts.row(recovery.account) is some(was)
        and was.lost.has(device)
        and was.losses.get(device) is none)
  })
    and every report in recovery.reports {
      devices.has(report.device)
        or (before.recoveries.row(id) is some(was) and was.reports.has(report))
    }
}

// No recovery has changed, except for this one's reports of the device. So all evidence, skips,
// waits and notices are as they were.
spec fn State.has_only_withdrawn(self, earlier: State, id: Str, device: Name) -> Bool {
  (some(was), some(recovery)) = (earlier.recoveries.row(id), @recoveries.row(id)) else return false
  @recoveries.differs_only_at(earlier.recoveries, id)
    and identical(recovery, Recovery { ..was, reports: recovery.reports })
    and every report: Report {
      report.device == device or recovery.reports.has(report) == was.reports.has(report)
    }
}

// The account no longer has a loss of this device, and nothing else about any account has changed.
spec fn State.has_only_found(self, earlier: State, name: Str, device: Name) -> Bool {
  (some(was), some(account)) = (earlier.accounts.row(name), @accounts.row(name)) else return false
  @accounts.differs_only_at(earlier.accounts, name)
    and identical(account, Account {
      ..was,
      lost: account.lost,
      sheet_lost_as: account.sheet_lost_as,
      losses: account.losses,
    })
    and every other: Name {
      account.lost.has(other) == (other != device and was.lost.has(other))
        and account.sheet_lost_as.has(other) == (other != device and was.sheet_lost_as.has(other))
        and account.losses.get(other) == if other == device { none } else { was.losses.get(other) }
    }
}

// If the recovery is open, none of its evidence relies on a lost device, and it's notifying or
// waiting exactly when that evidence is enough. One that has expired is no exception, since the
// clock may go back.
spec fn State.is_sound(self, id: Str) -> Bool {
  recovery = @recoveries.row(id) else return true
  if not recovery.is_open() { return true }
  account = @accounts.row(recovery.account) else return false
  if account.is_closed { return true }
  (every item in recovery.evidence {
    every device in item.proof.devices { not account.lost.has(device) }
  })
    and (recovery.stage is :notifying | :waiting(_))
      == (weighing.best_total(recovery.evidence.map(item => item.proof)) >= @policy.strength_needed)
}

spec fn State.is_as_sound_as(self, earlier: State) -> Bool {
  every id: Text {
    if earlier.is_sound(id) { @is_sound(id) }
  }
}

// The loss of this device has made the account's codes lost, under this policy or an earlier one.
spec fn State.is_sheet_lost_as(self, name: Str, device: Name) -> Bool {
  account = @accounts.row(name) else return false
  account.lost.has(device)
    and (account.sheet_lost_as.has(device)
      or any proof in @policy.proofs { proof.method is :backup_code and proof.devices.has(device) })
}

// A sheet that was lost still is, unless its device has been found or none of its codes is left.
spec fn State.brings_back_no_sheet_of(self, earlier: State) -> Bool {
  every name: Text {
    if earlier.accounts.row(name) is some(was) and @accounts.row(name) is some(account) {
      every device in was.lost {
        if earlier.is_sheet_lost_as(name, device) {
          @is_sheet_lost_as(name, device)
            or not account.lost.has(device)
            or every code in was.unused_codes { not account.unused_codes.has(code) }
        }
      }
    }
  }
}

// An account that has gained a code has none from before, either unused or in an open recovery.
spec fn State.keeps_no_replaced_code_of(self, earlier: State) -> Bool {
  every name: Text {
    if earlier.accounts.row(name) is some(was)
        and @accounts.row(name) is some(account)
        and any code in account.unused_codes { not was.unused_codes.has(code) } {
      (every code in was.unused_codes { not account.unused_codes.has(code) })
        and every id: Text { not @holds_code(id, name) }
    }
  }
}

// This is an open recovery of that account, with a code among its evidence.
spec fn State.holds_code(self, id: Str, name: Str) -> Bool {
  @recoveries.row(id) is some(recovery)
    and recovery.account == name
    and recovery.is_open()
    and any item in recovery.evidence { item.source is :code(_) }
}

// Nothing has changed, except that evidence has been dropped, notices have been added or dropped,
// and waits have begun or been called off.
spec fn State.is_only_reassessed_since(self, earlier: State, now: Moment) -> Bool {
  identical(@policy, earlier.policy)
    and every name: Text {
      match (earlier.accounts.row(name), @accounts.row(name)) {
        (some(was), some(account)) => account.wait_ends >= was.wait_ends
          and identical(account, Account { ..was, wait_ends: account.wait_ends })
        (was, account) => was is none and account is none
      }
    }
    and every id: Text {
      match (earlier.recoveries.row(id), @recoveries.row(id)) {
        (some(was), some(recovery)) => has_gained_nothing(was, recovery)
          and (was.stage == recovery.stage
            or (was.is_open()
              and recovery.is_open()
              and has_whole_wait(earlier, self, recovery, now)
              and (recovery.stage is not :waiting(_) or has_no_contacts(earlier, recovery))
              and (recovery.stage is not :gathering or recovery.notices.is_empty())))
        (was, recovery) => was is none and recovery is none
      }
    }
}

spec fn has_gained_nothing(was: Recovery, recovery: Recovery) -> Bool {
  recovery.account == was.account
    and recovery.token_hash == was.token_hash
    and recovery.skipped == was.skipped
    and recovery.links == was.links
    and recovery.reports == was.reports
    and identical(recovery.promises, was.promises)
    and recovery.firm_promise == was.firm_promise
    and (every item in recovery.evidence { was.evidence.has(item) })
    and (has_no_repeats(recovery.evidence) or not has_no_repeats(was.evidence))
}

// Nothing has changed, except that those of these recoveries that are this account's have lost
// codes.
spec fn State.has_only_dropped_codes_since(self, earlier: State, name: Str, ids: [Text]) -> Bool {
  identical(@policy, earlier.policy) and identical(@accounts, earlier.accounts) and every id: Text {
    match (earlier.recoveries.row(id), @recoveries.row(id)) {
      (some(was), some(recovery)) => identical(recovery, was)
        or (ids.has(id)
          and was.account == name
          and identical(recovery, Recovery { ..was, evidence: recovery.evidence })
          and has_gained_nothing(was, recovery)
          and every item in was.evidence { item.source is :code(_) or recovery.evidence.has(item) })
      (was, recovery) => was is none and recovery is none
    }
  }
}

// Nothing has changed, except that some accounts' `sheet_lost_as` have grown.
spec fn State.has_only_kept_sheets_lost_since(self, earlier: State) -> Bool {
  identical(@policy, earlier.policy)
    and identical(@recoveries, earlier.recoveries)
    and every name: Text {
      match (earlier.accounts.row(name), @accounts.row(name)) {
        (some(was), some(account)) => identical(account, Account {
          ..was,
          sheet_lost_as: account.sheet_lost_as,
        }) and every device in was.sheet_lost_as { account.sheet_lost_as.has(device) }
        (was, account) => was is none and account is none
      }
    }
}

spec fn State.has_kept_sheets_lost(self, device: Name) -> Bool {
  every name: Text {
    if @accounts.row(name) is some(account) and account.lost.has(device) {
      account.sheet_lost_as.has(device)
    }
  }
}

spec fn State.is_link_to(self, recovery: Recovery, hash: Hash) -> Bool {
  first = @later_links.row(hash)?.first else hash
  any link in recovery.links { link.hash == first }
}

// Nothing has changed, except that this account's recoveries have lost links to other contacts.
spec fn State.has_only_dropped_links_since(
  self,
  earlier: State,
  name: Str,
  kept: Contacts,
) -> Bool {
  identical(@policy, earlier.policy) and identical(@accounts, earlier.accounts) and every id: Text {
    match (earlier.recoveries.row(id), @recoveries.row(id)) {
      (some(was), some(recovery)) => identical(recovery, Recovery { ..was, links: recovery.links })
        and (every link in recovery.links { was.links.has(link) })
        and every link in was.links {
          recovery.links.has(link) or (was.account == name and not kept.has(link.to))
        }
      (was, recovery) => was is none and recovery is none
    }
  }
}

spec fn State.has_links_only_to(self, id: Str, name: Str, contacts: Contacts) -> Bool {
  recovery = @recoveries.row(id) else return true
  recovery.account != name or every link in recovery.links { contacts.has(link.to) }
}

// Nothing has changed, except that this account's recoveries have lost notices that were refused.
spec fn State.has_only_dropped_refusals_since(self, earlier: State, name: Str) -> Bool {
  identical(@policy, earlier.policy) and identical(@accounts, earlier.accounts) and every id: Text {
    match (earlier.recoveries.row(id), @recoveries.row(id)) {
      (some(was), some(recovery)) => identical(recovery, Recovery {
        ..was,
        notices: recovery.notices,
      })
        and (every notice in recovery.notices { was.notices.has(notice) })
        and every notice in was.notices {
          recovery.notices.has(notice) or (was.account == name and notice.delivery is :refused)
        }
      (was, recovery) => was is none and recovery is none
    }
  }
}
