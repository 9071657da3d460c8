// Replacing a sheet of backup codes, and keeping a lost one lost.
part of state

pub fn State.issue_codes(edit self, name: Str, take codes: List<Hash>, now: Moment) {
  var account = error.found(@accounts.get(name))
  if codes.any(code => account.unused_codes.has(code)) { panic("new codes are random") }
  account.replace_sheet(codes)
  @accounts.put(name, account)

  // Whoever has the old sheet may have given one of its codes already.
  ids = @recoveries.all_with_key(it => it.rests_on, name).keys()
  @void_codes(name, ids)
  @reassess(ids, now)
}

// Some of these recoveries may be for other accounts, which this one's owner has vouched for.
fn State.void_codes(edit self, name: Str, ids: [Text]) {
  claim @has_only_dropped_codes_since(old self, name, ids)
  claim every id in ids { not @holds_code(id, name) }

  for done, id in ids {
    invariant @has_only_dropped_codes_since(old self, name, ids)
    invariant every i in 0..done { not @holds_code(ids[i], name) }

    _ = @recoveries.update(id, recovery => if recovery.account == name {
      recovery.evidence.retain(item => item.source is not :code(_))
    })
  }
}

// Call this before the policy stops saying that the device stands for the sheet of codes. It's for
// losses that were reported before the sheet was issued, before the device stood for it, or under
// a release that had no `sheet_lost_as`.
fn State.keep_sheets_lost(edit self, device: Name) {
  claim @has_only_kept_sheets_lost_since(old self) and @has_kept_sheets_lost(device)

  names = @accounts.all_with_key(it => it.lost_by_name, device).keys()
  for done, name in names {
    invariant @has_only_kept_sheets_lost_since(old self)
    invariant every i in 0..done {
      if @accounts.row(names[i]) is some(account) { account.sheet_lost_as.has(device) }
    }

    _ = @accounts.update(name, account => account.keep_sheet_lost_as(device))
  }
}

// An account that has gained a code has none from before, either unused or in an open recovery.
spec fn State.keeps_no_replaced_code_of(self, earlier: State) -> Bool {
  every name: Text {
    if earlier.accounts.row(name) is some(was)
        and @accounts.row(name) is some(account)
        and any code in account.unused_codes { not was.unused_codes.has(code) } {
      (every code in was.unused_codes { not account.unused_codes.has(code) })
        and every id: Text { not @holds_code(id, name) }
    }
  }
}

// This is an open recovery of that account, with a code among its evidence.
spec fn State.holds_code(self, id: Str, name: Str) -> Bool {
  @recoveries.row(id) is some(recovery)
    and recovery.account == name
    and recovery.is_open()
    and any item in recovery.evidence { item.source is :code(_) }
}

// Nothing has changed, except that those of these recoveries that are this account's have lost
// codes.
spec fn State.has_only_dropped_codes_since(self, earlier: State, name: Str, ids: [Text]) -> Bool {
  identical(@policy, earlier.policy) and identical(@accounts, earlier.accounts) and every id: Text {
    match (earlier.recoveries.row(id), @recoveries.row(id)) {
      (some(was), some(recovery)) => identical(recovery, was)
        or (ids.has(id)
          and was.account == name
          and identical(recovery, Recovery { ..was, evidence: recovery.evidence })
          and has_gained_nothing(was, recovery)
          and every item in was.evidence { item.source is :code(_) or recovery.evidence.has(item) })
      (was, recovery) => was is none and recovery is none
    }
  }
}

// The loss of this device has made the account's codes lost, under this policy or an earlier one.
spec fn State.is_sheet_lost_as(self, name: Str, device: Name) -> Bool {
  account = @accounts.row(name) else return false
  account.lost.has(device)
    and (account.sheet_lost_as.has(device)
      or any proof in @policy.proofs { proof.method is :backup_code and proof.devices.has(device) })
}

// A sheet that was lost still is, unless its device has been found or none of its codes is left.
spec fn State.brings_back_no_sheet_of(self, earlier: State) -> Bool {
  every name: Text {
    if earlier.accounts.row(name) is some(was) and @accounts.row(name) is some(account) {
      every device in was.lost {
        if earlier.is_sheet_lost_as(name, device) {
          @is_sheet_lost_as(name, device)
            or not account.lost.has(device)
            or every code in was.unused_codes { not account.unused_codes.has(code) }
        }
      }
    }
  }
}

// Nothing has changed, except that some accounts' `sheet_lost_as` have grown.
spec fn State.has_only_kept_sheets_lost_since(self, earlier: State) -> Bool {
  identical(@policy, earlier.policy)
    and identical(@recoveries, earlier.recoveries)
    and every name: Text {
      match (earlier.accounts.row(name), @accounts.row(name)) {
        (some(was), some(account)) => identical(account, Account {
          ..was,
          sheet_lost_as: account.sheet_lost_as,
        }) and every device in was.sheet_lost_as { account.sheet_lost_as.has(device) }
        (was, account) => was is none and account is none
      }
    }
}

spec fn State.has_kept_sheets_lost(self, device: Name) -> Bool {
  every name: Text {
    if @accounts.row(name) is some(account) and account.lost.has(device) {
      account.sheet_lost_as.has(device)
    }
  }
}
