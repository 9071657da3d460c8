// The terms that the claims about steps use. They read the rows themselves, and call none of the
// steps, so that one slip can't be in both.
part of state

// If the recovery is open, none of its evidence relies on a lost device, and it's notifying or
// waiting exactly when that evidence is enough. One that has expired is no exception, since the
// clock may go back.
spec fn State.is_sound(self, id: Str) -> Bool {
  recovery = @recoveries.row(id) else return true
  if not recovery.is_open() { return true }
  account = @accounts.row(recovery.account) else return false
  if account.is_closed { return true }
  (every item in recovery.evidence {
    every device in item.proof.devices { not account.lost.has(device) }
  })
    and (recovery.stage is :notifying | :waiting(_))
      == (weighing.best_total(recovery.evidence.map(item => item.proof)) >= @policy.strength_needed)
}

spec fn State.is_as_sound_as(self, earlier: State) -> Bool {
  every id: Text {
    if earlier.is_sound(id) { @is_sound(id) }
  }
}

// Nothing has changed, except that evidence has been dropped, notices have been added or dropped,
// and waits have begun or been called off.
spec fn State.is_only_reassessed_since(self, earlier: State, now: Moment) -> Bool {
  identical(@policy, earlier.policy)
    and every name: Text {
      match (earlier.accounts.row(name), @accounts.row(name)) {
        (some(was), some(account)) => account.wait_ends >= was.wait_ends
          and identical(account, Account { ..was, wait_ends: account.wait_ends })
        (was, account) => was is none and account is none
      }
    }
    and every id: Text {
      match (earlier.recoveries.row(id), @recoveries.row(id)) {
        (some(was), some(recovery)) => has_gained_nothing(was, recovery)
          and (was.stage == recovery.stage
            or (was.is_open()
              and recovery.is_open()
              and has_whole_wait(earlier, self, recovery, now)
              and (recovery.stage is not :waiting(_) or has_no_contacts(earlier, recovery))
              and (recovery.stage is not :gathering or recovery.notices.is_empty())))
        (was, recovery) => was is none and recovery is none
      }
    }
}

spec fn has_gained_nothing(was: Recovery, recovery: Recovery) -> Bool {
  recovery.account == was.account
    and recovery.token_hash == was.token_hash
    and recovery.skipped == was.skipped
    and recovery.links == was.links
    and recovery.reports == was.reports
    and identical(recovery.promises, was.promises)
    and recovery.firm_promise == was.firm_promise
    and (every item in recovery.evidence { was.evidence.has(item) })
    and (has_no_repeats(recovery.evidence) or not has_no_repeats(was.evidence))
}

spec fn State.is_link_to(self, recovery: Recovery, hash: Hash) -> Bool {
  first = @later_links.row(hash)?.first else hash
  any link in recovery.links { link.hash == first }
}

// Nothing has changed, except that this account's recoveries have lost links to other contacts.
spec fn State.has_only_dropped_links_since(
  self,
  earlier: State,
  name: Str,
  kept: Contacts,
) -> Bool {
  identical(@policy, earlier.policy) and identical(@accounts, earlier.accounts) and every id: Text {
    match (earlier.recoveries.row(id), @recoveries.row(id)) {
      (some(was), some(recovery)) => identical(recovery, Recovery { ..was, links: recovery.links })
        and (every link in recovery.links { was.links.has(link) })
        and every link in was.links {
          recovery.links.has(link) or (was.account == name and not kept.has(link.to))
        }
      (was, recovery) => was is none and recovery is none
    }
  }
}

spec fn State.has_links_only_to(self, id: Str, name: Str, contacts: Contacts) -> Bool {
  recovery = @recoveries.row(id) else return true
  recovery.account != name or every link in recovery.links { contacts.has(link.to) }
}

// Nothing has changed, except that this account's recoveries have lost notices that were refused.
spec fn State.has_only_dropped_refusals_since(self, earlier: State, name: Str) -> Bool {
  identical(@policy, earlier.policy) and identical(@accounts, earlier.accounts) and every id: Text {
    match (earlier.recoveries.row(id), @recoveries.row(id)) {
      (some(was), some(recovery)) => identical(recovery, Recovery {
        ..was,
        notices: recovery.notices,
      })
        and (every notice in recovery.notices { was.notices.has(notice) })
        and every notice in was.notices {
          recovery.notices.has(notice) or (was.account == name and notice.delivery is :refused)
        }
      (was, recovery) => was is none and recovery is none
    }
  }
}
