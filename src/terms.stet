// The terms that the claims about steps use. They read the rows themselves, and call none of the
// steps, so that one slip can't be in both.
part of state

spec fn State.is_link_to(self, recovery: Recovery, hash: Hash) -> Bool {
  first = @later_links.row(hash)?.first else hash
  any link in recovery.links { link.hash == first }
}

// Nothing has changed, except that this account's recoveries have lost links to other contacts.
spec fn State.has_only_dropped_links_since(
  self,
  earlier: State,
  name: Str,
  kept: Contacts,
) -> Bool {
  identical(@policy, earlier.policy) and identical(@accounts, earlier.accounts) and every id: Text {
    match (earlier.recoveries.row(id), @recoveries.row(id)) {
      (some(was), some(recovery)) => identical(recovery, Recovery { ..was, links: recovery.links })
        and (every link in recovery.links { was.links.has(link) })
        and every link in was.links {
          recovery.links.has(link) or (was.account == name and not kept.has(link.to))
        }
      (was, recovery) => was is none and recovery is none
    }
  }
}

spec fn State.has_links_only_to(self, id: Str, name: Str, contacts: Contacts) -> Bool {
  recovery = @recoveries.row(id) else return true
  recovery.account != name or every link in recovery.links { contacts.has(link.to) }
}

// Nothing has changed, except that this account's recoveries have lost notices that were refused.
spec fn State.has_only_dropped_refusals_since(self, earlier: State, name: Str) -> Bool {
  identical(@policy, earlier.policy) and identical(@accounts, earlier.accounts) and every id: Text {
    match (earlier.recoveries.row(id), @recoveries.row(id)) {
      (some(was), some(recovery)) => identical(recovery, Recovery {
        ..was,
        notices: recovery.notices,
      })
        and (every notice in recovery.notices { was.notices.has(notice) })
        and every notice in was.notices {
          recovery.notices.has(notice) or (was.account == name and notice.delivery is :refused)
        }
      (was, recovery) => was is none and recovery is none
    }
  }
}
