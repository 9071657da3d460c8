// The rule that keeps the link in each notice working.
part of state

inline fn link_rules(before: State, after: State, edit tx: Tx) {
  links_stay = all_recovery_edits(before, after, (was, recovery) => {
    if recovery.links == was.links { return true }

    kept = Set.of(recovery.links)  // An earlier release may have stored many thousands.
    was.links.all(link => {
      kept.has(link)
        or not is_contact(after, recovery, link.to)
        or (after.later_links.get(link.hash) is some(moved)
          and kept.has(Link { hash: moved.first, to: link.to }))
    })
  })

  later_links_stay = after.later_links.all_changes(before.later_links, (_, was, row) => {
    earlier = was else return true
    row?.first == earlier.first or after.recoveries.count_by(it => it.link, earlier.first) == 0
  })

  kept_links_stay = tx.keeps_rule(
    "a link lasts as long as its recovery and its contact",
    links_stay and later_links_stay,
  )
  proved require kept_links_stay
}

fn is_contact(state: State, recovery: Recovery, mailbox: Mailbox) -> Bool {
  state.accounts.get(recovery.account) is some(account) and account.contacts.has(mailbox)
}
