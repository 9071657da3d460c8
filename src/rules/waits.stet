// The rules about how long a wait is, and when it may begin.
part of state

inline fn wait_rules(before: State, after: State, edit tx: Tx) {
  waits_are_whole = all_new_stages(before, after, (_, recovery) => {
    has_whole_wait(before, after, recovery, tx.now)
  })

  kept_waits_are_whole = tx.keeps_rule(
    "a new wait is whole, and outlasts its promises and the account's earlier waits",
    waits_are_whole,
  )
  proved require kept_waits_are_whole

  waits_are_kept =
    all_account_edits(before, after, (_, was, account) => account.wait_ends >= was.wait_ends)
  kept_waits_are_kept = tx.keeps_rule("an account remembers its latest wait", waits_are_kept)
  proved require kept_waits_are_kept

  owners_are_told = all_new_stages(before, after, (was, recovery) => {
    recovery.stage is not :waiting(_)
      or has_no_contacts(after, recovery)
      or (was is some(earlier) and has_just_sent_notice(after, earlier, recovery))
  })

  kept_owners_are_told =
    tx.keeps_rule("with contacts, a wait begins only as a notice is sent to one", owners_are_told)
  proved require kept_owners_are_told

  notices_are_dropped = all_new_stages(before, after, (_, recovery) => {
    recovery.stage is not :gathering or recovery.notices.is_empty()
  })

  kept_notices_are_dropped =
    tx.keeps_rule("a wait that's called off leaves no notices for the next", notices_are_dropped)
  proved require kept_notices_are_dropped
}

fn has_whole_wait(before: State, after: State, recovery: Recovery, now: Moment) -> Bool {
  :waiting(until) = recovery.stage else return true
  earlier = before.accounts.get(recovery.account) else return false
  later = after.accounts.get(recovery.account) else return false
  until >= now + Duration.from_seconds(after.policy.wait_seconds)
    and earlier.wait_ends <= until <= later.wait_ends
    and until >= recovery.firm_promise
    and recovery.promises.all((_, promise) => until >= promise.until)
}

fn has_no_contacts(state: State, recovery: Recovery) -> Bool {
  state.accounts.get(recovery.account) is some(account) and account.contacts.is_empty()
}

fn has_just_sent_notice(after: State, was: Recovery, recovery: Recovery) -> Bool {
  was.stage is :notifying and was.notices.any(notice => {
    notice.delivery is :pending
      and recovery.notices.has(Notice { ..notice, delivery: :sent })
      and is_contact(after, recovery, notice.to)
  })
}
