// Which notices are still to be sent, and what the relay's answers do.
part of state

// Returns the recovery if this notice of it is still to be sent.
pub fn State.awaiting(self, notice: NoticeId, now: Moment) -> Recovery? {
  recovery = try @recoveries.get(notice.recovery)
  is_pending = recovery.notices.has(Notice { to: notice.to, batch: notice.batch })
    and @account(recovery.account).contacts.has(notice.to)
  if is_pending and recovery.is_open() and @is_live(recovery, now) { recovery } else { none }
}

// The relay's answer counts for nothing if the notice was dropped while it was on its way.
pub fn State.record_delivery(edit self, notice: NoticeId, delivery: Delivery, now: Moment) {
  var recovery = @awaiting(notice, now) else return
  recovery.notices = recovery.notices.map(other => if other.to == notice.to {
    Notice { ..other, delivery }
  } else {
    other
  })

  if recovery.stage is :notifying and delivery is :sent { @begin_wait(edit recovery, now) }
  @recoveries.put(notice.recovery, recovery)
}

fn State.retry_refused_notices(edit self, name: Str) {
  claim @has_only_retried_refusals_since(old self, name)

  for id in @recoveries.all_with_key(it => it.rests_on, name).keys() {
    invariant @has_only_retried_refusals_since(old self, name)

    _ = @recoveries.update(id, recovery => if recovery.account == name {
      recovery.retry_refused_notices()
    })
  }
}

// Nothing has changed, except that this account's recoveries have pending notices in place of some
// that were refused.
spec fn State.has_only_retried_refusals_since(self, earlier: State, name: Str) -> Bool {
  identical(@policy, earlier.policy) and identical(@accounts, earlier.accounts) and every id: Text {
    match (earlier.recoveries.row(id), @recoveries.row(id)) {
      (some(was), some(recovery)) => identical(recovery, was)
        or (was.account == name
          and identical(recovery, Recovery {
            ..was,
            notices: recovery.notices,
            next_batch: recovery.next_batch,
          })
          and recovery.notices.size == was.notices.size
          and every i in 0..was.notices.size {
            is_same_or_retried(was.notices[i], recovery.notices[i])
          })
      (was, recovery) => was is none and recovery is none
    }
  }
}

spec fn is_same_or_retried(was: Notice, notice: Notice) -> Bool {
  notice == was
    or (was.delivery is :refused and notice.delivery is :pending and notice.to == was.to)
}
