// Holding a wait to the end that a notice gave before the wait had begun.
part of state

// When the recovery's wait ends, or would end if it began now.
pub fn State.end_of_wait(self, recovery: Recovery, now: Moment) -> Moment {
  if recovery.stage is :waiting(until) { return until }
  @account(recovery.account).end_of_new_wait(@policy, recovery.promised_end(), now)
}

// Holds the wait to the end that an email gives. Returns false if that email mustn't be sent, since
// the notice has been dropped, or the wait has become shorter since it was written.
pub fn State.make_promise(edit self, notice: NoticeId, promise: Promise, now: Moment) -> Bool {
  claim if result {
    @recoveries.row(notice.recovery) is some(row) and match row.stage {
      :waiting(until) => until >= promise.until
      else => row.promises.get(notice.to) == promise
    }
  }

  var recovery = @awaiting(notice, now) else return false
  if @end_of_wait(recovery, now) < promise.until { return false }
  if recovery.stage is :waiting(_) { return true }

  recovery.promise(notice.to, promise)
  @recoveries.put(notice.recovery, recovery)
  true
}

// For an email that surely wasn't delivered. Otherwise it could undo a later policy's shorter wait.
pub fn State.withdraw_promise(edit self, notice: NoticeId, promise: Promise) {
  _ = @recoveries.update(notice.recovery, recovery => {
    if recovery.promises.get(notice.to) == promise { _ = recovery.promises.swap_remove(notice.to) }
  })
}
