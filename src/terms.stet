// The terms that the claims about steps use. They read the rows themselves, and call none of the
// steps, so that one slip can't be in both.
part of state

pub spec fn State.live_recovery(self, id: Str, now: Moment) -> Recovery? {
  recovery = try @recoveries.row(id)
  account = try @accounts.row(recovery.account)
  if now < recovery.expires and not account.is_closed { recovery } else { none }
}

// The failed attempts at a method, on the account that this recovery is for.
spec fn State.failures_of(self, recovery: Recovery, method: Method) -> Failures {
  account = @accounts.row(recovery.account) else return Failures {}
  account.failures.get(method) else Failures {}
}

spec fn State.is_locked_out(self, id: Str, method: Method, now: Moment) -> Bool {
  @recoveries.row(id) is some(recovery) and now < @failures_of(recovery, method).locked_until
}

// There's one more failed attempt than `before`, and a whole lockout if that reaches the limit.
spec fn State.has_counted_failure(
  self,
  before: State,
  id: Str,
  method: Method,
  now: Moment,
) -> Bool {
  recovery = before.recoveries.row(id) else return false
  failures = @failures_of(recovery, method)
  failures.count == before.failures_of(recovery, method).count + 1
    and (failures.count < before.policy.max_failures
      or failures.locked_until >= now + Duration.from_seconds(before.policy.lockout_seconds))
    and @recoveries.row(id)?.evidence == recovery.evidence
}

spec fn State.is_unused_code(self, id: Str, code: Hash) -> Bool {
  @recoveries.row(id) is some(recovery)
    and @accounts.row(recovery.account) is some(account)
    and account.unused_codes.has(code)
}
