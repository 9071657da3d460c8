// An employee's account: what belongs to it, whichever recoveries come and go.
part lost_devices

import server/store
import ./contacts { Contacts }
import ./name { Name }
import ./policy { Method, Policy, Proof }

// The SHA-256 hash of a token or a code, in hex. The secrets themselves are never stored.
pub type Hash = Text

// `recovery` is the id of the one that issued it. An account's first token has none.
pub data Token { hash: Hash, recovery: Text? = none }

pub type Colleagues = List<Name> where it.size <= 100, "can't be more than 100"

// The wrong codes or denials since the account was last recovered.
pub data Failures { count: Int = 0, locked_until: Moment = Moment.epoch() }

// A device's present time in `lost`. `number` tells it from an earlier loss of the same device.
// It's firm once it has a report that can't be taken back: the owner's, an administrator's, or that
// of a recovery that has been removed. The other reports are in their recoveries' rows, so that
// strangers can't make the account's grow.
pub data Loss { number: Int, is_firm: Bool = false }

// What a recovery keeps of a loss that it reported. It's out of date once the device is found.
pub data Report { device: Name, loss: Int }

pub data Account {
  token: Token?,                // It's none once revoked, until a recovery issues another.
  colleagues: Colleagues = [],  // Those who may vouch for the owner.
  is_closed: Bool = false,
  unused_codes: List<Hash> = [],
  lost: List<Name> = [],  // lost_devices.stet edits this, `sheet_lost_as` and `losses`.
  // The lost devices that have stood for the present sheet of codes, whatever the policy now calls
  // it. One that the policy's code proof still relies on needn't be here yet.
  sheet_lost_as: List<Name> = [],
  // These go by method, so that defining a second proof doesn't give a guesser more tries.
  failures: Map<Method, Failures> = Map(),
  // The latest end of any wait, including those of recoveries that were canceled or abandoned.
  wait_ends: Moment = Moment.epoch(),
  contacts: Contacts = Map(),
  losses: Map<Name, Loss> = Map(),  // One for each of `lost`, unless it's a legacy loss.
  next_loss: Int = 0,
}

// Returns whether the code is one of the unused ones, which it then no longer is.
pub fn Account.spend_code(edit self, code: Hash) -> Bool {
  claim result == (old @unused_codes).has(code)
  claim not @unused_codes.has(code)
  claim every other: Text {
    other == code or @unused_codes.has(other) == (old @unused_codes).has(other)
  }

  was_unused = @unused_codes.has(code)
  @unused_codes.retain(unused => unused != code)
  was_unused
}

pub fn Account.failures_at(self, method: Method) -> Failures {
  @failures.get(method) else Failures {}
}

pub fn Account.is_locked(self, method: Method, now: Moment) -> Bool {
  now < @failures_at(method).locked_until
}

// The count outlasts a lockout, so from the limit on, each failure locks the method again.
pub fn Account.count_failure(edit self, method: Method, policy: Policy, now: Moment) {
  claim @failures_at(method).count == (old self).failures_at(method).count + 1
  claim if @failures_at(method).count >= policy.max_failures {
    @failures_at(method).locked_until >= now + Duration.from_seconds(policy.lockout_seconds)
  }

  var failures = @failures_at(method)
  failures.count += 1
  if failures.count >= policy.max_failures {
    failures.locked_until =
      max(failures.locked_until, now + Duration.from_seconds(policy.lockout_seconds))
  }

  @failures[method] = failures
}

pub fn Account.end_of_new_wait(self, policy: Policy, promised: Moment, now: Moment) -> Moment {
  max(max(@wait_ends, promised), now + Duration.from_seconds(policy.wait_seconds))
}

// Returns when a wait that begins now will end.
pub fn Account.begin_wait(edit self, policy: Policy, promised: Moment, now: Moment) -> Moment {
  claim result >= now + Duration.from_seconds(policy.wait_seconds) and result >= promised
  claim result >= old @wait_ends and @wait_ends == result

  @wait_ends = @end_of_new_wait(policy, promised, now)
  @wait_ends
}

pub data AccountIndexes {
  token: store.Index<Text>,
  lost_by_name: store.Index<Text>,  // The lost devices that aren't in `sheet_lost_as`.
}

pub AccountIndexes is store.Indexes<Text, Account> {
  fn add_keys(edit self, _name: Text, account: Account) {
    claim every device in account.lost {
      account.sheet_lost_as.has(device) or @lost_by_name.has(device)
    }

    claim every hash: Text {
      if @token.has(hash) { account.token?.hash == hash or (old @token).has(hash) }
    }

    if account.token is some(token) { @token.add_unique(token.hash) }
    for device in account.lost {
      if not account.sheet_lost_as.has(device) { @lost_by_name.add(device) }
    }
  }
}
