// The stored data, and the rules that every change to it has to follow.
part steps

import error
import server/saved_state { Tx }
import server/store
import ./access
import ./account { Account, AccountIndexes, Hash }
import ./guidance
import ./policy { Method, Policy, Proof, no_proofs }
import ./recovery { Evidence, Recovery, RecoveryIndexes, Verdict, Witness, lifetime }
import ./roles
import ./weighing

pub type State {
  pub policy: Policy = no_proofs,
  pub accounts: store.Table<Text, Account, store.InMemory, AccountIndexes> = store.Table(),
  pub recoveries: store.Table<Text, Recovery, store.InMemory, RecoveryIndexes> = store.Table(),
}

pub State is store.Tables

pub const database = saved_state.Database<State>.new()

// Accounts are never removed, so this suits any name that was stored or that signed in.
pub fn State.account(self, name: Str) -> Account {
  @accounts.get(name) else panic("an account is never removed")
}

fn State.has_code(self, name: Str, code: Hash) -> Bool {
  @accounts.get(name) is some(account) and account.unused_codes.has(code)
}

pub State is saved_state.Stored {
  // A token can be revoked while a request that used it is still running.
  fn check_caller(self, user: saved_state.AppUser, now: Moment) {
    hash = user.key_hash else return
    if access.holder_of(self, hash, now) is none { fail error.new(401, code: "token_ended") }
  }

  fn rules(before: State, after: State, edit tx: Tx) {
    // A new table won't compile until it's listed here.
    State { policy, accounts, recoveries } = after
    by_admin = tx.role == roles.admin

    tx.guard_rule("only an administrator changes the policy", by_admin or policy == before.policy)

    // A name that came back would inherit the trust that others put in its first owner.
    accounts_stay = accounts.all_changes(before.accounts, (_, _, now) => now is not none)
    tx.guard_rule("an account is never removed", accounts_stay)

    codes_are_spent = recoveries.all_changes(before.recoveries, (_, was, now) => {
      recovery = now else return true
      recovery.evidence.all(item => {
        :code(code) = item.source else return true
        (was is some(earlier) and earlier.evidence.has(item))
          or (before.has_code(recovery.account, code)
            and not after.has_code(recovery.account, code))
      })
    })

    tx.guard_rule("a code counts only in the change that spends it", codes_are_spent)

    no_new_codes = accounts.all_changes(before.accounts, (name, _, now) => {
      account = now else return true
      account.unused_codes.all(code => before.has_code(name, code))
    })

    tx.guard_rule("only an administrator adds a code", by_admin or no_new_codes)

    failures_stay = accounts.all_changes(before.accounts, (_, was, now) => {
      (some(earlier), some(later)) = (was, now) else return true
      Method.all.all(method => {
        (from, to) = (earlier.failures_at(method), later.failures_at(method))
        to.count >= from.count and to.locked_until >= from.locked_until
      })
    })

    tx.guard_rule("failed attempts and lockouts are never reset", failures_stay)

    waits_are_whole = recoveries.all_changes(before.recoveries, (_, was, now) => {
      recovery = now else return true
      :waiting(until) = recovery.stage else return true
      was?.stage == recovery.stage
        or (until >= tx.now + Duration.from_seconds(policy.wait_seconds)
          and (before.accounts.get(recovery.account) is some(earlier)
            and until >= earlier.wait_ends)
          and (accounts.get(recovery.account) is some(later) and until <= later.wait_ends))
    })

    tx.guard_rule("a new wait is whole, and outlasts the account's earlier ones", waits_are_whole)

    waits_are_kept = accounts.all_changes(before.accounts, (_, was, now) => {
      (some(earlier), some(later)) = (was, now) else return true
      later.wait_ends >= earlier.wait_ends
    })

    tx.guard_rule("an account remembers its latest wait", waits_are_kept)
  }
}
