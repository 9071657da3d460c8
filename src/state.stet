// The stored data, and the rules that every change to it has to follow.
part steps

import error
import server/saved_state { Tx }
import server/store
import ./access
import ./account { Account, AccountIndexes }
import ./policy { Policy, Proof, no_proofs }
import ./recovery { Recovery, RecoveryIndexes, lifetime }
import ./roles

pub type State {
  pub policy: Policy = no_proofs,
  pub accounts: store.Table<Text, Account, store.InMemory, AccountIndexes> = store.Table(),
  pub recoveries: store.Table<Text, Recovery, store.InMemory, RecoveryIndexes> = store.Table(),
}

pub State is store.Tables

pub const database = saved_state.Database<State>.new()

// Accounts are never removed, so this suits any name that was stored or that signed in.
pub fn State.account(self, name: Str) -> Account {
  @accounts.get(name) else panic("an account is never removed")
}

pub State is saved_state.Stored {
  // A token can be revoked while a request that used it is still running.
  fn check_caller(self, user: saved_state.AppUser, now: Moment) {
    hash = user.key_hash else return
    if access.holder_of(self, hash, now) is none { fail error.new(401, code: "token_ended") }
  }

  fn rules(before: State, after: State, edit tx: Tx) {
    // A new table won't compile until it's listed here.
    State { policy, accounts, recoveries: _ } = after
    by_admin = tx.role == roles.admin

    tx.guard_rule("only an administrator changes the policy", by_admin or policy == before.policy)

    // A name that came back would inherit the trust that others put in its first owner.
    accounts_stay = accounts.all_changes(before.accounts, (_, _, now) => now is not none)
    tx.guard_rule("an account is never removed", accounts_stay)
  }
}
