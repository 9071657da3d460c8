// The stored data, and the rules that every change to it has to follow.
import server/saved_state { Tx }
import server/store
import ./account { Account }
import ./policy { Policy, no_proofs }
import ./roles

pub type State {
  pub policy: Policy = no_proofs,
  pub accounts: store.Table<Text, Account> = store.Table(),
}

pub State is store.Tables

pub const database = saved_state.Database<State>.new()

pub State is saved_state.Stored {
  fn rules(before: State, after: State, edit tx: Tx) {
    // A new table won't compile until it's listed here.
    State { policy, accounts } = after
    by_admin = tx.role == roles.admin

    tx.guard_rule("only an administrator changes the policy", by_admin or policy == before.policy)

    // A name that came back would inherit the trust that others put in its first owner.
    accounts_stay = accounts.all_changes(before.accounts, (_, _, now) => now is not none)
    tx.guard_rule("an account is never removed", accounts_stay)
  }
}
