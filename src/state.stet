// The stored data. The steps change it, and change_rules.stet judges each change. A step that fails
// is rolled back.
//
// Each file of steps ends with the spec functions that its claims use. Those read the rows
// themselves, and call none of the steps, so that one slip can't be in both.
part steps/recoveries, steps/proofs, steps/waits, steps/losses, steps/sheets
part steps/policy, steps/accounts, steps/notices, steps/promises, steps/links, steps/old_data
part change_rules, rules/accounts, rules/evidence, rules/losses, rules/waits, rules/links
part rules/recoveries, rules/callers

import error
import server/saved_state { Tx }
import server/store
import ./access
import ./account { Account, AccountIndexes, Colleagues, Failures, Hash, Loss, Report, Token }
import ./contacts { Contacts, Mailbox }
import ./guidance
import ./name { Name }
import ./outbox { NoticeId }
import ./policy { Method, Policy, Proof, no_proofs }
import ./recovery {
  Delivery, Evidence, LaterLink, LaterLinkIndexes, Link, Notice, Promise, Recovery, RecoveryIndexes,
  Source, Verdict, Witness, lifetime, retry_window, without_evidence,
}
import ./roles { Staff }
import ./weighing

pub type State {
  pub policy: Policy = no_proofs,
  pub accounts: store.Table<Text, Account, store.InMemory, AccountIndexes> = store.Table(),
  pub recoveries: store.Table<Text, Recovery, store.InMemory, RecoveryIndexes> = store.Table(),
  pub later_links: store.Table<Hash, LaterLink, store.InMemory, LaterLinkIndexes> = store.Table(),
}

pub State is store.Tables

pub const database = saved_state.Database<State>.new()

// Accounts are never removed, so this suits any name that was stored or that signed in.
pub fn State.account(self, name: Str) -> Account {
  @accounts.get(name) else panic("an account is never removed")
}
