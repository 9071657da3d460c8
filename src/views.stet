// What callers are shown. These are separate types so that a stored hash is never sent.
import json { Json }
import ./account { Account }

pub data AccountView { name: Text, has_token: Bool, colleagues: List<Text> }
pub AccountView is Json

pub fn of_account(name: Str, account: Account) -> AccountView {
  AccountView {
    name,
    has_token: account.token is not none,
    colleagues: account.colleagues.map(it => it),
  }
}
