// An employee's account: what belongs to it, whichever recoveries come and go.
import server/store
import ./name { Name }

// The SHA-256 hash of a token or a code, in hex. The secrets themselves are never stored.
pub type Hash = Text

pub data Token { hash: Hash }

pub type Colleagues = List<Name> where it.size <= 100, "can't be more than 100"

pub data Account {
  token: Token?,                // It's none once revoked, until a recovery issues another.
  colleagues: Colleagues = [],  // Those who may vouch for the owner.
  unused_codes: List<Hash> = [],
}

// Returns whether the code is one of the unused ones, which it then no longer is.
pub fn Account.spend_code(edit self, code: Hash) -> Bool {
  claim result == (old @unused_codes).has(code)
  claim not @unused_codes.has(code)
  claim every other: Text {
    other == code or @unused_codes.has(other) == (old @unused_codes).has(other)
  }

  was_unused = @unused_codes.has(code)
  @unused_codes.retain(unused => unused != code)
  was_unused
}

pub data AccountIndexes { token: store.Index<Text> }

pub AccountIndexes is store.Indexes<Text, Account> {
  fn add_keys(edit self, _name: Text, account: Account) {
    if account.token is some(token) { @token.add_unique(token.hash) }
  }
}
