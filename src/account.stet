// An employee's account.

// The SHA-256 hash of a token or a code, in hex. The secrets themselves are never stored.
pub type Hash = Text

pub data Token { hash: Hash }

pub data Account { token: Token? }
