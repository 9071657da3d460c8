// One claimant's try at getting into an account. An account can have several at once, so that a
// stranger who starts one doesn't displace the real owner's.
import server/store
import ./account { Hash }
import ./policy { Proof }

pub const lifetime = 168h

pub type Source = code(Hash)

// A proof that has passed, as it was defined at the time, and what passed it.
pub data Evidence { proof: Proof, source: Source }

pub data Recovery {
  account: Text,
  token_hash: Hash,
  started: Moment,
  expires: Moment,
  evidence: List<Evidence> = [],
  skipped: List<Text> = [],  // The proofs that the claimant would rather not be asked for.
}

pub fn Recovery.passed(self) -> List<Proof> { @evidence.map(item => item.proof) }

pub data RecoveryIndexes { token: store.Index<Text>, expires: store.Due }

pub RecoveryIndexes is store.Indexes<Text, Recovery> {
  fn add_keys(edit self, _id: Text, recovery: Recovery) {
    @token.add_unique(recovery.token_hash)
    @expires.add(recovery.expires)
  }
}
