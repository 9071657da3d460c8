// What callers are shown. These are separate types so that a stored hash is never sent.
import json { Json }
import ./account { Account }
import ./guidance { Availability }
import ./policy { Method, Proof }
import ./state { State }

pub data AccountView { name: Text, has_token: Bool, colleagues: List<Text> }
pub AccountView is Json

pub fn of_account(name: Str, account: Account) -> AccountView {
  AccountView {
    name,
    has_token: account.token is not none,
    colleagues: account.colleagues.map(it => it),
  }
}

data ProofView { name: Text, method: Method, status: Availability }

pub data ClaimantView {
  id: Text,
  account: Text,
  expires_at: Moment,
  strength_needed: Int,
  next: Proof?,
  proofs: List<ProofView>,
}

pub ClaimantView is Json { writes_null = true }

pub fn for_claimant(state: State, id: Str, now: Moment) -> ClaimantView {
  recovery = state.recovery(id, now)
  ClaimantView {
    id,
    account: recovery.account,
    expires_at: recovery.expires,
    strength_needed: state.policy.strength_needed,
    next: guidance.next_proof(state, recovery),
    proofs: state.policy.proofs.map(proof => ProofView {
      name: proof.name,
      method: proof.method,
      status: guidance.availability(state, recovery, proof),
    }),
  }
}
