// What callers are shown. These are separate types so that a stored hash is never sent.
import json { Json }
import server/http
import server/store
import ./account { Account }
import ./guidance { Availability }
import ./name { Name }
import ./policy { Method, Proof }
import ./recovery { Delivery, Recovery }
import ./roles { Staff }
import ./state { State }
import ./weighing

pub data AccountView {
  name: Text,
  has_token: Bool,
  is_closed: Bool,
  colleagues: List<Name>,
  contacts: List<Text>,
  codes_left: Int,
  lost: List<Name>,
}

pub AccountView is Json

pub fn of_account(name: Str, account: Account) -> AccountView {
  AccountView {
    name,
    has_token: account.token is not none,
    is_closed: account.is_closed,
    colleagues: account.colleagues,
    contacts: account.contacts.values(),
    codes_left: account.unused_codes.size,
    lost: account.lost,
  }
}

data ProofView {
  name: Text,
  method: Method,
  devices: List<Name>,
  status: Availability,
  skipped: Bool,
  failures: Int,
  locked_until: Moment?,
}

fn of_proof(
  state: State,
  staff: Staff,
  recovery: Recovery,
  proof: Proof,
  now: Moment,
) -> ProofView {
  status = guidance.availability(state, staff, recovery, proof, now)
  failures = state.account(recovery.account).failures_at(proof.method)
  ProofView {
    name: proof.name,
    method: proof.method,
    devices: proof.devices,
    status,
    skipped: recovery.has_skipped(proof),
    failures: failures.count,
    locked_until: if status is :locked { failures.locked_until } else { none },
  }
}

type Status = gathering | notifying | waiting | ready | canceled | completed

fn status_of(recovery: Recovery, now: Moment) -> Status {
  match recovery.stage {
    :gathering => :gathering
    :notifying => :notifying
    :waiting(until) => if now < until { :waiting } else { :ready }
    :canceled => :canceled
    :completed => :completed
  }
}

fn ready_at(recovery: Recovery) -> Moment? {
  if recovery.stage is :waiting(until) { until } else { none }
}

pub data ClaimantView {
  id: Text,
  account: Text,
  status: Status,
  ready_at: Moment?,
  expires_at: Moment,
  strength: Int,
  strength_needed: Int,
  counted: List<Text>,
  next: Proof?,
  proofs: List<ProofView>,
}

pub ClaimantView is Json { writes_null = true }

pub fn for_claimant(state: State, staff: Staff, id: Str, now: Moment) -> ClaimantView {
  recovery = state.recovery(id, now)
  ClaimantView {
    id,
    account: recovery.account,
    status: status_of(recovery, now),
    ready_at: ready_at(recovery),
    expires_at: recovery.expires,
    strength: weighing.strength(recovery.passed()),
    strength_needed: state.policy.strength_needed,
    counted: weighing.counted(recovery.passed()).map(proof => proof.name),
    next: guidance.next_proof(state, staff, recovery, now),
    proofs: state.policy.proofs.map(proof => of_proof(state, staff, recovery, proof, now)),
  }
}

pub data RecoverySummary {
  id: Text,
  account: Text,
  status: Status,
  started_at: Moment,
  ready_at: Moment?,
  passed: List<PassedProof>,
  notices: List<NoticeView>,
}

data PassedProof { proof: Text, witness: Text? }
data NoticeView { address: Text, state: Delivery }

// Returns none for a recovery that's only waiting to be removed.
fn summary(state: State, id: Str, recovery: Recovery, now: Moment) -> RecoverySummary? {
  if not state.is_live(recovery, now) { return none }
  RecoverySummary {
    id,
    account: recovery.account,
    status: status_of(recovery, now),
    started_at: recovery.started,
    ready_at: ready_at(recovery),
    passed: recovery.evidence.map(item => PassedProof {
      proof: item.proof.name,
      witness: if item.source is :witness(witness) { Text(witness.person()) } else { none },
    }),
    notices: recovery.notices.map(notice => NoticeView {
      address: state.account(recovery.account).contacts.get(notice.to)
        else panic("a removed contact's notice is dropped"),
      state: notice.delivery,
    }),
  }
}

type PageSize = Int where 1 <= it <= 200
pub data PageWanted is http.Query { from: Text = "", limit: PageSize = 50 }

pub data RecoveryPage { recoveries: List<RecoverySummary>, next: Text? }
pub RecoveryPage is Json { writes_null = true }

// `rows` are recoveries in the order of one of their indexes.
pub fn page_of<Key: store.SavedKey>(
  state: State,
  take rows: store.Iter<Text, Recovery, store.InMemory, store.ByIndex<Key>>,
  wanted: PageWanted,
  now: Moment,
) -> RecoveryPage {
  page = rows.page(wanted.from, wanted.limit, (id, recovery) => summary(state, id, recovery, now))
  RecoveryPage { recoveries: page.items, next: page.next }
}
