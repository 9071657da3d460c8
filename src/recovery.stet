// One claimant's try at getting into an account. An account can have several at once, so that a
// stranger who starts one doesn't displace the real owner's.
import codec
import json { Json }
import sha256
import server/store
import ./account { Hash, Report }
import ./contacts { Mailbox, max_contacts }
import ./name { Name }
import ./policy { Method, Proof }

// How long a claimant has to gather evidence, and again to collect the token after the wait.
pub const lifetime = 168h

// How long a claimant whose new token was lost on the way can ask for another in its place.
pub const retry_window = 10m

// A colleague's word is tied to the token that they gave it with, in case that was stolen.
pub type Witness = colleague(name: Text, token: Hash) | desk(name: Text)

pub fn Witness.person(self) -> Str {
  match self {
    :colleague(name, _) | :desk(name) => name
  }
}

pub fn Witness.method(self) -> Method {
  match self {
    :colleague(_, _) => :colleague
    :desk(_) => :desk
  }
}

// `account` is who the witness takes the claimant to be. Without it, someone could show their own
// face along with the id of a recovery for another person's account.
pub data Verdict { account: Name, proof: Name, confirmed: Bool }
pub Verdict is Json

pub type Source = code(Hash) | witness(Witness)

// A proof that has passed, as it was defined at the time, and what passed it.
pub data Evidence { proof: Proof, source: Source }

pub type Stage =
  | gathering
  | waiting(until: Moment)
  | canceled
  | completed
  | notifying  // It has enough evidence, and its wait begins once a notice has been sent.

pub type Delivery = pending | sent | refused
pub Delivery is Json

// The email that tells one contact of a wait. `batch` tells it from an earlier notice to the same
// contact, which was dropped but may still be on its way to the relay.
pub data Notice { to: Mailbox, batch: Int, delivery: Delivery = :pending }

// The first link that a contact was sent. It outlasts the notice, but not the contact.
pub data Link { hash: Hash, to: Mailbox }

// The link in any later email to that contact, which works for as long as the first does. There's
// one for each try, so they're kept apart from the recovery, and no request goes through them.
pub data LaterLink { first: Hash, review_at: Moment }

pub data LaterLinkIndexes { review_at: store.Due }

pub LaterLinkIndexes is store.Indexes<Text, LaterLink> {
  fn add_keys(edit self, _hash: Text, link: LaterLink) { @review_at.add(link.review_at) }
}

// The end of the wait that one try at a notice gave, before that wait had begun. The try is known
// by its link.
pub data Promise { link: Hash, until: Moment }

pub fn link_hash(secret: Str) -> Hash { codec.hex(sha256.sha256(secret)) }

pub data Recovery {
  account: Text,
  token_hash: Hash,
  started: Moment,
  expires: Moment,
  stage: Stage = :gathering,
  evidence: List<Evidence> = [],
  skipped: List<Text> = [],    // The proofs that the claimant skipped, or that a witness denied.
  notices: List<Notice> = [],  // One for each contact, for as long as the evidence is enough.
  next_batch: Int = 0,
  links: List<Link> = [],  // An earlier release kept the later links here too.
  // The length of its latest wait, unless an earlier release began that.
  wait_seconds: Int? = none,
  reports: List<Report> = [],  // The losses that it has reported, and not taken back.
  // The latest promise to each address, which is withdrawn if the relay turns that email down.
  promises: Map<Mailbox, Promise> = Map(),
  // The latest end in any promise before those. Both outlast the notices and the contacts.
  firm_promise: Moment = Moment.epoch(),
}

pub fn Recovery.promise(edit self, to: Mailbox, promise: Promise) {
  if @promises.get(to) is some(earlier) { @firm_promise = max(@firm_promise, earlier.until) }
  @promises[to] = promise
}

// Its wait can't end before this.
pub fn Recovery.promised_end(self) -> Moment {
  claim result >= @firm_promise and every _, promise in @promises { result >= promise.until }

  var end = @firm_promise
  for _, promise in @promises { end = max(end, promise.until) }
  end
}

// Keeps the notices to these contacts, adds those that are missing, and drops the rest.
pub fn Recovery.address_notices(edit self, contacts: [Mailbox]) {
  batch = @next_batch
  @notices =
    contacts.map(to => @notices.first_where(notice => notice.to == to) else Notice { to, batch })
  if @notices.any(notice => notice.batch == batch) { @next_batch += 1 }
}

// Puts a new, pending notice in place of each that was refused.
pub fn Recovery.retry_refused_notices(edit self) {
  if not @notices.any(notice => notice.delivery is :refused) { return }

  batch = @next_batch
  @notices = @notices.map(notice => if notice.delivery is :refused {
    Notice { to: notice.to, batch }
  } else {
    notice
  })

  @next_batch += 1
}

pub fn Recovery.passed(self) -> List<Proof> { @evidence.map(item => item.proof) }

pub fn Recovery.has_skipped(self, proof: Proof) -> Bool { @skipped.has(proof.name) }

pub fn Recovery.has_witness(self, person: Str) -> Bool {
  @evidence.any(item => item.source is :witness(witness) and witness.person() == person)
}

pub fn Recovery.is_open(self) -> Bool { @stage is :gathering | :notifying | :waiting(_) }

// The order in which open recoveries are listed. Anyone can start any number of them, and those
// mustn't bury one that's about to succeed.
pub fn Recovery.urgency(self) -> Int {
  if @stage is :waiting(_) { return 0 }
  if @stage is :notifying { return 1 }
  if @evidence.is_empty() { without_evidence } else { 2 }
}

pub const without_evidence = 3

pub data Crowded {}

pub data RecoveryIndexes {
  token: store.Index<Text>,
  expires: store.Due,
  open: store.Index<Int>,
  open_by_account: store.Index<(Text, Int)>,
  rests_on: store.Index<Text>,  // The accounts whose changes can void its evidence.
  link: store.Index<Text>,
  linked_by_account: store.Index<Text>,    // Only those that have a link.
  report: store.Index<(Text, Text, Int)>,  // The account, the device and the loss's number.
  crowded: store.Due<Crowded>,             // Those in which an earlier release kept later links.
}

pub RecoveryIndexes is store.Indexes<Text, Recovery> {
  fn add_keys(edit self, _id: Text, recovery: Recovery) {
    claim if recovery.is_open() and not recovery.evidence.is_empty() {
      @rests_on.has(recovery.account)
    }

    claim every hash: Text {
      if @token.has(hash) { hash == recovery.token_hash or (old @token).has(hash) }
    }

    claim every hash: Text {
      @link.has(hash) == ((old @link).has(hash) or any link in recovery.links { link.hash == hash })
    }

    claim every name: Text {
      @linked_by_account.has(name)
        == ((old @linked_by_account).has(name)
          or (name == recovery.account and not recovery.links.is_empty()))
    }

    claim every key: (Text, Text, Int) {
      @report.has(key)
        == ((old @report).has(key)
          or (key.0 == recovery.account
            and any report in recovery.reports { report.device == key.1 and report.loss == key.2 }))
    }

    claim if recovery.is_open() { @open.has(recovery.urgency()) }

    @token.add_unique(recovery.token_hash)
    @expires.add(recovery.expires)
    for link in recovery.links { @link.add_unique(link.hash) }
    if not recovery.links.is_empty() { @linked_by_account.add(recovery.account) }
    if recovery.links.size > max_contacts { @crowded.add(recovery.started) }
    for report in recovery.reports { @report.add((recovery.account, report.device, report.loss)) }
    if not recovery.is_open() { return }

    @open.add(recovery.urgency())
    @open_by_account.add((recovery.account, recovery.urgency()))
    if not recovery.evidence.is_empty() { @rests_on.add(recovery.account) }
    for item in recovery.evidence {
      if item.source is :witness(:colleague(name, _)) { @rests_on.add(name) }
    }
  }
}
