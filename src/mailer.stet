// Sends mail through the operator's relay.
import codec
import error
import logging
import settings
import smtp
import server/jobs { Queue }
import server/mail
import server/rules
import ./letters { Letter }
import ./outbox { Completion, Completions, NoticeId, Notices }
import ./recovery { Delivery, Promise, link_hash }
import ./state { State, database }

pub type Mailer { relay: mail.Relay, sender: smtp.Address, public_url: Text }

pub fn is_set_up() -> Bool { settings.has("SMTP") }

// Returns none if no relay is set.
pub fn from_env() -> Mailer? {
  // This also refuses the library's SMTP=log, which would log each link and begin its wait.
  peer = try settings.peer("SMTP")
  sender = settings.parsed("MAIL_FROM", smtp.Address.parse, "an email address")
    else fail settings.invalid("MAIL_FROM", "is needed with SMTP")
  url = settings.url("PUBLIC_URL") else fail settings.invalid("PUBLIC_URL", "is needed with SMTP")
  if url[..].has('?') { fail settings.invalid("PUBLIC_URL", "can't have a query") }
  Mailer { relay: relay_at(peer), sender, public_url: url[..].trim_suffix("/") }
}

// Over plain http, the server takes a page's form only under a name that it knows to be its own.
// Listing one makes it refuse those that aren't in HOSTS, so this lists it only where it's needed.
pub fn Mailer.own_hosts(self) -> List<Text> {
  host = Url.raw_parts(@public_url)?.host else panic("PUBLIC_URL has a host")
  is_needed =
    @public_url.starts_with("http:") and host.has('.') and Url.host_kind(host) is some(:name)
  if is_needed { [host.lower_ascii()] } else { [] }
}

fn relay_at(peer: settings.Peer) -> mail.Relay {
  // The library makes a relay without TLS only if it's on this machine.
  local = mail.relay_plain("SMTP") catch _ {
    remote = mail.relay("SMTP")
    return if settings.has("SMTP_LOGIN") {
      remote.with_login_from_env("SMTP_LOGIN")
    } else {
      remote
    }
  }

  login = settings.secret("SMTP_LOGIN") else return local

  // `with_login_from_env` insists on TLS, so this reads the same form of login for a local relay.
  (user, some(password)) = (login.expose().strip_suffix("@{peer.host}") else "").cut(':')
    else fail settings.invalid("SMTP_LOGIN", "has to be user:password@HOST, with SMTP's host")
  mail.any_relay(peer, (user, password), start_tls: :never)
}

fn retries() -> jobs.Options {
  jobs.Options { give_up: :not_ever, try_timeout: mail.try_timeout }
}

// Runs until the server stops. With `:exact`, one address's trouble delays no other's mail.
pub fn Mailer.send_notices(self) {
  Notices {}.run(
    database,
    :exact,
    job => @send_notice(job.value, job.earlier_tries),
    (state, tx, notice, delivery) => {
      tx.allow_when_full()
      if delivery is some(answer) { state.record_delivery(notice, answer, tx.now) }
    },
    retries(),
  )
}

// Mailboxes hide a second email that has the same key as the first. Each try at a notice has a new
// link, and may give a new time, so none of them has a key.
const no_key = ""

// Each try has a new secret, so that only hashes are stored. Returns none if the notice has been
// dropped, and fails if it's to be tried again.
fn Mailer.send_notice(self, notice: NoticeId, earlier_tries: Int) -> Delivery? {
  // A notice counts as sent only on the relay's word.
  claim if succeeds and result is some(:sent) { mail.try_send_smtp_if returned :done(_) }

  secret = codec.hex(Random.bytes(16))

  // A change's time is in whole milliseconds, and mustn't seem to be before this.
  now = Clock.now().round_down(1ms)
  draft = try @write_notice(database.state(), notice, secret, now)
  promise = Promise { link: link_hash(secret), until: draft.until }

  // The promise and the link are saved at the last moment before the relay has the whole email. So
  // they hold however the try ends, an outage piles up no links, and a notice that was just dropped
  // or is out of date isn't sent.
  @try_send(
    draft.account,
    no_key,
    draft.email,
    earlier_tries,
    confirm: () => save_promise_and_link(notice, promise),
    if_not_taken: () => withdraw_promise(notice, promise),
  )
}

// Returns false if the email mustn't be sent after all.
fn save_promise_and_link(notice: NoticeId, promise: Promise) -> Bool {
  database.change(rules.no_caller(), (state, tx) => {
    tx.allow_when_full()
    state.make_promise(notice, promise, tx.now) and state.add_link(notice, promise.link, tx.now)
  })
}

fn withdraw_promise(notice: NoticeId, promise: Promise) {
  database.change(rules.no_caller(), (state, tx) => {
    tx.allow_when_full()
    state.withdraw_promise(notice, promise)
  })
}

// `until` is the end of the wait, as the email gives it.
data Draft { account: Text, email: smtp.Mail, until: Moment }

fn Mailer.write_notice(self, state: State, notice: NoticeId, secret: Str, now: Moment) -> Draft? {
  recovery = try state.awaiting(notice, now)
  address = state.account(recovery.account).contacts.get(notice.to)
    else panic("`awaiting` has seen the contact")
  until = state.end_of_wait(recovery, now)
  letter = letters.notice(state, recovery, "{@public_url}/object/{secret}", until, now)
  Draft { account: recovery.account, email: @email(address, letter), until }
}

pub fn Mailer.send_completions(self) {
  Completions {}.run_calls(database, :exact, job => @send_completion(job), retries())
}

fn Mailer.send_completion(self, job: jobs.Job<Completion>) {
  address = address_for(job.value) else return
  email = @email(address, letters.completion(job.value.account, job.value.at))
  _ = @try_send(
    job.value.account,
    job.idempotency_key,
    email,
    job.earlier_tries,
    confirm: () => { address_for(job.value) is not none },
    if_not_taken: () => {},
  )
}

// Returns none once the contact has been removed.
fn address_for(completion: Completion) -> Text? {
  Text(try database.state().account(completion.account).contacts.get(completion.to))
}

fn Mailer.email(self, to: Str, letter: Letter) -> smtp.Mail {
  address = smtp.Address.parse_international(to) else panic("a contact is an email address")
  smtp.Mail {
    sender: smtp.Mailbox { name: "", address: @sender },
    to: [smtp.Mailbox { name: "", address }],
    subject: letter.subject,
    text: letter.text,
  }
}

// Makes one try, and returns `:sent` or `:refused`, or fails if the email is to be tried again.
// `confirm` can call it off just before the relay has all of it. `if_not_taken` is called if the
// relay surely didn't take it, which a lost answer leaves in doubt.
fn Mailer.try_send(
  self,
  account: Str,
  key: Str,
  take email: smtp.Mail,
  earlier_tries: Int,
  confirm: fn() -> Bool fails error.Error,
  if_not_taken: fn() fails error.Error,
) -> Delivery {
  match mail.try_send_smtp_if(@relay, key, email, time_limits(earlier_tries), confirm: confirm) {
    :done(_) => :sent
    :give_up(why, _) => {
      // `why` has the reply's codes but not its words, which may quote the link.
      logging.warn("the relay refused an email", [("account", "{account}"), ("reason", "{why}")])
      if_not_taken()
      :refused
    }
    :retry(why) | :busy(why) => {
      if_not_taken()
      fail try_again(account, why)
    }
    :outcome_unknown(why) => fail try_again(account, why)
  }
}

// The library's own error can ask for five minutes' wait, which is too long for a first retry.
fn try_again(account: Str, why: error.Error) -> error.Error {
  error.other("the relay didn't accept an email about {account}: {why}")
}

// The first try ends in time for a second within a minute. Later ones wait longer, or a relay
// that's slow to confirm would get a copy at each.
fn time_limits(earlier_tries: Int) -> mail.Options {
  mail.Options {
    command_timeout: 20s,
    timeout: if earlier_tries == 0 { 50s } else { mail.try_timeout },
  }
}
