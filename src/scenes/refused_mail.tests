// Mail that the relay refuses: what's logged, and what has it tried again.
import server/scenarios { Checkpoint, checkpoint, consistently, wait }
import ./support/inbox { a, b, c, link_among, mail_to, set_relay }
import ./support/offices { in_office, proven }
import ./support/policies { example_policy }
import ./support/relay { Manner, Relay }
import ./support/requests { print_codes, set_colleagues, set_contacts, set_wait, start_recovery }

with scenarios, Relay = relay.Mailroom {}

test "an address that's refused isn't tried again by itself, and the other's notice begins the wait" {
  in_office(contacts: [a, b], office => {
    scenarios.set_peer_behavior("smtp", scenarios.Behavior { response: :status(550), path: a })
    mine = proven(office.sheet[0])
    office.await_notices("{a} refused, {b} sent")
    expect mine.status() == "waiting"

    scenarios.set_peer_behavior("smtp", scenarios.Behavior { path: a })
    expect consistently(2m, () => mail_to(a).is_empty())

    expect set_contacts([b]).status() == 200 and set_contacts([a, b]).status() == 200
    office.await_notices("{a} sent, {b} sent")
  })
}

test "with every address refused, the wait begins only when the contacts change" {
  contacts = each<List<Str>>([c], [])
  in_office(policy: example_policy, contacts: [a, b], office => {
    set_relay(:status(550))
    mine = proven(office.sheet[0])
    office.await_notices("{a} refused, {b} refused")
    set_relay(:ok)
    expect consistently(2m, () => mine.status() == "notifying")

    changed_at = checkpoint().at
    expect set_contacts(contacts).status() == 200
    office.await_notices(if contacts.is_empty() { "" } else { "{c} sent" })
    expect mine.status() == "waiting" and mine.ready_at().ms() >= changed_at + 2000
    expect mail_to(c).size == contacts.size
  })
}

// How many of the log's lines have both the account and this reply code.
fn refusals_logged(since: Checkpoint, code: Str, account: Str = "ann") -> Int {
  since.log_lines().count(line => {
    not line.contains("audit") and line.contains(account) and line.contains(code)
  })
}

test "a refused notice is logged, and saving the same contacts tries it again" {
  in_office(contacts: [a], relay_kind: :scripted, office => {
    Relay.set(a, Manner { to_recipient: "550 authentication required" })
    since = checkpoint()
    mine = proven(office.sheet[0])
    office.await_notices("{a} refused")
    expect refusals_logged(since, "550") == 1

    expect set_contacts([a]).status() == 200
    wait(1m)
    expect Relay.tries_to(a) == 2 and refusals_logged(since, "550") == 2
    expect office.notices() == "{a} refused" and mine.status() == "notifying"

    Relay.set(a, Manner {})
    expect set_contacts([a]).status() == 200
    wait(1s)
    expect office.notices() == "{a} sent" and mine.view().is_time_near("ready_at", 1h)

    ready_at = mine.ready_at()
    expect set_contacts([a]).status() == 200
    wait(1m)
    expect Relay.tries_to(a) == 3 and Relay.emails_to(a).size == 1 and mine.ready_at() == ready_at
  })
}

test "a refused email about a completed recovery is logged" {
  in_office(contacts: [a], relay_kind: :scripted, office => {
    set_wait(2)
    mine = proven(office.sheet[0])
    office.await_notices("{a} sent")
    Relay.set(a, Manner { to_recipient: "550 5.1.1 No such user" })
    wait(2s)
    since = checkpoint()
    expect mine.finish().status() == 200
    wait(1m)
    expect refusals_logged(since, "550") == 1
  })
}

test "every email that's given up is logged once, with its account and code and without its link" {
  (code, manner) = each(
    ("550", Manner { to_recipient: "550 No" }),
    ("553", Manner { to_recipient: "553 5.1.3 No" }),
    ("552", Manner { to_text: "552 5.3.4 Not with LINK in it" }),
    ("554", Manner { to_text: "554 5.6.0 Not with LINK in it" }),
  )
  in_office(contacts: [a, b, c], relay_kind: :scripted, office => {
    set_wait(2)
    for to in [b, c] { Relay.set(to, manner) }
    since = checkpoint()
    mine = proven(office.sheet[0])
    wait(10s)
    expect office.notices() == "{a} sent, {b} refused, {c} refused"
    expect refusals_logged(since, code) == 2

    expect mine.finish().status() == 200
    wait(10s)
    expect Relay.tries_to(b) == 2 and refusals_logged(since, code) == 4
    expect not since.was_logged("/object/") and not since.was_logged("https:")
    for email in Relay.emails_to(b).filter(email => email.text.contains("/object/")) {
      expect not since.was_logged(link_among(email.text).trim_prefix("/object/"))
    }
  })
}

test "a rejection that leaves a notice pending is logged with its account and code too" {
  code = each("550", "554 5.7.1")
  in_office(contacts: [a], relay_kind: :scripted, office => {
    Relay.set(a, Manner { to_text: "{code} Not with LINK in it" })
    since = checkpoint()
    _ = proven(office.sheet[0])
    wait(5m)
    expect office.notices() == "{a} pending" and refusals_logged(since, code[..3]) > 0
    expect not since.was_logged("/object/")
  })
}

table NoticeState | manner: Manner {
  sent            | Manner {}
  refused         | Manner { to_recipient: "550 No" }
  pending         | Manner { text_delay: 30s }
}

test "saving contacts tries each kept one's refused notices at once, and does nothing else" {
  states = [each(NoticeState.all), each(NoticeState.all)]
  kept = each<List<Str>>([a, b], [b], ["B@Work.example", a])
  in_office(contacts: [a, b], relay_kind: :scripted, office => {
    for i, to in [a, b] { Relay.set(to, states[i].manner) }
    claimants = [proven(office.sheet[0]), proven(office.sheet[1])]

    // Ann has vouched for Bo, and his notice has been refused too.
    Relay.set(c, NoticeState.refused.manner)
    expect set_contacts([c], "bo").status() == 200 and set_colleagues("bo", ["ann"]).status() == 200
    bos = start_recovery("bo")
    expect bos.give_code(print_codes("bo")[0]).status() == 200
    expect bos.vouch(office.ann, "video").status() == 204
    wait(5s)

    // No other change tries them.
    set_wait(3600)
    expect set_colleagues("ann", []).status() == 200
    wait(1s)
    expect [a, b, c].map(to => Relay.tries_to(to)) == [2, 2, 1]

    views = claimants.map(it => it.view().body)
    for to in [a, b] { Relay.set(to, NoticeState.pending.manner) }
    expect set_contacts(kept).status() == 200
    wait(100ms)
    expect claimants.map(it => it.view().body) == views and Relay.tries_to(c) == 1
    state_of = Map.of_pairs([(Text(a), states[0]), (Text(b), states[1])])
    for to, was in state_of {
      is_retried = was is :refused and kept.any(it => it.lower_ascii() == to)
      expect Relay.tries_to(to) == if is_retried { 4 } else { 2 }
    }

    expect office.notices()
      == kept
        .map(to => {
          "{to} {if state_of.get(to.lower_ascii()) is some(:sent) { "sent" } else { "pending" }}"
        })
        .join(", ")
  })
}
