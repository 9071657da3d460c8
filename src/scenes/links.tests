// The link in a notice, which cancels its recovery however many tries the notice has had.
import tasks
import server/scenarios {
  anonymous, becomes_true, checkpoint, consistently, move_clock, power_loss, start, wait,
}
import ./support/inbox { a, b, c, link_among, link_in, mail_to, secret_in, set_relay }
import ./support/offices { in_office, proven }
import ./support/policies { example_policy }
import ./support/relay { Manner, Relay }
import ./support/requests {
  close_account, holding, mark_found, object, refusal, report_as_owner, revoke_token, root,
  set_contacts, set_wait, signs_in,
}

with scenarios, Relay = relay.Mailroom {}

test "a link's button cancels its own recovery without a token, and opening it cancels nothing" {
  in_office(policy: example_policy, contacts: [a, b], office => {
    since = checkpoint()
    expect revoke_token("ann").status() == 204
    (first, second) = (office.notified(0), office.notified(1))
    (link, secret) = (link_in(mail_to(a)[0]), secret_in(mail_to(a)[0]))
    var browser = anonymous().with_cookies()
    for _ in 0..2 {
      shown = browser.get(link)
      expect shown.status() == 200 and shown.header("content-type").starts_with("text/html")
      expect shown.body.contains("<b>ann</b>")
        and shown.body.contains(`<form method="post"><button`)
    }

    power_loss()
    start([])
    wait(2s)
    expect first.status() == "ready"
    for reply in [browser.post(link, ""), object(link), browser.get(link)] {
      expect reply.status() == 200 and reply.body.contains("has been canceled")
    }

    expect first.status() == "canceled" and refusal(first.finish()) == "409 ended"
    expect second.status() == "ready"

    changed = "/object/{if secret[0] == '0' { "1" } else { "0" }}{secret[1..]}"
    expect browser.get(changed).status() == 404 and object(changed).status() == 404
    for path in ["/me", "/recovery"] { expect holding("link", secret).get(path).status() == 401 }
    expect anonymous().put(link, "").status() == 405 and anonymous().get("{link}/").status() == 404
    expect not since.was_logged(secret)
  })
}

test "the button works in an older browser, and behind a proxy that rewrites Host" {
  (host, origin) =
    each(("recovery.work.example", "null"), ("127.0.0.1", "https://recovery.work.example"))
  in_office(policy: example_policy, contacts: [a, b], office => {
    mine = office.notified()
    (link, browser) = (link_in(mail_to(a)[0]), anonymous().with_host(host))
    expect browser.get(link).header("referrer-policy") == "no-referrer"
    expect browser.with_header("origin", origin).post(link, "", :form).status() == 200
    expect mine.status() == "canceled"
  })
}

test "a link is too late once the token is collected, and unknown once its recovery is gone" {
  in_office(policy: example_policy, contacts: [a, b], office => {
    mine = office.notified()
    link = link_in(mail_to(a)[0])
    wait(2s)
    finished = mine.finish()
    for (later, status) in [(0m, 409), (10m, 404)] {
      move_clock(later)
      for reply in [anonymous().get(link), object(link)] {
        expect reply.status() == status and reply.body.contains("call the help desk")
      }
    }

    expect signs_in(finished)
  })
}

test "a link outlasts a wait that's called off, and the next wait needs new notices" {
  in_office(contacts: [a, b], office => {
    mine = office.notified()
    expect report_as_owner(office.ann, ["code-sheet"]).status() == 200
    expect mine.status() == "gathering" and mine.view().int_at("strength") == 40
    expect office.notices() == ""

    expect mark_found("code-sheet").status() == 204
    set_relay(:down)
    expect mine.give_code(office.sheet[1]).text_at("status") == "notifying"
    expect object(link_in(mail_to(a)[0])).status() == 200 and mine.status() == "canceled"

    set_relay(:ok)
    since = checkpoint()
    expect consistently(2m, () => since.outgoing_calls("MAIL").is_empty())
  })
}

test "only an added contact gets a notice, and its link works in place of the removed one's" {
  in_office(contacts: [a, b], office => {
    mine = office.notified()
    (ready_at, since) = (mine.ready_at(), checkpoint())
    expect set_contacts(["B@Work.example", c]).status() == 200
    office.await_notices("B@Work.example sent, {c} sent")
    expect since.outgoing_calls("MAIL").size == 1 and mine.ready_at() == ready_at

    expect object(link_in(mail_to(a)[0])).status() == 404 and mine.status() == "waiting"
    expect anonymous().get(link_in(mail_to(b)[0])).status() == 200
    expect object(link_in(mail_to(c)[0])).status() == 200 and mine.status() == "canceled"
  })
}

type Fate = waiting | called_off | canceled | completed

test "a removed contact's link stays dead if it's added again, whatever became of the recovery" {
  fate = each(Fate.all)
  in_office(policy: example_policy, contacts: [a, b], office => {
    mine = office.notified()
    wait(2s)
    match fate {
      :waiting => {}
      :called_off => expect report_as_owner(office.ann, ["code-sheet"]).status() == 200
      :canceled => expect mine.cancel_as_owner(office.ann).status() == 204
      :completed => expect mine.finish().status() == 200
    }

    expect set_contacts([b]).status() == 200 and set_contacts([a, b]).status() == 200
    expect object(link_in(mail_to(a)[0])).status() == 404
    expect object(link_in(mail_to(b)[0])).status() == if fate is :completed { 409 } else { 200 }
  })
}

test "a stranger's guesses don't keep the owner from objecting, and a failure to save isn't hidden" {
  in_office(policy: example_policy, contacts: [a, b], office => {
    mine = office.notified()
    for i in 0..200 { expect object("/object/{i}").status() == 404 }
    scenarios.set_disk_fault(:full)
    expect object(link_in(mail_to(a)[0])).status() == 507
    scenarios.set_disk_fault(:ok)
    wait(5s)
    expect object(link_in(mail_to(a)[0])).status() == 200 and mine.status() == "canceled"
  })
}

test "when links are used just as the claimant finishes, either they succeed or the claimant does" {
  in_office(policy: example_policy, contacts: [a, b], office => {
    thief = office.notified()
    links = [link_in(mail_to(a)[0]), link_in(mail_to(b)[0])]
    wait(2s)
    statuses = simulate(only: [], () => tasks.map_index(3, i => {
      if i == 2 { thief.finish().status() } else { object(links[i]).status() }
    }))

    expect statuses == [200, 200, 409] or statuses == [409, 409, 200]
  })
}

// Most of the tries fall inside the clock's jumps, and aren't made. slow/many_tries.py makes them
// all.
test "a link cancels after 89 days of tries, whether the relay rejected them or hung up" {
  set_time_limit(5m)
  (trouble, told) = each((relay.rejects_as_spam, a), (relay.hangs_up, b))
  in_office(contacts: [a, b, c], relay_kind: :scripted, office => {
    set_wait(7_776_000)
    for to in [b, c] { Relay.set(to, trouble) }
    mine = proven(office.sheet[0])
    wait(scenarios.day * 89)
    expect mine.status() == "waiting"

    set_wait(7_776_000)
    expect object(link_among(Relay.emails_to(told)[0].text)).status() == 200
    expect mine.status() == "canceled"
  })
}

// How much a request may have to read and write, to act on an account and its recoveries.
fn size_of_rows() -> Int {
  (scenarios.stored_rows("accounts") + scenarios.stored_rows("recoveries")).sum(
    row => row.value.size
  )
}

test "however mail fails, more tries make no account or recovery larger, and every link works" {
  trouble = each(
    Manner { to_recipient: "450 4.2.0 Greylisted" },
    Manner { to_text: "451 4.7.1 Try again later" },
    relay.rejects_as_spam,
    relay.hangs_up,
  )
  has_wait_begun = each(true, false)
  in_office(contacts: [a, b, c], relay_kind: :scripted, office => {
    for to in [b, c] { Relay.set(to, trouble) }
    if not has_wait_begun { Relay.set(a, trouble) }
    mine = proven(office.sheet[0])
    wait(5s)
    size = size_of_rows()

    wait(20m, jumps: 20)
    wait(1s)
    expect Relay.tries_to(b) >= 8 and size_of_rows() == size
    expect mine.status() == if has_wait_begun { "waiting" } else { "notifying" }
    for email in [a, b, c].flat_map(to => Relay.emails_to(to)) {
      expect anonymous().get(link_among(email.text)).status() == 200
    }
  })
}

test "every link ends with its contact or its recovery, and is then removed from the store" {
  in_office(contacts: [a, b, c], relay_kind: :scripted, office => {
    set_wait(7_776_000)
    for to in [b, c] { Relay.set(to, relay.hangs_up) }
    mine = proven(office.sheet[0])
    wait(10s)
    for to in [b, c] { Relay.set(to, Manner {}) }
    office.await_notices("{a} sent, {b} sent, {c} sent")
    (bs, cs) = (Relay.emails_to(b), Relay.emails_to(c))
    expect bs.size > 2 and cs.size > 2

    expect set_contacts([a, b]).status() == 200 and set_contacts([a, b, c]).status() == 200
    for email in cs { expect object(link_among(email.text)).status() == 404 }
    move_clock(scenarios.day * 30)
    expect becomes_true(10s, () => scenarios.stored_rows("later_links").size == bs.size - 1)

    power_loss()
    start([])
    expect object(link_among(bs[2].text)).status() == 200 and mine.status() == "canceled"
    move_clock(scenarios.day * 68)
    expect becomes_true(10s, () => scenarios.stored_rows("recoveries").is_empty())
    move_clock(scenarios.day * 7)
    expect becomes_true(10s, () => scenarios.stored_rows("later_links").is_empty())
  })
}

test "a closed account's link is unknown, and so is its recovery" {
  in_office(contacts: [a], office => {
    mine = proven(office.sheet[0])
    office.await_notices("{a} sent")
    expect close_account("ann").status() == 204

    link = link_in(mail_to(a)[0])
    for reply in [anonymous().get(link), object(link), mine.cancel_as_admin()] {
      expect reply.status() == 404
    }

    expect close_account("ann").status() == 204
    account = root().get("/accounts/ann")
    expect account.json_at("is_closed") == "true" and account.json_at("has_token") == "false"
  })
}
