// A scene runs the real server on a simulated network, disk and clock. This file starts it, and
// tests its settings. The other scenes are in scenes/, by subject.
import tasks
import time
import server/access_test { Customer }
import server/request_search
import server/scenarios {
  anonymous, becomes_true, checkpoint, consistently, kill, move_clock, power_loss, start, wait,
}
import server/two_worlds
import ./scenes/support/inbox { a, b, c, link_among, link_in, mail_to, secret_in, set_relay }
import ./scenes/support/offices { in_office, open_office, proven, waiting_recovery }
import ./scenes/support/policies { Policy, Proof, example_policy, five_proof_policy }
import ./scenes/support/relay { Manner, Relay }
import ./scenes/support/requests {
  Claimant, ask_to_recover, claimant_from, clerk, hire, holding, mark_found, object, print_codes,
  put_policy, refusal, report_as_admin, report_as_owner, revoke_token, root, set_colleagues,
  set_contacts, set_policy, set_wait, signs_in, start_recovery,
}

with scenarios, Relay = relay.Mailroom {}

pub const admin_token = "an-admin-token-for-the-tests"

pub fn desk_token(clerk: Str) -> Text { "a-desk-token-for-{clerk}" }

pub fn desk_setting(clerks: [Str]) -> Text {
  "DESK_TOKENS={clerks.map(name => "{name}:{desk_token(name)}").join(",")}"
}

// The library's relay is steered by `set_relay` and read by `mail_to`. The scripted one is that of
// scenes/support/relay.tests, and is reached through `Relay`.
pub type RelayKind = library | scripted

pub fn mail_settings(relay_kind: RelayKind = :library) -> List<Text> {
  address = match relay_kind {
    :library => scenarios.mail_relay_address("smtp")
    :scripted => Text(relay.address)
  }

  ["SMTP={address}", "MAIL_FROM=recovery@work.example", "PUBLIC_URL=https://recovery.work.example/"]
}

pub const usual_clerks: List<Str> = ["dee", "eve"]

// The staff are the administrator `root`, and these clerks.
pub fn with_server(clerks: [Str] = usual_clerks, relay_kind: RelayKind = :library, scene: fn()) {
  var settings = mail_settings(relay_kind) + ["ADMIN_TOKENS=root:{admin_token}"]
  if not clerks.is_empty() { settings.push(desk_setting(clerks)) }
  scenarios.run(
    main,
    settings: settings.map(it => it[..]),
    beside: () => if relay_kind is :scripted { relay.serve() },
    scene,
  )
}

pub fn kill_and_restart() {
  kill()
  start([])
}

// Whether the server refuses to start with this name in this setting, and says which setting it is.
fn expect_refused_staff(setting: Str, name: Str) {
  other = if setting == "ADMIN_TOKENS" { "DESK_TOKENS" } else { "ADMIN_TOKENS" }
  settings = ["{setting}={name}:{desk_token("x")}", "{other}=root:{admin_token}"]
  scenarios.run(main, autostart: false, settings: [settings[0], settings[1]], scene: () => {
    ended = scenarios.run_command("")
    expect ended.exit_code == 2 and ended.stderr.contains(setting)
  })
}

test "a clerk can't be called Ann, and so confirm a recovery of ann's own account" {
  expect_refused_staff("DESK_TOKENS", "Ann")
}

test "no member of staff has a name that their account couldn't have" {
  name = each("ANN", "ann lee", "ann+desk", "-ann", "änn")
  expect_refused_staff(each("ADMIN_TOKENS", "DESK_TOKENS"), name)
}

test "a claimant's token opens nothing else, and ends after a week" {
  in_office(policy: five_proof_policy, office => {
    mine = start_recovery()
    for path in ["/me", "/policy", "/accounts/ann"] { expect mine.client.get(path).status() == 403 }
    expect office.ann.get("/recovery").status() == 403

    move_clock(167h)
    expect mine.view().status() == 200
    move_clock(1h)
    expect mine.view().status() == 401
    expect becomes_true(10s, () => scenarios.stored_rows("recoveries").is_empty())
  })
}

test "one address can start 60 recoveries an hour" {
  in_office(policy: five_proof_policy, _ => {
    for _ in 0..60 { _ = start_recovery() }
    expect ask_to_recover().status() == 429
  })
}

test "a stranger can't use up the store by skipping under one new idempotency key after another" {
  in_office(policy: five_proof_policy, _ => {
    stranger = start_recovery()
    rows = scenarios.stored_rows().size
    for i in 0..20 {
      keyed = Claimant {
        ..stranger,
        client: stranger.client.with_header("idempotency-key", "k{i}"),
      }

      expect keyed.skip("call").status() == 200
    }

    expect scenarios.stored_rows().size == rows
  })
}

type ClaimantStep = skip | lose | take_back | guess | finish

test "nothing that a claimant sends adds a row to the store" {
  step = each(ClaimantStep.all)
  in_office(policy: five_proof_policy, office => {
    mine = if step is :finish { waiting_recovery(office) } else { start_recovery() }
    move_clock(24h)
    keyed = Claimant { ..mine, client: mine.client.with_header("idempotency-key", "new") }
    rows = scenarios.stored_rows().size
    match step {
      :skip => expect keyed.skip("call").status() == 200
      :lose => expect keyed.report_lost(["phone"]).status() == 200
      :take_back => {
        expect mine.report_lost(["phone"]).status() == 200
        expect keyed.take_back("phone").status() == 200
      }
      :guess => expect keyed.give_code("wrong").status() == 422
      :finish => expect keyed.finish().status() == 200
    }

    expect scenarios.stored_rows().size == rows
  })
}

test "the server doesn't start with mail settings that are missing or make no sense" {
  bad = each(
    "MAIL_FROM=",
    "MAIL_FROM=recovery",
    "PUBLIC_URL=",
    "PUBLIC_URL=work.example",
    "PUBLIC_URL=https://work.example/?a=b",
    "SMTP=log",
    "SMTP=mail.example",
    "SMTP_LOGIN=user:password@elsewhere.example",
  )
  (name, _) = bad.cut('=')
  good = ["ADMIN_TOKENS=root:{admin_token}"] + mail_settings()
  settings = good.filter(it => not it.starts_with("{name}=")) + [Text(bad)]
  scenarios.run(main, autostart: false, settings: settings.map(it => it[..]), scene: () => {
    ended = scenarios.run_command("")
    expect ended.exit_code == 2 and ended.stderr.contains(name)
  })
}

test "a notice gives the wait that this recovery gets, whatever the policy now says" {
  in_office(contacts: [a, b], office => {
    _ = proven(office.sheet[0])
    office.await_notices("{a} sent, {b} sent")
    set_wait(60)
    move_clock(29m + 30s)
    second = proven(office.sheet[1])
    expect becomes_true(1m, () => second.status() == "waiting")
    expect mail_to(a)[1].body.contains("The wait is 30 minutes")

    expect second.cancel_as_owner(office.ann).status() == 204
    move_clock(1h)
    expect set_contacts([c]).status() == 200
    office.await_notices("{c} sent")
    expect mail_to(c).size == 1
    expect mail_to(c)[0].body.contains("The wait was 1 hour, and ended at 2027-03-01 10:00:00 UTC")
  })
}

test "a link's button cancels its own recovery without a token, and opening it cancels nothing" {
  in_office(policy: example_policy, contacts: [a, b], office => {
    since = checkpoint()
    expect revoke_token("ann").status() == 204
    (first, second) = (office.notified(0), office.notified(1))
    (link, secret) = (link_in(mail_to(a)[0]), secret_in(mail_to(a)[0]))
    var browser = anonymous().with_cookies()
    for _ in 0..2 {
      shown = browser.get(link)
      expect shown.status() == 200 and shown.header("content-type").starts_with("text/html")
      expect shown.body.contains("<b>ann</b>")
        and shown.body.contains(`<form method="post"><button`)
    }

    power_loss()
    start([])
    wait(2s)
    expect first.status() == "ready"
    for reply in [browser.post(link, ""), object(link), browser.get(link)] {
      expect reply.status() == 200 and reply.body.contains("has been canceled")
    }

    expect first.status() == "canceled" and refusal(first.finish()) == "409 ended"
    expect second.status() == "ready"

    changed = "/object/{if secret[0] == '0' { "1" } else { "0" }}{secret[1..]}"
    expect browser.get(changed).status() == 404 and object(changed).status() == 404
    for path in ["/me", "/recovery"] { expect holding("link", secret).get(path).status() == 401 }
    expect anonymous().put(link, "").status() == 405 and anonymous().get("{link}/").status() == 404
    expect not since.was_logged(secret)
  })
}

test "the button works in an older browser, and behind a proxy that rewrites Host" {
  (host, origin) =
    each(("recovery.work.example", "null"), ("127.0.0.1", "https://recovery.work.example"))
  in_office(policy: example_policy, contacts: [a, b], office => {
    mine = office.notified()
    (link, browser) = (link_in(mail_to(a)[0]), anonymous().with_host(host))
    expect browser.get(link).header("referrer-policy") == "no-referrer"
    expect browser.with_header("origin", origin).post(link, "", :form).status() == 200
    expect mine.status() == "canceled"
  })
}

test "a link is too late once the token is collected, and unknown once its recovery is gone" {
  in_office(policy: example_policy, contacts: [a, b], office => {
    mine = office.notified()
    link = link_in(mail_to(a)[0])
    wait(2s)
    finished = mine.finish()
    for (later, status) in [(0m, 409), (10m, 404)] {
      move_clock(later)
      for reply in [anonymous().get(link), object(link)] {
        expect reply.status() == status and reply.body.contains("call the help desk")
      }
    }

    expect signs_in(finished)
  })
}

test "a link outlasts a wait that's called off, and the next wait needs new notices" {
  in_office(contacts: [a, b], office => {
    mine = office.notified()
    expect report_as_owner(office.ann, ["code-sheet"]).status() == 200
    expect mine.status() == "gathering" and mine.view().int_at("strength") == 40
    expect office.notices() == ""

    expect mark_found("code-sheet").status() == 204
    set_relay(:down)
    expect mine.give_code(office.sheet[1]).text_at("status") == "notifying"
    expect object(link_in(mail_to(a)[0])).status() == 200 and mine.status() == "canceled"

    set_relay(:ok)
    since = checkpoint()
    expect consistently(2m, () => since.outgoing_calls("MAIL").is_empty())
  })
}

test "only an added contact gets a notice, and its link works in place of the removed one's" {
  in_office(contacts: [a, b], office => {
    mine = office.notified()
    (ready_at, since) = (mine.ready_at(), checkpoint())
    expect set_contacts(["B@Work.example", c]).status() == 200
    office.await_notices("B@Work.example sent, {c} sent")
    expect since.outgoing_calls("MAIL").size == 1 and mine.ready_at() == ready_at

    expect object(link_in(mail_to(a)[0])).status() == 404 and mine.status() == "waiting"
    expect anonymous().get(link_in(mail_to(b)[0])).status() == 200
    expect object(link_in(mail_to(c)[0])).status() == 200 and mine.status() == "canceled"
  })
}

type Fate = waiting | called_off | canceled | completed

test "a removed contact's link stays dead if it's added again, whatever became of the recovery" {
  fate = each(Fate.all)
  in_office(policy: example_policy, contacts: [a, b], office => {
    mine = office.notified()
    wait(2s)
    match fate {
      :waiting => {}
      :called_off => expect report_as_owner(office.ann, ["code-sheet"]).status() == 200
      :canceled => expect mine.cancel_as_owner(office.ann).status() == 204
      :completed => expect mine.finish().status() == 200
    }

    expect set_contacts([b]).status() == 200 and set_contacts([a, b]).status() == 200
    expect object(link_in(mail_to(a)[0])).status() == 404
    expect object(link_in(mail_to(b)[0])).status() == if fate is :completed { 409 } else { 200 }
  })
}

test "a stranger's guesses don't keep the owner from objecting, and a failure to save isn't hidden" {
  in_office(policy: example_policy, contacts: [a, b], office => {
    mine = office.notified()
    for i in 0..200 { expect object("/object/{i}").status() == 404 }
    scenarios.set_disk_fault(:full)
    expect object(link_in(mail_to(a)[0])).status() == 507
    scenarios.set_disk_fault(:ok)
    wait(5s)
    expect object(link_in(mail_to(a)[0])).status() == 200 and mine.status() == "canceled"
  })
}

test "when links are used just as the claimant finishes, either they succeed or the claimant does" {
  in_office(policy: example_policy, contacts: [a, b], office => {
    thief = office.notified()
    links = [link_in(mail_to(a)[0]), link_in(mail_to(b)[0])]
    wait(2s)
    statuses = simulate(only: [], () => tasks.map_index(3, i => {
      if i == 2 { thief.finish().status() } else { object(links[i]).status() }
    }))

    expect statuses == [200, 200, 409] or statuses == [409, 409, 200]
  })
}

// Most of the tries fall inside the clock's jumps, and aren't made. slow/many_tries.py makes them
// all.
test "a link cancels after 89 days of tries, whether the relay rejected them or hung up" {
  set_time_limit(5m)
  (trouble, told) = each((relay.rejects_as_spam, a), (relay.hangs_up, b))
  in_office(contacts: [a, b, c], relay_kind: :scripted, office => {
    set_wait(7_776_000)
    for to in [b, c] { Relay.set(to, trouble) }
    mine = proven(office.sheet[0])
    wait(scenarios.day * 89)
    expect mine.status() == "waiting"

    set_wait(7_776_000)
    expect object(link_among(Relay.emails_to(told)[0].text)).status() == 200
    expect mine.status() == "canceled"
  })
}

// How much a request may have to read and write, to act on an account and its recoveries.
fn size_of_rows() -> Int {
  (scenarios.stored_rows("accounts") + scenarios.stored_rows("recoveries")).sum(
    row => row.value.size
  )
}

test "however mail fails, more tries make no account or recovery larger, and every link works" {
  trouble = each(
    Manner { to_recipient: "450 4.2.0 Greylisted" },
    Manner { to_text: "451 4.7.1 Try again later" },
    relay.rejects_as_spam,
    relay.hangs_up,
  )
  has_wait_begun = each(true, false)
  in_office(contacts: [a, b, c], relay_kind: :scripted, office => {
    for to in [b, c] { Relay.set(to, trouble) }
    if not has_wait_begun { Relay.set(a, trouble) }
    mine = proven(office.sheet[0])
    wait(5s)
    size = size_of_rows()

    wait(20m, jumps: 20)
    wait(1s)
    expect Relay.tries_to(b) >= 8 and size_of_rows() == size
    expect mine.status() == if has_wait_begun { "waiting" } else { "notifying" }
    for email in [a, b, c].flat_map(to => Relay.emails_to(to)) {
      expect anonymous().get(link_among(email.text)).status() == 200
    }
  })
}

test "every link ends with its contact or its recovery, and is then removed from the store" {
  in_office(contacts: [a, b, c], relay_kind: :scripted, office => {
    set_wait(7_776_000)
    for to in [b, c] { Relay.set(to, relay.hangs_up) }
    mine = proven(office.sheet[0])
    wait(10s)
    for to in [b, c] { Relay.set(to, Manner {}) }
    office.await_notices("{a} sent, {b} sent, {c} sent")
    (bs, cs) = (Relay.emails_to(b), Relay.emails_to(c))
    expect bs.size > 2 and cs.size > 2

    expect set_contacts([a, b]).status() == 200 and set_contacts([a, b, c]).status() == 200
    for email in cs { expect object(link_among(email.text)).status() == 404 }
    move_clock(scenarios.day * 30)
    expect becomes_true(10s, () => scenarios.stored_rows("later_links").size == bs.size - 1)

    power_loss()
    start([])
    expect object(link_among(bs[2].text)).status() == 200 and mine.status() == "canceled"
    move_clock(scenarios.day * 68)
    expect becomes_true(10s, () => scenarios.stored_rows("recoveries").is_empty())
    move_clock(scenarios.day * 7)
    expect becomes_true(10s, () => scenarios.stored_rows("later_links").is_empty())
  })
}

// The end of the wait, as a notice gives it.
fn end_given_in(email: relay.Email) -> Moment {
  (_, some(rest)) =
    email.text.replace("ended at", "ends at").cut_text("ends at ") else panic("it gives no end")
  time.parse("{rest[..10]}T{rest[11..19]}Z") else panic("its end isn't a time")
}

fn Claimant.outlasts_its_notices(self) -> Bool {
  accepted = [a, b, c].flat_map(to => Relay.emails_to(to)).filter(email => email.is_accepted)
  ready_at = @ready_at()
  accepted.all(email => ready_at >= end_given_in(email))
}

test "a wait that's shortened before the relay has greeted ends no sooner than its notice says" {
  in_office(contacts: [a], relay_kind: :scripted, office => {
    set_wait(259_200)
    Relay.greet_after(3s)
    mine = proven(office.sheet[0])
    wait(1s)
    set_wait(2)
    office.await_notices("{a} sent")
    expect Relay.emails_to(a).size == 1 and mine.outlasts_its_notices()
  })
}

test "a wait that's shortened while the relay has the text keeps its time, and no other does" {
  in_office(contacts: [a], relay_kind: :scripted, office => {
    set_wait(259_200)
    Relay.set(a, Manner { text_delay: 3s })
    mine = proven(office.sheet[0])
    wait(1s)
    email = Relay.emails_to(a)[0]
    expect email.text.contains("The wait is 3 days,")
    set_wait(2)

    wait(7s)
    expect refusal(mine.finish()) == "409 still_waiting" and mine.outlasts_its_notices()
    expect object(link_among(email.text)).status() == 200 and mine.status() == "canceled"

    bos = start_recovery("bo")
    expect bos.give_code(print_codes("bo")[0]).status() == 200
    expect bos.desk_check(clerk("dee"), "visit").status() == 204
    wait(2s)
    expect bos.status() == "ready"
  })
}

type Tenths = Int where 0 <= it <= 40
type Ending = accepts | defers | hangs_up
type WaitLength = Int where it is 2 | 3600 | 259_200

data RelayHabit { delay: Tenths, ending: Ending }

fn RelayHabit.apply(self, to: Str) {
  Relay.set(to, Manner {
    text_delay: 100ms * @delay,
    to_text: match @ending {
      :accepts => "250 ok"
      :defers => "451 4.7.1 Try again later"
      :hangs_up => none
    },
  })
}

type Upset =
  | set_wait(WaitLength)
  | set_contacts(has_a: Bool, has_b: Bool)
  | call_off
  | set_clock_back
  | restart
  | greet_after(Tenths)
  | treat_a(RelayHabit)
  | treat_b(RelayHabit)

type Upsets = List<(Tenths, Upset)> where it.size <= 6

test "whatever happens while notices are on their way, no wait ends before one that was accepted says" (
  for_a: RelayHabit,
  for_b: RelayHabit,
  upsets: Upsets,
) {
  set_time_limit(120s)
  in_office(contacts: [a, b], relay_kind: :scripted, office => {
    var seconds = 259_200
    set_wait(seconds)
    for_a.apply(a)
    for_b.apply(b)
    mine = proven(office.sheet[0])

    // In the end, the wait is short and the relay works.
    working = RelayHabit { delay: 0, ending: :accepts }
    ending: Upsets = [(5, :set_wait(2)), (5, :treat_a(working)), (0, :treat_b(working))]
    for (pause, upset) in upsets + ending {
      wait(100ms * pause)
      match upset {
        :set_wait(length) => {
          seconds = length
          set_wait(seconds)
        }
        :set_contacts(has_a, has_b) => expect set_contacts([a, b].filter(to => if to == a {
          has_a
        } else {
          has_b
        })).status() == 200
        :call_off => {
          set_policy(example_policy.needing(101))
          set_wait(seconds)
        }
        :set_clock_back => move_clock(-1h)
        :restart => { kill_and_restart() }
        :greet_after(delay) => Relay.greet_after(100ms * delay)
        :treat_a(habit) => habit.apply(a)
        :treat_b(habit) => habit.apply(b)
      }

      expect mine.status() == "notifying" or mine.outlasts_its_notices()
    }

    move_clock(12h)  // This makes the next tries due, even if the clock was set back.
    expect becomes_true(1m, () => not office.ann.get("/me/recoveries").contains("pending"))
    expect not office.notices().contains("refused")
    expect mine.outlasts_its_notices()
  })
}

test "a notice that the relay turned down doesn't hold up a shorter wait, but a lost answer does" {
  trouble = each(Manner { to_text: "451 4.7.1 Later" }, relay.rejects_as_spam, relay.hangs_up)
  in_office(contacts: [a], relay_kind: :scripted, office => {
    set_wait(259_200)
    Relay.set(a, trouble)
    mine = proven(office.sheet[0])
    wait(10s)
    set_wait(3600)
    wait(20s)
    Relay.set(a, Manner {})
    office.await_notices("{a} sent")

    expect mine.view().is_time_near("ready_at", 1h) == (trouble != relay.hangs_up)
    last = Relay.emails_to(a).last() else panic("a notice was sent")
    expect mine.outlasts_its_notices() and mine.ready_at() - end_given_in(last) < 2s
  })
}

test "a notice that's overtaken by a shorter wait is written again, and doesn't move that wait" {
  in_office(contacts: [a], relay_kind: :scripted, office => {
    set_wait(259_200)
    Relay.greet_after(3s)
    mine = proven(office.sheet[0])
    wait(1s)
    set_wait(3600)
    Relay.greet_after(0s)
    expect set_contacts([a, b]).status() == 200
    office.await_notices("{a} pending, {b} sent")
    ready_at = mine.ready_at()
    expect mine.view().is_time_near("ready_at", 1h)

    office.await_notices("{a} sent, {b} sent")
    expect mine.ready_at() == ready_at
    expect Relay.emails_to(a).size == 1 and Relay.emails_to(a)[0].text.contains("is 1 hour,")
  })
}

test "a notice's time is kept if its contact is removed, or its wait called off, before the answer" {
  is_called_off = each(true, false)
  in_office(contacts: [a], relay_kind: :scripted, office => {
    set_wait(259_200)
    Relay.set(a, Manner { text_delay: 3s })
    mine = proven(office.sheet[0])
    wait(1s)
    Relay.set(a, Manner {})
    if is_called_off { set_policy(example_policy.needing(101)) }

    set_wait(2)
    if not is_called_off { expect set_contacts([]).status() == 200 }
    wait(10s)
    expect refusal(mine.finish()) == "409 still_waiting" and mine.outlasts_its_notices()
  })
}

// Two of these clerks have the names of accounts.
fn with_four_clerks(scene: fn()) { with_server(["dee", "eve", "ann", "bo"], scene) }

test "an outsider can't tell whose account is being recovered, or how far that has got" {
  set_time_limit(120s)
  two_worlds.run(with_four_clerks, worlds => {
    office = open_office(five_proof_policy)
    code = office.sheet[0]

    // Cy isn't an outsider, since a colleague who is given a recovery's id is meant to use it.
    (rival, zed) = (start_recovery(), hire("zed"))
    _ = worlds.secretly_either(
      office.ann,
      [rival.client, zed, anonymous()],
      () => {
        started = ask_to_recover()
        expect claimant_from(started).vouch(office.bo, "vouch").status() == 204
        started
      },
      () => ask_to_recover("cy"),
    )

    expect rival.give_code(code).status() == 200 and rival.finish().status() == 409
    for (client, refused) in [(zed, 403), (anonymous(), 401)] {
      without_token = Claimant { ..rival, client }
      expect without_token.give_code(code).status() == refused
      expect without_token.finish().status() == refused
    }
  })
}

test "a claimant can't tell what the codes are, how many are left, or who may vouch" {
  set_time_limit(120s)
  two_worlds.run(with_four_clerks, worlds => {
    office = open_office(five_proof_policy)
    (mine, other) = (start_recovery(), start_recovery())
    _ = worlds.secretly(owner: office.ann, outsiders: [mine.client, anonymous()], () => {
      expect other.give_code(print_codes()[0]).status() == 200
      set_colleagues("ann", ["bo"])
    })

    expect mine.give_code("wrong").status() == 422 and mine.finish().status() == 409
  })
}

// The access test puts a proof of its own in place of these, and a policy is refused unless that
// one is enough. So `strength_needed` has to be low.
const any_two_proofs = Policy {
  ..five_proof_policy,
  strength_needed: 2,
  wait_seconds: 1,
  proofs: five_proof_policy.proofs.map(proof => Proof { ..proof, strength: 1 }),
}

// For the next two tests, which find each route by themselves. It goes through each step, so that
// they have a working request to copy. Those that only work once come last, or the others couldn't
// try them first.
fn set_up_customer(name: Str) -> Customer {
  _ = put_policy(any_two_proofs)
  friend = "{name}-friend"
  (owner, _) = (hire(name), hire(friend))
  _ = set_colleagues(friend, [copy name])

  mine = start_recovery(name)
  _ = mine.skip("video")
  _ = mine.report_lost(["phone"])
  _ = mark_found("phone", name)
  _ = report_as_admin(["phone"], name)
  _ = report_as_owner(owner, ["phone"])

  friends = start_recovery(friend)
  _ = friends.vouch(owner, "vouch")
  _ = friends.give_code(print_codes(friend)[0])
  wait(1s)
  recovered = holding(friend, friends.finish().text_at("token"))

  _ = set_contacts(["{name}@home.example"], name)
  thief = start_recovery(name)
  _ = thief.give_code(print_codes(name)[0])
  _ = thief.desk_check(clerk("bo"), "visit")
  wait(1s)
  link = link_in(mail_to("{name}@home.example").last() else panic("no notice was sent"))
  _ = (anonymous().get(link), object(link))

  _ = mine.desk_check(clerk("eve"), "visit")
  _ = mine.report_lost(["sheet"])
  _ = mine.take_back("sheet")
  Customer {
    people: [owner, mine.client, recovered],
    staff: [root(), clerk("dee")],
    staff_only: [
      "/policy", "/accounts/*", "GET /recoveries", "/recoveries/:id/cancel",
      "/recoveries/:id/desk-check",
    ],
    // These list what's allowed, so that they cover any route that's added later.
    refused: [
      (mine.client, "/* except /recovery/* /recoveries /healthz /object/*"),
      (owner, "/recovery/*"),
      (clerk("dee"), "/* except /recoveries/:id/desk-check /recoveries /healthz /object/*"),
      (clerk("dee"), "GET /recoveries"),
    ],
  }
}

test "each route keeps employees apart" {
  set_time_limit(5m)
  access_test.run(with_four_clerks, set_up_customer, [
    :shared("POST /recoveries"),
    :shared_input("/object/:secret", "secret"),
  ])
}

test "no sequence of requests breaks a rule" (seed: request_search.Seed) {
  set_time_limit(120s)
  request_search.run(with_four_clerks, seed, set_up_customer)
}
