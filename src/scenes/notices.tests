// The notices that tell an account's contacts of a recovery, and begin its wait.
import server/scenarios {
  anonymous, becomes_true, checkpoint, consistently, kill, move_clock, start, wait,
}
import /src/main { mail_settings }
import ./support/inbox { a, b, c, link_in, mail_to, mentions, secret_in, set_relay }
import ./support/offices { in_office, proven }
import ./support/policies { example_policy }
import ./support/requests {
  clerk, close_account, print_codes, refusal, report_as_owner, root, set_contacts, set_policy,
  set_wait, signs_in, start_recovery,
}

with scenarios

test "each contact gets their own notice once there's enough evidence, and then the wait begins" {
  in_office(policy: example_policy, contacts: [a, b], office => {
    since = checkpoint()
    mine = start_recovery()
    expect mine.report_lost(["phone"]).status() == 200
    expect mine.give_code("wrong").status() == 422
      and mine.give_code(office.sheet[0]).status() == 200
    expect consistently(20s, () => since.outgoing_calls("MAIL").is_empty())

    expect mine.desk_check(clerk("dee"), "visit").status() == 204
    office.await_notices("{a} sent, {b} sent")
    expect mine.status() == "waiting" and not mine.view().contains("example")
    for (address, other) in [(a, b), (b, a)] {
      email = mail_to(address)[0]
      for words in ["ann", "- code, by", "- visit, confirmed by dee", "The wait is 2 seconds"] {
        expect email.body.contains(words)
      }

      expect mentions(email, address) and not mentions(email, other)
      expect not email.contains(office.sheet[0])

      secret = secret_in(email)
      expect since.places_reached(secret) == [:mail(address)]
        and scenarios.count_writes_containing(secret) == 0
      for view in [mine.view(), office.ann.get("/me/recoveries"), root().get("/recoveries")] {
        expect not view.contains(secret)
      }
    }

    expect consistently(20s, () => since.outgoing_calls("MAIL").size == 2)
  })
}

test "until a notice is sent, a recovery takes no proofs, gives no token, and isn't kept longer" {
  in_office(policy: example_policy, contacts: [a, b], office => {
    set_relay(:down)
    mine = proven(office.sheet[0])
    view = mine.view()
    expect view.text_at("status") == "notifying" and view.int_at("strength") == 100
    expect view.json_at("ready_at") == "null" and view.json_at("next") == "null"
    expect office.notices() == "{a} pending, {b} pending"
    expect refusal(mine.vouch(office.bo, "video")) == "409 not_gathering"

    wait(5s)
    expect refusal(mine.finish()) == "409 still_waiting"
    move_clock(167h)
    expect refusal(mine.finish()) == "409 still_waiting"
    move_clock(1h)
    expect mine.view().status() == 401
  })
}

test "a recovery that's notifying is called off or canceled as a waiting one is" {
  in_office(policy: example_policy, contacts: [a, b], office => {
    set_relay(:down)
    mine = proven(office.sheet[0])
    expect report_as_owner(office.ann, ["code-sheet"]).status() == 200
    expect mine.status() == "gathering" and office.notices() == ""

    expect mine.vouch(office.bo, "video").status() == 204
    set_policy(example_policy.needing(90))
    expect mine.status() == "notifying"
    set_policy(example_policy)
    expect mine.status() == "gathering"

    set_policy(example_policy.needing(90))
    expect mine.cancel_as_owner(office.ann).status() == 204 and set_contacts([]).status() == 200
    expect refusal(mine.finish()) == "409 ended"
  })
}

test "a lower policy leaves only an account with contacts notifying, and it's listed in between" {
  in_office(policy: example_policy, contacts: [a, b], office => {
    set_relay(:down)
    (partial, anns, bos) = (start_recovery(), start_recovery(), start_recovery("bo"))
    expect partial.desk_check(clerk("dee"), "visit").status() == 204
    expect anns.give_code(office.sheet[0]).status() == 200
    expect bos.give_code(print_codes("bo")[0]).status() == 200
    set_policy(example_policy.needing(60))
    expect anns.status() == "notifying" and bos.status() == "waiting"

    all = root().get("/recoveries")
    expect List.filled_by(3, i => all.text_at("recoveries.{i}.id")) == [bos.id, anns.id, partial.id]
    expect all.json_at("recoveries.0.notices") == "[]"
      and all.json_at("recoveries.2.notices") == "[]"
    expect office.ann.get("/me/recoveries").text_at("recoveries.0.id") == anns.id
  })
}

test "removing the last contact begins a whole wait, and adding one doesn't move it" {
  in_office(contacts: [a, b], office => {
    set_relay(:down)
    mine = proven(office.sheet[0])
    move_clock(5h)
    expect set_contacts([c, b]).status() == 200
    expect mine.status() == "notifying" and office.notices() == "{c} pending, {b} pending"

    expect set_contacts([]).status() == 200
    waiting = mine.view()
    expect waiting.is_time_near("ready_at", 1h) and office.notices() == ""

    move_clock(10m)
    expect set_contacts([a]).status() == 200
    expect mine.view().body == waiting.body and office.notices() == "{a} pending"
  })
}

test "notices outlast an outage and restarts, and the whole wait comes after the first is sent" {
  in_office(policy: example_policy, contacts: [a, b], office => {
    set_relay(:down)
    mine = proven(office.sheet[0])
    wait(5s)
    kill()
    set_relay(:ok)
    start(["SMTP="])
    expect consistently(2m, () => mine.status() == "notifying")

    start(mail_settings())
    office.await_notices("{a} sent, {b} sent")
    expect mine.ready_at().ms() >= min(mail_to(a)[0].at, mail_to(b)[0].at) + 2000
  })
}

test "a notice that doesn't get through is tried again within a minute" {
  trouble =
    each<scenarios.PeerResponse>(:down, :stall, :drop, :status(421), :status(451), :status(530))
  in_office(policy: example_policy, contacts: [a, b], office => {
    set_relay(trouble)
    mine = proven(office.sheet[0])
    expect consistently(2s, () => mine.status() == "notifying")
    set_relay(:ok)
    office.await_notices("{a} sent, {b} sent")
  })
}

test "a notice is still tried after days, but not once its recovery has expired" {
  (outage, emails) = each((144h, 1), (168h, 0))
  in_office(policy: example_policy, contacts: [a, b], office => {
    set_relay(:down)
    _ = proven(office.sheet[0])
    wait(outage, jumps: 10)
    set_relay(:ok)
    wait(11m, jumps: 10)
    expect mail_to(a).size == emails
  })
}

test "a relay that takes minutes to confirm gets no more than two copies" {
  in_office(policy: example_policy, contacts: [a, b], office => {
    set_relay(:slow(3m))
    _ = proven(office.sheet[0])
    wait(10m, jumps: 20)
    expect office.notices() == "{a} sent, {b} sent" and mail_to(a).size == 2
  })
}

test "a notice that's accepted just after it was dropped doesn't begin the next wait" {
  is_called_off = each(true, false)
  in_office(policy: example_policy, contacts: [a, b], office => {
    set_relay(:slow(10s))
    mine = proven(office.sheet[0])
    wait(5s)
    if is_called_off {
      set_policy(example_policy.needing(101))
      set_policy(example_policy)
    } else {
      expect set_contacts([c]).status() == 200 and set_contacts([a]).status() == 200
    }

    expect consistently(8s, () => mine.status() == "notifying")
    expect becomes_true(5s, () => mine.status() == "waiting") and mail_to(a).size == 2
  })
}

test "a closed account's notices are dropped, and so are those of a completed recovery's rival" {
  is_closed = each(true, false)
  in_office(policy: example_policy, contacts: [a, b], office => {
    first = office.notified()
    set_relay(:down)
    _ = proven(office.sheet[1])
    wait(2s)
    expect if is_closed { close_account("ann").status() == 204 } else { signs_in(first.finish()) }

    set_relay(:ok)
    wait(2m)
    expect mail_to(a).count(email => email.body.contains("/object/")) == 1
  })
}

test "whatever fails, the wait begins after an email, and every link that was sent works" {
  set_time_limit(5m)
  in_office(policy: example_policy, contacts: [a, b], office => {
    set_wait(86_400)
    mine = start_recovery()
    expect mine.give_code(office.sheet[0]).status() == 200
    simulate(() => {
      _ = mine.desk_check(clerk("dee"), "visit")
      wait(3s)
    })

    if mine.status() == "gathering" {
      expect mine.desk_check(clerk("dee"), "visit").status() == 204
    }

    expect mine.status() == "notifying" or not (mail_to(a) + mail_to(b)).is_empty()
    expect becomes_true(20m, () => office.notices() == "{a} sent, {b} sent")
    expect mine.status() == "waiting" and not mail_to(a).is_empty() and not mail_to(b).is_empty()
    for email in mail_to(a) + mail_to(b) { expect anonymous().get(link_in(email)).status() == 200 }
  })
}
