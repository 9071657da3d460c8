// Collecting the new token, and the email that says that it has been collected.
import tasks
import server/scenarios {
  becomes_true, checkpoint, consistently, move_clock, power_loss, start, wait,
}
import ./support/inbox { a, b, c, link_in, mail_to, mentions, set_relay }
import ./support/offices { in_office, waiting_recovery, waiting_with }
import ./support/policies { example_policy, five_proof_policy }
import ./support/requests {
  object, refusal, report_as_owner, revoke_token, set_colleagues, set_contacts, signs_in,
  start_recovery,
}

with scenarios

test "a new token comes only after the wait, and replaces the old one" {
  in_office(policy: five_proof_policy, office => {
    early = start_recovery()
    _ = early.give_code("wrong")
    mine = waiting_recovery(office)
    move_clock(23h + 59m)
    expect refusal(mine.finish()) == "409 still_waiting"
    move_clock(1m)
    expect refusal(early.finish()) == "409 not_enough"
    expect office.ann.get("/me").status() == 200

    finished = mine.finish()
    expect finished.text_at("account") == "ann" and signs_in(finished)
    expect office.ann.get("/me").status() == 401
    expect mine.status() == "completed" and mine.client.get("/me").status() == 403
    expect early.view().int_at("proofs.0.failures") == 0
    expect refusal(mine.cancel_as_admin()) == "409 ended"
  })
}

test "a recovery cancels its rivals, and voids what the old token vouched for" {
  in_office(policy: five_proof_policy, office => {
    (mine, rival) = (waiting_with(office, office.sheet[0]), waiting_with(office, office.sheet[1]))
    _ = set_colleagues("bo", ["ann"])
    bos = start_recovery("bo")
    expect bos.vouch(office.ann, "vouch").status() == 204

    move_clock(24h)
    expect signs_in(mine.finish())
    expect refusal(rival.finish()) == "409 ended"
    expect bos.status() == "gathering" and bos.view().int_at("strength") == 0
  })
}

test "finishing again replaces the token, but not after ten minutes or a revocation" {
  is_revoked = each(true, false)
  in_office(policy: five_proof_policy, office => {
    mine = waiting_recovery(office)
    move_clock(24h)
    first = mine.finish()
    move_clock(9m)
    second = mine.finish()
    expect signs_in(second) and not signs_in(first)

    if is_revoked { _ = revoke_token("ann") } else { move_clock(1m) }
    expect mine.finish().status() == if is_revoked { 409 } else { 401 }
  })
}

test "whatever fails, a claimant who tries to finish again gets a token" {
  in_office(policy: five_proof_policy, has_codes: false, office => {
    mine = waiting_recovery(office)
    move_clock(24h)
    first = simulate(() => mine.finish())

    // One of the faults sets the date back, and then the wait rightly isn't over yet.
    if mine.status() == "waiting" {
      ready_at = mine.ready_at()
      move_clock(ready_at - Moment.from_ms(checkpoint().at))
    }

    expect signs_in(if first.end is :status(200) { first } else { mine.finish() })
  })
}

test "when the owner objects just as the claimant finishes, only one of them succeeds" {
  reports_loss = each(true, false)
  in_office(policy: five_proof_policy, office => {
    thief = waiting_recovery(office)
    move_clock(24h)
    statuses = simulate(only: [], () => tasks.map_index(2, i => {
      if i == 0 { return thief.finish().status() }
      if reports_loss {
        report_as_owner(office.ann, ["sheet"]).status()
      } else {
        thief.cancel_as_owner(office.ann).status()
      }
    }))

    objected = if reports_loss { 200 } else { 204 }
    expect statuses == [200, 401] or statuses == [409, objected]
  })
}

test "each contact is told once that a recovery has completed, without a link" {
  in_office(policy: example_policy, contacts: [a, b], office => {
    mine = office.notified()
    wait(2s)
    since = checkpoint()
    expect signs_in(mine.finish())
    expect becomes_true(1m, () => since.outgoing_calls("MAIL").size == 2)
    for (address, other) in [(a, b), (b, a)] {
      email = mail_to(address, since)[0]
      expect email.header("subject") == "Your account ann has been recovered"
      expect not email.body.contains("http") and not mentions(email, other)
    }

    again = mine.finish()
    expect object(link_in(mail_to(a)[0])).status() == 409 and signs_in(again)
    expect set_contacts([a, b, c]).status() == 200
    expect consistently(1m, () => since.outgoing_calls("MAIL").size == 2)
  })
}

test "the token doesn't wait for that email, which outlasts its recovery but not its contact" {
  in_office(policy: example_policy, contacts: [a, b], office => {
    mine = office.notified()
    set_relay(:down)
    expect set_contacts([a, b, c]).status() == 200
    wait(2s)
    since = checkpoint()
    expect signs_in(mine.finish())
    expect set_contacts([b, c]).status() == 200 and set_contacts([a, b, c]).status() == 200
    move_clock(96h)
    expect becomes_true(10s, () => scenarios.stored_rows("recoveries").is_empty())

    power_loss()
    start([])
    set_relay(:ok)
    wait(11m, jumps: 10)
    expect mail_to(a, since).is_empty() and mail_to(b, since).size == 1

    // C's notice was still pending, and has been dropped.
    expect mail_to(c).map(email => email.header("subject"))
      == ["Your account ann has been recovered"]
  })
}
