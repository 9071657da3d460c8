// Reporting a device lost, finding it, and taking a report back.
import tasks
import server/scenarios { anonymous, becomes_true, checkpoint, consistently, move_clock }
import /src/main { kill_and_restart }
import ./support/inbox { a }
import ./support/offices { in_office, waiting_recovery }
import ./support/policies { five_proof_policy }
import ./support/requests {
  Claimant, Reporter, anns_lost, ask_to_recover, clerk, mark_found, print_codes, refusal,
  report_as_admin, report_as_owner, root, signs_in, skipped_in, start_recovery,
}

with scenarios

test "a phone that one claimant reports lost is no good to another, until it's found" {
  in_office(policy: five_proof_policy, has_codes: false, office => {
    expect refusal(ask_to_recover(lost: ["iphone"])) == "400 unknown_device"
    expect ask_to_recover(lost: ["phone"]).status() == 201

    thief = start_recovery()
    expect thief.view().text_at("proofs.1.status") == "lost"
      and thief.view().json_at("next") == "null"
    expect refusal(thief.desk_check(clerk("dee"), "call")) == "409 lost"
    expect office.bo.get("/me").json_at("lost") == "[]"

    expect office.ann.delete("/accounts/ann/lost/phone").status() == 403
    expect mark_found("badge").status() == 404
    expect mark_found("phone").status() == 204
    expect thief.desk_check(clerk("dee"), "call").status() == 204
  })
}

test "a loss voids what has passed for good, and calls off a wait that rested on it" {
  reporter = each(Reporter.all)
  in_office(policy: five_proof_policy, office => {
    thief = waiting_recovery(office)
    move_clock(23h)
    expect reporter.reports("sheet", office.ann).status() == 200
    expect mark_found("sheet").status() == 204
    expect thief.status() == "gathering" and thief.view().int_at("strength") == 40

    expect thief.give_code(print_codes()[0]).is_time_near("ready_at", 24h)
  })
}

test "a loss that the evidence doesn't rest on leaves the wait alone" {
  in_office(policy: five_proof_policy, office => {
    mine = waiting_recovery(office)
    move_clock(23h)
    expect mine.report_lost(["phone"]).is_time_near("ready_at", 1h)
  })
}

test "a claimant takes back a loss that they started with, and its proofs can be given again" {
  in_office(office => {
    mine = start_recovery(lost: ["phone"])
    expect mine.give_code(office.sheet[0]).text_at("next.name") == "visit"
    view = mine.take_back("phone")
    expect view.status() == 200 and view.body == mine.view().body
    for i in [1, 2] { expect view.text_at("proofs.{i}.status") == "available" }
    expect view.text_at("next.name") == "call" and anns_lost() == "[]"
    expect mine.take_back("phone").status() == 404

    expect mine.desk_check(clerk("dee"), "call").status() == 204
    expect mine.status() == "waiting" and mine.view().int_at("strength") == 110
  })
}

test "taking back a loss brings back neither the proof nor the wait that it voided" {
  in_office(office => {
    mine = start_recovery()
    expect mine.give_code(office.sheet[0]).status() == 200
    expect mine.desk_check(clerk("dee"), "call").status() == 204 and mine.status() == "waiting"
    move_clock(30m)
    expect mine.report_lost(["phone"]).status() == 200
    view = mine.take_back("phone")
    expect view.text_at("status") == "gathering" and view.int_at("strength") == 60
    expect view.text_at("next.name") == "call"

    move_clock(10m)
    confirmed_at = checkpoint().at
    expect mine.desk_check(clerk("dee"), "call").status() == 204
    expect mine.ready_at().ms() >= confirmed_at + 3_600_000
    expect mine.view().is_time_near("ready_at", 1h)
  })
}

test "a code stays spent when the loss of its sheet is taken back, and the others work" {
  in_office(office => {
    mine = start_recovery()
    expect mine.give_code(office.sheet[0]).status() == 200
    expect mine.report_lost(["code-sheet"]).status() == 200
    view = mine.take_back("code-sheet")
    expect view.int_at("strength") == 0 and view.text_at("proofs.0.status") == "available"
    expect office.ann.get("/me").int_at("codes_left") == 9
    expect mine.give_code(office.sheet[0]).status() == 422
    expect mine.give_code(office.sheet[1]).status() == 200
  })
}

test "taking back a loss leaves skips, failed attempts and a lockout as they were" {
  in_office(_ => {
    mine = start_recovery()
    for _ in 0..5 { expect mine.give_code("wrong").status() == 422 }
    locked_until = mine.skip("visit").text_at("proofs.0.locked_until")
    move_clock(10m)
    expect mine.report_lost(["code-sheet"]).status() == 200
    view = mine.take_back("code-sheet")
    expect view.text_at("proofs.0.status") == "locked" and view.int_at("proofs.0.failures") == 5
    expect view.text_at("proofs.0.locked_until") == locked_until and skipped_in(view) == "visit"
  })
}

test "one loss is taken back after a restart, for every recovery, and can be reported again" {
  in_office(_ => {
    first = start_recovery(lost: ["phone", "code-sheet"])
    second = start_recovery()
    kill_and_restart()
    expect first.take_back("phone").status() == 200 and anns_lost() == `["code-sheet"]`
    expect second.view().text_at("proofs.1.status") == "available"
    expect second.view().text_at("proofs.0.status") == "lost"

    expect first.report_lost(["phone"]).status() == 200
    for either in [first, second] { expect either.view().text_at("proofs.1.status") == "lost" }
  })
}

test "nobody takes back a loss but the claimant who reported it" {
  in_office(office => {
    expect report_as_owner(office.ann, ["phone"]).status() == 200
    (mine, second) = (start_recovery(lost: ["code-sheet"]), start_recovery())
    rows = scenarios.stored_rows()
    for device in ["phone", "wallet"] { expect mine.take_back(device).status() == 404 }
    expect second.take_back("code-sheet").status() == 404
    for (client, refused) in [
      (office.ann, 403),
      (clerk("dee"), 403),
      (root(), 403),
      (anonymous(), 401),
    ] {
      expect Claimant { ..mine, client }.take_back("code-sheet").status() == refused
    }

    expect anns_lost() == `["phone","code-sheet"]` and scenarios.stored_rows() == rows
  })
}

test "a recovery that's canceled or completed can't take back its loss" {
  is_canceled = each(true, false)
  in_office(office => {
    mine = start_recovery(lost: ["phone"])
    if is_canceled {
      expect mine.cancel_as_admin().status() == 204
    } else {
      expect mine.give_code(office.sheet[0]).status() == 200
      expect mine.desk_check(clerk("dee"), "visit").status() == 204
      move_clock(1h)
      expect signs_in(mine.finish())
    }

    for device in ["phone", "wallet"] { expect refusal(mine.take_back(device)) == "409 ended" }
    expect anns_lost() == `["phone"]`
  })
}

test "taking back a loss doesn't move a wait, or send mail" {
  in_office(contacts: [a], office => {
    mine = start_recovery(lost: ["phone"])
    expect mine.give_code(office.sheet[0]).status() == 200
    expect mine.desk_check(clerk("dee"), "visit").status() == 204
    office.await_notices("{a} sent")
    (ready_at, since) = (mine.ready_at(), checkpoint())
    move_clock(10m)
    view = mine.take_back("phone")
    expect view.text_at("status") == "waiting" and view.int_at("strength") == 100
    expect mine.ready_at() == ready_at and anns_lost() == "[]"
    expect consistently(2m, () => since.outgoing_calls("MAIL").is_empty())
  })
}

test "a thief can't undo someone else's report by making one too, before it or after it" {
  (reporter, thief_is_first) = (each(Reporter.all), each(true, false))
  in_office(office => {
    thief = start_recovery()
    if thief_is_first { expect thief.report_lost(["code-sheet"]).status() == 200 }
    expect reporter.reports("code-sheet", office.ann).status() == 200
    if not thief_is_first { expect thief.report_lost(["code-sheet"]).status() == 200 }

    kill_and_restart()
    expect thief.take_back("code-sheet").text_at("proofs.0.status") == "lost"
    expect thief.take_back("code-sheet").status() == 404
    expect refusal(thief.give_code(office.sheet[0])) == "409 lost"
  })
}

test "a report from before a find can't be used to take back a later loss" {
  reporter = each(Reporter.all)
  in_office(office => {
    thief = start_recovery(lost: ["code-sheet"])
    expect mark_found("code-sheet").status() == 204
    expect thief.take_back("code-sheet").status() == 404
    expect reporter.reports("code-sheet", office.ann).status() == 200
    expect thief.take_back("code-sheet").status() == 404 and anns_lost() == `["code-sheet"]`
  })
}

test "a report still stands when its recovery has been canceled, or has expired and been removed" {
  is_canceled = each(true, false)
  in_office(office => {
    anns = start_recovery(lost: ["phone"])
    move_clock(100h)
    thief = start_recovery(lost: ["phone"])
    if is_canceled {
      expect anns.cancel_as_owner(office.ann).status() == 204
    } else {
      move_clock(68h)
      expect becomes_true(10s, () => scenarios.stored_rows("recoveries").size == 1)
    }

    expect thief.take_back("phone").status() == 200 and anns_lost() == `["phone"]`
  })
}

test "the loss ends when all its claimants take it back at once, unless the owner reports it then" {
  owner_reports = each(true, false)
  in_office(office => {
    claimants = [start_recovery(lost: ["code-sheet"]), start_recovery(lost: ["code-sheet"])]
    statuses = simulate(only: [], () => tasks.map_index(if owner_reports { 3 } else { 2 }, i => {
      if i == 2 { return report_as_owner(office.ann, ["code-sheet"]).status() }
      claimants[i].take_back("code-sheet").status()
    }))

    expect statuses.all(status => status == 200)
    expect anns_lost() == if owner_reports { `["code-sheet"]` } else { "[]" }
  })
}

test "whatever fails, a report and its loss are taken back together or not at all" {
  in_office(_ => {
    mine = start_recovery(lost: ["phone"])
    first = simulate(() => mine.take_back("phone"))
    is_still_lost = anns_lost() != "[]"
    expect not (is_still_lost and first.end is :status(200))
    expect mine.take_back("phone").status() == if is_still_lost { 200 } else { 404 }
    expect anns_lost() == "[]"
  })
}

test "a report with an unknown device among its devices, or with none, changes nothing" {
  in_office(contacts: [a], _ => {
    mine = start_recovery()
    expect mine.desk_check(clerk("dee"), "call").status() == 204
    expect refusal(mine.report_lost(["phone", "wallet"])) == "400 unknown_device"
    expect refusal(report_as_admin(["phone", "wallet"])) == "400 unknown_device"
    expect report_as_admin([]).status() == 200
    expect anns_lost() == "[]" and mine.view().int_at("strength") == 50
  })
}
