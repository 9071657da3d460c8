// A sheet of codes that's lost, renamed or replaced.
import tasks
import server/scenarios { consistently, move_clock, start }
import /src/main { kill_and_restart }
import ./support/inbox { a, mail_to, set_relay }
import ./support/offices { Office, in_office, proven }
import ./support/policies { Policy, example_policy, three_people_policy }
import ./support/requests {
  clerk, mark_found, print_codes, refusal, report_as_admin, report_as_owner, set_colleagues,
  set_policy, start_recovery,
}

with scenarios

// The example policy, with this name for its code proof, and `paper` for the sheet.
fn with_sheet_renamed(proof_name: Str) -> Policy {
  example_policy.needing(90).with_proof("code", it => {
    it.name = proof_name
    it.devices = ["paper"]
  })
}

type PolicyChange = device_renamed | proof_removed_and_restored

// Ann reports her sheet lost, and then the policy comes to call it `paper`. Returns the code
// proof's name in that policy.
fn lose_sheet_then(office: Office, change: PolicyChange) -> Text {
  expect report_as_owner(office.ann, ["code-sheet"]).status() == 200
  expect refusal(start_recovery().give_code(office.sheet[0])) == "409 lost"

  name = if change is :device_renamed { "code" } else { "backup" }
  if change is :proof_removed_and_restored { set_policy(three_people_policy) }

  set_policy(with_sheet_renamed(name))
  start([])
  name
}

test "a lost sheet stays lost when the policy renames it, or removes its proof and restores it" {
  change = each(PolicyChange.all)
  in_office(policy: example_policy.needing(90), clerks: [], office => {
    bos = print_codes("bo")
    proof = lose_sheet_then(office, change)
    mine = start_recovery()
    expect mine.view().text_at("proofs.0.status") == "lost"
    expect refusal(mine.give_code(office.sheet[0], proof)) == "409 lost"
    expect office.ann.get("/me").int_at("codes_left") == 10
    expect mine.view().int_at("proofs.0.failures") == 0
    expect start_recovery("bo").give_code(bos[0], proof).int_at("strength") == 60
  })
}

test "a lost sheet that was renamed works again once it's found, and so does a new one" {
  (change, is_found) = (each(PolicyChange.all), each(true, false))
  in_office(policy: example_policy.needing(90), clerks: [], office => {
    proof = lose_sheet_then(office, change)
    mine = start_recovery()
    expect refusal(mine.give_code(office.sheet[0], proof)) == "409 lost"
    if is_found {
      expect mark_found("code-sheet").status() == 204
      expect mine.give_code(office.sheet[0], proof).int_at("strength") == 60
    } else {
      new_sheet = print_codes()
      expect refusal(mine.give_code(office.sheet[0], proof)) == "422 wrong_code"
      expect mine.give_code(new_sheet[0], proof).int_at("strength") == 60
    }
  })
}

test "a stranger's report of a lost sheet leaves no work for the policy that renames it" {
  in_office(policy: example_policy.needing(90), clerks: [], _ => {
    mine = start_recovery(lost: ["code-sheet"])
    rows = scenarios.stored_rows("accounts")
    set_policy(with_sheet_renamed("code"))
    expect scenarios.stored_rows("accounts") == rows
    expect mine.view().text_at("proofs.0.status") == "lost"
  })
}

test "a new sheet voids an old code that has passed, and calls off the wait that needed it" {
  in_office(contacts: [a], office => {
    expect report_as_owner(office.ann, ["code-sheet"]).status() == 200
    expect mark_found("code-sheet").status() == 204
    thief = proven(office.sheet[0])
    office.await_notices("{a} sent")
    expect thief.status() == "waiting"

    move_clock(30m)
    new_sheet = print_codes()
    view = thief.view()
    expect view.text_at("status") == "gathering" and view.int_at("strength") == 40
    expect view.json_at("ready_at") == "null" and refusal(thief.finish()) == "409 not_enough"
    expect thief.give_code(office.sheet[1]).status() == 422

    expect thief.give_code(new_sheet[0]).status() == 200
    office.await_notices("{a} sent")
    expect mail_to(a).size == 2 and thief.ready_at().ms() >= mail_to(a)[1].at + 3_600_000
    expect thief.view().is_time_near("ready_at", 1h)
  })
}

test "a new sheet voids only its own account's codes, with nothing lost, and that's saved" {
  in_office(contacts: [a], office => {
    (by_code, by_call, bos) = (start_recovery(), start_recovery(), start_recovery("bo"))
    expect by_code.give_code(office.sheet[0]).status() == 200
    expect by_call.desk_check(clerk("dee"), "call").status() == 204
    expect bos.give_code(print_codes("bo")[0]).status() == 200

    _ = print_codes()
    kill_and_restart()
    expect [by_code, by_call, bos].map(it => it.view().int_at("strength")) == [0, 50, 60]
    expect by_code.view().int_at("proofs.0.failures") == 0
  })
}

test "when a new sheet is issued just as an old code is given, that code doesn't count" {
  in_office(contacts: [a], office => {
    thief = start_recovery()
    _ = simulate(only: [], () => tasks.map_index(2, i => {
      if i == 0 { _ = thief.give_code(office.sheet[0]) } else { _ = print_codes() }
    }))

    expect thief.view().int_at("strength") == 0
  })
}

test "a new sheet leaves a lockout, a wait that didn't need the code, and what its owner vouched for" {
  in_office(office => {
    expect set_colleagues("bo", ["ann"]).status() == 200
    (anns, bos) = (start_recovery(), start_recovery("bo"))
    expect bos.give_code(print_codes("bo")[0]).status() == 200
    expect bos.vouch(office.ann, "video").status() == 204

    expect anns.desk_check(clerk("dee"), "visit").status() == 204
    expect anns.vouch(office.bo, "video").status() == 204
    expect anns.give_code(office.sheet[0]).int_at("strength") == 150
    set_policy(example_policy.needing(90))
    for _ in 0..5 { expect start_recovery().give_code("wrong").status() == 422 }
    (ready_at, bos_view) = (anns.ready_at(), bos.view().body)

    move_clock(10m)
    new_sheet = print_codes()
    expect anns.view().int_at("strength") == 90 and anns.ready_at() == ready_at
    expect anns.view().int_at("proofs.0.failures") == 5 and bos.view().body == bos_view
    expect refusal(start_recovery().give_code(new_sheet[0])) == "423 locked"
  })
}

test "a new sheet calls off the notices that needed an old code" {
  in_office(contacts: [a], office => {
    set_relay(:down)
    thief = proven(office.sheet[0])
    _ = print_codes()
    expect thief.status() == "gathering" and office.notices() == ""
    set_relay(:ok)
    expect consistently(2m, () => mail_to(a).is_empty())
  })
}

test "a new sheet is lost too until the old one is marked as replaced, and then only it works" {
  in_office(contacts: [a], office => {
    expect report_as_admin(["code-sheet"]).status() == 200
    (old_code, new_code) = (office.sheet[0], print_codes()[0])
    mine = start_recovery()
    for code in [new_code, old_code] { expect refusal(mine.give_code(code)) == "409 lost" }

    expect mark_found("code-sheet").status() == 204
    expect mine.give_code(old_code).status() == 422 and mine.give_code(new_code).status() == 200
    expect office.ann.get("/me").int_at("codes_left") == 9
    expect mine.view().int_at("proofs.0.failures") == 1
  })
}
