// Which proof a claimant is asked for, after skips and denials, and when people are short.
import server/scenarios { move_clock, start }
import /src/main { desk_setting, kill_and_restart }
import ./support/offices { in_office }
import ./support/policies { Policy, example_policy, five_proof_policy, three_people_policy }
import ./support/requests {
  ask_to_recover, clerk, refusal, root, set_colleagues, set_policy, skipped_in, start_recovery,
}

with scenarios

test "a claimant is asked for an available proof, and for another if they skip it" {
  in_office(policy: five_proof_policy, has_codes: false, _ => {
    expect ask_to_recover("zed").status() == 404
    mine = start_recovery()
    expect mine.view().text_at("proofs.0.status") == "not_set_up"
    expect mine.view().text_at("next.name") == "call"
    expect mine.skip("call").text_at("next.name") == "video"
    expect mine.skip("video").text_at("next.name") == "call"  // There's no way in without either.
    expect refusal(mine.skip("dance")) == "400 unknown_proof"

    // Nobody may vouch for Bo, and the desk alone isn't enough.
    expect start_recovery("bo").view().json_at("next") == "null"
  })
}

test "a denial adds nothing, and another proof is requested" {
  in_office(policy: five_proof_policy, has_codes: false, office => {
    mine = start_recovery()
    expect mine.skip("call").text_at("next.name") == "video"
    expect mine.vouch(office.bo, "video", confirmed: false).status() == 204
    expect mine.view().int_at("strength") == 0 and mine.view().text_at("next.name") == "call"
  })
}

test "a proof is marked as skipped by a skip or a denial, whatever its status" {
  in_office(policy: five_proof_policy, office => {
    mine = start_recovery()
    expect mine.give_code("wrong").status() == 422 and skipped_in(mine.view()) == ""
    expect skipped_in(mine.skip("call")) == "call"
    expect mine.vouch(office.bo, "vouch", confirmed: false).status() == 204
    expect skipped_in(mine.view()) == "call vouch"
    expect mine.view().text_at("proofs.1.status") == "available"

    expect mine.vouch(office.cy, "vouch").status() == 204
    view = mine.report_lost(["phone"])
    expect view.text_at("proofs.1.status") == "lost" and view.text_at("proofs.3.status") == "passed"
    expect skipped_in(view) == "call vouch" and skipped_in(start_recovery().view()) == ""
  })
}

test "a skipped proof is requested again if there's no way in without it" {
  in_office(policy: example_policy, office => {
    mine = start_recovery(lost: ["phone"])
    asked = mine.skip("code")
    expect asked.text_at("next.name") == "code"
    expect asked.text_at("proofs.0.status") == "available" and skipped_in(asked) == "code"

    given = mine.give_code(office.sheet[0])
    expect given.text_at("next.name") == "visit"
    expect given.text_at("proofs.0.status") == "passed" and skipped_in(given) == "code"
  })
}

test "a denied proof is requested again if there's no way in without it" {
  in_office(policy: example_policy, office => {
    mine = start_recovery(lost: ["phone"])
    expect mine.give_code(office.sheet[0]).status() == 200
    expect mine.desk_check(clerk("dee"), "visit", confirmed: false).status() == 204
    asked = mine.view()
    expect asked.text_at("next.name") == "visit" and skipped_in(asked) == "visit"
    expect asked.text_at("proofs.3.status") == "available"
    expect asked.int_at("proofs.3.failures") == 1

    expect mine.desk_check(clerk("eve"), "visit").status() == 204
    expect mine.status() == "waiting" and mine.view().int_at("strength") == 100
    expect mine.view().json_at("next") == "null"
  })
}

test "the best proof is requested again once every way in is skipped, and skipping it does nothing" {
  in_office(policy: example_policy, office => {
    mine = start_recovery()
    expect mine.give_code(office.sheet[0]).text_at("next.name") == "call"
    expect mine.skip("call").text_at("next.name") == "video"
    expect mine.skip("video").text_at("next.name") == "visit"
    asked = mine.skip("visit")
    expect asked.text_at("next.name") == "call"

    again = mine.skip("call")
    expect again.status() == 200 and again.body == asked.body
  })
}

test "a skipped proof isn't requested again once it's lost" {
  in_office(policy: example_policy, _ => {
    mine = start_recovery(lost: ["phone"])
    expect mine.skip("code").status() == 200
    view = mine.report_lost(["code-sheet"])
    expect view.json_at("next") == "null"
    expect view.text_at("proofs.0.status") == "lost" and skipped_in(view) == "code"
  })
}

test "a denied proof is requested again only after its lockout" {
  in_office(policy: example_policy, office => {
    set_policy(Policy { ..example_policy, max_failures: 2, lockout_seconds: 2 })
    mine = start_recovery(lost: ["phone"])
    expect mine.give_code(office.sheet[0]).status() == 200
    for _ in 0..2 {
      expect mine.desk_check(clerk("dee"), "visit", confirmed: false).status() == 204
    }

    locked = mine.view()
    expect locked.json_at("next") == "null" and locked.text_at("proofs.3.status") == "locked"

    move_clock(2s)
    asked = mine.view()
    expect asked.text_at("next.name") == "visit"
    expect asked.int_at("proofs.3.failures") == 2 and skipped_in(asked) == "visit"
  })
}

test "a skipped proof is still requested after a restart, and isn't skipped in another recovery" {
  in_office(policy: example_policy, _ => {
    mine = start_recovery(lost: ["phone"])
    expect mine.skip("code").status() == 200
    kill_and_restart()
    expect mine.view().text_at("next.name") == "code" and skipped_in(mine.view()) == "code"

    second = start_recovery().view()
    expect second.text_at("next.name") == "code" and skipped_in(second) == ""
  })
}

test "a colleague who is named twice is counted on for only one proof" {
  in_office(policy: five_proof_policy, has_codes: false, _ => {
    expect set_colleagues("ann", ["bo", "bo"]).status() == 200
    set_policy(five_proof_policy.needing(90))
    mine = start_recovery()
    _ = mine.report_lost(["badge"])

    // Bo is needed for `vouch`, so giving `video` would leave no way in.
    expect mine.skip("call").text_at("next.name") == "call"
  })
}

test "the only person at the desk isn't spent on a proof that leads nowhere" {
  // Neither the owner nor a second listing of the administrator is another person to ask.
  clerks = each<List<Str>>([], ["ann"], ["root"])
  in_office(policy: example_policy.needing(90), clerks: clerks, office => {
    mine = start_recovery(lost: ["code-sheet"])
    expect mine.view().text_at("next.name") == "video"
    expect mine.vouch(office.bo, "video").status() == 204
    expect mine.view().text_at("next.name") == "visit"
    expect mine.desk_check(root(), "visit").status() == 204
    expect mine.status() == "waiting" and mine.view().int_at("strength") == 90
  })
}

test "with a second person at the desk, a way in may take two desk proofs" {
  in_office(policy: example_policy.needing(90), clerks: ["dee"], _ => {
    expect start_recovery(lost: ["code-sheet"]).view().text_at("next.name") == "call"
  })
}

test "a desk proof that nobody is left to give isn't set up, until there's another clerk" {
  in_office(policy: example_policy.needing(90), clerks: [], _ => {
    mine = start_recovery(lost: ["code-sheet"])
    expect mine.desk_check(root(), "call").status() == 204
    stuck = mine.view()
    expect stuck.json_at("next") == "null"
    expect stuck.text_at("proofs.3.status") == "not_set_up"
    expect stuck.text_at("proofs.2.status") == "available"
    for confirmed in [true, false] {
      expect refusal(mine.desk_check(root(), "visit", confirmed)) == "409 not_set_up"
    }

    start([desk_setting(["dee"])])
    expect mine.view().text_at("proofs.3.status") == "available"
    expect mine.view().text_at("next.name") == "visit"
  })
}

test "a colleague who is also a clerk is counted on for only one proof" {
  in_office(policy: three_people_policy, clerks: ["bo"], _ => {
    expect set_colleagues("ann", ["bo"]).status() == 200
    mine = start_recovery()
    for i in 0..3 {
      expect mine.view().text_at("proofs.{i}.status") == "available"
    }

    expect mine.view().json_at("next") == "null"

    expect set_colleagues("ann", ["bo", "cy"]).status() == 200
    expect mine.view().text_at("next.name") == "d1"
  })
}
