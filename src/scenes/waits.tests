// The wait, and how the owner sees a recovery and cancels it.
import server/scenarios { kill, move_clock, start, wait }
import ./support/inbox { a, c, mail_to }
import ./support/offices { in_office, proven, waiting_recovery, waiting_with }
import ./support/policies { example_policy, five_proof_policy }
import ./support/requests {
  clerk, print_codes, refusal, root, set_contacts, set_policy, start_recovery,
}

with scenarios

test "the wait begins when there's enough evidence, and then nothing more is requested" {
  in_office(policy: five_proof_policy, office => {
    mine = start_recovery()
    move_clock(167h)
    _ = mine.give_code(print_codes()[0])
    _ = mine.vouch(office.bo, "vouch")
    expect mine.view().is_time_near("ready_at", 24h) and mine.view().json_at("next") == "null"
    expect refusal(mine.desk_check(clerk("dee"), "visit")) == "409 not_gathering"

    move_clock(23h + 59m)
    expect mine.status() == "waiting"
    move_clock(1m)
    expect mine.status() == "ready"
    move_clock(168h)
    expect mine.view().status() == 401
  })
}

test "starting over doesn't shorten a wait, even under a new policy or an earlier clock" {
  in_office(policy: five_proof_policy, office => {
    ready_at = waiting_with(office, office.sheet[0]).view().text_at("ready_at")
    set_policy(five_proof_policy.with_wait(60))
    move_clock(-1h)
    expect waiting_with(office, office.sheet[1]).view().text_at("ready_at") == ready_at
  })
}

test "a recovery that's under way follows a change in the strength needed" {
  in_office(policy: five_proof_policy, office => {
    mine = waiting_recovery(office)
    set_policy(five_proof_policy.needing(101))
    expect mine.status() == "gathering" and mine.view().text_at("next.name") == "call"

    move_clock(2h)
    set_policy(five_proof_policy)
    expect mine.view().is_time_near("ready_at", 24h)
  })
}

test "the owner sees the most urgent recovery first, and who vouched for it" {
  in_office(policy: five_proof_policy, office => {
    (bare, partial) = (start_recovery(), start_recovery())
    _ = partial.desk_check(clerk("dee"), "visit")
    urgent = waiting_recovery(office)
    _ = start_recovery("cy")

    page = office.ann.get("/me/recoveries?limit=2")
    expect page.text_at("recoveries.0.id") == urgent.id
      and page.text_at("recoveries.1.id") == partial.id
    expect page.text_at("recoveries.0.passed.1.witness") == "bo"
    rest = office.ann.get("/me/recoveries?from={page.text_at("next")}")
    expect rest.int_at("recoveries.size") == 1 and rest.text_at("recoveries.0.id") == bare.id

    expect office.bo.get("/me/recoveries").int_at("recoveries.size") == 0
    all = root().get("/recoveries")
    expect all.int_at("recoveries.size") == 4 and all.text_at("recoveries.0.id") == urgent.id
  })
}

test "only the owner or an administrator can cancel, and that's final" {
  in_office(policy: five_proof_policy, office => {
    (urgent, bare) = (waiting_recovery(office), start_recovery())
    expect urgent.cancel_as_owner(office.bo).status() == 404 and urgent.status() == "waiting"
    expect urgent.cancel_as_owner(office.ann).status() == 204
    expect bare.cancel_as_admin().status() == 204

    expect refusal(bare.desk_check(clerk("dee"), "visit")) == "409 not_gathering"
    expect refusal(bare.skip("code")) == "409 ended"
    move_clock(24h)
    expect urgent.status() == "canceled" and bare.status() == "canceled"
    expect office.ann.get("/me/recoveries").int_at("recoveries.size") == 0
  })
}

test "a wait runs while the service is down, and a contact who's added late gets no more time" {
  in_office(policy: example_policy, contacts: [a], office => {
    mine = proven(office.sheet[0])
    office.await_notices("{a} sent")
    expect mine.status() == "waiting"
    ready_at = mine.ready_at()
    kill()
    wait(3s)
    start([])
    expect mine.status() == "ready"

    expect set_contacts([c]).status() == 200
    office.await_notices("{c} sent")
    expect mail_to(c)[0].body.contains("The wait was 2 seconds")
    expect mine.ready_at() == ready_at and mine.finish().status() == 200
  })
}
