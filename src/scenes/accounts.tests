// What an administrator sets up: accounts, their colleagues and contacts, and the policy.
import server/scenarios { anonymous, move_clock, start }
import /src/main { kill_and_restart, with_server }
import ./support/inbox { a, b, c }
import ./support/offices { in_office, waiting_recovery }
import ./support/policies { example_policy, five_proof_policy }
import ./support/requests {
  ask_to_recover, claimant_from, clerk, close_account, hire, print_codes, put_policy, refusal,
  revoke_token, root, set_colleagues, set_contacts, set_policy, set_wait, start_recovery,
}

with scenarios

test "an administrator creates each account once, and its token isn't stored" {
  with_server(() => {
    expect anonymous().post("/accounts", `{"name":"ann"}`).status() == 401
    expect root().post("/accounts", `{"name":"Ann"}`).status() == 400
    created = root().post("/accounts", `{"name":"ann"}`)
    expect created.status() == 201
    expect scenarios.count_writes_containing(created.text_at("token")) == 0

    kill_and_restart()
    expect refusal(root().post("/accounts", `{"name":"ann"}`)) == "409 taken"
  })
}

test "an account's token works until it's revoked, and isn't an administrator's" {
  with_server(() => {
    ann = hire("ann")
    expect ann.get("/me").text_at("name") == "ann"
    expect ann.get("/accounts/ann").status() == 403 and root().get("/me").status() == 403
    expect revoke_token("ann").status() == 204
    expect ann.get("/me").status() == 401
  })
}

test "colleagues are other people who have accounts" {
  with_server(() => {
    (ann, _) = (hire("ann"), hire("bo"))
    expect set_colleagues("ann", ["ann"]).status() == 400
    expect set_colleagues("ann", ["zed"]).status() == 400
    expect set_colleagues("zed", ["bo"]).status() == 404
    expect set_colleagues("ann", ["bo"]).status() == 200
    expect ann.get("/me").json_at("colleagues") == `["bo"]`
  })
}

test "an administrator names up to three contacts, which the owner sees and a claimant doesn't" {
  in_office(policy: example_policy, contacts: [a, b], office => {
    expect office.bo.get("/me").json_at("contacts") == "[]"
    all = `["c@home.example","A@Home.example","b@work.example"]`
    expect set_contacts([c, "A@Home.example", b]).json_at("contacts") == all
    expect set_contacts([a], "zed").status() == 404
    mine = start_recovery()
    expect not mine.view().contains("example")

    bad_lists: [[Str]] = [
      [a, b, c, "d@home.example"],
      [a, a],
      [a, "A@HOME.example"],
      ["ann"],
      [""],
      ["a@home.example\n"],
      ["a@home.example\r\nBcc: x@y.example"],
    ]
    for bad in bad_lists { expect set_contacts(bad).status() == 400 }

    for bad in [`{}`, `{"contacts":null}`, `{"contacts":"a@home.example"}`, `{"contacts":[1]}`] {
      expect root().put("/accounts/ann/contacts", bad).status() == 400
    }

    for other in [office.ann, clerk("dee"), mine.client] {
      expect set_contacts([c], by: other).status() == 403
    }

    kill_and_restart()
    expect office.ann.get("/me").json_at("contacts") == all
    expect root().get("/accounts/ann").json_at("contacts") == all
  })
}

test "without a relay, contacts can be removed but not named" {
  in_office(policy: example_policy, contacts: [a, b], office => {
    start(["SMTP="])
    expect refusal(set_contacts([c])) == "409 no_mail"
    expect set_contacts([c], "zed").status() == 404 and set_contacts(["ann"]).status() == 400
    expect office.ann.get("/me").int_at("contacts.size") == 2
    expect set_contacts([]).json_at("contacts") == "[]"
  })
}

test "someone who has left can't recover their account, and their word no longer counts" {
  in_office(policy: five_proof_policy, office => {
    mine = waiting_recovery(office)
    expect close_account("bo").status() == 204
    expect office.bo.get("/me").status() == 401 and mine.status() == "gathering"

    leaver = start_recovery()
    _ = leaver.give_code(print_codes()[0])
    _ = leaver.vouch(office.cy, "vouch")
    move_clock(24h)
    expect leaver.status() == "ready"
    expect close_account("ann").status() == 204
    expect leaver.finish().status() == 401
    expect ask_to_recover().status() == 404
    expect root().get("/recoveries").int_at("recoveries.size") == 0
    expect refusal(root().post("/accounts", `{"name":"ann"}`)) == "409 taken"
  })
}

test "a policy is kept, and one that makes no sense is refused" {
  with_server(() => {
    expect root().get("/policy").int_at("proofs.size") == 0
    good = five_proof_policy
    set_policy(good)
    for bad in [
      good.with_proof("video", it => it.name = "call"),
      good.with_proof("code", it => it.devices = []),
      good.with_proof("visit", it => it.devices = ["Phone"]),
      good.with_proof("visit", it => it.devices = ["a", "b", "c", "d", "e", "f", "g", "h", "i"]),
      good.with_proof("call", it => it.method = "backup_code"),
      good.with_proof("code", it => it.strength = 0),
      good.with_proof("vouch", it => it.devices = none),
      good.needing(0),
      good.needing(196),  // The phone counts only once.
      good.with_wait(0),
    ] {
      expect put_policy(bad).status() == 400
    }

    kill_and_restart()
    expect root().get("/policy").text_at("proofs.2.name") == "video"
  })
}

test "a recovery that starts before there's a policy gets nowhere until one is set" {
  with_server(() => {
    _ = (hire("ann"), print_codes())
    started = ask_to_recover()
    expect started.status() == 201 and started.text_at("status") == "gathering"
    expect started.json_at("proofs") == "[]" and started.json_at("next") == "null"
    mine = claimant_from(started)
    expect refusal(mine.finish()) == "409 not_enough"
    expect refusal(ask_to_recover(lost: ["phone"])) == "400 unknown_device"

    set_wait(3600)
    expect mine.view().text_at("next.name") == "code"
    shown = root().get("/policy")
    expect shown.int_at("max_failures") == 5 and shown.int_at("lockout_seconds") == 3600
  })
}
