// What each caller can reach, learn and use up.
import server/access_test { Customer }
import server/request_search
import server/scenarios { anonymous, becomes_true, move_clock, wait }
import server/two_worlds
import /src/main { with_server }
import ./support/inbox { a, link_in, mail_to }
import ./support/offices { in_office, open_office, waiting_recovery }
import ./support/policies { Policy, Proof, five_proof_policy }
import ./support/requests {
  Claimant, ask_to_recover, claimant_from, clerk, hire, holding, mark_found, object, print_codes,
  put_policy, refusal, report_as_admin, report_as_owner, root, set_colleagues, set_contacts,
  start_recovery,
}

with scenarios

test "a claimant's token opens nothing else, and ends after a week" {
  in_office(policy: five_proof_policy, office => {
    mine = start_recovery()
    for path in ["/me", "/policy", "/accounts/ann"] { expect mine.client.get(path).status() == 403 }
    expect office.ann.get("/recovery").status() == 403

    move_clock(167h)
    expect mine.view().status() == 200
    move_clock(1h)
    expect mine.view().status() == 401
    expect becomes_true(10s, () => scenarios.stored_rows("recoveries").is_empty())
  })
}

test "one address can start 60 recoveries an hour" {
  in_office(policy: five_proof_policy, _ => {
    for _ in 0..60 { _ = start_recovery() }
    expect ask_to_recover().status() == 429
  })
}

test "a stranger can't use up the store by skipping under one new idempotency key after another" {
  in_office(policy: five_proof_policy, _ => {
    stranger = start_recovery()
    rows = scenarios.stored_rows().size
    for i in 0..20 {
      keyed = Claimant {
        ..stranger,
        client: stranger.client.with_header("idempotency-key", "k{i}"),
      }

      expect keyed.skip("call").status() == 200
    }

    expect scenarios.stored_rows().size == rows
  })
}

type ClaimantStep = skip | lose | take_back | guess | finish

test "nothing that a claimant sends adds a row to the store" {
  step = each(ClaimantStep.all)
  in_office(policy: five_proof_policy, office => {
    mine = if step is :finish { waiting_recovery(office) } else { start_recovery() }
    move_clock(24h)
    keyed = Claimant { ..mine, client: mine.client.with_header("idempotency-key", "new") }
    rows = scenarios.stored_rows().size
    match step {
      :skip => expect keyed.skip("call").status() == 200
      :lose => expect keyed.report_lost(["phone"]).status() == 200
      :take_back => {
        expect mine.report_lost(["phone"]).status() == 200
        expect keyed.take_back("phone").status() == 200
      }
      :guess => expect keyed.give_code("wrong").status() == 422
      :finish => expect keyed.finish().status() == 200
    }

    expect scenarios.stored_rows().size == rows
  })
}

// Two of these clerks have the names of accounts.
fn with_four_clerks(scene: fn()) { with_server(["dee", "eve", "ann", "bo"], scene) }

test "an outsider can't tell whose account is being recovered, or how far that has got" {
  set_time_limit(120s)
  two_worlds.run(with_four_clerks, worlds => {
    office = open_office(five_proof_policy)
    code = office.sheet[0]

    // Cy isn't an outsider, since a colleague who is given a recovery's id is meant to use it.
    (rival, zed) = (start_recovery(), hire("zed"))
    _ = worlds.secretly_either(
      office.ann,
      [rival.client, zed, anonymous()],
      () => {
        started = ask_to_recover()
        expect claimant_from(started).vouch(office.bo, "vouch").status() == 204
        started
      },
      () => ask_to_recover("cy"),
    )

    expect rival.give_code(code).status() == 200 and rival.finish().status() == 409
    for (client, refused) in [(zed, 403), (anonymous(), 401)] {
      without_token = Claimant { ..rival, client }
      expect without_token.give_code(code).status() == refused
      expect without_token.finish().status() == refused
    }
  })
}

test "a claimant can't tell what the codes are, how many are left, or who may vouch" {
  set_time_limit(120s)
  two_worlds.run(with_four_clerks, worlds => {
    office = open_office(five_proof_policy)
    (mine, other) = (start_recovery(), start_recovery())
    _ = worlds.secretly(owner: office.ann, outsiders: [mine.client, anonymous()], () => {
      expect other.give_code(print_codes()[0]).status() == 200
      set_colleagues("ann", ["bo"])
    })

    expect mine.give_code("wrong").status() == 422 and mine.finish().status() == 409
  })
}

// The access test puts a proof of its own in place of these, and a policy is refused unless that
// one is enough. So `strength_needed` has to be low.
const any_two_proofs = Policy {
  ..five_proof_policy,
  strength_needed: 2,
  wait_seconds: 1,
  proofs: five_proof_policy.proofs.map(proof => Proof { ..proof, strength: 1 }),
}

// For the next two tests, which find each route by themselves. It goes through each step, so that
// they have a working request to copy. Those that only work once come last, or the others couldn't
// try them first.
fn set_up_customer(name: Str) -> Customer {
  _ = put_policy(any_two_proofs)
  friend = "{name}-friend"
  (owner, _) = (hire(name), hire(friend))
  _ = set_colleagues(friend, [copy name])

  mine = start_recovery(name)
  _ = mine.skip("video")
  _ = mine.report_lost(["phone"])
  _ = mark_found("phone", name)
  _ = report_as_admin(["phone"], name)
  _ = report_as_owner(owner, ["phone"])

  friends = start_recovery(friend)
  _ = friends.vouch(owner, "vouch")
  _ = friends.give_code(print_codes(friend)[0])
  wait(1s)
  recovered = holding(friend, friends.finish().text_at("token"))

  _ = set_contacts(["{name}@home.example"], name)
  thief = start_recovery(name)
  _ = thief.give_code(print_codes(name)[0])
  _ = thief.desk_check(clerk("bo"), "visit")
  wait(1s)
  link = link_in(mail_to("{name}@home.example").last() else panic("no notice was sent"))
  _ = (anonymous().get(link), object(link))

  _ = mine.desk_check(clerk("eve"), "visit")
  _ = mine.report_lost(["sheet"])
  _ = mine.take_back("sheet")
  Customer {
    people: [owner, mine.client, recovered],
    staff: [root(), clerk("dee")],
    staff_only: [
      "/policy", "/accounts/*", "GET /recoveries", "/recoveries/:id/cancel",
      "/recoveries/:id/desk-check",
    ],
    // These list what's allowed, so that they cover any route that's added later.
    refused: [
      (mine.client, "/* except /recovery/* /recoveries /healthz /object/*"),
      (owner, "/recovery/*"),
      (clerk("dee"), "/* except /recoveries/:id/desk-check /recoveries /healthz /object/*"),
      (clerk("dee"), "GET /recoveries"),
    ],
  }
}

test "each route keeps employees apart" {
  set_time_limit(5m)
  access_test.run(with_four_clerks, set_up_customer, [
    :shared("POST /recoveries"),
    :shared_input("/object/:secret", "secret"),
  ])
}

test "no sequence of requests breaks a rule" (seed: request_search.Seed) {
  set_time_limit(120s)
  request_search.run(with_four_clerks, seed, set_up_customer)
}

test "a request that's repeated under its idempotency key gets no second token or sheet" {
  in_office(contacts: [a], office => {
    (stranger, body) = (anonymous().with_header("idempotency-key", "k1"), `{"account":"ann"}`)
    started = stranger.post("/recoveries", body)
    expect started.status() == 201
    expect refusal(stranger.post("/recoveries", body)) == "409 already_done"
    expect root().get("/recoveries").int_at("recoveries.size") == 1

    (mine, admin) = (claimant_from(started), root().with_header("idempotency-key", "k2"))
    sheet = admin.post("/accounts/ann/backup-codes", "")
    expect mine.give_code(sheet.text_at("codes.0")).status() == 200
    expect refusal(admin.post("/accounts/ann/backup-codes", "")) == "409 already_done"
    expect mine.view().int_at("strength") == 60 and office.ann.get("/me").int_at("codes_left") == 9
  })
}

test "a list has 1 to 200 recoveries on a page, and the health check takes no token" {
  in_office(contacts: [a], _ => {
    for (limit, status) in [(0, 400), (1, 200), (200, 200), (201, 400)] {
      expect root().get("/recoveries?limit={limit}").status() == status
    }

    expect anonymous().get("/healthz").status() == 200
  })
}
