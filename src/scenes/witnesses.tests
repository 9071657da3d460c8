// Colleagues and staff who say who a claimant is, and how many claimants each may confirm.
import server/scenarios { wait }
import ./support/inbox { a }
import ./support/offices { in_office, proven, waiting_recovery }
import ./support/policies { example_policy, five_proof_policy }
import ./support/requests {
  Claimant, clerk, close_account, hire, put_policy, refusal, revoke_token, root, set_colleagues,
  start_recovery, verdict,
}

with scenarios

test "two proofs on one phone count once" {
  in_office(policy: five_proof_policy, has_codes: false, office => {
    mine = start_recovery()
    expect mine.desk_check(clerk("dee"), "call").status() == 204
    expect mine.view().text_at("next.name") == "visit"
    expect mine.vouch(office.bo, "video").status() == 204
    expect mine.view().int_at("strength") == 50 and mine.view().int_at("counted.size") == 1
    expect mine.vouch(office.cy, "vouch").status() == 204
    expect mine.view().int_at("strength") == 90
  })
}

test "only the right people can testify, and only about the account that they name" {
  in_office(policy: five_proof_policy, clerks: ["dee", "ann"], office => {
    mine = start_recovery()
    expect mine.vouch(hire("zed"), "vouch").status() == 404
    expect mine.vouch(office.ann, "vouch").status() == 404
    expect mine.vouch(mine.client, "vouch").status() == 403
    expect refusal(mine.vouch(office.bo, "visit")) == "400 wrong_method"
    expect refusal(mine.desk_check(clerk("dee"), "code")) == "400 wrong_method"
    expect mine.desk_check(clerk("ann"), "visit").status() == 404

    expect mine.desk_check(office.bo, "visit").status() == 403
    expect Claimant { ..mine, account: "bo" }.desk_check(clerk("dee"), "visit").status() == 404
    expect clerk("dee").get("/policy").status() == 403
    expect mine.view().int_at("strength") == 0
  })
}

test "one person gives one proof, even if they also work at the desk" {
  in_office(policy: five_proof_policy, clerks: ["dee", "bo"], office => {
    _ = set_colleagues("ann", ["bo"])
    mine = start_recovery()
    expect mine.vouch(office.bo, "video").status() == 204
    expect refusal(mine.desk_check(clerk("bo"), "visit")) == "409 same_witness"
    expect refusal(mine.vouch(office.bo, "vouch")) == "409 not_set_up"
    expect mine.desk_check(clerk("dee"), "visit").status() == 204
    expect refusal(mine.desk_check(clerk("dee"), "call")) == "409 same_witness"
  })
}

type Withdrawal = colleague_dropped | colleagues_token_revoked | proof_removed | proof_weakened

test "a colleague's word ends with the permission that it was given under" {
  withdrawal = each(Withdrawal.all)
  in_office(policy: five_proof_policy, office => {
    mine = waiting_recovery(office)
    _ = match withdrawal {
      :colleague_dropped => set_colleagues("ann", ["cy"])
      :colleagues_token_revoked => revoke_token("bo")
      :proof_removed => put_policy(five_proof_policy.with_proof("vouch", it => it.name = "letter"))
      :proof_weakened => put_policy(five_proof_policy.with_proof("vouch", it => it.strength = 39))
    }

    expect mine.status() == "gathering" and mine.view().int_at("strength") == 60
  })
}

test "a colleague can't pile up recoveries until their own token can't be revoked" {
  in_office(policy: five_proof_policy, office => {
    statuses = List.filled_by(40, _ => start_recovery().vouch(office.bo, "vouch").status())
    expect statuses == List.filled(30, 204) + List.filled(10, 429)

    // Bo can still deny, and Cy's allowance is untouched.
    expect start_recovery().vouch(office.bo, "vouch", confirmed: false).status() == 204
    expect start_recovery().vouch(office.cy, "vouch").status() == 204
  })
}

// The busiest clerk is taken to confirm someone every two minutes, for ten hours.
test "every kind of witness can confirm a busy day's worth of claimants, and no more" {
  set_time_limit(5m)
  (name, a_day) = each(("bo", 30), ("dee", 300), ("root", 300))
  in_office(policy: five_proof_policy, office => {
    (witness, route, proof) = match name {
      "bo" => (office.bo, "vouch", "vouch")
      "dee" => (clerk("dee"), "desk-check", "visit")
      _ => (root(), "desk-check", "visit")
    }

    for _ in 0..a_day {
      expect witness.post("/recoveries/{start_recovery().id}/{route}", verdict("ann", proof, true))
          .status()
        == 204
      wait(2m)
    }

    one_more = "/recoveries/{start_recovery().id}/{route}"
    expect witness.post(one_more, verdict("ann", proof, true)).status() == 429
    wait(24h)
    expect witness.post(one_more, verdict("ann", proof, true)).status() == 204
  })
}

test "a clerk who has used up a day's confirmations can still deny, and shuts nobody else out" {
  set_time_limit(5m)
  in_office(policy: example_policy.needing(90), clerks: ["dee", "eve"], _ => {
    for _ in 0..300 {
      expect start_recovery().desk_check(clerk("dee"), "visit").status() == 204
      wait(2m)
    }

    expect start_recovery().desk_check(clerk("dee"), "visit").status() == 429
    expect start_recovery().desk_check(clerk("dee"), "visit", confirmed: false).status() == 204
    expect start_recovery().desk_check(clerk("eve"), "visit").status() == 204
    expect start_recovery().desk_check(root(), "visit").status() == 204
  })
}

test "closing a clerk's account doesn't end their desk token" {
  in_office(contacts: [a], office => {
    _ = hire("dee")
    expect close_account("dee").status() == 204
    expect proven(office.sheet[0]).view().int_at("strength") == 100
  })
}
