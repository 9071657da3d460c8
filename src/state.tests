// These tests break each rule in `State.rules` on purpose. The routes never do, so nothing else
// would notice if a rule were weakened or removed.
import tasks

const start = Moment.epoch()
const code = Proof { name: "code", method: :backup_code, strength: 60, devices: ["sheet"] }
const visit = Proof { name: "visit", method: :desk, strength: 10, devices: [] }
const vouch = Proof { name: "vouch", method: :colleague, strength: 10, devices: ["phone"] }
const staff = Staff { names: Set.of(["root", "dee", "eve"]) }
const by_code = Evidence { proof: code, source: :code("c1") }
const by_bo = Evidence { proof: vouch, source: :witness(:colleague("bo", "bo's")) }

// Ann has two codes, Bo may vouch for her, and a recovery called "r" has just begun.
fn office() -> State {
  var state = State {
    policy: Policy { proofs: [code, visit, vouch], strength_needed: 60, wait_seconds: 3600 },
  }

  state.accounts.insert("ann", Account {
    token: Token { hash: "old" },
    unused_codes: ["c1", "c2"],
    colleagues: ["bo"],
  })

  state.accounts.insert("bo", Account { token: Token { hash: "bo's" } })
  state.recoveries.insert("r", Recovery {
    account: "ann",
    token_hash: "r",
    started: start,
    expires: start + lifetime,
  })

  state
}

fn State.edit_ann(edit self, change: fn(edit Account)) { _ = @accounts.update("ann", change) }
fn State.edit_recovery(edit self, change: fn(edit Recovery)) { _ = @recoveries.update("r", change) }

// Returns the rule that refuses this change, or "" if none does.
fn broken_rule(
  before: State,
  change: fn(edit State),
  role: Int = roles.not_staff,
  now: Moment = start,
  who: Str = "someone",
) -> Text {
  var after = copy before, tx = saved_state.fake_tx(who, now, role)
  change(edit after)
  saved_state.run_rules(before, after, edit tx)
  tx.broken_rule.map(rule => "{rule.text()}") else ""
}

test "only an administrator changes the policy, and nobody removes an account" {
  expect broken_rule(office(), state => state.policy.strength_needed = 1, roles.admin) == ""
  expect broken_rule(office(), state => state.policy.strength_needed = 1).contains("the policy")
  expect broken_rule(office(), state => state.accounts.remove("ann"), roles.admin)
    .contains("never removed")
}

test "a code can't count without being spent, or come back" {
  expect broken_rule(office(), state => {
    _ = state.try_code(staff, "r", "code", "c1", start)
  }, who: "claimant:r") == ""

  expect broken_rule(office(), state => state.edit_recovery(it => it.evidence.push(by_code)))
    .contains("spends it")
  expect broken_rule(office(), state => state.edit_ann(it => it.unused_codes.push("c0")))
    .contains("adds a code")
}

test "failed attempts can't be reset, and a lockout can't be shortened" {
  var before = office()
  for _ in 0..5 { _ = before.try_code(staff, "r", "code", "wrong", start) }
  reset = each(
    Failures { count: 4, locked_until: start + 1h },
    Failures { count: 5, locked_until: start + 59m },
  )
  expect broken_rule(before, state => state.edit_ann(it => it.failures[:backup_code] = reset))
    .contains("reset only")
}

test "a wait can't be short, or be forgotten" {
  var before = office()
  expect broken_rule(before, state => {
    state.edit_recovery(it => it.stage = :waiting(start + 59m))
    state.edit_ann(it => it.wait_ends = start + 59m)
  }).contains("is whole")

  expect broken_rule(before, state => state.edit_recovery(it => it.stage = :waiting(start + 1h)))
    .contains("is whole")

  before.edit_ann(it => it.wait_ends = start + 2h)
  expect broken_rule(before, state => state.edit_recovery(it => it.stage = :waiting(start + 2h)))
    == ""
  expect broken_rule(before, state => state.edit_recovery(it => it.stage = :waiting(start + 1h)))
    .contains("is whole")
  expect broken_rule(before, state => state.edit_ann(it => it.wait_ends = start))
    .contains("remembers")
}

test "a wait can't end before a promise, even one that a later try has taken the place of" {
  var before = office()
  ends = each<List<Duration>>([2h], [2h, 1h])
  for end in ends {
    before.edit_recovery(it => it.promise("a@x", Promise { link: "l", until: start + end }))
  }

  for length in [119m, 2h] {
    rule = broken_rule(before, state => {
      state.edit_recovery(it => it.stage = :waiting(start + length))
      state.edit_ann(it => it.wait_ends = start + length)
    })

    expect if length == 2h { rule == "" } else { rule.contains("its promises") }
  }
}

test "a canceled recovery can't be reopened" {
  var before = office()
  before.cancel("r", start)
  expect broken_rule(before, state => state.edit_recovery(it => it.stage = :gathering))
    .contains("has ended")
}

test "only an administrator marks a device that the owner reported as found" {
  var before = office()
  before.report_lost("ann", ["sheet"], start)
  expect broken_rule(before, state => state.edit_ann(it => it.lost = []), roles.admin) == ""
  expect broken_rule(before, state => state.edit_ann(it => it.lost = [])).contains("as found")
}

type Obstacle =
  | owner_reported
  | rival_reported
  | found_since
  | earlier_release
  | canceled
  | not_theirs

test "a claimant can't end a loss unless theirs is its only report" {
  obstacle = each(Obstacle.all)
  var before = office(), who = "claimant:r"
  before.report_as_claimant("r", ["sheet"], start)
  expect broken_rule(before, state => state.take_back("r", "sheet", start), who: who) == ""

  match obstacle {
    :owner_reported => before.report_lost("ann", ["sheet"], start)
    :rival_reported => before.start_recovery("s", "ann", "s", start, ["sheet"])
    :found_since => {
      before.mark_found("ann", "sheet")
      before.edit_ann(it => it.lose("sheet", is_sheet: false))
    }
    :earlier_release => before.edit_ann(it => it.losses = Map())
    :canceled => before.cancel("r", start)
    :not_theirs => who = "employee:ann"
  }

  expect broken_rule(before, state => {
    state.edit_recovery(it => it.reports = [])
    state.mark_found("ann", "sheet")
  }, who: who).contains("as found")
}

test "a loss can't be made out to be one that a claimant could take back" {
  var before = office()
  before.report_lost("ann", ["sheet"], start)
  expect broken_rule(before, state => state.report_lost("ann", ["phone"], start)) == ""
  for loss in [Loss { number: 0, is_firm: false }, Loss { number: 1, is_firm: true }] {
    expect broken_rule(before, state => state.edit_ann(it => it.losses["sheet"] = loss))
      .contains("keeps its number")
  }

  expect broken_rule(before, state => state.edit_ann(it => it.next_loss = 0)).contains("new number")
  expect broken_rule(before, state => state.edit_ann(it => {
    it.lose("phone", is_sheet: false)
    it.losses["phone"] = Loss { number: 0 }
  })).contains("new number")

  // This is how an earlier release stored it.
  before.edit_ann(it => it.losses = Map())
  expect broken_rule(before, state => state.edit_ann(it => it.losses["sheet"] = Loss { number: 0 }))
    .contains("keeps its number")
}

test "a report can't be dropped by another claimant, or along with its recovery" {
  var before = office()
  before.report_as_claimant("r", ["sheet"], start)
  before.start_recovery("s", "ann", "s", start)
  expect broken_rule(before, state => state.edit_recovery(it => it.reports = []), who: "claimant:s")
    .contains("a recovery's reports")
  expect broken_rule(before, state => state.remove_recovery("r")) == ""
  expect broken_rule(before, state => state.recoveries.remove("r")).contains("outlast it")
}

test "a lost sheet's codes can't pass, and only an administrator can forget that it's lost" {
  var before = office()
  before.report_lost("ann", ["sheet"], start)
  expect broken_rule(before, state => state.edit_ann(it => it.sheet_lost_as = []))
    .contains("as found")

  // Either record of the loss is enough by itself.
  if each(true, false) {
    before.edit_ann(it => it.lost = [])
  } else {
    before.edit_ann(it => it.sheet_lost_as = [])
  }

  expect broken_rule(before, state => {
    state.edit_ann(it => it.unused_codes = ["c2"])
    state.edit_recovery(it => it.evidence.push(by_code))
  }, who: "claimant:r").contains("sheet is lost")
}

// The job that removes expired recoveries hasn't run yet, so this can't be shown in a scene.
test "a loss that's reported while the clock is wrongly ahead still voids the evidence" {
  var state = office()
  expect state.try_code(staff, "r", "code", "c1", start)
  state.report_lost("ann", ["sheet"], start + 1h + lifetime)
  state.edit_ann(it => it.lost = [])
  expect state.finish("r", "new", start + 1h) fails error.Error { status: 409, .. }
}

test "only an administrator makes an account, or names its colleagues" {
  makes_account = each(true, false)
  role = each(roles.not_staff, roles.desk, roles.admin)
  rule = broken_rule(office(), state => {
    if makes_account {
      state.accounts.insert("cy", Account { token: none })
    } else {
      state.set_colleagues("bo", ["ann"], start)
    }
  }, role)

  expect if role == roles.admin { rule == "" } else { rule.contains("names its colleagues") }
}

test "only an administrator changes an account's contacts" {
  role = each(roles.not_staff, roles.desk, roles.admin)
  rule = broken_rule(office(), state => state.edit_ann(it => it.contacts["a@x"] = "a@x"), role)
  expect if role == roles.admin { rule == "" } else { rule.contains("contacts") }
}

const to_a = NoticeId { recovery: "r", to: "a@x", batch: 0 }

// Ann has a contact, and "r" has enough evidence and a notice whose link has been saved.
fn notifying_office() -> State {
  var state = office()
  state.set_contacts("ann", Map.of_pairs([("a@x", "a@x")]), start)
  expect state.try_code(staff, "r", "code", "c1", start) and state.add_link(to_a, "link", start)
  state
}

test "a later link can't be removed or redirected while its first link works" {
  var before = notifying_office()
  expect before.add_link(to_a, "later", start)
  expect broken_rule(before, state => state.review_link("later", start)) == ""
  expect broken_rule(before, state => state.later_links.remove("later")).contains("a link lasts")
  expect broken_rule(before, state => {
    _ = state.later_links.update("later", link => { link.first = "other" })
  }).contains("a link lasts")
}

// An earlier release kept the link of every try in the recovery's row.
test "a recovery with 90 days of links is canceled or changed within a request's CPU time" {
  var before = notifying_office()
  before.edit_recovery(
    it => it.links += List.filled_by(26_000, i => Link { hash: "{i}", to: "a@x" })
  )
  uses_link = each(true, false)
  expect tasks.isolated(limits: tasks.Limits { cpu: :total(250ms) }, () => {
    broken_rule(
      before,
      state => if uses_link {
        _ = state.object("25999", start)
      } else {
        state.set_contacts("ann", Map.of_pairs([("b@x", "b@x")]), start)
      },
      roles.admin,
    )
  }) == ""
}

test "an earlier release's later links are moved out of the row, and each keeps its contact" {
  var state = notifying_office()
  state.set_contacts("ann", Map.of_pairs([("a@x", "a@x"), ("b@x", "b@x")]), start)
  old_links =
    List.filled_by(6, i => Link { hash: "{i}", to: if i % 2 == 0 { "a@x" } else { "b@x" } })
  state.edit_recovery(it => it.links = old_links)
  expect state.recoveries.all_by(it => it.crowded.index).keys() == ["r"]
  expect broken_rule(state, after => after.move_later_links("r", start)) == ""
  expect broken_rule(state, after => {
    after.move_later_links("r", start)
    after.later_links.put("3", LaterLink { first: "0", review_at: start })
  }).contains("a link lasts")

  state.move_later_links("r", start)
  expect state.recovery("r", start).links == old_links[..2]
  expect old_links.all(link => state.linked_recovery(link.hash, start) is some(("r", _)))
  state.set_contacts("ann", Map.of_pairs([("b@x", "b@x")]), start)
  for link in old_links {
    expect (state.linked_recovery(link.hash, start) is none) == (link.to == "a@x")
  }
}

type Shortcut = unsent | refused | sent_earlier | sent_to_another | not_notifying

test "a wait can't begin unless a notice to a contact has just been sent" {
  shortcut = each(Shortcut.all)
  var before = notifying_office()
  expect broken_rule(before, state => state.record_delivery(to_a, :sent, start)) == ""

  var delivery = Delivery.sent
  match shortcut {
    :unsent => delivery = :pending
    :refused => delivery = :refused
    :sent_earlier => before.edit_recovery(it => it.notices[0].delivery = :sent)
    :sent_to_another => before.edit_recovery(it => it.notices[0].to = "b@x")
    :not_notifying => before.edit_recovery(it => it.stage = :gathering)
  }

  expect broken_rule(before, state => {
    state.edit_ann(it => it.wait_ends = start + 1h)
    state.edit_recovery(it => it.stage = :waiting(start + 1h))
    state.edit_recovery(it => it.notices[0].delivery = delivery)
  }).contains("a notice is sent")
}

test "calling off a wait can't keep its notices, or drop its links" {
  before = notifying_office()
  expect broken_rule(before, state => state.report_lost("ann", ["sheet"], start)) == ""
  expect broken_rule(before, state => state.edit_recovery(it => it.stage = :gathering))
    .contains("no notices")
  expect broken_rule(before, state => state.edit_recovery(it => it.links = []), roles.admin)
    .contains("a link lasts")
}

// The job that removes expired recoveries hasn't run yet, so this can't be shown in a scene.
test "neither a late answer from the relay nor removing the contacts revives an expired recovery" {
  var state = notifying_office(), now = start + lifetime
  expect state.object("link", now) is none
  if each(true, false) {
    state.record_delivery(to_a, :sent, now)
  } else {
    state.set_contacts("ann", Map(), now)
  }

  expect state.recovery("r", now) fails error.Error { status: 404, .. }
}

type Flaw =
  | too_early
  | expired
  | canceled
  | too_weak
  | sheet_lost
  | sheet_lost_and_renamed
  | proof_removed
  | witness_dropped
  | other_account
  | left_open

test "a token that's set without the whole recovery is refused" {
  flaw = each(Flaw.all)
  var before = office(), now = start + 1h
  expect before.try_code(staff, "r", "code", "c1", start)
  expect broken_rule(before, state => state.finish("r", "new", now), now: now, who: "claimant:r")
    == ""

  match flaw {
    :too_early => now = now - 1ms
    :expired => now = now + lifetime
    :canceled => before.cancel("r", start)
    :too_weak => before.policy.strength_needed = 61
    :sheet_lost => before.edit_ann(it => it.lost = ["sheet"])
    :sheet_lost_and_renamed => before.edit_ann(it => it.sheet_lost_as = ["old-name"])
    :proof_removed => before.policy.proofs = []
    :witness_dropped => {
      before.edit_recovery(it => it.evidence.push(by_bo))
      before.edit_ann(it => it.colleagues = [])
    }
    :other_account => before.edit_recovery(it => it.account = "bo")
    :left_open => {}
  }

  expect broken_rule(before, state => {
    state.edit_ann(it => it.token = Token { hash: "new", recovery: "r" })
    if flaw is not :left_open { state.edit_recovery(it => it.stage = :completed) }
  }, now: now).contains("a new token takes")
}

test "a closed account can't be reopened" {
  var before = office()
  before.close_account("ann", start)
  expect broken_rule(before, state => state.edit_ann(it => it.is_closed = false), roles.admin)
    .contains("never reopened")
}

test "a recovery can't move to another account or another claimant" {
  expect broken_rule(office(), state => state.edit_recovery(it => it.account = "bo"), roles.admin)
    .contains("stays with")
  expect broken_rule(office(), state => state.edit_recovery(it => it.token_hash = "x"), roles.admin)
    .contains("stays with")
}

// Returns the rule that refuses this caller's adding the evidence to "r", or "" if none does.
fn rule_against(before: State, item: Evidence, who: Str, role: Int = roles.not_staff) -> Text {
  broken_rule(before, state => state.edit_recovery(it => it.evidence.push(item)), role, who: who)
}

fn at_desk(clerk: Str) -> Evidence { Evidence { proof: visit, source: :witness(:desk(clerk)) } }

test "a proof can't be given twice, and one person can't give two" {
  var before = office()
  before.edit_recovery(it => it.evidence.push(by_bo))
  expect rule_against(before, at_desk("dee"), "dee", roles.desk) == ""
  expect rule_against(before, at_desk("bo"), "bo", roles.desk).contains("only once")

  before.edit_recovery(it => it.evidence.push(at_desk("dee")))
  expect rule_against(before, at_desk("eve"), "eve", roles.desk).contains("only once")
}

test "nobody can put words in a witness's mouth" {
  expect rule_against(office(), by_bo, "employee:bo") == ""
  expect rule_against(office(), at_desk("root"), "root", roles.admin) == ""
  for (item, who, role) in [
    (by_bo, "claimant:r", roles.not_staff),
    (by_bo, "employee:ann", roles.not_staff),
    (by_bo, "", roles.not_staff),
    (by_bo, "employee:bo", roles.admin),
    (at_desk("dee"), "root", roles.admin),
    (at_desk("employee:bo"), "employee:bo", roles.not_staff),
  ] {
    expect rule_against(office(), item, who, role).contains("a witness's word")
  }
}

test "a witness needs the right to confirm this claimant" {
  var unnamed = office(), revoked = office(), self_named = office()
  unnamed.edit_ann(it => it.colleagues = [])
  revoked.revoke_token("bo", start)
  self_named.edit_ann(it => it.colleagues = ["ann"])
  by_ann = Evidence { proof: vouch, source: :witness(:colleague("ann", "old")) }
  expect rule_against(unnamed, by_bo, "employee:bo").contains("a witness's word")
  expect rule_against(revoked, by_bo, "employee:bo").contains("a witness's word")
  expect rule_against(self_named, by_ann, "employee:ann").contains("a witness's word")
  expect rule_against(office(), at_desk("ann"), "ann", roles.desk).contains("a witness's word")
}

test "a witness can't pass a proof of another method, or one that the policy doesn't have" {
  proof = each(code, visit, Proof { ..vouch, strength: 60 })
  expect rule_against(office(), Evidence { ..by_bo, proof }, "employee:bo").contains("policy says")
}

test "a proof can't pass during its lockout" {
  var before = office()
  before.edit_ann(it => it.failures[:colleague] = Failures { count: 5, locked_until: start + 1ms })
  expect rule_against(before, by_bo, "employee:bo").contains("its lockout")
  expect rule_against(before, at_desk("dee"), "dee", roles.desk) == ""
}

test "nobody else can give a recovery a code, or collect its token" {
  (who, role) =
    each(("claimant:s", roles.not_staff), ("", roles.not_staff), ("claimant:r", roles.admin))
  var before = office()
  expect broken_rule(before, state => {
    _ = state.try_code(staff, "r", "code", "c1", start)
  }, role, who: who).contains("only a recovery's claimant")

  expect before.try_code(staff, "r", "code", "c1", start)
  now = start + 1h
  expect broken_rule(before, state => state.finish("r", "new", now), role, now, who)
    .contains("only a recovery's claimant")
}

type Overreach =
  | cancel_rival
  | skip_for_rival
  | remove_rival
  | start_another
  | add_account
  | name_colleague
  | close_account
  | report_for_bo
  | revoke_bo

test "a claimant can't reach beyond their own recovery" {
  overreach = each(Overreach.all)
  var before = office()
  before.start_recovery("s", "ann", "s", start)
  expect broken_rule(
    before,
    state => match overreach {
      :cancel_rival => state.cancel("s", start)
      :skip_for_rival => state.skip("s", "code", start)
      :remove_rival => state.recoveries.remove("s")
      :start_another => state.start_recovery("t", "bo", "t", start)
      :add_account => state.accounts.insert("cy", Account { token: none })
      :name_colleague => state.edit_ann(it => it.colleagues.push("cy"))
      :close_account => state.close_account("ann", start)
      :report_for_bo => state.report_lost("bo", ["phone"], start)
      :revoke_bo => state.revoke_token("bo", start)
    },
    who: "claimant:r",
  ).contains("their own recovery")
}
