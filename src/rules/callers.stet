// The rules about what a claimant may do, and what only an administrator may. Who may end a loss
// depends on its reports, so that rule is in losses.stet.
part of state

inline fn claimant_rules(before: State, after: State, edit tx: Tx) {
  own = recovery_claimed_by(tx.user_id, tx.role)

  gives_own_codes = all_new_evidence(before, after, (id, _, item) => {
    item.source is not :code(_) or (own is some(own_id) and own_id == id)
  })

  collects_own_token = all_account_edits(before, after, (_, was, account) => {
    account.token is not some(token)
      or was.token == token
      or (own is some(id) and token.recovery == some(id))
  })

  kept_only_its_claimant = tx.keeps_rule(
    "only a recovery's claimant gives it a code, or collects its token",
    gives_own_codes and collects_own_token,
  )
  proved require kept_only_its_claimant

  // A proof doesn't know who may call each route, so this one is checked. The five steps that a
  // claimant can take each claim to pass it.
  tx.guard_rule(
    "a claimant changes only their own recovery, and what follows from that",
    own is not some(id) or is_within_reach(before, after, id),
  )
}

inline fn administrator_rules(before: State, after: State, edit tx: Tx) {
  if tx.role == roles.admin { return }

  tx.guard_rule("only an administrator changes the policy", after.policy == before.policy)

  // Whoever could name a colleague, or make an account to be one, could vouch for themselves.
  same_people = after.accounts.all_changes(before.accounts, (_, was, row) => {
    was?.colleagues == row?.colleagues
  })

  tx.guard_rule("only an administrator makes an account, or names its colleagues", same_people)

  same_contacts =
    all_account_edits(before, after, (_, was, account) => was.contacts == account.contacts)
  tx.guard_rule("only an administrator changes an account's contacts", same_contacts)

  no_new_codes = all_account_edits(before, after, (_, was, account) => {
    account.unused_codes.all(code => was.unused_codes.has(code))
  })

  tx.guard_rule("only an administrator adds a code", no_new_codes)
}

fn recovery_claimed_by(user_id: Str, role: Int) -> Text? {
  if role == roles.not_staff { Text(try user_id.strip_prefix("claimant:")) } else { none }
}

// A loss or a new token can void evidence in other recoveries, and completing one cancels its
// rivals.
fn is_within_reach(before: State, after: State, own_id: Str) -> Bool {
  own = after.recoveries.get(own_id) else return false
  after.accounts.all_changes(before.accounts, (name, was, row) => {
    (some(earlier), some(later)) = (was, row) else return false
    later.colleagues == earlier.colleagues
      and later.is_closed == earlier.is_closed
      and (name == own.account or later == Account { ..earlier, wait_ends: later.wait_ends })
  })
    and after.recoveries.all_changes(before.recoveries, (id, was, row) => {
      (some(earlier), some(later)) = (was, row) else return false
      is_rival = later.account == own.account and own.stage is :completed
      id == own_id
        or (later.skipped == earlier.skipped
          and later.evidence.all(item => earlier.evidence.has(item))
          and (later.is_open()
            or later.stage == earlier.stage
            or (is_rival and later.stage is :canceled)))
    })
}
