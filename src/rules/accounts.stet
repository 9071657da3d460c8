// The rules about an account's life, and about who gets its token.
part of state

inline fn account_rules(before: State, after: State, edit tx: Tx) {
  // A name that came back would inherit the trust that others put in its first owner.
  accounts_stay = after.accounts.all_changes(before.accounts, (_, _, row) => row is not none)
  kept_accounts_stay = tx.keeps_rule("an account is never removed", accounts_stay)
  proved require kept_accounts_stay

  closed_for_good = all_account_edits(before, after, (_, was, account) => {
    not was.is_closed
      or (account.is_closed and (account.token is none or account.token == was.token))
  })

  kept_closed_for_good = tx.keeps_rule("a closed account is never reopened", closed_for_good)
  proved require kept_closed_for_good

  tokens_are_earned = all_account_edits(before, after, (name, was, account) => {
    account.token is not some(token)
      or was.token == token
      or is_earned(before, after, name, token, tx.now)
  })

  kept_tokens_are_earned =
    tx.keeps_rule("a new token takes enough evidence and a finished wait", tokens_are_earned)
  proved require kept_tokens_are_earned
}

fn is_earned(before: State, after: State, name: Str, token: Token, now: Moment) -> Bool {
  id = token.recovery else return false
  recovery = before.recoveries.get(id) else return false
  account = before.accounts.get(name) else return false
  recovery.account == name
    and now < recovery.expires
    and after.recoveries.get(id)?.stage == some(:completed)
    and match recovery.stage {
      :waiting(until) => now >= until and has_enough_evidence(before, account, recovery)
      :completed => account.token?.recovery == id
      :gathering | :notifying | :canceled => false
    }
}

fn has_enough_evidence(state: State, account: Account, recovery: Recovery) -> Bool {
  weighing.strength(recovery.passed()) >= state.policy.strength_needed
    and recovery.evidence.all(item => {
      state.policy.proofs.has(item.proof)
        and item.proof.devices.all(device => not account.lost.has(device))
        and (item.proof.method is not :backup_code or account.sheet_lost_as.is_empty())
        and (item.source is not :witness(witness) or may_confirm(state, witness, recovery.account))
    })
}
