// The rules about what never changes in a recovery.
part of state

inline fn recovery_rules(before: State, after: State, edit tx: Tx) {
  ends_are_final = all_recovery_edits(before, after, (was, recovery) => {
    was.is_open() or recovery.stage == was.stage
  })

  kept_ends_are_final = tx.keeps_rule("a recovery that has ended stays that way", ends_are_final)
  proved require kept_ends_are_final

  // Otherwise, evidence that was gathered for one person could be handed to another.
  recoveries_stay_put = all_recovery_edits(before, after, (was, recovery) => {
    recovery.account == was.account and recovery.token_hash == was.token_hash
  })

  kept_recoveries_stay_put =
    tx.keeps_rule("a recovery stays with its account and its claimant", recoveries_stay_put)
  proved require kept_recoveries_stay_put
}
