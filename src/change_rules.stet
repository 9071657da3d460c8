// The rules that every change has to follow, whichever route or job makes it. A change that breaks
// one saves nothing. They call none of the steps, so that one slip can't be in both.
//
// They're in rules/, by subject. Each group is `inline`, so that its `proved require` lines are
// proved of every route and job, as those in `rules` itself are.
part of state

pub State is saved_state.Stored {
  keeps_jobs = true

  fn add_to_change(before: State, edit after: State, edit tx: Tx) {
    outbox.update_queues(before, after, edit tx)
  }

  // A token can be revoked while a request that used it is still running.
  fn check_caller(self, user: saved_state.AppUser, now: Moment) {
    hash = user.key_hash else return
    if access.holder_of(self, hash, now) is none { fail error.new(401, code: "token_ended") }
  }

  fn rules(before: State, after: State, edit tx: Tx) {
    // A new table won't compile until it's listed here, so that it isn't left without rules.
    State { policy: _, accounts: _, recoveries: _, later_links: _ } = after

    // If a change breaks several rules, the log names the first.
    account_rules(before, after, edit tx)
    evidence_rules(before, after, edit tx)
    lockout_rules(before, after, edit tx)
    loss_rules(before, after, edit tx)
    wait_rules(before, after, edit tx)
    link_rules(before, after, edit tx)
    recovery_rules(before, after, edit tx)
    claimant_rules(before, after, edit tx)
    administrator_rules(before, after, edit tx)

    // Nothing lost counts, a wait lasts only while the evidence is enough, a lost sheet stays lost,
    // and a replaced one counts for nothing. These are also about rows that the change didn't
    // touch, so they're only proved, and never run.
    if not tx.skips_proof {
      proved require after.is_as_sound_as(before)
      proved require after.brings_back_no_sheet_of(before)
      proved require after.keeps_no_replaced_code_of(before)
    }
  }
}

// This leaves out an account that was added or removed.
fn all_account_edits(
  before: State,
  after: State,
  is_allowed: fn(Str, Account, Account) -> Bool,
) -> Bool {
  after.accounts.all_changes(before.accounts, (name, was, row) => {
    (some(earlier), some(later)) = (was, row) else return true
    is_allowed(name, earlier, later)
  })
}

// This leaves out a recovery that was added or removed.
fn all_recovery_edits(
  before: State,
  after: State,
  is_allowed: fn(Recovery, Recovery) -> Bool,
) -> Bool {
  after.recoveries.all_changes(before.recoveries, (_, was, row) => {
    (some(earlier), some(later)) = (was, row) else return true
    is_allowed(earlier, later)
  })
}

// This tests each recovery whose stage has changed, and each that was added.
fn all_new_stages(
  before: State,
  after: State,
  is_allowed: fn(Recovery?, Recovery) -> Bool,
) -> Bool {
  after.recoveries.all_changes(before.recoveries, (_, was, row) => {
    row is not some(later) or was?.stage == later.stage or is_allowed(was, later)
  })
}

fn all_new_evidence(
  before: State,
  after: State,
  is_allowed: fn(Str, Recovery, Evidence) -> Bool,
) -> Bool {
  after.recoveries.all_changes(before.recoveries, (id, was, row) => {
    later = row else return true
    later.evidence.all(
      item => (was is some(earlier) and earlier.evidence.has(item)) or is_allowed(id, later, item)
    )
  })
}
