// The rules that every change has to follow, whichever route or job makes it. A change that breaks
// one saves nothing. They call none of the steps, so that one slip can't be in both.
part of state

pub State is saved_state.Stored {
  keeps_jobs = true

  fn add_to_change(before: State, edit after: State, edit tx: Tx) {
    outbox.add_jobs(before, after, edit tx)
  }

  // A token can be revoked while a request that used it is still running.
  fn check_caller(self, user: saved_state.AppUser, now: Moment) {
    hash = user.key_hash else return
    if access.holder_of(self, hash, now) is none { fail error.new(401, code: "token_ended") }
  }

  fn rules(before: State, after: State, edit tx: Tx) {
    // A new table won't compile until it's listed here.
    State { policy, accounts, recoveries, later_links } = after
    by_admin = tx.role == roles.admin
    own = recovery_claimed_by(tx.user_id, tx.role)

    tx.guard_rule("only an administrator changes the policy", by_admin or policy == before.policy)

    // A name that came back would inherit the trust that others put in its first owner.
    accounts_stay = accounts.all_changes(before.accounts, (_, _, row) => row is not none)
    kept_accounts_stay = tx.keeps_rule("an account is never removed", accounts_stay)
    proved require kept_accounts_stay

    closed_for_good = all_account_edits(before, after, (_, was, account) => {
      not was.is_closed
        or (account.is_closed and (account.token is none or account.token == was.token))
    })

    kept_closed_for_good = tx.keeps_rule("a closed account is never reopened", closed_for_good)
    proved require kept_closed_for_good

    tokens_are_earned = all_account_edits(before, after, (name, was, account) => {
      account.token is not some(token)
        or was.token == token
        or is_earned(before, after, name, token, tx.now)
    })

    kept_tokens_are_earned =
      tx.keeps_rule("a new token takes enough evidence and a finished wait", tokens_are_earned)
    proved require kept_tokens_are_earned

    codes_are_spent = recoveries.all_changes(before.recoveries, (_, was, row) => {
      row is not some(recovery) or new_codes_are_spent(before, after, was, recovery)
    })

    kept_codes_are_spent =
      tx.keeps_rule("a code counts only in the change that spends it", codes_are_spent)
    proved require kept_codes_are_spent

    no_new_codes = all_account_edits(before, after, (_, was, account) => {
      account.unused_codes.all(code => was.unused_codes.has(code))
    })

    tx.guard_rule("only an administrator adds a code", by_admin or no_new_codes)

    losses_stay = all_account_edits(before, after, (name, was, account) => {
      found = was.lost.filter(device => not account.lost.has(device))
      found.all(device => own is some(id) and is_taken_back(before, after, id, name, device))
        and was.sheet_lost_as.all(device => account.sheet_lost_as.has(device) or found.has(device))
    })

    tx.guard_rule(
      "only an administrator marks a device as found, unless its last report is taken back",
      by_admin or losses_stay,
    )

    // The rule above goes by the reports and the losses' numbers, so these two keep them true.
    losses_are_numbered = all_account_edits(before, after, (_, was, account) => {
      account.next_loss >= was.next_loss
        and account.lost.all(device => is_same_or_new_loss(was, account, device))
    })

    kept_losses_are_numbered = tx.keeps_rule(
      "a loss keeps its number and stays firm, and a new loss has a new number",
      losses_are_numbered,
    )
    proved require kept_losses_are_numbered

    reports_stand = recoveries.all_changes(before.recoveries, (id, was, row) => {
      earlier = was else return true
      later = row else return earlier.reports.all(report => leaves_firm(after, earlier, report))
      later.reports == earlier.reports or (own is some(own_id) and own_id == id)
    })

    kept_reports_stand = tx.keeps_rule(
      "only its claimant changes a recovery's reports, and they outlast it",
      reports_stand,
    )
    proved require kept_reports_stand

    failures_stay = all_account_edits(before, after, (_, was, account) => {
      keeps_failures(was, account) or is_just_recovered(before, after, account)
    })

    kept_failures_stay = tx.keeps_rule(
      "failed attempts and lockouts are reset only by a completed recovery",
      failures_stay,
    )
    proved require kept_failures_stay

    waits_are_whole = all_new_stages(before, after, (_, recovery) => {
      has_whole_wait(before, after, recovery, tx.now)
    })

    kept_waits_are_whole = tx.keeps_rule(
      "a new wait is whole, and outlasts its promises and the account's earlier waits",
      waits_are_whole,
    )
    proved require kept_waits_are_whole

    owners_are_told = all_new_stages(before, after, (was, recovery) => {
      recovery.stage is not :waiting(_)
        or has_no_contacts(after, recovery)
        or (was is some(earlier) and has_just_sent_notice(after, earlier, recovery))
    })

    kept_owners_are_told =
      tx.keeps_rule("with contacts, a wait begins only as a notice is sent to one", owners_are_told)
    proved require kept_owners_are_told

    notices_are_dropped = all_new_stages(before, after, (_, recovery) => {
      recovery.stage is not :gathering or recovery.notices.is_empty()
    })

    kept_notices_are_dropped =
      tx.keeps_rule("a wait that's called off leaves no notices for the next", notices_are_dropped)
    proved require kept_notices_are_dropped

    links_stay = all_recovery_edits(before, after, (was, recovery) => {
      if recovery.links == was.links { return true }

      kept = Set.of(recovery.links)  // An earlier release may have stored many thousands.
      was.links.all(link => {
        kept.has(link)
          or not is_contact(after, recovery, link.to)
          or (later_links.get(link.hash) is some(moved)
            and kept.has(Link { hash: moved.first, to: link.to }))
      })
    })

    later_links_stay = later_links.all_changes(before.later_links, (_, was, row) => {
      earlier = was else return true
      row?.first == earlier.first or recoveries.count_by(it => it.link, earlier.first) == 0
    })

    kept_links_stay = tx.keeps_rule(
      "a link lasts as long as its recovery and its contact",
      links_stay and later_links_stay,
    )
    proved require kept_links_stay

    waits_are_kept =
      all_account_edits(before, after, (_, was, account) => account.wait_ends >= was.wait_ends)
    kept_waits_are_kept = tx.keeps_rule("an account remembers its latest wait", waits_are_kept)
    proved require kept_waits_are_kept

    ends_are_final = all_recovery_edits(before, after, (was, recovery) => {
      was.is_open() or recovery.stage == was.stage
    })

    kept_ends_are_final = tx.keeps_rule("a recovery that has ended stays that way", ends_are_final)
    proved require kept_ends_are_final

    // Otherwise, evidence that was gathered for one person could be handed to another.
    recoveries_stay_put = all_recovery_edits(before, after, (was, recovery) => {
      recovery.account == was.account and recovery.token_hash == was.token_hash
    })

    kept_recoveries_stay_put =
      tx.keeps_rule("a recovery stays with its account and its claimant", recoveries_stay_put)
    proved require kept_recoveries_stay_put

    nothing_repeats = recoveries.all_changes(before.recoveries, (_, was, row) => {
      row is not some(later)
        or has_no_repeats(later.evidence)
        or (was is some(earlier) and not has_no_repeats(earlier.evidence))
    })

    kept_nothing_repeats =
      tx.keeps_rule("a recovery has each proof and each person only once", nothing_repeats)
    proved require kept_nothing_repeats

    witnesses_speak = all_new_evidence(before, after, (_, recovery, item) => {
      item.source is not :witness(witness)
        or (is_caller(witness, tx.user_id, tx.role)
          and may_confirm(before, witness, recovery.account))
    })

    kept_witnesses_speak = tx.keeps_rule(
      "a witness's word is added only by them, and only if they may give it",
      witnesses_speak,
    )
    proved require kept_witnesses_speak

    proofs_are_defined = all_new_evidence(before, after, (_, _, item) => {
      before.policy.proofs.has(item.proof) and item.proof.method == method_of(item.source)
    })

    kept_proofs_are_defined =
      tx.keeps_rule("a proof passes only in the way that the policy says", proofs_are_defined)
    proved require kept_proofs_are_defined

    lockouts_hold = all_new_evidence(before, after, (_, recovery, item) => {
      before.accounts.get(recovery.account) is some(account)
        and tx.now >= account.failures_at(item.proof.method).locked_until
    })

    kept_lockouts_hold = tx.keeps_rule("no proof passes during its lockout", lockouts_hold)
    proved require kept_lockouts_hold

    lost_sheets_stop = all_new_evidence(before, after, (_, recovery, item) => {
      item.source is not :code(_)
        or (before.accounts.get(recovery.account) is some(account)
          and account.sheet_lost_as.is_empty()
          and item.proof.devices.all(device => not account.lost.has(device)))
    })

    kept_lost_sheets_stop =
      tx.keeps_rule("no code passes while its sheet is lost", lost_sheets_stop)
    proved require kept_lost_sheets_stop

    gives_own_codes = all_new_evidence(before, after, (id, _, item) => {
      item.source is not :code(_) or (own is some(own_id) and own_id == id)
    })

    collects_own_token = all_account_edits(before, after, (_, was, account) => {
      account.token is not some(token)
        or was.token == token
        or (own is some(id) and token.recovery == some(id))
    })

    kept_only_its_claimant = tx.keeps_rule(
      "only a recovery's claimant gives it a code, or collects its token",
      gives_own_codes and collects_own_token,
    )
    proved require kept_only_its_claimant

    // A proof doesn't know who may call each route, so this one is checked. The five steps that a
    // claimant can take each claim to pass it.
    tx.guard_rule(
      "a claimant changes only their own recovery, and what follows from that",
      own is not some(id) or is_within_reach(before, after, id),
    )

    // Whoever could name a colleague, or make an account to be one, could vouch for themselves.
    same_people =
      accounts.all_changes(before.accounts, (_, was, row) => { was?.colleagues == row?.colleagues })

    tx.guard_rule(
      "only an administrator makes an account, or names its colleagues",
      by_admin or same_people,
    )

    tx.guard_rule(
      "only an administrator changes an account's contacts",
      by_admin
        or all_account_edits(before, after, (_, was, account) => was.contacts == account.contacts),
    )

    // Nothing lost counts, a wait lasts only while the evidence is enough, a lost sheet stays lost,
    // and a replaced one counts for nothing. These are also about rows that the change didn't
    // touch, so they're only proved, and never run.
    if not tx.skips_proof {
      proved require after.is_as_sound_as(before)
      proved require after.brings_back_no_sheet_of(before)
      proved require after.keeps_no_replaced_code_of(before)
    }
  }
}

// This leaves out an account that was added or removed.
fn all_account_edits(
  before: State,
  after: State,
  is_allowed: fn(Str, Account, Account) -> Bool,
) -> Bool {
  after.accounts.all_changes(before.accounts, (name, was, row) => {
    (some(earlier), some(later)) = (was, row) else return true
    is_allowed(name, earlier, later)
  })
}

// This leaves out a recovery that was added or removed.
fn all_recovery_edits(
  before: State,
  after: State,
  is_allowed: fn(Recovery, Recovery) -> Bool,
) -> Bool {
  after.recoveries.all_changes(before.recoveries, (_, was, row) => {
    (some(earlier), some(later)) = (was, row) else return true
    is_allowed(earlier, later)
  })
}

// This tests each recovery whose stage has changed, and each that was added.
fn all_new_stages(
  before: State,
  after: State,
  is_allowed: fn(Recovery?, Recovery) -> Bool,
) -> Bool {
  after.recoveries.all_changes(before.recoveries, (_, was, row) => {
    row is not some(later) or was?.stage == later.stage or is_allowed(was, later)
  })
}

fn all_new_evidence(
  before: State,
  after: State,
  is_allowed: fn(Str, Recovery, Evidence) -> Bool,
) -> Bool {
  after.recoveries.all_changes(before.recoveries, (id, was, row) => {
    later = row else return true
    later.evidence.all(
      item => (was is some(earlier) and earlier.evidence.has(item)) or is_allowed(id, later, item)
    )
  })
}

// A loss or a new token can void evidence in other recoveries, and completing one cancels its
// rivals.
fn is_within_reach(before: State, after: State, own_id: Str) -> Bool {
  own = after.recoveries.get(own_id) else return false
  after.accounts.all_changes(before.accounts, (name, was, row) => {
    (some(earlier), some(later)) = (was, row) else return false
    later.colleagues == earlier.colleagues
      and later.is_closed == earlier.is_closed
      and (name == own.account or later == Account { ..earlier, wait_ends: later.wait_ends })
  })
    and after.recoveries.all_changes(before.recoveries, (id, was, row) => {
      (some(earlier), some(later)) = (was, row) else return false
      is_rival = later.account == own.account and own.stage is :completed
      id == own_id
        or (later.skipped == earlier.skipped
          and later.evidence.all(item => earlier.evidence.has(item))
          and (later.is_open()
            or later.stage == earlier.stage
            or (is_rival and later.stage is :canceled)))
    })
}

// This open recovery had reported the loss, and no report of it is left.
fn is_taken_back(before: State, after: State, id: Str, name: Str, device: Name) -> Bool {
  recovery = before.recoveries.get(id) else return false
  account = before.accounts.get(name) else return false
  loss = account.losses.get(device) else return false
  recovery.account == name
    and recovery.is_open()
    and recovery.reports.has(Report { device, loss: loss.number })
    and not loss.is_firm
    and after.recoveries.count_by(it => it.report, (Text(name), device, loss.number)) == 0
}

fn is_same_or_new_loss(was: Account, account: Account, device: Name) -> Bool {
  (earlier, later) = (was.losses.get(device), account.losses.get(device))
  if not was.lost.has(device) {
    return later is some(loss) and was.next_loss <= loss.number < account.next_loss
  }

  later == earlier or (earlier is some(loss) and later == Loss { ..loss, is_firm: true })
}

// The loss that this recovery reported is firm, unless it's over.
fn leaves_firm(state: State, recovery: Recovery, report: Report) -> Bool {
  account = state.accounts.get(recovery.account) else return true
  account.losses.get(report.device) != Loss { number: report.loss, is_firm: false }
}

fn recovery_claimed_by(user_id: Str, role: Int) -> Text? {
  if role == roles.not_staff { Text(try user_id.strip_prefix("claimant:")) } else { none }
}

fn is_caller(witness: Witness, user_id: Str, role: Int) -> Bool {
  match witness {
    :colleague(name, _) =>
      role == roles.not_staff and user_id.strip_prefix("employee:") == some(name[..])
    :desk(name) => role >= roles.desk and user_id == name
  }
}

fn may_confirm(state: State, witness: Witness, name: Str) -> Bool {
  account = state.accounts.get(name) else return false
  match witness {
    :colleague(colleague, token) => colleague != name
      and account.colleagues.any(named => named == colleague)
      and state.accounts.get(colleague)?.token?.hash == token
    :desk(clerk) => clerk != name
  }
}

fn method_of(source: Source) -> Method {
  match source {
    :code(_) => :backup_code
    :witness(:colleague(_, _)) => :colleague
    :witness(:desk(_)) => :desk
  }
}

fn has_no_repeats(items: [Evidence]) -> Bool {
  every i in 0..items.size {
    every j in 0..i {
      items[j].proof != items[i].proof and not are_by_one_person(items[j], items[i])
    }
  }
}

fn are_by_one_person(one: Evidence, other: Evidence) -> Bool {
  (:witness(first), :witness(second)) = (one.source, other.source) else return false
  first.person() == second.person()
}

fn is_earned(before: State, after: State, name: Str, token: Token, now: Moment) -> Bool {
  id = token.recovery else return false
  recovery = before.recoveries.get(id) else return false
  account = before.accounts.get(name) else return false
  recovery.account == name
    and now < recovery.expires
    and after.recoveries.get(id)?.stage == some(:completed)
    and match recovery.stage {
      :waiting(until) => now >= until and has_enough_evidence(before, account, recovery)
      :completed => account.token?.recovery == id
      :gathering | :notifying | :canceled => false
    }
}

fn has_enough_evidence(state: State, account: Account, recovery: Recovery) -> Bool {
  weighing.strength(recovery.passed()) >= state.policy.strength_needed
    and recovery.evidence.all(item => {
      state.policy.proofs.has(item.proof)
        and item.proof.devices.all(device => not account.lost.has(device))
        and (item.proof.method is not :backup_code or account.sheet_lost_as.is_empty())
        and (item.source is not :witness(witness) or may_confirm(state, witness, recovery.account))
    })
}

fn is_just_recovered(before: State, after: State, account: Account) -> Bool {
  id = account.token?.recovery else return false
  before.recoveries.get(id)?.stage is some(:waiting(_))
    and after.recoveries.get(id)?.stage == some(:completed)
}

fn new_codes_are_spent(before: State, after: State, was: Recovery?, recovery: Recovery) -> Bool {
  recovery.evidence.all(item => {
    :code(code) = item.source else return true
    (was is some(earlier) and earlier.evidence.has(item))
      or (before.has_code(recovery.account, code) and not after.has_code(recovery.account, code))
  })
}

fn State.has_code(self, name: Str, code: Hash) -> Bool {
  @accounts.get(name) is some(account) and account.unused_codes.has(code)
}

fn keeps_failures(was: Account, account: Account) -> Bool {
  Method.all.all(method => {
    (earlier, later) = (was.failures_at(method), account.failures_at(method))
    later.count >= earlier.count and later.locked_until >= earlier.locked_until
  })
}

fn has_whole_wait(before: State, after: State, recovery: Recovery, now: Moment) -> Bool {
  :waiting(until) = recovery.stage else return true
  earlier = before.accounts.get(recovery.account) else return false
  later = after.accounts.get(recovery.account) else return false
  until >= now + Duration.from_seconds(after.policy.wait_seconds)
    and earlier.wait_ends <= until <= later.wait_ends
    and until >= recovery.firm_promise
    and recovery.promises.all((_, promise) => until >= promise.until)
}

fn has_no_contacts(state: State, recovery: Recovery) -> Bool {
  state.accounts.get(recovery.account) is some(account) and account.contacts.is_empty()
}

fn is_contact(state: State, recovery: Recovery, mailbox: Mailbox) -> Bool {
  state.accounts.get(recovery.account) is some(account) and account.contacts.has(mailbox)
}

fn has_just_sent_notice(after: State, was: Recovery, recovery: Recovery) -> Bool {
  was.stage is :notifying and was.notices.any(notice => {
    notice.delivery is :pending
      and recovery.notices.has(Notice { ..notice, delivery: :sent })
      and is_contact(after, recovery, notice.to)
  })
}
