// The rules about lost devices, and the reports of them.
part of state

inline fn loss_rules(before: State, after: State, edit tx: Tx) {
  by_admin = tx.role == roles.admin
  own = recovery_claimed_by(tx.user_id, tx.role)

  losses_stay = all_account_edits(before, after, (name, was, account) => {
    found = was.lost.filter(device => not account.lost.has(device))
    found.all(device => own is some(id) and is_taken_back(before, after, id, name, device))
      and was.sheet_lost_as.all(device => account.sheet_lost_as.has(device) or found.has(device))
  })

  tx.guard_rule(
    "only an administrator marks a device as found, unless its last report is taken back",
    by_admin or losses_stay,
  )

  // The rule above goes by the reports and the losses' numbers, so these two keep them true.
  losses_are_numbered = all_account_edits(before, after, (_, was, account) => {
    account.next_loss >= was.next_loss
      and account.lost.all(device => is_same_or_new_loss(was, account, device))
  })

  kept_losses_are_numbered = tx.keeps_rule(
    "a loss keeps its number and stays firm, and a new loss has a new number",
    losses_are_numbered,
  )
  proved require kept_losses_are_numbered

  reports_stand = after.recoveries.all_changes(before.recoveries, (id, was, row) => {
    earlier = was else return true
    later = row else return earlier.reports.all(report => leaves_firm(after, earlier, report))
    later.reports == earlier.reports or (own is some(own_id) and own_id == id)
  })

  kept_reports_stand = tx.keeps_rule(
    "only its claimant changes a recovery's reports, and they outlast it",
    reports_stand,
  )
  proved require kept_reports_stand

  lost_sheets_stop = all_new_evidence(before, after, (_, recovery, item) => {
    item.source is not :code(_)
      or (before.accounts.get(recovery.account) is some(account)
        and account.sheet_lost_as.is_empty()
        and item.proof.devices.all(device => not account.lost.has(device)))
  })

  kept_lost_sheets_stop = tx.keeps_rule("no code passes while its sheet is lost", lost_sheets_stop)
  proved require kept_lost_sheets_stop
}

// This open recovery had reported the loss, and no report of it is left.
fn is_taken_back(before: State, after: State, id: Str, name: Str, device: Name) -> Bool {
  recovery = before.recoveries.get(id) else return false
  account = before.accounts.get(name) else return false
  loss = account.losses.get(device) else return false
  recovery.account == name
    and recovery.is_open()
    and recovery.reports.has(Report { device, loss: loss.number })
    and not loss.is_firm
    and after.recoveries.count_by(it => it.report, (Text(name), device, loss.number)) == 0
}

fn is_same_or_new_loss(was: Account, account: Account, device: Name) -> Bool {
  (earlier, later) = (was.losses.get(device), account.losses.get(device))
  if not was.lost.has(device) {
    return later is some(loss) and was.next_loss <= loss.number < account.next_loss
  }

  later == earlier or (earlier is some(loss) and later == Loss { ..loss, is_firm: true })
}

// The loss that this recovery reported is firm, unless it's over.
fn leaves_firm(state: State, recovery: Recovery, report: Report) -> Bool {
  account = state.accounts.get(recovery.account) else return true
  account.losses.get(report.device) != Loss { number: report.loss, is_firm: false }
}
