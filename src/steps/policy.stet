// Replacing the policy, which every recovery that's under way then follows.
part of state

pub fn State.set_policy(edit self, take policy: Policy, now: Moment) {
  claim @brings_back_no_sheet_of(old self)

  dropped = @policy.sheet_devices().filter(device => not policy.sheet_devices().has(device))
  for done, device in dropped {
    invariant @has_only_kept_sheets_lost_since(old self)
    invariant every i in 0..done { @has_kept_sheets_lost(dropped[i]) }

    @keep_sheets_lost(device)
  }

  @policy = policy

  // A proof knows which rows have one key of this index, but not which are in a range of keys.
  var ids = List<Text>()
  for urgency in 0..without_evidence {
    invariant every id: Text {
      if @recoveries.row(id) is some(recovery)
          and recovery.is_open()
          and recovery.urgency() < urgency {
        ids.has(id)
      }
    }

    ids += @recoveries.all_with_key(it => it.open, urgency).keys()
  }

  @reassess(ids, now)
}
