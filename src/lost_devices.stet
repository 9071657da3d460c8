// An account keeps a loss in three fields, and only the methods here edit them:
// - `lost` lists the device, and is what decides whether it's lost.
// - `losses` has the loss's number and whether it's firm, which decide who may end it.
// - `sheet_lost_as` lists the device too if it has stood for the present sheet of codes.
part of account

// A legacy loss is one that an earlier release stored, in `lost` and not in `losses`. Nobody knows
// who reported it, so no claimant can have a report of it, and only an administrator can end it.
pub spec fn Account.has_legacy_loss(self, device: Name) -> Bool {
  @lost.has(device) and @losses.get(device) is none
}

// The other two fields name no device that isn't lost.
spec fn Account.has_losses_in_step(self) -> Bool {
  every device: Name {
    @lost.has(device) or (@losses.get(device) is none and not @sheet_lost_as.has(device))
  }
}

// `is_sheet` says whether the policy's code proof relies on the device.
pub fn Account.lose(edit self, device: Name, is_sheet: Bool) {
  claim if (old self).has_losses_in_step() { @has_losses_in_step() }

  if not @lost.has(device) {
    @lost.push(device)
    @losses[device] = Loss { number: @next_loss }
    @next_loss += 1
  }

  if is_sheet { @keep_sheet_lost_as(device) }
}

// From now on this lost device stops the present sheet, whatever the policy says.
pub fn Account.keep_sheet_lost_as(edit self, device: Name) {
  claim if (old self).has_losses_in_step() and @lost.has(device) { @has_losses_in_step() }

  @sheet_lost_as.push_unique(device)
}

pub fn Account.make_firm(edit self, devices: [Name]) {
  claim identical(self, Account { ..old self, losses: @losses })
  claim every device: Name {
    match (old @losses).get(device) {
      some(was) if devices.has(device) => @losses.get(device) == Loss { ..was, is_firm: true }
      was => @losses.get(device) == was
    }
  }

  for device in devices {
    if @losses.get(device) is some(loss) { @losses[device] = Loss { ..loss, is_firm: true } }
  }
}

pub fn Account.find(edit self, device: Name) {
  claim if (old self).has_losses_in_step() { @has_losses_in_step() }

  @lost.retain(lost => lost != device)
  @sheet_lost_as.retain(lost => lost != device)
  _ = @losses.swap_remove(device)
}

// The devices stay lost, but they stood for the old sheet.
pub fn Account.replace_sheet(edit self, take codes: List<Hash>) {
  claim if (old self).has_losses_in_step() { @has_losses_in_step() }

  @unused_codes = codes
  @sheet_lost_as = []
}

// Returns none if the device isn't lost, or if its loss is a legacy one.
pub fn Account.report_of(self, device: Name) -> Report? {
  Report { device, loss: (try @losses.get(device)).number }
}

pub fn Account.has_lost_device_for(self, proof: Proof) -> Bool {
  proof.devices.any(device => @lost.has(device))
    or (proof.method is :backup_code and not @sheet_lost_as.is_empty())
}
