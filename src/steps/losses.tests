// Draws a history of policies, reports, finds and sheets, and tries Ann's and Bo's codes after each
// event. What should happen is worked out from the events alone, and not from the stored rows.

const now = Moment.epoch()
const staff = Staff { names: Set.of(["root"]) }

type Device = sheet | paper | phone
type CodeName = code | backup
data CodeProof { name: CodeName, device: Device, second_device: Device? }

fn CodeProof.devices(self) -> List<Device> {
  if @second_device is some(second) { [@device, second] } else { [@device] }
}

fn proof_on(devices: [Device], name: Str, method: Method) -> Proof {
  Proof { name, method, strength: 1, devices: devices.map(device => device.name) }
}

// The visit relies on every device, so any of them can be reported lost at any time.
fn policy_with(code: CodeProof?) -> Policy {
  var proofs: List<Proof> = [proof_on(Device.all, "visit", :desk)]
  if code is some(proof) {
    proofs.insert(0, proof_on(proof.devices(), proof.name.name, :backup_code))
  }

  Policy { proofs, strength_needed: 1, wait_seconds: 1 }
}

// Returns what a new recovery shows for the code proof, and what comes of giving it the code.
fn State.outcome(self, account: Str, proof: CodeName, code: Hash) -> Text {
  var state = copy self
  state.start_recovery("r", account, "r", now)
  shown = guidance.availability(state, staff, state.recovery("r", now), @policy.proofs[0], now).name
  is_right = state.try_code(staff, "r", proof.name, code, now) catch refusal {
    expect state.account(account) == @account(account)  // Nothing is spent or counted.
    return "{shown}, {refusal.status}"
  }

  "{shown}, {if is_right { "passes" } else { "wrong" }}"
}

type Event = define(CodeProof) | remove_proof | lose(Device) | find(Device) | new_sheet
type Events = List<Event> where it.size <= 20

test "whatever the policy does, codes that a loss has stopped wait for a find or a new sheet" (
  first: CodeProof,
  events: Events,
) {
  var state = State { policy: policy_with(first) }, code: CodeProof? = first
  state.accounts.insert("ann", Account { token: none, unused_codes: ["sheet 0"] })
  state.accounts.insert("bo", Account { token: none, unused_codes: ["bo's"] })
  var sheet = 0, lost = Set<Device>(), stopped_by = Set<Device>()
  for event in events {
    match event {
      :define(proof) => code = proof
      :remove_proof => code = none
      :lose(device) => {
        state.report_lost("ann", [device.name], now)
        lost.add(device)
      }
      :find(device) => if lost.has(device) {
        state.mark_found("ann", device.name)
        lost.retain(other => other != device)
        stopped_by.retain(other => other != device)
      }
      :new_sheet => {
        sheet += 1
        state.issue_codes("ann", ["sheet {sheet}"], now)
        stopped_by = Set()
      }
    }

    if event is :define(_) | :remove_proof { state.set_policy(policy_with(code), now) }
    proof = code else continue
    stopped_by.extend(proof.devices().filter(device => lost.has(device)))

    (latest, earlier) = if stopped_by.is_empty() {
      ("available, passes", "available, wrong")
    } else {
      ("lost, 409", "lost, 409")
    }

    expect state.outcome("ann", proof.name, "sheet {sheet}") == latest
    expect state.outcome("ann", proof.name, "sheet {sheet - 1}") == earlier
    expect state.outcome("bo", proof.name, "bo's") == "available, passes"
  }
}

test "a loss that an earlier release stored outlasts a rename too" {
  proof = CodeProof { name: :code, device: :sheet, second_device: none }
  var state = State { policy: policy_with(proof) }
  state.accounts.insert("ann", Account { token: none, unused_codes: ["c1"], lost: ["sheet"] })
  state.set_policy(policy_with(CodeProof { ..proof, device: :paper }), now)
  expect state.outcome("ann", :code, "c1") == "lost, 409"
}

// Ann's phone was reported lost by the recovery "r" as it started, and then twice by "s".
fn reported_by_two() -> State {
  var state = State { policy: policy_with(none) }
  state.accounts.insert("ann", Account { token: none })
  state.start_recovery("r", "ann", "r", now, ["phone"])
  state.start_recovery("s", "ann", "s", now)
  state.report_as_claimant("s", ["phone", "phone"], now)
  state
}

fn State.is_firm(self, device: Str) -> Bool { @account("ann").losses.get(device)?.is_firm == true }

test "each recovery keeps one report of a loss, which is firm once the owner reports it too" {
  var state = reported_by_two()
  for id in ["r", "s"] {
    expect state.recovery(id, now).reports == [Report { device: "phone", loss: 0 }]
  }

  expect not state.is_firm("phone")
  state.report_lost("ann", ["phone"], now)
  expect state.is_firm("phone")
}

test "removing a recovery makes the loss that it reported firm, but not a later one" {
  var state = reported_by_two()
  state.remove_recovery("r")
  expect state.is_firm("phone")

  state.mark_found("ann", "phone")
  state.start_recovery("t", "ann", "t", now, ["phone"])
  state.remove_recovery("s")
  expect state.account("ann").lost == ["phone"] and not state.is_firm("phone")
}

// The model of who has reported what. A claimant is known by the id of their present recovery.
data History {
  state: State,
  ids: List<Text> = ["a", "b"],
  canceled: Set<Text> = Set(),
  standing: Set<(Text, Device)> = Set(),
}

fn History.is_lost(self, device: Device) -> Bool { @standing.any(report => report.1 == device) }

// Returns the status that a route would give.
fn status_of(step: fn() fails error.Error) -> Int {
  step() catch refusal { return refusal.status }
  200
}

type Seat = Int where 0 <= it <= 1

type Act =
  | report(Seat, Device)
  | take_back(Seat, Device)
  | cancel(Seat)
  | start_over(Seat, Device?)  // The earlier recovery is removed.
  | owner_reports(Device)
  | find(Device)
  | rename_sheet(Device)

fn History.play(edit self, act: Act) {
  match act {
    :report(seat, device) => if not @canceled.has(@ids[seat]) {
      @state.report_as_claimant(@ids[seat], [device.name], now)
      @standing.add((@ids[seat], device))
    }
    :take_back(seat, device) => {
      id = @ids[seat]
      may = @standing.has((id, device)) and not @standing.has(("earlier release", device))
      expected = if @canceled.has(id) { 409 } else if may { 200 } else { 404 }
      expect status_of(() => @state.take_back(id, device.name, now)) == expected
      if expected == 200 { @standing.retain(report => report != (id, device)) }
    }
    :cancel(seat) => {
      @state.cancel(@ids[seat], now)
      @canceled.add(@ids[seat])
    }
    :start_over(seat, lost) => {
      @state.remove_recovery(@ids[seat])
      id = "{@ids[seat]}'"
      @state.start_recovery(id, "ann", id, now, if lost is some(it) { [it.name] } else { [] })
      if lost is some(device) { @standing.add((id, device)) }
      @ids[seat] = id
    }
    :owner_reports(device) => {
      @state.report_lost("ann", [device.name], now)
      @standing.add(("ann", device))
    }
    :find(device) => if @is_lost(device) {
      @state.mark_found("ann", device.name)
      @standing.retain(report => report.1 != device)
    }
    :rename_sheet(device) => @state.set_policy(policy_with_sheet(device), now)
  }
}

fn policy_with_sheet(device: Device) -> Policy {
  policy_with(CodeProof { name: :code, device, second_device: none })
}

type Acts = List<Act> where it.size <= 40

test "a device is lost while any report of it stands, and so are the codes that it stopped" (
  stored_earlier: Device?,
  acts: Acts,
) {
  var history = History { state: State { policy: policy_with_sheet(:sheet) } }
  var account = Account { token: none, unused_codes: ["c1"] }
  if stored_earlier is some(device) {
    account.lost.push(device.name)
    history.standing.add(("earlier release", device))
  }

  history.state.accounts.insert("ann", account)
  for id in ["a", "b"] { history.state.start_recovery(id, "ann", id, now) }

  // At the end, each claimant takes back all that they can.
  ending = [0, 1].flat_map(seat => Device.all.map(device => Act.take_back(seat, device)))
  var sheet = Device.sheet, stopped_by = Set<Device>()
  for act in acts + ending {
    if history.is_lost(sheet) { stopped_by.add(sheet) }
    history.play(act)
    if act is :rename_sheet(device) { sheet = device }
    stopped_by.retain(device => history.is_lost(device))

    lost = history.state.account("ann").lost
    for device in Device.all { expect lost.has(device.name) == history.is_lost(device) }
    is_stopped = history.is_lost(sheet) or not stopped_by.is_empty()
    expect history.state.outcome("ann", :code, "c1")
      == if is_stopped { "lost, 409" } else { "available, passes" }
  }
}
