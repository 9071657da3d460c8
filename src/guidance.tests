// Draws a policy and a history, and judges `next` after each step. To learn what would be accepted,
// it gives proofs to a copy of the state, so it shares no code with the choice that it judges.
import ./account { Account, Token }
import ./policy { Policy }
import ./recovery { Verdict, Witness }

// Few devices and small strengths make overlaps and ties common.
type Device = phone | laptop | sheet
type SmallStrength = Int where 1 <= it <= 4
type SmallNeed = Int where 3 <= it <= 9
type Person = bo | cy | di
type Named = List<Person> where it.size <= 3   // An administrator may repeat a name.
type Clerk = root | dee | eve | ann | bo | cy  // The last three are the owner and her colleagues.
type Listed = List<Clerk> where it.size <= 4   // The settings may repeat a name too.
type Position = Int where 0 <= it < 5

data Sketch { method: Method, strength: SmallStrength, devices: (Device?, Device?) }

data Office {
  sketches: [Sketch; 5],
  needed: SmallNeed,
  colleagues: Named,
  staff: Listed,
  has_codes: Bool,
}

type Step =
  | skip(Position)
  | deny(Position)
  | give(Position)
  | skip_next
  | deny_next
  | give_next
  | lose(Device)
  | revoke(Person)
  | wait_out_lockouts

type Steps = List<Step> where it.size <= 12

// A policy can have only one backup code, which needs a sheet. Any more become colleagues' proofs.
fn Office.proofs(self) -> List<Proof> {
  code_at = @sketches.find_where(sketch => sketch.method is :backup_code)
  List.filled_by(@sketches.size, i => {
    Sketch { method, strength, devices: (one, other) } = @sketches[i]
    is_code = code_at == some(i)
    devices = [if is_code { some(Device.sheet) } else { one }, other]
    Proof {
      name: "p{i}",
      method: if method is :backup_code and not is_code { :colleague } else { method },
      strength,
      devices: devices.filter_map(device => Text((try device).name)),
    }
  })
}

// Ann's recovery, which is called "r".
data Trial { state: State, staff: Staff, now: Moment, skipped: List<Text> = [] }

fn Office.start(self) -> Trial {
  now = Moment.epoch()
  var state = State {
    policy: Policy {
      proofs: @proofs(),
      strength_needed: @needed,
      wait_seconds: 1,
      max_failures: 2,
    },
  }

  for person in Person.all {
    state.accounts.insert(person.name, Account { token: Token { hash: person.name } })
  }

  state.accounts.insert("ann", Account { token: none })
  if @has_codes {
    _ = state.accounts.update("ann", ann => ann.unused_codes = ["c1", "c2"])
  }

  state.set_colleagues("ann", @colleagues.map(person => person.name), now)
  state.start_recovery("r", "ann", "r", now)
  Trial { state, staff: Staff { names: Set.of(@staff.map(clerk => Text(clerk.name))) }, now }
}

fn Trial.recovery(self) -> Recovery { @state.recovery("r", @now) }
fn Trial.next(self) -> Proof? { next_proof(@state, @staff, @recovery(), @now) }

// Returns what comes of each person's verdict on the proof, for those whose verdict is accepted.
fn Trial.after_verdicts(self, proof: Proof, confirmed: Bool) -> List<Trial> {
  verdict = Verdict { account: "ann", proof: proof.name, confirmed }
  colleagues = Person.all.map(person => Witness.colleague(person.name, person.name))
  (colleagues + @staff.names.map(clerk => Witness.desk(clerk))).filter_map(witness => {
    var trial = copy self
    trial.state.testify(@staff, "r", witness, verdict, @now) catch _ { return none }
    some(trial)
  })
}

// Returns what comes of each way to give the proof. There are none if it wouldn't be accepted.
fn Trial.after_giving(self, proof: Proof) -> List<Trial> {
  if proof.method is not :backup_code { return @after_verdicts(proof, true) }
  var trial = copy self
  code = @state.account("ann").unused_codes.first() else "wrong"
  is_right = trial.state.try_code(@staff, "r", proof.name, code, @now) catch _ { false }
  if is_right { [trial] } else { [] }
}

// Has the first person who can give the proof do so, and returns whether anyone could.
fn Trial.give(edit self, proof: Proof) -> Bool {
  self = copy @after_giving(proof).first() else return false
  true
}

fn Trial.skip(edit self, proof: Proof) {
  @state.skip("r", proof.name, @now)
  @skipped.push(proof.name)
}

fn Trial.deny(edit self, proof: Proof) {
  self = copy @after_verdicts(proof, false).first() else return
  @skipped.push(proof.name)
}

fn Trial.take_step(edit self, step: Step) {
  proofs = copy @state.policy.proofs
  match step {
    :skip(at) => @skip(proofs[at])
    :deny(at) => @deny(proofs[at])
    :give(at) => _ = @give(proofs[at])
    :skip_next => @skip(@next() else return)
    :deny_next => @deny(@next() else return)
    :give_next => expect @give(@next() else return)
    :lose(device) => if proofs.any(proof => proof.relies_on(device)) {
      @state.report_lost("ann", [device.name], @now)
    }
    :revoke(person) => @state.revoke_token(person.name, @now)
    :wait_out_lockouts => @now += 1h
  }
}

fn Proof.relies_on(self, device: Device) -> Bool { @devices.any(used => used == device.name) }

fn total(proofs: [Proof]) -> Int { proofs.sum(proof => proof.strength) }

fn independent_subsets(proofs: [Proof]) -> List<List<Proof>> {
  var subsets: List<List<Proof>> = [[]]
  for proof in proofs { subsets += subsets.map(subset => subset + [proof]) }
  subsets.filter(subset => {
    Device.all.all(device => subset.count(proof => proof.relies_on(device)) <= 1)
  })
}

// Tries every way to share the proofs out among the people.
fn Trial.would_accept(self, proofs: [Proof]) -> Bool {
  var trial = copy self
  trial.state.policy.strength_needed = 1000  // so that no wait begins before the last is given
  first = proofs.first() else return true
  trial.after_giving(first).any(after => after.would_accept(proofs[1..]))
}

// Each way in is the proofs that are still to be given, of some independent ones that are enough.
fn Trial.ways_in(self) -> List<List<Proof>> {
  recovery = @recovery()
  if recovery.stage is not :gathering { return [] }

  independent_subsets(@state.policy.proofs)
    .filter(subset => total(subset) >= @state.policy.strength_needed)
    .map(subset => subset.filter(proof => not recovery.passed().has(proof)))
    .filter(to_give => @would_accept(to_give))
}

fn Trial.is_waiting(self) -> Bool { @recovery().stage is :waiting(_) }
fn Trial.can_get_in(self) -> Bool { @is_waiting() or not @ways_in().is_empty() }

// Of the proofs on these ways, it's the first in the policy of those that add the most.
fn Trial.usual_choice(self, ways: [List<Proof>]) -> Proof? {
  var choice: Proof? = none, most = 0
  for proof in @state.policy.proofs {
    if not ways.any(way => way.has(proof)) { continue }

    for subset in independent_subsets(@recovery().passed() + [proof]) {
      if total(subset) > most {
        choice = proof
        most = total(subset)
      }
    }
  }

  choice
}

fn Trial.check_next(self) {
  (next, ways) = (@next(), @ways_in())
  without_skipped = ways.filter(way => not way.any(proof => @skipped.has(proof.name)))

  // Nobody who can get in is turned away, sent to a dead end, or asked again for no reason.
  expect (next is none) == ways.is_empty()
  if next is some(proof) {
    expect ways.any(way => way.has(proof))
    if @skipped.has(proof.name) { expect without_skipped.is_empty() }
  }

  expect next == @usual_choice(if without_skipped.is_empty() { ways } else { without_skipped })
}

test "whatever has happened, a claimant who can get in is asked for a proof that leads there" (
  office: Office,
  steps: Steps,
) {
  var trial = office.start()
  trial.check_next()
  for step in steps {
    trial.take_step(step)
    trial.check_next()
  }

  // Someone can give each proof that's requested, and leave enough people for the rest.
  can_get_in = trial.can_get_in()
  while trial.next() is some(proof) {
    var outcomes = trial.after_giving(proof)
    outcomes.retain(after => after.can_get_in())
    trial = outcomes.pop() else panic("the proof that was requested is a dead end")
    trial.check_next()
  }

  expect trial.is_waiting() == can_get_in
}
