// Draws a policy and a history, and judges `next` after each step. To learn what would be accepted,
// it gives proofs to a copy of the state, so it shares no code with the choice that it judges.
import ./account { Account, Token }
import ./policy { Method, Policy }
import ./recovery { Verdict, Witness }

// Few devices and small strengths make overlaps and ties common.
type Device = phone | laptop | sheet
type SmallStrength = Int where 1 <= it <= 4
type SmallNeed = Int where 3 <= it <= 9
type Person = bo | cy | di
type Named = List<Person> where it.size <= 3  // An administrator may repeat a name.
type Position = Int where 0 <= it < 5

data Sketch { method: Method, strength: SmallStrength, devices: (Device?, Device?) }

data Office { sketches: [Sketch; 5], needed: SmallNeed, colleagues: Named, has_codes: Bool }

type Step =
  | skip(Position)
  | deny(Position)
  | give(Position)
  | skip_next
  | deny_next
  | give_next
  | lose(Device)
  | revoke(Person)
  | wait_out_lockouts

type Steps = List<Step> where it.size <= 12

// A policy can have only one backup code, which needs a sheet. Any more become colleagues' proofs.
fn Office.proofs(self) -> List<Proof> {
  code_at = @sketches.find_where(sketch => sketch.method is :backup_code)
  List.filled_by(@sketches.size, i => {
    Sketch { method, strength, devices: (one, other) } = @sketches[i]
    is_code = code_at == some(i)
    devices = [if is_code { some(Device.sheet) } else { one }, other]
    Proof {
      name: "p{i}",
      method: if method is :backup_code and not is_code { :colleague } else { method },
      strength,
      devices: devices.filter_map(device => Text((try device).name)),
    }
  })
}

// Ann's recovery, which is called "r".
data Trial { state: State, now: Moment, skipped: List<Text> = [] }

fn Office.start(self) -> Trial {
  now = Moment.epoch()
  var state = State {
    policy: Policy {
      proofs: @proofs(),
      strength_needed: @needed,
      wait_seconds: 1,
      max_failures: 2,
    },
  }

  for person in Person.all {
    state.accounts.insert(person.name, Account { token: Token { hash: person.name } })
  }

  state.accounts.insert("ann", Account { token: none })
  if @has_codes {
    _ = state.accounts.update("ann", ann => ann.unused_codes = ["c1", "c2"])
  }

  state.set_colleagues("ann", @colleagues.map(person => person.name), now)
  state.start_recovery("r", "ann", "r", now)
  Trial { state, now }
}

fn Trial.recovery(self) -> Recovery { @state.recovery("r", @now) }
fn Trial.next(self) -> Proof? { next_proof(@state, @recovery(), @now) }

// Returns whether anyone's verdict on the proof is accepted. The desk has a clerk for each proof.
fn Trial.testify(edit self, proof: Proof, confirmed: Bool) -> Bool {
  verdict = Verdict { account: "ann", proof: proof.name, confirmed }
  colleagues = Person.all.map(person => Witness.colleague(person.name, person.name))
  for witness in colleagues + [Witness.desk("clerk for {proof.name}")] {
    @state.testify("r", witness, verdict, @now) catch _ { continue }
    return true
  }

  false
}

// Returns whether the proof is accepted.
fn Trial.give(edit self, proof: Proof) -> Bool {
  if proof.method is not :backup_code { return @testify(proof, true) }
  code = copy (@state.account("ann").unused_codes.first() else "wrong")
  @state.try_code("r", proof.name, code, @now) catch _ { false }
}

fn Trial.skip(edit self, proof: Proof) {
  @state.skip("r", proof.name, @now)
  @skipped.push(proof.name)
}

fn Trial.deny(edit self, proof: Proof) {
  if @testify(proof, false) { @skipped.push(proof.name) }
}

fn Trial.take_step(edit self, step: Step) {
  proofs = copy @state.policy.proofs
  match step {
    :skip(at) => @skip(proofs[at])
    :deny(at) => @deny(proofs[at])
    :give(at) => _ = @give(proofs[at])
    :skip_next => @skip(@next() else return)
    :deny_next => @deny(@next() else return)
    :give_next => expect @give(@next() else return)
    :lose(device) => if proofs.any(proof => proof.relies_on(device)) {
      @state.report_lost("ann", [device.name], @now)
    }
    :revoke(person) => @state.revoke_token(person.name, @now)
    :wait_out_lockouts => @now += 1h
  }
}

fn Proof.relies_on(self, device: Device) -> Bool { @devices.any(used => used == device.name) }

fn total(proofs: [Proof]) -> Int { proofs.sum(proof => proof.strength) }

fn independent_subsets(proofs: [Proof]) -> List<List<Proof>> {
  var subsets: List<List<Proof>> = [[]]
  for proof in proofs { subsets += subsets.map(subset => subset + [proof]) }
  subsets.filter(subset => {
    Device.all.all(device => subset.count(proof => proof.relies_on(device)) <= 1)
  })
}

fn Trial.would_accept(self, proofs: [Proof]) -> Bool {
  var trial = copy self
  trial.state.policy.strength_needed = 1000  // so that no wait begins before the last is given
  proofs.all(proof => trial.give(proof))
}

// Each way in is the proofs that are still to be given, of some independent ones that are enough.
fn Trial.ways_in(self) -> List<List<Proof>> {
  recovery = @recovery()
  if recovery.stage is not :gathering { return [] }

  independent_subsets(@state.policy.proofs)
    .filter(subset => total(subset) >= @state.policy.strength_needed)
    .map(subset => subset.filter(proof => not recovery.passed().has(proof)))
    .filter(to_give => @would_accept(to_give))
}

// Of the proofs on these ways, it's the first in the policy of those that add the most.
fn Trial.usual_choice(self, ways: [List<Proof>]) -> Proof? {
  var choice: Proof? = none, most = 0
  for proof in @state.policy.proofs {
    if not ways.any(way => way.has(proof)) { continue }

    for subset in independent_subsets(@recovery().passed() + [proof]) {
      if total(subset) > most {
        choice = proof
        most = total(subset)
      }
    }
  }

  choice
}

fn Trial.check_next(self) {
  (next, ways) = (@next(), @ways_in())
  without_skipped = ways.filter(way => not way.any(proof => @skipped.has(proof.name)))

  // Nobody who can get in is turned away, sent to a dead end, or asked again for no reason.
  expect (next is none) == ways.is_empty()
  if next is some(proof) {
    expect ways.any(way => way.has(proof))
    if @skipped.has(proof.name) { expect without_skipped.is_empty() }
  }

  expect next == @usual_choice(if without_skipped.is_empty() { ways } else { without_skipped })
}

test "whatever has happened, a claimant who can get in is asked for a proof that leads there" (
  office: Office,
  steps: Steps,
) {
  var trial = office.start()
  trial.check_next()
  for step in steps {
    trial.take_step(step)
    trial.check_next()
  }

  can_get_in = trial.recovery().stage is :waiting(_) or not trial.ways_in().is_empty()
  while trial.next() is some(proof) {
    expect trial.give(proof)
    trial.check_next()
  }

  expect (trial.recovery().stage is :waiting(_)) == can_get_in
}
