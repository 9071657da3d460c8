fn desk(name: Str, strength: Int, devices: List<Text>) -> Proof {
  Proof { name, method: :desk, strength, devices: devices.map(device => device) }
}

test "two proofs on one device count once, as the stronger" {
  (call, app) = (desk("call", 30, ["phone"]), desk("app", 50, ["phone"]))
  expect strength([]) == 0
  expect counted([call, app]) == [app]
  expect strength([call, app, desk("visit", 40, [])]) == 90
}

test "a proof that's listed twice counts once" {
  visit = desk("visit", 40, [])
  expect strength([visit, visit]) == 40
}

test "a proof on two devices doesn't shut out a better pair" {
  both = desk("both", 60, ["phone", "laptop"])
  expect strength([both, desk("call", 40, ["phone"]), desk("mail", 40, ["laptop"])]) == 80
}

// A generated proof. Few devices and small strengths make overlaps and ties common.
type Device = phone | laptop | badge | sheet | key
type SmallStrength = Int where 1 <= it <= 6
data Sketch { strength: SmallStrength, devices: (Device?, Device?), by_colleague: Bool }
type Sketches = List<Sketch> where it.size <= 8

fn proofs_from(sketches: Sketches) -> List<Proof> {
  List.filled_by(sketches.size, i => {
    (one, other) = sketches[i].devices
    devices = [one, other].filter_map(device => Text((try device).name))
    method = if sketches[i].by_colleague { Method.colleague } else { Method.desk }
    Proof { ..desk("p{i}", sketches[i].strength, devices), method }
  })
}

// A slow model: every subset in which no device is used by two proofs.
fn independent_subsets(proofs: [Proof]) -> List<List<Proof>> {
  var subsets: List<List<Proof>> = [[]]
  for proof in proofs { subsets += subsets.map(subset => subset + [proof]) }
  subsets.filter(subset => {
    Device.all.all(
      device => subset.count(proof => proof.devices.any(used => used == device.name)) <= 1
    )
  })
}

test "the strength is that of the best independent subset" (sketches: Sketches) {
  proofs = proofs_from(sketches)
  totals = independent_subsets(proofs).map(subset => subset.sum(proof => proof.strength))
  expect totals.max() == some(strength(proofs))
}

fn next_toward_100(passed: List<Proof>, available: List<Proof>) -> Proof? {
  next_proof(
    Options { passed, available, spare: Spare { colleagues: 1, staff: 9, people: 10 } },
    100,
  )
}

test "the next proof is the one that adds the most, and not the strongest" {
  (call, app) = (desk("call", 60, ["phone"]), desk("app", 70, ["phone"]))
  (visit, vouch) = (desk("visit", 40, []), desk("vouch", 40, []))
  expect next_toward_100([], [call, app, visit]) == some(app)
  expect next_toward_100([call], [app, visit, vouch]) == some(visit)
}

test "a strong proof that leads nowhere isn't requested" {
  both = desk("both", 90, ["phone", "laptop"])
  (call, mail) = (desk("call", 50, ["phone"]), desk("mail", 50, ["laptop"]))
  expect next_toward_100([], [both, call, mail]) == some(call)
  expect next_toward_100([both], [call, mail]) == some(call)
  expect next_toward_100([], [both, call]) is none
}

test "the only colleague isn't spent on a proof that leads nowhere" {
  video = Proof { ..desk("video", 60, ["phone"]), method: :colleague }
  vouch = Proof { ..desk("vouch", 40, []), method: :colleague }
  call = desk("call", 60, ["phone"])
  expect next_toward_100([], [video, vouch, call]) == some(call)
}

type SmallNeed = Int where 1 <= it <= 20
type Few = Int where 0 <= it <= 3
type Clerks = Int where 0 <= it <= 8

// How many people are only colleagues, only staff, or both.
data People { colleagues: Few, staff: Clerks, both: Few }

fn by_method(proofs: [Proof], method: Method) -> Int {
  proofs.count(proof => proof.method == method)
}

// Returns who is left after these proofs, or none if there are too few for them. Someone who is
// both is asked only when nobody else is left.
fn People.after(self, proofs: [Proof]) -> People? {
  (vouches, checks) = (by_method(proofs, :colleague), by_method(proofs, :desk))
  People {
    colleagues: max(@colleagues - vouches, 0),
    staff: max(@staff - checks, 0),
    both: try Few.of(@both - max(vouches - @colleagues, 0) - max(checks - @staff, 0)),
  }
}

test "a claimant who gives what's requested gets in whenever that's possible" (
  sketches: Sketches,
  needed: SmallNeed,
  people: People,
) {
  proofs = proofs_from(sketches)
  is_possible = independent_subsets(proofs).any(subset => {
    subset.sum(proof => proof.strength) >= needed and people.after(subset) is not none
  })

  var passed = List<Proof>()
  while strength(passed) < needed {
    available = proofs.filter(proof => not passed.has(proof))
    People { colleagues, staff, both } = people.after(passed) else panic("nobody could give that")
    spare = Spare {
      colleagues: colleagues + both,
      staff: staff + both,
      people: colleagues + staff + both,
    }

    next = next_proof(Options { passed, available, spare }, needed) else break
    expect is_possible
    passed.push(next)
  }

  expect people.after(passed) is not none
  expect (strength(passed) >= needed) == is_possible
}
