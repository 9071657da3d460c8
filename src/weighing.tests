fn desk(name: Str, strength: Int, devices: List<Text>) -> Proof {
  Proof { name, method: :desk, strength, devices: devices.map(device => device) }
}

test "two proofs on one device count once, as the stronger" {
  (call, app) = (desk("call", 30, ["phone"]), desk("app", 50, ["phone"]))
  expect strength([]) == 0
  expect counted([call, app]) == [app]
  expect strength([call, app, desk("visit", 40, [])]) == 90
}

test "a proof that's listed twice counts once" {
  visit = desk("visit", 40, [])
  expect strength([visit, visit]) == 40
}

test "a proof on two devices doesn't shut out a better pair" {
  both = desk("both", 60, ["phone", "laptop"])
  expect strength([both, desk("call", 40, ["phone"]), desk("mail", 40, ["laptop"])]) == 80
}

// A generated proof. Few devices and small strengths make overlaps and ties common.
type Device = phone | laptop | badge | sheet | key
type SmallStrength = Int where 1 <= it <= 6
data Sketch { strength: SmallStrength, devices: (Device?, Device?) }
type Sketches = List<Sketch> where it.size <= 8

fn proofs_from(sketches: Sketches) -> List<Proof> {
  List.filled_by(sketches.size, i => {
    (one, other) = sketches[i].devices
    devices = [one, other].filter_map(device => Text((try device).name))
    desk("p{i}", sketches[i].strength, devices)
  })
}

// A slow model: every subset in which no device is used by two proofs.
fn independent_subsets(proofs: [Proof]) -> List<List<Proof>> {
  var subsets: List<List<Proof>> = [[]]
  for proof in proofs { subsets += subsets.map(subset => subset + [proof]) }
  subsets.filter(subset => {
    Device.all.all(
      device => subset.count(proof => proof.devices.any(used => used == device.name)) <= 1
    )
  })
}

test "the strength is that of the best independent subset" (sketches: Sketches) {
  proofs = proofs_from(sketches)
  totals = independent_subsets(proofs).map(subset => subset.sum(proof => proof.strength))
  expect totals.max() == some(strength(proofs))
}

test "the next proof is the one that adds the most, and not the strongest" {
  (call, app) = (desk("call", 60, ["phone"]), desk("app", 70, ["phone"]))
  (visit, vouch) = (desk("visit", 40, []), desk("vouch", 40, []))
  expect next_proof([], [call, app, visit], 100) == some(app)
  expect next_proof([call], [app, visit, vouch], 100) == some(visit)
}

test "a strong proof that leads nowhere isn't requested" {
  both = desk("both", 90, ["phone", "laptop"])
  (call, mail) = (desk("call", 50, ["phone"]), desk("mail", 50, ["laptop"]))
  expect next_proof([], [both, call, mail], 100) == some(call)
  expect next_proof([both], [call, mail], 100) == some(call)
  expect next_proof([], [both, call], 100) is none
}

type SmallNeed = Int where 1 <= it <= 20

test "a claimant who gives what's requested gets in whenever that's possible" (
  sketches: Sketches,
  needed: SmallNeed,
) {
  proofs = proofs_from(sketches)
  is_possible =
    independent_subsets(proofs).any(subset => subset.sum(proof => proof.strength) >= needed)
  var passed = List<Proof>()
  while strength(passed) < needed {
    next = next_proof(passed, proofs.filter(proof => not passed.has(proof)), needed) else break
    expect is_possible
    passed.push(next)
  }

  expect (strength(passed) >= needed) == is_possible
}
