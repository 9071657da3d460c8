import ./policy { Method }

fn desk(name: Str, strength: Int, devices: List<Text>) -> Proof {
  Proof { name, method: :desk, strength, devices: devices.map(device => device) }
}

test "two proofs on one device count once, as the stronger" {
  (call, app) = (desk("call", 30, ["phone"]), desk("app", 50, ["phone"]))
  expect strength([]) == 0
  expect counted([call, app]) == [app]
  expect strength([call, app, desk("visit", 40, [])]) == 90
}

test "a proof that's listed twice counts once" {
  visit = desk("visit", 40, [])
  expect strength([visit, visit]) == 40
}

test "a proof on two devices doesn't shut out a better pair" {
  both = desk("both", 60, ["phone", "laptop"])
  expect strength([both, desk("call", 40, ["phone"]), desk("mail", 40, ["laptop"])]) == 80
}

// A generated proof. Few devices and small strengths make overlaps and ties common.
type Device = phone | laptop | badge | sheet | key
type SmallStrength = Int where 1 <= it <= 6
data Sketch { strength: SmallStrength, devices: (Device?, Device?), by_colleague: Bool }
type Sketches = List<Sketch> where it.size <= 8

fn proofs_from(sketches: Sketches) -> List<Proof> {
  List.filled_by(sketches.size, i => {
    (one, other) = sketches[i].devices
    devices = [one, other].filter_map(device => Text((try device).name))
    method = if sketches[i].by_colleague { Method.colleague } else { Method.desk }
    Proof { ..desk("p{i}", sketches[i].strength, devices), method }
  })
}

// A slow model: every subset in which no device is used by two proofs.
fn independent_subsets(proofs: [Proof]) -> List<List<Proof>> {
  var subsets: List<List<Proof>> = [[]]
  for proof in proofs { subsets += subsets.map(subset => subset + [proof]) }
  subsets.filter(subset => {
    Device.all.all(
      device => subset.count(proof => proof.devices.any(used => used == device.name)) <= 1
    )
  })
}

test "the strength is that of the best independent subset" (sketches: Sketches) {
  proofs = proofs_from(sketches)
  totals = independent_subsets(proofs).map(subset => subset.sum(proof => proof.strength))
  expect totals.max() == some(strength(proofs))
}

fn next_toward_100(passed: List<Proof>, available: List<Proof>) -> Proof? {
  next_proof(Options { passed, available, spare_colleagues: 1 }, 100)
}

test "the next proof is the one that adds the most, and not the strongest" {
  (call, app) = (desk("call", 60, ["phone"]), desk("app", 70, ["phone"]))
  (visit, vouch) = (desk("visit", 40, []), desk("vouch", 40, []))
  expect next_toward_100([], [call, app, visit]) == some(app)
  expect next_toward_100([call], [app, visit, vouch]) == some(visit)
}

test "a strong proof that leads nowhere isn't requested" {
  both = desk("both", 90, ["phone", "laptop"])
  (call, mail) = (desk("call", 50, ["phone"]), desk("mail", 50, ["laptop"]))
  expect next_toward_100([], [both, call, mail]) == some(call)
  expect next_toward_100([both], [call, mail]) == some(call)
  expect next_toward_100([], [both, call]) is none
}

test "the only colleague isn't spent on a proof that leads nowhere" {
  video = Proof { ..desk("video", 60, ["phone"]), method: :colleague }
  vouch = Proof { ..desk("vouch", 40, []), method: :colleague }
  call = desk("call", 60, ["phone"])
  expect next_toward_100([], [video, vouch, call]) == some(call)
}

type SmallNeed = Int where 1 <= it <= 20
type FewColleagues = Int where 0 <= it <= 3

fn by_colleagues(proofs: [Proof]) -> Int { proofs.count(proof => proof.method is :colleague) }

test "a claimant who gives what's requested gets in whenever that's possible" (
  sketches: Sketches,
  needed: SmallNeed,
  colleagues: FewColleagues,
) {
  proofs = proofs_from(sketches)
  is_possible = independent_subsets(proofs).any(subset => {
    subset.sum(proof => proof.strength) >= needed and by_colleagues(subset) <= colleagues
  })

  var passed = List<Proof>()
  while strength(passed) < needed {
    available = proofs.filter(proof => not passed.has(proof))
    options = Options { passed, available, spare_colleagues: colleagues - by_colleagues(passed) }
    next = next_proof(options, needed) else break
    expect is_possible
    passed.push(next)
  }

  expect by_colleagues(passed) <= colleagues
  expect (strength(passed) >= needed) == is_possible
}
