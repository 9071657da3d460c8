// What a set of proofs is worth, once those that depend on each other are discounted.
import ./policy { Proof }

// No proof is in the list twice, and no two rely on the same device.
pub spec fn are_independent(proofs: [Proof]) -> Bool {
  every i in 0..proofs.size {
    every j in 0..i { are_apart(proofs[j], proofs[i]) }
  }
}

spec fn are_apart(a: Proof, b: Proof) -> Bool {
  a.name != b.name and every device in a.devices { not b.devices.has(device) }
}

fn independent_of(proof: Proof, others: [Proof]) -> List<Proof> {
  others.filter(other => {
    other.name != proof.name and not proof.devices.any(device => other.devices.has(device))
  })
}

fn total(proofs: [Proof]) -> Int { proofs.sum(proof => proof.strength) }

// The proofs that count: the independent ones with the greatest total strength. Taking the
// strongest first wouldn't do, since one proof on two devices can shut out a better pair.
pub fn counted(proofs: [Proof]) -> List<Proof> {
  claim terminates
  claim are_independent(result)
  claim every proof in result { proofs.has(proof) }

  first = proofs.first() else return []
  rest = proofs[1..]
  compatible = independent_of(first, rest)

  // allow(deep-input): each call has a shorter list, and a policy has at most 20 proofs.
  with_first = [first] + counted(compatible)

  // Leaving out a proof that shuts out no other can't help. This keeps the search small.
  if compatible.size == rest.size { return with_first }

  without_first = counted(rest)
  if total(with_first) >= total(without_first) { with_first } else { without_first }
}

pub fn strength(proofs: [Proof]) -> Int { total(counted(proofs)) }

// Chooses the proof to request: of those that can be part of enough evidence, the one that adds the
// most to what has passed, and the earliest on a tie. Returns none if no proof leads to `needed`.
pub fn next_proof(passed: [Proof], available: [Proof], needed: Int) -> Proof? {
  claim if result is some(proof) { available.has(proof) }

  usable = passed + available
  available
    .filter(proof => proof.strength + strength(independent_of(proof, usable)) >= needed)
    .min_by(proof => -strength(passed + [proof]))
}
