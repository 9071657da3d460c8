// What a set of proofs is worth, once those that depend on each other are discounted.
part search_proofs

import ./policy { Method, Proof }

// No proof is in the list twice, and no two rely on the same device.
pub spec fn are_independent(proofs: [Proof]) -> Bool {
  every i in 0..proofs.size {
    every j in 0..i { are_apart(proofs[j], proofs[i]) }
  }
}

spec fn are_apart(a: Proof, b: Proof) -> Bool {
  a.name != b.name and every device in a.devices { not b.devices.has(device) }
}

fn independent_of(proof: Proof, others: [Proof]) -> List<Proof> {
  claim result == apart_from(proof, others)

  others.filter(other => {
    other.name != proof.name and not proof.devices.any(device => other.devices.has(device))
  })
}

fn total(proofs: [Proof]) -> Int { proofs.sum(proof => proof.strength) }

// The proofs that count: the independent ones with the greatest total strength. Taking the
// strongest first wouldn't do, since one proof on two devices can shut out a better pair.
pub fn counted(proofs: [Proof]) -> List<Proof> {
  claim terminates
  claim are_independent(result)
  claim every proof in result { proofs.has(proof) }
  claim result.sum(proof => proof.strength) == best_total(proofs)

  first = proofs.first() else return []
  rest = proofs[1..]
  compatible = independent_of(first, rest)

  // allow(deep-input): each call has a shorter list, and a policy has at most 20 proofs.
  with_first = [first] + counted(compatible)

  // Leaving out a proof that shuts out no other can't help. This keeps the search small.
  if compatible.size == rest.size { return with_first }

  without_first = counted(rest)
  if total(with_first) >= total(without_first) { with_first } else { without_first }
}

pub fn strength(proofs: [Proof]) -> Int { total(counted(proofs)) }

// The greatest total of any independent choice from the proofs, as the lemma below shows.
pub spec fn best_total(proofs: [Proof]) -> Int {
  claim result >= 0
  decreases proofs.size

  first = proofs.first() else return 0
  rest = proofs[1..]
  compatible = rest.filter(other => are_apart(first, other))
  with_first = first.strength + best_total(compatible)
  if compatible.size == rest.size { with_first } else { max(with_first, best_total(rest)) }
}

pub proof fn no_choice_is_stronger(proofs: [Proof], choice: [Proof]) {
  require are_independent(choice), every proof in choice { proofs.has(proof) }
  claim choice.sum(proof => proof.strength) <= best_total(proofs)
  decreases proofs.size

  first = proofs.first() else return
  rest = proofs[1..]
  compatible = rest.filter(other => are_apart(first, other))
  if choice.find(first) is some(at) {
    no_choice_is_stronger(compatible, choice[..at] + choice[at + 1..])
  } else {
    no_choice_is_stronger(rest, choice)
  }
}

// How many people are left to give a proof each. Someone who is both a colleague and staff is in
// each of those counts, but only once in `people`.
pub data Spare { colleagues: Size, staff: Size, people: Size }

// What a claimant has given, and what they have left to give.
pub data Options { passed: List<Proof>, available: List<Proof>, spare: Spare }

pub spec fn worth(proofs: [Proof]) -> Int { proofs.sum(proof => proof.strength) }

// Independent proofs that add up to `needed`, with a person for each that still takes one.
pub spec fn Options.is_way(self, way: [Proof], needed: Int) -> Bool {
  are_independent(way)
    and (every proof in way { @passed.has(proof) or @available.has(proof) })
    and worth(way) >= needed
    and @has_people_for(way, @spare)
}

pub spec fn Options.leads_to(self, proof: Proof, needed: Int) -> Bool {
  any way: List<Proof> { @is_way(way, needed) and way.has(proof) }
}

// Chooses the proof to request: of those that can be part of enough evidence, the one that adds the
// most to what has passed, and the earliest on a tie. Returns none if no proof leads to `needed`.
pub fn next_proof(options: Options, needed: Int) -> Proof? {
  claim if result is some(proof) {
    options.available.has(proof) and options.leads_to(proof, needed)
  }

  claim if result is none {
    every proof in options.available { not options.leads_to(proof, needed) }
  }

  usable = (options.passed + options.available).sorted_by(proof => -proof.strength)
  options.available
    .filter(proof => options.is_on_a_way(proof, usable, needed))
    .min_by(proof => -strength(copy options.passed + [proof]))
}

fn Options.is_on_a_way(self, proof: Proof, usable: [Proof], needed: Int) -> Bool {
  proved require usable.has(proof) and is_strongest_first(usable) and @lists_same_as(usable)
  claim result == @leads_to(proof, needed)

  proof search_finds_ways(self, proof, usable, needed)
  @reaches_with(proof, independent_of(proof, usable), needed, @spare)
}

// Returns whether `proof` and some independent ones of `others` add up to `needed`, with only the
// `spare` people to give them. `others` are all independent of `proof`, and strongest first.
fn Options.reaches_with(self, proof: Proof, others: [Proof], needed: Int, spare: Spare) -> Bool {
  proved require is_strongest_first(others)
  claim terminates
  claim result == @can_reach(proof, others, needed, spare)

  left = @spare_after(proof, spare) else return false
  if proof.strength >= needed { return true }

  for at, other in others {
    invariant @can_reach(proof, others[at..], needed, spare)
      == @can_reach(proof, others, needed, spare)

    if @spare_after(other, left) is none { continue }

    rest = others[at + 1..]
    compatible = independent_of(other, rest)

    // allow(deep-input): each call has a shorter list, and a policy has at most 20 proofs.
    if @reaches_with(other, compatible, needed - proof.strength, left) { return true }

    // It shuts out no other, and none of them is stronger, so leaving it out can't help.
    proof strongest_is_worth_taking(self, other, rest, left)
    if compatible.size == rest.size { return false }
  }

  false
}

// Returns who is left once the proof has been given, or none if there's nobody to give it.
fn Options.spare_after(self, proof: Proof, spare: Spare) -> Spare? {
  claim result == @left_after(proof, spare)

  if proof.method is :backup_code or @passed.has(proof) { return spare }
  people = try Size.of(spare.people - 1)
  if proof.method is :colleague {
    Spare { ..spare, people, colleagues: try Size.of(spare.colleagues - 1) }
  } else {
    Spare { ..spare, people, staff: try Size.of(spare.staff - 1) }
  }
}
