// Why the search for the next proof misses no way in, and finds none that isn't there.
part of weighing

pub spec fn Options.colleagues_for(self, proof: Proof) -> Int {
  if proof.method is :colleague and not @passed.has(proof) { 1 } else { 0 }
}

spec fn is_strongest_first(proofs: [Proof]) -> Bool {
  every j in 0..proofs.size {
    every i in 0..j { proofs[i].strength >= proofs[j].strength }
  }
}

spec fn apart_from(proof: Proof, others: [Proof]) -> [Proof] {
  others.filter(other => are_apart(proof, other))
}

spec fn Options.is_choice(self, choice: [Proof], proofs: [Proof], colleagues: Int) -> Bool {
  are_independent(choice)
    and (every proof in choice { proofs.has(proof) })
    and choice.sum(proof => @colleagues_for(proof)) <= colleagues
}

// The strongest choice from the proofs, found by trying them all, with none of the shortcuts.
spec fn Options.best_choice(self, proofs: [Proof], colleagues: Int) -> [Proof] {
  claim if colleagues >= 0 { @is_choice(result, proofs, colleagues) }
  claim result.size <= proofs.size
  decreases proofs.size

  first = proofs.first() else return []
  without_first = @best_choice(proofs[1..], colleagues)
  left = colleagues - @colleagues_for(first)
  if left < 0 { return without_first }

  with_first = [first] + @best_choice(apart_from(first, proofs[1..]), left)
  if worth(with_first) >= worth(without_first) { with_first } else { without_first }
}

proof fn nothing_beats_best(options: Options, proofs: [Proof], colleagues: Int, choice: [Proof]) {
  require options.is_choice(choice, proofs, colleagues)
  claim worth(choice) <= worth(options.best_choice(proofs, colleagues))
  decreases proofs.size

  first = proofs.first() else return
  if choice.find(first) is some(at) {
    rest_is_choice(options, proofs, colleagues, choice, at)
    left = colleagues - options.colleagues_for(first)
    nothing_beats_best(options, apart_from(first, proofs[1..]), left, choice.without(at))
  } else {
    nothing_beats_best(options, proofs[1..], colleagues, choice)
  }
}

proof fn rest_is_choice(
  options: Options,
  proofs: [Proof],
  colleagues: Int,
  choice: [Proof],
  at: Int,
) {
  require options.is_choice(choice, proofs, colleagues), 0 <= at < choice.size
  claim colleagues >= options.colleagues_for(choice[at])
  claim options.is_choice(
    choice.without(at),
    proofs,
    colleagues - options.colleagues_for(choice[at]),
  )
  claim every other in choice.without(at) { are_apart(choice[at], other) }
  claim worth(choice) == choice[at].strength + worth(choice.without(at))
}

// This is the search's shortcut. A choice that leaves out the strongest proof can take it in, if
// need be in place of one by a colleague.
proof fn strongest_is_worth_taking(
  options: Options,
  strongest: Proof,
  rest: [Proof],
  colleagues: Int,
) {
  require every other in rest { other.strength <= strongest.strength }
  require colleagues >= options.colleagues_for(strongest)

  spec left = colleagues - options.colleagues_for(strongest)
  claim worth(options.best_choice(rest, colleagues))
    <= strongest.strength + worth(options.best_choice(rest, left))

  choice = options.best_choice(rest, colleagues)
  if choice.find_where(proof => options.colleagues_for(proof) > 0) is some(at) {
    nothing_beats_best(options, rest, left, choice.without(at))
  } else {
    nothing_beats_best(options, rest, left, choice)
  }
}

spec fn Options.can_reach(
  self,
  proof: Proof,
  others: [Proof],
  needed: Int,
  colleagues: Int,
) -> Bool {
  left = colleagues - @colleagues_for(proof)
  left >= 0 and proof.strength + worth(@best_choice(others, left)) >= needed
}

spec fn Options.lists_same_as(self, usable: [Proof]) -> Bool {
  every proof: Proof {
    usable.has(proof) == (@passed.has(proof) or @available.has(proof))
  }
}

proof fn search_finds_ways(options: Options, proof: Proof, usable: [Proof], needed: Int) {
  require usable.has(proof), usable.size <= 1 << 48
  require options.lists_same_as(usable)

  spec others = apart_from(proof, usable)
  claim options.can_reach(proof, others, needed, options.spare_colleagues)
    == options.leads_to(proof, needed)

  left = options.spare_colleagues - options.colleagues_for(proof)
  if options.can_reach(proof, others, needed, options.spare_colleagues) {
    // The best choice, with `proof` in front, is itself a way.
    way = [proof] + options.best_choice(others, left)
    prove options.is_way(way, needed) and way.has(proof)
  } else {
    // Any way would, without `proof`, be a choice that beats the best.
    prove every way: List<Proof> { not (options.is_way(way, needed) and way.has(proof)) } by {
      if options.is_way(way, needed) and way.find(proof) is some(at) {
        rest_is_choice(options, usable, options.spare_colleagues, way, at)
        nothing_beats_best(options, others, left, way.without(at))
      }
    }
  }
}
