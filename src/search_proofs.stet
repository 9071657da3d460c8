// Why the search for the next proof misses no way in, and finds none that isn't there.
part of weighing

// How many people the proof still takes, of those who give proofs by this method.
pub spec fn Options.people_for(self, proof: Proof, method: Method) -> Int {
  if proof.method == method and not @passed.has(proof) { 1 } else { 0 }
}

pub spec fn Options.has_people_for(self, proofs: [Proof], spare: Spare) -> Bool {
  colleagues = proofs.sum(proof => @people_for(proof, :colleague))
  staff = proofs.sum(proof => @people_for(proof, :desk))
  colleagues <= spare.colleagues and staff <= spare.staff and colleagues + staff <= spare.people
}

spec fn Options.left_after(self, proof: Proof, spare: Spare) -> Spare? {
  colleagues = spare.colleagues - @people_for(proof, :colleague)
  staff = spare.staff - @people_for(proof, :desk)
  people = spare.people - @people_for(proof, :colleague) - @people_for(proof, :desk)
  if colleagues < 0 or staff < 0 or people < 0 { none } else { Spare { colleagues, staff, people } }
}

spec fn is_strongest_first(proofs: [Proof]) -> Bool {
  every j in 0..proofs.size {
    every i in 0..j { proofs[i].strength >= proofs[j].strength }
  }
}

spec fn apart_from(proof: Proof, others: [Proof]) -> [Proof] {
  others.filter(other => are_apart(proof, other))
}

spec fn Options.is_choice(self, choice: [Proof], proofs: [Proof], spare: Spare) -> Bool {
  are_independent(choice)
    and (every proof in choice { proofs.has(proof) })
    and @has_people_for(choice, spare)
}

// The strongest choice from the proofs, found by trying them all, with none of the shortcuts.
spec fn Options.best_choice(self, proofs: [Proof], spare: Spare) -> [Proof] {
  claim @is_choice(result, proofs, spare)
  claim result.size <= proofs.size
  decreases proofs.size

  first = proofs.first() else return []
  without_first = @best_choice(proofs[1..], spare)
  left = @left_after(first, spare) else return without_first

  with_first = [first] + @best_choice(apart_from(first, proofs[1..]), left)
  if worth(with_first) >= worth(without_first) { with_first } else { without_first }
}

proof fn nothing_beats_best(options: Options, proofs: [Proof], spare: Spare, choice: [Proof]) {
  require options.is_choice(choice, proofs, spare)
  claim worth(choice) <= worth(options.best_choice(proofs, spare))
  decreases proofs.size

  first = proofs.first() else return
  if choice.find(first) is some(at) {
    rest_is_choice(options, proofs, spare, choice, at)
    left = options.left_after(first, spare) else return
    nothing_beats_best(options, apart_from(first, proofs[1..]), left, choice.without(at))
  } else {
    nothing_beats_best(options, proofs[1..], spare, choice)
  }
}

proof fn rest_is_choice(options: Options, proofs: [Proof], spare: Spare, choice: [Proof], at: Int) {
  require options.is_choice(choice, proofs, spare), 0 <= at < choice.size
  claim options.left_after(choice[at], spare) is some(left)
    and options.is_choice(choice.without(at), proofs, left)
  claim every other in choice.without(at) { are_apart(choice[at], other) }
  claim worth(choice) == choice[at].strength + worth(choice.without(at))
}

// This is the search's shortcut. A choice that leaves out the strongest proof can take it in, if
// need be in place of one by the same method, or else of one by the other kind of witness.
proof fn strongest_is_worth_taking(
  options: Options,
  strongest: Proof,
  rest: [Proof],
  spare: Spare,
) {
  require every other in rest { other.strength <= strongest.strength }
  claim if options.left_after(strongest, spare) is some(left) {
    worth(options.best_choice(rest, spare))
      <= strongest.strength + worth(options.best_choice(rest, left))
  }

  left = options.left_after(strongest, spare) else return
  if strongest.method is :backup_code or options.passed.has(strongest) { return }

  choice = options.best_choice(rest, spare)
  other_kind = if strongest.method is :desk { Method.colleague } else { Method.desk }
  if choice.find_where(proof => options.people_for(proof, strongest.method) > 0) is some(at) {
    rest_is_choice(options, rest, spare, choice, at)
    nothing_beats_best(options, rest, left, choice.without(at))
  } else if choice.find_where(proof => options.people_for(proof, other_kind) > 0) is some(at) {
    nothing_beats_best(options, rest, left, choice.without(at))
  } else {
    nothing_beats_best(options, rest, left, choice)
  }
}

spec fn Options.can_reach(self, proof: Proof, others: [Proof], needed: Int, spare: Spare) -> Bool {
  @left_after(proof, spare) is some(left)
    and proof.strength + worth(@best_choice(others, left)) >= needed
}

spec fn Options.lists_same_as(self, usable: [Proof]) -> Bool {
  every proof: Proof {
    usable.has(proof) == (@passed.has(proof) or @available.has(proof))
  }
}

proof fn search_finds_ways(options: Options, proof: Proof, usable: [Proof], needed: Int) {
  require usable.has(proof), usable.size <= 1 << 48
  require options.lists_same_as(usable)

  spec others = apart_from(proof, usable)
  claim options.can_reach(proof, others, needed, options.spare) == options.leads_to(proof, needed)

  left = options.left_after(proof, options.spare) else options.spare
  if options.can_reach(proof, others, needed, options.spare) {
    // The best choice, with `proof` in front, is itself a way.
    way = [proof] + options.best_choice(others, left)
    prove options.is_way(way, needed) and way.has(proof)
  } else {
    // Any way would, without `proof`, be a choice that beats the best.
    prove every way: List<Proof> { not (options.is_way(way, needed) and way.has(proof)) } by {
      if options.is_way(way, needed) and way.find(proof) is some(at) {
        rest_is_choice(options, usable, options.spare, way, at)
        nothing_beats_best(options, others, left, way.without(at))
      }
    }
  }
}
