part of census

// These two people are in order, and agree in every detail. It names each column itself, so that a
// slip in PerDetail.of would fail the proofs.
spec fn Census.are_alike(self, one: Int, another: Int) -> Bool {
  0 <= one < another < @people.size
    and @columns.name.agrees(one, another)
    and @columns.born.agrees(one, another)
    and @columns.phone.agrees(one, another)
}

// The same, of the people who go by these registrations.
pub spec fn Census.fully_agree(self, first: Id, second: Id) -> Bool {
  any one in 0..@people.size {
    any another in 0..@people.size {
      @are_alike(one, another)
        and @people[one].first() == first
        and @people[another].first() == second
    }
  }
}

// It lists all three details only if they do agree, and lists fewer only in the wider scope.
spec fn Census.is_sound(self, pair: Pair, scope: Scope) -> Bool {
  if is_all_three(pair.agreeing) { @are_alike(pair.first, pair.second) } else { scope != :surest }
}

spec fn has_surest(pairs: [Pair], one: Int, another: Int) -> Bool {
  any pair in pairs {
    pair.first == one and pair.second == another and is_all_three(pair.agreeing)
  }
}
