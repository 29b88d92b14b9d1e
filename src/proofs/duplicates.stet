part of duplicates

// One of the person's values agrees with this one.
spec fn Column.agrees_with(self, person: Int, value: Size) -> Bool {
  @values_of.get(person) is some(own)
    and any each in own { each < @agreements.size and @agreements[each].has(value) }
}

// Some value of one person's agrees with some value of the other's.
spec fn Column.agrees(self, one: Int, another: Int) -> Bool {
  @values_of.get(another) is some(theirs) and any value in theirs { @agrees_with(one, value) }
}

spec fn Column.holds_any(self, person: Int, values: Set<Size>) -> Bool {
  @values_of.get(person) is some(own) and any value in own { values.has(value) }
}

// These two people are in order, and agree in every detail.
spec fn Census.are_alike(self, one: Int, another: Int) -> Bool {
  0 <= one < another < @people.size and every column in @columns { column.agrees(one, another) }
}

// The same, of the people who go by these registrations.
spec fn Census.fully_agree(self, first: Id, second: Id) -> Bool {
  any one in 0..@people.size {
    any another in 0..@people.size {
      @are_alike(one, another)
        and @people[one].first() == first
        and @people[another].first() == second
    }
  }
}

// It lists all three details only if they do agree, and lists fewer only in the wider scope.
spec fn Census.is_sound(self, pair: Pair, scope: Scope) -> Bool {
  if is_all_three(pair.2) { @are_alike(pair.0, pair.1) } else { scope != :surest }
}

spec fn has_surest(pairs: [Pair], one: Int, another: Int) -> Bool {
  any pair in pairs { pair.0 == one and pair.1 == another and is_all_three(pair.2) }
}
