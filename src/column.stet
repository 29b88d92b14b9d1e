// An index of one detail, which says whose values agree with a person's without trying everyone.
// People go by their positions in the list that it was made from.
import ./changes { Id }
import ./details
import ./likeness { Detail }
import ./replica { Replica }

// Each distinct value goes by a number, so that it's only compared once.
pub type Column {
  pub readonly values_of: List<List<Size>>,  // For each person.
  holders: List<List<Size>>,                 // For each value, the people who have it.
  agreements: List<List<Size>>,              // For each value, those that agree with it.
}
  claim every person, values in @values_of {
    every value in values { value < @holders.size and @holders[value].has(person) }
  }

// One of the person's values agrees with this one.
pub spec fn Column.agrees_with(self, person: Int, value: Size) -> Bool {
  @values_of.get(person) is some(own)
    and any each in own { each < @agreements.size and @agreements[each].has(value) }
}

// Some value of one person's agrees with some value of the other's.
pub spec fn Column.agrees(self, one: Int, another: Int) -> Bool {
  @values_of.get(another) is some(theirs) and any value in theirs { @agrees_with(one, value) }
}

pub spec fn Column.holds_any(self, person: Int, values: Set<Size>) -> Bool {
  @values_of.get(person) is some(own) and any value in own { values.has(value) }
}

pub fn Column.of(replica: Replica, people: [List<Id>], detail: Detail) -> Column {
  claim result.values_of.size == people.size

  var numbers = Map<Text, Size>(), values_of = List<List<Size>>(), holders = List<List<Size>>()
  for person, records in people {
    invariant values_of.size == person
    invariant every done, own in values_of {
      every value in own { value < holders.size and holders[value].has(done) }
    }

    shown = records.flat_map(record => details.values(replica, record, detail.field))
    var values = List<Size>()
    for form in Set.of(shown.filter_map(value => likeness.compared_form(detail, value))) {
      invariant every value in values { value < holders.size and holders[value].has(person) }

      number = copy numbers.get_or_insert(form, holders.size)
      if number == holders.size { holders.push([]) }
      holders[number].push(person)
      values.push(number)
    }

    values_of.push(values)
  }

  Column { values_of, holders, agreements: likeness.agreements(detail, numbers.keys()) }
}

pub fn Column.values_agreeing_with(self, person: Size) -> Set<Size> {
  claim every value: Size { result.has(value) == @agrees_with(person, value) }

  var found = Set<Size>()
  for value in @values_of[person] { found.extend(@agreements[value]) }
  found
}

pub fn Column.add_holders(self, values: Set<Size>, edit people: Set<Size>) {
  claim every person: Size {
    if (old people).has(person) or @holds_any(person, values) { people.has(person) }
  }

  for value in values {
    invariant every person in old people { people.has(person) }
    invariant every seen in values {
      if not _rest.has(seen) and seen < @holders.size {
        every person in @holders[seen] { people.has(person) }
      }
    }

    people.extend(@holders[value])
  }
}

pub fn Column.has_any(self, person: Size, values: Set<Size>) -> Bool {
  @values_of[person].any(value => values.has(value))
}

pub fn Column.holder_count(self, values: Set<Size>) -> Int {
  values.keys().sum(value => @holders[value].size)
}
