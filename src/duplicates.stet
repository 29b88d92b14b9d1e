// Finds the pairs of groups that are likely to be one person. A person here is a group, and goes by
// its position in a list of them all.
import ./changes { Id }
import ./denials
import ./details
import ./groups
import ./likeness { Detail }
import ./replica { Replica }

part proofs/duplicates

// It has each group's first registration that has arrived, and the details that agree.
pub data Suggestion { first: Id, second: Id, agreeing: List<Detail> }

// Which of the likely pairs to look for. The surest agree in name, birth date and phone. There may
// be millions of others, so it would be too slow to find them all and then pick those out.
pub type Scope = every_pair | surest

// The pairs with the most details that agree come first, and then they're in order of their ids.
pub fn likely(replica: Replica, scope: Scope = :every_pair) -> List<Suggestion> {
  claim every pair in result {
    not denials.are_kept_apart(replica.changes, pair.first, pair.second)
  }

  // The pairs with all three details are the same in either scope, and the surest has no others.
  claim if scope == :surest {
    every pair in result { is_all_three(pair.agreeing) }
  }

  claim if Census.of(replica) returns census {
    every pair: Suggestion {
      if is_all_three(pair.agreeing) {
        result.has(pair)
          == (census.fully_agree(pair.first, pair.second)
            and not denials.are_kept_apart(replica.changes, pair.first, pair.second))
      }
    }
  }

  var found = Census.of(replica).lookalikes(scope)
  found.retain(pair => denials.keeping_apart(replica, pair.first, pair.second) is none)
  found
}

spec fn is_all_three(agreeing: [Detail]) -> Bool { agreeing == [:name, :born, :phone] }

// The search for the surest pairs finds exactly those that a review lists with all three details.
pub proof fn surest_are_as_reviewed(replica: Replica, pair: Suggestion) {
  claim if likely(replica, :surest) returns surest and likely(replica) returns reviewed {
    surest.has(pair) == (reviewed.has(pair) and is_all_three(pair.agreeing))
  }
}

fn is_likely(agreeing: [Detail], is_either_undated: Bool, scope: Scope) -> Bool {
  match scope {
    :every_pair => agreeing.size >= 2 or (agreeing.has(:name) and is_either_undated)
    :surest => agreeing.size == Detail.all.size
  }
}

// Each person's registrations that have arrived, and a column for each detail.
type Census { people: List<List<Id>>, columns: List<Column> }
  claim @columns.size == Detail.all.size
  claim every column in @columns { column.values_of.size == @people.size }

fn Census.of(replica: Replica) -> Census {
  people = groups.all_groups(replica)
    .map(group => group.members.filter(member => replica.has_registration(member)))
    .sorted()
  columns = Detail.all.map(detail => Column.of(replica, people, detail))
  Census { people, columns }
}

// The pairs whose details make them likely duplicates, whatever staff have denied.
fn Census.lookalikes(self, scope: Scope) -> List<Suggestion> {
  claim if scope == :surest {
    every pair in result { is_all_three(pair.agreeing) }
  }

  claim every pair: Suggestion {
    if is_all_three(pair.agreeing) { result.has(pair) == @fully_agree(pair.first, pair.second) }
  }

  var pairs = List<Pair>()
  for one in 0..@people.size {
    invariant every pair in pairs { @is_sound(pair, scope) }
    invariant every done in 0..one {
      every another in 0..@people.size {
        if @are_alike(done, another) { has_surest(pairs, done, another) }
      }
    }

    pairs.append(@pairs_of(one, scope))
  }

  pairs.sort_by(pair => (-pair.2.size, pair.0, pair.1))
  pairs.map(((one, another, agreeing)) => {
    Suggestion { first: @people[one][0], second: @people[another][0], agreeing }
  })
}

// Two people, in order, and the details that agree.
type Pair = (Size, Size, List<Detail>)

// The likely pairs that are judged from this person's side.
fn Census.pairs_of(self, one: Size, scope: Scope) -> List<Pair> {
  claim every pair in result { @is_sound(pair, scope) }
  claim every another in 0..@people.size {
    if @are_alike(one, another) { has_surest(result, one, another) }
  }

  wanted = @columns.map(column => column.values_agreeing_with(one))
  others = candidates(@columns, wanted, @is_undated(one), scope)
  prove every another in 0..@people.size {
    if @are_alike(one, another) { others.has(another) }
  }

  var pairs = List<Pair>()
  for another in others {
    invariant every pair in pairs { @is_sound(pair, scope) }
    invariant every done in 0..@people.size {
      if @are_alike(one, done) and not _rest.has(done) { has_surest(pairs, one, done) }
    }

    // Each pair is judged once. If just one of them has no birth date, it's from that one's side.
    if (@is_undated(one), another) <= (@is_undated(another), one) { continue }
    agreeing =
      Detail.all.filter(detail => @columns[Int(detail)].has_any(another, wanted[Int(detail)]))
    prove (agreeing.size == 3) == is_all_three(agreeing)
    prove is_all_three(agreeing) == @are_alike(one, another)
    if is_likely(agreeing, @is_undated(one) or @is_undated(another), scope) {
      pairs.push((min(one, another), max(one, another), agreeing))
    }
  }

  pairs
}

fn Census.is_undated(self, person: Size) -> Bool {
  @columns[Int(Detail.born)].values_of[person].is_empty()
}

// Who to compare a person with, given the values of each detail that would agree with theirs.
fn candidates(columns: [Column], wanted: [Set<Size>], is_undated: Bool, scope: Scope) -> Set<Size> {
  require columns.size == Detail.all.size, wanted.size == columns.size

  // In either scope, it leaves out nobody who agrees in every detail.
  claim every person: Size {
    if every at, column in columns { column.holds_any(person, wanted[at]) } { result.has(person) }
  }

  rarest_first = List
    .filled_by(columns.size, at => Size(at))
    .sorted_by(at => columns[at].holder_count(wanted[at]))
  searched: List<Size> = match scope {
    // Every detail has to agree, so it's enough to search one.
    :surest => copy rarest_first.first_items(1)
    // Without a birth date, only a name will do. With one, two details have to agree, so we can
    // skip whichever the most people share, such as a common name or a shelter's own phone.
    :every_pair if is_undated => [Size(Int(Detail.name))]
    :every_pair => copy rarest_first.first_items(columns.size - 1)
  }

  var found = Set<Size>()
  for at in searched { columns[at].add_holders(wanted[at], edit found) }

  found
}

// One detail of everyone. Each distinct value goes by a number, so that it's only compared once.
type Column {
  values_of: List<List<Size>>,   // For each person.
  holders: List<List<Size>>,     // For each value, the people who have it.
  agreements: List<List<Size>>,  // For each value, those that agree with it.
}
  claim every person, values in @values_of {
    every value in values { value < @holders.size and @holders[value].has(person) }
  }

fn Column.of(replica: Replica, people: [List<Id>], detail: Detail) -> Column {
  claim result.values_of.size == people.size

  var numbers = Map<Text, Size>(), values_of = List<List<Size>>(), holders = List<List<Size>>()
  for person, records in people {
    invariant values_of.size == person
    invariant every done, own in values_of {
      every value in own { value < holders.size and holders[value].has(done) }
    }

    shown = records.flat_map(record => details.values(replica, record, detail.field))
    var values = List<Size>()
    for form in Set.of(shown.filter_map(value => likeness.plain_form(detail, value))) {
      invariant every value in values { value < holders.size and holders[value].has(person) }

      number = copy numbers.get_or_insert(form, holders.size)
      if number == holders.size { holders.push([]) }
      holders[number].push(person)
      values.push(number)
    }

    values_of.push(values)
  }

  Column { values_of, holders, agreements: likeness.agreements(detail, numbers.keys()) }
}

fn Column.values_agreeing_with(self, person: Size) -> Set<Size> {
  claim every value: Size { result.has(value) == @agrees_with(person, value) }

  var found = Set<Size>()
  for value in @values_of[person] { found.extend(@agreements[value]) }
  found
}

fn Column.add_holders(self, values: Set<Size>, edit people: Set<Size>) {
  claim every person: Size {
    if (old people).has(person) or @holds_any(person, values) { people.has(person) }
  }

  for value in values {
    invariant every person in old people { people.has(person) }
    invariant every seen in values {
      if not _rest.has(seen) and seen < @holders.size {
        every person in @holders[seen] { people.has(person) }
      }
    }

    people.extend(@holders[value])
  }
}

fn Column.has_any(self, person: Size, values: Set<Size>) -> Bool {
  @values_of[person].any(value => values.has(value))
}

fn Column.holder_count(self, values: Set<Size>) -> Int {
  values.keys().sum(value => @holders[value].size)
}
