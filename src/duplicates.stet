// Finds the pairs of groups that are likely to be one person. A person here is a group, and goes by
// its position in a list of them all.
import ./changes { Id }
import ./denials
import ./details
import ./groups
import ./likeness { Detail }
import ./replica { Replica }

// It has each group's first registration that has arrived, and the details that agree.
pub data Suggestion { first: Id, second: Id, agreeing: List<Detail> }

// Which of the likely pairs to look for. The surest agree in name, birth date and phone. There may
// be millions of others, so it would be too slow to find them all and then pick those out.
pub type Scope = every_pair | surest

// The pairs with the most details that agree come first, and then they're in order of their ids.
pub fn likely(replica: Replica, scope: Scope = :every_pair) -> List<Suggestion> {
  claim every pair in result {
    not denials.are_kept_apart(replica.changes, pair.first, pair.second)
  }

  var found = lookalikes(replica, scope)
  found.retain(pair => denials.keeping_apart(replica, pair.first, pair.second) is none)
  found
}

fn is_likely(agreeing: [Detail], is_either_undated: Bool, scope: Scope) -> Bool {
  match scope {
    :every_pair => agreeing.size >= 2 or (agreeing.has(:name) and is_either_undated)
    :surest => agreeing.size == Detail.all.size
  }
}

// The pairs whose details make them likely duplicates, whatever staff have denied.
fn lookalikes(replica: Replica, scope: Scope) -> List<Suggestion> {
  people = groups.all_groups(replica)
    .map(group => group.members.filter(member => replica.has_registration(member)))
    .sorted()
  columns = Detail.all.map(detail => Column.of(replica, people, detail))
  is_undated = columns[Int(Detail.born)].values_of.map(dates => dates.is_empty())

  var pairs = List<(Size, Size, List<Detail>)>()
  for one in 0..people.size {
    wanted = columns.map(column => column.values_agreeing_with(one))
    for another in candidates(columns, wanted, is_undated[one], scope) {
      // Each pair is judged once. If just one of them has no birth date, it's from that one's side.
      if (is_undated[one], another) <= (is_undated[another], one) { continue }
      agreeing =
        Detail.all.filter(detail => columns[Int(detail)].has_any(another, wanted[Int(detail)]))
      if is_likely(agreeing, is_undated[one] or is_undated[another], scope) {
        pairs.push((min(one, another), max(one, another), agreeing))
      }
    }
  }

  pairs.sort_by(pair => (-pair.2.size, pair.0, pair.1))
  pairs.map(((one, another, agreeing)) => {
    Suggestion { first: people[one][0], second: people[another][0], agreeing }
  })
}

// Who to compare a person with, given the values of each detail that would agree with theirs.
fn candidates(columns: [Column], wanted: [Set<Size>], is_undated: Bool, scope: Scope) -> Set<Size> {
  rarest_first = List
    .filled_by(columns.size, at => Size(at))
    .sorted_by(at => columns[at].holder_count(wanted[at]))
  searched: List<Size> = match scope {
    // Every detail has to agree, so it's enough to search one.
    :surest => copy rarest_first.first_items(1)
    // Without a birth date, only a name will do. With one, two details have to agree, so we can
    // skip whichever the most people share, such as a common name or a shelter's own phone.
    :every_pair if is_undated => [Size(Int(Detail.name))]
    :every_pair => copy rarest_first.first_items(columns.size - 1)
  }

  var found = Set<Size>()
  for at in searched {
    for value in wanted[at] { found.extend(columns[at].holders[value]) }
  }

  found
}

// One detail of everyone. Each distinct value goes by a number, so that it's only compared once.
type Column {
  values_of: List<List<Size>>,   // For each person.
  holders: List<List<Size>>,     // For each value, the people who have it.
  agreements: List<List<Size>>,  // For each value, those that agree with it.
}

fn Column.of(replica: Replica, people: [List<Id>], detail: Detail) -> Column {
  var numbers = Map<Text, Size>(), values_of = List<List<Size>>(), holders = List<List<Size>>()
  for person, records in people {
    shown = records.flat_map(record => details.values(replica, record, detail.field))
    var values = List<Size>()
    for form in Set.of(shown.filter_map(value => likeness.plain_form(detail, value))) {
      number = copy numbers.get_or_insert(form, holders.size)
      if number == holders.size { holders.push([]) }
      holders[number].push(person)
      values.push(number)
    }

    values_of.push(values)
  }

  Column { values_of, holders, agreements: likeness.agreements(detail, numbers.keys()) }
}

fn Column.values_agreeing_with(self, person: Size) -> Set<Size> {
  var found = Set<Size>()
  for value in @values_of[person] { found.extend(@agreements[value]) }
  found
}

fn Column.has_any(self, person: Size, values: Set<Size>) -> Bool {
  @values_of[person].any(value => values.has(value))
}

fn Column.holder_count(self, values: Set<Size>) -> Int {
  values.keys().sum(value => @holders[value].size)
}
