// Finds the pairs that duplicates.is_likely accepts, without comparing everyone with everyone. A
// person here is a group, and goes by its position in a list of them all.
import ./changes { Id }
import ./column { Column }
import ./duplicates { Scope, Suggestion, is_all_three, is_likely }
import ./groups
import ./likeness { Detail }
import ./replica { Replica }

part proofs/census

// Each person's registrations that have arrived, and a column for each detail.
pub type Census { people: List<List<Id>>, columns: List<Column> }
  claim @columns.size == Detail.all.size
  claim every column in @columns { column.values_of.size == @people.size }

pub fn Census.of(replica: Replica) -> Census {
  people = groups.all_groups(replica)
    .map(group => group.members.filter(member => replica.has_registration(member)))
    .sorted()
  columns = Detail.all.map(detail => Column.of(replica, people, detail))
  Census { people, columns }
}

// The pairs whose details make them likely duplicates, whatever staff have denied.
pub fn Census.lookalikes(self, scope: Scope) -> List<Suggestion> {
  claim if scope == :surest {
    every pair in result { is_all_three(pair.agreeing) }
  }

  claim every pair: Suggestion {
    if is_all_three(pair.agreeing) { result.has(pair) == @fully_agree(pair.first, pair.second) }
  }

  var pairs = List<Pair>()
  for one in 0..@people.size {
    invariant every pair in pairs { @is_sound(pair, scope) }
    invariant every done in 0..one {
      every another in 0..@people.size {
        if @are_alike(done, another) { has_surest(pairs, done, another) }
      }
    }

    pairs.append(@pairs_of(one, scope))
  }

  pairs.sort_by(pair => (-pair.2.size, pair.0, pair.1))
  pairs.map(((one, another, agreeing)) => {
    Suggestion { first: @people[one][0], second: @people[another][0], agreeing }
  })
}

// Two people, in order, and the details that agree.
type Pair = (Size, Size, List<Detail>)

// The likely pairs that are judged from this person's side.
fn Census.pairs_of(self, one: Size, scope: Scope) -> List<Pair> {
  claim every pair in result { @is_sound(pair, scope) }
  claim every another in 0..@people.size {
    if @are_alike(one, another) { has_surest(result, one, another) }
  }

  wanted = @columns.map(column => column.values_agreeing_with(one))
  others = candidates(@columns, wanted, @is_undated(one), scope)
  prove every another in 0..@people.size {
    if @are_alike(one, another) { others.has(another) }
  }

  var pairs = List<Pair>()
  for another in others {
    invariant every pair in pairs { @is_sound(pair, scope) }
    invariant every done in 0..@people.size {
      if @are_alike(one, done) and not _rest.has(done) { has_surest(pairs, one, done) }
    }

    // Each pair is judged once. If just one of them has no birth date, it's from that one's side.
    if (@is_undated(one), another) <= (@is_undated(another), one) { continue }
    agreeing =
      Detail.all.filter(detail => @columns[Int(detail)].has_any(another, wanted[Int(detail)]))
    prove (agreeing.size == 3) == is_all_three(agreeing)
    prove is_all_three(agreeing) == @are_alike(one, another)
    if is_likely(agreeing, @is_undated(one) or @is_undated(another), scope) {
      pairs.push((min(one, another), max(one, another), agreeing))
    }
  }

  pairs
}

fn Census.is_undated(self, person: Size) -> Bool {
  @columns[Int(Detail.born)].values_of[person].is_empty()
}

// Who to compare a person with, given the values of each detail that would agree with theirs.
fn candidates(columns: [Column], wanted: [Set<Size>], is_undated: Bool, scope: Scope) -> Set<Size> {
  require columns.size == Detail.all.size, wanted.size == columns.size

  // In either scope, it leaves out nobody who agrees in every detail.
  claim every person: Size {
    if every at, column in columns { column.holds_any(person, wanted[at]) } { result.has(person) }
  }

  rarest_first = List
    .filled_by(columns.size, at => Size(at))
    .sorted_by(at => columns[at].holder_count(wanted[at]))
  searched: List<Size> = match scope {
    // Every detail has to agree, so it's enough to search one.
    :surest => copy rarest_first.first_items(1)
    // Without a birth date, only a name will do. With one, two details have to agree, so we can
    // skip whichever the most people share, such as a common name or a shelter's own phone.
    :every_pair if is_undated => [Size(Int(Detail.name))]
    :every_pair => copy rarest_first.first_items(columns.size - 1)
  }

  var found = Set<Size>()
  for at in searched { columns[at].add_holders(wanted[at], edit found) }

  found
}
