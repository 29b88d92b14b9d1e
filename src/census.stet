// Finds the pairs that duplicates.is_likely accepts, without comparing everyone with everyone. A
// person here is a group, and goes by its position in a list of them all.
import ./changes { Id }
import ./column { Column }
import ./duplicates { Scope, Suggestion, is_all_three, is_likely }
import ./groups
import ./likeness { Detail }
import ./replica { Replica }

part proofs/census

type PerDetail<T> { name: T, born: T, phone: T }

fn PerDetail.new<T>(make: fn(Detail) -> T) -> PerDetail<T> {
  PerDetail { name: make(:name), born: make(:born), phone: make(:phone) }
}

fn PerDetail.of(self, detail: Detail) -> read T {
  match detail {
    :name => @name
    :born => @born
    :phone => @phone
  }
}

// Each person's registrations that have arrived, and a column for each detail.
pub type Census { people: List<List<Id>>, columns: PerDetail<Column> }
  claim every detail: Detail { @columns.of(detail).values_of.size == @people.size }

// A Suggestion whose people still go by their positions, which are quicker to sort than ids.
type Pair { first: Size, second: Size, agreeing: List<Detail> }

pub fn Census.of(replica: Replica) -> Census {
  people = groups.all_groups(replica)
    .map(group => group.members.filter(member => replica.has_registration(member)))
    .sorted()
  columns = PerDetail.new(detail => Column.of(replica, people, detail))
  Census { people, columns }
}

// The pairs whose details make them likely duplicates, whatever staff have denied.
pub fn Census.lookalikes(self, scope: Scope) -> List<Suggestion> {
  claim if scope == :surest {
    every pair in result { is_all_three(pair.agreeing) }
  }

  claim every pair: Suggestion {
    if is_all_three(pair.agreeing) { result.has(pair) == @fully_agree(pair.first, pair.second) }
  }

  var pairs = List<Pair>()
  for one in 0..@people.size {
    invariant every pair in pairs { @is_sound(pair, scope) }
    invariant every done in 0..one {
      every another in 0..@people.size {
        if @are_alike(done, another) { has_surest(pairs, done, another) }
      }
    }

    pairs.append(@pairs_of(one, scope))
  }

  pairs.sort_by(pair => (-pair.agreeing.size, pair.first, pair.second))
  pairs.map(pair => Suggestion {
    first: @people[pair.first][0],
    second: @people[pair.second][0],
    agreeing: pair.agreeing,
  })
}

// The likely pairs that are judged from this person's side.
fn Census.pairs_of(self, one: Size, scope: Scope) -> List<Pair> {
  claim every pair in result { @is_sound(pair, scope) }
  claim every another in 0..@people.size {
    if @are_alike(one, another) { has_surest(result, one, another) }
  }

  wanted = PerDetail.new(detail => @columns.of(detail).values_agreeing_with(one))
  is_undated = @is_undated(one)
  others = @candidates(wanted, is_undated, scope)
  prove every another in 0..@people.size {
    if @are_alike(one, another) { others.has(another) }
  }

  var pairs = List<Pair>()
  for another in others {
    invariant every pair in pairs { @is_sound(pair, scope) }
    invariant every done in 0..@people.size {
      if @are_alike(one, done) and not _rest.has(done) { has_surest(pairs, one, done) }
    }

    // Each pair is judged from just one side. If only one of the two has no birth date, it's that
    // one's, since a name alone is then enough, and the other's candidates may have no namesakes.
    is_other_undated = @is_undated(another)
    is_judged_here = if is_undated == is_other_undated { one < another } else { is_undated }
    if not is_judged_here { continue }

    agrees = PerDetail.new(detail => @columns.of(detail).has_any(another, wanted.of(detail)))
    agreeing = Detail.all.filter(detail => agrees.of(detail))
    prove (agreeing.size == 3) == is_all_three(agreeing)
    prove is_all_three(agreeing) == @are_alike(one, another)
    if is_likely(agreeing, is_undated or is_other_undated, scope) {
      pairs.push(Pair { first: min(one, another), second: max(one, another), agreeing })
    }
  }

  pairs
}

fn Census.is_undated(self, person: Size) -> Bool { @columns.born.values_of[person].is_empty() }

// Who to compare a person with, given the values of each detail that would agree with theirs.
fn Census.candidates(
  self,
  wanted: PerDetail<Set<Size>>,
  is_undated: Bool,
  scope: Scope,
) -> Set<Size> {
  // In either scope, it leaves out nobody who agrees in every detail.
  claim every person: Size {
    if every detail: Detail { @columns.of(detail).holds_any(person, wanted.of(detail)) } {
      result.has(person)
    }
  }

  rarest_first = Detail.all.sorted_by(detail => @columns.of(detail).holder_count(wanted.of(detail)))
  searched: List<Detail> = match scope {
    // Every detail has to agree, so it's enough to search one.
    :surest => copy rarest_first.first_items(1)
    // Without a birth date, only a name will do. With one, two details have to agree, so we can
    // skip whichever the most people share, such as a common name or a shelter's own phone.
    :every_pair if is_undated => [:name]
    :every_pair => copy rarest_first.first_items(Detail.all.size - 1)
  }

  var found = Set<Size>()
  for detail in searched {
    @columns.of(detail).add_holders(wanted.of(detail), edit found)
  }

  found
}
