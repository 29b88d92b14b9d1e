// Reads what staff typed after `find`, and chooses the groups that it's about.
import ./changes { Field, Id }
import ./details
import ./groups { Group }
import ./matching { Query }
import ./replica { Replica }

pub type Outcome =
  | found(List<Group>)
  | nobody
  // Nobody was found, and it looks like a search of several details, or of no known one.
  | mistyped

// A registration's id finds its group. Anything else is a search of one detail.
pub fn find(replica: Replica, typed: Str) -> Outcome {
  if Id.parse(typed) is some(id) and replica.knows_of_registration(id) {
    return :found([groups.group_of(replica, id)])
  }

  (field, wanted) = read_query(typed)
  records = details.search(replica, Query.new(field, wanted))
  if not records.is_empty() { return :found(groups.groups_of(replica, records)) }

  // A value may have an = in it, so that's only taken for a mistake once nobody has been found.
  if wanted.has('=') { :mistyped } else { :nobody }
}

// The detail to search, and what to look for. It's a name, unless it begins with a detail, as in
// phone=555.
fn read_query(typed: Str) -> (Field, Str) {
  if typed.cut('=') is (name, some(rest)) and Field.from_name(name) is some(field) {
    return (field, rest)
  }

  (:name, typed)
}
