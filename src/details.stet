// Personal details. A correction replaces only the values that its author saw, so if two shelters
// correct a detail at once, both values are shown until someone who sees both corrects it again.
import text_search
import ./changes { Field, Id }
import ./replica { Replica }

// The corrections to this detail that no other has replaced, in order of their ids.
pub fn current_corrections(replica: Replica, record: Id, field: Field) -> List<Id> {
  var found = List<Id>(), replaced = Set<Id>()
  for id in replica.changes_about(record) {
    if replica.changes[id] is :correct(correction) and correction.field == field {
      found.push(id)
      replaced.extend(correction.replaces)
    }
  }

  found.filter(id => not replaced.has(id)).sorted()
}

// What a detail says now. It's "" if it says nothing, and has several values if shelters disagree.
pub fn values(replica: Replica, record: Id, field: Field) -> List<Text> {
  corrections = current_corrections(replica, record, field)
  if corrections.is_empty() { return [value_given(replica, record, field) else ""] }
  Set.of(corrections.filter_map(id => value_given(replica, id, field))).keys()
}

// The value that one change gives to a field, if that change has arrived and gives one.
fn value_given(replica: Replica, id: Id, field: Field) -> Text? {
  match try replica.changes.get(id) {
    :register(details) => (try details.first_where(detail => detail.0 == field)).1
    :correct(correction) => if correction.field == field { correction.value } else { none }
    :same_person(_, _, _) | :retract(_) => none
  }
}

// The registrations with a name that contains every word of the query, ignoring case and accents.
// Earlier names count, since a relative may know only the spelling that was corrected.
pub fn search(replica: Replica, query: Str) -> List<Id> {
  var found = Set<Id>()
  for id, action in replica.changes {
    name = value_given(replica, id, :name) else continue
    if query.words().all(word => text_search.contains(name, word)) {
      found.add(if action is :correct(correction) { correction.record } else { id })
    }
  }

  found.keys().sorted()
}
