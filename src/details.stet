// Personal details. A correction replaces the values that its author saw, and all that came before
// those. So if two shelters correct a detail at once, both values are shown until someone who sees
// both corrects it again.
import ./changes { Action, Field, Id }
import ./matching { Query }
import ./replica { Replica }

spec fn corrects(changes: Map<Id, Action>, id: Id, record: Id, field: Field) -> Bool {
  changes.get(id) is some(:correct(made)) and made.record == record and made.field == field
}

// A shelter holds all its own changes, so each of its corrections comes after its earlier ones.
// That lets one id stand for them all.
spec fn stands_for(latest: Id, id: Id) -> Bool {
  latest.shelter == id.shelter and id.serial <= latest.serial
}

pub spec fn includes(latest: [Id], id: Id) -> Bool {
  any each in latest { stands_for(each, id) }
}

spec fn replaces(changes: Map<Id, Action>, later: Id, earlier: Id) -> Bool {
  changes.get(later) is some(:correct(made)) and includes(made.replaces, earlier)
}

// It's a correction to this detail, and no other one was made to replace it.
pub spec fn is_current(changes: Map<Id, Action>, id: Id, record: Id, field: Field) -> Bool {
  corrects(changes, id, record, field) and not any later: Id {
    corrects(changes, later, record, field) and replaces(changes, later, id)
  }
}

// It's a correction to this detail that has arrived, or it came before one that has.
pub spec fn is_heard_of(changes: Map<Id, Action>, id: Id, record: Id, field: Field) -> Bool {
  any held: Id {
    corrects(changes, held, record, field) and (stands_for(held, id) or replaces(changes, held, id))
  }
}

// What a new correction to this detail replaces: each shelter's latest that's been heard of here.
pub fn latest_corrections(replica: Replica, record: Id, field: Field) -> List<Id> {
  claim every id: Id {
    includes(result, id) == is_heard_of(replica.changes, id, record, field)
  }

  (held, replaced) = history(replica, record, field)
  merged(replaced, held).sorted()
}

// The corrections to this detail that no other has replaced, in order of their ids.
fn current_corrections(replica: Replica, record: Id, field: Field) -> List<Id> {
  claim every id: Id {
    result.has(id) == is_current(replica.changes, id, record, field)
  }

  (held, replaced) = history(replica, record, field)
  held.filter(id => not is_included(replaced, id)).sorted()
}

// The corrections to this detail that have arrived, and each shelter's latest that they replace.
fn history(replica: Replica, record: Id, field: Field) -> (List<Id>, List<Id>) {
  claim every id: Id {
    result.0.has(id) == corrects(replica.changes, id, record, field)
  }

  claim every id: Id {
    includes(result.1, id) == any later in result.0 { replaces(replica.changes, later, id) }
  }

  var held = List<Id>(), replaced = List<Id>()
  about = replica.changes_about(record)
  for at, id in about {
    invariant every each: Id {
      held.has(each) == (about[..at].has(each) and corrects(replica.changes, each, record, field))
    }

    if replica.changes[id] is :correct(correction) and correction.field == field {
      held.push(id)
      replaced = merged(replaced, correction.replaces)
    }
  }

  (held, replaced)
}

// Adds these ids, keeping only the latest of each shelter.
fn merged(take latest: List<Id>, added: [Id]) -> List<Id> {
  claim every id: Id {
    includes(result, id) == (includes(old latest, id) or includes(added, id))
  }

  for id in added {
    if is_included(latest, id) { continue }
    latest.retain(each => each.shelter != id.shelter)
    latest.push(id)
  }

  latest
}

fn is_included(latest: [Id], id: Id) -> Bool {
  claim result == includes(latest, id)

  latest.any(each => each.shelter == id.shelter and each.serial >= id.serial)
}

// What a detail says now. It's "" if it says nothing, and has several values if shelters disagree.
pub fn values(replica: Replica, record: Id, field: Field) -> List<Text> {
  // No correction's value is hidden until another replaces it.
  claim every id, action in replica.changes {
    if action is :correct(made) and is_current(replica.changes, id, record, field) {
      result.has(made.value)
    }
  }

  // Once a detail has been corrected, it shows nothing else, and no value twice.
  claim if any id: Id { is_current(replica.changes, id, record, field) } {
    every value in result {
      any id, action in replica.changes {
        action is :correct(made)
          and made.value == value
          and is_current(replica.changes, id, record, field)
      }
    }
  }

  claim result.all_distinct(value => value)

  // Until then, it shows what was registered.
  claim if replica.changes.get(record) is some(:register(given))
      and not any id: Id { corrects(replica.changes, id, record, field) } {
    result == [given.first_where(detail => detail.0 == field)?.1 else ""]
  }

  corrections = current_corrections(replica, record, field)
  if corrections.is_empty() { return [value_given(replica, record, field) else ""] }
  given = corrections.filter_map(id => value_given(replica, id, field))
  prove every id in corrections {
    replica.changes.get(id) is some(:correct(made)) and given.has(made.value)
  }

  shown = Set.of(given).keys()
  prove every value in given { shown.has(value) }
  prove every value in shown { given.has(value) }
  shown
}

// The value that one change gives to a field, if that change has arrived and gives one.
fn value_given(replica: Replica, id: Id, field: Field) -> Text? {
  match try replica.changes.get(id) {
    :register(details) => (try details.first_where(detail => detail.0 == field)).1
    :correct(correction) => if correction.field == field { correction.value } else { none }
    :same_person(_, _, _) | :different_people(_, _, _) | :retract(_) => none
  }
}

// This change registers or corrects that record, with a value in the query's detail that matches.
spec fn gives_match(id: Id, action: Action, record: Id, query: Query) -> Bool {
  match action {
    :register(given) => id == record
      and given.first_where(detail => detail.0 == query.field) is some(detail)
      and query.matches(detail.1)
    :correct(made) =>
      made.record == record and made.field == query.field and query.matches(made.value)
    :same_person(_, _, _) | :different_people(_, _, _) | :retract(_) => false
  }
}

// The registrations that match in the query's detail. Earlier values count, since a relative may
// know only the spelling or the number that was corrected.
pub fn search(replica: Replica, query: Query) -> List<Id> {
  claim every record: Id {
    result.has(record)
      == any id, action in replica.changes { gives_match(id, action, record, query) }
  }

  var found = Set<Id>()
  for id, action in replica.changes {
    invariant every record: Id {
      found.has(record) == any done, made in replica.changes {
        not _rest.has(done) and gives_match(done, made, record, query)
      }
    }

    if value_given(replica, id, query.field) is some(value) and query.matches(value) {
      found.add(if action is :correct(correction) { correction.record } else { id })
    }
  }

  found.keys().sorted()
}
