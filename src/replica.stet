// The changes that one shelter holds. They only ever accumulate, in any order, and everything that
// a shelter shows is worked out from them alone. That's why shelters come to agree.
import ./changes { Action, Change, Id }

pub type Replica {
  pub readonly changes: Map<Id, Action> = Map(),
  // For each registration, claim or denial, the changes about it. It needn't have arrived itself.
  by_subject: Map<Id, List<Id>> = Map(),
  pub readonly denials: Set<Id> = Set(),  // Retracted or not.
}
  claim every subject: Id {
    every id: Id {
      is_indexed(@by_subject, subject, id)
        == (@changes.get(id) is some(action) and is_about(action, subject))
    }
  }

  claim every id: Id {
    @denials.has(id) == (@changes.get(id) is some(:different_people(_, _, _)))
  }

spec fn is_indexed(index: Map<Id, List<Id>>, subject: Id, id: Id) -> Bool {
  index.get(subject) is some(ids) and ids.has(id)
}

pub spec fn is_about(action: Action, subject: Id) -> Bool {
  match action {
    :register(_) => false
    :same_person(first, second, _) | :different_people(first, second, _) =>
      subject == first or subject == second
    :retract(verdict_id) => subject == verdict_id
    :correct(correction) => subject == correction.record
  }
}

pub spec fn was_retracted(changes: Map<Id, Action>, verdict_id: Id) -> Bool {
  any _, action in changes { action is :retract(target) and target == verdict_id }
}

pub fn Replica.new() -> Replica {
  claim result.changes.is_empty()

  Replica {}
}

// Adds a change, unless it's a repeat.
pub fn Replica.add(edit self, change: Change) {
  claim @changes.get(change.id) == ((old @changes).get(change.id) else change.action)
  claim every other: Id {
    other == change.id or @changes.get(other) == (old @changes).get(other)
  }

  // A retracted verdict never comes back, whatever arrives.
  claim every id: Id {
    if was_retracted(old @changes, id) { was_retracted(@changes, id) }
  }

  // A verdict is only retracted by a change that names it, so others about the same pair survive.
  claim every id: Id {
    if was_retracted(@changes, id) {
      was_retracted(old @changes, id) or change.action == :retract(id)
    }
  }

  if @changes.has(change.id) { return }
  add_to_index(edit @by_subject, change)
  if change.action is :different_people(_, _, _) { @denials.add(change.id) }
  @changes[change.id] = change.action
}

fn add_to_index(edit index: Map<Id, List<Id>>, change: Change) {
  claim every subject: Id {
    every id: Id {
      is_indexed(index, subject, id)
        == (is_indexed(old index, subject, id)
          or (id == change.id and is_about(change.action, subject)))
    }
  }

  subjects = change.action.subjects()
  for at, added in subjects {
    invariant every subject: Id {
      every id: Id {
        is_indexed(index, subject, id)
          == (is_indexed(old index, subject, id)
            or (id == change.id and subjects[..at].has(subject)))
      }
    }

    index.get_or_insert(added, []).push(change.id)
  }
}

// The ids of the changes about this registration, claim or denial, in the order that they arrived.
pub fn Replica.changes_about(self, subject: Id) -> [Id] {
  claim every id: Id {
    result.has(id) == (@changes.get(id) is some(action) and is_about(action, subject))
  }

  if @by_subject.get(subject) is some(ids) { ids } else { [] }
}

pub fn Replica.is_retracted(self, verdict_id: Id) -> Bool {
  claim result == was_retracted(@changes, verdict_id)

  @changes_about(verdict_id).any(id => @changes[id] is :retract(target) and target == verdict_id)
}

pub fn Replica.has_registration(self, record: Id) -> Bool {
  @changes.get(record) is some(:register(_))
}

// The registration has arrived, or a claim, a denial or a correction about it has.
pub fn Replica.knows_of_registration(self, record: Id) -> Bool {
  @has_registration(record) or @changes_about(record).any(id => {
    @changes[id] is :same_person(_, _, _) | :different_people(_, _, _) | :correct(_)
  })
}
