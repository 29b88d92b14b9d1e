// A verdict is what staff have said about a pair of registrations. A claim says that they're the
// same person, and a denial that they're different people. Either stands until it's retracted.
import ./changes { Action, Id }

pub type Kind = same | different

pub data Verdict { id: Id, kind: Kind, first: Id, second: Id, reason: Text }

// It has arrived, just as it was made.
pub spec fn Verdict.is_in(self, changes: Map<Id, Action>) -> Bool {
  match (@kind, changes.get(@id)) {
    (:same, some(:same_person(first, second, reason)))
      | (:different, some(:different_people(first, second, reason))) =>
        first == @first and second == @second and reason == @reason
    else => false
  }
}

// Returns none if the action is neither a claim nor a denial.
pub fn kind_of(action: Action) -> Kind? {
  match action {
    :same_person(_, _, _) => :same
    :different_people(_, _, _) => :different
    :register(_) | :retract(_) | :correct(_) => none
  }
}

pub fn Verdict.of(id: Id, action: Action) -> Verdict? {
  (:same_person(first, second, reason) | :different_people(first, second, reason)) =
    action else return none
  Verdict { id, kind: try kind_of(action), first, second, reason }
}
