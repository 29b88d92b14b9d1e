// The rules that each shelter's node follows to accept changes from its staff. It reaches the world
// only through Storage, so it runs the same on a simulated disk as it would on a real one.
import ./changes { Action, Change, Correction, Field, Id, ShelterName }
import ./details
import ./journal
import ./replica { Replica }
import ./summary { Summary }

// What staff can ask for.
pub type Request =
  | register(details: List<(Field, Text)>)
  | same_person(first: Id, second: Id, reason: Text)
  | retract(claim_id: Id)
  | correct(record: Id, field: Field, value: Text)

pub type Refusal =
  | no_details
  | unknown_registration(Id)
  | same_registration
  | already_claimed(Id)
  | unknown_claim(Id)
  | already_retracted(Id)

// All of this is lost in a crash. After a PowerCut, drop it and start another.
pub type Node { pub readonly name: ShelterName, pub readonly replica: Replica, summary: Summary }

// Starts from whatever the disk holds. The next serial comes from there too, so none is used twice.
pub fn Node.start(name: ShelterName) -> Node {
  var node = Node { name, replica: Replica.new(), summary: Summary.new() }
  for change in journal.recover() { node.remember(change) }
  node
}

// Makes a change, with no need for the network, and returns its id.
pub fn Node.submit(edit self, request: Request) -> Id {
  // Staff are only told of a change once it's on the disk.
  claim if succeeds {
    any journal.save(saved) returned _ { saved.any(change => change.id == result) }
  }

  action = @action_for(request)
  id = Id { shelter: @name, serial: @summary.last_serial(@name) + 1 }
  @keep([Change { id, action }])
  id
}

fn Node.keep(edit self, changes: [Change]) {
  // A node holds nothing that a crash could take back.
  claim before Node.remember(_, change) {
    any journal.save(saved) returned _ { saved.has(change) }
  }

  journal.save(changes)
  for change in changes { @remember(change) }
}

fn Node.remember(edit self, change: Change) {
  @replica.add(change)
  @summary.add(change.id)
}

// Judges a request by what this shelter knows now.
fn Node.action_for(self, request: Request) -> Action {
  match request {
    :register(given) => {
      if given.all(detail => detail.1.is_blank()) { fail Refusal.no_details }
      :register(given)
    }
    :same_person(first, second, reason) => {
      @check_registered(first)
      @check_registered(second)
      if first == second { fail Refusal.same_registration }
      if @own_claim(first, second) is some(id) { fail Refusal.already_claimed(id) }
      :same_person(first, second, reason)
    }
    :retract(claim_id) => {
      if @replica.changes.get(claim_id) is not some(:same_person(_, _, _)) {
        fail Refusal.unknown_claim(claim_id)
      }

      if @replica.is_retracted(claim_id) { fail Refusal.already_retracted(claim_id) }
      :retract(claim_id)
    }
    :correct(record, field, value) => {
      @check_registered(record)
      replaces = details.current_corrections(@replica, record, field)
      :correct(Correction { record, field, value, replaces })
    }
  }
}

fn Node.check_registered(self, record: Id) {
  if not @replica.has_registration(record) { fail Refusal.unknown_registration(record) }
}

// This shelter's standing claim about a pair. A second would outlast a retraction of the first, to
// the surprise of staff who had only asked again after a crash.
fn Node.own_claim(self, first: Id, second: Id) -> Id? {
  @replica.changes_about(first).first_where(id => {
    id.shelter == @name
      and @replica.changes[id].subjects().has(second)
      and not @replica.is_retracted(id)
  })
}
