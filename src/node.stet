// The rules that each shelter's node follows. It reaches the world only through Storage and Radio.
//
// A node announces each change of its own, once. Now and then it also sends a peer its summary, and
// the peer answers with changes that it lacks, whoever made them. No message is acknowledged, and
// nothing is remembered about peers, so a message can safely be lost, late or repeated.
import ./changes { Action, Change, Correction, Field, Id, ShelterName }
import ./denials
import ./details
import ./groups
import ./journal { PowerCut }
import ./replica { Replica, was_retracted }
import ./summary { Summary }
import ./verdicts { Kind, Verdict }

pub const ticks_between_summaries = 5
const changes_per_message = 500

pub type Message = summary(Summary) | changes(List<Change>)

pub spec fn carries(message: Message, change: Change) -> Bool {
  message is :changes(changes) and changes.has(change)
}

pub port Radio {
  send(to: Str, message: Message)
}

// What staff can ask for.
pub type Request =
  | register(details: List<(Field, Text)>)
  | same_person(first: Id, second: Id, reason: Text)
  | different_people(first: Id, second: Id, reason: Text)
  | retract(verdict_id: Id)
  | correct(record: Id, field: Field, value: Text)

pub type Refusal =
  | no_details
  | unknown_registration(Id)
  | same_registration
  | repeated_verdict(Id)
  | kept_apart(denial: Verdict)
  | unknown_verdict(Id)
  | already_retracted(Id)

// All of this is lost in a crash. After a PowerCut, drop it and start another.
pub type Node {
  pub readonly name: ShelterName,
  peers: List<ShelterName>,
  pub readonly replica: Replica,
  pub readonly summary: Summary,
  // For proofs: the changes that it has recovered or saved, and those of its latest try at saving.
  pub readonly saved: ProofOnly<List<Change>> = proof_only([]),
  pub readonly last_batch: ProofOnly<List<Change>> = proof_only([]),
}
  claim every id: Id { @replica.changes.get(id) == journal.action_in(@saved, id) }
  claim every id: Id { @summary.has(id) == @replica.changes.has(id) }

  // A node never drops or alters a change, so a retraction is final.
  claim every method {
    @name == old @name
      and every id, action in old @replica.changes { @replica.changes.get(id) == action }
  }

// This shelter has said that about the pair, in either order, and it hasn't been retracted.
spec fn is_own_verdict(
  changes: Map<Id, Action>,
  name: Str,
  id: Id,
  kind: Kind,
  one: Id,
  another: Id,
) -> Bool {
  id.shelter == name and not was_retracted(changes, id) and match (kind, changes.get(id)) {
    (:same, some(:same_person(first, second, _)))
      | (:different, some(:different_people(first, second, _))) =>
        (first == one and second == another) or (first == another and second == one)
    else => false
  }
}

spec fn is_new_verdict(
  changes: Map<Id, Action>,
  name: Str,
  kind: Kind,
  first: Id,
  second: Id,
) -> Bool {
  changes.get(first) is some(:register(_))
    and changes.get(second) is some(:register(_))
    and first != second
    and not any id: Id { is_own_verdict(changes, name, id, kind, first, second) }
}

// The requests that a shelter which holds these changes has to accept. NOTES.md lists the others.
spec fn is_valid(changes: Map<Id, Action>, name: Str, request: Request) -> Bool {
  match request {
    :register(given) => any detail in given { not detail.1.is_blank() }
    :same_person(first, second, _) => is_new_verdict(changes, name, :same, first, second)
      and not denials.are_kept_apart(changes, first, second)
    :different_people(first, second, _) => is_new_verdict(changes, name, :different, first, second)
    :retract(id) => changes.get(id) is some(:same_person(_, _, _) | :different_people(_, _, _))
      and not was_retracted(changes, id)
    :correct(record, _, _) => changes.get(record) is some(:register(_))
  }
}

// The action says what staff asked for. A correction replaces every one that its shelter has heard
// of, so no old value can come back beside it, and no other, so no value is lost unseen.
pub spec fn is_as_asked(changes: Map<Id, Action>, request: Request, action: Action) -> Bool {
  match request {
    :register(given) => action == :register(given)
    :same_person(first, second, reason) => action == :same_person(first, second, reason)
    :different_people(first, second, reason) => action == :different_people(first, second, reason)
    :retract(id) => action == :retract(id)
    :correct(record, field, value) => action is :correct(made)
      and made.record == record
      and made.field == field
      and made.value == value
      and every id: Id {
        details.includes(made.replaces, id) == details.is_heard_of(changes, id, record, field)
      }
  }
}

// Nothing that a shelter accepts from its staff joins two people whom a standing denial there had
// kept apart, through any chain. Node.submit meets these requirements.
pub proof fn staff_never_join_denied_people(
  earlier: Map<Id, Action>,
  later: Map<Id, Action>,
  made: Change,
  request: Request,
  denial: Id,
) {
  require is_valid(earlier, made.id.shelter, request), is_as_asked(earlier, request, made.action)
  require groups.adds(earlier, later, made.id, made.action)

  claim if earlier.get(denial) is some(:different_people(first, second, _))
      and not was_retracted(earlier, denial)
      and not groups.are_linked(earlier, first, second) {
    not groups.are_linked(later, first, second)
  }

  if earlier.get(denial) is some(:different_people(first, second, _)) {
    groups.links_no_others(earlier, later, made.id, made.action, first, second)
    groups.links_are_an_equivalence(earlier)
  }
}

// Starts from whatever the disk holds. The next serial comes from there too, so none is used twice.
pub fn Node.start(name: ShelterName, peers: [ShelterName]) -> Node {
  claim result.name == name
  claim any journal.recover() returned recovered { result.saved == recovered }

  var node = Node { name, peers, replica: Replica.new(), summary: Summary.new() }
  recovered = journal.recover()
  for at, change in recovered {
    invariant node.name == name, node.saved == recovered[..at]

    node.remember(change)
  }

  node
}

// Makes a change, with no need for the network, and returns its id.
pub fn Node.submit(edit self, request: Request) -> Id {
  // It refuses exactly the requests that aren't valid. Any other only fails if its save does.
  claim (fails Refusal(_)) == not is_valid(old @replica.changes, @name, request)
  claim if fails PowerCut(_) { journal.save failed _ }
  claim if fails { identical(@replica, old @replica) }

  // It only saves the change that was asked for, under an id of its own that it doesn't hold yet.
  claim journal.save.calls.size <= 1
  claim before journal.save(saved) {
    saved is [change]
      and is_valid(old @replica.changes, old @name, request)
      and is_as_asked(old @replica.changes, request, change.action)
      and change.id.shelter == old @name
      and not (old @replica.changes).has(change.id)
  }

  // It then holds that change too.
  claim if succeeds {
    result.shelter == @name
      and not (old @replica.changes).has(result)
      and @replica.changes.get(result) is some(action)
      and is_as_asked(old @replica.changes, request, action)
  }

  claim if succeeds {
    every id: Id {
      id == result or @replica.changes.get(id) == (old @replica.changes).get(id)
    }
  }

  // Staff are only told of a change once it's on the disk.
  claim if succeeds {
    any journal.save(saved) returned _ { saved.any(change => change.id == result) }
  }

  // The same goes for peers. Otherwise a crash could free an id that one of them already holds.
  claim before Radio.send(_, message) {
    any journal.save(saved) returned _ { message is :changes(sent) and sent == saved }
  }

  // These describe its journal, for the proofs about its disk.
  claim @saved == if succeeds { old @saved + @last_batch } else { old @saved }
  claim if not fails Refusal(_) {
    every change in @last_batch { journal.fits_a_record(change) and change.id.shelter == @name }
  }

  id = Id { shelter: @name, serial: @summary.last_serial(@name) + 1 }
  change = Change { id, action: @action_for(request) }
  @keep([change])
  for peer in @peers { Radio.send(peer, :changes([change])) }
  id
}

// Asks the peers for news in turn. The clock picks the peer, so restarts can't starve the last one.
pub fn Node.tick(self, now: Size) {
  if @peers.is_empty() or now % ticks_between_summaries != 0 { return }
  Radio.send(@peers[now / ticks_between_summaries % @peers.size], :summary(@summary))
}

// What was sent is held here and missing there. It's all of that, or else a full message.
spec fn is_answer(changes: Map<Id, Action>, theirs: Summary, sent: [Change]) -> Bool {
  (every change in sent {
    changes.get(change.id) == change.action and not theirs.has(change.id)
  })
    and (sent.size == changes_per_message
      or every id, action in changes { theirs.has(id) or sent.has(Change { id, action }) })
}

pub fn Node.receive(edit self, from: Str, message: Message) {
  // It keeps every change that arrives, of whatever kind, unless the power is cut.
  claim if succeeds and message is :changes(arrived) {
    every change in arrived { @replica.changes.has(change.id) }
  }

  claim if fails { journal.save failed _ }

  // All that it gains is what arrived, unaltered.
  claim every id, action in @replica.changes {
    (old @replica.changes).has(id)
      or (message is :changes(arrived) and arrived.has(Change { id, action }))
  }

  // If a peer's summary lacks anything, it answers that peer, with changes that are unaltered.
  claim before Radio.send(to, answer) {
    to == from
      and message is :summary(theirs)
      and answer is :changes(sent)
      and is_answer(old @replica.changes, theirs, sent)
  }

  claim if message is :summary(theirs) and any id, _ in @replica.changes { not theirs.has(id) } {
    Radio.send called
  }

  // These describe its journal, for the proofs about its disk.
  claim @saved == old @saved or (succeeds and @saved == old @saved + @last_batch)
  claim if fails or @saved != old @saved {
    every change in @last_batch { journal.fits_a_record(change) and carries(message, change) }
  }

  match message {
    :summary(theirs) => {
      missing = @summary.missing_from(theirs, changes_per_message)
      if missing.is_empty() { return }
      Radio.send(from, :changes(missing.map(id => Change { id, action: @replica.changes[id] })))
    }
    :changes(changes) => {
      news = changes.filter(change => not @replica.changes.has(change.id))
      if not news.is_empty() { @keep(news) }
    }
  }
}

fn Node.keep(edit self, changes: [Change]) {
  // A node holds nothing that a crash could take back.
  claim before Node.remember(_, change) {
    any journal.save(saved) returned _ { saved.has(change) }
  }

  claim if succeeds {
    every change in changes { @replica.changes.has(change.id) }
  }

  claim every id, action in @replica.changes {
    (old @replica.changes).has(id) or changes.has(Change { id, action })
  }

  claim @last_batch == changes, changes.all(journal.fits_a_record)
  claim if fails { identical(@replica, old @replica) }
  claim @saved == if succeeds { old @saved + changes } else { old @saved }

  @last_batch = proof_only(changes)
  journal.save(changes)
  for at, change in changes {
    invariant @saved == old @saved + changes[..at]
    invariant every i in 0..at { @replica.changes.has(changes[i].id) }

    @remember(change)
  }
}

fn Node.remember(edit self, change: Change) {
  @replica.add(change)
  @summary.add(change.id)
  @saved = proof_only(@saved + [change])
}

// Judges a request by what this shelter knows now.
fn Node.action_for(self, request: Request) -> Action {
  claim succeeds == is_valid(@replica.changes, @name, request)
  claim if succeeds { is_as_asked(@replica.changes, request, result) }

  match request {
    :register(given) => {
      if given.all(detail => detail.1.is_blank()) { fail Refusal.no_details }
      :register(given)
    }
    :same_person(first, second, reason) => {
      @check_verdict(:same, first, second)
      if denials.keeping_apart(@replica, first, second) is some(denial) {
        fail Refusal.kept_apart(denial)
      }

      :same_person(first, second, reason)
    }
    :different_people(first, second, reason) => {
      @check_verdict(:different, first, second)
      :different_people(first, second, reason)
    }
    :retract(verdict_id) => {
      action = @replica.changes.get(verdict_id) else fail Refusal.unknown_verdict(verdict_id)
      if verdicts.kind_of(action) is none { fail Refusal.unknown_verdict(verdict_id) }
      if @replica.is_retracted(verdict_id) { fail Refusal.already_retracted(verdict_id) }
      :retract(verdict_id)
    }
    :correct(record, field, value) => {
      @check_registered(record)
      replaces = details.latest_corrections(@replica, record, field)
      :correct(Correction { record, field, value, replaces })
    }
  }
}

fn Node.check_registered(self, record: Id) {
  if not @replica.has_registration(record) { fail Refusal.unknown_registration(record) }
}

fn Node.check_verdict(self, kind: Kind, first: Id, second: Id) {
  claim succeeds == is_new_verdict(@replica.changes, @name, kind, first, second)

  @check_registered(first)
  @check_registered(second)
  if first == second { fail Refusal.same_registration }
  if @own_verdict(kind, first, second) is some(id) { fail Refusal.repeated_verdict(id) }
}

// This shelter's standing claim, or denial, about a pair. A second would outlast a retraction of
// the first, to the surprise of staff who had only asked again after a crash.
fn Node.own_verdict(self, kind: Kind, first: Id, second: Id) -> Id? {
  proved require first != second
  claim if result is some(id) {
    is_own_verdict(@replica.changes, @name, id, kind, first, second)
  }

  claim every id: Id {
    if is_own_verdict(@replica.changes, @name, id, kind, first, second) { result is not none }
  }

  // It's about both, and one of them may have thousands of denials.
  is_shorter = @replica.changes_about(first).size <= @replica.changes_about(second).size
  (one, another) = if is_shorter { (first, second) } else { (second, first) }
  @replica.changes_about(one).first_where(id => {
    id.shelter == @name
      and verdicts.kind_of(@replica.changes[id]) == kind
      and @replica.changes[id].subjects().has(another)
      and not @replica.is_retracted(id)
  })
}
