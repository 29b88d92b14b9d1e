// One shelter of the simulation: its disk, and the node that runs on it while it has power.
import ./changes { Action, Change, Id, ShelterName }
import ./disk { Percent, SimulatedDisk }
import ./journal { PowerCut, Storage }
import ./network { Envelope }
import ./node { Message, Node, Radio, Refusal, Request, carries, is_as_asked }

pub type Power = up(Node) | down | down_until(tick: Int)

pub type Shelter {
  pub readonly name: ShelterName,
  pub readonly disk: SimulatedDisk,
  pub readonly power: Power,
  saved: ProofOnly<List<Change>> = proof_only([]),  // The changes whose records are whole.
}
  // The disk's bytes are a journal of the saved changes. Only a shelter that's down has a torn one.
  claim journal.holds(@disk.saved, @saved)
  claim if @power is :up(node) {
    node.name == @name and node.saved == @saved and @disk.saved == journal.records_of(@saved)
  }

  // A running node holds exactly what's on its disk.
  claim if @power is :up(node) {
    every id: Id {
      node.replica.changes.get(id) == journal.action_in(@saved, id)
    }
  }

  // Nothing on the disk is ever lost or altered.
  claim every method { @name == old @name and @keeps_all_of(old self) }

// What this id names on the shelter's disk.
pub spec fn Shelter.on_disk(self, id: Id) -> Action? { journal.action_in(@saved, id) }

pub spec fn Shelter.keeps_all_of(self, earlier: Shelter) -> Bool {
  every id: Id {
    earlier.on_disk(id) is none or @on_disk(id) == earlier.on_disk(id)
  }
}

pub type Event = request(Request) | arrival(Envelope) | tick(now: Size)

pub spec fn brings(event: Event, change: Change) -> Bool {
  event is :arrival(envelope) and carries(envelope.message, change)
}

pub data ShelterIsDown {}

pub data Transmitter { from: Text, sent: List<Envelope> = [] }

pub spec fn Transmitter.has_sent(self, change: Change) -> Bool {
  any envelope in @sent { carries(envelope.message, change) }
}

Transmitter is Radio {
  fn send(edit self, to: Str, message: Message) {
    @sent.push(Envelope { from: @from, to, message })
  }
}

// It's down until it's started.
pub fn Shelter.new(name: ShelterName) -> Shelter {
  claim result.name == name, every id: Id { result.on_disk(id) is none }

  Shelter { name, disk: SimulatedDisk.new(), power: :down }
}

// Starts a new node from the disk.
pub fn Shelter.start(edit self, peers: [ShelterName]) {
  claim @power is :up(_), @saved == old @saved

  @power = :up(start_node(edit @disk, @name, peers, @saved))
}

fn start_node(
  edit disk: SimulatedDisk,
  name: ShelterName,
  peers: [ShelterName],
  saved: ProofOnly<List<Change>>,
) -> Node {
  proved require journal.holds(disk.saved, saved)
  claim result.name == name, result.saved == saved
  claim disk.saved == journal.records_of(saved)

  proof journal.held_changes_fit(disk.saved, saved)
  with Storage = edit disk { return Node.start(name, peers) }
}

// The shelter loses all that isn't on its disk.
pub fn Shelter.crash(edit self, back_at: Int?) {
  claim @saved == old @saved

  @power = if back_at is some(tick) { :down_until(tick) } else { :down }
  @disk.cancel_power_cut()
}

pub fn Shelter.crash_in_next_save(edit self, kept: Percent) { @disk.cut_power_in_next_write(kept) }

// Gives the node an event, and returns the id of the change if it was a request. If this fails with
// PowerCut, the shelter is down.
pub fn Shelter.handle(edit self, event: Event, edit transmitter: Transmitter) -> Id? {
  // A change that's confirmed to staff is on the disk, as they asked for it, under a new id.
  claim if succeeds and event is :request(request) {
    result is some(id)
      and id.shelter == @name
      and (old self).on_disk(id) is none
      and @on_disk(id) is some(action)
      and old @power is :up(node)
      and is_as_asked(node.replica.changes, request, action)
  }

  // So is each change that has arrived, unless the shelter was down or lost power.
  claim every change: Change {
    if succeeds and brings(event, change) { @on_disk(change.id) is not none }
  }

  // The disk gains nothing but what arrived, and the shelter's own changes.
  claim every id: Id {
    if (old self).on_disk(id) is none and @on_disk(id) is some(action) {
      id.shelter == @name or brings(event, Change { id, action })
    }
  }

  // A peer is only sent what's on the disk.
  claim every change: Change {
    if transmitter.has_sent(change) {
      (old transmitter).has_sent(change) or @on_disk(change.id) == change.action
    }
  }

  :up(node) = edit @power else fail ShelterIsDown {}
  spec size = @disk.saved.size
  made = run_node(edit node, edit @disk, edit transmitter, event) catch PowerCut(_) {
    spec written = @disk.saved.size - size
    proof journal.power_cut_loses_nothing(@saved, node.last_batch, written)
    spec kept = node.last_batch[..journal.count_within(node.last_batch, written)]
    proof journal.actions_join(@saved, kept)
    proof journal.action_has_a_record(kept)
    @saved = proof_only(@saved + kept)
    @power = :down
    fail PowerCut {}
  }

  proof journal.actions_join(@saved, node.last_batch)
  proof journal.action_has_a_record(node.last_batch)
  proof journal.whole_records_hold(node.saved)  // The save finished, so no record is torn.
  @saved = node.saved
  made
}

// The disk is left alone, or gains the records of one batch, or a power cut stops those partway.
fn run_node(
  edit node: Node,
  edit disk: SimulatedDisk,
  edit transmitter: Transmitter,
  event: Event,
) -> Id? {
  claim node.name == old node.name
  claim if fails PowerCut(_) or node.saved != old node.saved {
    every change in node.last_batch { change.id.shelter == node.name or brings(event, change) }
  }

  claim every change: Change {
    if transmitter.has_sent(change) {
      (old transmitter).has_sent(change) or node.replica.changes.get(change.id) == change.action
    }
  }

  claim if fails PowerCut(_) {
    node.last_batch.all(journal.fits_a_record)
      and 0 <= disk.saved.size - old disk.saved.size <= journal.records_of(node.last_batch).size
      and disk.saved
        == old disk.saved
          + journal.records_of(node.last_batch)[..disk.saved.size - old disk.saved.size]
  }

  claim if fails { node.saved == old node.saved }
  claim if succeeds and node.saved.size != old node.saved.size {
    node.saved == old node.saved + node.last_batch and node.last_batch.all(journal.fits_a_record)
  }

  claim if succeeds and node.saved.size != old node.saved.size {
    disk.saved == old disk.saved + journal.records_of(node.last_batch)
  }

  claim if not fails PowerCut(_) and node.saved.size == old node.saved.size {
    node.saved == old node.saved and disk.saved == old disk.saved
  }

  with Storage = edit disk, Radio = edit transmitter {
    match event {
      :request(request) => return node.submit(request)
      :arrival(envelope) => node.receive(envelope.from, envelope.message)
      :tick(now) => node.tick(now)
    }
  }

  none
}

// A shelter that crashes and starts again holds the same changes, and so shows the same groups.
// Nothing calls this. It's a function because a claim can't make calls that edit.
pub fn survives_a_restart(take shelter: Shelter, peers: [ShelterName]) -> ProofOnly<Bool> {
  claim result

  earlier = copy shelter
  shelter.crash(none)
  shelter.start(peers)
  proof_only(
    if earlier.power is :up(before) {
      shelter.power is :up(after) and after.replica.changes == before.replica.changes
    } else {
      true
    }
  )
}
