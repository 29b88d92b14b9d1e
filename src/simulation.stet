// Runs the shelters' nodes on simulated disks and a simulated network, and crashes them. The seed
// decides everything that's random, so a run can be repeated exactly.
import random
import ./changes { Action, Change, Id, ShelterName }
import ./disk { Percent }
import ./journal { PowerCut }
import ./network { Conditions, Network, are_distinct, are_together }
import ./node { Node, Refusal, Request, carries, is_as_asked }
import ./replica { was_retracted }
import ./shelter { Event, Shelter, ShelterIsDown, Transmitter, brings }

part proofs/simulation

const longest_random_outage = 10  // In ticks.

pub type Simulation {
  pub readonly network: Network,  // Only the nodes can post to it.
  pub crash_chance: Percent = 0,  // For each shelter at each tick. It restarts by itself.
  pub readonly crash_count: Size = 0,
  shelters: Map<ShelterName, Shelter> = Map(),
  rng: random.Rng,
}
  claim every name, shelter in @shelters { shelter.name == name }

  // Every change, on a disk or in a message, is just as it is on its author's disk.
  claim are_disks_authentic(@shelters)
  claim every change: Change {
    if @network.is_carrying(change) { is_authentic(@shelters, change) }
  }

  // No disk ever loses or alters one. So no id ever names two changes.
  claim every method { keeps_all(old @shelters, @shelters) }

  // A partition lasts until the next one, through any crashes and changes of conditions.
  claim every method except [partition] { @network.parts == old @network.parts }

spec fn is_authentic(shelters: Map<ShelterName, Shelter>, change: Change) -> Bool {
  shelters.get(change.id.shelter) is some(author) and author.on_disk(change.id) == change.action
}

spec fn are_disks_authentic(shelters: Map<ShelterName, Shelter>) -> Bool {
  every _, shelter in shelters {
    every id: Id {
      if shelter.on_disk(id) is some(action) { is_authentic(shelters, Change { id, action }) }
    }
  }
}

spec fn keeps_all(earlier: Map<ShelterName, Shelter>, later: Map<ShelterName, Shelter>) -> Bool {
  every name, was in earlier {
    later.get(name) is some(shelter) and shelter.keeps_all_of(was)
  }
}

// If any shelter has shown a change, every shelter that has its id, then or later, has that change.
pub proof fn an_id_names_one_change(
  earlier: Simulation,
  later: Simulation,
  one: Str,
  another: Str,
  id: Id,
) {
  require keeps_all(earlier.shelters, later.shelters)  // Every method does.
  require earlier.shelters.has(one), later.shelters.has(another)

  claim if earlier.node(one) returns some(here)
      and here.replica.changes.get(id) is some(action)
      and later.node(another) returns some(there)
      and there.replica.changes.has(id) {
    there.replica.changes[id] == action
  }
}

// A shelter never loses a change that it has shown, so a retraction that it has is final.
pub proof fn a_shelter_never_forgets(earlier: Simulation, later: Simulation, name: Str, id: Id) {
  require keeps_all(earlier.shelters, later.shelters)  // Every method does.
  require earlier.shelters.has(name)

  claim if earlier.node(name) returns some(was) and later.node(name) returns some(now) {
    every held, action in was.replica.changes { now.replica.changes.get(held) == action }
  }

  claim if earlier.node(name) returns some(was) and later.node(name) returns some(now) {
    if was_retracted(was.replica.changes, id) { was_retracted(now.replica.changes, id) }
  }
}

pub fn Simulation.new(names: [ShelterName], seed: Int) -> Simulation {
  var simulation = Simulation {
    network: Network.new(random.stream(seed, 0)),
    rng: random.stream(seed, 1),
  }

  for name in names {
    invariant every key, shelter in simulation.shelters {
      shelter.name == key and every id: Id { shelter.on_disk(id) is none }
    }

    simulation.shelters[name] = Shelter.new(name)
  }

  for name in names { simulation.restart(name) }
  simulation
}

pub fn Simulation.names(self) -> List<ShelterName> { @shelters.keys() }

// A shelter's node, unless it's down.
pub fn Simulation.node(self, name: Str) -> read Node? {
  if @shelters[name].power is :up(node) { node } else { none }
}

pub fn Simulation.submit(edit self, name: Str, request: Request) -> Id {
  // Staff are given the id of the change that they asked for, and it's on their shelter's disk.
  claim if succeeds {
    (old @shelters).get(name) is some(was)
      and was.power is :up(node)
      and was.on_disk(result) is none
      and @shelters.get(name) is some(shelter)
      and shelter.on_disk(result) is some(action)
      and is_as_asked(node.replica.changes, request, action)
  }

  @handle(name, :request(request)) else panic("a request that succeeds has an id")
}

pub fn Simulation.set_conditions(edit self, conditions: Conditions) {
  @network.conditions = conditions
}

pub fn Simulation.partition(edit self, parts: [List<ShelterName>]) {
  claim if are_distinct(parts) {
    every one: ShelterName {
      every another: ShelterName {
        @network.connects(one, another) == are_together(parts, one, another)
      }
    }
  }

  @network.partition(parts)
}

// The shelter loses all that isn't on its disk. It stays down until that tick, or a restart.
pub fn Simulation.crash(edit self, name: ShelterName, back_at: Int? = none) {
  edit shelter = @shelters[name]
  if shelter.power is :up(_) { @crash_count += 1 }
  shelter.crash(back_at)
}

// The shelter will crash in its next save, with this share of the bytes written.
pub fn Simulation.crash_in_next_save(edit self, name: ShelterName, kept: Percent) {
  @shelters[name].crash_in_next_save(kept)
}

pub fn Simulation.restart(edit self, name: ShelterName) {
  // Each shelter begins with the one after it, so they don't all ask the same peer at once.
  names = @names()
  at = names.find(name) else panic("only a known shelter is restarted")
  @shelters[name].start(names[at + 1..] + names[..at])
}

pub fn Simulation.wait(edit self, ticks: Int) {
  for _ in 0..ticks { @tick(@crash_chance) }
}

// Waits, with no new random crashes, until the running shelters that can reach each other hold the
// same changes. Returns false if that hasn't happened within the limit.
pub fn Simulation.settle(edit self, max_ticks: Int) -> Bool {
  claim if result { @is_in_agreement() }

  for _ in 0..max_ticks {
    if @is_settled() { return true }
    @tick(0)
  }

  @is_settled()
}

spec fn Simulation.is_in_agreement(self) -> Bool {
  every name, one in @shelters {
    every other, another in @shelters {
      if @network.connects(name, other) and one.power is :up(here) and another.power is :up(there) {
        here.replica.changes == there.replica.changes
      }
    }
  }
}

fn Simulation.is_settled(self) -> Bool {
  claim if result { @is_in_agreement() }

  proof equal_summaries_agree(@shelters)
  @shelters.all((name, shelter) => match shelter.power {
    :up(node) => @shelters.all((other, peer) => {
      :up(peer_node) = peer.power else return true
      not @network.connects(name, other) or peer_node.summary == node.summary
    })
    :down => true
    :down_until(_) => false
  })
}

fn Simulation.tick(edit self, crash_chance: Percent) {
  arrivals = @network.advance()

  // These were authentic in the network, and stay so however the shelters change below.
  spec arrived = arrivals
  prove every envelope in arrived {
    every change: Change {
      if carries(envelope.message, change) { is_authentic(old @shelters, change) }
    }
  }

  now = @network.now

  // A shelter that's picked to crash does so in its first save of this tick, or else at the end.
  var crashing = List<ShelterName>()
  for name in @names() {
    if @shelters[name].power is :down_until(tick) and tick <= now { @restart(name) }
    is_eligible = @node(name) is not none and not @shelters[name].disk.is_power_cut_pending()
    if is_eligible and @rng.below(100) < crash_chance {
      @crash_in_next_save(name, @rng.between(0, 100))
      crashing.push(name)
    }
  }

  for envelope in take arrivals { @notify(copy envelope.to, :arrival(envelope)) }
  for name in @names() { @notify(name, :tick(now)) }

  for name in crashing {
    invariant keeps_all(old @shelters, @shelters)

    back_at = now + @rng.between(1, longest_random_outage)
    @crash(name, back_at)
  }
}

// Nobody waits for an answer to this event, so it's lost if the shelter is down or crashes.
fn Simulation.notify(edit self, name: Str, event: Event) {
  proved require every change: Change {
    if brings(event, change) { is_authentic(@shelters, change) }
  }

  _ = @handle(name, event) catch failure {
    match failure {
      ShelterIsDown(_) | PowerCut(_) => {}
      Refusal(_) => panic("only a request is refused")
    }
  }
}

fn Simulation.handle(edit self, name: Str, event: Event) -> Id? {
  proved require every change: Change {
    if brings(event, change) { is_authentic(@shelters, change) }
  }

  var transmitter = Transmitter { from: name }, lost_power = false
  made = @shelters[name].handle(event, edit transmitter) catch PowerCut(_) {
    lost_power = true
    none
  }

  // What a node sent before it lost power is already on its way.
  for envelope in take transmitter.sent { @network.post(envelope) }
  if lost_power {
    @crash_count += 1
    fail PowerCut {}
  }

  made
}
