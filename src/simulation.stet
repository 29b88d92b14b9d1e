// Runs the shelters' nodes on simulated disks and a simulated network, and crashes them. The seed
// decides everything that's random, so a run can be repeated exactly.
import random
import ./changes { Id, ShelterName }
import ./disk { Percent }
import ./journal { PowerCut }
import ./network { Conditions, Network }
import ./node { Node, Refusal, Request }
import ./shelter { Event, Shelter, ShelterIsDown, Transmitter }

const longest_random_outage = 10  // In ticks.

pub type Simulation {
  pub readonly network: Network,  // Only the nodes can post to it.
  pub crash_chance: Percent = 0,  // For each shelter at each tick. It restarts by itself.
  pub readonly crash_count: Size = 0,
  shelters: Map<ShelterName, Shelter> = Map(),
  rng: random.Rng,
}

pub fn Simulation.new(names: [ShelterName], seed: Int) -> Simulation {
  var simulation = Simulation {
    network: Network.new(random.stream(seed, 0)),
    rng: random.stream(seed, 1),
  }

  for name in names { simulation.shelters[name] = Shelter.new(name) }
  for name in names { simulation.restart(name) }
  simulation
}

pub fn Simulation.names(self) -> List<ShelterName> { @shelters.keys() }

// A shelter's node, unless it's down.
pub fn Simulation.node(self, name: Str) -> read Node? {
  if @shelters[name].power is :up(node) { node } else { none }
}

pub fn Simulation.submit(edit self, name: Str, request: Request) -> Id {
  @handle(name, :request(request)) else panic("a request that succeeds has an id")
}

pub fn Simulation.set_conditions(edit self, conditions: Conditions) {
  @network.conditions = conditions
}

pub fn Simulation.partition(edit self, parts: [List<ShelterName>]) { @network.partition(parts) }

// The shelter loses all that isn't on its disk. It stays down until that tick, or a restart.
pub fn Simulation.crash(edit self, name: ShelterName, back_at: Int? = none) {
  edit shelter = @shelters[name]
  if shelter.power is :up(_) { @crash_count += 1 }
  shelter.crash(back_at)
}

// The shelter will crash in its next save, with this share of the bytes written.
pub fn Simulation.crash_in_next_save(edit self, name: ShelterName, kept: Percent) {
  @shelters[name].crash_in_next_save(kept)
}

pub fn Simulation.restart(edit self, name: ShelterName) {
  // Each shelter begins with the one after it, so they don't all ask the same peer at once.
  names = @names()
  at = names.find(name) else panic("only a known shelter is restarted")
  @shelters[name].start(names[at + 1..] + names[..at])
}

pub fn Simulation.wait(edit self, ticks: Int) {
  for _ in 0..ticks { @tick(@crash_chance) }
}

// Waits, with no new random crashes, until the running shelters that can reach each other hold the
// same changes. Returns false if that hasn't happened within the limit.
pub fn Simulation.settle(edit self, max_ticks: Int) -> Bool {
  for _ in 0..max_ticks {
    if @is_settled() { return true }
    @tick(0)
  }

  @is_settled()
}

fn Simulation.is_settled(self) -> Bool {
  @shelters.all((name, shelter) => match shelter.power {
    :up(node) => @shelters.all((other, peer) => {
      :up(peer_node) = peer.power else return true
      not @network.connects(name, other) or peer_node.summary == node.summary
    })
    :down => true
    :down_until(_) => false
  })
}

fn Simulation.tick(edit self, crash_chance: Percent) {
  arrivals = @network.advance()
  now = @network.now

  // A shelter that's picked to crash does so in its first save of this tick, or else at the end.
  var crashing = List<ShelterName>()
  for name in @names() {
    if @shelters[name].power is :down_until(tick) and tick <= now { @restart(name) }
    is_eligible = @node(name) is not none and not @shelters[name].disk.is_power_cut_pending()
    if is_eligible and @rng.below(100) < crash_chance {
      @crash_in_next_save(name, @rng.between(0, 100))
      crashing.push(name)
    }
  }

  for envelope in take arrivals { @notify(copy envelope.to, :arrival(envelope)) }
  for name in @names() { @notify(name, :tick(now)) }

  for name in crashing {
    back_at = now + @rng.between(1, longest_random_outage)
    @crash(name, back_at)
  }
}

// Nobody waits for an answer to this event, so it's lost if the shelter is down or crashes.
fn Simulation.notify(edit self, name: Str, event: Event) {
  _ = @handle(name, event) catch failure {
    match failure {
      ShelterIsDown(_) | PowerCut(_) => {}
      Refusal(_) => panic("only a request is refused")
    }
  }
}

fn Simulation.handle(edit self, name: Str, event: Event) -> Id? {
  var transmitter = Transmitter { from: name }, lost_power = false
  made = @shelters[name].handle(event, edit transmitter) catch PowerCut(_) {
    lost_power = true
    none
  }

  // What a node sent before it lost power is already on its way.
  for envelope in take transmitter.sent { @network.post(envelope) }
  if lost_power {
    @crash_count += 1
    fail PowerCut {}
  }

  made
}
