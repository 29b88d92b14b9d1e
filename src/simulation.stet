// Runs the shelters' nodes on simulated disks and a simulated network, and crashes them. The seed
// decides everything that's random, so a run can be repeated exactly.
import random
import ./changes { Id, ShelterName }
import ./disk { Percent, SimulatedDisk }
import ./journal { PowerCut, Storage }
import ./network { Envelope, Network }
import ./node { Message, Node, Radio, Refusal, Request }

const longest_random_outage = 10  // In ticks.

type Power = up(Node) | down | down_until(tick: Int)
type Shelter { disk: SimulatedDisk, power: Power }

type Event = request(Request) | arrival(Envelope) | tick(now: Size)

pub data ShelterIsDown {}

pub type Simulation {
  pub network: Network,
  pub crash_chance: Percent = 0,  // For each shelter at each tick. It restarts by itself.
  pub readonly crash_count: Size = 0,
  shelters: Map<ShelterName, Shelter> = Map(),
  rng: random.Rng,
}

type Transmitter { from: Text, sent: List<Envelope> = [] }

Transmitter is Radio {
  fn send(edit self, to: Str, message: Message) {
    @sent.push(Envelope { from: @from, to, message })
  }
}

pub fn Simulation.new(names: [ShelterName], seed: Int) -> Simulation {
  var simulation = Simulation {
    network: Network.new(random.stream(seed, 0)),
    rng: random.stream(seed, 1),
  }

  for name in names {
    simulation.shelters[name] = Shelter { disk: SimulatedDisk.new(), power: :down }
  }

  for name in names { simulation.restart(name) }
  simulation
}

pub fn Simulation.names(self) -> List<ShelterName> { @shelters.keys() }

// A shelter's node, unless it's down.
pub fn Simulation.node(self, name: Str) -> read Node? {
  if @shelters[name].power is :up(node) { node } else { none }
}

pub fn Simulation.submit(edit self, name: Str, request: Request) -> Id {
  @handle(name, :request(request)) else panic("a request that succeeds has an id")
}

// The shelter loses all that isn't on its disk, and stays down until it's restarted.
pub fn Simulation.crash(edit self, name: ShelterName) {
  edit shelter = @shelters[name]
  if shelter.power is :up(_) { @crash_count += 1 }
  shelter.power = :down
  shelter.disk.cancel_power_cut()
}

// The shelter will crash in its next save, with this share of the bytes written.
pub fn Simulation.crash_in_next_save(edit self, name: ShelterName, kept: Percent) {
  @shelters[name].disk.cut_power_in_next_write(kept)
}

pub fn Simulation.restart(edit self, name: ShelterName) {
  // Each shelter begins with the one after it, so they don't all ask the same peer at once.
  names = @names()
  at = names.find(name) else panic("only a known shelter is restarted")
  peers = names[at + 1..] + names[..at]

  edit shelter = @shelters[name]
  with Storage = edit shelter.disk { shelter.power = :up(Node.start(name, peers)) }
}

pub fn Simulation.wait(edit self, ticks: Int) {
  for _ in 0..ticks { @tick(@crash_chance) }
}

// Waits, with no new random crashes, until the running shelters that can reach each other hold the
// same changes. Returns false if that hasn't happened within the limit.
pub fn Simulation.settle(edit self, max_ticks: Int) -> Bool {
  for _ in 0..max_ticks {
    if @is_settled() { return true }
    @tick(0)
  }

  @is_settled()
}

fn Simulation.is_settled(self) -> Bool {
  @shelters.all((name, shelter) => match shelter.power {
    :up(node) => @shelters.all((other, peer) => {
      :up(peer_node) = peer.power else return true
      not @network.connects(name, other) or peer_node.summary == node.summary
    })
    :down => true
    :down_until(_) => false
  })
}

fn Simulation.tick(edit self, crash_chance: Percent) {
  arrivals = @network.advance()
  now = @network.now

  // A shelter that's picked to crash does so in its first save of this tick, or else at the end.
  var crashing = List<ShelterName>()
  for name in @names() {
    if @shelters[name].power is :down_until(tick) and tick <= now { @restart(name) }
    is_eligible = @node(name) is not none and not @shelters[name].disk.is_power_cut_pending()
    if is_eligible and @rng.below(100) < crash_chance {
      @crash_in_next_save(name, @rng.between(0, 100))
      crashing.push(name)
    }
  }

  for envelope in take arrivals { @notify(copy envelope.to, :arrival(envelope)) }
  for name in @names() { @notify(name, :tick(now)) }

  for name in crashing {
    @crash(name)
    @shelters[name].power = :down_until(now + @rng.between(1, longest_random_outage))
  }
}

// Nobody waits for an answer to this event, so it's lost if the shelter is down or crashes.
fn Simulation.notify(edit self, name: Str, event: Event) {
  _ = @handle(name, event) catch failure {
    match failure {
      ShelterIsDown(_) | PowerCut(_) => {}
      Refusal(_) => panic("only a request is refused")
    }
  }
}

fn Simulation.handle(edit self, name: Str, event: Event) -> Id? {
  var transmitter = Transmitter { from: name }, made: Id? = none, lost_power = false
  edit shelter = @shelters[name]
  :up(node) = edit shelter.power else fail ShelterIsDown {}
  with Storage = edit shelter.disk, Radio = edit transmitter {
    {
      match event {
        :request(request) => made = node.submit(request)
        :arrival(envelope) => node.receive(envelope.from, envelope.message)
        :tick(now) => node.tick(now)
      }
    } catch PowerCut(_) {
      lost_power = true
    }
  }

  // What a node sent before it lost power is already on its way.
  for envelope in take transmitter.sent { @network.post(envelope) }
  if lost_power {
    @crash(name)
    fail PowerCut {}
  }

  made
}
