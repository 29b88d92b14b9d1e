// One shelter of the simulation: its disk, and the node that runs on it while it has power.
import ./changes { Id, ShelterName }
import ./disk { Percent, SimulatedDisk }
import ./journal { PowerCut, Storage }
import ./network { Envelope }
import ./node { Message, Node, Radio, Request }

pub type Power = up(Node) | down | down_until(tick: Int)

pub type Shelter {
  pub readonly name: ShelterName,
  pub readonly disk: SimulatedDisk,
  pub readonly power: Power,
}

pub type Event = request(Request) | arrival(Envelope) | tick(now: Size)

pub data ShelterIsDown {}

pub data Transmitter { from: Text, sent: List<Envelope> = [] }

Transmitter is Radio {
  fn send(edit self, to: Str, message: Message) {
    @sent.push(Envelope { from: @from, to, message })
  }
}

// It's down until it's started.
pub fn Shelter.new(name: ShelterName) -> Shelter {
  Shelter { name, disk: SimulatedDisk.new(), power: :down }
}

// Starts a new node from the disk.
pub fn Shelter.start(edit self, peers: [ShelterName]) {
  with Storage = edit @disk { @power = :up(Node.start(@name, peers)) }
}

// The shelter loses all that isn't on its disk.
pub fn Shelter.crash(edit self, back_at: Int?) {
  @power = if back_at is some(tick) { :down_until(tick) } else { :down }
  @disk.cancel_power_cut()
}

pub fn Shelter.crash_in_next_save(edit self, kept: Percent) { @disk.cut_power_in_next_write(kept) }

// Gives the node an event, and returns the id of the change if it was a request. If this fails with
// PowerCut, the shelter is down.
pub fn Shelter.handle(edit self, event: Event, edit transmitter: Transmitter) -> Id? {
  var made: Id? = none, lost_power = false
  :up(node) = edit @power else fail ShelterIsDown {}
  with Storage = edit @disk, Radio = edit transmitter {
    {
      match event {
        :request(request) => made = node.submit(request)
        :arrival(envelope) => node.receive(envelope.from, envelope.message)
        :tick(now) => node.tick(now)
      }
    } catch PowerCut(_) {
      lost_power = true
    }
  }

  if lost_power {
    @power = :down
    fail PowerCut {}
  }

  made
}
