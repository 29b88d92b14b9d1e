// A simulated network, which loses, delays and repeats messages, and can be cut into parts.
import random
import ./changes { Change, ShelterName }
import ./disk { Percent }
import ./node { Message, carries }

pub type Delay = u32 where it >= 1

// Each copy of a message takes its own number of ticks, so messages overtake each other.
pub data Delays { shortest: Delay, longest: Delay } where shortest <= longest

pub data Conditions {
  loss: Percent = 0,
  repeat: Percent = 0,
  delays: Delays = Delays { shortest: 1, longest: 1 },
}

pub data Envelope { from: Text, to: Text, message: Message }

pub data Traffic { sent: Size = 0, repeated: Size = 0, lost: Size = 0, arrived: Size = 0 }

pub type Network {
  pub conditions: Conditions = Conditions {},
  pub readonly now: Size = 0,
  pub readonly traffic: Traffic = Traffic {},
  rng: random.Rng,
  by_arrival: Map<Int, List<Envelope>> = Map(),
  // Shelters are connected if they have the same number here, or both have none.
  parts: Map<Text, Int> = Map(),
}

// Some message that's on its way has this change in it.
pub spec fn Network.is_carrying(self, change: Change) -> Bool {
  any _, due in @by_arrival {
    any envelope in due { carries(envelope.message, change) }
  }
}

pub fn Network.new(rng: random.Rng) -> Network {
  claim every change: Change { not result.is_carrying(change) }

  Network { rng }
}

// Cuts the network into these parts, and one more for any shelters that aren't listed.
pub fn Network.partition(edit self, parts: [List<ShelterName>]) {
  claim every change: Change { @is_carrying(change) == (old self).is_carrying(change) }

  @parts.clear()
  for number, part in parts {
    for name in part { @parts[name] = number }
  }
}

pub fn Network.connects(self, one: Str, another: Str) -> Bool {
  @parts.get(one) == @parts.get(another)
}

pub fn Network.post(edit self, take envelope: Envelope) {
  claim every change: Change {
    if @is_carrying(change) {
      (old self).is_carrying(change) or carries(envelope.message, change)
    }
  }

  @traffic.sent += 1
  if @rng.below(100) < @conditions.repeat {
    @traffic.repeated += 1
    @carry(envelope)
  }

  @carry(envelope)
}

fn Network.carry(edit self, take envelope: Envelope) {
  claim every change: Change {
    if @is_carrying(change) {
      (old self).is_carrying(change) or carries(envelope.message, change)
    }
  }

  if not @connects(envelope.from, envelope.to) or @rng.below(100) < @conditions.loss {
    @traffic.lost += 1
    return
  }

  delay = @rng.between(@conditions.delays.shortest, @conditions.delays.longest)
  @by_arrival.get_or_insert(@now + delay, []).push(envelope)
}

// Moves on one tick, and returns the messages that arrive. One that's cut off on its way is lost.
pub fn Network.advance(edit self) -> List<Envelope> {
  // It never makes up or alters a change.
  claim every change: Change {
    if @is_carrying(change) or any envelope in result { carries(envelope.message, change) } {
      (old self).is_carrying(change)
    }
  }

  @now += 1
  var due = @by_arrival.swap_remove(@now) else return []
  @traffic.lost += due.count(envelope => not @connects(envelope.from, envelope.to))
  due.retain(envelope => @connects(envelope.from, envelope.to))
  @traffic.arrived += due.size
  due
}
