// A simulated network, which loses, delays and repeats messages, and can be cut into parts.
import random
import ./changes { Change, ShelterName }
import ./disk { Percent }
import ./node { Message, carries }

pub type Delay = u32 where it >= 1

// Each copy of a message takes its own number of ticks, so messages overtake each other.
pub data Delays { shortest: Delay, longest: Delay } where shortest <= longest

pub data Conditions {
  loss: Percent = 0,
  repeat: Percent = 0,
  delays: Delays = Delays { shortest: 1, longest: 1 },
}

pub data Envelope { from: Text, to: Text, message: Message }

pub data Traffic { sent: Size = 0, repeated: Size = 0, lost: Size = 0, arrived: Size = 0 }

pub type Network {
  pub conditions: Conditions = Conditions {},
  pub readonly now: Size = 0,
  pub readonly traffic: Traffic = Traffic {},
  rng: random.Rng,
  by_arrival: Map<Int, List<Envelope>> = Map(),
  // Shelters are connected if they have the same number here, or both have none.
  pub readonly parts: Map<Text, Int> = Map(),
}
  claim every method except [partition] { @parts == old @parts }

// Some part has both shelters, or both are left out of all the parts.
pub spec fn are_together(
  parts: [List<ShelterName>],
  one: ShelterName,
  another: ShelterName,
) -> Bool {
  (any part in parts { part.has(one) and part.has(another) })
    or not any part in parts { part.has(one) or part.has(another) }
}

// No shelter is in two parts. A script that has one in two is refused.
pub spec fn are_distinct(parts: [List<ShelterName>]) -> Bool {
  every at, part in parts {
    every other_at, other in parts {
      at == other_at or every name in part { not other.has(name) }
    }
  }
}

// Some message that's on its way has this change in it.
pub spec fn Network.is_carrying(self, change: Change) -> Bool {
  any _, due in @by_arrival {
    any envelope in due { carries(envelope.message, change) }
  }
}

pub fn Network.new(rng: random.Rng) -> Network {
  claim every change: Change { not result.is_carrying(change) }
  claim every one: ShelterName {
    every another: ShelterName { result.connects(one, another) }
  }

  Network { rng }
}

// Cuts the network into these parts, and one more for any shelters that aren't listed.
pub fn Network.partition(edit self, parts: [List<ShelterName>]) {
  claim every change: Change { @is_carrying(change) == (old self).is_carrying(change) }
  claim if are_distinct(parts) {
    every one: ShelterName {
      every another: ShelterName { @connects(one, another) == are_together(parts, one, another) }
    }
  }

  @parts.clear()
  for number, part in parts {
    invariant every name, given in @parts { 0 <= given < number and parts[given].has(name) }
    invariant every earlier in 0..number {
      every name in parts[earlier] { @parts.has(name) }
    }

    for at, name in part {
      invariant every earlier in 0..number {
        every each in parts[earlier] { @parts.has(each) }
      }

      invariant every each in part[..at] { @parts.has(each) }

      @parts[name] = number
    }
  }
}

pub fn Network.connects(self, one: Str, another: Str) -> Bool {
  @parts.get(one) == @parts.get(another)
}

spec fn Network.is_on_its_way(self, envelope: Envelope) -> Bool {
  any tick, due in @by_arrival { tick > @now and due.has(envelope) }
}

pub fn Network.post(edit self, take envelope: Envelope) {
  // Nothing is sent between parts, and within one, only the chance of loss stops a message.
  claim if not @connects(envelope.from, envelope.to) { @by_arrival == old @by_arrival }
  claim if @connects(envelope.from, envelope.to) and @conditions.loss == 0 {
    @is_on_its_way(envelope)
  }

  claim every change: Change {
    if @is_carrying(change) {
      (old self).is_carrying(change) or carries(envelope.message, change)
    }
  }

  @traffic.sent += 1
  if @rng.below(100) < @conditions.repeat {
    @traffic.repeated += 1
    @carry(envelope)
  }

  @carry(envelope)
}

fn Network.carry(edit self, take envelope: Envelope) {
  claim every change: Change {
    if @is_carrying(change) {
      (old self).is_carrying(change) or carries(envelope.message, change)
    }
  }

  if not @connects(envelope.from, envelope.to) or @rng.below(100) < @conditions.loss {
    @traffic.lost += 1
    return
  }

  delay = @rng.between(@conditions.delays.shortest, @conditions.delays.longest)
  @by_arrival.get_or_insert(@now + delay, []).push(envelope)
}

// Moves on one tick, and returns the messages that arrive. One that's cut off on its way is lost.
pub fn Network.advance(edit self) -> List<Envelope> {
  // It never makes up or alters a change.
  claim every change: Change {
    if @is_carrying(change) or any envelope in result { carries(envelope.message, change) } {
      (old self).is_carrying(change)
    }
  }

  // Of the messages that are due, exactly those between connected shelters arrive.
  claim every envelope: Envelope {
    result.has(envelope)
      == ((old @by_arrival).get(@now) is some(due)
        and due.has(envelope)
        and @connects(envelope.from, envelope.to))
  }

  @now += 1
  var due = @by_arrival.swap_remove(@now) else return []
  @traffic.lost += due.count(envelope => not @connects(envelope.from, envelope.to))
  due.retain(envelope => @connects(envelope.from, envelope.to))
  @traffic.arrived += due.size
  due
}
