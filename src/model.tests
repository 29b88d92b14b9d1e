// Checks whole runs against a slow model that's written from the spec, and shares no code with the
// nodes. The rules' numbers are those in NOTES.md.
import random
import ./changes { Action, Id, ShelterName }
import ./details
import ./disk { Percent }
import ./groups
import ./network { Conditions, Delays }
import ./node { Request }
import ./simulation { Simulation }

const names: List<ShelterName> = ["a", "b", "c", "d"]

type Step = register | same_person | retract | correct | crash | tear | restart | partition | wait

// The model: every registration starts alone, and each standing claim merges two groups.
fn expected_groups(changes: Map<Id, Action>) -> List<List<Id>> {
  var result = List<List<Id>>()
  for id, action in changes {
    if action is :register(_) and not result.any(group => group.has(id)) { result.push([id]) }
    if action is :same_person(first, second, _) and not changes.values().has(:retract(id)) {
      touching = result.filter(group => group.has(first) or group.has(second))
      result.retain(group => not touching.has(group))
      result.push(Set.of(touching.flat_map(group => copy group) + [first, second]).keys().sorted())
    }
  }

  result.filter(group => group.any(id => changes.has(id))).sorted()
}

type World {
  simulation: Simulation,
  rng: random.Rng,
  ever_seen: Map<Id, Action> = Map(),
  held: Map<Text, List<Id>> = Map(),  // What each shelter has confirmed or shown.
  // Each phone number that a shelter was showing when its staff asked to correct it.
  overwritten: Set<Text> = Set(),
}

fn World.take_step(edit self, number: Int) {
  name = names[@rng.below(names.size)]
  record = @any_id(action => action is :register(_))
  match Step.all[@rng.below(Step.all.size)] {
    :register => if @ever_seen.count((_, action) => action is :register(_)) < 6 {
      @ask(name, :register([(:name, "Ana")]))
    }
    :same_person => @ask(name, :same_person(record, @any_id(action => action is :register(_)), ""))
    :retract => @ask(name, :retract(@any_id(action => action is :same_person(_, _, _))))
    :correct => {
      if @simulation.node(name) is some(node) {
        @overwritten.extend(details.values(node.replica, record, :phone))
      }

      @ask(name, :correct(record, :phone, "{number}"))
    }
    :crash => if @rng.below(3) == 0 { @simulation.crash(name) }
    :tear => if @rng.below(3) == 0 {
      @simulation.crash_in_next_save(name, min(@rng.below(150), 100))
    }
    :restart => for each in names {
      if each == name or @simulation.node(each) is none { @simulation.restart(each) }
    }
    :partition => @simulation.network.partition([@rng.sample(names, @rng.below(3))])
    :wait => @simulation.wait(@rng.below(12))
  }
}

fn World.any_id(edit self, is_wanted: fn(Action) -> Bool) -> Id {
  ids = @ever_seen.filter_map((id, action) => if is_wanted(action) { id } else { none })
  @rng.choice(ids) else Id { shelter: "nobody", serial: 1 }
}

fn World.ask(edit self, name: Str, request: Request) {
  id = @simulation.submit(name, request) catch _ { return }
  expect not @ever_seen.has(id)  // Rule 5.
  @held.get_or_insert(name, []).push(id)
}

fn World.check(edit self) {
  for name in names {
    node = @simulation.node(name) else continue
    changes = node.replica.changes

    // Rule 5, and so rule 3, since a retraction is a change.
    expect @held.get_or_insert(name, []).all(id => changes.has(id))
    @held[name] = changes.keys()
    for id, action in changes { expect @ever_seen.get_or_insert(id, action) == action }

    // Rules 1 and 2.
    expect groups.all_groups(node.replica).map(group => group.members) == expected_groups(changes)
  }
}

test "every rule holds through a long run of faults" (seed: u32, repeat: Percent, longest: u8) {
  var world = World { simulation: Simulation.new(names, seed), rng: random.new(seed) }
  delays = Delays { shortest: 1, longest: u32(longest) + 1 }
  world.simulation.network.conditions = Conditions { loss: world.rng.below(70), repeat, delays }
  world.simulation.crash_chance = world.rng.below(5)
  for number in 0..200 {
    world.take_step(number)
    world.check()
  }

  world.simulation.network.partition([])
  for name in names {
    world.simulation.crash(name)
    world.simulation.restart(name)
  }

  expect world.simulation.settle(100_000)
  world.check()

  for name in names {
    node = world.simulation.node(name) else panic("every shelter was restarted")
    expect node.replica.changes == world.ever_seen  // Rules 6 and 4.

    // Rule 7.
    for _, action in world.ever_seen {
      if action is :correct(made) and not world.overwritten.has(made.value) {
        expect details.values(node.replica, made.record, :phone).has(made.value)
      }
    }
  }
}
