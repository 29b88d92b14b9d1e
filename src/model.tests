// Checks whole runs against a slow model that's written from the spec, and shares no code with the
// nodes. The rules' numbers are those in NOTES.md.
import random
import ./changes { Action, Correction, Field, Id, ShelterName }
import ./details
import ./disk { Percent }
import ./evidence
import ./groups
import ./journal { PowerCut }
import ./network { Conditions, Delays }
import ./node { Refusal, Request }
import ./replica { Replica }
import ./shelter { ShelterIsDown }
import ./simulation { Simulation }
import ./verdicts { Verdict }
import ./wording

const names: List<ShelterName> = ["a", "b", "c", "d"]
const fields: List<Field> = [:name, :phone]

type Step =
  | register
  | same_person
  | deny
  | retract
  | correct
  | crash
  | tear
  | restart
  | partition
  | wait

// The model: every registration starts alone, and each standing claim merges two groups.
fn merged_groups(changes: Map<Id, Action>) -> List<List<Id>> {
  var result = List<List<Id>>()
  for id, action in changes {
    if action is :register(_) and not result.any(group => group.has(id)) { result.push([id]) }
    if action is :same_person(first, second, _) and not changes.values().has(:retract(id)) {
      touching = result.filter(group => group.has(first) or group.has(second))
      result.retain(group => not touching.has(group))
      result.push(Set.of(touching.flat_map(group => copy group) + [first, second]).keys().sorted())
    }
  }

  result
}

fn expected_groups(changes: Map<Id, Action>) -> List<List<Id>> {
  merged_groups(changes).filter(group => group.any(id => changes.has(id))).sorted()
}

fn expected_disputes(changes: Map<Id, Action>) -> List<Id> {
  all = merged_groups(changes)
  changes.keys().sorted().filter(id => {
    changes[id] is :different_people(first, second, _)
      and all.any(group => group.has(first) and group.has(second))
      and not changes.values().has(:retract(id))
  })
}

// For each correction, all that came before it: the corrections to that detail which its author
// held, and all that came before those. It's kept by the model, and never read from a change.
type History = Map<Id, Set<Id>>

fn corrections(changes: Map<Id, Action>, record: Id, field: Field) -> List<(Id, Text)> {
  changes
    .filter_map((id, action) => {
      :correct(made) = action else return none
      if made.record == record and made.field == field { (id, made.value) } else { none }
    })
    .sorted()
}

// What comes before a correction that's made by a shelter which holds these changes.
fn heard_of(changes: Map<Id, Action>, history: History, record: Id, field: Field) -> Set<Id> {
  Set.of(corrections(changes, record, field).flat_map(one => history[one.0].keys() + [one.0]))
}

// A correction is on show unless it came before another that has arrived.
fn expected_values(
  changes: Map<Id, Action>,
  history: History,
  record: Id,
  field: Field,
) -> List<Text> {
  all = corrections(changes, record, field)
  shown = all.filter(one => not all.any(other => history[other.0].has(one.0)))
  if not shown.is_empty() { return Set.of(shown.map(one => one.1)).keys() }
  :register(given) = changes[record] else panic("only a registration has details")
  [Map.of_pairs(given).get(field) else ""]
}

type Outcome = made(Action) | refused(Refusal)

// What a shelter that holds these changes has to do with a request.
fn expected_outcome(
  changes: Map<Id, Action>,
  history: History,
  name: Str,
  request: Request,
) -> Outcome {
  records = changes.keys().filter(id => changes[id] is :register(_))
  standing = changes.keys().filter(id => not changes.values().has(:retract(id)))
  match request {
    :register(given) if given.all(detail => detail.1.trim() == "") => :refused(:no_details)
    :register(given) => :made(:register(given))
    :same_person(record, _, _) | :different_people(record, _, _) | :correct(record, _, _)
      if not records.has(record) => :refused(:unknown_registration(record))
    :same_person(_, record, _) | :different_people(_, record, _) if not records.has(record) =>
      :refused(:unknown_registration(record))
    :same_person(first, second, _) | :different_people(first, second, _) if first == second =>
      :refused(:same_registration)
    :same_person(first, second, reason) => {
      for id in standing {
        :same_person(a, b, _) = changes[id] else continue
        if id.shelter == name and Set.of([a, b]) == Set.of([first, second]) {
          return :refused(:repeated_verdict(id))
        }
      }

      all = expected_groups(changes)
      joined = Set.of(all.filter(group => group.has(first) or group.has(second)))
      for id in standing.sorted() {
        :different_people(a, b, why) = changes[id] else continue
        if joined.size == 2
            and Set.of(all.filter(group => group.has(a) or group.has(b))) == joined {
          denial = Verdict { id, kind: :different, first: a, second: b, reason: why }
          return :refused(:kept_apart(denial))
        }
      }

      :made(:same_person(first, second, reason))
    }
    :different_people(first, second, reason) => {
      for id in standing {
        :different_people(a, b, _) = changes[id] else continue
        if id.shelter == name and Set.of([a, b]) == Set.of([first, second]) {
          return :refused(:repeated_verdict(id))
        }
      }

      :made(:different_people(first, second, reason))
    }
    :retract(id)
      if changes.get(id) is not some(:same_person(_, _, _) | :different_people(_, _, _)) =>
        :refused(:unknown_verdict(id))
    :retract(id) if not standing.has(id) => :refused(:already_retracted(id))
    :retract(id) => :made(:retract(id))
    :correct(record, field, value) => {
      earlier = heard_of(changes, history, record, field)
      replaces = names.filter_map(author => earlier.keys().filter(id => id.shelter == author).max())
      :made(:correct(Correction { record, field, value, replaces }))
    }
  }
}

type World {
  simulation: Simulation,
  rng: random.Rng,
  asked: Map<Id, Action> = Map(),  // What the model says that each id should name.
  history: History = Map(),
  ever_seen: Set<Id> = Set(),
  held: Map<Text, List<Id>> = Map(),  // What each shelter has confirmed or shown.
  may_tear: Set<Text> = Set(),        // The shelters that were told to crash in their next save.
  // Each value that a shelter was showing when it agreed to correct that detail.
  overwritten: Set<Text> = Set(),
}

fn World.take_step(edit self, number: Int) {
  name = names[@rng.below(names.size)]
  record = @any_id(action => action is :register(_))
  field = fields[@rng.below(fields.size)]
  match Step.all[@rng.below(Step.all.size)] {
    :register => if @asked.count((_, action) => action is :register(_)) < 6 {
      @ask(name, :register([(:note, " "), (field, if @rng.below(8) == 0 { "" } else { "Ana" })]))
    }
    :same_person =>
      @ask(name, :same_person(record, @any_id(action => action is :register(_)), "{number}"))
    :deny =>
      @ask(name, :different_people(record, @any_id(action => action is :register(_)), "{number}"))
    :retract => {
      made = @any_id(action => action is :same_person(_, _, _) | :different_people(_, _, _))
      @ask(name, :retract(made))
    }
    :correct => @ask(name, :correct(record, field, "{number}"))
    :crash => if @rng.below(3) == 0 {
      @simulation.crash(name)
      _ = @may_tear.swap_remove(name)
    }
    :tear => if @rng.below(3) == 0 {
      @simulation.crash_in_next_save(name, min(@rng.below(150), 100))
      @may_tear.add(name)
    }
    :restart => for each in names {
      if each == name or @simulation.node(each) is none { @simulation.restart(each) }
    }
    :partition => @simulation.partition([@rng.sample(names, @rng.below(3))])
    :wait => @simulation.wait(@rng.below(12))
  }
}

// Now and then it's the id of the wrong kind of change.
fn World.any_id(edit self, is_wanted: fn(Action) -> Bool) -> Id {
  is_any_kind = @rng.below(10) == 0
  ids = @asked.filter_map((id, action) => if is_any_kind or is_wanted(action) { id } else { none })
  @rng.choice(ids) else Id { shelter: "nobody", serial: 1 }
}

fn World.ask(edit self, name: ShelterName, request: Request) {
  node = @simulation.node(name) else {
    expect @simulation.submit(name, request) fails ShelterIsDown {}
    return
  }

  changes = copy node.replica.changes
  match expected_outcome(changes, @history, name, request) {
    :refused(refusal) => {
      expect @simulation.submit(name, request) fails Refusal(given) and given == refusal
      expect @simulation.node(name)?.replica.changes == changes
    }
    :made(action) => {
      id = Id { shelter: name, serial: changes.count((own, _) => own.shelter == name) + 1 }
      expect not @ever_seen.has(id)  // Rule 5. Only an id whose save was lost is used again.
      @asked[id] = action
      if action is :correct(made) {
        @overwritten.extend(expected_values(changes, @history, made.record, made.field))
        @history[id] = heard_of(changes, @history, made.record, made.field)
      }

      confirmed = @simulation.submit(name, request) catch PowerCut(_) {
        expect @may_tear.swap_remove(name)
        return
      }

      expect confirmed == id
      @held.get_or_insert(name, []).push(id)
    }
  }
}

fn World.check(edit self) {
  for name in names {
    node = @simulation.node(name) else continue
    changes = node.replica.changes

    // Rule 5, and so rule 3, since a retraction is a change.
    expect @held.get_or_insert(name, []).all(id => changes.has(id))
    @held[name] = changes.keys()
    @ever_seen.extend(changes.keys())
    for id, action in changes { expect @asked.get(id) == action }

    // Rules 1 and 2.
    expect groups.all_groups(node.replica).map(group => group.members) == expected_groups(changes)

    // Rule 12.
    expect evidence.disputes(node.replica).map(dispute => dispute.denial.id)
      == expected_disputes(changes)

    // Rules 7 and 8.
    for record in changes.keys().filter(id => changes[id] is :register(_)) {
      for field in fields {
        expect details.values(node.replica, record, field)
          == expected_values(changes, @history, record, field)
      }
    }
  }
}

// All that staff can be shown.
fn lookups(replica: Replica) -> List<Text> {
  wording.list_groups(replica)
    + wording.review(replica)
    + wording.find(replica, "ana")
    + replica.changes.keys().sorted().flat_map(id => wording.find(replica, "{id}"))
}

test "every rule holds through a long run of faults" (seed: u32, repeat: Percent, longest: u8) {
  var world = World { simulation: Simulation.new(names, seed), rng: random.new(seed) }
  delays = Delays { shortest: 1, longest: u32(longest) + 1 }
  world.simulation.set_conditions(Conditions { loss: world.rng.below(70), repeat, delays })
  world.simulation.crash_chance = world.rng.below(5)
  for number in 0..200 {
    world.take_step(number)
    world.check()
  }

  world.simulation.partition([])
  for name in names {
    world.simulation.crash(name)
    world.simulation.restart(name)
  }

  expect world.simulation.settle(100_000)
  world.check()

  nodes = names.map(name => world.simulation.node(name) else panic("every shelter was restarted"))
  for node in nodes {
    expect Set.of(node.replica.changes.keys()) == world.ever_seen  // Rule 6.
    expect lookups(node.replica) == lookups(nodes[0].replica)      // Rule 4.

    // Rule 7.
    for _, action in node.replica.changes {
      if action is :correct(made) and not world.overwritten.has(made.value) {
        expect details.values(node.replica, made.record, made.field).has(made.value)
      }
    }
  }
}

// The run above seldom corrects one detail often enough for a shelter to miss a step of its
// history.
test "a detail is right at every shelter, whichever of its corrections have arrived" (seed: u32) {
  var world = World { simulation: Simulation.new(names, seed), rng: random.new(seed) }
  world.ask("a", :register([(:name, "Ana")]))
  expect world.simulation.settle(100)

  delays = Delays { shortest: 1, longest: 6 }
  world.simulation.set_conditions(Conditions { loss: 50, repeat: 10, delays })
  for number in 0..20 {
    name = names[world.rng.below(names.size)]
    world.ask(name, :correct(Id { shelter: "a", serial: 1 }, :phone, "{number}"))
    world.simulation.wait(world.rng.below(4))
    world.check()
  }
}
