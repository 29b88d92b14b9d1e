import ./groups
import ./network { Conditions, Delays }
import ./node { ticks_between_summaries }
import ./samples { ask_to_claim, ask_to_register, id }

const max_ticks = 10_000

fn Simulation.group_count(self, name: Str) -> Int {
  node = @node(name) else panic("{name} is down")
  groups.all_groups(node.replica).size
}

// Every shelter holds the registrations a-1 and b-1.
fn two_registrations() -> Simulation {
  var simulation = Simulation.new(["a", "b", "c"], 1)
  for name in ["a", "b"] { _ = simulation.submit(name, ask_to_register("Ana")) }
  expect simulation.settle(max_ticks)
  simulation
}

test "a claim that arrives long after its retraction doesn't come back, even across a restart" {
  var simulation = two_registrations()
  simulation.set_conditions(Conditions {
    repeat: 100,
    delays: Delays { shortest: 200, longest: 200 },
  })

  made = simulation.submit("a", ask_to_claim("a-1", "b-1"))
  simulation.set_conditions(Conditions {})
  _ = simulation.submit("a", :retract(made))

  for _ in 0..250 {
    simulation.wait(1)
    simulation.crash("b")
    simulation.restart("b")
    expect simulation.group_count("b") == 2 and simulation.group_count("c") == 2
  }
}

test "a change spreads through a peer after its author is gone" {
  var simulation = two_registrations()
  simulation.partition([["c"]])
  _ = simulation.submit("a", ask_to_claim("a-1", "b-1"))
  expect simulation.settle(max_ticks)
  expect simulation.group_count("c") == 2

  simulation.crash("a")
  simulation.partition([])
  expect simulation.settle(max_ticks)
  expect simulation.group_count("c") == 1
  expect simulation.submit("a", ask_to_register("Bo")) fails ShelterIsDown {}
}

test "any two shelters catch up by themselves, however many others are out of reach" {
  names = List.filled_by(each(2..=11), at => ShelterName("s{at}"))
  for other in names[1..] {
    var simulation = Simulation.new(names, 1)
    simulation.partition([["s0"]])
    for name in [names[0], other] { _ = simulation.submit(name, ask_to_register("Ana")) }

    simulation.partition([["s0", other]])
    simulation.wait(names.size * ticks_between_summaries + 2)
    expect simulation.group_count("s0") == 2 and simulation.group_count(other) == 2
  }
}

test "a change that was saved but never announced still spreads, and keeps its id" {
  var simulation = two_registrations()
  simulation.crash_in_next_save("c", 100)
  expect simulation.submit("c", ask_to_register("Bo")) fails PowerCut {}
  expect simulation.node("c") is none

  simulation.restart("c")
  expect simulation.submit("c", ask_to_register("Cy")) == id("c-2")
  expect simulation.settle(max_ticks)
  expect simulation.group_count("a") == 4
}

test "shelters catch up while they keep crashing" (seed: u32) {
  var simulation = Simulation.new(["a", "b", "c"], seed)
  simulation.set_conditions(Conditions { loss: 100 })
  for name in ["a", "b", "c"] { _ = simulation.submit(name, ask_to_register("Ana")) }
  expect not simulation.settle(50)

  simulation.set_conditions(Conditions { loss: 20 })
  simulation.crash_chance = 5
  simulation.wait(1000)
  expect simulation.crash_count > 0
  for name in ["a", "b", "c"] {
    simulation.restart(name)
    expect simulation.group_count(name) == 3
  }
}

test "settling waits for shelters that crashed at random, but not for one that was stopped" {
  var simulation = two_registrations()
  simulation.crash_chance = 100
  simulation.wait(1)
  expect simulation.names().all(name => simulation.node(name) is none)

  simulation.crash("c")
  expect simulation.settle(max_ticks)
  expect simulation.names().map(name => simulation.node(name) is not none) == [true, true, false]
}
