// Carries out a script's commands on a simulation. src/wording.stet words the answers.
import ./acceptance
import ./changes { ShelterName }
import ./duplicates
import ./journal { PowerCut }
import ./node { Refusal, Request }
import ./replica { Replica }
import ./script { Command, Mistake, StaffCommand }
import ./shelter { ShelterIsDown }
import ./simulation { Simulation }
import ./wording

pub data NotSettled { ticks: Int }

// It has no simulation until the script names its shelters.
pub type Session { seed: Int, pub readonly simulation: Simulation? = none }

pub fn Session.new(seed: Int) -> Session { Session { seed } }

// Returns the lines to print.
pub fn Session.run_line(edit self, line: Str) -> List<Text> {
  command = script.parse(line) else return []
  if edit @simulation is some(simulation) { return run(edit simulation, command) }
  :shelters(names) = command else fail Mistake { message: "begin with: shelters NAME..." }
  @simulation = Simulation.new(names, @seed)
  []
}

fn run(edit simulation: Simulation, command: Command) -> List<Text> {
  for name in shelters_named(command) {
    if not simulation.names().has(name) { fail Mistake { message: "no shelter is called {name}" } }
  }

  match command {
    :shelters(_) => fail Mistake { message: "the shelters have already been named" }
    :staff(name, asked) =>
      return answer_staff(edit simulation, name, asked).map(line => "{name}: {line}")
    :network(conditions, crash_chance) => {
      simulation.set_conditions(conditions)
      simulation.crash_chance = crash_chance
    }
    :partition(parts) => simulation.partition(parts)
    :crash(name) => simulation.crash(name)
    :crash_in_save(name, kept) => simulation.crash_in_next_save(name, kept)
    :restart(name) => {
      simulation.crash(name)
      simulation.restart(name)
    }
    :wait(ticks) => simulation.wait(ticks)
    :settle(ticks) => if not simulation.settle(ticks) { fail NotSettled { ticks } }
    :status => return wording.status(simulation)
  }

  []
}

fn shelters_named(command: Command) -> List<ShelterName> {
  match command {
    :staff(name, _) | :crash(name) | :crash_in_save(name, _) | :restart(name) => [name]
    :partition(parts) => parts.flat_map(part => copy part)
    :shelters(_) | :network(_, _) | :wait(_) | :settle(_) | :status => []
  }
}

fn answer_staff(edit simulation: Simulation, name: Str, asked: StaffCommand) -> List<Text> {
  {
    match asked {
      :find(query) => wording.find(replica_at(simulation, name), query)
      :groups => wording.list_groups(replica_at(simulation, name))
      :review => wording.review(replica_at(simulation, name))
      :submit(request) => [answer_request(edit simulation, name, request)]
      :accept(reason) => accept(edit simulation, name, reason)
    }
  } catch ShelterIsDown(_) {
    [wording.shelter_is_down]
  }
}

fn answer_request(edit simulation: Simulation, name: Str, request: Request) -> Text {
  // It only confirms a change once it has been given its id, and so the change is on the disk.
  claim before wording.confirmation(_, described, id) {
    any Simulation.submit(_, shelter, asked) returned saved {
      shelter == name and asked == described and saved == id
    }
  }

  {
    id = simulation.submit(name, request)
    wording.confirmation(replica_at(simulation, name), request, id)
  } catch failure {
    match failure {
      Refusal(refusal) => wording.refused(refusal)
      PowerCut(_) => wording.crashed_while_saving
      ShelterIsDown(down) => fail down
    }
  }
}

// Claims each of the review's surest pairs as if staff had typed it, unless its set is in doubt.
fn accept(edit simulation: Simulation, name: Str, reason: Str) -> List<Text> {
  // It takes the list once, before it changes anything.
  claim duplicates.likely.calls.size <= 1
  claim before duplicates.likely(replica, scope) {
    scope == :surest
      and if (old simulation).node(name) returns some(node) {
        replica.changes == node.replica.changes
      }
  }

  // It judges the whole list once too, and claims no pair that the plan leaves to staff.
  claim acceptance.plan.calls.size <= 1
  claim before acceptance.plan(replica, judged) {
    (any duplicates.likely(_, _) returned listed { judged == listed })
      and if (old simulation).node(name) returns some(node) {
        replica.changes == node.replica.changes
      }
  }

  claim before Simulation.submit(_, _, request) {
    request is :same_person(first, second, _)
      and any acceptance.plan(_, _) returned planned { planned.has(:join(first, second)) }
  }

  // All that it asks for is claims of those pairs, each in its order, with the reason, at this
  // shelter.
  claim before Simulation.submit(_, shelter, request) {
    shelter == name and any duplicates.likely(_, _) returned listed {
      any pair in listed { request == :same_person(pair.first, pair.second, reason) }
    }
  }

  pairs = duplicates.likely(replica_at(simulation, name), :surest)
  if pairs.is_empty() { return [wording.nothing_to_accept] }

  steps = acceptance.plan(replica_at(simulation, name), pairs)
  var lines = List<Text>()
  for step in steps {
    lines.push(match step {
      :join(first, second) =>
        answer_request(edit simulation, name, :same_person(first, second, reason))
      :leave(ids, doubt) => wording.left_to_staff(ids, doubt)
    })

    if simulation.node(name) is none { break }  // It crashed in that save.
  }

  lines
}

fn replica_at(simulation: Simulation, name: Str) -> read Replica {
  (simulation.node(name) else fail ShelterIsDown {}).replica
}
