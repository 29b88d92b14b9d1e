// Carries out a script's commands on a simulation, and words the answers.
import ./acceptance { Doubt }
import ./changes { Action, Id, ShelterName }
import ./duplicates
import ./groups
import ./journal { PowerCut }
import ./node { Refusal, Request }
import ./replica { Replica }
import ./script { Command, Mistake, StaffCommand }
import ./shelter { ShelterIsDown }
import ./simulation { Simulation }
import ./wording

pub data NotSettled { ticks: Int }

// It has no simulation until the script names its shelters.
pub type Session { seed: Int, pub readonly simulation: Simulation? = none }

pub fn Session.new(seed: Int) -> Session { Session { seed } }

// Returns the lines to print.
pub fn Session.run_line(edit self, line: Str) -> List<Text> {
  command = script.parse(line) else return []
  if edit @simulation is some(simulation) { return run(edit simulation, command) }
  :shelters(names) = command else fail Mistake { message: "begin with: shelters NAME..." }
  @simulation = Simulation.new(names, @seed)
  []
}

fn run(edit simulation: Simulation, command: Command) -> List<Text> {
  for name in shelters_named(command) {
    if not simulation.names().has(name) { fail Mistake { message: "no shelter is called {name}" } }
  }

  match command {
    :shelters(_) => fail Mistake { message: "the shelters have already been named" }
    :staff(name, asked) =>
      return answer_staff(edit simulation, name, asked).map(line => "{name}: {line}")
    :network(conditions, crash_chance) => {
      simulation.set_conditions(conditions)
      simulation.crash_chance = crash_chance
    }
    :partition(parts) => simulation.partition(parts)
    :crash(name) => simulation.crash(name)
    :crash_in_save(name, kept) => simulation.crash_in_next_save(name, kept)
    :restart(name) => {
      simulation.crash(name)
      simulation.restart(name)
    }
    :wait(ticks) => simulation.wait(ticks)
    :settle(ticks) => if not simulation.settle(ticks) { fail NotSettled { ticks } }
    :status => return status(simulation)
  }

  []
}

fn shelters_named(command: Command) -> List<ShelterName> {
  match command {
    :staff(name, _) | :crash(name) | :crash_in_save(name, _) | :restart(name) => [name]
    :partition(parts) => parts.flat_map(part => copy part)
    :shelters(_) | :network(_, _) | :wait(_) | :settle(_) | :status => []
  }
}

fn answer_staff(edit simulation: Simulation, name: Str, asked: StaffCommand) -> List<Text> {
  {
    match asked {
      :find(query) => wording.find(replica_at(simulation, name), query)
      :groups => wording.list_groups(replica_at(simulation, name))
      :review => wording.review(replica_at(simulation, name))
      :submit(request) => [answer_request(edit simulation, name, request)]
      :accept(reason) => accept(edit simulation, name, reason)
    }
  } catch ShelterIsDown(_) {
    ["no answer: the shelter is down"]
  }
}

fn answer_request(edit simulation: Simulation, name: Str, request: Request) -> Text {
  // It only confirms a change once it has been given its id, and so the change is on the disk.
  claim before describe_change(_, described, id) {
    any Simulation.submit(_, shelter, asked) returned saved {
      shelter == name and asked == described and saved == id
    }
  }

  {
    id = simulation.submit(name, request)
    describe_change(replica_at(simulation, name), request, id)
  } catch failure {
    match failure {
      Refusal(refusal) => "refused: {describe_refusal(refusal)}"
      PowerCut(_) => "crashed while saving, so the change may or may not have been kept"
      ShelterIsDown(down) => fail down
    }
  }
}

// Claims each of the review's surest pairs as if staff had typed it, unless its set is in doubt.
fn accept(edit simulation: Simulation, name: Str, reason: Str) -> List<Text> {
  // It takes the list once, before it changes anything.
  claim duplicates.likely.calls.size <= 1
  claim before duplicates.likely(replica, scope) {
    scope == :surest
      and if (old simulation).node(name) returns some(node) {
        replica.changes == node.replica.changes
      }
  }

  // It judges the whole list once too, and claims no pair that the plan leaves to staff.
  claim acceptance.plan.calls.size <= 1
  claim before acceptance.plan(replica, judged) {
    (any duplicates.likely(_, _) returned listed { judged == listed })
      and if (old simulation).node(name) returns some(node) {
        replica.changes == node.replica.changes
      }
  }

  claim before Simulation.submit(_, _, request) {
    request is :same_person(first, second, _)
      and any acceptance.plan(_, _) returned planned { planned.has(:join(first, second)) }
  }

  // All that it asks for is claims of those pairs, each in its order, with the reason, at this
  // shelter.
  claim before Simulation.submit(_, shelter, request) {
    shelter == name and any duplicates.likely(_, _) returned listed {
      any pair in listed { request == :same_person(pair.first, pair.second, reason) }
    }
  }

  pairs = duplicates.likely(replica_at(simulation, name), :surest)
  if pairs.is_empty() { return ["nothing to accept"] }

  steps = acceptance.plan(replica_at(simulation, name), pairs)
  var lines = List<Text>()
  for step in steps {
    lines.push(match step {
      :join(first, second) =>
        answer_request(edit simulation, name, :same_person(first, second, reason))
      :leave(ids, doubt) =>
        "left to staff: {ids.map(id => "{id}").join(", ")} ({describe_doubt(doubt)})"
    })

    if simulation.node(name) is none { break }  // It crashed in that save.
  }

  lines
}

fn replica_at(simulation: Simulation, name: Str) -> read Replica {
  (simulation.node(name) else fail ShelterIsDown {}).replica
}

fn describe_change(replica: Replica, request: Request, id: Id) -> Text {
  match request {
    :register(_) => "registered {id}"
    :same_person(first, second, _) => "claim {id} says {first} = {second}"
    :different_people(first, second, _) => denial_says(id, first, second)
    :correct(record, field, _) => "{id} corrects the {field.name} of {record}"
    :retract(verdict_id) => {
      // Retracting a denial changes no group, so there's no more to say.
      :same_person(first, second, _) =
        replica.changes[verdict_id] else return "{id} retracts {verdict_id}"
      is_whole = groups.group_of(replica, first).members.has(second)
      outcome = if is_whole {
        "are still linked by other claims"
      } else {
        "are now in separate groups"
      }

      "{id} retracts {verdict_id}; {first} and {second} {outcome}"
    }
  }
}

fn denial_says(id: Id, first: Id, second: Id) -> Text { "denial {id} says {first} != {second}" }

fn describe_refusal(refusal: Refusal) -> Text {
  match refusal {
    :no_details => "a registration needs at least one detail"
    :unknown_registration(id) => "this shelter has no registration {id}"
    :same_registration => "a claim needs two different registrations"
    :repeated_verdict(id) => "this shelter already claims that, in {id}"
    :kept_apart(denial) => denial_says(denial.id, denial.first, denial.second)
    :unknown_verdict(id) => "this shelter has no claim {id}"
    :already_retracted(id) => "{id} is already retracted"
  }
}

fn describe_doubt(doubt: Doubt) -> Text {
  match doubt {
    :denial(id) => "denial {id}"
    :retracted_claim(id) => "retracted claim {id}"
    :too_many(count) => count.with_noun("registration", "registrations")
  }
}

fn status(simulation: Simulation) -> List<Text> {
  traffic = simulation.network.traffic
  var lines: List<Text> = [
    "tick {simulation.network.now}: {traffic.sent} sent, {traffic.repeated} repeated, "
      + "{traffic.lost} lost, {traffic.arrived} arrived, "
      + simulation.crash_count.with_noun("crash", "crashes"),
  ]
  var views = Set<List<List<Id>>>()
  for name in simulation.names() {
    node = simulation.node(name) else {
      lines.push("{name}: down")
      continue
    }

    view = groups.all_groups(node.replica).map(group => group.members)
    change_count = node.replica.changes.size.with_noun("change", "changes")
    lines.push("{name}: {change_count}, {view.size.with_noun("group", "groups")}")
    views.add(view)
  }

  if views.size == 1 { lines.push("the running shelters show the same groups") }
  if views.size > 1 { lines.push("the running shelters show different groups") }
  lines
}
