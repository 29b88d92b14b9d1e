// Words every answer to a command. What a shelter shows depends only on the changes that it holds,
// and not on their order.
import printf
import ./acceptance { Doubt }
import ./changes { Field, Id }
import ./details
import ./duplicates { Suggestion }
import ./evidence { Claim, Denial, Dispute }
import ./groups { Group }
import ./node { Refusal, Request }
import ./replica { Replica }
import ./search
import ./simulation { Simulation }
import ./verdicts { Verdict }

pub const shelter_is_down = "no answer: the shelter is down"
pub const crashed_while_saving = "crashed while saving, so the change may or may not have been kept"
pub const nothing_to_accept = "nothing to accept"

// The replica already holds the change that was made, which has this id.
pub fn confirmation(replica: Replica, request: Request, id: Id) -> Text {
  match request {
    :register(_) => "registered {id}"
    :same_person(first, second, _) => "claim {id} says {first} = {second}"
    :different_people(first, second, _) => denial_says(id, first, second)
    :correct(record, field, _) => "{id} corrects the {field.name} of {record}"
    :retract(verdict_id) => "{id} retracts {verdict_id}{effect_of_retracting(replica, verdict_id)}"
  }
}

fn effect_of_retracting(replica: Replica, verdict_id: Id) -> Text {
  // Retracting a denial changes no group, so there's no more to say.
  :same_person(first, second, _) = replica.changes[verdict_id] else return ""
  if groups.group_of(replica, first).members.has(second) {
    "; {first} and {second} are still linked by other claims"
  } else {
    "; {first} and {second} are now in separate groups"
  }
}

fn denial_says(id: Id, first: Id, second: Id) -> Text { "denial {id} says {first} != {second}" }

// Staff are told of a "claim" even where the verdict is a denial.
pub fn refused(refusal: Refusal) -> Text {
  why = match refusal {
    :no_details => "a registration needs at least one detail"
    :unknown_registration(id) => "this shelter has no registration {id}"
    :same_registration => "a claim needs two different registrations"
    :repeated_verdict(id) => "this shelter already claims that, in {id}"
    :kept_apart(denial) => denial_says(denial.id, denial.first, denial.second)
    :unknown_verdict(id) => "this shelter has no claim {id}"
    :already_retracted(id) => "{id} is already retracted"
  }

  "refused: {why}"
}

pub fn left_to_staff(ids: [Id], doubt: Doubt) -> Text {
  why = match doubt {
    :denial(id) => "denial {id}"
    :retracted_claim(id) => "retracted claim {id}"
    :too_many(count) => count_registrations(count)
  }

  "left to staff: {join_ids(ids, ", ")} ({why})"
}

pub fn status(simulation: Simulation) -> List<Text> {
  traffic = simulation.network.traffic
  var lines: List<Text> = [
    "tick {simulation.network.now}: {traffic.sent} sent, {traffic.repeated} repeated, "
      + "{traffic.lost} lost, {traffic.arrived} arrived, "
      + simulation.crash_count.with_noun("crash", "crashes"),
  ]
  var views = Set<List<List<Id>>>()
  for name in simulation.names() {
    node = simulation.node(name) else {
      lines.push("{name}: down")
      continue
    }

    view = groups.all_groups(node.replica).map(group => group.members)
    change_count = node.replica.changes.size.with_noun("change", "changes")
    lines.push("{name}: {change_count}, {view.size.with_noun("group", "groups")}")
    views.add(view)
  }

  if views.size == 1 { lines.push("the running shelters show the same groups") }
  if views.size > 1 { lines.push("the running shelters show different groups") }
  lines
}

// One line for each group.
pub fn list_groups(replica: Replica) -> List<Text> {
  all = groups.all_groups(replica)
  if all.is_empty() { return ["no registrations"] }
  all.map(group => {
    members = group.members.map(member => "{member} {short_name(replica, member)}")
    "group {group.name()}: {members.join(", ")}"
  })
}

// The whole story of each group that matches a registration's id, or a search of one detail.
pub fn find(replica: Replica, typed: Str) -> List<Text> {
  match search.find(replica, typed) {
    :found(found) => found.flat_map(group => describe_group(replica, group))
    :nobody => ["nobody matches {quoted(typed)}"]
    :mistyped => ["refused: search one detail, as in find phone=555-0199"]
  }
}

// What staff should look into: the denials that are disputed, and then the likely duplicates.
pub fn review(replica: Replica) -> List<Text> {
  lines = evidence.disputes(replica).map(dispute => describe_dispute(dispute))
    + duplicates.likely(replica).map(pair => describe_suggestion(replica, pair))
  if lines.is_empty() { ["nothing to review"] } else { lines }
}

fn describe_group(replica: Replica, group: Group) -> List<Text> {
  var lines: List<Text> = ["group {group.name()}, {count_registrations(group.members.size)}"]
  for member in group.members { lines.push("  {member}: {describe_record(replica, member)}") }

  claims = evidence.claims_about(replica, group)
  for (heading, is_retracted) in [("held together by", false), ("no longer claimed", true)] {
    listed = claims.filter(each => (each.status is :retracted(_)) == is_retracted)
    if not listed.is_empty() { lines.push("  {heading}:") }
    for each in listed { lines.push("    {describe_claim(each)}") }
  }

  denied = evidence.denials_about(replica, group)
  if not denied.is_empty() { lines.push("  different people:") }
  for denial in denied { lines.push("    {describe_denial(denial)}") }

  lines
}

fn describe_record(replica: Replica, record: Id) -> Text {
  if not replica.has_registration(record) { return "not received yet" }
  parts =
    Field.all.filter_map(field => "{field.name} {try describe_detail(replica, record, field)}")
  if parts.is_empty() { "no details" } else { parts.join(", ") }
}

fn short_name(replica: Replica, record: Id) -> Text {
  if not replica.has_registration(record) { return "(not received yet)" }
  describe_detail(replica, record, :name) else "(no name)"
}

fn describe_detail(replica: Replica, record: Id, field: Field) -> Text? {
  values = details.values(replica, record, field)
  if values == [""] { return none }
  shown = values.map(value => quoted(value)).join(" or ")
  if values.size > 1 { "{shown} (in conflict)" } else { shown }
}

fn describe_claim(made: Claim) -> Text {
  status = match made.status {
    :only_link => "the only link"
    :backed_up => "another chain also links them"
    :retracted(retractions) => describe_retractions(retractions)
  }

  describe_verdict(made.verdict, status)
}

fn describe_denial(denial: Denial) -> Text {
  status = match denial.status {
    :kept_apart => "kept apart"
    :disputed(chain) => describe_chain(chain)
    :retracted(retractions) => describe_retractions(retractions)
  }

  describe_verdict(denial.verdict, status)
}

fn describe_dispute(dispute: Dispute) -> Text {
  describe_verdict(dispute.denial, describe_chain(dispute.chain))
}

fn describe_verdict(verdict: Verdict, status: Str) -> Text {
  sign = if verdict.kind == :same { "=" } else { "!=" }
  reason = if verdict.reason.is_empty() { "" } else { " {quoted(verdict.reason)}" }
  "{verdict.id}: {verdict.first} {sign} {verdict.second}{reason} ({status})"
}

fn describe_suggestion(replica: Replica, pair: Suggestion) -> Text {
  (first, second) = (short_name(replica, pair.first), short_name(replica, pair.second))
  agreeing = pair.agreeing.map(detail => detail.name).join(", ")
  "maybe {pair.first} {first} = {pair.second} {second} ({agreeing})"
}

fn describe_chain(chain: [Id]) -> Text { "disputed: linked by {join_ids(chain, ", ")}" }

fn describe_retractions(retractions: [Id]) -> Text {
  "retracted by {join_ids(retractions, " and ")}"
}

fn join_ids(ids: [Id], separator: Str) -> Text { ids.map(id => "{id}").join(separator) }

fn count_registrations(count: Size) -> Text { count.with_noun("registration", "registrations") }

// Escapes the text as in a script, so that no part of it can pass for the rest of an answer.
fn quoted(text: Str) -> Text {
  escaped = printf.replace_control_chars(text).replace(`\`, `\\`).replace(`"`, `\"`)
  "\"{escaped}\""
}
