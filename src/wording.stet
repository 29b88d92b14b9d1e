// What staff see. It depends only on the changes that a shelter holds, and not on their order.
import printf
import ./changes { Field, Id }
import ./details
import ./duplicates { Suggestion }
import ./evidence { Claim, Denial, Dispute }
import ./groups { Group }
import ./replica { Replica }
import ./search
import ./verdicts { Verdict }

// One line for each group.
pub fn list_groups(replica: Replica) -> List<Text> {
  all = groups.all_groups(replica)
  if all.is_empty() { return ["no registrations"] }
  all.map(group => {
    members = group.members.map(member => "{member} {short_name(replica, member)}")
    "group {group.name()}: {members.join(", ")}"
  })
}

// The whole story of each group that matches a registration's id, or a search of one detail.
pub fn find(replica: Replica, typed: Str) -> List<Text> {
  match search.find(replica, typed) {
    :found(found) => found.flat_map(group => describe_group(replica, group))
    :nobody => ["nobody matches {quoted(typed)}"]
    :mistyped => ["refused: search one detail, as in find phone=555-0199"]
  }
}

// What staff should look into: the denials that are disputed, and then the likely duplicates.
pub fn review(replica: Replica) -> List<Text> {
  lines = evidence.disputes(replica).map(dispute => describe_dispute(dispute))
    + duplicates.likely(replica).map(pair => describe_suggestion(replica, pair))
  if lines.is_empty() { ["nothing to review"] } else { lines }
}

fn describe_group(replica: Replica, group: Group) -> List<Text> {
  var lines: List<Text> = [
    "group {group.name()}, {group.members.size.with_noun("registration", "registrations")}",
  ]
  for member in group.members { lines.push("  {member}: {describe_record(replica, member)}") }

  claims = evidence.claims_about(replica, group)
  for (heading, is_retracted) in [("held together by", false), ("no longer claimed", true)] {
    listed = claims.filter(each => (each.status is :retracted(_)) == is_retracted)
    if not listed.is_empty() { lines.push("  {heading}:") }
    for each in listed { lines.push("    {describe_claim(each)}") }
  }

  denied = evidence.denials_about(replica, group)
  if not denied.is_empty() { lines.push("  different people:") }
  for denial in denied { lines.push("    {describe_denial(denial)}") }

  lines
}

fn describe_record(replica: Replica, record: Id) -> Text {
  if not replica.has_registration(record) { return "not received yet" }
  parts =
    Field.all.filter_map(field => "{field.name} {try describe_detail(replica, record, field)}")
  if parts.is_empty() { "no details" } else { parts.join(", ") }
}

fn short_name(replica: Replica, record: Id) -> Text {
  if not replica.has_registration(record) { return "(not received yet)" }
  describe_detail(replica, record, :name) else "(no name)"
}

fn describe_detail(replica: Replica, record: Id, field: Field) -> Text? {
  values = details.values(replica, record, field)
  if values == [""] { return none }
  shown = values.map(value => quoted(value)).join(" or ")
  if values.size > 1 { "{shown} (in conflict)" } else { shown }
}

fn describe_claim(made: Claim) -> Text {
  status = match made.status {
    :only_link => "the only link"
    :backed_up => "another chain also links them"
    :retracted(retractions) => describe_retractions(retractions)
  }

  describe_verdict(made.verdict, status)
}

fn describe_denial(denial: Denial) -> Text {
  status = match denial.status {
    :kept_apart => "kept apart"
    :disputed(chain) => describe_chain(chain)
    :retracted(retractions) => describe_retractions(retractions)
  }

  describe_verdict(denial.verdict, status)
}

fn describe_dispute(dispute: Dispute) -> Text {
  describe_verdict(dispute.denial, describe_chain(dispute.chain))
}

fn describe_verdict(verdict: Verdict, status: Str) -> Text {
  sign = if verdict.kind == :same { "=" } else { "!=" }
  reason = if verdict.reason.is_empty() { "" } else { " {quoted(verdict.reason)}" }
  "{verdict.id}: {verdict.first} {sign} {verdict.second}{reason} ({status})"
}

fn describe_suggestion(replica: Replica, pair: Suggestion) -> Text {
  (first, second) = (short_name(replica, pair.first), short_name(replica, pair.second))
  agreeing = pair.agreeing.map(detail => detail.name).join(", ")
  "maybe {pair.first} {first} = {pair.second} {second} ({agreeing})"
}

fn describe_chain(chain: [Id]) -> Text {
  "disputed: linked by {chain.map(id => "{id}").join(", ")}"
}

fn describe_retractions(retractions: [Id]) -> Text {
  "retracted by {retractions.map(id => "{id}").join(" and ")}"
}

// Escapes the text as in a script, so that no part of it can pass for the rest of an answer.
fn quoted(text: Str) -> Text {
  escaped = printf.replace_control_chars(text).replace(`\`, `\\`).replace(`"`, `\"`)
  "\"{escaped}\""
}
