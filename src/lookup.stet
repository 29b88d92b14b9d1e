// What staff see. It depends only on the changes that a shelter holds, and not on their order.
import printf
import ./changes { Field, Id }
import ./details
import ./evidence { Claim }
import ./groups { Group }
import ./matching { Query }
import ./replica { Replica }

// One line for each group.
pub fn list_groups(replica: Replica) -> List<Text> {
  all = groups.all_groups(replica)
  if all.is_empty() { return ["no registrations"] }
  all.map(group => {
    members = group.members.map(member => "{member} {short_name(replica, member)}")
    "group {group.name()}: {members.join(", ")}"
  })
}

// The whole story of each group that matches a registration's id, or a search of one detail.
pub fn find(replica: Replica, query: Str) -> List<Text> {
  records = if Id.parse(query) is some(id) and replica.knows_of_registration(id) {
    List.filled(1, id)
  } else {
    details.search(replica, read_query(query))
  }

  if records.is_empty() { return ["nobody matches {quoted(query)}"] }
  groups.groups_of(replica, records).flat_map(group => describe_group(replica, group))
}

// It's for a name, unless it begins with a detail, as in phone=555.
fn read_query(query: Str) -> Query {
  if query.cut('=') is (name, some(rest)) and Field.from_name(name) is some(field) {
    return Query.new(field, rest)
  }

  Query.new(:name, query)
}

fn describe_group(replica: Replica, group: Group) -> List<Text> {
  var lines: List<Text> = [
    "group {group.name()}, {group.members.size.with_noun("registration", "registrations")}",
  ]
  for member in group.members { lines.push("  {member}: {describe_record(replica, member)}") }

  claims = evidence.claims_about(replica, group)
  for (heading, is_retracted) in [("held together by", false), ("no longer claimed", true)] {
    listed = claims.filter(each => (each.status is :retracted(_)) == is_retracted)
    if not listed.is_empty() { lines.push("  {heading}:") }
    for each in listed { lines.push("    {describe_claim(each)}") }
  }

  lines
}

fn describe_record(replica: Replica, record: Id) -> Text {
  if not replica.has_registration(record) { return "not received yet" }
  parts =
    Field.all.filter_map(field => "{field.name} {try describe_detail(replica, record, field)}")
  if parts.is_empty() { "no details" } else { parts.join(", ") }
}

fn short_name(replica: Replica, record: Id) -> Text {
  if not replica.has_registration(record) { return "(not received yet)" }
  describe_detail(replica, record, :name) else "(no name)"
}

fn describe_detail(replica: Replica, record: Id, field: Field) -> Text? {
  values = details.values(replica, record, field)
  if values == [""] { return none }
  shown = values.map(value => quoted(value)).join(" or ")
  if values.size > 1 { "{shown} (in conflict)" } else { shown }
}

fn describe_claim(made: Claim) -> Text {
  reason = if made.reason.is_empty() { "" } else { " {quoted(made.reason)}" }
  status = match made.status {
    :only_link => "the only link"
    :backed_up => "another chain also links them"
    :retracted(retractions) => "retracted by {retractions.map(id => "{id}").join(" and ")}"
  }

  "{made.id}: {made.first} = {made.second}{reason} ({status})"
}

// Escapes the text as in a script, so that no part of it can pass for the rest of an answer.
fn quoted(text: Str) -> Text {
  escaped = printf.replace_control_chars(text).replace(`\`, `\\`).replace(`"`, `\"`)
  "\"{escaped}\""
}
