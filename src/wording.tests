import printf
import random
import shlex
import unicode
import ./changes { Change }
import ./samples { correction, denial, id, registration, replica_of, retraction, same_person }
import ./script

test "a lookup shows the whole group and its claims, in any order of arrival" (seed: u32) {
  var changes: List<Change> = [
    registration("a-1", "Ana"),
    registration("b-1", "Hanna"),
    registration("c-1", "Bo"),
    correction("a-2", "b-1", :phone, "555", []),
    correction("b-2", "b-1", :phone, "556", []),
    correction("c-2", "c-1", :name, "", []),
    same_person("a-3", "a-1", "b-1", "same scar"),
    same_person("b-3", "b-1", "a-1"),
    same_person("b-4", "b-1", "d-1"),
    same_person("b-5", "b-1", "c-1"),
    retraction("c-3", "b-5"),
    retraction("a-4", "b-5"),
  ]
  var rng = random.new(seed)
  rng.shuffle(edit changes)
  replica = replica_of(changes)

  expect find(replica, each("an", "hanna", "b-1")) == [
    "group a-1, 3 registrations",
    `  a-1: name "Ana"`,
    `  b-1: name "Hanna", phone "555" or "556" (in conflict)`,
    "  d-1: not received yet",
    "  held together by:",
    `    a-3: a-1 = b-1 "same scar" (another chain also links them)`,
    "    b-3: b-1 = a-1 (another chain also links them)",
    "    b-4: b-1 = d-1 (the only link)",
    "  no longer claimed:",
    "    b-5: b-1 = c-1 (retracted by a-4 and c-3)",
  ]
  expect find(replica, "bo")[1] == "  c-1: no details"
  expect list_groups(replica)
    == [`group a-1: a-1 "Ana", b-1 "Hanna", d-1 (not received yet)`, "group c-1: c-1 (no name)"]
}

test "a lookup ends with the denials that touch its group, in any order of arrival" (seed: u32) {
  var changes: List<Change> = [
    registration("a-1", "Ana"),
    same_person("b-1", "a-1", "r-2"),
    same_person("a-2", "r-3", "r-2"),
    denial("a-10", "r-4", "r-2", "\"A\"\nB"),
    denial("a-9", "a-1", "r-3"),
    denial("b-2", "r-2", "a-1"),
    denial("b-3", "r-4", "r-5"),
    retraction("c-1", "b-2"),
    retraction("a-11", "b-2"),
  ]
  var rng = random.new(seed)
  rng.shuffle(edit changes)
  replica = replica_of(changes)

  expect find(replica, "ana")[4..] == [
    "  held together by:",
    "    a-2: r-3 = r-2 (the only link)",
    "    b-1: a-1 = r-2 (the only link)",
    "  different people:",
    "    a-9: a-1 != r-3 (disputed: linked by b-1, a-2)",
    `    a-10: r-4 != r-2 "\"A\"�B" (kept apart)`,
    "    b-2: r-2 != a-1 (retracted by a-11 and c-1)",
  ]
  expect find(replica, "r-5") == [
    "group r-5, 1 registration",
    "  r-5: not received yet",
    "  different people:",
    "    b-3: r-4 != r-5 (kept apart)",
  ]
}

test "a review lists each dispute once, by id, even if its registrations haven't arrived" {
  replica = replica_of([
    same_person("a-1", "r-1", "r-2"),
    same_person("a-2", "r-3", "r-4"),
    denial("b-10", "r-1", "r-2"),
    denial("b-9", "r-4", "r-3"),
    denial("c-1", "r-2", "r-3"),
    denial("c-2", "r-2", "r-1"),
    retraction("c-3", "c-2"),
  ])
  expect review(replica)
    == ["b-9: r-4 != r-3 (disputed: linked by a-2)", "b-10: r-1 != r-2 (disputed: linked by a-1)"]
}

test "a group can be looked up by its name before that registration has arrived" {
  replica = replica_of([registration("b-1", "Anna"), same_person("b-2", "a-1", "b-1")])
  expect list_groups(replica) == [`group a-1: a-1 (not received yet), b-1 "Anna"`]
  expect find(replica, "a-1") == [
    "group a-1, 2 registrations",
    "  a-1: not received yet",
    `  b-1: name "Anna"`,
    "  held together by:",
    "    b-2: a-1 = b-1 (the only link)",
  ]
}

test "clearing a detail doesn't hide a value that another shelter gave it meanwhile" {
  replica = replica_of([
    registration("a-1", "Ana"),
    correction("a-2", "a-1", :phone, "", []),
    correction("b-1", "a-1", :phone, "555", []),
  ])
  expect find(replica, "a-1")[1] == `  a-1: name "Ana", phone "" or "555" (in conflict)`
}

test "an empty answer says so" {
  expect list_groups(Replica.new()) == ["no registrations"]
  expect review(Replica.new()) == ["nothing to review"]
  expect find(Replica.new(), "a-1") == [`nobody matches "a-1"`]
}

test "a name can't forge a line" {
  expect list_groups(replica_of([registration("a-1", "A\nB")])) == [`group a-1: a-1 "A�B"`]
}

test "nor can a claim's reason" {
  made = same_person("a-2", "a-1", "b-1", "A\nB")
  expect find(replica_of([registration("a-1", "Ana"), made]), "a-1").last()
    == `    a-2: a-1 = b-1 "A�B" (the only link)`
}

test "a name with quotes in it can't pass for another member of its group" {
  expect list_groups(replica_of([registration("a-1", `Ana", a-7 "Bo`)]))
    == [`group a-1: a-1 "Ana\", a-7 \"Bo"`]
}

const awkward_pieces: List<Text> = [`"`, `\`, "'", "$", "#", " ", ", ", " or ", "Ana", "é"]

type Piece = Int where 0 <= it < 10

test "whatever staff type is shown as one word, quoted as they'd type it" (pieces: List<Piece>) {
  text = "A" + pieces.map(piece => awkward_pieces[piece]).join("")
  replica = replica_of([registration("a-1", text), same_person("a-2", "a-1", "b-1", text)])
  lines = find(replica, "a-1")
  expect shlex.split(lines[1]) == ["a-1:", "name", text]
  expect shlex.split(lines[4]) == ["a-2:", "a-1", "=", "b-1", text, "(the", "only", "link)"]
  expect shlex.split(list_groups(replica)[0])
    == ["group", "a-1:", "a-1", "{text},", "b-1", "(not", "received", "yet)"]
  expect shlex.split(find(Replica.new(), text)[0]) == ["nobody", "matches", text]
}

test "what's shown in quotes is saved as the same text if it's typed back" (
  pieces: List<Piece>,
  other: Text,
) {
  reason = pieces.map(piece => awkward_pieces[piece]).join("") + other + each("A", `\`, `"`)
  name = unicode.trim(reason)  // A detail is saved without spaces at its ends.
  replica = replica_of([registration("a-1", name), same_person("a-2", "a-1", "b-1", reason)])
  lines = find(replica, "a-1")
  shown_name = lines[1].trim_prefix("  a-1: name ")
  shown_reason = lines[4].trim_prefix("    a-2: a-1 = b-1 ").trim_suffix(" (the only link)")
  expect script.parse("a: register name={shown_name}")
    == :staff("a", :submit(:register([(:name, printf.replace_control_chars(name))])))
  expect script.parse("a: claim a-1 b-1 {shown_reason}") == :staff(
    "a",
    :submit(:same_person(id("a-1"), id("b-1"), printf.replace_control_chars(reason))),
  )
}
