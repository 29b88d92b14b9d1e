import printf
import random
import shlex
import unicode
import ./changes { Change, Field }
import ./samples {
  correction, denial, id, registration, registration_with, replica_of, retraction, same_person,
}
import ./script

test "a lookup shows the whole group and its claims, in any order of arrival" (seed: u32) {
  var changes: List<Change> = [
    registration("a-1", "Ana"),
    registration("b-1", "Hanna"),
    registration("c-1", "Bo"),
    correction("a-2", "b-1", :phone, "555", []),
    correction("b-2", "b-1", :phone, "556", []),
    correction("c-2", "c-1", :name, "", []),
    same_person("a-3", "a-1", "b-1", "same scar"),
    same_person("b-3", "b-1", "a-1"),
    same_person("b-4", "b-1", "d-1"),
    same_person("b-5", "b-1", "c-1"),
    retraction("c-3", "b-5"),
    retraction("a-4", "b-5"),
  ]
  var rng = random.new(seed)
  rng.shuffle(edit changes)
  replica = replica_of(changes)

  expect find(replica, each("an", "hanna", "b-1")) == [
    "group a-1, 3 registrations",
    `  a-1: name "Ana"`,
    `  b-1: name "Hanna", phone "555" or "556" (in conflict)`,
    "  d-1: not received yet",
    "  held together by:",
    `    a-3: a-1 = b-1 "same scar" (another chain also links them)`,
    "    b-3: b-1 = a-1 (another chain also links them)",
    "    b-4: b-1 = d-1 (the only link)",
    "  no longer claimed:",
    "    b-5: b-1 = c-1 (retracted by a-4 and c-3)",
  ]
  expect find(replica, "bo")[1] == "  c-1: no details"
  expect list_groups(replica)
    == [`group a-1: a-1 "Ana", b-1 "Hanna", d-1 (not received yet)`, "group c-1: c-1 (no name)"]
}

test "a lookup ends with the denials that touch its group, in any order of arrival" (seed: u32) {
  var changes: List<Change> = [
    registration("a-1", "Ana"),
    same_person("b-1", "a-1", "r-2"),
    same_person("a-2", "r-3", "r-2"),
    denial("a-10", "r-4", "r-2", "\"A\"\nB"),
    denial("a-9", "a-1", "r-3"),
    denial("b-2", "r-2", "a-1"),
    denial("b-3", "r-4", "r-5"),
    retraction("c-1", "b-2"),
    retraction("a-11", "b-2"),
  ]
  var rng = random.new(seed)
  rng.shuffle(edit changes)
  replica = replica_of(changes)

  expect find(replica, "ana")[4..] == [
    "  held together by:",
    "    a-2: r-3 = r-2 (the only link)",
    "    b-1: a-1 = r-2 (the only link)",
    "  different people:",
    "    a-9: a-1 != r-3 (disputed: linked by b-1, a-2)",
    `    a-10: r-4 != r-2 "\"A\"�B" (kept apart)`,
    "    b-2: r-2 != a-1 (retracted by a-11 and c-1)",
  ]
  expect find(replica, "r-5") == [
    "group r-5, 1 registration",
    "  r-5: not received yet",
    "  different people:",
    "    b-3: r-4 != r-5 (kept apart)",
  ]
}

test "a review lists each dispute once, by id, even if its registrations haven't arrived" {
  replica = replica_of([
    same_person("a-1", "r-1", "r-2"),
    same_person("a-2", "r-3", "r-4"),
    denial("b-10", "r-1", "r-2"),
    denial("b-9", "r-4", "r-3"),
    denial("c-1", "r-2", "r-3"),
    denial("c-2", "r-2", "r-1"),
    retraction("c-3", "c-2"),
  ])
  expect review(replica)
    == ["b-9: r-4 != r-3 (disputed: linked by a-2)", "b-10: r-1 != r-2 (disputed: linked by a-1)"]
}

test "a name that matches several groups shows each of them once" {
  replica = replica_of([
    registration("c-1", "Ana"),
    registration("b-1", "Ana"),
    registration("a-1", "Ana"),
    registration("a-2", "Bo"),
    same_person("c-2", "c-1", "a-1"),
  ])
  expect find(replica, "ana").filter(line => line.starts_with("group"))
    == ["group a-1, 2 registrations", "group b-1, 1 registration"]
  expect find(replica, "c-2") == [`nobody matches "c-2"`]  // That's a claim's id.
}

test "a group can be looked up by its name before that registration has arrived" {
  replica = replica_of([registration("b-1", "Anna"), same_person("b-2", "a-1", "b-1")])
  expect list_groups(replica) == [`group a-1: a-1 (not received yet), b-1 "Anna"`]
  expect find(replica, "a-1") == [
    "group a-1, 2 registrations",
    "  a-1: not received yet",
    `  b-1: name "Anna"`,
    "  held together by:",
    "    b-2: a-1 = b-1 (the only link)",
  ]
}

test "clearing a detail doesn't hide a value that another shelter gave it meanwhile" {
  replica = replica_of([
    registration("a-1", "Ana"),
    correction("a-2", "a-1", :phone, "", []),
    correction("b-1", "a-1", :phone, "555", []),
  ])
  expect find(replica, "a-1")[1] == `  a-1: name "Ana", phone "" or "555" (in conflict)`
}

test "an empty answer says so" {
  expect list_groups(Replica.new()) == ["no registrations"]
  expect review(Replica.new()) == ["nothing to review"]
  expect find(Replica.new(), "a-1") == [`nobody matches "a-1"`]
}

test "a name can't forge a line" {
  expect list_groups(replica_of([registration("a-1", "A\nB")])) == [`group a-1: a-1 "A�B"`]
}

test "nor can a claim's reason" {
  made = same_person("a-2", "a-1", "b-1", "A\nB")
  expect find(replica_of([registration("a-1", "Ana"), made]), "a-1").last()
    == `    a-2: a-1 = b-1 "A�B" (the only link)`
}

test "a name with quotes in it can't pass for another member of its group" {
  expect list_groups(replica_of([registration("a-1", `Ana", a-7 "Bo`)]))
    == [`group a-1: a-1 "Ana\", a-7 \"Bo"`]
}

const awkward_pieces: List<Text> = [`"`, `\`, "'", "$", "#", " ", ", ", " or ", "Ana", "é"]

type Piece = Int where 0 <= it < 10

test "whatever staff type is shown as one word, quoted as they'd type it" (pieces: List<Piece>) {
  text = "A" + pieces.map(piece => awkward_pieces[piece]).join("")
  replica = replica_of([registration("a-1", text), same_person("a-2", "a-1", "b-1", text)])
  lines = find(replica, "a-1")
  expect shlex.split(lines[1]) == ["a-1:", "name", text]
  expect shlex.split(lines[4]) == ["a-2:", "a-1", "=", "b-1", text, "(the", "only", "link)"]
  expect shlex.split(list_groups(replica)[0])
    == ["group", "a-1:", "a-1", "{text},", "b-1", "(not", "received", "yet)"]
  expect shlex.split(find(Replica.new(), text)[0]) == ["nobody", "matches", text]
}

test "what's shown in quotes is saved as the same text if it's typed back" (
  pieces: List<Piece>,
  other: Text,
) {
  reason = pieces.map(piece => awkward_pieces[piece]).join("") + other + each("A", `\`, `"`)
  name = unicode.trim(reason)  // A detail is saved without spaces at its ends.
  replica = replica_of([registration("a-1", name), same_person("a-2", "a-1", "b-1", reason)])
  lines = find(replica, "a-1")
  shown_name = lines[1].trim_prefix("  a-1: name ")
  shown_reason = lines[4].trim_prefix("    a-2: a-1 = b-1 ").trim_suffix(" (the only link)")
  expect script.parse("a: register name={shown_name}")
    == :staff("a", :submit(:register([(:name, printf.replace_control_chars(name))])))
  expect script.parse("a: claim a-1 b-1 {shown_reason}") == :staff(
    "a",
    :submit(:same_person(id("a-1"), id("b-1"), printf.replace_control_chars(reason))),
  )
}

type Record = Int where 1 <= it <= 5

type Arrival =
  | registration(Record)
  | same_person(Record, Record)
  | retracted_claim(Record, Record)
  | denial(Record, Record)
  | correction(Record)
  | retraction_alone

test "an id finds its group exactly when some change here shows that it's a registration" (
  arrivals: List<Arrival>,
) {
  var changes = List<Change>(), records = Set<Record>()
  for at, arrival in arrivals {
    (own_id, retraction_id) = ("a-{at + 1}", "b-{at + 1}")
    match arrival {
      :registration(record) => {
        changes.push(registration("r-{record}", "Ana"))
        records.add(record)
      }
      :same_person(first, second) | :retracted_claim(first, second) => {
        changes.push(same_person(own_id, "r-{first}", "r-{second}"))
        records.extend([first, second])
      }
      :denial(first, second) => {
        changes.push(denial(own_id, "r-{first}", "r-{second}"))
        records.extend([first, second])
      }
      :correction(record) => {
        changes.push(correction(own_id, "r-{record}", :phone, "555", []))
        records.add(record)
      }
      :retraction_alone => {}
    }

    if arrival is :retracted_claim(_, _) | :retraction_alone {
      changes.push(retraction(retraction_id, own_id))
    }
  }

  replica = replica_of(changes)
  for record in records {
    group = groups.group_of(replica, id("r-{record}"))
    expect find(replica, "r-{record}") == describe_group(replica, group)
  }

  for number in 1..=5 {
    if not records.has(number) { expect find(replica, "r-{number}")[0].starts_with("nobody") }
    for shelter in ["a", "b"] {
      expect find(replica, "{shelter}-{number}")[0].starts_with("nobody")
    }
  }
}

// A model of the search, from README.md's words. Each sign says what it counts as: its letters
// without case or accents, a space, or - for punctuation.
table Sign      | typed: Str          | counts_as: Str {
  small_a       | "a"                 | "a"
  capital_a     | "Á"                 | "a"
  marks_on_a    | "a\u{331}\u{301}"   | "a"
  small_b       | "b"                 | "b"
  hindi_ka      | "क"                 | "k"
  hindi_ki      | "कि"                | "ki"  // Its mark is a vowel, and not an accent.
  digit         | "5"                 | "5"
  arabic_digit  | "٣"                 | "3"
  space         | " "                 | " "
  wide_space    | "\u{3000}"          | " "
  comma         | ","                 | "-"
  apostrophe    | "’"                 | "-"
  plus          | "+"                 | "-"
  invisible     | "\u{200b}"          | "-"
  mark_on_heart | "❤\u{fe0f}"         | "-"
  mark_on_digit | "5\u{fe0f}\u{20e3}" | "5-"
}

fn typed(signs: [Sign]) -> Text { signs.map(sign => sign.typed).join("") }

fn should_match(field: Field, value: [Sign], query: [Sign]) -> Bool {
  text = value.map(sign => sign.counts_as).join("").replace("-", "")
  spaced = query.map(sign => sign.counts_as).join("").replace("-", " ")
  if spaced.is_blank() { return false }
  match field {
    :name | :home | :note => spaced.words().all(word => text.contains(word))
    :phone | :born => text.replace(" ", "").contains(spaced.replace(" ", ""))
  }
}

// Long queries would hardly ever match, so these are short.
fn some_signs(edit rng: random.Rng, most: Size) -> List<Sign> {
  List.filled_by(rng.between(0, most), _ => Sign.all[rng.below(Sign.all.size)])
}

test "a search finds exactly those who have or had a matching value in that detail" (seed: u32) {
  var rng = random.new(seed), changes = List<Change>(), given = List<(Text, Field, List<Sign>)>()
  for record in ["a-1", "b-1", "c-1"] {
    var registered = List<(Field, Text)>()
    for field in Field.all {
      (first, second) = (some_signs(edit rng, 6), some_signs(edit rng, 6))
      registered.push((field, typed(first)))
      changes.push(correction("z-{changes.size + 1}", record, field, typed(second), []))
      given.extend([(record, field, first), (record, field, second)])
    }

    changes.push(registration_with(record, registered))
  }

  replica = replica_of(changes)
  for (prefix, field) in Field.all.map(field => ("{field.name}=", field)) + [("", Field.name)] {
    signs = some_signs(edit rng, 4)
    query = prefix + typed(signs)
    matches = given.filter(one => one.1 == field and should_match(field, one.2, signs))
    var expected =
      Set.of(matches.map(one => one.0)).keys().flat_map(record => find(replica, record))
    if expected.is_empty() { expected.push("nobody matches \"{query}\"") }
    expect find(replica, query) == expected
  }
}

fn has_letter_or_digit(text: Str) -> Bool {
  text.chars.any(char => unicode.is_letter(char) or unicode.is_digit(char))
}

// The value is registered and then cleared at a-1, and is given by a correction at b-1.
fn expect_found_by(field: Field, value: Str) {
  replica = replica_of([
    registration_with("a-1", [(field, value)]),
    correction("a-2", "a-1", field, "", []),
    registration("b-1", ""),
    correction("b-2", "b-1", field, value, []),
  ])
  lines = find(replica, "{field.name}={value}")
  if has_letter_or_digit(value) {
    expect lines == find(replica, "a-1") + find(replica, "b-1")
  } else if value.has('=') {
    expect lines == ["refused: search one detail, as in find phone=555-0199"]
  } else {
    expect lines.size == 1 and lines[0].starts_with("nobody matches")
  }
}

test "any value with a letter or a digit finds its registration" (field: Field, value: Text) {
  expect_found_by(field, value)
}

test "even one that looks like a query, or changes when it's composed or folded" {
  expect_found_by(
    each(Field.all),
    each("a-1", "phone=5", "ᄀ-ᅡ", "и-\u{306}", "=\u{338}a", "ΟΔΟΣ-Σ", "ـ", "ʻ", "ʼ-ʼ", "\u{301}"),
  )
}

test "or one with an = in it" {
  expect_found_by(each(Field.all), each("=a", "a=", "a = b=c", "Ana born=1980", "=", "?=="))
}

const ana: List<(Field, Text)> = [
  (:name, "Ana Silva"),
  (:born, "1980"),
  (:home, "Riverside"),
  (:phone, "555-0199"),
  (:note, "bed=12"),
]

// One of her details, rightly given, with a label that may be miswritten or unknown.
fn some_clue(edit rng: random.Rng) -> Text {
  (field, value) = ana[rng.below(ana.size)]
  labels: List<Text> = [field.name, field.name.upper_ascii(), "{field.name}s", "id", ""]
  "{labels[rng.below(labels.size)]}{["=", "=", " = ", " =", "= ", "=="][rng.below(6)]}{value}"
}

test "staff who give someone's own details are never told that nobody matches" (seed: u32) {
  var rng = random.new(seed)
  replica = replica_of([registration_with("a-1", ana)])
  clues = List.filled_by(rng.between(1, 3), _ => some_clue(edit rng))
  answer = find(replica, each("", "Ana ") + clues.join(each(" ", ", ")))
  expect answer == find(replica, "a-1")
    or answer == ["refused: search one detail, as in find phone=555-0199"]
}
