import random
import unicode
import ./changes { Change }
import ./samples {
  correction, denial, id, registration, registration_with, replica_of, retraction, same_person,
}
import ./wording

test "a name that matches several groups shows each of them once" {
  replica = replica_of([
    registration("c-1", "Ana"),
    registration("b-1", "Ana"),
    registration("a-1", "Ana"),
    registration("a-2", "Bo"),
    same_person("c-2", "c-1", "a-1"),
  ])
  expect wording.find(replica, "ana").filter(line => line.starts_with("group"))
    == ["group a-1, 2 registrations", "group b-1, 1 registration"]
  expect wording.find(replica, "c-2") == [`nobody matches "c-2"`]  // That's a claim's id.
}

type Record = Int where 1 <= it <= 5

type Arrival =
  | registration(Record)
  | same_person(Record, Record)
  | retracted_claim(Record, Record)
  | denial(Record, Record)
  | correction(Record)
  | retraction_alone

test "an id finds its group exactly when some change here shows that it's a registration" (
  arrivals: List<Arrival>,
) {
  var changes = List<Change>(), records = Set<Record>()
  for at, arrival in arrivals {
    (own_id, retraction_id) = ("a-{at + 1}", "b-{at + 1}")
    match arrival {
      :registration(record) => {
        changes.push(registration("r-{record}", "Ana"))
        records.add(record)
      }
      :same_person(first, second) | :retracted_claim(first, second) => {
        changes.push(same_person(own_id, "r-{first}", "r-{second}"))
        records.extend([first, second])
      }
      :denial(first, second) => {
        changes.push(denial(own_id, "r-{first}", "r-{second}"))
        records.extend([first, second])
      }
      :correction(record) => {
        changes.push(correction(own_id, "r-{record}", :phone, "555", []))
        records.add(record)
      }
      :retraction_alone => {}
    }

    if arrival is :retracted_claim(_, _) | :retraction_alone {
      changes.push(retraction(retraction_id, own_id))
    }
  }

  replica = replica_of(changes)
  for record in records {
    group = groups.group_of(replica, id("r-{record}"))
    expect find(replica, "r-{record}") == :found([group])
  }

  for number in 1..=5 {
    if not records.has(number) {
      expect wording.find(replica, "r-{number}")[0].starts_with("nobody")
    }

    for shelter in ["a", "b"] {
      expect wording.find(replica, "{shelter}-{number}")[0].starts_with("nobody")
    }
  }
}

// A model of the search, from README.md's words. Each sign says what it counts as: its letters
// without case or accents, a space, or - for punctuation.
table Sign      | typed: Str          | counts_as: Str {
  small_a       | "a"                 | "a"
  capital_a     | "Á"                 | "a"
  marks_on_a    | "a\u{331}\u{301}"   | "a"
  small_b       | "b"                 | "b"
  hindi_ka      | "क"                 | "k"
  hindi_ki      | "कि"                | "ki"  // Its mark is a vowel, and not an accent.
  digit         | "5"                 | "5"
  arabic_digit  | "٣"                 | "3"
  space         | " "                 | " "
  wide_space    | "\u{3000}"          | " "
  comma         | ","                 | "-"
  apostrophe    | "’"                 | "-"
  plus          | "+"                 | "-"
  invisible     | "\u{200b}"          | "-"
  mark_on_heart | "❤\u{fe0f}"         | "-"
  mark_on_digit | "5\u{fe0f}\u{20e3}" | "5-"
}

fn typed(signs: [Sign]) -> Text { signs.map(sign => sign.typed).join("") }

fn should_match(field: Field, value: [Sign], query: [Sign]) -> Bool {
  text = value.map(sign => sign.counts_as).join("").replace("-", "")
  spaced = query.map(sign => sign.counts_as).join("").replace("-", " ")
  if spaced.is_blank() { return false }
  match field {
    :name | :home | :note => spaced.words().all(word => text.contains(word))
    :phone | :born => text.replace(" ", "").contains(spaced.replace(" ", ""))
  }
}

// Long queries would hardly ever match, so these are short.
fn some_signs(edit rng: random.Rng, most: Size) -> List<Sign> {
  List.filled_by(rng.between(0, most), _ => Sign.all[rng.below(Sign.all.size)])
}

test "a search finds exactly those who have or had a matching value in that detail" (seed: u32) {
  var rng = random.new(seed), changes = List<Change>(), given = List<(Text, Field, List<Sign>)>()
  for record in ["a-1", "b-1", "c-1"] {
    var registered = List<(Field, Text)>()
    for field in Field.all {
      (first, second) = (some_signs(edit rng, 6), some_signs(edit rng, 6))
      registered.push((field, typed(first)))
      changes.push(correction("z-{changes.size + 1}", record, field, typed(second), []))
      given.extend([(record, field, first), (record, field, second)])
    }

    changes.push(registration_with(record, registered))
  }

  replica = replica_of(changes)
  for (prefix, field) in Field.all.map(field => ("{field.name}=", field)) + [("", Field.name)] {
    signs = some_signs(edit rng, 4)
    query = prefix + typed(signs)
    matches = given.filter(one => one.1 == field and should_match(field, one.2, signs))
    var expected =
      Set.of(matches.map(one => one.0)).keys().flat_map(record => wording.find(replica, record))
    if expected.is_empty() { expected.push("nobody matches \"{query}\"") }
    expect wording.find(replica, query) == expected
  }
}

fn has_letter_or_digit(text: Str) -> Bool {
  text.chars.any(char => unicode.is_letter(char) or unicode.is_digit(char))
}

// The value is registered and then cleared at a-1, and is given by a correction at b-1.
fn expect_found_by(field: Field, value: Str) {
  replica = replica_of([
    registration_with("a-1", [(field, value)]),
    correction("a-2", "a-1", field, "", []),
    registration("b-1", ""),
    correction("b-2", "b-1", field, value, []),
  ])
  lines = wording.find(replica, "{field.name}={value}")
  if has_letter_or_digit(value) {
    expect lines == wording.find(replica, "a-1") + wording.find(replica, "b-1")
  } else if value.has('=') {
    expect lines == ["refused: search one detail, as in find phone=555-0199"]
  } else {
    expect lines.size == 1 and lines[0].starts_with("nobody matches")
  }
}

test "any value with a letter or a digit finds its registration" (field: Field, value: Text) {
  expect_found_by(field, value)
}

test "even one that looks like a query, or changes when it's composed or folded" {
  expect_found_by(
    each(Field.all),
    each("a-1", "phone=5", "ᄀ-ᅡ", "и-\u{306}", "=\u{338}a", "ΟΔΟΣ-Σ", "ـ", "ʻ", "ʼ-ʼ", "\u{301}"),
  )
}

test "or one with an = in it" {
  expect_found_by(each(Field.all), each("=a", "a=", "a = b=c", "Ana born=1980", "=", "?=="))
}

const ana: List<(Field, Text)> = [
  (:name, "Ana Silva"),
  (:born, "1980"),
  (:home, "Riverside"),
  (:phone, "555-0199"),
  (:note, "bed=12"),
]

// One of her details, rightly given, with a label that may be miswritten or unknown.
fn some_clue(edit rng: random.Rng) -> Text {
  (field, value) = ana[rng.below(ana.size)]
  labels: List<Text> = [field.name, field.name.upper_ascii(), "{field.name}s", "id", ""]
  "{labels[rng.below(labels.size)]}{["=", "=", " = ", " =", "= ", "=="][rng.below(6)]}{value}"
}

test "staff who give someone's own details are never told that nobody matches" (seed: u32) {
  var rng = random.new(seed)
  replica = replica_of([registration_with("a-1", ana)])
  clues = List.filled_by(rng.between(1, 3), _ => some_clue(edit rng))
  answer = wording.find(replica, each("", "Ana ") + clues.join(each(" ", ", ")))
  expect answer == wording.find(replica, "a-1")
    or answer == ["refused: search one detail, as in find phone=555-0199"]
}
