import ./samples { id }

test parse {
  ""                                        => none
  "  # Ana's story"                         => none
  "shelters a b  # two"                     => :shelters(["a", "b"])
  `a: register name=" Ana Silva" born=1980` => :staff("a", :submit(:register([(:name, "Ana Silva"), (:born, "1980")])))
  "a: correct b-1 phone="                   => :staff("a", :submit(:correct(id("b-1"), :phone, "")))
  "a: claim a-1 b-1 same scar"              => :staff("a", :submit(:same_person(id("a-1"), id("b-1"), "same scar")))
  "a: deny a-1 b-1"                         => :staff("a", :submit(:different_people(id("a-1"), id("b-1"), "")))
  "a: retract a-2"                          => :staff("a", :submit(:retract(id("a-2"))))
  "a: find ana silva"                       => :staff("a", :find("ana silva"))
  "a: accept"                               => :staff("a", :accept(""))
  "partition a b / c"                       => :partition([["a", "b"], ["c"]])
  "heal"                                    => :partition([])
  "crash a saving 100"                      => :crash_in_save("a", 100)
  "settle 9"                                => :settle(9)
}

test "network settings can come in any order, or be left out" {
  expect parse("network") == :network(Conditions {}, 0)
  expect parse("network crash=1 delay=2..8 repeat=10 loss=30")
    == :network(Conditions { loss: 30, repeat: 10, delays: Delays { shortest: 2, longest: 8 } }, 1)
  expect parse("network delay=3")
    == :network(Conditions { delays: Delays { shortest: 3, longest: 3 } }, 0)
}

test "mistakes are refused" {
  line = each(
    "dance",
    "shelters",
    "shelters a a",
    "shelters North",
    "partition a / a",
    "a:",
    `a: register name="O'Brien`,
    "a: register name='Ana Silva'",
    "a: groups  # not a comment",
    "a: register age=4",
    "a: register name=Ana name=Bo",
    "a: claim a-1",
    "a: deny a-1",
    "a: review a-1",
    "a: retract 3",
    "network loss=101",
    "network speed=1",
    "network delay=0",
    "network delay=8..2",
    "network delay=4294967296",
    "wait -1",
    "wait 99999999999999999999",
  )
  expect parse(line) fails Mistake { .. }
}

// What staff may type, and the text that they mean by it.
table Keys          | typed: Str | meant: Str {
  letters           | "Ané"      | "Ané"
  apostrophe        | "'"        | "'"
  hash              | "#"        | "#"
  dollar            | "$"        | "$"
  colon             | ":"        | ":"
  equals            | "="        | "="
  escaped_quote     | `\"`       | `"`
  escaped_backslash | `\\`       | `\`
  backslash_letter  | `\n`       | `\n`
  backslash_hash    | `\#`       | `\#`
  backslash_dollar  | `\$`       | `\$`
  backslash_single  | `\'`       | `\'`
}

// A part of one word.
type Part = bare(Keys) | any_char(Char) | quoted(words: List<List<Keys>>)

// Returns a word as it's typed, and as it's meant.
fn word_of(parts: [Part]) -> (Text, Text) {
  var typed = "", meant = ""
  for piece in parts {
    match piece {
      :bare(keys) => {
        typed.add(keys.typed)
        meant.add(keys.meant)
      }
      :any_char(char) => {
        typed.add(match char {
          '"' | '\\' => "\\{char}"
          ' ' | '\t' | '\n' | '\r' => "\"{char}\""
          else => "{char}"
        })

        meant.push_char(char)
      }
      :quoted(words) => {
        typed.add("\"{words.map(word => word.map(keys => keys.typed).join("")).join(" ")}\"")
        meant.add(words.map(word => word.map(keys => keys.meant).join("")).join(" "))
      }
    }
  }

  if typed.is_empty() { (`""`, "") } else { (typed, meant) }
}

test "every staff command keeps the text that was typed" (first: List<Part>, second: List<Part>) {
  (one, another) = (word_of(first), word_of(second))
  (name, note, both) = (unicode.trim(one.1), unicode.trim(another.1), "{one.1} {another.1}")
  start = each("a: ", " \ta:\t")
  expect parse("{start}register name={one.0} note={another.0}")
    == :staff("a", :submit(:register([(:name, name), (:note, note)])))
  expect parse("{start}correct a-1 note={another.0}")
    == :staff("a", :submit(:correct(id("a-1"), :note, note)))
  expect parse("{start}claim a-1 b-1 {one.0} {another.0}")
    == :staff("a", :submit(:same_person(id("a-1"), id("b-1"), both)))
  expect parse("{start}deny a-1 b-1 {one.0} {another.0}")
    == :staff("a", :submit(:different_people(id("a-1"), id("b-1"), both)))
  expect parse("{start}accept {one.0} {another.0}") == :staff("a", :accept(both))
  expect parse("{start}find {one.0} {another.0}") == :staff("a", :find(unicode.trim(both)))

  // A backslash doesn't join two words, and can end a line.
  expect parse("{start}claim a-1 b-1 {one.0}\\  {another.0}\\")
    == :staff("a", :submit(:same_person(id("a-1"), id("b-1"), "{one.1}\\ {another.1}\\")))
  expect parse("{start}claim a-1 b-1 {one.0}\"{another.0}") fails Mistake {
    message: "a quote is left open",
  }
}

test "other lines have a shell's quoting and comments" {
  expect parse(each("# a: register name=O'Brien", "#a: groups", `  # a: find "`)) is none
  expect parse(`partition 'a' "b" \c # then: d's turn`) == :partition([["a", "b", "c"]])
  expect parse("crash a'") fails Mistake { message: "a quote is left open" }
}
