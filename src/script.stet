// Reads one line of a script. README.md lists the commands.
import shlex
import unicode
import ./changes { Field, Id, ShelterName }
import ./disk { Percent }
import ./network { Conditions, Delay, Delays }
import ./node { Request }

const default_settle_ticks = 100_000
const default_percent_saved = 50

pub type Command =
  | shelters(List<ShelterName>)
  | staff(shelter: ShelterName, StaffCommand)
  | network(Conditions, crash_chance: Percent)
  | partition(List<List<ShelterName>>)
  | crash(ShelterName)
  | crash_in_save(ShelterName, kept: Percent)
  | restart(ShelterName)
  | wait(ticks: Int)
  | settle(max_ticks: Int)
  | status

pub type StaffCommand = submit(Request) | find(query: Text) | groups | review | accept(reason: Text)

pub data Mistake { message: Text }

// Returns none for a blank line or a comment.
pub fn parse(line: Str) -> Command? {
  split = if is_for_staff(line) {
    staff_words(line)
  } else {
    shlex.split(line, skip_comments: true)
  }

  words = split else fail Mistake { message: "a quote is left open" }
  if (try words.first()).strip_suffix(":") is some(shelter) {
    return :staff(parse_name(shelter), parse_staff_command(words[1..]))
  }

  match words {
    ["shelters", _, ..] => :shelters(parse_names(words[1..]))
    ["network", ..] => parse_network(words[1..])
    ["partition", _, ..] => :partition(parse_parts(words[1..]))
    ["heal"] => :partition([])
    ["crash", name] => :crash(parse_name(name))
    ["crash", name, "saving"] => :crash_in_save(parse_name(name), default_percent_saved)
    ["crash", name, "saving", kept] => :crash_in_save(parse_name(name), parse_percent(kept))
    ["restart", name] => :restart(parse_name(name))
    ["wait", ticks] => :wait(parse_ticks(ticks))
    ["settle"] => :settle(default_settle_ticks)
    ["settle", ticks] => :settle(parse_ticks(ticks))
    ["status"] => :status
    else => fail expected(
      "shelters NAME..., NAME: COMMAND, network SETTING..., partition NAME... [/ NAME...], heal, "
        + "crash NAME [saving [PERCENT]], restart NAME, wait TICKS, settle [TICKS] or status",
      words.join(" "),
    )
  }
}

fn is_for_staff(line: Str) -> Bool {
  line.trim_start().cut(':') is (name, some(_)) and ShelterName.of(name) is not none
}

// Staff type names and notes, so only double quotes are special, and a backslash only before a
// double quote or another backslash. Returns none if a quote is left open.
fn staff_words(line: Str) -> List<Text>? {
  var words = List<Text>(), at = 0, is_in_word = false, is_quoted = false
  chars = line.char_list()
  while chars.get(at) is some(char) {
    at += 1
    if not is_quoted and char is ' ' | '\t' | '\n' | '\r' {
      is_in_word = false
      continue
    }

    if not is_in_word { words.push("") }
    is_in_word = true
    edit word = words[words.size - 1]
    if char == '"' {
      is_quoted = not is_quoted
    } else if char == '\\' and chars.get(at) is some('"' | '\\') {
      word.push_char(chars[at])
      at += 1
    } else {
      word.push_char(char)
    }
  }

  if is_quoted { none } else { words }
}

fn parse_staff_command(words: [Text]) -> StaffCommand {
  match words {
    ["register", ..] => {
      details = words[1..].map(word => parse_detail(word))
      if Set.of(details.map(detail => detail.0)).size < details.size {
        fail Mistake { message: "a detail is given twice" }
      }

      :submit(:register(details))
    }
    ["correct", record, detail] => {
      (field, value) = parse_detail(detail)
      :submit(:correct(parse_id(record), field, value))
    }
    ["claim", first, second, ..] =>
      :submit(:same_person(parse_id(first), parse_id(second), words[3..].join(" ")))
    ["deny", first, second, ..] =>
      :submit(:different_people(parse_id(first), parse_id(second), words[3..].join(" ")))
    ["retract", verdict_id] => :submit(:retract(parse_id(verdict_id)))
    ["find", _, ..] => :find(unicode.trim(words[1..].join(" ")))
    ["groups"] => :groups
    ["review"] => :review
    ["accept", ..] => :accept(words[1..].join(" "))
    else => fail expected(
      "register FIELD=VALUE..., correct ID FIELD=VALUE, claim ID ID [REASON], "
        + "deny ID ID [REASON], retract ID, find NAME-OR-ID, find FIELD=VALUE, groups, review "
        + "or accept [REASON]",
      words.join(" "),
    )
  }
}

// A setting that's left out goes back to that of a perfect network.
fn parse_network(settings: [Text]) -> Command {
  var conditions = Conditions {}, crash_chance: Percent = 0
  for setting in settings {
    match setting.cut('=') {
      ("loss", some(value)) => conditions.loss = parse_percent(value)
      ("repeat", some(value)) => conditions.repeat = parse_percent(value)
      ("crash", some(value)) => crash_chance = parse_percent(value)
      ("delay", some(value)) => conditions.delays = read_delays(value)
        else fail expected("a delay of at least 1 tick, such as 3 or 1..8", value)
      else => fail expected("loss=PERCENT, repeat=PERCENT, crash=PERCENT or delay=TICKS", setting)
    }
  }

  :network(conditions, crash_chance)
}

fn read_delays(text: Str) -> Delays? {
  (first, last) = text.cut_text("..")
  shortest = try Delay.of(try first.parse_digits(10))
  longest = try Delay.of(try (last else first).parse_digits(10))
  if shortest <= longest { Delays { shortest, longest } } else { none }
}

// Lists of shelters, with a slash between each list and the next.
fn parse_parts(words: [Text]) -> List<List<ShelterName>> {
  _ = parse_names(words.filter(word => word != "/"))  // No shelter may be in two parts.
  words.split_where(word => word == "/").map(part => parse_names(part))
}

fn parse_names(words: [Text]) -> List<ShelterName> {
  if Set.of(words).size < words.size { fail Mistake { message: "a shelter is listed twice" } }
  words.map(word => parse_name(word))
}

fn parse_detail(word: Str) -> (Field, Text) {
  (name, given) = word.cut('=')
  if Field.from_name(name) is some(field) and given is some(value) {
    return (field, unicode.trim(value))
  }

  fail expected("one of {Field.all.map(field => "{field.name}=").join(" ")} and a value", word)
}

fn parse_name(word: Str) -> ShelterName {
  ShelterName.of(word) else fail expected("a shelter's name, made of a-z, 0-9 and _", word)
}

fn parse_id(word: Str) -> Id {
  Id.parse(word) else fail expected("an id such as north-1", word)
}

fn parse_ticks(word: Str) -> Int {
  word.parse_digits(10) else fail expected("a number of ticks", word)
}

fn parse_percent(word: Str) -> Percent {
  if word.parse_digits(10) is some(number) and number <= 100 { return number }
  fail expected("a percentage from 0 to 100", word)
}

fn expected(wanted: Str, found: Str) -> Mistake {
  Mistake { message: "can't read \"{found}\": expected {wanted}" }
}
