import random

fn agree(detail: Detail, one: Str, another: Str) -> Bool {
  (some(a), some(b)) =
    (compared_form(detail, one), compared_form(detail, another)) else return false
  a == b or agreements(detail, [a, b])[0].has(1)
}

test agree {
  :name, "SÍLVA, Ana Maria", "Anna Silva" => true
  :name, "Ana\u{3000}Silva", "Silva Ana"  => true
  :name, "OʼNeil", "O'Neil"               => true
  :name, "Mary-Jane Lee", "Mary Jane Lee" => false
  :name, "Maria Maria", "Maria Costa"     => false
  :name, "Maria Maria", "Maria Mario"     => true
  :name, "Ana Silva", "Anna Silvia"       => false
  :name, "Ana Silva", "Ana Sliva"         => false
  :name, "Иван Петров", "Иван Петрова"    => true
  :name, "Ян Ким", "Ян Кин"               => false
  :name, "김 민준", "김 민서"             => false
  :name, "Maria", "Mario"                 => false
  :name, "Maria", "Maria Costa"           => false
  :name, "? -", "? -"                     => false
  :born, "1980", "01 Feb 1980"            => true
  :born, "١٩٨٠/٠٢", "1980-02-01"          => true
  :born, "1980-02-01", "01-02-1980"       => false
  :born, "1980", "௧/1980"                 => true
  :born, "௧௯௮௦", "௧௯௮௦-௦௨"                => true
  :born, "1980年2月", "1980 年 2 月 1 日" => true
  :born, "FÉV1980", "1 fe\u{301}v. 1980"  => true
  :born, "1ʼ11ʼ1980", "11ʼ1ʼ1980"         => false
  :born, "1/2/1980", "01/02/1980"         => false
  :born, "1980", "19800201"               => false
  :born, "19800", "19800-1"               => false
  :born, "June 8", "June 8, 1980"         => false
  :born, "unknown", "unknown"             => false
  :phone, "(555) 0101", "555-0101"        => true
  :phone, "555-0101", "1-555-0101"        => false
  :phone, "none", "none"                  => false
}

test "a misspelling is found anywhere in a word that's longer than its stems" {
  word = "abcdefghijklmnopq".repeat(2)
  at = each(0..word.size)
  (before, after) = (word[..at], word[at + 1..])
  expect agree(:name, "Li {word}", "Li {before}{each("", "z", "z{word[at..=at]}")}{after}")
  expect not agree(:name, "Li {word}", "Li {before}zz{after}")
}

// A slow model of the rules, from README.md's words. It's for values that are already plain.
pub fn should_agree(detail: Detail, one: Str, another: Str) -> Bool {
  (a, b) = (one.words().list(), another.words().list())
  match detail {
    :name if a.size == 0 or b.size == 0 => false
    :name if a.size == 1 or b.size == 1 => a == b
    :name => can_pair(a, b, true) or can_pair(b, a, true)
    :born | :phone if not has_digit(one) or not has_digit(another) => false
    :born => {
      (first, second) = (parts_of(one), parts_of(another))
      first == second or is_year_within(first, second) or is_year_within(second, first)
    }
    :phone => a.join("") == b.join("")
  }
}

pub fn has_digit(value: Str) -> Bool { value.bytes.any(byte => byte.is_digit()) }

fn parts_of(date: Str) -> List<List<u8>> {
  date.words()
    .list()
    .flat_map(word => word.bytes.chunks_by(byte => byte.is_digit()).map(part => copy part))
}

fn is_year_within(parts: [List<u8>], others: [List<u8>]) -> Bool {
  if not parts.any(part => part.size == 4 and part[0].is_digit()) { return false }
  for start in 0..others.size {
    if others[start..].first_items(parts.size) == parts { return true }
  }

  false
}

// Tries every way of giving each word its own one of the others.
fn can_pair(words: [Str], others: [Str], may_differ: Bool) -> Bool {
  word = words.first() else return true
  for at, other in others {
    rest = others[..at] + others[at + 1..]
    if word == other and can_pair(words[1..], rest, may_differ) { return true }
    if may_differ and differ_by_one(word, other) and can_pair(words[1..], rest, false) {
      return true
    }
  }

  false
}

fn differ_by_one(one: Str, another: Str) -> Bool {
  (a, b) = (one.char_list(), another.char_list())
  if a.size < 4 and b.size < 4 { return false }
  for at in 0..max(a.size, b.size) {
    if at < a.size and without(a, at) == b { return true }
    if at < b.size and without(b, at) == a { return true }
    if a.size == b.size and without(a, at) == without(b, at) { return true }
  }

  false
}

fn without(chars: [Char], at: Int) -> List<Char> { chars[..at] + chars[at + 1..] }

// There are few letters, so values often agree, or nearly do. One of them takes two bytes.
fn some_word(edit rng: random.Rng, letters: [Str]) -> Text {
  List.filled_by(rng.between(1, 5), _ => letters[rng.below(letters.size)]).join("")
}

test "values agree exactly when the model says so" (seed: u32, detail: Detail) {
  var rng = random.new(seed)
  letters: List<Str> = if detail == :name { ["a", "я"] } else { ["1", "2", "я"] }
  var words = List.filled_by(12, _ => some_word(edit rng, letters))
  if detail == :born { words.extend(["1212", "2121", "1212я"]) }  // Few of the others are years.
  values = List.filled_by(25, _ => {
    List.filled_by(rng.between(0, 4), _ => words[rng.below(words.size)][..]).join(" ")
  })

  forms = Set.of(values.filter_map(value => compared_form(detail, value))).keys()
  found = agreements(detail, forms)
  positions = values.map(value => forms.find(try compared_form(detail, value)))
  for i, one in values {
    for j, another in values {
      does_agree = positions[i] is some(a) and positions[j] is some(b) and found[a].has(b)
      expect does_agree == should_agree(detail, one, another)
    }
  }
}

// What a written date says about a birth. It needn't say everything.
data Birth { year: Int? = none, month: Int? = none, day: Int? = none, age: Int? = none }

// The numbers are made of few digits, so that they often run together in the same way.
fn some_birth(edit rng: random.Rng) -> (Text, Birth) {
  year = [1911, 1980, 2001, 2010, 2011][rng.below(5)]
  (month, month_name) = [(1, "Jan"), (2, "FEB"), (10, "oct"), (11, "Nov")][rng.below(4)]
  day = [1, 2, 8, 11, 19, 20][rng.below(6)]
  (mm, dd) = (month.zero_pad(2), day.zero_pad(2))
  match rng.below(10) {
    0 => ("{year}-{mm}-{dd}", Birth { year, month, day })
    1 => ("{year}.{month}.{day}", Birth { year, month, day })
    2 => ("{year}{mm}{dd}", Birth { year, month, day })
    3 => ("{dd}/{mm}/{year}", Birth { year, month, day })
    4 => ("{day}/{month}/{year}", Birth { year, month, day })
    5 => ("{day}{month_name}{year}", Birth { year, month, day })
    6 => ("{month}/{year}", Birth { year, month })
    7 => ("{year}-{mm}", Birth { year, month })
    8 => ("{year}", Birth { year })
    else => ("{day}", Birth { age: day })
  }
}

// This knows the calendar, and not the rule.
fn could_be_one_birth(one: Birth, another: Birth) -> Bool {
  one.age == another.age
    and one.year == another.year
    and (one.month is none or another.month is none or one.month == another.month)
    and (one.day is none or another.day is none or one.day == another.day)
}

test "dates agree only if they could be one person's, however each is written" (seed: u32) {
  var rng = random.new(seed)
  births = List.filled_by(20, _ => some_birth(edit rng))
  for (one, first) in births {
    for (another, second) in births {
      if not could_be_one_birth(first, second) { expect not agree(:born, one, another) }
    }
  }
}
