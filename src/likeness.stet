// Whether two values of a detail agree, so that they could well describe one person.
import unicode
import ./changes { Field }
import ./plain_text

// The details that a review compares, in the order that it lists them.
pub table Detail | field: Field {
  name           | :name
  born           | :born
  phone          | :phone
}

const digits_in_year = 4
const shortest_misspelled_word = 4
const longest_stem = 32  // This changes no answer. It keeps a huge word from filling memory.

// The form in which a value is compared, or none if it counts as missing. A name's words are
// sorted, and a date's parts have a space between them.
pub fn compared_form(detail: Detail, value: Str) -> Text? {
  match detail {
    :name => {
      words = unicode.words(plain_text.without_punctuation(value)).sorted().join(" ")
      if words.is_empty() { none } else { words }
    }
    :born => if_any_digit(spaced_parts(value))
    :phone => if_any_digit(plain_text.without_punctuation_or_spaces(value))
  }
}

fn if_any_digit(take text: Text) -> Text? {
  if text.chars.any(char => unicode.is_digit(char)) { text } else { none }
}

// A date is split at spaces, at punctuation, and where a digit meets a letter.
fn spaced_parts(date: Str) -> Text {
  var spaced = "", was_digit = false
  for char in date.chars {
    is_digit = unicode.is_digit(char)
    if is_digit != was_digit { spaced.push(' ') }
    spaced.push_char(char)
    was_digit = is_digit
  }

  unicode.words(plain_text.with_punctuation_as_spaces(spaced)).join(" ")
}

fn is_year(part: Str) -> Bool {
  part.char_count() == digits_in_year and part.chars.all(char => unicode.is_digit(char))
}

// For each of these distinct compared forms, the positions of those that it agrees with, itself
// too.
pub fn agreements(detail: Detail, forms: [Text]) -> List<List<Size>> {
  pairs: List<(Size, Size)> = match detail {
    :name => agreeing_names(forms.map(form => unicode.words(form)))
    :born => nested_dates(forms)
    :phone => []
  }

  var found = List.filled_by(forms.size, at => List.filled(1, Size(at)))
  for (one, another) in pairs {
    found[one].push(another)
    found[another].push(one)
  }

  found
}

// Each date whose parts include all of another's, together and in order, with that one. The other
// has to have a year. It looks up each run of parts that's as long as such a date.
fn nested_dates(dates: [Text]) -> List<(Size, Size)> {
  var with_year = Map<Str, Size>(), pairs = Set<(Size, Size)>()
  for at, date in dates {
    if date.split(' ').any(is_year) { with_year[date] = at }
  }

  sizes = Set.of(with_year.map((date, _) => date.size))
  for at, date in dates {
    for size in sizes {
      if size >= date.size { continue }
      for start in 0..=date.size - size {
        end = start + size
        is_whole = (start == 0 or date[start - 1] == ' ') and (end == date.size or date[end] == ' ')
        if is_whole and with_year.get(date[start..end]) is some(other) { pairs.add((at, other)) }
      }
    }
  }

  pairs.keys()
}

// Each pair of names that agree, once. Every word of the shorter name is in the other, or nearly,
// so a name is only compared with those that have its rarest word or a misspelling of it.
fn agreeing_names(names: [List<Str>]) -> List<(Size, Size)> {
  var names_with = Map<Text, List<Size>>(), pairs = List<(Size, Size)>()
  for at, name in names {
    if name.size == 1 { continue }
    for word in name { names_with.get_or_insert(word, []).push(at) }
  }

  spellings = spellings_of(names_with.keys())
  counts = Map.of(names_with.keys(), word => {
    (word, spellings[word].sum(spelling => names_with[spelling].size))
  })

  var last_compared_with = List.filled_by(names.size, at => at)
  for at, name in names {
    if name.size == 1 { continue }
    rarest = name.min_by(word => counts[word]) else panic("a plain name has a word")
    for spelling in spellings[rarest] {
      for other in names_with[spelling] {
        if (names[other].size, other) <= (name.size, at) { continue }
        if replace(edit last_compared_with[other], at) != at and names_agree(name, names[other]) {
          pairs.push((at, other))
        }
      }
    }
  }

  pairs
}

// For each of these distinct words, itself and the others that could be a misspelling of it.
fn spellings_of(words: [Text]) -> Map<Text, List<Text>> {
  var with_stem = Map<List<Char>, List<Size>>()
  for at, word in words {
    for stem in stems(word) { with_stem.get_or_insert(stem, []).push(at) }
  }

  Map.of(words, word => {
    var near = Set<Size>()
    for stem in stems(word) { near.extend(with_stem[stem]) }
    (word, near.map(at => words[at]).filter(other => other == word or is_misspelling(word, other)))
  })
}

// The start of a word, whole and with each character left out. A misspelling shares one of these.
fn stems(word: Str) -> List<List<Char>> {
  var start = word.char_list()
  start.truncate(longest_stem)
  List.filled_by(start.size, at => start[..at] + start[at + 1..]) + [start]
}

// Each name's words are sorted. One-word names aren't compared, as they only agree if they're
// equal.
fn names_agree(shorter: [Str], longer: [Str]) -> Bool {
  require 2 <= shorter.size <= longer.size

  match unpaired(shorter, longer) {
    [] => true
    [word] => unpaired(longer, shorter).any(other => is_misspelling(word, other))
    else => false
  }
}

// The words that are left once each has been paired with an equal one of its own, if there is one.
fn unpaired(words: [Str], others: [Str]) -> List<Str> {
  var left = List<Str>(), at = 0
  for word in words {
    while at < others.size and others[at] < word { at += 1 }
    if at < others.size and others[at] == word { at += 1 } else { left.push(word) }
  }

  left
}

// They differ by one character that's added, dropped or changed, and one is long enough for that.
fn is_misspelling(one: Str, another: Str) -> Bool {
  (a, b) = (one.char_list(), another.char_list())
  (shorter, longer) = if a.size <= b.size { (a[..], b[..]) } else { (b[..], a[..]) }
  if longer.size < shortest_misspelled_word or one == another { return false }
  var at = 0
  while at < shorter.size and shorter[at] == longer[at] { at += 1 }
  rest = if shorter.size == longer.size { at + 1 } else { at }
  shorter[rest..] == longer[at + 1..]
}
