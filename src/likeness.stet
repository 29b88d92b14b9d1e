// Whether two values of a detail agree, so that they could well describe one person.
import unicode
import ./changes { Field }
import ./matching

// The details that a review compares, in the order that it lists them.
pub table Detail | field: Field {
  name           | :name
  born           | :born
  phone          | :phone
}

const shortest_misspelled_word = 4

// The form in which a value is compared, or none if it counts as missing. A name's words are
// sorted.
pub fn plain_form(detail: Detail, value: Str) -> Text? {
  text = matching.plain_value(detail.field, value)
  match detail {
    :name => if unicode.trim(text).is_empty() {
      none
    } else {
      unicode.words(text).sorted().join(" ")
    }
    :born | :phone => if text.chars.any(char => unicode.is_digit(char)) { text } else { none }
  }
}

// For each of these plain forms, the positions of those that it agrees with, itself among them.
pub fn agreements(detail: Detail, forms: [Text]) -> List<List<Size>> {
  forms.map(one => List.filled_by(forms.size, at => Size(at)).filter(at => match detail {
    :name => names_agree(unicode.words(one), unicode.words(forms[at]))
    :born => one.contains(forms[at]) or forms[at].contains(one)
    :phone => one == forms[at]
  }))
}

// Each name's words are sorted.
fn names_agree(one: [Str], another: [Str]) -> Bool {
  (shorter, longer) = if one.size <= another.size { (one, another) } else { (another, one) }
  if shorter.size == 1 { return shorter == longer }
  match unpaired(shorter, longer) {
    [] => true
    [word] => unpaired(longer, shorter).any(other => is_misspelling(word, other))
    else => false
  }
}

// The words that are left once each has been paired with an equal one of its own, if there is one.
fn unpaired(words: [Str], others: [Str]) -> List<Str> {
  var left = List<Str>(), at = 0
  for word in words {
    while at < others.size and others[at] < word { at += 1 }
    if at < others.size and others[at] == word { at += 1 } else { left.push(word) }
  }

  left
}

// They differ by one character that's added, dropped or changed, and one is long enough for that.
fn is_misspelling(one: Str, another: Str) -> Bool {
  (a, b) = (one.char_list(), another.char_list())
  (shorter, longer) = if a.size <= b.size { (a[..], b[..]) } else { (b[..], a[..]) }
  if longer.size < shortest_misspelled_word or one == another { return false }
  var at = 0
  while at < shorter.size and shorter[at] == longer[at] { at += 1 }
  rest = if shorter.size == longer.size { at + 1 } else { at }
  shorter[rest..] == longer[at + 1..]
}
