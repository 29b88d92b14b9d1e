// Whether the value of a detail matches what staff are looking for.
import text_search
import unicode
import ./changes { Field }

// A value matches if it contains every term. With no terms, there's nothing to look for.
pub type Query { pub readonly field: Field, terms: List<Text> }

pub fn Query.new(field: Field, typed: Str) -> Query {
  terms = unicode.words(comparable(field, typed, punctuation: " ")).map(word => copy word)
  Query { field, terms }
}

pub fn Query.matches(self, value: Str) -> Bool {
  text = plain_value(@field, value)
  not @terms.is_empty() and @terms.all(term => text.contains(term))
}

// A value without its case, accents or punctuation.
pub fn plain_value(field: Field, value: Str) -> Text { comparable(field, value, punctuation: "") }

// Drops case and accents, and leaves one space wherever spaces or punctuation part two words.
pub fn plain_words(text: Str) -> Text {
  unicode.words(fold(replace_punctuation(unicode.nfc(text), " "))).join(" ")
}

// The order of a number's parts matters, and how they're separated doesn't.
table is_one_piece(field: Field) -> Bool {
  :phone or :born         => true
  :name or :home or :note => false
}

// Drops case and accents, and puts the given text in place of each punctuation character.
fn comparable(field: Field, text: Str, punctuation: Str) -> Text {
  // Composing comes first, or letters on either side of a hyphen could merge in a value alone.
  spaced = replace_punctuation(unicode.nfc(text), punctuation)
  fold(if is_one_piece(field) { unicode.words(spaced).join("") } else { spaced })
}

fn fold(plain: Str) -> Text {
  // Unicode counts ʼ and ʻ as letters, and they fold to ', which staff may well type for them.
  folded = text_search.fold(plain).replace("'", "")

  // A value that has no other letters still has to be found.
  if unicode.trim(folded).is_empty() { plain } else { folded }
}

// Punctuation is any character but a letter, a mark on a letter, a digit or a space.
fn replace_punctuation(text: Str, replacement: Str) -> Text {
  var replaced = "", is_in_letter = false
  for char in text.chars {
    is_in_letter = unicode.is_letter(char) or (is_in_letter and is_mark(char))
    if is_in_letter or unicode.is_digit(char) or char.is_space() {
      replaced.push_char(char)
    } else {
      replaced.add(replacement)
    }
  }

  replaced
}

fn is_mark(char: Char) -> Bool {
  unicode.category(char) is :nonspacing_mark | :spacing_mark | :enclosing_mark
}
