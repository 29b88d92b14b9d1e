// Text as searches and reviews compare it. Each of these drops case and accents, and they differ
// only in what becomes of punctuation and spaces.
import text_search
import unicode

pub fn without_punctuation(text: Str) -> Text { fold(replace_punctuation(text, "")) }

pub fn with_punctuation_as_spaces(text: Str) -> Text { fold(replace_punctuation(text, " ")) }

pub fn without_punctuation_or_spaces(text: Str) -> Text {
  fold(unicode.words(replace_punctuation(text, "")).join(""))
}

expect without_punctuation("Zoë O’Neil") == "zoe oneil"
expect with_punctuation_as_spaces("Zoë O’Neil") == "zoe o neil"
expect without_punctuation_or_spaces("Zoë O’Neil") == "zoeoneil"

fn fold(plain: Str) -> Text {
  // Unicode counts ʼ and ʻ as letters, and they fold to ', which staff may well type for them.
  folded = text_search.fold(plain).replace("'", "")

  // A value that has no other letters still has to be found.
  if unicode.trim(folded).is_empty() { plain } else { folded }
}

// Punctuation is any character but a letter, a mark on a letter, a digit or a space.
fn replace_punctuation(text: Str, replacement: Str) -> Text {
  var replaced = "", is_in_letter = false

  // Composing comes first, or letters on either side of a hyphen could merge in a value alone.
  for char in unicode.nfc(text).chars {
    is_in_letter = unicode.is_letter(char) or (is_in_letter and is_mark(char))
    if is_in_letter or unicode.is_digit(char) or char.is_space() {
      replaced.push_char(char)
    } else {
      replaced.add(replacement)
    }
  }

  replaced
}

fn is_mark(char: Char) -> Bool {
  unicode.category(char) is :nonspacing_mark | :spacing_mark | :enclosing_mark
}
