// Whether the value of a detail matches what staff are looking for.
import unicode
import ./changes { Field }
import ./plain_text

// A value matches if it contains every term. With no terms, there's nothing to look for.
pub type Query { pub readonly field: Field, terms: List<Text> }

pub fn Query.new(field: Field, typed: Str) -> Query {
  text = if is_one_piece(field) {
    plain_text.without_punctuation_or_spaces(typed)
  } else {
    plain_text.with_punctuation_as_spaces(typed)
  }

  Query { field, terms: unicode.words(text).map(word => copy word) }
}

pub fn Query.matches(self, value: Str) -> Bool {
  text = if is_one_piece(@field) {
    plain_text.without_punctuation_or_spaces(value)
  } else {
    plain_text.without_punctuation(value)
  }

  not @terms.is_empty() and @terms.all(term => text.contains(term))
}

// The order of a number's parts matters, and how they're separated doesn't.
table is_one_piece(field: Field) -> Bool {
  :phone or :born         => true
  :name or :home or :note => false
}
