import random
import unicode
import ./changes { Change }
import ./samples { correction, id, registration, replica_of }

fn names(corrections: [Change]) -> List<Text> {
  values(replica_of([registration("a-1", "Ana")] + corrections), id("a-1"), :name)
}

test "a correction replaces the value that its author saw, and no other detail" {
  expect names([]) == ["Ana"]
  expect names([correction("b-1", "a-1", :phone, "555", [])]) == ["Ana"]
  expect names([correction("b-1", "a-1", :name, "Anna", [])]) == ["Anna"]
  expect names([
    correction("b-1", "a-1", :name, "Anna", []),
    correction("a-2", "a-1", :name, "Hanna", ["b-1"]),
  ]) == ["Hanna"]
}

test "corrections made at once are all kept, in any order, until one replaces them" (seed: u32) {
  var corrections: List<Change> = [
    correction("b-1", "a-1", :name, "Anna", []),
    correction("b-2", "a-1", :name, "Annah", ["b-1"]),
    correction("c-1", "a-1", :name, "Hanna", []),
  ]
  var rng = random.new(seed)
  rng.shuffle(edit corrections)
  expect names(corrections) == ["Annah", "Hanna"]

  corrections.push(correction("a-2", "a-1", :name, "Anna", ["b-2", "c-1"]))
  rng.shuffle(edit corrections)
  expect names(corrections) == ["Anna"]
}

test "the same correction from two shelters is no conflict" {
  expect names([
    correction("b-1", "a-1", :name, "Anna", []),
    correction("c-1", "a-1", :name, "Anna", []),
  ]) == ["Anna"]
}

fn named(replica: Replica, typed: Str) -> List<Id> { search(replica, Query.new(:name, typed)) }

test "a search ignores case, accents and word order, and finds earlier names" {
  replica = replica_of([
    registration("b-1", "José García"),
    registration("a-1", "Jose Garsia"),
    correction("a-2", "a-1", :name, "Jose Garcia", []),
    correction("a-3", "a-1", :note, "Ana's son", []),
  ])
  expect named(replica, "GARCIA jose") == [id("a-1"), id("b-1")]
  expect named(replica, "garsia") == [id("a-1")]
  expect named(replica, "ana").is_empty()
  expect named(replica, "jose silva").is_empty()
}

test "any kind of space separates the words of a query" {
  replica = replica_of([registration("a-1", "山田 太郎"), registration("a-2", "山田太郎")])
  space = each(" ", "\u{3000}", "\u{a0}")  // A Japanese keyboard types the second.
  expect named(replica, each("山田{space}太郎", "太郎{space}山田")) == [id("a-1"), id("a-2")]
}

test "a name is found whether its letters were typed whole or in parts" {
  name = each("김민준", "ごとう", "José", "Сергей")
  replica =
    replica_of([registration("a-1", unicode.nfc(name)), registration("a-2", unicode.nfd(name))])
  expect named(replica, each(unicode.nfc(name), unicode.nfd(name))) == [id("a-1"), id("a-2")]
}

test "an apostrophe may be left out or typed in any form, even one that Unicode calls a letter" {
  replica = replica_of([registration("a-1", "O{each("'", "’", "ʼ", "ʻ", "")}Neil")])
  expect named(replica, "o{each("'", "’", "ʼ", "ʻ", "")}neil") == [id("a-1")]
  expect named(replica, each("'", "’", "ʼ", "ʻ")).is_empty()
}
