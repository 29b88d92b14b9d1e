import ./samples { id }

test parse {
  ""                                        => none
  "  # Ana's story"                         => none
  "shelters a b  # two"                     => :shelters(["a", "b"])
  `a: register name=" Ana Silva" born=1980` => :staff("a", :submit(:register([(:name, "Ana Silva"), (:born, "1980")])))
  "a: correct b-1 phone="                   => :staff("a", :submit(:correct(id("b-1"), :phone, "")))
  "a: claim a-1 b-1 same scar"              => :staff("a", :submit(:same_person(id("a-1"), id("b-1"), "same scar")))
  "a: retract a-2"                          => :staff("a", :submit(:retract(id("a-2"))))
  "a: find ana silva"                       => :staff("a", :find("ana silva"))
  "partition a b / c"                       => :partition([["a", "b"], ["c"]])
  "heal"                                    => :partition([])
  "crash a saving 100"                      => :crash_in_save("a", 100)
  "settle 9"                                => :settle(9)
}

test "network settings can come in any order, or be left out" {
  expect parse("network") == :network(Conditions {}, 0)
  expect parse("network crash=1 delay=2..8 repeat=10 loss=30")
    == :network(Conditions { loss: 30, repeat: 10, delays: Delays { shortest: 2, longest: 8 } }, 1)
  expect parse("network delay=3")
    == :network(Conditions { delays: Delays { shortest: 3, longest: 3 } }, 0)
}

test "mistakes are refused" {
  line = each(
    "dance",
    "shelters",
    "shelters a a",
    "shelters North",
    "partition a / a",
    "a:",
    "a: register name=O'Brien",
    "a: register age=4",
    "a: register name=Ana name=Bo",
    "a: claim a-1",
    "a: retract 3",
    "network loss=101",
    "network speed=1",
    "network delay=0",
    "network delay=8..2",
    "network delay=4294967296",
    "wait -1",
    "wait 99999999999999999999",
  )
  expect parse(line) fails Mistake { .. }
}
