// Checks rule 11 of NOTES.md through the commands that a script has.
import random
import ./session { Session }

// Each shelter's part, by number. Those in part 0 aren't listed, and a part may be empty.
fn partition_line(names: [Text], part_of: Map<Text, Int>, part_count: Int) -> Text {
  parts = List.filled_by(part_count, at => names.filter(name => part_of[name] == at + 1).join(" "))
  if part_of.all((_, number) => number == 0) { "heal" } else { "partition {parts.join(" / ")}" }
}

type ShelterCount = Int where 2 <= it <= 9

test "shelters reach each other exactly when the latest partition puts them together" (
  count: ShelterCount,
  seed: u32,
) {
  var session = Session.new(seed), rng = random.new(seed)
  var names = List.filled_by(count, at => "s{at}")
  _ = session.run_line("shelters {names.join(" ")}")
  for round in 0..4 {
    part_count = rng.between(0, count)
    part_of = Map.of(names, name => (name, rng.between(0, part_count)))
    rng.shuffle(edit names)
    _ = session.run_line(partition_line(names, part_of, part_count))

    // No other command undoes it.
    others = ["network delay=1..3", "restart s0", "wait 3", "settle", "status"]
    for line in rng.sample(others, rng.below(4)) { _ = session.run_line(line) }

    for name in names {
      _ = session.run_line("{name}: register phone={round}x{name}")
    }

    _ = session.run_line(if rng.below(2) == 0 { "settle" } else { "wait 10" })
    for one in names {
      for another in names {
        answer = session.run_line("{one}: find phone={round}x{another}")
        expect answer[0].starts_with("{one}: group") == (part_of[one] == part_of[another])
      }
    }
  }
}
