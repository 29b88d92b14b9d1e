import ./disk { Percent, SimulatedDisk }
import ./samples { registration, retraction, same_person }

with Storage = SimulatedDisk.new()

test "what was saved reads back" (earlier: List<Change>, later: List<Change>) {
  set_time_limit(120s)
  save(earlier)
  save(later)
  expect recover() == earlier + later
}

test "a power cut anywhere in a write loses nothing that's saved before or after it" {
  earlier = registration("a-1", "Ana")
  torn: List<Change> = [same_person("b-1", "a-1", "c-1"), retraction("b-2", "b-1")]
  later = registration("a-2", "Bo")
  kept = Percent(each(0..=100))

  save([earlier])
  Storage.cut_power_in_next_write(kept)
  expect save(torn) fails PowerCut {}

  recovered = recover()
  expect recovered == [earlier] + torn[..recovered.size - 1]
  expect (recovered.size == 3) == (kept == 100)

  save([later])
  expect recover() == recovered + [later]
}

type FewChanges = List<Change> where it.size <= 3

test "a disk that ends at any byte gives back just the whole records" (changes: FewChanges) {
  var ends = List<Size>()
  for change in changes {
    save([change])
    ends.push(Storage.contents().size)
  }

  for size in reverse 0..=Storage.contents().size {
    Storage.truncate(0)
    save(changes)
    Storage.truncate(size)
    whole = ends.filter(end => end <= size)
    expect recover() == changes[..whole.size]
    expect Storage.contents().size == (whole.last() else 0)
  }
}
