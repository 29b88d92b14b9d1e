type Origin = north | south
type SmallSerial = Int where 1 <= it <= 12

fn ids_of(held: [(Origin, SmallSerial)]) -> List<Id> {
  held.map(((origin, serial)) => Id { shelter: origin.name, serial })
}

fn summary_of(ids: [Id]) -> Summary {
  var summary = Summary.new()
  for id in ids { summary.add(id) }
  summary
}

test "summaries find what a plain set of ids would" (
  ours: List<(Origin, SmallSerial)>,
  theirs: List<(Origin, SmallSerial)>,
  limit: SmallSerial,
) {
  here = summary_of(ids_of(ours))
  there = summary_of(ids_of(theirs))
  missing = Set.of(ids_of(ours)).difference(Set.of(ids_of(theirs)))
  expect here.missing_from(there, 100).sorted() == missing.keys().sorted()

  batch = here.missing_from(there, limit)
  expect batch.size == min(limit, missing.size) and batch.all(id => missing.has(id))

  expect here == summary_of(ids_of(ours).sorted())
  expect here.last_serial("north")
    == (ours.filter(id => id.0 == :north).map(id => Int(id.1)).max() else 0)
}

test "filling a gap leaves one run" {
  summary = summary_of(ids_of([(:north, 1), (:north, 3), (:north, 2)]))
  expect summary.runs["north"] == [Run { first: 1, last: 3 }]
}
