// Says exactly which changes a shelter holds, so that a peer can send it the rest.
//
// One number for each shelter wouldn't do. If a change is lost for good with the shelter that made
// it, peers would send those after the gap forever. So this lists runs, of which there's usually
// one.
import ./changes { Id, Serial, ShelterName }

data Run { first: Serial, last: Serial }

pub type Summary { runs: Map<ShelterName, List<Run>> = Map() }
  claim every _, runs in @runs { are_in_order(runs) }

// The runs aren't empty, and neither overlap nor touch.
spec fn are_in_order(runs: [Run]) -> Bool {
  (every run in runs { run.first <= run.last }) and every j in 0..runs.size {
    every i in 0..j { runs[i].last + 1 < runs[j].first }
  }
}

spec fn covers(runs: [Run], serial: Int) -> Bool {
  any run in runs { run.first <= serial <= run.last }
}

pub spec fn Summary.has(self, id: Id) -> Bool {
  @runs.get(id.shelter) is some(runs) and covers(runs, id.serial)
}

pub fn Summary.new() -> Summary {
  claim every id: Id { not result.has(id) }

  Summary {}
}

pub fn Summary.add(edit self, id: Id) {
  claim every other: Id { @has(other) == (other == id or (old self).has(other)) }

  add_serial(edit @runs.get_or_insert(id.shelter, []), id.serial)
}

fn add_serial(edit runs: List<Run>, serial: Serial) {
  proved require are_in_order(runs)
  claim are_in_order(runs)
  claim every other: Int {
    covers(runs, other) == (other == serial or covers(old runs, other))
  }

  at = runs.partition_point(run => run.last < serial - 1)
  if at == runs.size or runs[at].first - 1 > serial {
    runs.insert(at, Run { first: serial, last: serial })
    return
  }

  runs[at].first = min(runs[at].first, serial)
  runs[at].last = max(runs[at].last, serial)
  if at + 1 < runs.size and runs[at + 1].first - 1 == runs[at].last {
    runs[at].last = runs[at + 1].last
    runs.remove(at + 1)
  }
}

// The highest serial that's held from this shelter, or 0.
pub fn Summary.last_serial(self, shelter: Str) -> Int {
  claim every id: Id {
    if id.shelter == shelter and @has(id) { id.serial <= result }
  }

  claim every id: Id {
    if id.shelter == shelter and id.serial == result { @has(id) }
  }

  claim result >= 0

  @runs_of(shelter).last()?.last else 0
}

// The first few ids that this summary has and the other lacks.
pub fn Summary.missing_from(self, other: Summary, limit: Size) -> List<Id> {
  claim every id in result { @has(id) and not other.has(id) }
  claim result.size <= limit

  // It only leaves any out for lack of room.
  claim every id: Id {
    if result.size < limit and @has(id) and not other.has(id) { result.has(id) }
  }

  var missing = List<Id>()
  for shelter, runs in @runs {
    invariant missing.size <= limit, every id in missing { @has(id) and not other.has(id) }
    invariant every id: Id {
      if @has(id) and not _rest.has(id.shelter) { other.has(id) or missing.has(id) }
    }

    held = other.runs_of(shelter)
    spec earlier = missing
    for at, run in runs {
      invariant missing.size <= limit, every id in missing { @has(id) and not other.has(id) }
      invariant every id in earlier { missing.has(id) }
      invariant every id: Id {
        if id.shelter == shelter and covers(runs[..at], id.serial) {
          other.has(id) or missing.has(id)
        }
      }

      var done: Int = run.first - 1
      spec before_run = missing
      while done < run.last {
        invariant done >= run.first - 1
        invariant missing.size <= limit, every id in missing { @has(id) and not other.has(id) }
        invariant every id in before_run { missing.has(id) }
        invariant every id: Id {
          if id.shelter == shelter and run.first <= id.serial <= done {
            other.has(id) or missing.has(id)
          }
        }

        if missing.size == limit { return missing }
        done += 1
        if run_holding(held, done) is some(shared_run) {
          done = shared_run.last
        } else {
          missing.push(Id { shelter, serial: done })
        }
      }
    }
  }

  missing
}

fn Summary.runs_of(self, shelter: Str) -> [Run] {
  if @runs.get(shelter) is some(runs) { runs } else { [] }
}

fn run_holding(runs: [Run], serial: Int) -> Run? {
  proved require are_in_order(runs)
  claim if result is some(run) {
    runs.has(run) and run.first <= serial <= run.last
  } else {
    not covers(runs, serial)
  }

  run = try runs.get(runs.partition_point(each => each.last < serial))
  if run.first <= serial { run } else { none }
}
