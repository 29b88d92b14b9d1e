// Says exactly which changes a shelter holds, so that a peer can send it the rest.
//
// One number for each shelter wouldn't do. If a change is lost for good with the shelter that made
// it, peers would send those after the gap forever. So this lists runs, of which there's usually
// one.
import ./changes { Id, Serial, ShelterName }

data Run { first: Serial, last: Serial }

// Each shelter's runs are in order, and neither overlap nor touch.
pub type Summary { runs: Map<ShelterName, List<Run>> = Map() }

pub fn Summary.new() -> Summary { Summary {} }

pub fn Summary.add(edit self, id: Id) {
  edit runs = @runs.get_or_insert(id.shelter, [])
  at = runs.partition_point(run => run.last < id.serial - 1)
  if at == runs.size or runs[at].first - 1 > id.serial {
    runs.insert(at, Run { first: id.serial, last: id.serial })
    return
  }

  runs[at].first = min(runs[at].first, id.serial)
  runs[at].last = max(runs[at].last, id.serial)
  if at + 1 < runs.size and runs[at + 1].first - 1 == runs[at].last {
    runs[at].last = runs[at + 1].last
    runs.remove(at + 1)
  }
}

// The highest serial that's held from this shelter, or 0.
pub fn Summary.last_serial(self, shelter: Str) -> Int { @runs_of(shelter).last()?.last else 0 }

// The first few ids that this summary has and the other lacks.
pub fn Summary.missing_from(self, other: Summary, limit: Size) -> List<Id> {
  var missing = List<Id>()
  for shelter, runs in @runs {
    held = other.runs_of(shelter)
    for run in runs {
      var done: Int = run.first - 1
      while done < run.last {
        if missing.size == limit { return missing }
        done += 1
        if run_holding(held, done) is some(shared_run) {
          done = shared_run.last
        } else {
          missing.push(Id { shelter, serial: done })
        }
      }
    }
  }

  missing
}

fn Summary.runs_of(self, shelter: Str) -> [Run] {
  if @runs.get(shelter) is some(runs) { runs } else { [] }
}

fn run_holding(runs: [Run], serial: Int) -> Run? {
  run = try runs.get(runs.partition_point(each => each.last < serial))
  if run.first <= serial { run } else { none }
}
