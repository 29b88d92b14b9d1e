// A shelter's changes on its disk, which is all that survives a crash. Each record is a size
// followed by one change.
import bytes
import ./changes { Action, Change, Id }

part proofs/journal

pub data PowerCut {}

pub port Storage {
  contents() readonly -> List<u8>

  // The bytes are durable once this returns. If the power is cut, any prefix of them may be kept.
  append(added: [u8]) fails PowerCut
  truncate(size: Size)
}

const header_size = 4

spec fn record_of(change: Change) -> List<u8> {
  opaque

  body = bytes.written(change)
  size = body.size
  [u8.wrap(size), u8.wrap(size >> 8), u8.wrap(size >> 16), u8.wrap(size >> 24)] + body
}

pub spec fn records_of(changes: [Change]) -> List<u8> { changes.flat_map(record_of) }

// It has bytes that read back as it, and their size fits in a header.
pub spec fn fits_a_record(change: Change) -> Bool {
  opaque

  bytes.spells(bytes.written(change), change) and bytes.written(change).size < 1 << 32
}

// The size that a record gives for its change, if the record starts here.
spec fn size_at(disk: [u8], at: Int) -> Int {
  require 0 <= at <= disk.size - header_size

  disk[at] + (Int(disk[at + 1]) << 8) + (Int(disk[at + 2]) << 16) + (Int(disk[at + 3]) << 24)
}

// There are too few bytes here for a whole record.
spec fn is_torn(rest: [u8]) -> Bool {
  rest.size < header_size or rest.size < header_size + size_at(rest, 0)
}

// The disk has a record of each of these changes, in order, and then at most a torn one.
pub spec fn holds(disk: [u8], changes: [Change]) -> Bool {
  opaque

  changes.all(fits_a_record)
    and records_of(changes).is_prefix_of(disk)
    and is_torn(disk[records_of(changes).size..])
}

// What an id names in a journal. The first record of it counts.
pub spec fn action_in(changes: [Change], id: Id) -> Action? {
  last = changes.last() else return none
  action_in(changes[..changes.size - 1], id) else if last.id == id { last.action } else { none }
}

// How many of these changes have whole records, once this many bytes have been written.
pub spec fn count_within(batch: [Change], written: Int) -> Int {
  claim 0 <= result <= batch.size

  if batch.size == 0 or records_of(batch).size <= written { return batch.size }
  count_within(batch[..batch.size - 1], written)
}

// However much of a save is written, the disk holds all that it did, and the first few new changes.
pub proof fn power_cut_loses_nothing(earlier: [Change], batch: [Change], written: Int) {
  require earlier.all(fits_a_record), batch.all(fits_a_record)
  require 0 <= written <= records_of(batch).size

  claim holds(
    records_of(earlier) + records_of(batch)[..written],
    earlier + batch[..count_within(batch, written)],
  )

  cut_is_torn(batch, written)
}

pub fn save(changes: [Change]) {
  claim if succeeds { Storage.append returned _ }
  claim Storage.append.calls.size <= 1
  claim before Storage.append(added) { added == records_of(changes) }
  claim changes.all(fits_a_record)

  Storage.append(encode(changes))
}

fn encode(changes: [Change]) -> List<u8> {
  claim result == records_of(changes), changes.all(fits_a_record)

  var records = List<u8>()
  for at, change in changes {
    invariant records == records_of(changes[..at]), changes[..at].all(fits_a_record)

    encoded = bytes.encode(change)
    records.put_le32(u32(encoded.size))
    records.extend(encoded)
  }

  records
}

// Reads the saved changes. It cuts off a half-written record, which would swallow the next one.
pub fn recover() -> List<Change> {
  claim any Storage.contents() returned disk {
    every changes: List<Change> {
      if holds(disk, changes) { result == changes }
    }
  }

  claim before Storage.truncate(size) {
    any Storage.contents() returned disk {
      every changes: List<Change> {
        if holds(disk, changes) { size == records_of(changes).size }
      }
    }
  }

  claim Storage.truncate called

  (changes, end) = decode(Storage.contents())
  Storage.truncate(end)
  changes
}

// Returns the changes in the whole records, and where those end.
fn decode(disk: [u8]) -> (List<Change>, Size) {
  claim every saved: List<Change> {
    if holds(disk, saved) { result.0 == saved and result.1 == records_of(saved).size }
  }

  var changes = List<Change>(), end: Size = 0
  while disk.le32(end) is some(size) and size <= disk.size - end - header_size {
    invariant every saved: List<Change> {
      if holds(disk, saved) {
        changes.is_prefix_of(saved) and end == records_of(saved[..changes.size]).size
      }
    }

    proof next_record_of_any(disk, changes.size, end)
    start = end + header_size
    end = start + size
    changes.push(bytes.try_decode<Change>(disk[start..end]) else panic("a whole record is intact"))
  }

  proof next_record_of_any(disk, changes.size, end)
  (changes, end)
}
