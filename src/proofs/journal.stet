part of journal

proof fn records_split(changes: [Change], count: Int) {
  require 0 <= count < changes.size

  claim records_of(changes[..count + 1]) == records_of(changes[..count]) + record_of(changes[count])
  claim records_of(changes) == records_of(changes[..count + 1]) + records_of(changes[count + 1..])
}

// What a reader finds at `end`, once it has passed `count` of the records.
spec fn is_next(disk: [u8], saved: [Change], count: Int, end: Int) -> Bool {
  require 0 <= count <= saved.size, end >= 0

  start = end + header_size
  if count == saved.size {
    return disk.size < start or disk.size < start + size_at(disk, end)
  }

  size = bytes.written(saved[count]).size
  start + size <= disk.size
    and size_at(disk, end) == size
    and bytes.spells(disk[start..start + size], saved[count])
    and records_of(saved[..count + 1]).size == start + size
}

proof fn next_record(disk: [u8], saved: [Change], count: Int, end: Int) {
  require holds(disk, saved), 0 <= count <= saved.size, end == records_of(saved[..count]).size

  claim is_next(disk, saved, count, end)

  if count < saved.size { records_split(saved, count) }
}

proof fn next_record_of_any(disk: [u8], count: Size, end: Size) {
  claim every saved: List<Change> {
    if holds(disk, saved) and count <= saved.size and end == records_of(saved[..count]).size {
      is_next(disk, saved, count, end)
    }
  } by {
    next_record(disk, saved, count, end)
  }
}

proof fn cut_is_torn(batch: [Change], written: Int) {
  require batch.all(fits_a_record), 0 <= written <= records_of(batch).size

  claim holds(records_of(batch)[..written], batch[..count_within(batch, written)])

  stops_at_the_cut(batch, written)
}

proof fn stops_at_the_cut(batch: [Change], written: Int) {
  require written >= 0

  claim records_of(batch[..count_within(batch, written)]).size <= written
  claim count_within(batch, written) == batch.size
    or written < records_of(batch[..count_within(batch, written) + 1]).size

  if batch.size > 0 { stops_at_the_cut(batch[..batch.size - 1], written) }
}

proof fn records_are_not_empty(changes: [Change]) { claim changes.size <= records_of(changes).size }

// The rest are for src/shelter.stet, which adds to a journal and starts from one.

pub proof fn whole_records_hold(changes: [Change]) {
  claim holds(records_of(changes), changes) == changes.all(fits_a_record)
}

pub proof fn held_changes_fit(disk: [u8], changes: [Change]) {
  claim if holds(disk, changes) { changes.all(fits_a_record) and changes.size <= disk.size }

  records_are_not_empty(changes)
}

pub proof fn actions_join(earlier: [Change], later: [Change]) {
  claim every id: Id {
    action_in(earlier + later, id) == (action_in(earlier, id) else action_in(later, id))
  }
}

pub proof fn action_has_a_record(changes: [Change]) {
  claim every id: Id {
    if action_in(changes, id) is some(action) { changes.has(Change { id, action }) }
  }

  claim every change in changes { action_in(changes, change.id) is not none }
}
