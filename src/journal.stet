// A shelter's changes on its disk, which is all that survives a crash. Each record is a size
// followed by one change.
import bytes
import ./changes { Change }

pub data PowerCut {}

pub port Storage {
  contents() readonly -> List<u8>

  // The bytes are durable once this returns. If the power is cut, any prefix of them may be kept.
  append(added: [u8]) fails PowerCut
  truncate(size: Size)
}

const header_size = 4

pub fn save(changes: [Change]) {
  claim if succeeds { Storage.append returned _ }

  var records = List<u8>()
  for change in changes {
    encoded = bytes.encode(change)
    records.put_le32(u32(encoded.size))
    records.extend(encoded)
  }

  Storage.append(records)
}

// Reads the saved changes. It cuts off a half-written record, which would swallow the next one.
pub fn recover() -> List<Change> {
  saved = Storage.contents()
  var changes = List<Change>(), end: Size = 0
  while saved.le32(end) is some(size) and size <= saved.size - end - header_size {
    start = end + header_size
    end = start + size
    changes.push(bytes.try_decode<Change>(saved[start..end]) else panic("a whole record is intact"))
  }

  Storage.truncate(end)
  changes
}
