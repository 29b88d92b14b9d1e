// A simulated disk, whose power can be cut in the middle of a write.
import ./journal { PowerCut, Storage }

pub type Percent = Int where 0 <= it <= 100

pub type SimulatedDisk { pub readonly saved: List<u8> = [], next_write_stops_at: Percent? = none }

pub fn SimulatedDisk.new() -> SimulatedDisk { SimulatedDisk {} }

// Makes the next write fail, once this share of its bytes has been kept.
pub fn SimulatedDisk.cut_power_in_next_write(edit self, kept: Percent) {
  @next_write_stops_at = kept
}

pub fn SimulatedDisk.is_power_cut_pending(self) -> Bool { @next_write_stops_at is not none }

pub fn SimulatedDisk.cancel_power_cut(edit self) { @next_write_stops_at = none }

pub SimulatedDisk is Storage {
  fn contents(self) -> List<u8> { @saved }

  fn append(edit self, added: [u8]) fails PowerCut {
    if @next_write_stops_at.take() is some(kept) {
      @saved.extend(added[..added.size * kept / 100])
      fail PowerCut {}
    }

    @saved.extend(added)
  }

  fn truncate(edit self, size: Size) { @saved.truncate(size) }
}
