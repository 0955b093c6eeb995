// What a crash can leave of a log, for proofs. None of this is built.
//
// `Disk` is all that's assumed of the disk. `Disk.keeps` is what the engine makes sure of before
// each write and each cut, and reader_proofs.stet shows that a log opens from there.
import ./layout
import ./record

// One file. `bytes` is what a read gives, and all that a kill leaves. Since the last sync, its
// first `stable` bytes haven't changed, and it has never been longer than `reach`.
pub spec data Disk { bytes: List<u8>, stable: Int, reach: Int }

// A power cut leaves the stable bytes. The rest may be cut short, zeroed, or any garbage at all.
pub spec fn Disk.can_leave(self, left: [u8]) -> Bool {
  left.starts_with(@bytes.first_items(@stable)) and left.size <= @reach
}

// A file that has just been synced, or found after a restart.
pub spec fn synced(bytes: [u8]) -> Disk { Disk { bytes, stable: bytes.size, reach: bytes.size } }

pub spec fn Disk.after_add(self, data: [u8]) -> Disk {
  Disk { bytes: @bytes + data, stable: @stable, reach: max(@reach, @bytes.size + data.size) }
}

pub spec fn Disk.after_cut(self, size: Int) -> Disk {
  Disk { bytes: @bytes.first_items(size), stable: min(@stable, size), reach: @reach }
}

// Whether the records of `settled` are safe, and a crash can spoil only the one for `next`. Its
// body may only be there once its header is safe too. A new log has nothing but its signature to
// spoil.
pub spec fn Disk.keeps(self, settled: [[u8]], next: [u8]) -> Bool {
  whole = layout.log_bytes(settled, settled.size)
  is_new = settled.is_empty() and @reach <= 8
  has_settled = @bytes.starts_with(whole) and @stable >= whole.size
  has_header =
    @stable >= whole.size + 8 and @bytes.starts_with(whole + record.header_bytes(whole.size, next))
  0 <= @stable <= @bytes.size <= @reach
    and (is_new
      or (has_settled and @reach <= whole.size + if has_header { 12 + next.size } else { 8 }))
}

pub spec fn Disk.is_as_safe_as(self, before: Disk) -> Bool {
  every settled: List<record.Payload> {
    every next: record.Payload {
      if before.keeps(settled, next) { @keeps(settled, next) }
    }
  }
}

// A log starts out safe, and is safe whenever it's synced with only whole records in it.
pub proof fn clean_log_is_safe(settled: [record.Payload], next: record.Payload) {
  claim synced([]).keeps([], next)
  claim synced(layout.log_bytes(settled, settled.size)).keeps(settled, next)
}

// Neither a sync nor a power cut takes it out of safety, so one crash can follow another.
pub proof fn safety_lasts(disk: Disk, settled: [record.Payload], next: record.Payload, left: [u8]) {
  require disk.keeps(settled, next)

  claim synced(disk.bytes).keeps(settled, next)
  claim disk.can_leave(disk.bytes)
  claim if disk.can_leave(left) { synced(left).keeps(settled, next) }
}
