// Rescues the intact readings of a damaged file. intact.stet finds them, and salvage_report.stet
// says where something was lost.
import io
import ./drafts
import ./salvage_report { Place }
import ./intact
import ./layout
import ./reader

// How many readings a salvage copied, and where it couldn't.
pub data Salvaged { count: Size, places: List<Place> }

// The file has no intact record.
pub data NothingToSalvage {}

// Copies a file's intact readings into a new log, and returns once that's synced. The new log only
// gets its name when it's complete, and only if nothing has that name.
pub fn to_new_log(path: Path, new_path: Path) -> Salvaged {
  // Its only write is one save of a new file, and it succeeds only if that did.
  claim never uses files except [files.read, io.File.lock, io.save_new]
  claim before io.File.read_all(_, _) { io.File.lock returned _ }
  claim io.File.read_all.calls.size <= 1 and io.save_new.calls.size <= 1
  claim if succeeds { io.save_new returned _ }

  // The new log has just this file's intact readings. `reader.salvaged_log_opens` builds on it.
  claim before io.save_new(saved_path, log, _) {
    saved_path == new_path and any io.File.read_all(file, _) returned bytes {
      file.name == path.display() and any intact.without_duplicates(_) returned copied {
        intact.are_first_copies(copied, bytes)
          and log == layout.log_bytes(intact.payloads_of(copied), copied.size)
      }
    }
  }

  // The report is about those same records.
  claim intact.without_duplicates.calls.size <= 1
  claim if succeeds {
    any salvage_report.locate(bytes, copied) returned located {
      (any io.File.read_all(_, _) returned found { found == bytes })
        and (any intact.without_duplicates(_) returned kept { kept == copied })
        and result.places == located
        and 0 < result.count == copied.size
    }
  }

  // If it reports no place, the file is the same as that log, and so `check` accepts it too.
  claim if succeeds and result.places.is_empty() {
    any io.save_new(_, log, _) returned _ {
      any io.File.read_all(_, _) returned bytes { log == bytes }
    }
  }

  // It finds nothing to salvage only if there's no intact record, and then it creates nothing.
  claim if fails NothingToSalvage(_) {
    io.save_new never called
      and any io.File.read_all(_, _) returned bytes { intact.are_first_copies([], bytes) }
  }

  bytes = reader.read_between_appends(path)
  copied = intact.without_duplicates(intact.find(bytes))
  if copied.is_empty() { fail NothingToSalvage {} }

  // A save removes what a killed one left, and that mustn't be the file that's being salvaged.
  if drafts.is_draft(path) and not io.exists(new_path) { fail drafts.SourceIsDraft {} }

  io.save_new(new_path, layout.build(copied.map(found => found.payload)))
  Salvaged { count: copied.size, places: salvage_report.locate(bytes, copied) }
}
