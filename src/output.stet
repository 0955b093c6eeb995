// Replaces a file that other commands may be writing, but only the very file that was looked at.
//
// `io.save_with` replaces whatever has the name by the time it ends, and `io.save_new` needs all
// its bytes in memory. So this takes a save's steps itself, and keeps the others out in three ways:
// - A file that's there stays locked, so an `add` waits, and then opens the one that took its
//   place.
// - If none is there, the rename refuses to replace one that an `add` has created since.
// - Exports and salvages take turns at one hidden draft, so each clears away what the last one
//   left.
import file_changes
import file_details
import io
import system { OpenFile }
import tasks

// `special` is a folder, a pipe or a device.
pub type Occupant = nothing | file(io.File) | special

// A name, and what was found there. No `add` can change that until this is dropped.
pub type Held { pub readonly path: Path, pub readonly occupant: Occupant }

pub fn hold(path: Path) -> Held {
  found = io.stat(path) else return Held { path, occupant: :nothing }
  if found.kind != :file { return Held { path, occupant: :special } }

  // On a disk without locks, `add` doesn't work at all.
  file = io.open(path)
  file.lock(shared: true) catch io.Error { reason: :unsupported, .. } {}
  Held { path, occupant: :file(file) }
}

// Saves what `fill` adds, all or nothing, and returns true once that's synced. Returns false, and
// changes nothing, if the name has got another occupant.
pub fn Held.replace(self, fill: fn(fn([u8]) fails io.Error) fails io.Error) -> Bool {
  if @occupant is :special {
    io.save_with(@path, add => fill(add))  // This refuses all of them but /dev/null.
    return true
  }

  target = file_details.resolve_link(@path)
  folder = match Disk.open_to_change(:path(target)) {
    :ok(opened) => opened
    :failed(reason) => fail io.error(@path, reason)
  }

  {
    overwrite: system.Overwrite = if @occupant is :nothing { :nothing } else { :writable }
    draft = io.File.of(@wait_for_draft(folder, last_name(target), overwrite), @path.display())
    @fill_and_publish(draft, fill) catch e {
      _ = Disk.unlink(draft.handle)
      fail e
    }
  } catch e {
    if e.reason is :exists | :changed and @has_new_occupant() { return false }
    fail e
  }

  io.sync_parent(target)
  true
}

fn Held.wait_for_draft(
  self,
  folder: OpenFile,
  name: [u8],
  overwrite: system.Overwrite,
) -> OpenFile {
  loop {
    match Disk.draft_in_turn(folder, name, overwrite, none) {
      :ok(draft) => return draft
      :failed(:busy) => if tasks.sleep(10ms) != :woke { fail io.error(@path, :busy) }
      :failed(reason) => fail io.error(@path, reason)
    }
  }
}

fn Held.fill_and_publish(self, draft: io.File, fill: fn(fn([u8]) fails io.Error) fails io.Error) {
  // The command whose turn came before may have replaced it.
  if @has_new_occupant() { fail draft.error(:changed) }

  file_changes.write_from(draft, 0, writer => fill(bytes => writer.add(bytes)))
  draft.sync()

  // No lock stops someone from moving the file away, and an `add` from starting a log in its place.
  if @has_new_occupant() { fail draft.error(:changed) }

  match Disk.publish(draft.handle, even_if_canceled: false, stays_open: false) {
    :done => {}
    :failed(reason) => fail draft.error(reason)
    else => fail draft.error(:other)
  }
}

fn Held.has_new_occupant(self) -> Bool {
  now = io.stat(@path) else return @occupant is not :nothing
  not (@occupant is :file(file) and file.stat().is_same_file(now))
}

fn last_name(path: Path) -> List<u8> {
  whole = path.display()
  system.raw_name_bytes(whole.cut_last('/').1 else whole)
}
