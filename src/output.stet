// Replaces a file that other commands may be writing, but only the very file that was looked at.
//
// `io.save_with` replaces whatever has the name by the time it ends, and `io.save_new` needs all
// its bytes in memory. So this takes a save's steps itself, and keeps the others out in three ways:
// - A file that's there stays locked, so an `add` waits, and then opens its replacement.
// - If none is there, the rename refuses to replace one that an `add` has created since.
// - Exports and salvages take turns at one hidden draft, so each removes what a killed one left.
import file_changes
import file_details
import io
import system { OpenFile }
import tasks
import ./drafts

// `special` is a folder, a pipe or a device.
pub type Occupant = nothing | file(io.File) | special

// A name, and what was found there. No `add` can change that until this is dropped.
pub type Held { pub readonly path: Path, pub readonly occupant: Occupant }

pub fn hold(path: Path) -> Held {
  found = io.stat(path) else return Held { path, occupant: :nothing }
  if found.kind != :file { return Held { path, occupant: :special } }

  file = io.open(path)
  lock(file, shared: true)
  Held { path, occupant: :file(file) }
}

// `lost_race` means that the name has got another occupant, and so nothing was changed.
pub type Outcome = saved | lost_race

// Saves what `fill` adds, all or nothing, and returns `saved` once that's synced.
pub fn Held.replace(self, fill: fn(fn([u8]) fails io.Error) fails io.Error) -> Outcome {
  // It takes only a save's steps, and only for the file that this name leads to.
  claim never uses files except [
    files.read,
    io.save_with,
    Disk.open_to_change,
    Disk.draft_in_turn,
    Disk.draft,
    file_changes.write_from,
    file_changes.Writer.add,
    io.File.lock,
    io.File.sync,
    Disk.publish,
    Disk.unlink,
    io.sync_parent,
    fill,
  ]
  claim before file_details.resolve_link(link) { link == @path }
  claim before Disk.open_to_change(at) {
    @occupant is :special or any file_details.resolve_link(_) returned resolved {
      at is :path(opened) and opened == resolved
    }
  }

  claim before Disk.draft_in_turn(_, drafted, _, _) { is_target_name(drafted) }
  claim before Disk.draft(_, drafted, _, _) { @occupant is :special or is_target_name(drafted) }
  claim Disk.publish.calls.size <= 1

  // Where there was nothing, its rename can replace nothing.
  claim before Disk.draft_in_turn(_, _, overwrite, _) {
    @occupant is :file(_) or overwrite == :nothing
  }

  claim before io.save_with(saved, is_durable, _) {
    @occupant is :special and saved == @path and is_durable
  }

  // It reports a file as saved only once that has its name, and the name is synced.
  claim if succeeds and result is :saved and @occupant is not :special {
    Held.fill_and_publish returned :saved
      and after Held.fill_and_publish(_, _, _) returned _ { io.sync_parent returned _ }
  }

  match @occupant {
    :nothing | :file(_) => @save_through_draft(fill) catch e {
      // The disk may be the first to notice a new file, and refuse the draft or its rename.
      if e.reason is :exists and @has_new_occupant() { :lost_race } else { fail e }
    }
    :special => {
      io.save_with(@path, fill)  // This refuses all of them but /dev/null.
      :saved
    }
  }
}

spec fn is_target_name(name: [u8]) -> Bool {
  any file_details.resolve_link(_) returned target {
    any drafts.last_name(path) returned last {
      path == target and name == system.raw_name_bytes(last)
    }
  }
}

fn Held.save_through_draft(self, fill: fn(fn([u8]) fails io.Error) fails io.Error) -> Outcome {
  target = file_details.resolve_link(@path)
  folder = match Disk.open_to_change(:path(target)) {
    :ok(opened) => opened
    :failed(reason) => fail io.error(@path, reason)
  }

  name = system.raw_name_bytes(drafts.last_name(target))
  draft = io.File.of(@wait_for_draft(folder, name), @path.display())
  outcome = @fill_and_publish(draft, fill) catch e {
    _ = Disk.unlink(draft.handle)
    fail e
  }

  match outcome {
    :saved => {
      io.sync_parent(target)
      drafts.clear_numbered(folder, name)
    }
    :lost_race => @give_way(draft)
  }

  outcome
}

fn Held.wait_for_draft(self, folder: OpenFile, name: [u8]) -> OpenFile {
  overwrite: system.Overwrite = if @occupant is :nothing { :nothing } else { :writable }
  loop {
    match Disk.draft_in_turn(folder, name, overwrite, none) {
      :ok(draft) => return draft
      :failed(:busy) => if tasks.sleep(10ms) != :woke { fail io.error(@path, :busy) }
      :failed(reason) => fail io.error(@path, reason)
    }
  }
}

fn Held.fill_and_publish(
  self,
  draft: io.File,
  fill: fn(fn([u8]) fails io.Error) fails io.Error,
) -> Outcome {
  // The draft gets the name only when it's complete and synced, and the occupant is still the same.
  claim before Disk.publish(_, _, _) {
    file_changes.write_from returned _
      and (after file_changes.write_from(_, _, _) returned _ { io.File.sync returned _ })
      and (after io.File.sync(_) returned _ { Held.has_new_occupant returned false })
  }

  claim if succeeds {
    match result {
      :saved => Disk.publish returned :done
      :lost_race => Disk.publish never called
    }
  }

  // The command whose turn came before may have replaced it.
  if @has_new_occupant() { return :lost_race }

  file_changes.write_from(draft, 0, writer => fill(bytes => writer.add(bytes)))
  draft.sync()

  // No lock stops someone from moving the file away, and an `add` from starting a log in its place.
  if @has_new_occupant() { return :lost_race }

  lock(draft, shared: false)  // The next export then waits until this one has cleared up.
  match Disk.publish(draft.handle, even_if_canceled: false, stays_open: true) {
    :done => :saved
    :failed(reason) => fail draft.error(reason)
    else => fail draft.error(:other)
  }
}

// Leaves the name to its new occupant. No command puts a name back as it was, so if that has
// happened, some other program is changing it, and the save fails.
fn Held.give_way(self, draft: io.File) {
  _ = Disk.unlink(draft.handle)
  if not @has_new_occupant() { fail draft.error(:changed) }
}

fn Held.has_new_occupant(self) -> Bool {
  now = io.stat(@path) else return @occupant is not :nothing
  not (@occupant is :file(file) and file.stat().is_same_file(now))
}

// On a disk without locks there's no `add` to keep out, since it doesn't work there.
fn lock(file: io.File, shared: Bool) {
  file.lock(shared: shared) catch io.Error { reason: :unsupported, .. } {}
}
