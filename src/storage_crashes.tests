// What's left of a log after a power cut, a kill or a failing disk, and that adding goes on.
import file_details
import io
import system { FakeDisk }
import unix { FakeStderr }
import ./layout
import ./reader { Contents, Refused, parse, read }
import ./reading { Reading }
import ./record
import ./storage { open }
import ./testing/log_file { add, read_log }
import ./testing/samples { large, sample }

with Fs, Disk, FileInfo, FileControl = FakeDisk.new(), Stderr = FakeStderr.new()

const block_size = 4096

// Where `start_log` ends, so that the next header lies across two sectors and two blocks.
const second_at = block_size - 3

// Starts a log with one reading, and returns what it holds.
fn start_log() -> List<Reading> {
  overhead = layout.signature.size + record.size_for(sample(0, name_size: 1).encode()) - 1
  first = sample(0, name_size: second_at - overhead)
  add(first)
  [first]
}

// Follows `start_log` with the header of a four-byte payload, and just this much of its body.
fn leave_half_written_record(body: [u8]) {
  io.save("log", read_log() + record.header(second_at, "four".bytes) + body)
}

// Returns whether the reading was confirmed.
fn try_add(new: Reading) -> Bool {
  add(new) catch io.Error(_) { return false }
  true
}

// Checks that the log holds what it did before, and then at most the new reading, which has to be
// there if it was confirmed. Returns what it holds.
fn expect_kept(before: [Reading], new: Reading, is_confirmed: Bool) -> List<Reading> {
  found = read("log").readings
  expect found == before + [new] or (found == before and not is_confirmed)
  found
}

// Appends with the power cut after this many changes to the disk. `seed` picks what's lost.
fn add_through_power_cut(
  before: [Reading],
  new: Reading,
  changes: Int,
  seed: Int,
) -> List<Reading> {
  Disk.power_loss_after = changes
  is_confirmed = try_add(new)
  Disk.restart(seed)
  expect_kept(before, new, is_confirmed)
}

fn expect_appending_goes_on(before: [Reading]) {
  add(sample(9))
  Disk.restart(0)
  expect read("log") == Contents { readings: before + [sample(9)], half_written_end: none }
}

// This is more than a trim and an append make together, which the next test checks.
const max_changes = 12

test "the crash tests reach the end of an append" {
  _ = start_log()
  leave_half_written_record("to".bytes)
  Disk.power_loss_after = max_changes - 1
  expect try_add(large(1))
}

test "a power cut at any step of creating a log" {
  Disk.power_loss_after = each(0..max_changes)
  is_confirmed = try_add(large(1))
  Disk.restart(each(0..16))
  expect_appending_goes_on(
    if io.exists("log") or is_confirmed { expect_kept([], large(1), is_confirmed) } else { [] }
  )
}

// A garbled signature can't be told from someone else's small file, and no reading was confirmed.
test "a power cut that garbles a new log is survived, unless it hits the signature" {
  Disk.garbles_torn_writes = true
  Disk.power_loss_after = each(0..max_changes)
  is_confirmed = try_add(large(1))
  Disk.restart(each(0..24))
  if not io.exists("log") and not is_confirmed { return }

  found = read_log()
  if found.size <= 8 and any i, byte in found { byte != 0 and byte != layout.signature[i] } {
    expect not is_confirmed
    expect add(sample(2)) fails Refused { at: 0, .. }
  } else {
    expect_appending_goes_on(expect_kept([], large(1), is_confirmed))
  }
}

test "a log that was created through a link survives a power cut" {
  io.make_folders("elsewhere")
  file_details.make_symlink("elsewhere/real", "log")
  io.sync_parent("log")
  expect_appending_goes_on([])
}

test "a power cut at any step of an append" {
  before = start_log()
  Disk.garbles_torn_writes = each(false, true)
  expect_appending_goes_on(
    add_through_power_cut(before, large(1), each(0..max_changes), each(0..24))
  )
}

test "a power cut at any step of trimming a half-written record and appending another" {
  before = start_log()
  add(large(1))
  io.save("log", read_log()[..read_log().size - 100])
  Disk.garbles_torn_writes = each(false, true)
  expect_appending_goes_on(
    add_through_power_cut(before, large(2), each(0..max_changes), each(0..24))
  )
}

// Does what a writer does that's killed after this many bytes of its record, before it syncs them.
fn kill_writer_after(size: Size, new: Reading) {
  var killed = io.open_appender("log")
  (header, body) =
    (record.header(killed.size, new.encode()), record.body(killed.size, new.encode()))
  killed.add(header.first_items(size))
  if size <= header.size { return }
  killed.sync()
  killed.add(body.first_items(size - header.size))
}

fn kill_writer_before_last_sync(new: Reading) {
  kill_writer_after(Size(record.size_for(new.encode())), new)
}

test "a power cut after a killed writer left a whole record unsynced" {
  before = start_log()
  kill_writer_before_last_sync(large(1))
  Disk.power_loss_after = each(0..max_changes)
  is_confirmed = try_add(large(2))
  Disk.restart(each(0..16))
  found = read("log").readings
  if is_confirmed or found != before {
    _ = expect_kept(before + [large(1)], large(2), is_confirmed)
  }

  expect_appending_goes_on(found)
}

test "a power cut after a killed writer left its trim unsynced" {
  before: List<Reading> = if each(false, true) { start_log() } else { [] }
  _ = open("log")
  end = read_log().size
  kill_writer_after(100, large(1))
  io.sync("log")
  {
    var killed = io.open_appender("log")
    killed.cut_to(end + 8)
    if each(false, true) {
      killed.sync()
      killed.cut_to(end)
    }
  }

  expect_appending_goes_on(
    add_through_power_cut(before, sample(2), each(0..max_changes), each(0..24))
  )
}

test "a write, a cut or a sync that fails isn't confirmed, and spoils nothing later" {
  before = start_log()
  if each(false, true) { leave_half_written_record([1]) }

  Fs.failing_changes = [each(0..max_changes)]
  is_confirmed = try_add(large(1))
  expect is_confirmed == not Fs.failing_changes.is_empty()
  Fs.failing_changes = []
  if each(false, true) { Disk.restart(each(0..8)) }
  expect_appending_goes_on(expect_kept(before, large(1), is_confirmed))
}

// This is more than a trim and an append make together, counting opens, looks and reads.
const max_calls = 80

test "any one call that fails, even a read, loses nothing" {
  before = start_log()
  if each(false, true) { leave_half_written_record([1]) }

  call = each(0..=max_calls)
  Fs.failing_calls = [call]
  is_confirmed = try_add(large(1))
  if call == max_calls { expect is_confirmed and not Fs.failing_calls.is_empty() }
  Fs.failing_calls = []
  if each(false, true) { Disk.restart(0) }
  expect_appending_goes_on(expect_kept(before, large(1), is_confirmed))
}

test "a full disk refuses the reading, and takes it once there's room" {
  before = start_log()
  Fs.free_bytes = each(0, 3, 8, 100)
  expect add(large(1)) fails io.Error { reason: :full, .. }
  expect read("log").readings == before
  Fs.free_bytes = 1_000_000
  expect_appending_goes_on(before)
}

type Crash { changes: Int where 0 <= it <= max_changes, seed: u16, is_large: Bool }
type Crashes = List<Crash> where it.size <= 8

test "one power cut after another" (crashes: Crashes, garbles: Bool) {
  var kept = start_log()
  Disk.garbles_torn_writes = garbles
  for number, crash in crashes {
    new = if crash.is_large { large(number) } else { sample(number) }
    kept = add_through_power_cut(kept, new, crash.changes, crash.seed)
  }

  expect_appending_goes_on(kept)
}

// ## A disk that fails to save a record, which is then left in the file

// The next add's sync is the one that fails. What it didn't save still reads back, from the cache.
fn fail_to_save() {
  Disk.failing_syncs = 1
  expect add(sample(2)) fails io.Error { .. }
  expect Disk.has_lost_writes()
}

// README.md gives this as a limit. Nothing can tell the unsaved record from a confirmed one.
test "an unsaved record that a later add follows is refused after a restart, and nothing is cut" {
  before = start_log()
  kill_writer_before_last_sync(large(1))
  fail_to_save()
  later = each(sample(3), large(3))
  expect open("log").append(later).count == 3
  expect read("log").readings == before + [large(1), later]

  cached = read_log()
  seed = each(0..8)
  Disk.restart(seed)
  found = read_log()
  if seed > 0 and found == cached { return }  // The disk saved it after all.

  expect read("log") fails Refused { at, .. } and at == second_at
  expect add(sample(4)) fails Refused { at, .. } and at == second_at
  expect read_log() == found
  expect parse(found[..second_at]) == Contents { readings: before, half_written_end: none }
}

// That limit needs no kill. Here the body's sync fails, and so does the cut that would undo it.
test "a record that can be neither saved nor cut back is refused after a restart too" {
  before = start_log()
  changes_in_open = 3           // It syncs the file once, and the folder twice.
  changes_before_body_sync = 3  // The header is written and synced, and the body is written.
  changes_before_cut = 0
  Fs.failing_changes = [changes_in_open + changes_before_body_sync, changes_before_cut]
  expect add(large(1)) fails io.Error { .. }
  expect Disk.has_lost_writes()
  expect open("log").append(sample(2)).count == 3

  Disk.restart(0)
  found = read_log()
  expect add(sample(3)) fails Refused { at, .. } and at == second_at
  expect read_log() == found
  expect parse(found[..second_at]) == Contents { readings: before, half_written_end: none }
}

test "an unsaved record is trimmed, if the loss shows before the next add" {
  before = start_log()
  kill_writer_before_last_sync(large(1))
  fail_to_save()
  if each(false, true) { Disk.restart(0) } else { Disk.drop_cache() }
  expect_appending_goes_on(before)
}

test "an unsaved part of a record is trimmed, and spoils nothing later" {
  before = start_log()
  kill_writer_after(each(3, 8, 4500), large(1))
  Disk.failing_syncs = 1
  expect add(sample(2)) fails io.Error { .. }
  expect_appending_goes_on(before)
}

test "an unsaved signature is written again" {
  {
    var killed = io.open_appender("log")
    killed.add(layout.signature)
  }

  Disk.failing_syncs = 1
  if each(false, true) {
    expect add(sample(2)) fails io.Error { .. }
  } else {
    expect io.sync("log") fails io.Error { .. }
    expect Disk.has_lost_writes()
  }

  expect_appending_goes_on([])
}
