import file_details
import system { FakeDisk }
import unix { FakeStderr }
import ./testing/samples { large, log_of, named, sample, sample_json, whole_record }

with Fs, Disk, FileInfo, FileControl = FakeDisk.new(), Stderr = FakeStderr.new()

// Opens the log and appends a reading, as one run of the command does.
fn add(new: Reading) { _ = open("log").append(new) }

fn log_bytes() -> List<u8> { io.read("log") }

test "readings come back in the order that they were appended" {
  expect open("log").append(sample(1)).append(sample(2)).count == 2
  expect open("log").append(sample(3)).count == 3
  expect read("log") == Contents { readings: [sample(1), sample(2), sample(3)], torn_end: none }
}

test "a last record that's cut anywhere is trimmed, and appending goes on" {
  add(sample(1))
  before = log_bytes()
  add(sample(2))
  whole = log_bytes()
  for size in before.size + 1..whole.size {
    io.save("log", whole[..size])
    torn = TornEnd { at: before.size, size: size - before.size }
    expect read("log") == Contents { readings: [sample(1)], torn_end: torn }
    expect log_bytes() == whole[..size]

    expect open("log").count == 1
    expect Stderr.write.calls.size == size - before.size
    expect Stderr.write.calls.last()?.args.bytes == "tanklog: trimming {torn.describe()}\n".bytes
    expect log_bytes() == before
    add(sample(3))
    expect read("log") == Contents { readings: [sample(1), sample(3)], torn_end: none }
  }
}

test "wherever a log is cut, no byte changes until a warning can be written" {
  offsets = add_with_name_sizes([1, 1])
  whole = log_bytes()
  for size in 0..=whole.size {
    io.save("log", whole[..size])
    Stderr.fails = true
    if size > 0 and not offsets.has(size) {
      expect add(sample(3)) fails CannotWarn {}
      expect log_bytes() == whole[..size]
      Stderr.fails = false
    }

    expect open("log").append(sample(3)).count == 1 + offsets[1..].count(end => end <= size)
  }
}

test "a half-written signature is written again" {
  io.save("log", layout.signature[..each(0..8)])
  add(sample(1))
  expect read("log") == Contents { readings: [sample(1)], torn_end: none }
}

test "damage is refused at its record, and not even a torn end is trimmed" {
  add(sample(1))
  second_at = log_bytes().size
  add(sample(2))
  third_at = log_bytes().size
  add(sample(3))
  torn = copy log_bytes()[..third_at + each(1, 20)]
  for position in 0..third_at {
    var damaged = copy torn
    damaged[position] ^= 0x40
    io.save("log", damaged)
    start = if position < 8 { 0 } else if position < second_at { 8 } else { second_at }
    expect read("log") fails Refused { at, .. } and at == start
    expect open("log") fails Refused { at, .. } and at == start
    expect log_bytes() == damaged
  }
}

test "a sound record that isn't a reading is refused, even at the end" {
  bytes = log_of([copy "[]".bytes]).file
  io.save("log", bytes)
  expect open("log") fails Refused { at: 8, reason: "a record doesn't hold a reading" }
  expect log_bytes() == bytes
}

test "a sound record that isn't a reading is refused at its own place" {
  log = log_of([sample(1).encode(), copy "[]".bytes, sample(2).encode()])
  expect parse(log.file) fails Refused { at, .. } and at == log.offsets[1]
}

test "a wrong length in the middle is refused, even under a checksum that matches it" {
  offsets = add_with_name_sizes([1, 20, 1])
  whole = log_bytes()
  for length in 0..whole.size {
    header = record.header(offsets[1], List.filled(length, u8(0)))
    damaged = whole[..offsets[1]] + header + whole[offsets[1] + 8..]
    if damaged != whole {
      expect parse(damaged) fails Refused { at, .. } and at == offsets[1]
    }
  }
}

test "a read that ends early doesn't pass for an empty log" {
  add(sample(1))
  before = log_bytes()
  Disk.read_at_yielding.answer_next(:ok(0))
  expect open("log") fails io.Error { reason: :changed, .. }
  expect Fs.files["log"] == before
}

test "reading a missing log doesn't create it" {
  expect read("log") fails io.Error { reason: :missing, .. }
  expect not io.exists("log")
}

// ## Bytes that are missing or extra

// Returns where each record starts, followed by where the log ends.
fn add_with_name_sizes(name_sizes: [Size]) -> List<Size> {
  var offsets: List<Size> = [8]
  for number, name_size in name_sizes {
    add(sample(number, name_size))
    offsets.push(log_bytes().size)
  }

  offsets
}

test "a run of bytes that's missing before the last record is refused, at its record" {
  set_time_limit(120s)
  offsets = add_with_name_sizes([1, each(1, 120), 1])
  whole = log_bytes()
  last_body = offsets[2] + 8
  for from in 8..offsets[2] {
    // With less than the last 9 bytes left, it's the same as a log that was cut short.
    for to in from + 1..=whole.size - 9 {
      damaged = whole[..from] + whole[to..]
      index = offsets.count(offset => offset <= damaged.common_prefix(whole).size) - 1
      (start, end) = (offsets[index], offsets[index + 1])

      // Two bodies that are spliced into one of just the right size look like one that decayed,
      // unless the splice has the start of both.
      has_one_start =
        (from > start + 8 and to > last_body) or (from == start + 8 and to >= last_body)
      if has_one_start and damaged.size == end {
        expect parse(damaged).torn_end == TornEnd { at: start, size: end - start }
      } else {
        expect parse(damaged) fails Refused { at, .. } and at == start
      }
    }
  }
}

test "missing bytes are refused even if the record after them is half-written" {
  offsets = add_with_name_sizes([200, 1])
  whole = log_bytes()
  for size in offsets[1]..whole.size {
    expect parse(whole[..30] + whole[200..size]) fails Refused { at: 8, .. }
  }

  // Here the first record's end is gone too, so only the start of the second reading shows it.
  for size in offsets[1] + 8 + 9..whole.size {
    expect parse(whole[..30] + whole[offsets[1]..size]) fails Refused { at: 8, .. }
  }
}

// These two are limits in README.md. In each, the other cause could leave the very same bytes.
test "a gap that puts a half-written body just where an earlier one began is trimmed" {
  offsets = add_with_name_sizes([1, 1])
  whole = log_bytes()
  damaged = whole[..16] + whole[offsets[1] + 8..whole.size - 20]
  expect parse(damaged)
    == Contents { readings: [], torn_end: TornEnd { at: 8, size: damaged.size - 8 } }
}

test "a body in which a power cut left an older, shorter reading is refused" {
  older = record.body(8, sample(1).encode())
  expect parse(layout.signature + record.header(8, large(2).encode()) + older) fails Refused {
    at: 8,
    ..,
  }
}

test "bytes that are put in before the last record are refused, at their record" {
  offsets = add_with_name_sizes([1, 120, 1])
  whole = log_bytes()
  extra = List.filled(each(1, 8, 200), each(u8(0), 'x'))
  for position in 8..=offsets[2] {
    damaged = whole[..position] + extra + whole[position..]
    index = offsets.count(offset => offset <= damaged.common_prefix(whole).size) - 1
    expect parse(damaged) fails Refused { at, .. } and at == offsets[index]
  }
}

test "a half-written reading is trimmed even if its names look like other readings" {
  name: Text = each(sample_json(), `7"}]}`, `7\"}]}`, `}]}`, `{"tank":"`, `{`)
  add(named(name))
  whole = log_bytes()
  for size in 16..whole.size - 4 {
    expect parse(whole[..size]).torn_end == TornEnd { at: 8, size: size - 8 }
    zeroed = whole[..size] + List.filled(whole.size - size, u8(0))
    expect parse(zeroed).torn_end == TornEnd { at: 8, size: whole.size - 8 }
  }
}

// ## Crashes

// Starts a log whose next header lies across two sectors and two blocks.
fn start_log() -> List<Reading> {
  overhead = layout.signature.size + record.size_for(sample(0, name_size: 1).encode()) - 1
  first = sample(0, name_size: 4096 - 3 - overhead)
  add(first)
  [first]
}

// Returns whether the reading was confirmed.
fn try_add(new: Reading) -> Bool {
  add(new) catch io.Error(_) { return false }
  true
}

// Checks that the log holds what it did before, and then at most the new reading, which has to be
// there if it was confirmed. Returns what it holds.
fn expect_kept(before: [Reading], new: Reading, is_confirmed: Bool) -> List<Reading> {
  found = read("log").readings
  expect found == before + [new] or (found == before and not is_confirmed)
  found
}

// Appends with the power cut after this many changes to the disk. `seed` picks what's lost.
fn add_through_power_cut(
  before: [Reading],
  new: Reading,
  changes: Int,
  seed: Int,
) -> List<Reading> {
  Disk.power_loss_after = changes
  is_confirmed = try_add(new)
  Disk.restart(seed)
  expect_kept(before, new, is_confirmed)
}

fn expect_appending_goes_on(before: [Reading]) {
  add(sample(9))
  Disk.restart(0)
  expect read("log") == Contents { readings: before + [sample(9)], torn_end: none }
}

// This is more than a trim and an append make together, which the next test checks.
const max_changes = 12

test "the crash tests reach the end of an append" {
  _ = start_log()
  io.save("log", log_bytes() + record.header(4093, "torn".bytes) + "to".bytes)
  Disk.power_loss_after = max_changes - 1
  expect try_add(large(1))
}

test "a power cut at any step of creating a log" {
  Disk.power_loss_after = each(0..max_changes)
  is_confirmed = try_add(large(1))
  Disk.restart(each(0..16))
  expect_appending_goes_on(
    if io.exists("log") or is_confirmed { expect_kept([], large(1), is_confirmed) } else { [] }
  )
}

// A garbled signature can't be told from someone else's small file, and no reading was confirmed.
test "a power cut that garbles a new log is survived, unless it hits the signature" {
  Disk.garbles_torn_writes = true
  Disk.power_loss_after = each(0..max_changes)
  is_confirmed = try_add(large(1))
  Disk.restart(each(0..24))
  if not io.exists("log") and not is_confirmed { return }

  found = log_bytes()
  if found.size <= 8 and any i, byte in found { byte != 0 and byte != layout.signature[i] } {
    expect not is_confirmed
    expect add(sample(2)) fails Refused { at: 0, .. }
  } else {
    expect_appending_goes_on(expect_kept([], large(1), is_confirmed))
  }
}

test "a log that was created through a link survives a power cut" {
  io.make_folders("elsewhere")
  file_details.make_symlink("elsewhere/real", "log")
  io.sync_parent("log")
  expect_appending_goes_on([])
}

test "a power cut at any step of an append" {
  before = start_log()
  Disk.garbles_torn_writes = each(false, true)
  expect_appending_goes_on(
    add_through_power_cut(before, large(1), each(0..max_changes), each(0..24))
  )
}

test "a power cut at any step of trimming a torn record and appending another" {
  before = start_log()
  add(large(1))
  io.save("log", log_bytes()[..log_bytes().size - 100])
  Disk.garbles_torn_writes = each(false, true)
  expect_appending_goes_on(
    add_through_power_cut(before, large(2), each(0..max_changes), each(0..24))
  )
}

// Does what a writer does that's killed after this many bytes of its record, before it syncs them.
fn kill_writer_after(size: Size, new: Reading) {
  var killed = io.open_appender("log")
  (header, body) =
    (record.header(killed.size, new.encode()), record.body(killed.size, new.encode()))
  killed.add(header.first_items(size))
  if size <= header.size { return }
  killed.sync()
  killed.add(body.first_items(size - header.size))
}

fn kill_writer_before_last_sync(new: Reading) {
  kill_writer_after(Size(record.size_for(new.encode())), new)
}

test "a power cut after a killed writer left a whole record unsynced" {
  before = start_log()
  kill_writer_before_last_sync(large(1))
  Disk.power_loss_after = each(0..max_changes)
  is_confirmed = try_add(large(2))
  Disk.restart(each(0..16))
  found = read("log").readings
  if is_confirmed or found != before {
    _ = expect_kept(before + [large(1)], large(2), is_confirmed)
  }

  expect_appending_goes_on(found)
}

test "a power cut after a killed writer left its trim unsynced" {
  before: List<Reading> = if each(false, true) { start_log() } else { [] }
  _ = open("log")
  end = log_bytes().size
  kill_writer_after(100, large(1))
  io.sync("log")
  {
    var killed = io.open_appender("log")
    killed.cut_to(end + 8)
    if each(false, true) {
      killed.sync()
      killed.cut_to(end)
    }
  }

  expect_appending_goes_on(
    add_through_power_cut(before, sample(2), each(0..max_changes), each(0..24))
  )
}

test "a write, a cut or a sync that fails isn't confirmed, and spoils nothing later" {
  before = start_log()
  if each(false, true) {
    io.save("log", log_bytes() + record.header(4093, "torn".bytes) + [1])
  }

  Fs.failing_changes = [each(0..max_changes)]
  is_confirmed = try_add(large(1))
  expect is_confirmed == not Fs.failing_changes.is_empty()
  Fs.failing_changes = []
  if each(false, true) { Disk.restart(each(0..8)) }
  expect_appending_goes_on(expect_kept(before, large(1), is_confirmed))
}

// This is more than a trim and an append make together, counting opens, looks and reads.
const max_calls = 80

test "any one call that fails, even a read, loses nothing" {
  before = start_log()
  if each(false, true) {
    io.save("log", log_bytes() + record.header(4093, "torn".bytes) + [1])
  }

  call = each(0..=max_calls)
  Fs.failing_calls = [call]
  is_confirmed = try_add(large(1))
  if call == max_calls { expect is_confirmed and not Fs.failing_calls.is_empty() }
  Fs.failing_calls = []
  if each(false, true) { Disk.restart(0) }
  expect_appending_goes_on(expect_kept(before, large(1), is_confirmed))
}

test "a full disk refuses the reading, and takes it once there's room" {
  before = start_log()
  Fs.free_bytes = each(0, 3, 8, 100)
  expect add(large(1)) fails io.Error { reason: :full, .. }
  expect read("log").readings == before
  Fs.free_bytes = 1_000_000
  expect_appending_goes_on(before)
}

type Crash { changes: Int where 0 <= it <= max_changes, seed: u16, is_large: Bool }
type Crashes = List<Crash> where it.size <= 8

test "one power cut after another" (crashes: Crashes, garbles: Bool) {
  var kept = start_log()
  Disk.garbles_torn_writes = garbles
  for number, crash in crashes {
    new = if crash.is_large { large(number) } else { sample(number) }
    kept = add_through_power_cut(kept, new, crash.changes, crash.seed)
  }

  expect_appending_goes_on(kept)
}

// ## A disk that fails to save a record, which is then left in the file

// The next add's sync is the one that fails. What it didn't save still reads back, from the cache.
fn fail_to_save() {
  Disk.failing_syncs = 1
  expect add(sample(2)) fails io.Error { .. }
  expect Disk.has_lost_writes()
}

// This is the last limit in README.md. Nothing can tell the unsaved record from a confirmed one.
test "an unsaved record that a later add follows is refused after a restart, and nothing is cut" {
  before = start_log()
  kill_writer_before_last_sync(large(1))
  fail_to_save()
  later = each(sample(3), large(3))
  expect open("log").append(later).count == 3
  expect read("log").readings == before + [large(1), later]

  cached = log_bytes()
  seed = each(0..8)
  Disk.restart(seed)
  found = log_bytes()
  if seed > 0 and found == cached { return }  // The disk saved it after all.

  expect read("log") fails Refused { at: 4093, .. }
  expect add(sample(4)) fails Refused { at: 4093, .. }
  expect log_bytes() == found
  expect parse(found[..4093]) == Contents { readings: before, torn_end: none }
}

// That limit needs no kill. Here the body's sync fails, and so does the cut that would undo it.
test "a record that can be neither saved nor cut back is refused after a restart too" {
  before = start_log()
  Fs.failing_changes = [6, 0]
  expect add(large(1)) fails io.Error { .. }
  expect Disk.has_lost_writes()
  expect open("log").append(sample(2)).count == 3

  Disk.restart(0)
  found = log_bytes()
  expect add(sample(3)) fails Refused { at: 4093, .. }
  expect log_bytes() == found
  expect parse(found[..4093]) == Contents { readings: before, torn_end: none }
}

test "an unsaved record is trimmed, if the loss shows before the next add" {
  before = start_log()
  kill_writer_before_last_sync(large(1))
  fail_to_save()
  if each(false, true) { Disk.restart(0) } else { Disk.drop_cache() }
  expect_appending_goes_on(before)
}

test "an unsaved part of a record is trimmed, and spoils nothing later" {
  before = start_log()
  kill_writer_after(each(3, 8, 4500), large(1))
  Disk.failing_syncs = 1
  expect add(sample(2)) fails io.Error { .. }
  expect_appending_goes_on(before)
}

test "an unsaved signature is written again" {
  {
    var killed = io.open_appender("log")
    killed.add(layout.signature)
  }

  Disk.failing_syncs = 1
  if each(false, true) {
    expect add(sample(2)) fails io.Error { .. }
  } else {
    expect io.sync("log") fails io.Error { .. }
    expect Disk.has_lost_writes()
  }

  expect_appending_goes_on([])
}

// ## Salvage

test "a power cut at any step of a salvage leaves the new log absent or complete" {
  _ = add_with_name_sizes([5000, 1, 5000])
  before = log_bytes()
  Disk.garbles_torn_writes = each(false, true)
  changes = each(0..=max_changes)
  Disk.power_loss_after = changes
  is_confirmed = { salvage("log", "new").count == 3 } catch io.Error(_) { false }
  if changes == max_changes { expect is_confirmed }

  Disk.restart(each(0..8))
  if is_confirmed or io.exists("new") { expect io.read("new") == before }
  expect log_bytes() == before
}

// Cuts the power during salvages to "new", until one leaves its hidden file. Returns that one's
// name.
fn leave_hidden_file() -> Text {
  for changes in 0..max_changes {
    for seed in 0..8 {
      io.remove("new")
      Disk.power_loss_after = changes
      _ = salvage("log", "new") catch io.Error(_) {}
      Disk.restart(seed)
      if io.list_names(".").first_where(name => name.starts_with(".")) is some(name) { return name }
    }
  }

  panic("no power cut left a hidden file")
}

test "what a killed salvage left isn't removed by salvaging it" {
  add(sample(1))
  name = leave_hidden_file()
  io.save("./{name}", log_bytes())
  file_details.make_symlink(system.any_path(name), "link")
  path: Path = if each(false, true) { "link" } else { system.any_path(name) }
  expect salvage(path, "new") fails Leftover {}
  expect salvage(path, "log") fails io.Error { reason: :exists, .. }
  expect io.read(path) == log_bytes()

  // Any other salvage to that name clears it away.
  expect salvage("log", "new").count == 1
  expect io.list_names(".") == ["link", "log", "new"]
}

// A record as it was written, at offset `at` of its log.
data Written { at: Size, bytes: List<u8>, stored: Reading }

// Returns a sound log of these readings, and adds its records to `written`.
fn write_log(readings: [Reading], edit written: List<Written>) -> List<u8> {
  log = log_of(readings.map(stored => stored.encode()))
  for i, stored in readings {
    (at, end) = (log.offsets[i], log.offsets[i + 1])
    written.push(Written { at, bytes: log.file[at..end], stored })
  }

  log.file
}

// The ticket's rules, a byte at a time. It knows what was written, so it needs no checksums.
fn salvage_model(file: [u8], written: [Written]) -> (List<Reading>, List<Fault>) {
  has_signature = file.starts_with("TANKLOG1")
  var copied = List<(Size, Written)>(), found = List<Fault>()
  for at in 0..file.size {
    after = copied.size
    is_skipped_before =
      found.last() is some(Fault { kind: :skipped(size), at: from, .. }) and from + size == at
    if written.first_where(w => file[at..].starts_with(w.bytes)) is some(next)
        and not copied.any(c => c.1.bytes == next.bytes) {
      follows = (has_signature and at == 8 and next.at == 8)
        or copied.any(((start, w)) => start + w.bytes.size == at and w.at + w.bytes.size == next.at)
      if not is_skipped_before and not follows { found.push(Fault { kind: :missing, at, after }) }
      copied.push((at, next))
    } else if not (has_signature and at < 8)
        and not copied.any(((start, w)) => at < start + w.bytes.size) {
      from = if is_skipped_before and found.pop() is some(stretch) { stretch.at } else { at }
      found.push(Fault { kind: :skipped(at + 1 - from), at: from, after })
    }
  }

  (copied.map(c => c.1.stored), found)
}

type Nudge = Int where -2 <= it <= 2
type Bit = u8 where it < 8

// Often at the edge of a record, or next to one.
type Spot = anywhere(u16) | near_record(index: u8, offset: Nudge) | at_record(u8)

type Harm =
  | flip(Spot, Bit)
  | cut(Spot, Spot)
  | zero(Spot, Spot)
  | insert(Spot, List<u8>)
  | repeat(Spot, Spot, to: Spot)
  | mix_in_other_log(Spot, Spot, to: Spot)

type Harms = List<Harm> where it.size <= 5

fn Spot.within(self, file: [u8], written: [Written]) -> Size {
  at = match self {
    :anywhere(at) => Int(at)
    :near_record(index, offset) => written[index % written.size].at + offset
    :at_record(index) => written[index % written.size].at
  }

  at % (file.size + 1)
}

fn span(a: Spot, b: Spot, file: [u8], written: [Written]) -> (Size, Size) {
  (first, second) = (a.within(file, written), b.within(file, written))
  (min(first, second), max(first, second))
}

fn Harm.done_to(self, file: [u8], other: [u8], written: [Written]) -> List<u8> {
  match self {
    :flip(spot, bit) => {
      var flipped = copy file
      at = spot.within(file, written)
      if at < file.size { flipped[at] ^= u8(1) << bit }
      flipped
    }
    :cut(a, b) => {
      (from, to) = span(a, b, file, written)
      file[..from] + file[to..]
    }
    :zero(a, b) => {
      (from, to) = span(a, b, file, written)
      file[..from] + List.filled(to - from, u8(0)) + file[to..]
    }
    :insert(spot, extra) => {
      at = spot.within(file, written)
      file[..at] + extra + file[at..]
    }
    :repeat(a, b, spot) => {
      (from, to) = span(a, b, file, written)
      Harm.insert(spot, file[from..to]).done_to(file, other, written)
    }
    :mix_in_other_log(a, b, spot) => {
      (from, to) = span(a, b, other, written)
      Harm.insert(spot, other[from..to]).done_to(file, other, written)
    }
  }
}

test "after any damage, salvage agrees with a plain model" (harms: Harms) {
  var written = List<Written>()
  sound = write_log([sample(1), sample(2, 200), sample(3), sample(3), sample(4)], edit written)
  other = write_log([sample(1), sample(5), sample(3)], edit written)
  var file = copy sound
  for harm in harms { file = harm.done_to(file, other, written) }
  io.save("log", file)

  (readings, expected_faults) = salvage_model(file, written)
  if readings.is_empty() {
    expect salvage("log", "new") fails NothingToSalvage {}
    expect not io.exists("new")
  } else {
    expect salvage("log", "new") == Salvaged { count: readings.size, faults: expected_faults }
    expect read("new") == Contents { readings, torn_end: none }
    if expected_faults.is_empty() { expect read("log") == read("new") and io.read("new") == file }
  }

  expect log_bytes() == file
}

// ## Export

// This is more than an export makes, which the next test checks.
const max_export_calls = 400

test "a power cut or a failed call at any step of an export leaves the old table or the new" {
  set_time_limit(120s)
  _ = add_with_name_sizes([40_000, 1, 40_000])  // This takes more than one write.
  _ = export("log", "expected")
  io.save("out", "old")
  step = each(0..=max_export_calls)
  cuts_power = each(false, true)
  if cuts_power { Disk.power_loss_after = step } else { Fs.failing_calls = [step] }
  is_confirmed = { export("log", "out").readings.size == 3 } catch io.Error(_) { false }
  if step == max_export_calls {
    expect is_confirmed and (cuts_power or not Fs.failing_calls.is_empty())
  }

  Fs.failing_calls = []
  Disk.garbles_torn_writes = true
  Disk.restart(each(0..4))
  expect io.read("out") == io.read("expected")
    or (io.read("out") == "old".bytes and not is_confirmed)
}

test "after any damage, export replaces OUT just if it has no signature and nothing to salvage" (
  harms: Harms,
  from: Spot,
  to: Spot,
) {
  var written = List<Written>()
  sound = write_log([sample(1), sample(2, 200), sample(3)], edit written)
  var file = copy sound
  for harm in harms { file = harm.done_to(file, sound, written) }
  (start, end) = span(from, to, file, written)
  io.save("log", "")
  for left in [file[..], file[start..], file[start..end]] {
    io.save("out", left)
    if left.starts_with("TANKLOG1") or not salvage_model(left, written).0.is_empty() {
      expect export("log", "out") fails WouldReplaceLog { name: "out" }
      expect io.read("out") == left
    } else {
      _ = export("log", "out")
      expect io.read_text("out") == "time,tank\n"
    }
  }
}

// Checks that export takes a lone record of this payload for a log just if salvage copies it.
fn expect_export_agrees_with_salvage(payload: record.Payload, junk_size: Size = 1) {
  io.save("log", "")
  io.save("out", concat(["x".repeat(junk_size), whole_record(8, payload)]))
  io.remove("new")
  is_salvaged = { salvage("out", "new").count == 1 } catch NothingToSalvage(_) { false }
  is_replaced = export("log", "out").readings.is_empty() catch WouldReplaceLog(_) { false }
  expect is_replaced != is_salvaged
}

test "export knows a reading at OUT however its JSON is spelled" {
  plain = sample(1).encode()
  for at, byte in plain {
    for spelling in [
      concat([" \t\r\n", [byte]]),
      concat(["\u{feff}", [byte]]),
      concat([`\u`, byte.hex(4)]),
      [],
    ] {
      expect_export_agrees_with_salvage(plain[..at] + spelling + plain[at + 1..])
    }
  }

  for values in [
    `[{"number":"7","name":"pH"}]`,
    `{"name":"pH","number":"7"}`,
    `[["pH","7"]]`,
    `[]`,
  ] {
    expect_export_agrees_with_salvage(concat([
      `{"values":`,
      values,
      `,"time":"2027-01-06T08:30:00Z","tank":"reef"}`,
    ]))
  }
}

test "export knows a reading at OUT that lies across two reads" {
  edge = each(1 << 13, 1 << 16, 1 << 18)
  for junk_size in edge - 100..edge {
    expect_export_agrees_with_salvage(sample(1).encode(), junk_size)
  }
}

test "a table isn't searched, even if its names look like readings" {
  name: Text = each(sample_json(), `":[{`, `:[{"n`, `{reef}`)
  add(named(name))
  _ = export("log", "out")
  expect not may_hold_reading(io.open("out"))
}

test "no failed call lets an export replace a log" {
  add(sample(1))
  before = log_bytes()
  io.save("other", before)
  Fs.failing_calls = [each(0..=max_export_calls)]
  expect export("log", if each(false, true) { "log" } else { "other" }) fails _
  expect Fs.files["log"] == before and Fs.files["other"] == before
}

test "export replaces a table on a disk that has no locks" {
  io.save("log", "")
  io.save("out", "old")
  FileControl.flock.answer_next(:done)  // This one is for the log.
  FileControl.flock.answer_next(:failed(:unsupported))
  _ = export("log", "out")
  expect io.read_text("out") == "time,tank\n"
}
