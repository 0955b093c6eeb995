import file_details
import system { FakeDisk }
import unix { FakeStderr }
import ./reader { read }
import ./testing/log_file { add, add_with_name_sizes, read_log }
import ./testing/samples { log_of, named, sample, sample_json, whole_record }

with Fs, Disk, FileInfo, FileControl = FakeDisk.new(), Stderr = FakeStderr.new()

test "readings come back in the order that they were appended" {
  expect open("log").append(sample(1)).append(sample(2)).count == 2
  expect open("log").append(sample(3)).count == 3
  expect read("log") == Contents { readings: [sample(1), sample(2), sample(3)], torn_end: none }
}

test "a last record that's cut anywhere is trimmed, and appending goes on" {
  add(sample(1))
  before = read_log()
  add(sample(2))
  whole = read_log()
  for size in before.size + 1..whole.size {
    io.save("log", whole[..size])
    torn = TornEnd { at: before.size, size: size - before.size }
    expect read("log") == Contents { readings: [sample(1)], torn_end: torn }
    expect read_log() == whole[..size]

    expect open("log").count == 1
    expect Stderr.write.calls.size == size - before.size
    expect Stderr.write.calls.last()?.args.bytes == "tanklog: trimming {torn.describe()}\n".bytes
    expect read_log() == before
    add(sample(3))
    expect read("log") == Contents { readings: [sample(1), sample(3)], torn_end: none }
  }
}

test "wherever a log is cut, no byte changes until a warning can be written" {
  offsets = add_with_name_sizes([1, 1])
  whole = read_log()
  for size in 0..=whole.size {
    io.save("log", whole[..size])
    Stderr.fails = true
    if size > 0 and not offsets.has(size) {
      expect add(sample(3)) fails CannotWarn {}
      expect read_log() == whole[..size]
      Stderr.fails = false
    }

    expect open("log").append(sample(3)).count == 1 + offsets[1..].count(end => end <= size)
  }
}

test "a half-written signature is written again" {
  io.save("log", layout.signature[..each(0..8)])
  add(sample(1))
  expect read("log") == Contents { readings: [sample(1)], torn_end: none }
}

test "damage is refused at its record, and not even a torn end is trimmed" {
  add(sample(1))
  second_at = read_log().size
  add(sample(2))
  third_at = read_log().size
  add(sample(3))
  torn = copy read_log()[..third_at + each(1, 20)]
  for position in 0..third_at {
    var damaged = copy torn
    damaged[position] ^= 0x40
    io.save("log", damaged)
    start = if position < 8 { 0 } else if position < second_at { 8 } else { second_at }
    expect read("log") fails Refused { at, .. } and at == start
    expect open("log") fails Refused { at, .. } and at == start
    expect read_log() == damaged
  }
}

test "a sound record that isn't a reading is refused, even at the end" {
  bytes = log_of([copy "[]".bytes]).file
  io.save("log", bytes)
  expect open("log") fails Refused { at: 8, reason: "a record doesn't hold a reading" }
  expect read_log() == bytes
}

test "a read that ends early doesn't pass for an empty log" {
  add(sample(1))
  before = read_log()
  Disk.read_at_yielding.answer_next(:ok(0))
  expect open("log") fails io.Error { reason: :changed, .. }
  expect Fs.files["log"] == before
}

// ## Salvage

// This is more than a salvage makes, which the next test checks.
const max_changes = 12

test "a power cut at any step of a salvage leaves the new log absent or complete" {
  _ = add_with_name_sizes([5000, 1, 5000])
  before = read_log()
  Disk.garbles_torn_writes = each(false, true)
  changes = each(0..=max_changes)
  Disk.power_loss_after = changes
  is_confirmed = { salvage("log", "new").count == 3 } catch io.Error(_) { false }
  if changes == max_changes { expect is_confirmed }

  Disk.restart(each(0..8))
  if is_confirmed or io.exists("new") { expect io.read("new") == before }
  expect read_log() == before
}

// Cuts the power during salvages to "new", until one leaves its draft. Returns that one's name.
fn leave_draft() -> Text {
  for changes in 0..max_changes {
    for seed in 0..8 {
      io.remove("new")
      Disk.power_loss_after = changes
      _ = salvage("log", "new") catch io.Error(_) {}
      Disk.restart(seed)
      if io.list_names(".").first_where(name => name.starts_with(".")) is some(name) { return name }
    }
  }

  panic("no power cut left a draft")
}

test "what a killed salvage left isn't removed by salvaging it" {
  add(sample(1))
  name = leave_draft()
  io.save("./{name}", read_log())
  file_details.make_symlink(system.any_path(name), "link")
  path: Path = if each(false, true) { "link" } else { system.any_path(name) }
  expect salvage(path, "new") fails drafts.SourceIsDraft {}
  expect salvage(path, "log") fails io.Error { reason: :exists, .. }
  expect io.read(path) == read_log()

  // Any other salvage to that name clears it away.
  expect salvage("log", "new").count == 1
  expect io.list_names(".") == ["link", "log", "new"]
}

// A record as it was written, at offset `at` of its log.
data Written { at: Size, bytes: List<u8>, stored: Reading }

// Returns a sound log of these readings, and adds its records to `written`.
fn write_log(readings: [Reading], edit written: List<Written>) -> List<u8> {
  log = log_of(readings.map(stored => stored.encode()))
  for i, stored in readings {
    (at, end) = (log.offsets[i], log.offsets[i + 1])
    written.push(Written { at, bytes: log.file[at..end], stored })
  }

  log.file
}

// The ticket's rules, a byte at a time. It knows what was written, so it needs no checksums.
fn salvage_model(file: [u8], written: [Written]) -> (List<Reading>, List<Fault>) {
  has_signature = file.starts_with("TANKLOG1")
  var copied = List<(Size, Written)>(), found = List<Fault>()
  for at in 0..file.size {
    after = copied.size
    is_skipped_before =
      found.last() is some(Fault { kind: :skipped(size), at: from, .. }) and from + size == at
    if written.first_where(w => file[at..].starts_with(w.bytes)) is some(next)
        and not copied.any(c => c.1.bytes == next.bytes) {
      follows = (has_signature and at == 8 and next.at == 8)
        or copied.any(((start, w)) => start + w.bytes.size == at and w.at + w.bytes.size == next.at)
      if not is_skipped_before and not follows { found.push(Fault { kind: :missing, at, after }) }
      copied.push((at, next))
    } else if not (has_signature and at < 8)
        and not copied.any(((start, w)) => at < start + w.bytes.size) {
      from = if is_skipped_before and found.pop() is some(stretch) { stretch.at } else { at }
      found.push(Fault { kind: :skipped(at + 1 - from), at: from, after })
    }
  }

  (copied.map(c => c.1.stored), found)
}

type Nudge = Int where -2 <= it <= 2
type Bit = u8 where it < 8

// Often at the edge of a record, or next to one.
type Spot = anywhere(u16) | near_record(index: u8, offset: Nudge) | at_record(u8)

type Harm =
  | flip(Spot, Bit)
  | cut(Spot, Spot)
  | zero(Spot, Spot)
  | insert(Spot, List<u8>)
  | repeat(Spot, Spot, to: Spot)
  | mix_in_other_log(Spot, Spot, to: Spot)

type Harms = List<Harm> where it.size <= 5

fn Spot.within(self, file: [u8], written: [Written]) -> Size {
  at = match self {
    :anywhere(at) => Int(at)
    :near_record(index, offset) => written[index % written.size].at + offset
    :at_record(index) => written[index % written.size].at
  }

  at % (file.size + 1)
}

fn span(a: Spot, b: Spot, file: [u8], written: [Written]) -> (Size, Size) {
  (first, second) = (a.within(file, written), b.within(file, written))
  (min(first, second), max(first, second))
}

fn Harm.done_to(self, file: [u8], other: [u8], written: [Written]) -> List<u8> {
  match self {
    :flip(spot, bit) => {
      var flipped = copy file
      at = spot.within(file, written)
      if at < file.size { flipped[at] ^= u8(1) << bit }
      flipped
    }
    :cut(a, b) => {
      (from, to) = span(a, b, file, written)
      file[..from] + file[to..]
    }
    :zero(a, b) => {
      (from, to) = span(a, b, file, written)
      file[..from] + List.filled(to - from, u8(0)) + file[to..]
    }
    :insert(spot, extra) => {
      at = spot.within(file, written)
      file[..at] + extra + file[at..]
    }
    :repeat(a, b, spot) => {
      (from, to) = span(a, b, file, written)
      Harm.insert(spot, file[from..to]).done_to(file, other, written)
    }
    :mix_in_other_log(a, b, spot) => {
      (from, to) = span(a, b, other, written)
      Harm.insert(spot, other[from..to]).done_to(file, other, written)
    }
  }
}

test "after any damage, salvage agrees with a plain model" (harms: Harms) {
  var written = List<Written>()
  sound = write_log([sample(1), sample(2, 200), sample(3), sample(3), sample(4)], edit written)
  other = write_log([sample(1), sample(5), sample(3)], edit written)
  var file = copy sound
  for harm in harms { file = harm.done_to(file, other, written) }
  io.save("log", file)

  (readings, expected_faults) = salvage_model(file, written)
  if readings.is_empty() {
    expect salvage("log", "new") fails NothingToSalvage {}
    expect not io.exists("new")
  } else {
    expect salvage("log", "new") == Salvaged { count: readings.size, faults: expected_faults }
    expect read("new") == Contents { readings, torn_end: none }
    if expected_faults.is_empty() { expect read("log") == read("new") and io.read("new") == file }
  }

  expect read_log() == file
}

// ## Export

// This is more than an export makes, which the next test checks.
const max_export_calls = 400

test "a power cut or a failed call at any step of an export leaves the old table or the new" {
  set_time_limit(120s)
  _ = add_with_name_sizes([40_000, 1, 40_000])  // This takes more than one write.
  _ = export("log", "expected")
  io.save("out", "old")
  step = each(0..=max_export_calls)
  cuts_power = each(false, true)
  if cuts_power { Disk.power_loss_after = step } else { Fs.failing_calls = [step] }
  is_confirmed = { export("log", "out").readings.size == 3 } catch io.Error(_) { false }
  if step == max_export_calls {
    expect is_confirmed and (cuts_power or not Fs.failing_calls.is_empty())
  }

  Fs.failing_calls = []
  Disk.garbles_torn_writes = true
  Disk.restart(each(0..4))
  expect io.read("out") == io.read("expected")
    or (io.read("out") == "old".bytes and not is_confirmed)
}

test "after any damage, export replaces OUT just if it has no signature and nothing to salvage" (
  harms: Harms,
  from: Spot,
  to: Spot,
) {
  var written = List<Written>()
  sound = write_log([sample(1), sample(2, 200), sample(3)], edit written)
  var file = copy sound
  for harm in harms { file = harm.done_to(file, sound, written) }
  (start, end) = span(from, to, file, written)
  io.save("log", "")
  for left in [file[..], file[start..], file[start..end]] {
    io.save("out", left)
    if left.starts_with("TANKLOG1") or not salvage_model(left, written).0.is_empty() {
      expect export("log", "out") fails WouldReplaceLog { name: "out" }
      expect io.read("out") == left
    } else {
      _ = export("log", "out")
      expect io.read_text("out") == "time,tank\n"
    }
  }
}

// Checks that export takes a lone record of this payload for a log just if salvage copies it.
fn expect_export_agrees_with_salvage(payload: record.Payload, junk_size: Size = 1) {
  io.save("log", "")
  io.save("out", concat(["x".repeat(junk_size), whole_record(8, payload)]))
  io.remove("new")
  is_salvaged = { salvage("out", "new").count == 1 } catch NothingToSalvage(_) { false }
  is_replaced = export("log", "out").readings.is_empty() catch WouldReplaceLog(_) { false }
  expect is_replaced != is_salvaged
}

test "export knows a reading at OUT however its JSON is spelled" {
  plain = sample(1).encode()
  for at, byte in plain {
    for spelling in [
      concat([" \t\r\n", [byte]]),
      concat(["\u{feff}", [byte]]),
      concat([`\u`, byte.hex(4)]),
      [],
    ] {
      expect_export_agrees_with_salvage(plain[..at] + spelling + plain[at + 1..])
    }
  }

  for values in [
    `[{"number":"7","name":"pH"}]`,
    `{"name":"pH","number":"7"}`,
    `[["pH","7"]]`,
    `[]`,
  ] {
    expect_export_agrees_with_salvage(concat([
      `{"values":`,
      values,
      `,"time":"2027-01-06T08:30:00Z","tank":"reef"}`,
    ]))
  }
}

test "export knows a reading at OUT that lies across two reads" {
  edge = each(1 << 13, 1 << 16, 1 << 18)
  for junk_size in edge - 100..edge {
    expect_export_agrees_with_salvage(sample(1).encode(), junk_size)
  }
}

test "a table isn't searched, even if its names look like readings" {
  name: Text = each(sample_json(), `":[{`, `:[{"n`, `{reef}`)
  add(named(name))
  _ = export("log", "out")
  expect not may_hold_reading(io.open("out"))
}

test "no failed call lets an export replace a log" {
  add(sample(1))
  before = read_log()
  io.save("other", before)
  Fs.failing_calls = [each(0..=max_export_calls)]
  expect export("log", if each(false, true) { "log" } else { "other" }) fails _
  expect Fs.files["log"] == before and Fs.files["other"] == before
}

test "export replaces a table on a disk that has no locks" {
  io.save("log", "")
  io.save("out", "old")
  FileControl.flock.answer_next(:done)  // This one is for the log.
  FileControl.flock.answer_next(:failed(:unsupported))
  _ = export("log", "out")
  expect io.read_text("out") == "time,tank\n"
}
