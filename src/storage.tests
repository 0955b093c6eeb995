import system { FakeDisk }
import unix { FakeStderr }
import ./reader { read }
import ./salvage
import ./testing/damage { Harms, Spot, Written, span, write_log }
import ./testing/log_file { add, add_with_name_sizes, read_log }
import ./testing/salvage_model
import ./testing/samples { log_of, named, sample, sample_json, whole_record }

with Fs, Disk, FileInfo, FileControl = FakeDisk.new(), Stderr = FakeStderr.new()

test "readings come back in the order that they were appended" {
  expect open("log").append(sample(1)).append(sample(2)).count == 2
  expect open("log").append(sample(3)).count == 3
  expect read("log") == Contents { readings: [sample(1), sample(2), sample(3)], torn_end: none }
}

test "a last record that's cut anywhere is trimmed, and appending goes on" {
  add(sample(1))
  before = read_log()
  add(sample(2))
  whole = read_log()
  for size in before.size + 1..whole.size {
    io.save("log", whole[..size])
    torn = TornEnd { at: before.size, size: size - before.size }
    expect read("log") == Contents { readings: [sample(1)], torn_end: torn }
    expect read_log() == whole[..size]

    expect open("log").count == 1
    expect Stderr.write.calls.size == size - before.size
    expect Stderr.write.calls.last()?.args.bytes == "tanklog: trimming {torn.describe()}\n".bytes
    expect read_log() == before
    add(sample(3))
    expect read("log") == Contents { readings: [sample(1), sample(3)], torn_end: none }
  }
}

test "wherever a log is cut, no byte changes until a warning can be written" {
  offsets = add_with_name_sizes([1, 1])
  whole = read_log()
  for size in 0..=whole.size {
    io.save("log", whole[..size])
    Stderr.fails = true
    if size > 0 and not offsets.has(size) {
      expect add(sample(3)) fails CannotWarn {}
      expect read_log() == whole[..size]
      Stderr.fails = false
    }

    expect open("log").append(sample(3)).count == 1 + offsets[1..].count(end => end <= size)
  }
}

test "a half-written signature is written again" {
  io.save("log", layout.signature[..each(0..8)])
  add(sample(1))
  expect read("log") == Contents { readings: [sample(1)], torn_end: none }
}

test "damage is refused at its record, and not even a torn end is trimmed" {
  add(sample(1))
  second_at = read_log().size
  add(sample(2))
  third_at = read_log().size
  add(sample(3))
  torn = copy read_log()[..third_at + each(1, 20)]
  for position in 0..third_at {
    var damaged = copy torn
    damaged[position] ^= 0x40
    io.save("log", damaged)
    start = if position < 8 { 0 } else if position < second_at { 8 } else { second_at }
    expect read("log") fails Refused { at, .. } and at == start
    expect open("log") fails Refused { at, .. } and at == start
    expect read_log() == damaged
  }
}

test "a sound record that isn't a reading is refused, even at the end" {
  bytes = log_of([copy "[]".bytes]).file
  io.save("log", bytes)
  expect open("log") fails Refused { at: 8, reason: "a record doesn't hold a reading" }
  expect read_log() == bytes
}

test "a read that ends early doesn't pass for an empty log" {
  add(sample(1))
  before = read_log()
  Disk.read_at_yielding.answer_next(:ok(0))
  expect open("log") fails io.Error { reason: :changed, .. }
  expect Fs.files["log"] == before
}

// ## Export

// This is more than an export makes, which the next test checks.
const max_export_calls = 400

test "a power cut or a failed call at any step of an export leaves the old table or the new" {
  set_time_limit(120s)
  _ = add_with_name_sizes([40_000, 1, 40_000])  // This takes more than one write.
  _ = export("log", "expected")
  io.save("out", "old")
  step = each(0..=max_export_calls)
  cuts_power = each(false, true)
  if cuts_power { Disk.power_loss_after = step } else { Fs.failing_calls = [step] }
  is_confirmed = { export("log", "out").readings.size == 3 } catch io.Error(_) { false }
  if step == max_export_calls {
    expect is_confirmed and (cuts_power or not Fs.failing_calls.is_empty())
  }

  Fs.failing_calls = []
  Disk.garbles_torn_writes = true
  Disk.restart(each(0..4))
  expect io.read("out") == io.read("expected")
    or (io.read("out") == "old".bytes and not is_confirmed)
}

test "after any damage, export replaces OUT just if it has no signature and nothing to salvage" (
  harms: Harms,
  from: Spot,
  to: Spot,
) {
  var written = List<Written>()
  sound = write_log([sample(1), sample(2, 200), sample(3)], edit written)
  var file = copy sound
  for harm in harms { file = harm.done_to(file, sound, written) }
  (start, end) = span(from, to, file, written)
  io.save("log", "")
  for left in [file[..], file[start..], file[start..end]] {
    io.save("out", left)
    if left.starts_with("TANKLOG1") or not salvage_model.predict(left, written).0.is_empty() {
      expect export("log", "out") fails WouldReplaceLog { name: "out" }
      expect io.read("out") == left
    } else {
      _ = export("log", "out")
      expect io.read_text("out") == "time,tank\n"
    }
  }
}

// Checks that export takes a lone record of this payload for a log just if salvage copies it.
fn expect_export_agrees_with_salvage(payload: record.Payload, junk_size: Size = 1) {
  io.save("log", "")
  io.save("out", concat(["x".repeat(junk_size), whole_record(8, payload)]))
  io.remove("new")
  is_salvaged = {
    salvage.to_new_log("out", "new").count == 1
  } catch salvage.NothingToSalvage(_) {
    false
  }

  is_replaced = export("log", "out").readings.is_empty() catch WouldReplaceLog(_) { false }
  expect is_replaced != is_salvaged
}

test "export knows a reading at OUT however its JSON is spelled" {
  plain = sample(1).encode()
  for at, byte in plain {
    for spelling in [
      concat([" \t\r\n", [byte]]),
      concat(["\u{feff}", [byte]]),
      concat([`\u`, byte.hex(4)]),
      [],
    ] {
      expect_export_agrees_with_salvage(plain[..at] + spelling + plain[at + 1..])
    }
  }

  for values in [
    `[{"number":"7","name":"pH"}]`,
    `{"name":"pH","number":"7"}`,
    `[["pH","7"]]`,
    `[]`,
  ] {
    expect_export_agrees_with_salvage(concat([
      `{"values":`,
      values,
      `,"time":"2027-01-06T08:30:00Z","tank":"reef"}`,
    ]))
  }
}

test "export knows a reading at OUT that lies across two reads" {
  edge = each(1 << 13, 1 << 16, 1 << 18)
  for junk_size in edge - 100..edge {
    expect_export_agrees_with_salvage(sample(1).encode(), junk_size)
  }
}

test "a table isn't searched, even if its names look like readings" {
  name: Text = each(sample_json(), `":[{`, `:[{"n`, `{reef}`)
  add(named(name))
  _ = export("log", "out")
  expect not may_hold_reading(io.open("out"))
}

test "no failed call lets an export replace a log" {
  add(sample(1))
  before = read_log()
  io.save("other", before)
  Fs.failing_calls = [each(0..=max_export_calls)]
  expect export("log", if each(false, true) { "log" } else { "other" }) fails _
  expect Fs.files["log"] == before and Fs.files["other"] == before
}

test "export replaces a table on a disk that has no locks" {
  io.save("log", "")
  io.save("out", "old")
  FileControl.flock.answer_next(:done)  // This one is for the log.
  FileControl.flock.answer_next(:failed(:unsupported))
  _ = export("log", "out")
  expect io.read_text("out") == "time,tank\n"
}
