import system { FakeDisk }
import unix { FakeStderr }
import ./record
import ./salvage
import ./testing/damage { Harms, Spot, Written, span, write_log }
import ./testing/log_file { add, add_with_name_sizes, read_log }
import ./testing/salvage_model
import ./testing/samples { named, sample, sample_json, whole_record }

with Fs, Disk, FileInfo, FileControl = FakeDisk.new(), Stderr = FakeStderr.new()

// This is more than an export makes, which the next test checks.
const max_export_calls = 400

test "a power cut or a failed call at any step of an export leaves the old table or the new" {
  set_time_limit(120s)
  _ = add_with_name_sizes([40_000, 1, 40_000])  // This takes more than one write.
  _ = to_file("log", "expected")
  io.save("out", "old")
  step = each(0..=max_export_calls)
  cuts_power = each(false, true)
  if cuts_power { Disk.power_loss_after = step } else { Fs.failing_calls = [step] }
  is_confirmed = { to_file("log", "out").readings.size == 3 } catch io.Error(_) { false }
  if step == max_export_calls {
    expect is_confirmed and (cuts_power or not Fs.failing_calls.is_empty())
  }

  Fs.failing_calls = []
  Disk.garbles_torn_writes = true
  Disk.restart(each(0..4))
  expect io.read("out") == io.read("expected")
    or (io.read("out") == "old".bytes and not is_confirmed)
}

test "after any damage, export replaces OUT just if it has no signature and nothing to salvage" (
  harms: Harms,
  from: Spot,
  to: Spot,
) {
  var written = List<Written>()
  sound = write_log([sample(1), sample(2, 200), sample(3)], edit written)
  var file = copy sound
  for harm in harms { file = harm.done_to(file, sound, written) }
  (start, end) = span(from, to, file, written)
  io.save("log", "")
  for left in [file[..], file[start..], file[start..end]] {
    io.save("out", left)
    if left.starts_with("TANKLOG1") or not salvage_model.predict(left, written).0.is_empty() {
      expect to_file("log", "out") fails WouldReplaceLog { name: "out" }
      expect io.read("out") == left
    } else {
      _ = to_file("log", "out")
      expect io.read_text("out") == "time,tank\n"
    }
  }
}

// Checks that export takes a lone record of this payload for a log just if salvage copies it.
fn expect_export_agrees_with_salvage(payload: record.Payload, junk_size: Size = 1) {
  io.save("log", "")
  io.save("out", concat(["x".repeat(junk_size), whole_record(8, payload)]))
  io.remove("new")
  is_salvaged = {
    salvage.to_new_log("out", "new").count == 1
  } catch salvage.NothingToSalvage(_) {
    false
  }

  is_replaced = to_file("log", "out").readings.is_empty() catch WouldReplaceLog(_) { false }
  expect is_replaced != is_salvaged
}

test "export knows a reading at OUT however its JSON is spelled" {
  plain = sample(1).encode()
  for at, byte in plain {
    for spelling in [
      concat([" \t\r\n", [byte]]),
      concat(["\u{feff}", [byte]]),
      concat([`\u`, byte.hex(4)]),
      [],
    ] {
      expect_export_agrees_with_salvage(plain[..at] + spelling + plain[at + 1..])
    }
  }

  for values in [
    `[{"number":"7","name":"pH"}]`,
    `{"name":"pH","number":"7"}`,
    `[["pH","7"]]`,
    `[]`,
  ] {
    expect_export_agrees_with_salvage(concat([
      `{"values":`,
      values,
      `,"time":"2027-01-06T08:30:00Z","tank":"reef"}`,
    ]))
  }
}

test "export knows a reading at OUT that lies across two reads" {
  edge = each(1 << 13, 1 << 16, 1 << 18)
  for junk_size in edge - 100..edge {
    expect_export_agrees_with_salvage(sample(1).encode(), junk_size)
  }
}

test "a table isn't searched, even if its names look like readings" {
  name: Text = each(sample_json(), `":[{`, `:[{"n`, `{reef}`)
  add(named(name))
  _ = to_file("log", "out")
  expect not may_hold_reading(io.open("out"))
}

test "no failed call lets an export replace a log" {
  add(sample(1))
  before = read_log()
  io.save("other", before)
  Fs.failing_calls = [each(0..=max_export_calls)]
  expect to_file("log", if each(false, true) { "log" } else { "other" }) fails _
  expect Fs.files["log"] == before and Fs.files["other"] == before
}

test "export replaces a table on a disk that has no locks" {
  io.save("log", "")
  io.save("out", "old")
  FileControl.flock.answer_next(:done)  // This one is for the log.
  FileControl.flock.answer_next(:failed(:unsupported))
  _ = to_file("log", "out")
  expect io.read_text("out") == "time,tank\n"
}
