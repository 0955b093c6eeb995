import system { FakeDisk }
import unix { FakeStderr }
import ./reader { Contents, read }
import ./testing/log_file { add, add_with_name_sizes, read_log }
import ./testing/samples { log_of, sample }

with Fs, Disk, FileInfo, FileControl = FakeDisk.new(), Stderr = FakeStderr.new()

test "readings come back in the order that they were appended" {
  expect open("log").append(sample(1)).append(sample(2)).count == 2
  expect open("log").append(sample(3)).count == 3
  expect read("log")
    == Contents { readings: [sample(1), sample(2), sample(3)], half_written_end: none }
}

test "a last record that's cut anywhere is trimmed, and appending goes on" {
  add(sample(1))
  before = read_log()
  add(sample(2))
  whole = read_log()
  for size in before.size + 1..whole.size {
    io.save("log", whole[..size])
    end = HalfWrittenEnd { at: before.size, size: size - before.size }
    expect read("log") == Contents { readings: [sample(1)], half_written_end: end }
    expect read_log() == whole[..size]

    expect open("log").count == 1
    expect Stderr.write.calls.size == size - before.size
    expect Stderr.write.calls.last()?.args.bytes == "tanklog: trimming {end.describe()}\n".bytes
    expect read_log() == before
    add(sample(3))
    expect read("log") == Contents { readings: [sample(1), sample(3)], half_written_end: none }
  }
}

test "wherever a log is cut, no byte changes until a warning can be written" {
  offsets = add_with_name_sizes([1, 1])
  whole = read_log()
  for size in 0..=whole.size {
    io.save("log", whole[..size])
    Stderr.fails = true
    if size > 0 and not offsets.has(size) {
      expect add(sample(3)) fails CannotWarn {}
      expect read_log() == whole[..size]
      Stderr.fails = false
    }

    expect open("log").append(sample(3)).count == 1 + offsets[1..].count(end => end <= size)
  }
}

test "a half-written signature is written again" {
  io.save("log", layout.signature[..each(0..8)])
  add(sample(1))
  expect read("log") == Contents { readings: [sample(1)], half_written_end: none }
}

test "damage is refused at its record, and not even a half-written end is trimmed" {
  add(sample(1))
  second_at = read_log().size
  add(sample(2))
  third_at = read_log().size
  add(sample(3))
  cut_short = copy read_log()[..third_at + each(1, 20)]
  for position in 0..third_at {
    var damaged = copy cut_short
    damaged[position] ^= 0x40
    io.save("log", damaged)
    start = if position < 8 { 0 } else if position < second_at { 8 } else { second_at }
    expect read("log") fails Refused { at, .. } and at == start
    expect open("log") fails Refused { at, .. } and at == start
    expect read_log() == damaged
  }
}

test "a sound record that isn't a reading is refused, even at the end" {
  bytes = log_of([copy "[]".bytes]).file
  io.save("log", bytes)
  expect open("log") fails Refused { at: 8, reason: "a record doesn't hold a reading" }
  expect read_log() == bytes
}

test "a read that ends early doesn't pass for an empty log" {
  add(sample(1))
  before = read_log()
  Disk.read_at_yielding.answer_next(:ok(0))
  expect open("log") fails io.Error { reason: :changed, .. }
  expect Fs.files["log"] == before
}
