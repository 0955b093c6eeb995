import system { FakeDisk }
import time

with Fs, Disk, FileInfo, FileControl = FakeDisk.new()

// Later readings have earlier times, since the log's order mustn't depend on those.
fn sample(number: Size, name_size: Size = 4) -> Reading {
  Reading {
    tank: "t".repeat(name_size),
    time: time.Timestamp.of(Moment.from_seconds(1_800_000_000 - number)),
    values: [reading.Value { name: "pH", number: "7.{number}" }],
  }
}

// Opens the log and appends a reading, as one run of the command does.
fn add(new: Reading) { _ = open("log").append(new) }

fn log_bytes() -> List<u8> { io.read("log") }

test "readings come back in the order that they were appended" {
  expect open("log").append(sample(1)).append(sample(2)).count == 2
  expect open("log").append(sample(3)).count == 3
  expect read("log") == Contents { readings: [sample(1), sample(2), sample(3)], torn_end: none }
}

test "a last record that's cut anywhere is trimmed, and appending goes on" {
  add(sample(1))
  before = log_bytes()
  add(sample(2))
  whole = log_bytes()
  for size in before.size + 1..whole.size {
    io.save("log", whole[..size])
    torn = TornEnd { at: before.size, size: size - before.size }
    expect read("log") == Contents { readings: [sample(1)], torn_end: torn }
    expect log_bytes() == whole[..size]

    expect open("log").trimmed == torn
    expect log_bytes() == before
    add(sample(3))
    expect read("log") == Contents { readings: [sample(1), sample(3)], torn_end: none }
  }
}

test "a half-written signature is written again" {
  io.save("log", layout.signature[..each(0..8)])
  add(sample(1))
  expect read("log") == Contents { readings: [sample(1)], torn_end: none }
}

test "damage is refused at its record, and not even a torn end is trimmed" {
  add(sample(1))
  second_at = log_bytes().size
  add(sample(2))
  third_at = log_bytes().size
  add(sample(3))
  torn = copy log_bytes()[..third_at + each(1, 20)]
  for position in 0..third_at {
    var damaged = copy torn
    damaged[position] ^= 0x40
    io.save("log", damaged)
    start = if position < 8 { 0 } else if position < second_at { 8 } else { second_at }
    expect read("log") fails Refused { at, .. } and at == start
    expect open("log") fails Refused { at, .. } and at == start
    expect log_bytes() == damaged
  }
}

test "a sound record that isn't a reading is refused, even at the end" {
  bytes = concat([layout.signature, record.header(8, "[]".bytes), record.body(8, "[]".bytes)])
  io.save("log", bytes)
  expect open("log") fails Refused { at: 8, reason: "a record doesn't hold a reading" }
  expect log_bytes() == bytes
}

test "reading a missing log doesn't create it" {
  expect read("log") fails io.Error { reason: :missing, .. }
  expect not io.exists("log")
}
