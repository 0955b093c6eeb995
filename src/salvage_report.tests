// A record of 20 bytes that lies at `at`, and was written at `origin`.
fn copied(at: Size, origin: u32) -> intact.Record {
  intact.Record { at, origin, payload: "8 bytes.".bytes }
}

// `locate` only looks at a file's size and its signature.
fn report(start: Str, size: Size, records: [intact.Record]) -> List<Text> {
  locate(start.pad_end(size).bytes, records).map(place => place.line())
}

test "a sound log has no place to report" {
  expect report("TANKLOG1", 48, [copied(8, 8), copied(28, 28)]).is_empty()
}

test "each unbroken stretch is skipped, and hides any bytes that are missing there" {
  expect report("TANKLOG1", 100, [copied(9, 8), copied(40, 500)]) == [
    "skipped 1 byte at byte 8, after 0 readings",
    "skipped 11 bytes at byte 29, after 1 reading",
    "skipped 40 bytes at byte 60, after 2 readings",
  ]
}

test "a ruined signature is skipped, along with any damage behind it" {
  expect report("TANKLOG2", 48, [copied(28, 28)])
    == ["skipped 28 bytes at byte 0, after 0 readings"]
}

test "records that were cut out are missing, and those that moved up together aren't reported" {
  expect report("TANKLOG1", 68, [copied(8, 28), copied(28, 48), copied(48, 88)])
    == ["bytes missing at byte 8, after 0 readings", "bytes missing at byte 48, after 2 readings"]
}

test "a signature that was cut out is missing, wherever the first record was written" {
  expect report("", 20, [copied(0, each(0, 8))]) == ["bytes missing at byte 0, after 0 readings"]
}

test "a record that overlaps what precedes it has bytes missing" {
  expect report("TANKLOG1", 46, [copied(7, 8), copied(26, 28)])
    == ["bytes missing at byte 7, after 0 readings", "bytes missing at byte 26, after 1 reading"]
}

test "records follow each other across 4 GiB" {
  expect report("", 41, [copied(1, 0xffff_fff0), copied(21, 4)])
    == ["skipped 1 byte at byte 0, after 0 readings"]
}
