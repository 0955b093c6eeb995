import ./testing/samples { whole_record }

fn payload_of(tank: Str) -> List<u8> {
  concat([
    `{"tank":"`,
    tank,
    `","time":"2027-01-06T08:30:00Z","values":[{"name":"pH","number":"7"}]}`,
  ])
}

fn offsets(records: [Record]) -> List<Size> { records.map(found => found.at) }

test "a record is found among any junk, wherever it was written" (
  before: List<u8>,
  origin: Size,
  after: List<u8>,
) {
  payload = payload_of("reef")
  file = before + whole_record(origin, payload) + after
  expect find(file) == [Record { at: before.size, origin: u32.wrap(origin), payload }]
}

test "a record with any one byte changed isn't found, but its neighbors are" {
  payload = payload_of("reef")
  size = Size(record.size_for(payload))
  whole =
    whole_record(8, payload) + whole_record(8 + size, payload) + whole_record(8 + 2 * size, payload)
  for position in size..2 * size {
    for bit in 0..8 {
      var file = copy whole
      file[position] ^= u8(1) << bit
      expect offsets(find(file)) == [0, 2 * size]
    }
  }
}

test "a record that's cut short isn't found" {
  whole = whole_record(8, payload_of("reef"))
  for size in 0..whole.size { expect find(whole[..size]).is_empty() }
}

test "one record's header and another's body aren't a record" {
  payload = payload_of("reef")
  expect find(record.header(8, payload) + record.body(103, payload)).is_empty()
}

test "a sound record that isn't a reading isn't found" {
  expect find(whole_record(8, each("", "[]", `{}`, `{"tank":"reef"}`).bytes)).is_empty()
}

test "a reading is found however its JSON is spelled" {
  spelled =
    `{ "values": [{"number": "7", "name": "NO\u2083"}], "time": "2027-01-06T09:30:00+01:00",`
      + "\r\n\t\"tank\": \"étang\" }"
  payload = concat([each("", " \n", "\u{feff}"), spelled, each("", "\n")])
  expect find([1] + whole_record(8, payload)) == [Record { at: 1, origin: 8, payload }]
}

test "two records that share a byte are both found" {
  payload = payload_of("reef")
  var origin: Size = 8
  while whole_record(origin, payload).last() != u8(payload.size) { origin += 1 }
  first = whole_record(origin, payload)
  second = whole_record(origin + first.size, payload)
  expect offsets(find(first + second[1..])) == [0, first.size - 1]
}

test "a duplicate is dropped, but not a repeated reading, or another log's record" {
  reef = whole_record(8, payload_of("reef"))
  repeated = whole_record(8 + reef.size, payload_of("reef"))
  other = whole_record(8, payload_of("pond"))
  file = concat([reef, repeated, reef, other, repeated])
  expect find(file).size == 5
  expect offsets(without_duplicates(find(file))) == [0, reef.size, 3 * reef.size]
}
