const stored =
  `{"tank":"Reef 2","time":"2027-01-06T08:30:00Z","values":[{"name":"pH","number":"8.20"}]}`

test "the stored form and the listed form, worked by hand" {
  reading = decode(stored) else panic("that's a reading")
  expect reading.encode() == stored.bytes
  expect reading.line() == "2027-01-06T08:30:00Z\tReef 2\tpH=8.20"
}

test "a reading comes back as it was, and is listed on one line" (
  tank: Tank,
  name: Name,
  number: Int,
  nanos: Int,
) {
  values = [Value { name, number: "{number}.50" }]
  reading = Reading { tank, time: time.Timestamp.from_nanos(nanos), values }
  expect decode(reading.encode()) == reading
  expect reading.line().lines().size == 1 and reading.line().count("\t") == 2
}

// Names that are made of these come as near to a payload's edges as a name can.
table Piece | text: Str {
  quote     | `"`
  backslash | `\`
  digit     | "7"
  brace     | `{`
  opening   | `{"tank":"`
  closing   | `"}]}`
  brackets  | `}]}`
}

test "a payload has an edge at each end, and nowhere else" (pieces: List<Piece>, number: Int) {
  name = if pieces.is_empty() { "x" } else { pieces.map(piece => piece.text).join("") }
  payload = Reading {
    tank: name,
    time: time.Timestamp.from_nanos(number),
    values: [Value { name: "pH", number: "7" }, Value { name, number: "{number}" }],
  }.encode()

  expect not has_misplaced_edge(payload, payload.size)
  expect has_misplaced_edge([0] + payload[..9], payload.size)
  expect has_misplaced_edge(payload[payload.size - 5..], payload.size)
}

test "whatever decodes has braces, and no stray byte" {
  for position in 0..=stored.size {
    for extra in List.filled_by(256, byte => concat([[u8(byte)]])) + [copy "\u{feff}".bytes] {
      for rest in [position, min(position + 1, stored.size)] {
        payload = stored.bytes[..position] + extra + stored.bytes[rest..]
        if decode(payload) is not none {
          expect has_braces(payload) and payload.find_in(stray_bytes) is none
        }
      }
    }
  }
}

test "a payload that breaks a rule isn't a reading" {
  expect decode("") is none
  expect decode(stored.replace("8.20", "high")) is none
  expect decode(stored.replace("Reef 2", " ")) is none
  expect decode(stored.replace(`{"name":"pH","number":"8.20"}`, "")) is none
  expect decode(stored.replace("}]", `},{"name":"pH","number":"7"}]`)) is none
}

test "a value is a name and a plain decimal number" {
  expect parse_value("pH=7.20") == Value { name: "pH", number: "7.20" }
  expect parse_value("NO₃=0") == Value { name: "NO₃", number: "0" }
  expect parse_value("orp=-120") == Value { name: "orp", number: "-120" }
  for text in [
    "pH", "pH=", "=7", "p H=7", "p\nH=7", "pH=7,2", "pH=7.", "pH=.5", "pH=--7", "pH=7=8",
  ] {
    expect parse_value(text) is none
  }
}
