import time
import ./reading { Reading, Value, decode, stored_json }

// Names that are made of these come as near to a payload's edges as a name can.
table Piece | text: Str {
  quote     | `"`
  backslash | `\`
  digit     | "7"
  brace     | `{`
  opening   | `{"tank":"`
  closing   | `"}]}`
  brackets  | `}]}`
}

test "a payload has an edge at each end, and nowhere else" (pieces: List<Piece>, number: Int) {
  name = if pieces.is_empty() { "x" } else { pieces.map(piece => piece.text).join("") }
  payload = Reading {
    tank: name,
    time: time.Timestamp.from_nanos(number),
    values: [Value { name: "pH", number: "7" }, Value { name, number: "{number}" }],
  }.encode()

  expect not has_misplaced_edge(payload, payload.size)
  expect has_misplaced_edge([0] + payload[..9], payload.size)
  expect has_misplaced_edge(payload[payload.size - 5..], payload.size)
}

test "whatever decodes has braces, and no stray byte" {
  for position in 0..=stored_json.size {
    for extra in List.filled_by(256, byte => concat([[u8(byte)]])) + [copy "\u{feff}".bytes] {
      for rest in [position, min(position + 1, stored_json.size)] {
        payload = stored_json.bytes[..position] + extra + stored_json.bytes[rest..]
        if decode(payload) is not none {
          expect has_braces(payload) and payload.find_in(stray_bytes) is none
        }
      }
    }
  }
}
