// Readings, records and logs for any test to use.
import time
import ../layout
import ../reading { Reading }
import ../record

// Later readings have earlier times, since the log's order mustn't depend on those.
pub fn sample(number: Size, name_size: Size = 4) -> Reading {
  Reading {
    tank: "t".repeat(name_size),
    time: time.Timestamp.of(Moment.from_seconds(1_800_000_000 - number)),
    values: [reading.Value { name: "pH", number: "7.{number}" }],
  }
}

// A reading that covers several sectors and blocks, so that a power cut can keep just a part of it.
pub fn large(number: Size) -> Reading { sample(number, name_size: 5000) }

// A reading whose tank and value both have this name.
pub fn named(name: Str) -> Reading {
  Reading { ..sample(2), tank: name, values: [reading.Value { name, number: "7" }] }
}

pub fn sample_json() -> Text { sample(1).encode().into_text() else panic("JSON is text") }

// The record that a writer would put at offset `at`.
pub fn whole_record(at: Size, payload: record.Payload) -> List<u8> {
  record.header(at, payload) + record.body(at, payload)
}

// A log, and the offset of each of its records, followed by the offset of its end.
pub data SampleLog { file: List<u8>, offsets: List<Size> }

// This doesn't call `layout.build`, since it's the model for that.
pub fn log_of(payloads: [record.Payload]) -> SampleLog {
  var file = copy layout.signature, offsets: List<Size> = [layout.signature.size]
  for payload in payloads {
    file += whole_record(file.size, payload)
    offsets.push(file.size)
  }

  SampleLog { file, offsets }
}

// Returns the index of the record that holds this byte.
pub fn SampleLog.index_at(self, position: Int) -> Int {
  @offsets.count(offset => offset <= position) - 1
}
