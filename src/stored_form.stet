// Three ways to recognize a reading's JSON without decoding it. Each depends on the form in which
// reading.stet stores one:
//
//   {"tank":"reef","time":"2027-01-06T08:30:00Z","values":[{"name":"pH","number":"8.20"}]}

// ## For add, list, check and export: has a record that looks half-written lost bytes?

// A payload starts with `opening`, and ends with a digit and `closing`. These are its edges. JSON
// escapes the quotes in a name, so neither can appear anywhere else in it.
const opening: [u8] = `{"tank":"`.bytes
const closing: [u8] = `"}]}`.bytes

// `bytes` were found where a payload of `size` bytes was to be written. Returns whether they have
// an edge where that payload wouldn't. A crash loses bytes but never moves them, so this is damage.
pub fn has_misplaced_edge(bytes: [u8], size: Int) -> Bool {
  claim result == has_misplaced_edge_spec(bytes, size)

  any at in 1..bytes.size {
    bytes[at..].starts_with(opening)
      or (bytes[at - 1].is_digit()
        and bytes[at..].starts_with(closing)
        and at + closing.size != size)
  }
}

// The same test, for proofs.
pub spec fn has_misplaced_edge_spec(bytes: [u8], size: Int) -> Bool {
  any at in 1..bytes.size {
    starts_reading(bytes, at) or (ends_reading(bytes, at + 4) and at + 4 != size)
  }
}

pub spec fn starts_reading(bytes: [u8], at: Int) -> Bool {
  appears_at(bytes, `{"tank":"`.bytes, at)
}

pub spec fn ends_reading(bytes: [u8], end: Int) -> Bool {
  end >= 5 and appears_at(bytes, `"}]}`.bytes, end - 4) and '0' <= bytes[end - 5] <= '9'
}

pub proof fn zeros_make_no_edge(written: [u8], left: [u8], size: Int) {
  require left.size <= written.size, every i, byte in left { byte == written[i] or byte == 0 }

  claim if has_misplaced_edge_spec(left, size) { has_misplaced_edge_spec(written, size) }
}

// ## For salvage: are these bytes worth a checksum?

// No payload that `reading.decode` accepts has one of these bytes, since JSON has to escape them.
pub const stray_bytes = ascii_set_where(c => c < '\t')

// A quick test that every payload passes if `reading.decode` accepts it, however its JSON is
// spelled.
pub fn has_braces(payload: [u8]) -> Bool {
  text = (payload.strip_prefix("\u{feff}") else payload).trim()
  text.starts_with("\{") and text.ends_with("}")
}

pub spec fn looks_like_json(payload: [u8]) -> Bool {
  has_braces(payload) and every byte in payload { byte >= 9 }
}

// ## For export: is OUT worth searching for a reading?

// Watches a file, a piece at a time, for the start of a reading's values. Whitespace aside, every
// payload that `reading.decode` accepts has `":[{"` there, and then the `n` of "name" or an escape
// for it. No table has that, since CSV doubles the quotes in a name.
pub type Lookout { last_six: u64 = 0, pub readonly has_seen_values: Bool = false }

const values_start = packed(`":[{"n`)
const escaped_values_start = packed(`":[{"\`)

pub fn Lookout.new() -> Lookout { Lookout {} }

pub fn Lookout.read(edit self, piece: [u8]) {
  for byte in piece {
    if byte <= ' ' { continue }
    @last_six = shift_in(@last_six, byte)
    if @last_six == values_start or @last_six == escaped_values_start { @has_seen_values = true }
  }
}

// A match can be split by whitespace, or lie across two pieces, so the lookout has to remember its
// last six bytes. It packs them into one number, with the newest lowest. Each byte of a large table
// then costs just a shift and two comparisons.
fn packed(bytes: [u8]) -> u64 {
  var last_six: u64 = 0
  for byte in bytes { last_six = shift_in(last_six, byte) }
  last_six
}

// Adds a byte, and drops the oldest.
fn shift_in(last_six: u64, byte: u8) -> u64 { ((last_six <<% 8) | u64(byte)) & 0xffff_ffff_ffff }
