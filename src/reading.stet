// One set of test results, and the payload that it's stored as.
import json { Json }
import time

// A tank's name has no "=", so that a value isn't taken for one when the tank is forgotten.
pub type Tank = Text
  where is_tank(it), "a tank's name can't be blank, or have an = or a control character"

// The name of something that was measured, such as pH or nitrate.
pub type Name = Text where is_name(it)

// A number is kept as it was typed, so 7.20 is never rounded, and doesn't come back as 7.2.
pub type Number = Text where is_number(it)

pub data Value { name: Name, number: Number }

pub type Values = List<Value>
  where has_distinct_names(it), "give each value's name just once",
    not it.is_empty(), "a reading needs at least one value"

pub data Reading { tank: Tank, time: time.Timestamp, values: Values }

// The payload is JSON so that a person can still read what's left of a damaged file.
Reading is Json { is_saved = true }

pub fn Reading.encode(self) -> List<u8> { json.encode(self).into_bytes() }

pub fn decode(payload: [u8]) -> Reading? {
  json.decode_saved<Reading>(payload) catch _ { none }
}

pub proof fn reads_back(reading: Reading) { claim decode(reading.encode()) == reading }

// No payload that `decode` accepts has one of these bytes, since JSON has to escape them.
pub const stray_bytes = ascii_set_where(c => c < '\t')

// A quick test that every payload passes if `decode` accepts it, however its JSON is spelled.
pub fn has_braces(payload: [u8]) -> Bool {
  text = (payload.strip_prefix("\u{feff}") else payload).trim()
  text.starts_with("\{") and text.ends_with("}")
}

pub spec fn looks_like_json(payload: [u8]) -> Bool {
  has_braces(payload) and every byte in payload { byte >= 9 }
}

// Watches a file, a piece at a time, for the start of a reading's values. Whitespace aside, every
// payload that `decode` accepts has `":[{"` there, and then the `n` of "name" or an escape for it.
// No table has that, since CSV doubles the quotes in a name.
pub type Lookout { last_six: u64 = 0, pub readonly has_seen_values: Bool = false }

const values_start = packed(`":[{"n`)
const escaped_values_start = packed(`":[{"\`)

pub fn Lookout.new() -> Lookout { Lookout {} }

pub fn Lookout.read(edit self, piece: [u8]) {
  for byte in piece {
    if byte <= ' ' { continue }
    @last_six = shift_in(@last_six, byte)
    if @last_six == values_start or @last_six == escaped_values_start { @has_seen_values = true }
  }
}

fn packed(bytes: [u8]) -> u64 {
  var last_six: u64 = 0
  for byte in bytes { last_six = shift_in(last_six, byte) }
  last_six
}

fn shift_in(last_six: u64, byte: u8) -> u64 { ((last_six <<% 8) | u64(byte)) & 0xffff_ffff_ffff }

// A payload starts with `opening`, and ends with a digit and `closing`. These are its edges. JSON
// escapes the quotes in a name, so neither can appear anywhere else in it.
const opening: [u8] = `{"tank":"`.bytes
const closing: [u8] = `"}]}`.bytes

// `bytes` were found where a payload of `size` bytes was to be written. Returns whether they have
// an edge where that payload wouldn't. A crash loses bytes but never moves them, so this is damage.
pub fn has_misplaced_edge(bytes: [u8], size: Int) -> Bool {
  claim result == shows_misplaced_edge(bytes, size)

  any at in 1..bytes.size {
    bytes[at..].starts_with(opening)
      or (bytes[at - 1].is_digit()
        and bytes[at..].starts_with(closing)
        and at + closing.size != size)
  }
}

// The same test, for proofs.
pub spec fn shows_misplaced_edge(bytes: [u8], size: Int) -> Bool {
  any at in 1..bytes.size {
    starts_reading(bytes, at) or (ends_reading(bytes, at + 4) and at + 4 != size)
  }
}

pub spec fn starts_reading(bytes: [u8], at: Int) -> Bool {
  appears_at(bytes, `{"tank":"`.bytes, at)
}

pub spec fn ends_reading(bytes: [u8], end: Int) -> Bool {
  end >= 5 and appears_at(bytes, `"}]}`.bytes, end - 4) and '0' <= bytes[end - 5] <= '9'
}

pub proof fn zeros_make_no_edge(written: [u8], left: [u8], size: Int) {
  require left.size <= written.size, every i, byte in left { byte == written[i] or byte == 0 }

  claim if shows_misplaced_edge(left, size) { shows_misplaced_edge(written, size) }
}

// Reads a value such as "pH=7.2".
pub fn parse_value(text: Str) -> Value? {
  (name, number) = text.cut('=')
  Value { name: try Name.of(name), number: try Number.of(try number) }
}

// Returns the time, the tank and the values, with a tab after each of the first two.
pub fn Reading.line(self) -> Text {
  values = @values.map(value => "{value.name}={value.number}").join(" ")
  "{@time}\t{@tank}\t{values}"
}

fn is_tank(text: Str) -> Bool {
  not text.is_blank() and is_printable(text) and not text.has('=')
}

fn is_name(text: Str) -> Bool {
  not text.is_empty() and is_printable(text) and not text.has(' ') and not text.has('=')
}

// Tabs and line breaks are left out too, so that no reading can pass for two in a listing.
fn is_printable(text: Str) -> Bool { not text.chars.any(char => char.is_unsafe_to_print()) }

fn is_number(text: Str) -> Bool {
  (whole, fraction) = text.trim_prefix("-").cut('.')
  is_digits(whole) and (fraction is not some(digits) or is_digits(digits))
}

fn is_digits(text: Str) -> Bool {
  not text.is_empty() and text.bytes.all(byte => byte.is_digit())
}

fn has_distinct_names(values: [Value]) -> Bool {
  Set.of(values.map(value => value.name)).size == values.size
}
