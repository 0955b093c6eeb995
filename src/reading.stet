// One set of test results, and the payload that it's stored as.
import json { Json }
import time

// A tank's name has no "=", so that a value isn't taken for one when the tank is forgotten.
pub type Tank = Text
  where is_tank(it), "a tank's name can't be blank, or have an = or a control character"

// The name of something that was measured, such as pH or nitrate.
pub type Name = Text where is_name(it)

// A number is kept as it was typed, so 7.20 is never rounded, and doesn't come back as 7.2.
pub type Number = Text where is_number(it)

pub data Value { name: Name, number: Number }

pub type Values = List<Value>
  where has_distinct_names(it), "give each value's name just once",
    not it.is_empty(), "a reading needs at least one value"

pub data Reading { tank: Tank, time: time.Timestamp, values: Values }

fn is_tank(text: Str) -> Bool {
  not text.is_blank() and is_printable(text) and not text.has('=')
}

fn is_name(text: Str) -> Bool {
  not text.is_empty() and is_printable(text) and not text.has(' ') and not text.has('=')
}

// Tabs and line breaks are left out too, so that no reading can pass for two in a listing.
fn is_printable(text: Str) -> Bool { not text.chars.any(char => char.is_unsafe_to_print()) }

fn is_number(text: Str) -> Bool {
  (whole, fraction) = text.trim_prefix("-").cut('.')
  is_digits(whole) and (fraction is not some(digits) or is_digits(digits))
}

fn is_digits(text: Str) -> Bool {
  not text.is_empty() and text.bytes.all(byte => byte.is_digit())
}

fn has_distinct_names(values: [Value]) -> Bool {
  Set.of(values.map(value => value.name)).size == values.size
}

// ## As it's typed and listed

// Reads a value such as "pH=7.2".
pub fn parse_value(text: Str) -> Value? {
  (name, number) = text.cut('=')
  Value { name: try Name.of(name), number: try Number.of(try number) }
}

// Returns the time, the tank and the values, with a tab after each of the first two.
pub fn Reading.line(self) -> Text {
  values = @values.map(value => "{value.name}={value.number}").join(" ")
  "{@time}\t{@tank}\t{values}"
}

// ## As it's stored

// The payload is JSON so that a person can still read what's left of a damaged file.
// stored_form.stet relies on the names and the order of the fields, so change that along with them.
Reading is Json { is_saved = true }

pub fn Reading.encode(self) -> List<u8> { json.encode(self).into_bytes() }

pub fn decode(payload: [u8]) -> Reading? {
  json.decode_saved<Reading>(payload) catch _ { none }
}

pub proof fn reads_back(reading: Reading) { claim decode(reading.encode()) == reading }
