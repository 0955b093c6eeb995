// What `read` makes of a record that's whole, half-written or damaged. In each lemma, `payload` is
// what was written at offset `at`, and `rest` is what the file now holds from there to its end.
part of record

// A header or a body, as the top of record.stet describes it.
pub spec fn with_checksum_spec(at: Int, bytes: [u8]) -> [u8] {
  bytes + crc.crc32_of(u32.wrap(at), bytes).le_bytes()
}

pub spec fn header_bytes(at: Int, payload: [u8]) -> [u8] {
  with_checksum_spec(at, u32.wrap(payload.size).le_bytes())
}

pub spec fn record_bytes(at: Int, payload: [u8]) -> [u8] {
  header_bytes(at, payload) + with_checksum_spec(at, payload)
}

// A record reads back, whatever follows it.
pub proof fn reads_back(at: Size, payload: Payload, rest: [u8]) {
  require rest.starts_with(record_bytes(at, payload))

  claim read(at, rest) is :whole(found) and found == payload
}

// Its header tells where it was written, and it reads back from there, wherever it now lies.
pub proof fn reads_back_anywhere(at: u32, payload: Payload, rest: [u8]) {
  require rest.starts_with(record_bytes(at, payload))

  claim origin(rest[..8]) == at and payload_size(rest[..8]) == payload.size
  claim read(Size(at), rest) is :whole(found) and found == payload

  reads_back(Size(at), payload, rest)
}

// A crash while the header is written can leave any bytes in its place.
pub proof fn lone_header_is_half_written(at: Size, rest: [u8]) {
  require rest.size <= 8

  claim read(at, rest) is :half_written
}

// So can a crash while the body is written. At its full size, only its checksum tells.
pub proof fn half_written_body_is_never_damage(at: Size, payload: Payload, rest: [u8]) {
  require rest.starts_with(header_bytes(at, payload)), rest.size <= record_bytes(at, payload).size

  claim read(at, rest) is not :damaged(_)
  claim if rest.size < record_bytes(at, payload).size { read(at, rest) is :half_written }
}

// Whatever happens to its body, a record with anything after it isn't taken for the last.
pub proof fn middle_is_never_half_written(at: Size, payload: Payload, rest: [u8]) {
  require rest.starts_with(header_bytes(at, payload)), rest.size > record_bytes(at, payload).size

  claim read(at, rest) is not :half_written
}

// A length that's changed to any other is damage, whatever has become of the bytes after the
// header.
pub proof fn changed_length_is_damage(at: Size, payload: Payload, rest: [u8]) {
  require rest.size > 8
  require rest[..4] != header_bytes(at, payload)[..4], rest[4..8] == header_bytes(at, payload)[4..]

  claim read(at, rest) is :damaged(:bad_length)

  crc_proofs.four_bytes_never_collide(u32.wrap(at), rest[..4], u32.wrap(payload.size).le_bytes())
}

// So is any one changed byte of a record that has anything after it.
pub proof fn changed_byte_is_damage(
  at: Size,
  payload: Payload,
  rest: [u8],
  position: Size,
  byte: u8,
) {
  require position < record_bytes(at, payload).size < rest.size
  require byte != record_bytes(at, payload)[position]
  require rest.starts_with(record_bytes(at, payload).with_item_at(position, byte))

  claim read(at, rest) is :damaged(_)

  length = u32.wrap(payload.size).le_bytes()
  if position < 8 {
    changed_byte_breaks_checksum(at, length, rest[..8], position, byte)
  } else {
    changed_byte_breaks_checksum(at, payload, rest[8..12 + payload.size], position - 8, byte)
  }
}

proof fn changed_byte_breaks_checksum(at: Size, bytes: [u8], part: [u8], position: Size, byte: u8) {
  require position < bytes.size + 4, byte != with_checksum_spec(at, bytes)[position]
  require part == with_checksum_spec(at, bytes).with_item_at(position, byte)

  claim not is_sound(at, part)

  // Either the bytes changed, which changes their checksum, or the stored checksum did.
  if position < bytes.size {
    prove part[..bytes.size] == bytes.with_item_at(position, byte)
    crc.crc32_shows_change(u32.wrap(at), bytes, position, byte)
  }
}
