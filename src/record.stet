// The bytes of one record, and what a reader makes of them. Numbers are little-endian.
//
//   header  4 bytes  the payload's length
//           4 bytes  the checksum of those four bytes
//   body    n bytes  the payload
//           4 bytes  the checksum of the payload
//
// A checksum is a CRC-32 that starts from the record's offset in the file, so a record that's
// missing, repeated or out of place shows up as damage too.
//
// A header is always synced before any of its body is written. So a crash can leave a bad header
// only as the last few bytes of the file, and one with anything after it has to be damage.
must not panic

part record_proofs

import crc { Crc }
import ./crc_proofs

pub const header_size = 8
const checksum_size = 4

pub type Payload = List<u8> where it.size <= 0xffff_ffff

// Which of a damaged record's two checksums doesn't match.
pub table BadChecksum | message: Str {
  bad_length          | "a record's length doesn't match its checksum"
  bad_payload         | "a record's contents don't match their checksum"
}

// What's found where a record should start. `half_written` includes finding no bytes at all.
pub type Found = whole(payload: [u8]) | half_written | damaged(BadChecksum)

// Returns the header of the record that starts at offset `at`.
pub fn header(at: Size, payload: Payload) -> List<u8> {
  claim result == header_bytes(at, payload)

  with_checksum(at, u32(payload.size).le_bytes())
}

// Returns the body of the record that starts at offset `at`.
pub fn body(at: Size, payload: Payload) -> List<u8> {
  claim header_bytes(at, payload) + result == record_bytes(at, payload)

  with_checksum(at, payload)
}

// Returns how many bytes of the file a record takes.
pub fn size_for(payload: [u8]) -> Int { header_size + payload.size + checksum_size }

// Returns the size of the payload that a header announces.
pub fn payload_size(header: [u8]) -> Size {
  require header.size == header_size

  Size(header.load_le32(0))
}

// Returns the offset, modulo 2^32, that a header's checksum started from. That's where its record
// was written, wherever it lies now. Any 8 bytes give some offset, so only the body can confirm it.
pub fn origin(header: [u8]) -> u32 {
  require header.size == header_size

  claim every seed: u32 {
    if header.load_le32(4) == crc.crc32_of(seed, header[..4]) { result == seed }
  } by {
    crc_proofs.four_bytes_at_once(~seed, header[..4])
  }

  // The CRC of four bytes xors them into its register and shifts that 32 times. This undoes it.
  var register = ~header.load_le32(4)
  for undone in 0..32 {
    invariant every start: u32 {
      if Crc.shift_bits(start, crc_proofs.polynomial, 32) == ~header.load_le32(4) {
        register == Crc.shift_bits(start, crc_proofs.polynomial, 32 - undone)
      }
    }

    register = unshift(register)
  }

  ~(register ^ header.load_le32(0))
}

// Undoes one shift of a CRC-32's register. The top bit shows whether the polynomial was xored in.
fn unshift(register: u32) -> u32 {
  claim every before: u32 {
    if register == Crc.shift_one_bit(before, crc_proofs.polynomial) { result == before }
  } by bits

  low_bit = register >> 31
  ((register ^ (0xedb8_8320 *% low_bit)) <<% 1) | low_bit
}

// Reads the record at offset `at`. `rest` is all of the file from there to its end.
pub fn read(at: Size, rest: [u8]) -> Found {
  // Nothing is accepted but the very bytes that a writer would have put here.
  claim if result is :whole(payload) { rest.starts_with(record_bytes(at, payload)) }

  if rest.size <= header_size { return :half_written }
  if not is_sound(at, rest[..header_size]) { return :damaged(:bad_length) }

  end = header_size + payload_size(rest[..header_size]) + checksum_size
  if end > rest.size { return :half_written }
  if is_sound(at, rest[header_size..end]) { return :whole(rest[header_size..end - checksum_size]) }

  // A power cut can leave a body that has its full size, but not all of its bytes.
  if end == rest.size { :half_written } else { :damaged(:bad_payload) }
}

// Returns the bytes followed by their checksum.
fn with_checksum(at: Size, bytes: [u8]) -> List<u8> {
  var out = copy bytes
  out.put_le32(crc.crc32(u32.wrap(at), bytes))
  out
}

// Returns whether a header or a body ends with the checksum of what comes before that.
fn is_sound(at: Size, part: [u8]) -> Bool {
  require part.size >= checksum_size

  split = part.size - checksum_size
  part.load_le32(split) == crc.crc32(u32.wrap(at), part[..split])
}
