// The library proves that a CRC-32 catches one changed byte. A record's length has four, so this
// proves that it catches any change to those.
import crc { Crc }

pub const polynomial: u32 = 0xedb8_8320

pub proof fn four_bytes_never_collide(seed: u32, a: [u8], b: [u8]) {
  require a.size == 4, b.size == 4

  claim if crc.crc32_of(seed, a) == crc.crc32_of(seed, b) { a == b }

  four_bytes_at_once(~seed, a)
  four_bytes_at_once(~seed, b)
  shifts_lose_nothing(~seed ^ a.load_le32(0), ~seed ^ b.load_le32(0), 32)
  xor_loses_nothing(~seed, a.load_le32(0), b.load_le32(0))
}

proof fn xor_loses_nothing(mask: u32, a: u32, b: u32) {
  claim if (mask ^ a) == (mask ^ b) { a == b } by bits
}

proof fn one_shift_loses_nothing(a: u32, b: u32) {
  claim if Crc.shift_one_bit(a, polynomial) == Crc.shift_one_bit(b, polynomial) { a == b } by bits
}

proof fn shifts_lose_nothing(a: u32, b: u32, n: Int) {
  claim if Crc.shift_bits(a, polynomial, n) == Crc.shift_bits(b, polynomial, n) { a == b }

  if n > 0 {
    shifts_lose_nothing(a, b, n - 1)
    one_shift_loses_nothing(
      Crc.shift_bits(a, polynomial, n - 1),
      Crc.shift_bits(b, polynomial, n - 1),
    )
  }
}

// Feeding in four bytes is the same as xoring them into the register and then shifting it.
pub proof fn four_bytes_at_once(register: u32, bytes: [u8]) {
  require bytes.size == 4

  claim Crc.register_after(register, polynomial, bytes, 4)
    == Crc.shift_bits(register ^ bytes.load_le32(0), polynomial, 32)

  // Each eight shifts take in the word's low byte, and move the next one down into its place.
  word = bytes.load_le32(0)
  low_byte_first(register, word)
  low_byte_first(Crc.register_after(register, polynomial, bytes, 1), word >> 8)
  low_byte_first(Crc.register_after(register, polynomial, bytes, 2), word >> 16)
  low_byte_first(Crc.register_after(register, polynomial, bytes, 3), word >> 24)
  crc.shift_bits_add(register ^ word, polynomial, 8, 8)
  crc.shift_bits_add(register ^ word, polynomial, 16, 8)
  crc.shift_bits_add(register ^ word, polynomial, 24, 8)
}

proof fn low_byte_first(register: u32, word: u32) {
  claim Crc.shift_bits(register ^ word, polynomial, 8)
    == Crc.shift_bits(register ^ u32(u8.wrap(word)), polynomial, 8) ^ (word >> 8)

  crc.shift_byte_splits(register ^ word, polynomial)
  crc.shift_byte_splits(register ^ u32(u8.wrap(word)), polynomial)
}
