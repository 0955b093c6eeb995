import codec
import ./testing/samples { whole_record }

// The checksums come from zlib.
test "the layout, worked by hand" {
  expect codec.hex(header(8, "pH".bytes)) == "02000000783ff94e"
  expect codec.hex(body(8, "pH".bytes)) == "7048a32838de"
}

test "a record reads back, whatever follows it" (at: Size, payload: Payload, later: List<u8>) {
  expect read(at, whole_record(at, payload) + later) == :whole(payload)
  expect size_for(payload) == whole_record(at, payload).size
}

test "a record that's cut short anywhere is half-written" (at: Size, payload: Payload) {
  bytes = whole_record(at, payload)
  for size in 0..bytes.size { expect read(at, bytes[..size]) == :half_written }
}

test "a header or a body that a power cut left as zeros is half-written" {
  expect read(8, [0; 8]) == :half_written
  expect read(8, header(8, "pH".bytes) + [0; 6]) == :half_written
}

test "a length that reaches the end of the file, or beyond, is damage" {
  var bytes = whole_record(8, "one".bytes) + whole_record(23, "two".bytes)
  for length in [0, 2, 4, 17, 18, 19, 0xffff_ffff] {
    bytes.store_le32(0, u32(length))
    expect read(8, bytes) == :damaged(:bad_length)
  }
}

test "any flipped bit is damage, if even one byte follows the record" {
  for bit in 0..8 * size_for("one".bytes) {
    var bytes = whole_record(8, "one".bytes) + [0]
    bytes[bit / 8] ^= u8(1) << (bit % 8)
    expect read(8, bytes) == :damaged(if bit < 64 { :bad_length } else { :bad_payload })
  }
}

test "a record in the wrong place is damage" {
  expect read(23, whole_record(8, "one".bytes)) == :damaged(:bad_length)
}

test "a header tells where its record was written" (at: Size, payload: Payload) {
  expect origin(header(at, payload)) == u32.wrap(at)
}
