// Strict varints: unsigned LEB128 numbers of up to 64 bits, each with exactly one encoding.
// `leb128.put` is the encoder.
must not panic

import leb128

// A value, and how many bytes it took.
pub data Decoded { value: u64, size: Size }

// `non_minimal` is anything but the shortest encoding of a 64-bit value, so it covers a number
// that's too large as well as one that's padded.
pub type Error = truncated | non_minimal

// Decodes the varint at the start of `bytes`.
pub fn decode(bytes: [u8]) -> Decoded {
  claim if succeeds { 1 <= result.size <= 10 and result.size <= bytes.size }
  claim if succeeds { bytes[..result.size] == leb128.encoding(Int(result.value)) }
  claim (fails Error.truncated) == (bytes.size < 10 and every byte in bytes { byte >= 0x80 })

  var size = 0
  value = leb128.read(bytes, edit size) else {
    fail if bytes.size < leb128.max_size { Error.truncated } else { Error.non_minimal }
  }

  // A last byte of zero adds nothing, so a shorter encoding leaves it out.
  if size > 1 and bytes[size - 1] == 0 { fail Error.non_minimal }

  proof minimal_is_encoding(bytes, 0, size)
  proof value_is_number(bytes, size)
  Decoded { value, size }
}

// Encoding a decoded value gives back the bytes that it came from.
pub fn encodes_back(bytes: [u8]) -> Bool {
  claim result

  decoded = decode(bytes) catch _ { return true }
  var encoded = List<u8>()
  leb128.put(edit encoded, decoded.value)
  encoded == bytes[..decoded.size]
}

// No valid varint is refused, whatever follows it.
pub proof fn accepts_every_value(bytes: [u8], value: u64) {
  require bytes.starts_with(leb128.encoding(Int(value)))

  claim decode(bytes).value == value

  leb128.reads_back(bytes, value)
}

// The number whose base-128 digits are in `bytes[start..end]`, lowest first.
spec fn number(bytes: [u8], start: Int, end: Int) -> Int {
  claim result >= 0

  if not (0 <= start < end <= bytes.size) { return 0 }
  Int(bytes[start]) % 128 + 128 * number(bytes, start + 1, end)
}

// The library's shifts and masks work out that number, if it fits in 64 bits.
proof fn value_is_number(bytes: [u8], size: Int) {
  require 0 <= size <= min(10, bytes.size), size < 10 or bytes[9] <= 1

  claim Int(leb128.value(bytes, size)) == number(bytes, 0, size)
  claim size == 10 or number(bytes, 0, size) < 1 << (7 * size)

  if size > 0 {
    value_is_number(bytes, size - 1)
    prove number(bytes, 0, size)
        == number(bytes, 0, size - 1) + Int(bytes[size - 1]) % 128 * (1 << (7 * (size - 1))) by {
      unfold number 11
    }

    digit_is_added(leb128.value(bytes, size - 1), bytes[size - 1], size - 1)
  }
}

// A digit's bits are above those of the earlier digits, so setting them adds it.
proof fn digit_is_added(earlier: u64, byte: u8, place: Int) {
  require 0 <= place <= 9, place < 9 or byte <= 1, Int(earlier) < 1 << (7 * place)

  claim Int(earlier | u64(byte & 127) <<% (7 * place))
    == Int(earlier) + Int(byte) % 128 * (1 << (7 * place))
}

// A varint that doesn't end in padding is the encoding of its number.
proof fn minimal_is_encoding(bytes: [u8], start: Int, end: Int) {
  require 0 <= start, end == leb128.end(bytes, start), end > 0
  require end == 1 or bytes[end - 1] != 0

  claim start < end and leb128.encoding(number(bytes, start, end)) == bytes[start..end]
  claim end < 10 or bytes[9] <= 1
  claim end == 1 or number(bytes, start, end) > 0

  if bytes[start] >= 128 { minimal_is_encoding(bytes, start + 1, end) }
}
