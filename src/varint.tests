import leb128

// Returns `count` bytes that each say that more follow, and then `last`.
fn continued(count: Size, last: [u8]) -> List<u8> { concat([List.filled(count, u8(0xff)), last]) }

test "varints worked by hand" {
  expect decode([0x00]) == Decoded { value: 0, size: 1 }
  expect decode([0x7f, 0xff]) == Decoded { value: 127, size: 1 }
  expect decode([0x80, 0x01]) == Decoded { value: 128, size: 2 }
  expect decode([0xac, 0x02, 0x00]) == Decoded { value: 300, size: 2 }
  expect decode(continued(9, [0x01])) == Decoded { value: 0xffff_ffff_ffff_ffff, size: 10 }
}

test "input that ends inside a varint is truncated" {
  expect decode(continued(each(0..10), [])) fails :truncated
}

test "a padded varint is non-minimal" {
  expect decode(continued(each(1..10), [0x00])) fails :non_minimal
}

test "a varint of over 64 bits is non-minimal" {
  expect decode(continued(9, [0x02])) fails :non_minimal
  expect decode(continued(10, [])) fails :non_minimal
  expect decode(continued(10, [0x01])) fails :non_minimal
}

test "decoding undoes encoding" (value: u64, later: List<u8>) {
  var encoded = List<u8>()
  leb128.put(edit encoded, value)
  expect decode(concat([encoded, later])) == Decoded { value, size: encoded.size }
}
