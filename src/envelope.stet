// Wraps bytes so that damage to them shows. An envelope is its own whole size, then the CRC-64 of
// its contents, and then the contents. Both numbers are little-endian, in 8 bytes.
//
// The checksum alone would only probably notice a cut. The size makes that certain, and since it
// counts the header, a run of zeros is never an envelope.
import crc

const header_size = 16

pub fn wrap(contents: [u8]) -> List<u8> {
  claim is_sound(result) and result[header_size..] == contents

  var wrapped = List<u8>()
  wrapped.put_le64(u64(header_size + contents.size))
  wrapped.put_le64(crc.crc64(0, contents))
  wrapped.extend(contents)
  wrapped
}

// Returns none if the bytes are damaged.
pub fn unwrap(wrapped: [u8]) -> [u8]? {
  claim (result is not none) == is_sound(wrapped)
  claim if result is some(inside) { inside == wrapped[header_size..] }

  size = try wrapped.le64(0)
  checksum = try wrapped.le64(8)
  contents = wrapped[header_size..]
  if size == u64(wrapped.size) and checksum == crc.crc64(0, contents) { contents } else { none }
}

spec fn is_sound(wrapped: [u8]) -> Bool {
  wrapped.le64(0) == u64(wrapped.size)
    and wrapped.le64(8) is some(checksum)
    and checksum == crc.crc64_of(0, wrapped[header_size..])
}

// No two envelopes differ in just one byte.
internal proof fn change_shows(wrapped: [u8], at: Int, byte: u8) {
  require is_sound(wrapped), 0 <= at < wrapped.size
  claim byte == wrapped[at] or not is_sound(wrapped.with_item_at(at, byte))

  if at >= header_size {
    contents = wrapped[header_size..]
    crc.crc64_shows_change(0, contents, at - header_size, byte)
  }
}
