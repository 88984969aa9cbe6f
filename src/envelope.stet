// Wraps a file's contents so that damage to it is noticed. Numbers are big-endian.
//
//     "FIT1" | size of the body (8 bytes) | CRC-32 of the body (4 bytes) | body
must not panic

import crc

const magic: [u8] = "FIT1".bytes
const size_at = 4
const checksum_at = 12
const body_at = 16

pub table Damage | message: Str {
  not_a_record   | "it doesn't begin as a fitting record does"
  wrong_size     | "it has been cut short or added to"
  wrong_checksum | "its checksum doesn't match"
  malformed      | "its entries are malformed"  // The envelope is sound, but holds no record.
}

pub fn seal(body: [u8]) -> List<u8> {
  claim is_sealed(result) and body_of(result) == body

  var file = copy magic
  file.put_be64(u64(body.size))
  file.put_be32(crc.crc32(0, body))
  file.extend(body)
  file
}

pub fn unseal(file: [u8]) -> [u8] fails Damage {
  claim succeeds == is_sealed(file)
  claim if succeeds { result == body_of(file) }

  if not file.starts_with(magic) { fail Damage.not_a_record }
  if file.size < body_at { fail Damage.wrong_size }
  body = file[body_at..]
  if file.be64(size_at) != u64(body.size) { fail Damage.wrong_size }
  if file.be32(checksum_at) != crc.crc32(0, body) { fail Damage.wrong_checksum }
  body
}

pub spec fn is_sealed(file: [u8]) -> Bool {
  file.size >= body_at
    and file.starts_with(magic)
    and big_endian(file[size_at..checksum_at]) == file.size - body_at
    and big_endian(file[checksum_at..body_at]) == crc.crc32_of(0, file[body_at..])
}

pub spec fn body_of(file: [u8]) -> [u8] { file[min(body_at, file.size)..] }

// A file that has lost its end, or gained bytes there, is refused.
pub proof fn wrong_length_is_noticed(short: [u8], long: [u8]) {
  require long.starts_with(short), short.size < long.size

  claim not (is_sealed(short) and is_sealed(long))
}

// A file in which any one byte has changed is refused.
pub proof fn changed_byte_is_noticed(file: [u8], at: Int, byte: u8) {
  require is_sealed(file), 0 <= at < file.size, byte != file[at]

  claim not is_sealed(file.with_item_at(at, byte))

  if at >= body_at {
    crc.crc32_shows_change(0, file[body_at..], at - body_at, byte)
  }
}
