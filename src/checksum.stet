// The checksum that closes a packed file or an update: the CRC-32 of all that comes before it,
// lowest byte first.
import crc

pub const size = 4

// Whether a file ends with the checksum of all that comes before.
pub spec fn is_sealed(file: [u8]) -> Bool {
  file.size >= size and file.le32(file.size - size) == crc.crc32_of(0, file[..file.size - size])
}

pub fn seal(take contents: List<u8>) -> List<u8> {
  claim is_sealed(result) and result[..result.size - size] == old contents

  contents.put_le32(crc.crc32(0, contents))
  contents
}

// All that comes before the checksum, or none if that's wrong.
pub fn unseal(file: [u8]) -> [u8]? {
  claim (result is not none) == is_sealed(file)

  contents = try file.slice(0, file.size - size)
  if file.le32(contents.size) == crc.crc32(0, contents) { contents } else { none }
}

// If any one byte of a good file is changed, it's refused, since `archive.parse` and `update.parse`
// each claim to take only a sealed one.
pub proof fn damage_is_refused(good: [u8], damaged: [u8], at: Int, byte: u8) {
  require 0 <= at < good.size, byte != good[at], damaged == good.with_item_at(at, byte)
  claim if is_sealed(good) { not is_sealed(damaged) }

  if at < good.size - size {
    crc.crc32_shows_change(0, good[..good.size - size], at, byte)
  }
}
