// The checksum that a saved codebook ends in, and what it tells an archive about a stored one.
//
// It's the CRC-32 of the codebook's other bytes, in 4 little-endian bytes. An archive's header has
// that same number, which tells the codebook from any other that's put in its place.

import crc

const crc_polynomial: u32 = 0xedb8_8320

// The CRC-32 of any bytes that end in their own, and so of every codebook as a whole. Older headers
// have this in place of the codebook's own checksum, so they can't tell codebooks apart.
const any_codebook: u32 = 0x2144_df1c

pub spec fn ending_of(saved: [u8]) -> u32 { saved.le32(saved.size - 4) else 0 }

pub spec fn ends_in_checksum(saved: [u8]) -> Bool {
  saved.size >= 4 and ending_of(saved) == crc.crc32_of(0, saved[..saved.size - 4])
}

// A header that has this checksum takes the bytes for its codebook. They're empty if an earlier
// record has it.
pub spec fn passes(stored: [u8], in_header: u32) -> Bool {
  (stored.is_empty() or ends_in_checksum(stored))
    and (in_header == ending_of(stored) or in_header == any_codebook)
}

pub fn append(edit body: List<u8>) { body.put_le32(crc.crc32(0, body)) }

// Returns the checksum that a saved codebook ends in, or 0 for no codebook.
pub fn of(saved: [u8]) -> u32 {
  claim result == ending_of(saved)

  saved.le32(saved.size - 4) else 0
}

pub fn is_right(saved: [u8]) -> Bool {
  claim result == ends_in_checksum(saved)

  saved.size >= 4 and crc.crc32(0, saved[..saved.size - 4]) == of(saved)
}

// Returns whether what an archive stored is the codebook that its header names.
pub fn is_intact(stored: [u8], in_header: u32) -> Bool {
  claim result == passes(stored, in_header)

  (stored.is_empty() or is_right(stored)) and (in_header == of(stored) or in_header == any_codebook)
}

// What's left of a codebook that isn't intact: its header's checksum, and the bytes in its place.
pub data LostCodebook { in_header: u32, found: Frozen<List<u8>> }

// The header's checksum is an exact test, which catches the codebook whatever became of its bytes.
// An older header doesn't have it, and then there's only a guess from the bytes. That guess is made
// for newer headers too, since dropping it would accept additions that have always been refused.
pub fn LostCodebook.may_have_been(self, saved: [u8]) -> Bool {
  @in_header == of(saved) or resembles(@found, saved)
}

// Guesses whether some damaged bytes were this saved codebook. They're only taken for another if
// they have another size, or one changed byte would explain them as another.
fn resembles(damaged: [u8], saved: [u8]) -> Bool {
  if damaged.size != saved.size { return false }

  var differences = 0
  for at, byte in damaged { differences += Int(byte != saved[at]) }
  differences <= 1 or not is_one_byte_off(damaged)
}

// Returns whether changing just one of the bytes would make them end in their checksum. It runs the
// error backward through the CRC's register, where it's a single byte at the place that it came in.
fn is_one_byte_off(bytes: [u8]) -> Bool {
  var error = crc.crc32(0, bytes) ^ any_codebook
  for _ in bytes {
    for _ in 0..8 {
      error = if error >> 31 == 0 { error <<% 1 } else { ((error ^ crc_polynomial) <<% 1) | 1 }
    }

    if 0 < error <= 255 { return true }
  }

  false
}
