// The bytes of one batch in an archive, which is nothing but these records, one after another. It's
// a stored format, so it can't change. A record is a header of 84 bytes and then three parts, and
// its numbers are little-endian:
//
//   4 bytes    "DTA1"
//   4 bytes    the CRC-32 of the header's other 76 bytes, continued from the previous record's
//   8 bytes    the number of trips
//   8 bytes    the number of the batch whose record has the codebook, which may be this one
//   8 bytes    the same for the network
//   8 bytes    the network's fingerprint
//   4 bytes    its number of junctions
//   4 bytes    its number of segments
//   3 times    a part's size in 8 bytes, and its checksum in 4
//
//   network    nothing if an earlier record has it. Otherwise it's the whole list of segments, or a
//              patch on the previous batch's if that's shorter. Its size tells which, and
//              patch.stet describes both.
//   codebook   nothing if an earlier record has it, and otherwise what `save_codebook` returns
//   trips      what `encode` returns for each trip in turn. A trip's bits show where it ends.
//
// A part's checksum is its CRC-32, except for a codebook's, which codebook_checksum.stet describes.
//
// A header has a fixed size and its own checksum, so a changed size can't pass for a cut. Each part
// has its own too, so damage to some trips spares the network and codebook that later batches
// share. The headers' checksums are chained, so a record that's repeated or out of its place is
// noticed.

part proofs/record

import crc
import ./check_byte { differ_only_at }
import ./codebook_checksum { LostCodebook, ends_in_checksum }

const signature = "DTA1"
const fields_start = 8
const parts_start = 48
const header_size = 84

// `home` is the number of the batch whose record has the network's segments.
pub data NetworkId { home: u64, fingerprint: u64, junction_count: u32, segment_count: u32 }

pub data Header { trip_count: u64, codebook_home: u64, network: NetworkId }

// A part is none if it's damaged. Copies of an archive share the bytes.
pub type Part = Frozen<List<u8>>?

pub type CodebookPart = intact(Frozen<List<u8>>) | lost(LostCodebook)

// `checksum` is the header's, and `size` is the whole record's.
pub data Record {
  header: Header,
  checksum: u32,
  size: Size,
  network: Part,
  codebook: CodebookPart,
  trips: Part,
}

pub fn Record.is_intact(self) -> Bool {
  @network is not none and @codebook is :intact(_) and @trips is not none
}

// With `foreign`, both the signature and the checksum are wrong, which one changed byte can't do.
pub type Unreadable = cut_short | damaged | foreign

// `previous` is the checksum of the header before this one, or 0.
pub fn write(
  previous: u32,
  header: Header,
  network: [u8],
  codebook: [u8],
  trips: [u8],
) -> List<u8> {
  proved require codebook.is_empty() or ends_in_checksum(codebook)
  claim problem_of(previous, result) is none
  claim every found: Record {
    if is_read_as(previous, result, found) {
      found.size == result.size and found.is_made_of(header, network, codebook, trips)
    }
  }

  var fields = List<u8>()
  fields.put_le64(header.trip_count)
  fields.put_le64(header.codebook_home)
  fields.put_le64(header.network.home)
  fields.put_le64(header.network.fingerprint)
  fields.put_le32(header.network.junction_count)
  fields.put_le32(header.network.segment_count)
  describe_part(edit fields, network, crc.crc32(0, network))
  describe_part(edit fields, codebook, codebook_checksum.of(codebook))
  describe_part(edit fields, trips, crc.crc32(0, trips))

  var bytes = copy signature.bytes
  bytes.put_le32(crc.crc32(previous, fields))
  bytes.extend(fields)
  bytes.extend(network)
  bytes.extend(codebook)
  bytes.extend(trips)
  bytes
}

fn describe_part(edit fields: List<u8>, part: [u8], checksum: u32) {
  fields.put_le64(u64(part.size))
  fields.put_le32(checksum)
}

// Reads the record at the start of some bytes.
pub fn read(previous: u32, bytes: [u8]) -> Record fails Unreadable {
  claim if succeeds { is_read_as(previous, bytes, result) }
  claim succeeds == (problem_of(previous, bytes) is none)
  claim if fails problem { problem_of(previous, bytes) == problem }

  is_signed = signature.starts_with(bytes.first_items(signature.size))
  if bytes.size < header_size {
    fail if is_signed { :cut_short } else { :foreign }
  }

  checksum = crc.crc32(previous, bytes[fields_start..header_size])
  is_sealed = bytes.load_le32(signature.size) == checksum
  if not (is_signed and is_sealed) {
    fail if is_signed or is_sealed { :damaged } else { :foreign }
  }

  var size = header_size
  network = check_part(read_part(bytes, 0, edit size))
  codebook = check_codebook(read_part(bytes, 1, edit size))
  trips = check_part(read_part(bytes, 2, edit size))
  Record { header: read_header(bytes), checksum, size, network, codebook, trips }
}

fn read_header(bytes: [u8]) -> Header {
  require bytes.size >= header_size
  claim has_header(bytes, result)

  network = NetworkId {
    home: bytes.load_le64(24),
    fingerprint: bytes.load_le64(32),
    junction_count: bytes.load_le32(40),
    segment_count: bytes.load_le32(44),
  }

  Header { trip_count: bytes.load_le64(8), codebook_home: bytes.load_le64(16), network }
}

// A part's bytes, and the checksum that the header has for them.
data Unchecked { bytes: [u8], checksum: u32 }

fn read_part(bytes: [u8], number: Int, edit at: Int) -> Unchecked fails Unreadable {
  require 0 <= number < 3 and header_size <= at <= bytes.size
  claim if old at + part_size(bytes, number) > bytes.size {
    fails :cut_short
  } else {
    succeeds
      and at == old at + part_size(bytes, number)
      and result.bytes == bytes[old at..at]
      and result.checksum == part_checksum(bytes, number)
  }

  size = bytes.load_le64(parts_start + 12 * number)
  if size > u64(bytes.size - at) { fail :cut_short }
  part = bytes[at..at + Int(size)]
  at += part.size
  Unchecked { bytes: part, checksum: bytes.load_le32(parts_start + 12 * number + 8) }
}

fn check_part(part: Unchecked) -> Part {
  claim is_checked_as(part.bytes, part.checksum, result)

  if crc.crc32(0, part.bytes) == part.checksum { Frozen.of(copy part.bytes) } else { none }
}

fn check_codebook(part: Unchecked) -> CodebookPart {
  claim is_checked_as_codebook(part.bytes, part.checksum, result)

  found = Frozen.of(copy part.bytes)
  if codebook_checksum.is_intact(part.bytes, part.checksum) {
    :intact(found)
  } else {
    :lost(LostCodebook { in_header: part.checksum, found })
  }
}
