// What some bytes are read as, and how that changes if they're cut short or one is changed.

part of record

spec fn part_size(bytes: [u8], number: Int) -> Int {
  claim result >= 0

  bytes.le64(parts_start + 12 * number) else 0
}

spec fn part_checksum(bytes: [u8], number: Int) -> u32 {
  bytes.le32(parts_start + 12 * number + 8) else 0
}

spec fn size_of(bytes: [u8]) -> Int {
  header_size + part_size(bytes, 0) + part_size(bytes, 1) + part_size(bytes, 2)
}

spec fn has_signature(bytes: [u8]) -> Bool {
  every at in 0..min(bytes.size, 4) { bytes[at] == signature.bytes[at] }
}

spec fn has_checksum(previous: u32, bytes: [u8]) -> Bool {
  bytes.size >= header_size
    and bytes.le32(4) == crc.crc32_of(previous, bytes[fields_start..header_size])
}

pub spec fn problem_of(previous: u32, bytes: [u8]) -> Unreadable? {
  if not has_signature(bytes) {
    return if has_checksum(previous, bytes) { :damaged } else { :foreign }
  }

  if bytes.size >= header_size and not has_checksum(previous, bytes) { return :damaged }
  if bytes.size < size_of(bytes) { :cut_short } else { none }
}

spec fn has_header(bytes: [u8], header: Header) -> Bool {
  bytes.le64(8) == header.trip_count
    and bytes.le64(16) == header.codebook_home
    and bytes.le64(24) == header.network.home
    and bytes.le64(32) == header.network.fingerprint
    and bytes.le32(40) == header.network.junction_count
    and bytes.le32(44) == header.network.segment_count
}

spec fn is_part(part: Part, bytes: [u8]) -> Bool { part is some(found) and found.value == bytes }

spec fn is_codebook(part: CodebookPart, bytes: [u8]) -> Bool {
  part is :intact(found) and found.value == bytes
}

pub spec fn Record.is_made_of(
  self,
  header: Header,
  network: [u8],
  codebook: [u8],
  trips: [u8],
) -> Bool {
  @header == header
    and is_part(@network, network)
    and is_codebook(@codebook, codebook)
    and is_part(@trips, trips)
}

spec fn is_checked_as(bytes: [u8], checksum: u32, part: Part) -> Bool {
  if checksum == crc.crc32_of(0, bytes) { is_part(part, bytes) } else { part is none }
}

spec fn is_checked_as_codebook(bytes: [u8], checksum: u32, part: CodebookPart) -> Bool {
  if codebook_checksum.passes(bytes, checksum) { return is_codebook(part, bytes) }
  part is :lost(lost) and lost.in_header == checksum and lost.found.value == bytes
}

pub spec fn is_read_as(previous: u32, bytes: [u8], found: Record) -> Bool {
  claim if result {
    84 <= found.size <= bytes.size and problem_of(previous, bytes) is none
  }

  codebook_start = header_size + part_size(bytes, 0)
  trips_start = codebook_start + part_size(bytes, 1)
  problem_of(previous, bytes) is none
    and has_header(bytes, found.header)
    and bytes.le32(4) == found.checksum
    and found.size == size_of(bytes)
    and is_checked_as(bytes[header_size..codebook_start], part_checksum(bytes, 0), found.network)
    and is_checked_as_codebook(
      bytes[codebook_start..trips_start],
      part_checksum(bytes, 1),
      found.codebook,
    )
    and is_checked_as(bytes[trips_start..found.size], part_checksum(bytes, 2), found.trips)
}

// It's the original, except that it may have lost some parts.
pub spec fn Record.is_left_of(self, original: Record) -> Bool {
  @header == original.header
    and @checksum == original.checksum
    and @size == original.size
    and (@network is none or @network == original.network)
    and (@codebook is :lost(_) or @codebook == original.codebook)
    and (@trips is none or @trips == original.trips)
}

// They're the first of the originals, except for some parts.
pub spec fn are_left_of(left: [Record], originals: [Record]) -> Bool {
  left.size <= originals.size and every batch, each in left { each.is_left_of(originals[batch]) }
}

// What follows a record makes no difference to it.
pub proof fn ignores_rest(previous: u32, bytes: [u8], other: [u8], found: Record) {
  require is_read_as(previous, bytes, found)
  require other.size >= found.size and other[..found.size] == bytes[..found.size]
  claim is_read_as(previous, other, found)
}

proof fn same_header(previous: u32, a: [u8], b: [u8]) {
  require min(a.size, b.size) >= header_size and every at in 0..header_size { a[at] == b[at] }
  claim has_signature(a) == has_signature(b)
    and has_checksum(previous, a) == has_checksum(previous, b)
  claim part_size(a, 0) == part_size(b, 0)
    and part_size(a, 1) == part_size(b, 1)
    and part_size(a, 2) == part_size(b, 2)
  claim a.le32(4) == b.le32(4)
    and a.le32(56) == b.le32(56)
    and a.le32(68) == b.le32(68)
    and a.le32(80) == b.le32(80)
  claim every header: Header { has_header(a, header) == has_header(b, header) }
}

pub proof fn notices_cut(previous: u32, bytes: [u8], cut: [u8], found: Record) {
  require is_read_as(previous, bytes, found) and cut.is_prefix_of(bytes) and cut.size < found.size
  claim problem_of(previous, cut) == :cut_short
}

// A changed byte loses the header or a part, and never looks like a cut or like other data.
pub proof fn notices_change(previous: u32, bytes: [u8], changed: [u8], at: Int, found: Record) {
  require is_read_as(previous, bytes, found) and found.is_intact()
  require differ_only_at(bytes, changed, at) and at < found.size
  claim problem_of(previous, changed) == if at < 84 { :damaged } else { none }
  claim every left: Record {
    if is_read_as(previous, changed, left) { left.is_left_of(found) and not left.is_intact() }
  }

  shows_change(previous, bytes, changed, at, fields_start, header_size)
  if at >= header_size {
    same_header(previous, bytes, changed)
    spec codebook_start = header_size + part_size(bytes, 0)
    spec trips_start = codebook_start + part_size(bytes, 1)
    shows_change(0, bytes, changed, at, header_size, codebook_start)
    breaks_ending(bytes, changed, at, codebook_start, trips_start)
    shows_change(0, bytes, changed, at, trips_start, found.size)
  }
}

proof fn breaks_ending(a: [u8], b: [u8], at: Int, start: Int, end: Int) {
  require differ_only_at(a, b, at) and 0 <= start <= end <= a.size
  require start == end or ends_in_checksum(a[start..end])
  claim if start <= at < end {
    not ends_in_checksum(b[start..end])
  } else {
    a[start..end] == b[start..end]
  }

  if start < end { shows_change(0, a, b, at, start, end - 4) }
}

proof fn shows_change(seed: u32, a: [u8], b: [u8], at: Int, start: Int, end: Int) {
  require differ_only_at(a, b, at) and 0 <= start <= end <= a.size
  claim if start <= at < end {
    crc.crc32_of(seed, a[start..end]) != crc.crc32_of(seed, b[start..end])
  } else {
    a[start..end] == b[start..end]
  }

  if start <= at < end {
    crc.crc32_shows_change(seed, a[start..end], at - start, b[at])
  }
}
