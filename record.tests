const sample_header = Header {
  trip_count: 1,
  codebook_home: 2,
  network: NetworkId { home: 3, fingerprint: 4, junction_count: 5, segment_count: 6 },
}

fn sealed(body: [u8]) -> List<u8> { concat([body, crc.crc32(0, body).le_bytes()]) }

fn sample() -> List<u8> { write(7, sample_header, "net", sealed("book"), "trips") }

// The sample, with the older checksum for its codebook.
fn sample_with_older_checksum() -> List<u8> {
  var bytes = sample()
  bytes.store_le32(68, crc.crc32(0, sealed("book")))
  bytes.store_le32(4, crc.crc32(7, bytes[8..84]))
  bytes
}

test "a record comes back, whatever follows it" (
  previous: u32,
  header: Header,
  network: List<u8>,
  counts: List<u8>?,
  trips: List<u8>,
  later: List<u8>,
) {
  codebook = if counts is some(body) { sealed(body) } else { List<u8>() }
  bytes = write(previous, header, network, codebook, trips)
  record = read(previous, bytes + later)
  expect record.size == bytes.size and bytes.size == 84 + network.size + codebook.size + trips.size
  expect bytes.le32(4) == record.checksum and record.header == header
  expect record.network == Frozen.of(network) and record.codebook == :intact(Frozen.of(codebook))
  expect record.trips == Frozen.of(trips)
}

test "any start of a record is cut short" {
  expect read(7, sample()[..each(0..sample().size)]) fails :cut_short
}

test "a changed byte loses the header, or else just its own part" {
  original = each(sample(), sample_with_older_checksum())
  expect read(7, original).is_intact()
  at = each(0..original.size)
  for flip in u8(1)..=255 {
    var bytes = copy original
    bytes[at] ^= flip
    if at < 84 {
      expect read(7, bytes) fails :damaged
      continue
    }

    record = read(7, bytes)
    expect not record.is_intact()
    expect (record.network is none) == (at < 87) and (record.trips is none) == (at >= 95)
    found = Frozen.of(copy bytes[87..95])
    expect record.codebook
      == if 87 <= at < 95 {
        :lost(LostCodebook { in_header: original.load_le32(68), found })
      } else {
        :intact(found)
      }
  }
}

test "a record that follows another header is damaged, and other bytes are foreign" {
  expect read(8, sample()) fails :damaged
  expect read(0, "DTR1") fails :foreign
  expect read(0, [u8(0); 100]) fails :foreign
}
