// Finds the parts of an archive's bytes for the tests, damages them, and checks what's left.
// It goes by the description in record.stet, and calls none of that module's code.

import ./detours { Archive }
import ./histories { Addition, four_days_bytes }

pub data Span { start: Size, end: Size }

pub fn Span.of(self, bytes: [u8]) -> [u8] { bytes[@start..@end] }

// Where one batch is in an archive's bytes.
pub data Layout { header: Span, network: Span, codebook: Span, trips: Span }

pub fn Layout.parts(self) -> List<Span> { [@network, @codebook, @trips] }

const header_size = 84

// Where a header has the sizes of its three parts.
const size_fields = [48, 60, 72]

// The bytes have to be complete batches, with intact headers.
pub fn layouts_of(bytes: [u8]) -> List<Layout> {
  var layouts = List<Layout>(), at = 0
  while at < bytes.size {
    header = Span { start: at, end: at + header_size }
    at = header.end
    parts = size_fields.map(field => {
      start = at
      at += Int(bytes.load_le64(header.start + field))
      Span { start, end: at }
    })

    layouts.push(Layout { header, network: parts[0], codebook: parts[1], trips: parts[2] })
  }

  layouts
}

test "the four days' parts are where they were counted to be by hand" {
  layouts = layouts_of(four_days_bytes())
  expect layouts.map(each => each.header.start) == [0, 162, 287, 418]
  expect layouts.map(each => each.parts().map(part => part.start))
    == [[84, 132, 158], [246, 259, 285], [371, 398, 416], [502, 502, 502]]
  expect layouts[3].trips.end == 502
}

// Changes the lowest bit of the byte at each position.
pub fn flipped(take bytes: List<u8>, positions: [Int]) -> List<u8> {
  for at in positions { bytes[at] ^= 1 }
  bytes
}

pub fn overwritten(bytes: [u8], span: Span, other: [u8]) -> List<u8> {
  require other.size == span.end - span.start

  concat([bytes[..span.start], other, bytes[span.end..]])
}

// The archive names this batch as its first damage. Each read of the days that it was made from
// gives the right answer, or fails as damaged.
pub fn expect_damaged_but_never_wrong(edit archive: Archive, first: Size, days: [Addition]) {
  expect archive.condition == :damaged(first)
  expect (archive.batch_count() catch :damaged { days.size }) == days.size
  for batch, day in days {
    expect (archive.counts(batch).trips catch :damaged { day.trips.size }) == day.trips.size
    expect (archive.trips(batch) catch :damaged { day.trips }) == day.trips
    found = archive.network(batch) catch :damaged { day.network }
    expect found.junction_count == day.network.junction_count
    expect found.segments == day.network.segments
  }
}
