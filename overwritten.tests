// Archives that were mended from the wrong copy, so that a part is another's of the same size.

import codec { from_hex }
import ./detours { Archive, Codec, Counts }
import ./histories { Addition, network_b, pieces_of }
import ./samples { readme_network, readme_sample }

// P and Q are two codecs on A whose codebooks have the same size.
fn with_p(trip: List<u32>) -> Addition {
  Addition { network: readme_network(), sample: readme_sample, trips: [trip] }
}

fn with_q(trip: List<u32>) -> Addition { Addition { ..with_p(trip), sample: [[3, 0, 3, 2]] } }

fn codebook_of(addition: Addition) -> List<u8> {
  Codec.train(addition.network, addition.sample).save_codebook()
}

fn overwritten(bytes: [u8], at: Size, part: [u8]) -> List<u8> {
  concat([bytes[..at], part, bytes[at + part.size..]])
}

// Where the first batch's codebook starts.
const first_codebook = 132

test "a codebook that's overwritten by another is damaged" {
  bytes = pieces_of([with_p([0, 1])]).flatten()
  expect bytes.size == 159 and codebook_of(with_q([])).size == 26

  damaged = overwritten(bytes, first_codebook, codebook_of(with_q([])))
  var archive = Archive.open(damaged)
  expect archive.condition == :damaged(0)
  expect archive.trip(0, 0) fails :damaged
  expect archive.network(0).segments == readme_network().segments
  expect with_p([2]).add_to(edit archive) fails :not_whole

  // As with any codebook that has several bytes changed, so are the others of its size.
  expect with_q([2]).add_to(edit archive) fails :not_whole
  third = Addition { ..with_p([2]), sample: readme_sample + readme_sample }
  expect codebook_of(third).size == 26 and third.add_to(edit archive) fails :not_whole

  archive = Archive.open(overwritten(damaged, first_codebook, codebook_of(with_p([]))))
  expect archive.condition == :whole and archive.trips(0) == [[0, 1]]
}

// What the first version of archives wrote for [0, 1] with P.
fn first_versions_bytes() -> List<u8> {
  hex = "44544131e66f999901000000000000000000000000000000000000000000000075692933ba68ab4003000000"
    + "040000003000000000000000392a92261a000000000000001cdf442101000000000000003d2d664900000000"
    + "010000002800000001000000020000001e00000000000000020000005a000000010000000000000028000000"
    + "4454523175692933ba68ab4002000201020202010001bdbf9c3cc0"
  from_hex(hex) else panic("not hex")
}

test "so is one that was added to an archive from the first version" {
  var bytes = first_versions_bytes()
  var archive = Archive.open(bytes)
  expect bytes.size == 159 and archive.condition == :whole

  days = [with_p([0, 1]), with_p([2]), with_q([0, 1])]
  bytes.append(days[1].add_to(edit archive))
  expect bytes.size == 159 + 85
  bytes.append(days[2].add_to(edit archive))
  expect bytes.size == 159 + 85 + 111

  archive = Archive.open(bytes)
  expect archive.condition == :whole
  for batch, day in days { day.expect_at(edit archive, batch) }

  archive = Archive.open(overwritten(bytes, 159 + 85 + 84, codebook_of(days[0])))
  expect archive.condition == :damaged(2)
  expect archive.trip(2, 0) fails :damaged
  for batch in 0..2 { days[batch].expect_at(edit archive, batch) }
}

// These days are so alike that many of their parts have the same size.
data Day { is_on_b: Bool, sample: Turns, trip: Turns }
type Turns = List<u8> where it.size <= 4
type Days = List<Day> where it.size <= 6

fn Day.addition(self) -> Addition {
  network = if @is_on_b { network_b() } else { readme_network() }
  (sample, trip) = (samples.wander(network.graph, @sample), samples.wander(network.graph, @trip))
  Addition { network, sample: [sample], trips: [trip] }
}

data Part { batch: Size, at: Size, bytes: List<u8> }

// Lists each batch's network, codebook and trips, by the sizes in its header.
fn parts_of(pieces: [List<u8>]) -> List<Part> {
  var parts = List<Part>()
  for batch, piece in pieces {
    start = pieces[..batch].sum(earlier => earlier.size)
    var at = 84
    for field in [48, 60, 72] {
      size = Int(piece.load_le64(field))
      parts.push(Part { batch, at: start + at, bytes: copy piece[at..at + size] })
      at += size
    }
  }

  parts
}

// The batch is named, nothing reads wrong, and a day that's added again is refused or gets its
// usual bytes.
fn expect_damaged(bytes: [u8], batch: Size, days: [Addition]) {
  var archive = Archive.open(bytes)
  expect archive.condition == :damaged(batch)
  for number, day in days {
    expect (archive.trips(number) catch :damaged { day.trips }) == day.trips
    expect (archive.network(number) catch :damaged { day.network }).segments == day.network.segments
  }

  piece = days[batch].add_to(edit archive) catch :not_whole { return }
  expect piece == pieces_of(days + [days[batch]])[days.size]
  days[batch].expect_at(edit archive, days.size)
}

test "no part of a batch passes for another, even with a byte changed too" (
  drawn: Days,
  at: u8,
  flip: u8,
) {
  set_time_limit(120s)
  days = drawn.map(day => day.addition())
  pieces = pieces_of(days)
  others = parts_of(pieces) + parts_of(pieces_of(days.reversed()))
  for part in parts_of(pieces) {
    for other in others {
      if other.bytes.size != part.bytes.size or other.bytes == part.bytes { continue }
      var wrong = copy other.bytes
      expect_damaged(overwritten(pieces.flatten(), part.at, wrong), part.batch, days)

      wrong[Int(at) % wrong.size] ^= flip
      if wrong == part.bytes { continue }
      expect_damaged(overwritten(pieces.flatten(), part.at, wrong), part.batch, days)
    }
  }
}

test "a lost codebook is told from another of its size only if just one byte changed" {
  var bytes = each(pieces_of([with_p([0, 1])]).flatten(), first_versions_bytes())
  bytes[150] ^= 1
  var archive = Archive.open(bytes)
  expect with_p([2]).add_to(edit archive) fails :not_whole
  piece = with_q([2]).add_to(edit archive)
  expect piece.size == 112

  archive = Archive.open(bytes + piece)
  expect archive.condition == :damaged(0)
  expect archive.trips(0) fails :damaged and archive.trips(1) == [[2]]

  bytes[151] ^= 1
  archive = Archive.open(bytes)
  expect with_p([2]).add_to(edit archive) fails :not_whole
  expect with_q([2]).add_to(edit archive) fails :not_whole
}

test "bytes after the last batch are a cut just if they could be the start of a header" {
  (text, zeros, is_cut) =
    each(("DTA", 0, true), ("DTA1", 79, true), ("DTX", 0, false), ("DTA1", 80, false))
  bytes = pieces_of([with_p([0, 1])]).flatten()
  var archive = Archive.open(concat([bytes, text, List.filled(zeros, u8(0))]))
  if is_cut {
    expect archive.condition == :cut_short(159) and archive.batch_count() == 1
    expect archive.trips(1) fails :no_such_batch
  } else {
    expect archive.condition == :damaged(1) and archive.batch_count() fails :damaged
    expect archive.trips(1) fails :damaged
  }

  expect archive.trips(0) == [[0, 1]]
  expect with_p([2]).add_to(edit archive) fails :not_whole
}

test "a batch of no trips keeps its counts and its empty list, though its network is lost" {
  var bytes = pieces_of([with_p([0, 1]), Addition { ..with_p([]), trips: [] }]).flatten()
  expect bytes.size == 243
  bytes[100] ^= 1
  var archive = Archive.open(bytes)
  expect archive.counts(1) == Counts { trips: 0, junctions: 3, segments: 4 }
  expect archive.trips(1) == [] and archive.trip(1, 0) fails :no_such_trip
  expect archive.network(1) fails :damaged and archive.trips(0) fails :damaged
}
