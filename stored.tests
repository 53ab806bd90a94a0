// Users keep trips for years. The codebook and trips in golden/ were written by the original codec,
// which had only the slower search. If one of these tests fails, the change would garble or lock
// out stored trips, so never write those files again, or change the town.
//
// Each line of trips.txt has a trip's number of segments, its checksum and its bytes. The first 60
// were the codebook's sample. check_bytes.hex has each trip's check byte, as another program worked
// it out from the description in check_byte.stet. archive.hex has a line for each of five
// additions, which another program framed from the descriptions in record.stet and patch.stet.
// Its headers have the older checksum for their codebooks, which codebook_checksum.stet describes,
// and archive_2.hex is the same with each codebook's own.

import codec { from_hex }
import crc
import random
import ./detours { Archive, Codec, Network, Segment }
import ./histories { Addition }
import ./samples

const codebook_hex: [u8] = embed "golden/codebook.hex"
const trip_lines: [u8] = embed "golden/trips.txt"
const check_bytes_hex: [u8] = embed "golden/check_bytes.hex"
const archive_hex: [u8] = embed "golden/archive.hex"
const archive_2_hex: [u8] = embed "golden/archive_2.hex"
const sample_size = 60
const side = 40

// A grid with a fast road in every eighth line. Its roads have up to two bends, some are one-way or
// run beside another, and their few lengths make many ties. Every length is multiplied by `factor`.
fn town(factor: u32) -> Network {
  var rng = random.new(2027), segments = List<Segment>(), count = u32(side * side)
  for here in u32(0)..side * side {
    (x, y) = (here % side, here / side)
    for (along, line, step) in [(x, y, u32(1)), (y, x, u32(side))] {
      if along == 0 { continue }
      for _ in 0..[0, 1, 1, 1, 1, 1, 1, 1, 1, 2][rng.below(10)] {
        (pieces, is_two_way) = (u32(rng.between(1, 3)), rng.below(8) > 0)
        slowness = if line % 8 == 4 { 1 } else { u32(rng.between(2, 3)) }
        length = factor * slowness * 6 / pieces
        stops =
          List.filled(1, here) + List.filled_by(pieces - 1, k => count + u32(k)) + [here - step]
        count += pieces - 1
        for k in 0..pieces {
          segments.push(Segment { from: stops[k], to: stops[k + 1], length })
          if is_two_way {
            segments.push(Segment { from: stops[k + 1], to: stops[k], length })
          }
        }
      }
    }
  }

  rng.shuffle(edit segments)
  Network.new(count, segments)
}

fn checksum(trip: [u32]) -> u32 { crc.crc32(0, trip.flat_map(segment => segment.le_bytes())) }

fn stored_codebook() -> List<u8> {
  from_hex(codebook_hex.replace("\n", "")) else panic("not hex")
}

// Returns each stored trip with its bytes, having checked that it's the trip that was stored.
fn read_stored_trips(edit decoder: Codec) -> List<(List<u32>, List<u8>)> {
  var stored = List<(List<u32>, List<u8>)>()
  for line in trip_lines.trim().split('\n') {
    [size, sum, hex] = line.words().list() else panic("not three fields")
    bytes = from_hex(hex) else panic("not hex")
    trip = decoder.decode(bytes)
    expect size.to_int() == trip.size and sum.to_int() == Int(checksum(trip))
    stored.push((trip, bytes))
  }

  expect stored.size == 2 * sample_size
  stored
}

test "the stored town has bends, a core, and thousands of segments that the sample didn't use" {
  network = town(1)
  hierarchy = network.hierarchy else panic("no hierarchy")
  expect hierarchy.bends.size > 3000 and hierarchy.core.size > 100
  expect network.segments.size > 11_000 and stored_codebook().size < 1000
}

test "a town's stored trips are read, and written, as the original codec did" {
  set_time_limit(120s)
  network = town(1)
  var loaded = Codec.load(network, stored_codebook())
  stored = read_stored_trips(edit loaded)
  var trained = Codec.train(network, stored[..sample_size].map(((trip, _)) => trip))
  expect trained.save_codebook() == stored_codebook()
  expect loaded.save_codebook() == stored_codebook()
  for (trip, bytes) in stored { expect trained.encode(trip) == bytes }
}

test "the stored trips' checked forms are read and written as they first were" {
  set_time_limit(120s)
  var loaded = Codec.load(town(1), stored_codebook())
  check_bytes = from_hex(check_bytes_hex.replace("\n", "")) else panic("not hex")
  for at, (trip, bytes) in read_stored_trips(edit loaded) {
    checked = bytes + [check_bytes[at]]
    expect loaded.encode_checked(trip) == checked and loaded.decode_checked(checked) == trip
  }
}

// The factors need the core's wider table, both searches, and mostly the slower search.
test "the stored trips have the same bytes if every road is longer" {
  set_time_limit(120s)
  var loaded = Codec.load(town(1), stored_codebook())
  stored = read_stored_trips(edit loaded)
  network = town(each(1000, 1 << 23, 1 << 27))
  var trained = Codec.train(network, stored[..sample_size].map(((trip, _)) => trip))
  for (trip, bytes) in stored {
    expect trained.encode(trip) == bytes and trained.decode(bytes) == trip
  }
}

fn pieces_in(lines: [u8]) -> List<List<u8>> {
  lines.words().map(line => from_hex(line) else panic("not hex"))
}

// The last day's patch is on a network that was stored three batches before the one it follows.
fn stored_days() -> List<Addition> {
  ring = samples.readme_segments + [Segment { from: 2, to: 0, length: 70_000 }]
  histories.four_days()
    + [Addition { network: Network.new(3, ring), sample: [], trips: [[2, 4, 0, 1, 4]] }]
}

test "a stored archive is read as it first was" {
  var archive = Archive.open(pieces_in(each(archive_hex, archive_2_hex)).flatten())
  expect archive.condition == :whole and archive.batch_count() == 5
  for batch, day in stored_days() { day.expect_at(edit archive, batch) }
}

test "an archive is written as the stored one was" {
  expect histories.pieces_of(stored_days()) == pieces_in(archive_2_hex)
}

test "an archive with the older checksum takes the same additions, apart from their checksums" {
  (days, older, newer) = (stored_days(), pieces_in(archive_hex), pieces_in(archive_2_hex))
  count = each(1..5)
  var archive = Archive.open(older[..count].flatten())
  piece = days[count].add_to(edit archive)
  expect piece[8..] == newer[count][8..]

  // This one stores no codebook.
  if count == 3 { expect piece == older[count] }
  archive = Archive.open(older[..count].flatten() + piece)
  expect archive.condition == :whole
  for batch in 0..=count { days[batch].expect_at(edit archive, batch) }
}
