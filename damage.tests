// Archives that are cut short, damaged or forged.

import ./detours { Archive, BadRead, Codec, Counts }
import ./histories { Addition, four_days, four_days_bytes, pieces_of, with_readme_codec }
import ./mishaps { expect_damaged_but_never_wrong, flipped, layouts_of }
import ./patch
import ./record { Header, NetworkId }
import ./samples { readme_network }

test "an archive that's cut anywhere keeps its complete batches, and can be carried on" {
  set_time_limit(120s)
  days = four_days()
  pieces = pieces_of(days)
  bytes = pieces.flatten()
  bounds = layouts_of(bytes).map(layout => layout.header.start) + [bytes.size]
  var codec = Codec.train(readme_network(), [])
  for size in 0..=bytes.size {
    count = bounds.count(bound => bound <= size) - 1
    var archive = Archive.open(bytes[..size])
    if size == bounds[count] {
      expect archive.condition == :whole
    } else {
      expect archive.condition == :cut_short(bounds[count])
      expect archive.add(edit codec, []) fails :not_whole
    }

    expect archive.batch_count() == count and archive.trips(count) fails :no_such_batch
    for batch in 0..count { days[batch].expect_at(edit archive, batch) }

    var resumed = Archive.open(bytes[..bounds[count]])
    expect days[count..].map(day => day.add_to(edit resumed)) == pieces[count..]
  }
}

test "any changed byte is damage, spares the batches before it, and gives nothing wrong" {
  set_time_limit(120s)
  days = four_days()
  hit = each(0..4)
  var codec = Codec.train(days[hit].network, days[hit].sample), bytes = four_days_bytes()
  layout = layouts_of(bytes)[hit]
  expect layout.trips.of(bytes) == days[hit].trips.flat_map(trip => codec.encode(trip))
  for at in layout.header.start..layout.trips.end {
    is_in_trips = at >= layout.trips.start
    for flip in u8(1)..=255 {
      bytes[at] ^= flip
      var archive = Archive.open(bytes)
      bytes[at] ^= flip
      expect_damaged_but_never_wrong(edit archive, hit, days)
      if is_in_trips { expect archive.trips(hit) fails :damaged }
      for batch, day in days {
        if batch < hit or (batch > hit and is_in_trips) { day.expect_at(edit archive, batch) }
      }

      // The batch that was hit has this codec's network and codebook.
      if is_in_trips {
        expect archive.add(edit codec, []) succeeds
      } else {
        expect archive.add(edit codec, []) fails :not_whole
      }
    }
  }
}

test "a cut doesn't hide earlier damage" {
  whole = four_days_bytes()
  bytes = flipped(whole, [layouts_of(whole)[0].trips.end - 1])
  var archive = Archive.open(bytes[..bytes.size - 1])
  expect archive.condition == :damaged(0) and archive.trips(2) == [[2, 1, 3]]
}

test "an addition that's stored twice, or not at all, is damage" {
  pieces = pieces_of(four_days())
  archive = Archive.open(pieces[0] + pieces[1] + pieces[each(1, 3)])
  expect archive.condition == :damaged(2) and archive.counts(1).trips == 2
  expect archive.batch_count() fails :damaged
  expect archive.counts(2) fails :damaged
  expect archive.counts(-1) fails :no_such_batch
}

test "bytes after the last batch that couldn't start another are damage" {
  archive = Archive.open(four_days_bytes() + List.filled(each(1, 200), u8(0)))
  expect archive.condition == :damaged(4)
}

test "bytes after the last batch are a cut just if they could be the start of a header" {
  (text, zeros, is_cut) =
    each(("DTA", 0, true), ("DTA1", 79, true), ("DTX", 0, false), ("DTA1", 80, false))
  bytes = pieces_of([with_readme_codec([0, 1])]).flatten()
  var archive = Archive.open(concat([bytes, text, List.filled(zeros, u8(0))]))
  if is_cut {
    expect archive.condition == :cut_short(159) and archive.batch_count() == 1
    expect archive.trips(1) fails :no_such_batch
  } else {
    expect archive.condition == :damaged(1) and archive.batch_count() fails :damaged
    expect archive.trips(1) fails :damaged
  }

  expect archive.trips(0) == [[0, 1]]
  expect with_readme_codec([2]).add_to(edit archive) fails :not_whole
}

test "a batch of no trips keeps its counts and its empty list, though its network is lost" {
  first = with_readme_codec([0, 1])
  bytes = pieces_of([first, Addition { ..first, trips: [] }]).flatten()
  expect bytes.size == 243
  var archive = Archive.open(flipped(bytes, [layouts_of(bytes)[0].network.start + 16]))
  expect archive.counts(1) == Counts { trips: 0, junctions: 3, segments: 4 }
  expect archive.trips(1) == [] and archive.trip(1, 0) fails :no_such_trip
  expect archive.network(1) fails :damaged and archive.trips(0) fails :damaged
}

// Makes every call, and checks that a trip that's read can be driven on its batch's network.
fn try_everything(bytes: [u8]) {
  var archive = Archive.open(bytes) catch _ { return }
  var codec = Codec.train(readme_network(), [])
  condition = archive.condition
  if archive.add(edit codec, [[2]]) succeeds {
    expect condition is not :cut_short(_) and archive.trips(archive.batch_count() - 1) == [[2]]
  } else {
    expect condition != :whole
  }

  expect archive.condition == condition
  for batch in 0..7 {
    network = archive.network(batch) catch _ { continue }
    expect archive.counts(batch).segments == network.segments.size
    for trip in archive.trips(batch) catch _ { continue } {
      expect network.check_trip(trip) succeeds
    }
  }
}

test "no bytes crash an archive" (keep: Size, rest: List<u8>) {
  try_everything(four_days_bytes().first_items(keep % 600) + rest)
}

// Each field is either the right one or a forged one. Junctions are few, since reading builds the
// network, and LIMITS.md leaves it to the caller to refuse one that's too large for its memory.
data Forgery {
  is_first: Bool,
  trip_count: u64?,
  codebook_home: u64?,
  network_home: u64?,
  junction_count: u8?,
  segment_count: u32?,
  network: List<u8>?,
  trips: List<u8>?,
}

test "no forged record crashes an archive, even with the right checksums" (forgery: Forgery) {
  set_time_limit(120s)
  var codec = Codec.train(readme_network(), [])
  earlier = if forgery.is_first { List<u8>() } else { pieces_of(four_days())[0] }
  number = u64(not forgery.is_first)
  header = Header {
    trip_count: forgery.trip_count else 1,
    codebook_home: forgery.codebook_home else number,
    network: NetworkId {
      home: forgery.network_home else number,
      fingerprint: codec.graph.fingerprint,
      junction_count: forgery.junction_count else 3,
      segment_count: forgery.segment_count else 4,
    },
  }

  network = forgery.network else patch.write_whole(codec.graph.segments)
  trips = forgery.trips else codec.encode([0, 1])
  previous = earlier.le32(4) else 0
  try_everything(earlier + record.write(previous, header, network, codec.save_codebook(), trips))
}

test "reading a lost part fails with a message that says it's damaged" {
  expect "{BadRead.damaged}" == "that part of the archive is damaged"
}
