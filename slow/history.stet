// Keeps a large town's history in archives, and checks their size, time and memory.

import detours { Archive, Codec, Counts, Network, Segment }
import random
import ../bench/grid
import ../bench/timing { peak_memory, time_of }

const side = 300

fn main() {
  bytes = month()
  check_month(bytes)
  check_damaged_month(bytes)
  check_busy_day()
  check_many_codebooks()
  check_most_edits()
}

fn town() -> List<Segment> { grid.segments(side) }

fn codec_for(segments: [Segment]) -> Codec {
  Codec.train(Network.new(side * side, copy segments), [])
}

fn change_map(edit segments: List<Segment>, day: Int) {
  _ = segments.remove(1000 * day)
  segments.insert(0, Segment { from: u32(day), to: u32(day + 301), length: 150 })
  segments[2000 * day].length = u32.max_value()
}

// `room` is what the addition may take beyond its trips' checked forms.
fn add(edit archive: Archive, edit codec: Codec, trips: [List<u32>], room: Size) -> List<u8> {
  bytes = archive.add(edit codec, trips)
  extra = bytes.size - trips.sum(trip => codec.encode_checked(trip).size)
  check(extra <= room, "batch {archive.batch_count() - 1} took {extra} bytes, and not {room}")
  bytes
}

fn month() -> List<u8> {
  var archive = Archive.open([]), segments = town(), bytes = List<u8>()
  for day in 0..=30 {
    if day > 0 { change_map(edit segments, day) }
    var codec = codec_for(segments)
    bytes.append(add(edit archive, edit codec, [[0]], if day == 0 { 4_305_718 } else { 214 }))
  }

  var codec = codec_for(town())
  bytes + add(edit archive, edit codec, [], 100)
}

fn check_month(bytes: [u8]) {
  building = time_of(() => { _ = Network.new(side * side, town()) })
  opening = time_of(() => {
    archive = Archive.open(bytes)
    for batch in 0..archive.batch_count() {
      counts = Counts { trips: Int(batch < 31), junctions: side * side, segments: 358_800 }
      check(archive.counts(batch) == counts, "batch {batch} has the wrong counts")
    }
  })

  check(opening * 5 < building, "opening took {opening}, and building the town {building}")

  var archive = Archive.open(bytes), segments = town(), early_peak = 0
  for day in 0..=30 {
    if day > 0 { change_map(edit segments, day) }
    check(archive.network(day).segments == segments, "day {day} has the wrong network")
    check(archive.trips(day) == [[0]], "day {day} has the wrong trips")
    if day == 2 { early_peak = peak_memory() }
  }

  last = archive.network(30).segments
  check(last[0] == Segment { from: 30, to: 331, length: 150 }, "the wrong segment 0")
  check(last[29] == Segment { from: 1, to: 302, length: 150 }, "the wrong segment 29")
  check(archive.network(31).segments == town(), "the last batch has the wrong network")

  peaks = "a peak of {early_peak >> 20} MB after 3 batches, and {peak_memory() >> 20} MB after 32"
  check(peak_memory() < early_peak * 3 / 2, peaks)
  Console.print("a month: {bytes.size} bytes, opened in {opening}, {peaks}")
}

// The month's first batch has the town, and then a codebook of 18 bytes and a trip.
fn check_damaged_month(bytes: [u8]) {
  var segments = town()
  change_map(edit segments, 77)
  var codec = codec_for(segments), whole = Archive.open(bytes), usual = List<u8>()
  adding = time_of(() => { usual = whole.add(edit codec, [[0]]) })

  var damaged = copy bytes
  damaged[84 + 12 * segments.size + 18] ^= 1
  var archive = Archive.open(damaged), piece = List<u8>()
  spent = time_of(() => { piece = archive.add(edit codec, [[0]]) })
  check(piece == usual, "damaged trips changed the new batch's bytes")

  times = "added to in {spent}, and in {adding} when whole"
  building = time_of(() => { _ = Network.new(side * side, town()) })
  check(spent * 5 < building, "{times}, and building the town took {building}")

  archive = Archive.open(damaged + piece)
  check(archive.condition == :damaged(0), "the addition hid the damage")
  check(archive.trips(32) == [[0]] and archive.network(32).segments == segments, "a day was lost")

  damaged[1_000_000] ^= 1
  archive = Archive.open(damaged)
  check(
    (archive.add(edit codec, []) catch :not_whole { [] }).is_empty(),
    "a lost town was built on",
  )
  Console.print("a damaged month: {times}")
}

fn check_busy_day() {
  var codec = codec_for(town()), rng = random.new(5), archive = Archive.open([])
  trips = List.filled_by(40_000, _ => {
    (from, to) = (u32(rng.below(side * side)), u32(rng.below(side * side)))
    codec.shortest_path(from, to) else panic("a grid is connected")
  })

  first = archive.add(edit codec, trips[..1])
  busy = add(edit archive, edit codec, trips, 100)
  var bytes = first + busy + archive.add(edit codec, trips[1..2])

  archive = Archive.open(bytes)
  check(archive.trips(1) == trips, "the busy day's trips were changed")
  picks = List.filled_by(1000, _ => rng.below(trips.size))
  encoded = picks.map(pick => codec.encode_checked(trips[pick]))

  // The best of a few tries leaves out a busy machine's noise.
  var decoding = 1h, fetching = 1h
  for _ in 0..5 {
    decoding = min(decoding, time_of(() => {
      for each in encoded { _ = codec.decode_checked(each) }
    }))

    fetching = min(fetching, time_of(() => {
      for pick in picks { _ = archive.trip(1, pick) }
    }))
  }

  times = "1,000 trips fetched in {fetching}, and decoded in {decoding}"
  check(fetching <= decoding * 2, times)
  Console.print("a busy day: {busy.size} bytes, {times}")

  bytes[first.size + busy.size / 2] ^= 1
  archive = Archive.open(bytes)
  check(archive.condition == :damaged(1), "the damage wasn't noticed")
  check((archive.trips(1) catch :damaged { [] }).is_empty(), "damaged trips were read")
  check(archive.trips(0) == trips[..1] and archive.trips(2) == trips[1..2], "good days were lost")
}

// Each batch has its own codebook, and a trip on a closed road, which needs the slower search.
// Neither that nor anything else may be set up again, even going back and forth between batches.
fn check_many_codebooks() {
  var segments = town(), archive = Archive.open([])
  segments[0].length = u32.max_value()
  network = Network.new(side * side, segments)
  for batch in u32(0)..8 {
    var codec = Codec.train(network, [[batch + 1]])
    _ = archive.add(edit codec, [[0]])
  }

  first = time_of(() => { _ = archive.trip(0, 0) })
  rest = time_of(() => {
    for batch in 1..8 {
      check(archive.trip(batch, 0) == [0], "batch {batch} was changed")
    }
  })

  times = "the first batch read in {first}, and 7 more in {rest}"
  check(rest * 4 < first, times)
  Console.print("one network: {times}")
}

fn check_most_edits() {
  var segments = town(), rng = random.new(6), archive = Archive.open([]), codec = codec_for(town())
  _ = archive.add(edit codec, [])
  for _ in 0..1000 {
    at = rng.below(segments.size)
    match rng.below(3) {
      0 => segments[at].length += 1
      1 => segments.insert(at, segments[rng.below(segments.size)])
      else => _ = segments.remove(at)
    }
  }

  codec = codec_for(segments)
  spent = time_of(() => { _ = add(edit archive, edit codec, [], 100 + 18 + 32 * 1000) })
  check(archive.network(1).segments == segments, "1,000 edits gave the wrong network")
  Console.print("1,000 edits: added in {spent}")
}

fn check(is_right: Bool, problem: Str) {
  if not is_right { panic("{problem}") }
}
