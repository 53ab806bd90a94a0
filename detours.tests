import codec { from_hex }
import parallel
import random
import ./plain
import ./samples { Lengths, TinyRoads, message_of, readme_network, readme_sample, readme_segments }

test "the format, worked by hand" {
  // With no sample, junctions 0 and 1 are 10 and 11, and 2 to 5 count up from 000. Segments 0 and 1
  // are 110 and 111, and 2 to 13 count up from 0000.
  var codec = Codec.train(samples.two_blocks(), [])
  expect codec.encode([]) == [0] and codec.decode([0]) == []
  expect codec.encode([8, 4, 6]) == [0b1_10_0_011_0]
  expect codec.encode([0, 10, 6]) == [0b1_10_1_1000, 0b0_011_0000]
  expect codec.decode([0b1_10_1_1000, 0b0_011_0000]) == [0, 10, 6]
}

test "an aimless trip comes back" (roads: TinyRoads, turns: List<u8>, sample: List<List<u8>>) {
  network = samples.tiny_network(roads)
  var codec = Codec.train(network, sample.map(others => samples.wander(network.graph, others)))
  trip = samples.wander(network.graph, turns)
  expect codec.decode(codec.encode(trip)) == trip
}

test "trips come back from another codec, in another order" (seed: u32, lengths: Lengths) {
  var rng = random.new(seed)
  network = samples.town(10, lengths, edit rng)
  trips = List.filled_by(6, _ => samples.errands(network.graph, edit rng))
  var encoder = Codec.train(network, trips[..3])
  var decoder = Codec.load(network, encoder.save_codebook())
  encoded = trips.map(trip => encoder.encode(trip))
  for i in reverse 0..trips.size { expect decoder.decode(encoded[i]) == trips[i] }
}

test "copies of a codec work side by side" {
  var rng = random.new(1)
  network = samples.town(10, :close, edit rng)
  trips = List.filled_by(16, _ => samples.errands(network.graph, edit rng))
  codec = Codec.train(network, trips)
  decoded = parallel.map(trips.chunks(4).list(), batch => {
    var own = copy codec
    batch.map(trip => own.decode(own.encode(trip)))
  })

  expect decoded.flatten() == trips
}

test "the shortest path is the one without waypoints" {
  var codec = Codec.train(samples.two_blocks(), [])
  expect codec.shortest_path(0, 5) == [8, 4, 6]
  expect codec.waypoints([8, 4, 6]) == [] and codec.waypoints([0, 10, 6]) == [10]
  expect codec.shortest_path(0, 6) is none and codec.shortest_path(6, 6) is none
}

test "a popular detour takes fewer bytes" {
  laps = [u32(10), 11].repeat(9)
  var trained = Codec.train(samples.two_blocks(), [laps])
  var untrained = Codec.train(samples.two_blocks(), [])
  expect trained.waypoint_bits(11) == 1 and untrained.waypoint_bits(11) == 4
  expect trained.encode(laps).size == 3 and untrained.encode(laps).size == 7
  expect trained.waypoint_bits(14) is none
}

test "a waypoint that's used more never has a longer code" (roads: TinyRoads, all: List<List<u8>>) {
  network = samples.tiny_network(roads)
  sample = all.map(turns => samples.wander(network.graph, turns))
  codec = Codec.train(network, sample)
  used = sample.flat_map(trip => plain.waypoints(network.segments, trip))
  codes = List.filled_by(roads.size, n => {
    (used.count(waypoint => waypoint == n), codec.waypoint_bits(u32(n)) else panic("no code"))
  })

  for (uses, size) in codes {
    expect codes.all(((other_uses, other_size)) => uses <= other_uses or size <= other_size)
  }
}

test "a trip that can't be driven is refused" {
  var codec = Codec.train(samples.two_blocks(), [])
  expect codec.encode([0, 4]) fails :gap(1)
  expect codec.waypoints([14]) fails :unknown_segment(0)
  expect Codec.train(samples.two_blocks(), [[0], [], [0, 4]]) fails BadSample {
    trip: 2,
    problem: :gap(1),
  }
}

test "bytes that are cut short, or go on too long, are refused" {
  var codec = Codec.train(samples.two_blocks(), [])
  encoded = codec.encode([8, 4, 11, 1, 8, 4, 11, 1])
  for size in 0..encoded.size { expect codec.decode(encoded[..size]) fails :truncated }
  expect codec.decode(encoded + [0]) fails :trailing_data
  expect codec.decode([1]) fails :trailing_data
}

test "a trip the wrong way down a one-way street is refused" {
  var codec = Codec.train(Network.new(2, [Segment { from: 0, to: 1, length: 1 }]), [])
  expect codec.decode([0b1_0_0_1_0000]) == [0]
  expect codec.decode([0b1_1_0_0_0000]) fails :no_path
}

test "a network without segments has only the empty trip" {
  var codec = Codec.train(Network.new(each(0, 1, 3), []), [[]])
  expect codec.decode(codec.encode([])) == []
  expect codec.decode([0xff, 0xff]) fails :no_path
}

test "damaged bytes are refused, or give a trip that can be driven" (
  roads: TinyRoads,
  turns: List<u8>,
) {
  set_time_limit(120s)
  network = samples.tiny_network(roads)
  trip = samples.wander(network.graph, turns)
  var codec = Codec.train(network, [trip])
  encoded = codec.encode(trip)
  for bit in 0..8 * encoded.size {
    var damaged = copy encoded
    damaged[bit / 8] ^= u8(1) << (bit % 8)
    other = codec.decode(damaged) catch _ { continue }
    expect network.check_trip(other) succeeds
  }

  expect codec.decode(encoded) == trip
}

test "in a winding town, any bytes are refused or give a trip that comes back" (
  seed: u32,
  lengths: Lengths,
) {
  var rng = random.new(seed)
  network = samples.winding_town(6, lengths, edit rng)
  var codec = Codec.train(network, [samples.errands(network.graph, edit rng)])
  for _ in 0..30 {
    // Few random bytes end where a route does, so this tries each length with its last bits
    // cleared.
    noise = rng.bytes(8)
    for bits in 1..=64 {
      var bytes = noise[..bits.ceil_div(8)].list()
      bytes[bytes.size - 1] &= u8(0xff) <<% (8 * bytes.size - bits)
      trip = codec.decode(bytes) catch _ { continue }
      expect network.check_trip(trip) succeeds
      expect codec.decode(codec.encode(trip)) == trip
    }
  }
}

test "a network of one segment needs no bits for its codes" {
  var codec = Codec.train(Network.new(1, [Segment { from: 0, to: 0, length: 1 }]), [])
  expect codec.encode([0, 0, 0]) == [0b1_111_0_000]
  expect codec.decode([0b1_111_0_000]) == [0, 0, 0]
}

test "the empty trip has no waypoints, and a one-way street has no way back" {
  var codec = Codec.train(Network.new(2, [Segment { from: 0, to: 1, length: 1 }]), [])
  expect codec.waypoints([]) == []
  expect codec.shortest_path(1, 0) is none
}

// If this fails, the change would garble or lock out trips that users have stored.
test "what the original codec stored can still be read" {
  saved = from_hex("44545231307728d3ffd864e60200030401030801010100024c47367f") else panic("not hex")
  var loaded = Codec.load(samples.two_blocks(), saved)
  expect loaded.decode([0xef, 0xc4, 0x00]) == [0, 10, 11, 1, 8, 9, 0, 2, 3]
}

test "a codebook is refused by a network that differs only in a number's high bits" {
  (junction_count, first) = each(
    (3, Segment { from: 0, to: 1, length: 65_576 }),
    (70_000, Segment { from: 0, to: 65_537, length: 40 }),
    (70_000, Segment { from: 65_536, to: 1, length: 40 }),
  )

  saved = Codec.train(Network.new(junction_count, readme_segments), readme_sample).save_codebook()
  var changed = copy readme_segments
  changed[0] = first
  expect Codec.load(Network.new(junction_count, changed), saved) fails :other_network
}

test "a failure's message says where the problem is" {
  expect "{BadSample { trip: 2, problem: :gap(1) }}"
    == "in trip 2 of the sample, the segment at position 1 of the trip doesn't start where the last one ended"
  expect "{BadNetwork.zero_length(4)}" == "segment 4 has length 0"
}

test "a bad network, trip or codebook fails with a message that says what's wrong" {
  expect message_of(() => { _ = Network.new(2, readme_segments) })
    == "segment 1 meets a junction that isn't in the network"
  expect message_of(() => { _ = Network.new((1 << 28) + 1, readme_segments) })
    == "a network can have at most 268435456 junctions, and as many segments"

  network = readme_network()
  var codec = Codec.train(network, [])
  expect message_of(() => { _ = codec.encode([0, 4]) })
    == "the segment at position 1 of the trip isn't in the network"
  expect message_of(() => { _ = codec.decode([200, 0]) })
    == "there's more data after the end of the trip"
  expect message_of(() => { _ = codec.decode([168]) })
    == "the network has no way between two of the trip's points"

  saved = Codec.train(network, readme_sample).save_codebook()
  var damaged = copy saved
  damaged[20] ^= 1
  expect message_of(() => { _ = Codec.load(network, [0]) })
    == "this isn't a codebook that this version can read"
  expect message_of(() => { _ = Codec.load(network, damaged) }) == "the codebook is damaged"
  expect message_of(() => { _ = Codec.load(Network.new(4, readme_segments), saved) })
    == "the codebook was made for a different network"
}

test "a waypoint that wasn't needed still decodes" {
  var codec = Codec.train(readme_network(), [])
  expect codec.encode([0, 1]) == [200]
  expect codec.decode([225]) == [0, 1] and codec.decode([233]) == [0, 1]
}

test "a closed road is only chosen where there's no other way, and a trip on it comes back" {
  var segments = copy readme_segments
  segments[0].length = 4_294_967_295
  var codec = Codec.train(Network.new(3, segments), []), archive = Archive.open([])
  expect codec.shortest_path(0, 1) == [0] and codec.shortest_path(0, 2) == [2]
  expect codec.shortest_path(2, 0) is none
  expect codec.waypoints([0, 1]) == [1] and codec.encode([0, 1]) == [233]

  bytes = archive.add(edit codec, [[0, 1]])
  archive = Archive.open(bytes)
  expect bytes.size == 151 and archive.trips(0) == [[0, 1]]
}

test "a sample of many batches is counted in full, and fails at its first bad trip" {
  var sample = List<List<u32>>.filled(300, [0, 10, 6])
  saved = Codec.train(samples.two_blocks(), sample).save_codebook()
  expect saved[12..saved.size - 4] == [2, 0, 0xac, 2, 4, 0xac, 2, 1, 10, 0xac, 2]  // 300 is ac 02.

  sample[130] = [0, 4]
  sample[290] = [14]
  expect Codec.train(samples.two_blocks(), sample) fails BadSample { trip: 130, problem: :gap(1) }
}

test "each trip's ends and waypoints are counted once, wherever the batches meet" {
  var rng = random.new(1)
  network = samples.two_blocks()
  sample = List.filled_by(each(63, 64, 65, 1024, 1025), _ => {
    samples.wander(network.graph, rng.bytes(rng.below(5)))
  })

  expect_plain_counts(network, sample)
}

test "trips on a closed road are counted once, wherever they are in a sample" {
  var rng = random.new(1), segments = samples.grid(6, junction => u32(10 + junction % 7))
  segments[0].length = 1 << 30
  network = Network.new(36, segments)

  // A codec only starts with the slower search if long paths are likely.
  expect network.hierarchy?.long_paths == :unlikely

  spacing = each(1, 2, 100)
  var sample = List.filled_by(300, at => {
    first: u8 = if at % spacing == 0 { 0 } else { 100 }
    samples.wander(network.graph, concat([[first], rng.bytes(rng.below(5))]))
  })

  sample[7] = []
  expect sample.any(trip => trip.has(0))
  expect_plain_counts(network, sample)

  sample[130] = [0, 0]
  sample[290] = [999]
  expect Codec.train(network, sample) fails BadSample { trip: 130, problem: :gap(1) }
}

fn expect_plain_counts(network: Network, sample: [List<u32>]) {
  routes: List<Route?> = sample.map(trip => {
    (first, last) = (network.segments[try trip.first()], network.segments[try trip.last()])
    Route { start: first.from, waypoints: plain.waypoints(network.segments, trip), end: last.to }
  })

  expect Codec.train(network, sample).save_codebook()
    == Codebook.train(network.graph, routes).save(network.graph)
}
