// Runs the package on networks that are too large for its other tests, most of them of shapes that
// could make a search slow or a sum overflow.

import detours { Codec, Network, Segment }
import random
import ../bench/region { Region }
import ../demo/city

const side = 300

fn main() {
  var rng = random.new(7)
  town = city.network(500, edit rng)
  check("a city", town, city.trips(town, 500, edit rng))

  check_grid("equal lengths", edit rng, (edit _) => 1)
  check_grid("the greatest lengths", edit rng, (edit _) => u32.max_value())
  check_grid("lengths of every size", edit rng, (edit r) => u32(1 + r.below(1 << r.below(32))))
  check_grid("some closed roads", edit rng, (edit r) => {
    if r.chance(0.1) { u32.max_value() } else { u32(r.between(50, 150)) }
  })

  // Three laps of a one-way ring.
  size = 200_000
  ring = List.filled_by(size, i => Segment { from: u32(i), to: u32((i + 1) % size), length: 9 })
  check("a ring", Network.new(size, ring), [List.filled_by(3 * size, i => u32(i % size))])

  // Two equal roads join each junction to the next, and the car always takes the one not chosen.
  twins = List.filled_by(100_000, n => Segment { from: u32(n / 2), to: u32(n / 2 + 1), length: 9 })
  check("twin roads", Network.new(50_001, twins), [List.filled_by(50_000, k => u32(2 * k + 1))])

  star = List.filled_by(40_000, n => Segment {
    from: u32(n % 2 * (n / 2 + 1)),
    to: u32((1 - n % 2) * (n / 2 + 1)),
    length: 9,
  })

  check_errands("a star", Network.new(20_001, star), edit rng)

  tangle = List.filled_by(200_000, n => Segment {
    from: u32(n / 4),
    to: u32(rng.below(50_000)),
    length: u32(rng.between(50, 150)),
  })

  check_errands("roads at random", Network.new(50_000, tangle), edit rng)

  check_against_slower_search(edit rng)
}

fn check_errands(name: Str, network: Network, edit rng: random.Rng) {
  check(name, network, city.trips(network, 40, edit rng))
}

// Multiplying every length changes no chosen path. The first factor needs the core's wider table,
// and the second makes some legs too long for the hierarchy. The third leaves nearly all to the
// slower search.
fn check_against_slower_search(edit rng: random.Rng) {
  region = Region.new(150, edit rng)
  trips = region.trips(2000, edit rng)
  var codec = Codec.train(Network.new(region.junction_count, region.segments), trips[..200])
  for factor in [u32(1000), 1 << 19, 1 << 24] {
    longer = region.segments.map(segment => Segment { ..segment, length: segment.length * factor })
    var other = Codec.train(Network.new(region.junction_count, longer), trips[..200])
    for i, trip in trips {
      bytes = codec.encode(trip)
      if other.encode(trip) != bytes or other.decode(bytes) != trip or codec.decode(bytes) != trip {
        panic("trip {i} differs with lengths {factor} times as long")
      }
    }
  }
}

// The trips are errands, and one aimless drive with a waypoint every few segments.
fn check_grid(name: Str, edit rng: random.Rng, length: fn(edit random.Rng) -> u32) {
  var segments = List<Segment>()
  for here in u32(0)..side * side {
    for (has_neighbor, step) in [(here % side > 0, u32(1)), (here >= side, u32(side))] {
      if not has_neighbor { continue }
      segments.push(Segment { from: here, to: here - step, length: length(edit rng) })
      segments.push(Segment { from: here - step, to: here, length: length(edit rng) })
    }
  }

  rng.shuffle(edit segments)
  network = Network.new(side * side, segments)
  var aimless = List<u32>(), here = u32(0)
  for _ in 0..2000 {
    exit = rng.choice(network.exits_of(here)) else panic("a grid has no dead ends")
    aimless.push(exit.segment)
    here = exit.to
  }

  check(name, network, city.trips(network, 40, edit rng) + [aimless])
}

fn check(name: Str, network: Network, trips: [List<u32>]) {
  start = Clock.monotonic()
  var encoder = Codec.train(network, trips[..trips.size / 2])
  var decoder = Codec.load(network, encoder.save_codebook())
  for i, trip in trips {
    if decoder.decode(encoder.encode(trip)) != trip { panic("{name}: trip {i} was changed") }

    first = trip.first() else continue
    (from, to) = (network.segments[first].from, network.segments[trip[trip.size - 1]].to)
    direct = decoder.shortest_path(from, to) else panic("{name}: trip {i} has no shortest path")
    if not encoder.waypoints(direct).is_empty() { panic("{name}: path {i} has waypoints") }
  }

  for trip in trips.first_items(10) {
    check_damage(name, network, edit decoder, encoder.encode(trip))
    checked = encoder.encode_checked(trip)
    if decoder.decode_checked(checked) != trip { panic("{name}: a checked trip was changed") }
  }

  Console.print("{name}: {trips.size} trips in {Clock.monotonic() - start}")
}

// Flips each of a trip's last bits, which sends the searches to junctions that no trip chose.
fn check_damage(name: Str, network: Network, edit decoder: Codec, bytes: [u8]) {
  for bit in 0..8 * min(bytes.size, 3) {
    var damaged = bytes.list()
    damaged[bytes.size - 1 - bit / 8] ^= u8(1) << (bit % 8)
    trip = decoder.decode(damaged) catch _ { continue }
    network.check_trip(trip) catch problem { panic("{name}: in damaged bytes, {problem}") }
  }
}
