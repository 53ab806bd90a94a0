// Runs the package on networks that are too large for its other tests, most of them of shapes that
// could make a search slow or a sum overflow.

import detours { Codec, Network, Segment }
import random
import ../demo/city

const side = 300

fn main() {
  var rng = random.new(7)
  town = city.network(500, edit rng)
  check("a city", town, city.trips(town, 500, edit rng))

  check_grid("equal lengths", edit rng, (edit _) => 1)
  check_grid("the greatest lengths", edit rng, (edit _) => u32.max_value())
  check_grid("lengths of every size", edit rng, (edit r) => u32(1 + r.below(1 << r.below(32))))
  check_grid("some closed roads", edit rng, (edit r) => {
    if r.chance(0.1) { u32.max_value() } else { u32(r.between(50, 150)) }
  })

  // Three laps of a one-way ring.
  size = 200_000
  ring = List.filled_by(size, i => Segment { from: u32(i), to: u32((i + 1) % size), length: 9 })
  check("a ring", Network.new(size, ring), [List.filled_by(3 * size, i => u32(i % size))])
}

// The trips are errands, and one aimless drive with a waypoint every few segments.
fn check_grid(name: Str, edit rng: random.Rng, length: fn(edit random.Rng) -> u32) {
  var segments = List<Segment>()
  for here in u32(0)..side * side {
    for (has_neighbor, step) in [(here % side > 0, u32(1)), (here >= side, u32(side))] {
      if not has_neighbor { continue }
      segments.push(Segment { from: here, to: here - step, length: length(edit rng) })
      segments.push(Segment { from: here - step, to: here, length: length(edit rng) })
    }
  }

  rng.shuffle(edit segments)
  network = Network.new(side * side, segments)
  var aimless = List<u32>(), here = u32(0)
  for _ in 0..2000 {
    exit = rng.choice(network.exits_of(here)) else panic("a grid has no dead ends")
    aimless.push(exit.segment)
    here = exit.to
  }

  check(name, network, city.trips(network, 40, edit rng) + [aimless])
}

fn check(name: Str, network: Network, trips: [List<u32>]) {
  start = Clock.monotonic()
  var encoder = Codec.train(network, trips[..trips.size / 2])
  var decoder = Codec.load(network, encoder.save_codebook())
  for i, trip in trips {
    if decoder.decode(encoder.encode(trip)) != trip { panic("{name}: trip {i} was changed") }

    first = trip.first() else continue
    (from, to) = (network.segments[first].from, network.segments[trip[trip.size - 1]].to)
    direct = decoder.shortest_path(from, to) else panic("{name}: trip {i} has no shortest path")
    if not encoder.waypoints(direct).is_empty() { panic("{name}: path {i} has waypoints") }
  }

  Console.print("{name}: {trips.size} trips in {Clock.monotonic() - start}")
}
