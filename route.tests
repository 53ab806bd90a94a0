import random
import ./graph { Segment }
import ./network { Network }
import ./plain
import ./samples { Lengths, TinyRoads }

// Returns a trip's waypoints, having checked that they lead back to the trip.
fn round_trip(graph: Graph, trip: [u32], edit navigator: Navigator) -> List<u32> {
  route = of_trip(graph, trip, edit navigator) else {
    expect trip.is_empty()
    return []
  }

  expect route.trip(graph, edit navigator) == trip.list()
  route.waypoints
}

test "a waypoint is the segment by which the car left the chosen path" {
  network = samples.two_blocks()
  graph = network.graph
  var navigator = Navigator.new(network)
  expect of_trip(graph, [8, 4, 6], edit navigator) == Route { start: 0, waypoints: [], end: 5 }
  expect round_trip(graph, [0, 10, 6], edit navigator) == [10]  // As short, but not chosen.
  expect round_trip(graph, [0, 1], edit navigator) == [1]       // A U-turn.
  expect round_trip(graph, [0, 1, 0, 1, 0], edit navigator) == [1, 1]
  expect round_trip(graph, [8, 4, 11, 1, 8, 4, 11, 1], edit navigator) == [11, 8, 11]  // Two laps.
}

test "parallel segments, and ones that end where they start, come back" {
  network = Network.new(2, [
    Segment { from: 0, to: 1, length: 9 },
    Segment { from: 0, to: 1, length: 5 },
    Segment { from: 0, to: 1, length: 5 },
    Segment { from: 1, to: 1, length: 1 },
  ])

  graph = network.graph
  var navigator = Navigator.new(network)
  expect round_trip(graph, [0], edit navigator) == [0]
  expect round_trip(graph, [1], edit navigator) == []
  expect round_trip(graph, [2], edit navigator) == [2]
  expect round_trip(graph, [1, 3, 3], edit navigator) == [3, 3]
  expect Route { start: 1, waypoints: [], end: 0 }.trip(graph, edit navigator) is none
  expect Route { start: 1, waypoints: [0], end: 1 }.trip(graph, edit navigator) is none
}

test "an aimless trip has the plain version's waypoints" (roads: TinyRoads, turns: List<u8>) {
  network = samples.tiny_network(roads)
  graph = network.graph
  trip = samples.wander(graph, turns)
  var navigator = Navigator.new(network)
  expect round_trip(graph, trip, edit navigator) == plain.waypoints(graph.segments, trip)
}

test "a trip across a town has the plain version's waypoints" (seed: u32, lengths: Lengths) {
  var rng = random.new(seed)
  network = samples.town(12, lengths, edit rng)
  graph = network.graph
  var navigator = Navigator.new(network)
  trip = samples.errands(graph, edit rng)
  expect round_trip(graph, trip, edit navigator) == plain.waypoints(graph.segments, trip)
}

test "a shortest path has no waypoints" (seed: u32, lengths: Lengths) {
  var rng = random.new(seed)
  network = samples.town(12, lengths, edit rng)
  graph = network.graph
  var navigator = Navigator.new(network)
  distances = plain.distances_from(graph.segments, u32(rng.below(graph.junction_count)))
  for _ in 0..10 {
    to = u32(rng.below(graph.junction_count))
    trip = plain.chosen_path(graph.segments, distances, to) else continue
    expect round_trip(graph, trip, edit navigator) == []
  }
}

test "a U-turn is found wherever it is on a long road" {
  // Segment 2k leads from junction k to the next, and segment 2k + 1 leads back.
  network = Network.new(101, List.filled_by(200, n => {
    Segment { from: u32((n + 1) / 2), to: u32(n / 2 + 1 - n % 2), length: 10 }
  }))

  graph = network.graph
  var navigator = Navigator.new(network)
  for size in 1..=100 {
    out = List.filled_by(size, k => u32(2 * k))
    back = out.reversed().map(number => number + 1)
    expect round_trip(graph, out + back, edit navigator) == [back[0]]
  }
}

test "a trip along winding roads has the plain version's waypoints" (seed: u32, lengths: Lengths) {
  var rng = random.new(seed)
  network = samples.winding_town(7, lengths, edit rng)
  var navigator = Navigator.new(network)
  aimless = samples.wander(network.graph, List.filled_by(12, _ => u8(rng.below(256))))
  for trip in [samples.errands(network.graph, edit rng), aimless] {
    expect round_trip(network.graph, trip, edit navigator)
      == plain.waypoints(network.segments, trip)
  }
}

test "a network that has no hierarchy has the plain version's waypoints" {
  network = Network.new(66, List.filled_by(66 * 66, n => {
    Segment { from: u32(n / 66), to: u32(n % 66), length: u32(1 + n % 7) }
  }))

  expect network.hierarchy is none
  var navigator = Navigator.new(network)
  trip = samples.wander(network.graph, [7, 14, 3, 3, 60, 21, 9])
  expect round_trip(network.graph, trip, edit navigator) == plain.waypoints(network.segments, trip)
}

test "a lost tie is found on either side of a leg's first horizon" {
  // Segments 2k and 2k + 1 both lead from junction k to the next.
  network = Network.new(1101, List.filled_by(2200, n => {
    Segment { from: u32(n / 2), to: u32(n / 2 + 1), length: 10 }
  }))

  var navigator = Navigator.new(network)
  for at in 1022..=1026 {
    trip = List.filled_by(1100, k => u32(2 * k + Int(k == at)))
    expect round_trip(network.graph, trip, edit navigator) == [trip[at]]
  }
}
