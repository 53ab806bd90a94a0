import random
import ./graph { Segment }
import ./plain
import ./samples { Lengths, TinyRoads, straight_road, two_way }

fn expect_sound_from(graph: Graph, bounds: Bounds, from: u32) {
  for to, distance in plain.distances_from(graph.segments, from) {
    expect 0 <= bounds.at_least(from, bounds.row(to)) <= distance
  }
}

test "no bound in a tiny network is more than the distance" (roads: TinyRoads) {
  graph = samples.tiny_network(roads).graph
  bounds = Bounds.new(graph)
  for from in 0..graph.junction_count { expect_sound_from(graph, bounds, u32(from)) }
}

test "no bound in a town is more than the distance" (seed: u32, lengths: Lengths) {
  var rng = random.new(seed)
  graph = samples.town(9, lengths, edit rng).graph
  bounds = Bounds.new(graph)
  for _ in 0..4 {
    expect_sound_from(graph, bounds, u32(rng.below(graph.junction_count)))
  }
}

test "bounds along a road are exact, despite an island and a closed road" {
  // Junction 0 is the island, 1 to 300 are the road, and 301 is behind the closed road.
  var segments = List<Segment>()
  for from in u32(1)..301 {
    length = if from == 300 { u32.max_value() } else { 10 }
    segments.push(Segment { from, to: from + 1, length })
    segments.push(Segment { from: from + 1, to: from, length })
  }

  graph = Graph.new(302, segments)
  bounds = Bounds.new(graph)
  expect bounds.at_least(20, bounds.row(270)) == 2500
  expect bounds.at_least(270, bounds.row(20)) == 2500
  expect_sound_from(graph, bounds, each(0, 1, 300, 301))
}

test "bounds along a road are exact, though it has several closed side roads" {
  // Junctions 0 to 299 are the road, and 300 to 305 are each behind a closed road.
  var segments = List<Segment>()
  for to in u32(1)..306 {
    (from, length) = if to < 300 { (to - 1, u32(10)) } else { (to - 150, u32.max_value()) }
    segments.extend([Segment { from, to, length }, Segment { from: to, to: from, length }])
  }

  bounds = Bounds.new(Graph.new(306, segments))
  expect bounds.at_least(20, bounds.row(270)) == 2500
}

// `near` is where it leaves the road. It has to be dearer than any drive to count as closed.
data ClosedRoad { near: OnRoad, length: Prohibitive }
type OnRoad = Int where 0 <= it < 300
type Prohibitive = u32 where it >= 1 << 20
type ClosedRoads = List<ClosedRoad> where it.size <= 200

test "closed roads don't weaken the bounds on the open ones, however they're numbered" (
  closed: ClosedRoads,
  rotation: u8,
) {
  // The road's 300 junctions come first, but with a rotation, 0 may be behind a closed road.
  count = 300 + closed.size
  numbers = List.filled_by(count, at => u32((at + rotation) % count))
  streets = List.filled_by(299, at => (at, at + 1, u32(10)))
    + List.filled_by(closed.size, k => (closed[k].near, 300 + k, u32(closed[k].length)))
  segments = streets.flat_map(((a, b, length)) => [
    Segment { from: numbers[a], to: numbers[b], length },
    Segment { from: numbers[b], to: numbers[a], length },
  ])

  bounds = Bounds.new(Graph.new(count, segments))
  expect bounds.at_least(numbers[20], bounds.row(numbers[270])) == 2500
  expect bounds.at_least(numbers[270], bounds.row(numbers[20])) == 2500
}

// Another road of two-way streets. A small one may be a yard that can only be entered or left.
type Neighbor = apart(RoadSize) | past_closed_road(RoadSize) | yard(YardSize, Bool)
type RoadSize = Int where 2 <= it <= 900
type YardSize = Int where 1 <= it <= 20
type Neighbors = List<Neighbor> where it.size <= 4
type Unused = Int where 0 <= it <= 3000

test "bounds along a road are exact, however it's numbered and whatever else the map has" (
  neighbors: Neighbors,
  unused: Unused,
  seed: u32,
) {
  set_time_limit(120s)
  var streets = straight_road(0, 300, _ => 10), count = 300, rng = random.new(seed)
  for neighbor in neighbors {
    near = rng.below(300)
    (size, links) = match neighbor {
      :apart(size) => (size, List<Segment>())
      :past_closed_road(size) => (size, two_way(near, count, u32.max_value()))
      :yard(size, is_entered) => (size, [two_way(near, count, 10)[Int(is_entered)]].list())
    }

    streets += straight_road(count, size, _ => 10) + links
    count += size
  }

  var numbers = List.filled_by(count + unused, at => u32(at))
  rng.shuffle(edit numbers)
  segments = streets.map(each => Segment { ..each, from: numbers[each.from], to: numbers[each.to] })
  bounds = Bounds.new(Graph.new(numbers.size, segments))
  expect bounds.at_least(numbers[20], bounds.row(numbers[270])) == 2500
  expect bounds.at_least(numbers[270], bounds.row(numbers[20])) == 2500
}
