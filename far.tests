// The hierarchy finds paths that are shorter than 2^30, and the slower search finds the rest. These
// try lengths on that edge and on either side of it.

import random
import ./detours { Codec, Network, Segment }
import ./plain
import ./samples { one_way }

const edge = 1 << 30

fn expect_plain_answers(edit codec: Codec, network: Network, trip: [u32]) {
  expect codec.decode(codec.encode(trip)) == trip
  expect codec.waypoints(trip) == plain.waypoints(network.segments, trip)
}

// Tries the chosen path to every junction, and that path with any one segment after it.
fn expect_plain_paths_from(edit codec: Codec, network: Network, from: u32) {
  distances = plain.distances_from(network.segments, from)
  for to in u32(0)..u32(network.junction_count) {
    chosen = plain.chosen_path(network.segments, distances, to)
    expect codec.shortest_path(from, to) == chosen
    path = chosen else continue
    expect codec.waypoints(path) == [] and codec.decode(codec.encode(path)) == path
    for exit in network.exits_of(to) {
      trip = path + [exit.segment]
      is_chosen = plain.chosen_path(network.segments, distances, exit.to) == trip
      expect codec.waypoints(trip) == if is_chosen { [] } else { [exit.segment] }
      expect codec.decode(codec.encode(trip)) == trip
    }
  }
}

test "a network of one segment that's about 2^30 long" {
  var codec = Codec.train(Network.new(2, [one_way(0, 1, each(edge - 1, edge, edge + 1))]), [])
  expect codec.encode([0]) == [0b1_0_0_1_0000]
  expect codec.decode([0b1_0_0_1_0000]) == [0]
  expect codec.shortest_path(0, 1) == [0] and codec.shortest_path(1, 0) is none
}

type Street = one_way | two_way | twin | ring

test "a street that's about 2^30 long from end to end" {
  (total, pieces, street) = (each(edge - 1, edge, edge + 1), each(1, 2, 3, 9), each(Street.all))
  var segments = List<Segment>()
  for k in 0..pieces {
    length = total * (k + 1) / pieces - total * k / pieces
    segments.push(one_way(k, k + 1, length))
    if street == :two_way { segments.push(one_way(k + 1, k, length)) }
    if street == :twin { segments.push(one_way(k, k + 1, length)) }
  }

  if street == :ring { segments.push(one_way(pieces, 0, 1)) }
  network = Network.new(pieces + 1, segments)
  var codec = Codec.train(network, [])
  for from in 0..=pieces { expect_plain_paths_from(edit codec, network, u32(from)) }
}

test "a town where many paths are about 2^30 long" (seed: u32, is_winding: Bool) {
  var rng = random.new(seed)
  town = if is_winding {
    samples.winding_town(4, :close, edit rng)
  } else {
    samples.town(6, :close, edit rng)
  }

  // One to three units make a segment, and a tenth of those are off by one.
  unit = edge >> rng.between(1, 4)
  network = Network.new(town.junction_count, town.segments.map(segment => {
    error = if rng.chance(0.1) { 2 * rng.below(2) - 1 } else { 0 }
    Segment { ..segment, length: u32(segment.length * unit + error) }
  }))

  var codec = Codec.train(network, [])
  expect_plain_paths_from(edit codec, network, u32(rng.below(network.junction_count)))
  expect_plain_answers(edit codec, network, samples.errands(network.graph, edit rng))
}
