import random
import ./plain
import ./samples { Lengths, TinyRoads, tiny_size }

fn Search.path(edit self, network: Network, from: u32, to: u32) -> List<u32>? {
  var path = List<u32>()
  if @append_path(network, from, to, edit path) { path } else { none }
}

test "of equally short paths, the one whose last segment has the lowest number is chosen" {
  network = samples.two_blocks()
  var search = Search.new(network)
  expect search.path(network, 0, 5) == [8, 4, 6]
  expect search.path(network, 5, 0) == [13, 3, 1]
  expect search.path(network, 4, 4) == []
}

test "a search finds the best of all paths, whatever came before it" (roads: TinyRoads) {
  network = samples.tiny_network(roads)
  var search = Search.new(network)
  for from in 0..tiny_size {
    for to in 0..tiny_size {
      expected = plain.best_of_all_paths(network.segments, u32(from), u32(to))
      expect search.path(network, u32(from), u32(to)) == expected
    }
  }
}

test "a search across a town agrees with the plain one" (seed: u32, lengths: Lengths) {
  var rng = random.new(seed)
  network = samples.town(9, lengths, edit rng)
  var search = Search.new(network)
  from = u32(rng.below(network.junction_count))
  distances = plain.distances_from(network.segments, from)
  for _ in 0..20 {
    to = u32(rng.below(network.junction_count))
    expect search.path(network, from, to) == plain.chosen_path(network.segments, distances, to)
  }
}
