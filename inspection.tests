import random
import ./samples { Lengths, TinyRoads }

test "a tiny network's roads pass" (roads: TinyRoads) {
  graph = samples.tiny_network(roads).graph
  expect passes(graph, Roads.new(graph))
}

test "a winding town's roads pass" (seed: u32, lengths: Lengths) {
  var rng = random.new(seed)
  graph = samples.winding_town(5, lengths, edit rng).graph
  expect passes(graph, Roads.new(graph))
}

test "roads with a mistake don't pass" {
  graph = samples.two_blocks().graph
  var roads = Roads.new(graph)
  match each(0..5) {
    0 => roads.links.truncate(roads.links.size - 1)
    1 => roads.links[0].length += 1
    2 => roads.bends[0].arms[1].inward += 1
    3 => roads.places.swap(0, 1)
    else => roads.segments.swap(0, 1)
  }

  expect not passes(graph, roads)
}
