import random
import ./plain
import ./samples { Lengths, TinyRoads, tiny_size }

fn Search.path(edit self, graph: Graph, from: u32, to: u32) -> List<u32>? {
  var path = List<u32>()
  if @append_path(graph, from, to, edit path) { path } else { none }
}

test "of equally short paths, the one whose last segment has the lowest number is chosen" {
  graph = samples.two_blocks().graph
  var search = Search.new(graph)
  expect search.path(graph, 0, 5) == [8, 4, 6]
  expect search.path(graph, 5, 0) == [13, 3, 1]
  expect search.path(graph, 4, 4) == []
}

test "a search finds the best of all paths, whatever came before it" (roads: TinyRoads) {
  graph = samples.tiny_network(roads).graph
  var search = Search.new(graph)
  for from in 0..tiny_size {
    for to in 0..tiny_size {
      expected = plain.best_of_all_paths(graph.segments, u32(from), u32(to))
      expect search.path(graph, u32(from), u32(to)) == expected
    }
  }
}

test "a search across a town agrees with the plain one" (seed: u32, lengths: Lengths) {
  var rng = random.new(seed)
  graph = samples.town(9, lengths, edit rng).graph
  var search = Search.new(graph)
  from = u32(rng.below(graph.junction_count))
  distances = plain.distances_from(graph.segments, from)
  for _ in 0..20 {
    to = u32(rng.below(graph.junction_count))
    expect search.path(graph, from, to) == plain.chosen_path(graph.segments, distances, to)
  }
}

test "a search for the next junction stays nearby, though most of the map is closed" {
  // The fleet may only drive in the first 24 rows of 60.
  graph = Graph.new(3600, samples.grid(60, here => if here < 1440 { 100 } else { u32.max_value() }))
  var search = Search.new(graph)
  expect search.path(graph, 630, 631)?.size == 1
  expect search.touched.size < 20
}
