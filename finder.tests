import random
import ./graph { Graph }
import ./plain
import ./samples { Lengths, TinyRoads, tiny_size }

fn Finder.path_to(edit self, hierarchy: Hierarchy, to: u32) -> List<u32>? {
  if not @search(hierarchy, hierarchy.places[to]) { return none }
  var plan = Plan.new(), path = List<u32>()
  @add_path(hierarchy, edit plan, proof_only(0))
  plan.spell(hierarchy, edit path)
  path
}

fn unless_far(graph: Graph, path: List<u32>?) -> List<u32>? {
  if (try path).sum(number => Int(graph.segments[number].length)) < far { path } else { none }
}

test "a tiny network's path is the best of all, whatever the size of the core" (roads: TinyRoads) {
  graph = samples.tiny_network(roads).graph
  hierarchy = Hierarchy.new(graph, each(0, 2, 3, 5)) else panic("it gave up")
  var finder = Finder.new(hierarchy)
  for from in u32(0)..tiny_size {
    finder.start_at(hierarchy, hierarchy.places[from])
    for to in u32(0)..tiny_size {
      expect finder.path_to(hierarchy, to)
        == unless_far(graph, plain.best_of_all_paths(graph.segments, from, to))
    }
  }
}

test "a town's paths agree with the plain search" (seed: u32, lengths: Lengths) {
  var rng = random.new(seed)
  graph = samples.winding_town(6, lengths, edit rng).graph
  hierarchy = Hierarchy.new(graph, rng.below(12)) else panic("it gave up")
  from = u32(rng.below(graph.junction_count))
  distances = plain.distances_from(graph.segments, from)
  var finder = Finder.new(hierarchy)
  finder.start_at(hierarchy, hierarchy.places[from])
  for to in u32(0)..u32(graph.junction_count) {
    expect finder.path_to(hierarchy, to)
      == unless_far(graph, plain.chosen_path(graph.segments, distances, to))
  }
}
