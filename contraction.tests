import random
import ./graph { Graph, Segment }
import ./plain
import ./samples { Lengths, TinyRoads }

fn contract_in_order(roads: Roads, core_size: Size) -> Contraction? {
  contract(roads, List.filled_by(roads.node_count, node => u32(node)), core_size, proof_only([]))
}

// Checks that each chosen path from a core node to the next one along is an arc.
fn expect_core_arcs(graph: Graph, core_size: Size) {
  roads = Roads.new(graph)
  done = contract_in_order(roads, core_size) else panic("it gave up")
  expect done.core.size <= core_size
  expect (done.levels.flatten() + done.core).sorted()
    == List.filled_by(roads.node_count, n => u32(n))

  paths = done.arcs.map(arc => done.unpack(arc.first, arc.second, roads))
  junctions = done.core.map(node => u32(roads.places.find(node) else panic("no such node")))
  for from in junctions {
    distances = plain.distances_from(graph.segments, from)
    for to in junctions {
      path = plain.chosen_path(graph.segments, distances, to) else continue
      stops = path.count(number => junctions.has(graph.segments[number].to))
      if stops == 1 and distances[to] < far { expect paths.has(path) }
    }
  }
}

test "a tiny network's core keeps its chosen paths" (roads: TinyRoads) {
  expect_core_arcs(samples.tiny_network(roads).graph, each(0, 2, 3, 5))
}

test "a town's core keeps its chosen paths" (seed: u32, lengths: Lengths) {
  var rng = random.new(seed)
  expect_core_arcs(samples.winding_town(5, lengths, edit rng).graph, 6)
}

test "a network where everything joins everything is given up on" {
  segments = List.filled_by(70 * 70, n => Segment { from: u32(n / 70), to: u32(n % 70), length: 1 })
  expect contract_in_order(Roads.new(Graph.new(70, segments)), 8) is none
}
