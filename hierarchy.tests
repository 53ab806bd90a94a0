import random
import ./plain
import ./roads { far }
import ./samples { Lengths, TinyRoads }
import ./slopes { Direction }

fn Hierarchy.ways_to_gates(self, direction: Direction, junction: u32) -> List<List<u32>> {
  span = @slopes.outlooks[@places[junction]].gates
  @slopes.trails[span.start(direction)..span.end(direction)].map(trail => {
    var pieces = List<Piece>()
    @slopes.walk_up(trail, edit pieces)
    direction.join(pieces, @segments)
  })
}

// Checks that each chosen path between two nodes that meets the core only at one end is a way to a
// gate.
fn expect_gates_from(graph: Graph, hierarchy: Hierarchy, from: u32) {
  (places, core_size) = (hierarchy.places, hierarchy.core.size)
  distances = plain.distances_from(graph.segments, from)
  for to, distance in distances {
    if distance >= far or max(places[from], places[to]) >= first_bend { continue }
    path = plain.chosen_path(graph.segments, distances, to) else panic("no path")
    stops = path.count(number => places[graph.segments[number].to] < core_size)
    if places[from] < core_size {
      if stops == 0 { expect hierarchy.ways_to_gates(:down, to).has(path) }
    } else if places[to] < core_size and stops == 1 {
      expect hierarchy.ways_to_gates(:up, from).has(path)
    }
  }
}

test "a tiny network's gates have its chosen paths" (roads: TinyRoads) {
  graph = samples.tiny_network(roads).graph
  hierarchy = Hierarchy.new(graph, each(1, 2, 3)) else panic("it gave up")
  for from in 0..graph.junction_count { expect_gates_from(graph, hierarchy, u32(from)) }
}

test "a town's gates have its chosen paths" (seed: u32, lengths: Lengths) {
  var rng = random.new(seed)
  graph = samples.winding_town(6, lengths, edit rng).graph
  hierarchy = Hierarchy.new(graph, 6) else panic("it gave up")
  for node in [rng.below(4), rng.between(6, 20)] {
    from = hierarchy.places.find(u32(node)) else continue
    expect_gates_from(graph, hierarchy, u32(from))
  }
}
