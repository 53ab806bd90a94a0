import random
import ./graph { Graph }
import ./plain
import ./samples { Lengths, TinyRoads, tiny_size }

// Every junction is in this core, and every segment is a link.
fn core_of(graph: Graph) -> Core {
  links = List.filled_by(graph.segments.size, number => {
    segment = graph.segments[number]
    Link {
      from: segment.from,
      to: segment.to,
      length: min(segment.length, far),
      piece: Piece { start: u32(number), size: 1 },
    }
  })

  numbers = List.filled_by(links.size, number => u32(number))
  Core.new(graph.junction_count, links, numbers, proof_only([])) else panic("too many arrivals")
}

fn expect_plain_paths_from(graph: Graph, from: u32) {
  core = core_of(graph)
  distances = plain.distances_from(graph.segments, from)
  for to in 0..core.size {
    distance = core.distance(from, u32(to))
    expect distance == min(distances.get(u32(to)) else far, far)
    if distance == far { continue }
    var pieces = List<Piece>()
    core.walk_back(from, u32(to), edit pieces)
    path = pieces.reversed().map(piece => piece.start)
    expect path == plain.chosen_path(graph.segments, distances, u32(to))
  }
}

test "a tiny core has the plain version's paths" (roads: TinyRoads) {
  expect_plain_paths_from(samples.tiny_network(roads).graph, u32(each(0..tiny_size)))
}

test "a town's core has the plain version's paths" (seed: u32, lengths: Lengths) {
  var rng = random.new(seed)
  graph = samples.town(6, lengths, edit rng).graph
  expect_plain_paths_from(graph, u32(rng.below(graph.junction_count)))
}

test "a node can have only as many arrivals as a byte can count" {
  link = Link { from: 0, to: 1, length: 1, piece: Piece { size: 1 } }
  expect Core.new(2, List.filled(max_arrivals, link), [0], proof_only([])) is not none
  expect Core.new(2, List.filled(max_arrivals + 1, link), [0], proof_only([])) is none
}

test "distances on either side of 16 bits are exact" {
  length = each(u32(0xfffe), 0xffff, 0x1_0000, far - 1)
  core = Core.new(
    2,
    [Link { from: 0, to: 1, length, piece: Piece { size: 1 } }],
    [0],
    proof_only([]),
  ) else panic("too many arrivals")
  expect core.distance(0, 1) == length and core.distance(1, 0) == far
}

test "only the right distances pass the check" {
  link = Link { from: 0, to: 1, length: 5, piece: Piece { size: 1 } }
  arrivals = Arrivals { first: [0, 0, 1], links: [link] }
  var distances = List<Lanes>.filled(2, [far; lanes])
  (distances[0][0], distances[1][0], distances[1][1]) = (0, 5, 0)
  expect choose_arrivals(distances, 0, arrivals) is not none

  distances[1][0] = each(4, 6, far)
  expect choose_arrivals(distances, 0, arrivals) is none
}
