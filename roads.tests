import random
import ./graph { Segment }
import ./samples { Lengths, TinyRoads }

fn expect_drive(graph: Graph, roads: Roads, link: Link) {
  trip = link.piece.of(roads.segments)
  expect graph.check_trip(trip) succeeds
  expect roads.places[graph.segments[trip[0]].from] == link.from
  expect roads.places[graph.segments[trip[trip.size - 1]].to] == link.to
  expect trip.sum(number => Int(graph.segments[number].length)) == link.length
}

fn expect_sound(graph: Graph) {
  roads = Roads.new(graph)
  for link in roads.links {
    expect max(link.from, link.to) < roads.node_count
    expect_drive(graph, roads, link)
  }

  for number, bend in roads.bends {
    place = first_bend + u32(number)
    for k, Arm { node, outward, inward, .. } in bend.arms {
      if outward < far {
        expect_drive(graph, roads, Link {
          from: place,
          to: node,
          length: outward,
          piece: bend.outward_piece(k),
        })
      }

      if inward < far {
        expect_drive(graph, roads, Link {
          from: node,
          to: place,
          length: inward,
          piece: bend.inward_piece(k),
        })
      }
    }
  }

  all = List.filled_by(graph.segments.size, number => u32(number))
  linked = roads.links.flat_map(link => link.piece.of(roads.segments).list())
  expect linked.sorted() == all.filter(number => graph.segments[number].length < far)
}

test "a tiny network's links have each segment once" (roads: TinyRoads) {
  expect_sound(samples.tiny_network(roads).graph)
}

test "a town's links have each segment once" (seed: u32, lengths: Lengths) {
  var rng = random.new(seed)
  expect_sound(samples.winding_town(5, lengths, edit rng).graph)
}

test "a long road is one link each way" {
  segments = List.filled_by(6000, n => {
    Segment { from: u32((n + 1) / 2), to: u32(n / 2 + 1 - n % 2), length: 10 }
  })

  roads = Roads.new(Graph.new(3001, segments))
  expect roads.node_count == 2 and roads.links.map(link => link.length) == [30_000, 30_000]
}
