// Tells that there's no path between two junctions, however long, without searching the roads.
//
// A district is a set of junctions that can all be reached from each other. A real town is mostly
// one, so the map of the districts is quick to search. The proofs would hold for any other sets.

part proofs/districts

import graph as graphs { Components }
import ./graph { Graph, Segment, Selection }
import ./paths { Path, but_last, leads }

// `map` has a junction for each district, and the segments that lead from one to another.
pub type Districts { of_junction: List<u32>, map: Graph }

pub fn Districts.new(graph: Graph) -> Districts {
  claim result.is_for(graph)

  found = districts_of(graph, :all)
  var crossings = List<Segment>()
  for done, segment in graph.segments {
    invariant every each in graph.segments[..done] { is_mapped(each, found.labels, crossings) }

    (from, to) = (found.labels[segment.from], found.labels[segment.to])
    if from != to { crossings.push(Segment { ..segment, from, to }) }
  }

  map = Graph.new(found.count, crossings) catch _ { panic("it's no larger than the network") }
  Districts { of_junction: found.labels, map }
}

// Returns the districts that the network would have with just the selected segments.
pub fn districts_of(graph: Graph, selection: Selection) -> Components {
  roads = graphs.Graph.filled_by(graph.junction_count, (edges, junction) => {
    for exit in graph.exits_of(u32(junction)) {
      if selection.includes(exit.length) { edges.add(exit.to) }
    }
  })

  roads.strongly_connected_components()
}

// Scratch space for searching the districts.
pub type Scout { districts: Frozen<Districts>, reached: List<u32> = [], positions: List<u32> = [] }

pub fn Scout.new(take districts: Frozen<Districts>) -> Scout { Scout { districts } }

pub spec fn Scout.is_for(self, graph: Graph) -> Bool { @districts.is_for(graph) }

// Returns whether there's a path between two junctions.
pub fn Scout.can_reach(edit self, graph: ProofOnly<Graph>, from: u32, to: u32) -> Bool {
  proved require @is_for(graph)
  claim @is_for(graph)
  claim result or every way: Path { not leads(graph.segments, from, way.segments, to) }

  (start, goal) = (@districts.of_junction[from], @districts.of_junction[to])
  if start == goal or search(@districts.map, start, goal, edit @reached, edit @positions) {
    return true
  }

  prove every way: Path { not leads(graph.segments, from, way.segments, to) } by {
    @districts.stays_among(graph, @reached, from, way.segments, to)
  }

  false
}

// Lists the districts that can be reached from the start, nearest first, until it comes to the
// goal. One is in the list if it's at its position there, so the positions never have to be
// cleared.
fn search(
  map: Graph,
  start: u32,
  goal: u32,
  edit reached: List<u32>,
  edit positions: List<u32>,
) -> Bool {
  proved require start != goal
  claim result
    or (reached.has(start)
      and not reached.has(goal)
      and are_followed(map.segments, reached, reached.size))

  positions.grow_to(map.junction_count, 0)
  positions[start] = 0
  reached.clear()
  reached.push(start)
  var next = 0
  while next < reached.size {
    invariant reached.has(start)
      and not reached.has(goal)
      and are_followed(map.segments, reached, next)

    here = reached[next]
    exits = map.exits_of(here)
    for at, exit in exits {
      invariant reached.get(next) == here and every done in exits[..at] { reached.has(done.to) }

      if exit.to == goal { return true }
      if reached.get(positions[exit.to]) == exit.to { continue }
      positions[exit.to] = u32(reached.size)
      reached.push(exit.to)
    }

    next += 1
  }

  false
}
