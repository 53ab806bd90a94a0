// Finds the zones, which are the districts that get landmarks of their own. They only affect speed.

import graph as graphs { UnionFind }
import ./districts { districts_of }
import ./graph { Graph }

// A smaller district is quick to search without bounds.
const min_size = 64

// Where a one-way road joins two districts, each one's landmarks weaken the other's bounds. So one
// gets none if it's joined to another that's more than this many times as large.
const max_ratio = 16

// Lists each zone's junctions, with the largest zone first. Closed roads don't join zones, unless
// there would be none without them.
pub fn zones_of(graph: Graph) -> List<List<u32>> {
  open = zones_below(graph, graph.closed_length())
  if open.any(zone => zone.size >= min_size) { open } else { zones_below(graph, Int.max_value()) }
}

// This only takes the segments that are shorter than `limit`.
fn zones_below(graph: Graph, limit: Int) -> List<List<u32>> {
  found = districts_of(graph, limit)
  var islands = UnionFind.new(), has_roads = List.filled(found.count, false)
  for segment in graph.segments {
    if segment.length >= limit { continue }
    (from, to) = (found.labels[segment.from], found.labels[segment.to])
    _ = islands.union(from, to)
    has_roads[from] = true
  }

  var by_size = List.filled_by(found.count, district => district).filter(each => has_roads[each])
  by_size.sort_by_int(district => -found.members(district).size)

  var zones = List<List<u32>>(), largest = Map<Int, Int>()
  for district in by_size {
    members = found.members(district)
    if members.size < min_size and not zones.is_empty() { break }
    if largest.get_or_insert(islands.find(district), members.size) <= max_ratio * members.size {
      zones.push(copy members)
    }
  }

  zones
}
