// Finds the parts of a network that need landmarks of their own. They only affect speed.

import graph as graphs { UnionFind }
import ./districts { districts_of }
import ./graph { Graph }

// A smaller district is quick to search without bounds.
const min_size = 64

// Where a one-way road joins two districts, each one's landmarks weaken the other's bounds. So one
// gets none if it's joined to another that's more than this many times as large.
const max_ratio = 16

// Lists each town's junctions, with the largest town first. Closed roads don't join towns, unless
// there would be none without them.
pub fn towns_of(graph: Graph) -> List<List<u32>> {
  open = towns_below(graph, graph.closed_length())
  if open.any(town => town.size >= min_size) { open } else { towns_below(graph, Int.max_value()) }
}

// This only takes the segments that are shorter than `limit`.
fn towns_below(graph: Graph, limit: Int) -> List<List<u32>> {
  found = districts_of(graph, limit)
  var islands = UnionFind.new(), has_roads = List.filled(found.count, false)
  for segment in graph.segments {
    if segment.length >= limit { continue }
    (from, to) = (found.labels[segment.from], found.labels[segment.to])
    _ = islands.union(from, to)
    has_roads[from] = true
  }

  var by_size = List.filled_by(found.count, district => district).filter(each => has_roads[each])
  by_size.sort_by_int(district => -found.members(district).size)

  var towns = List<List<u32>>(), largest = Map<Int, Int>()
  for district in by_size {
    members = found.members(district)
    if members.size < min_size and not towns.is_empty() { break }
    if largest.get_or_insert(islands.find(district), members.size) <= max_ratio * members.size {
      towns.push(copy members)
    }
  }

  towns
}
