// Guesses how a fleet will use a network, so that the slower search is ready when it's needed, and
// is steered well. A wrong guess only costs time. The one thing here that has to be right is
// `LongPaths.impossible`, and that's proved.

import graph as graphs { UnionFind }
import ./districts { districts_of }
import ./graph { Graph, Selection }
import ./roads { far }

// Callers close a road by giving it a huge length. It's taken for closed if it's at least this
// long, and this many times as long as the average of those that are shorter than that.
const huge_length = 1 << 26
const closed_ratio = 1024

// A smaller district is quick to search without bounds.
const min_zone_size = 64

// Where a one-way road joins two districts, each one's landmarks weaken the other's bounds. So one
// gets none if it's joined to another that's more than this many times as large.
const max_zone_ratio = 16

// Trips keep to these, so a few closed roads mustn't sway the guesses below.
fn open_roads(graph: Graph) -> Selection {
  usual = mean_length(graph, :shorter_than(huge_length)) else return :all
  :shorter_than(max(huge_length, closed_ratio * usual))
}

// Returns none if no segment is selected.
fn mean_length(graph: Graph, selection: Selection) -> Int? {
  var count = 0, total = 0
  for segment in graph.segments {
    if not selection.includes(segment.length) { continue }
    count += 1
    total += segment.length
  }

  if count > 0 { total / count } else { none }
}

// Whether trips will take paths of length `far` or more, which only the slower search can find.
pub type LongPaths = impossible | unlikely | likely

pub fn long_paths_in(graph: Graph) -> LongPaths {
  claim (result == :impossible) == (graph.segments.sum(segment => Int(segment.length)) < far)

  // A shortest path takes no segment twice.
  total = graph.segments.sum(segment => Int(segment.length))
  if total < far { return :impossible }

  usual = mean_length(graph, open_roads(graph)) else panic("some roads are open")
  var used = 0
  for junction in u32(0)..u32(graph.junction_count) {
    used += Int(not graph.exits_of(junction).is_empty())
  }

  // Roads are roughly a square grid of the junctions in use, whose side is the root of their
  // number. The longest trips go along two of its sides.
  corner_to_corner = usual * 2 * used.isqrt()
  if corner_to_corner < far { :unlikely } else { :likely }
}

// A zone is a district that gets landmarks of its own. This lists each one's junctions, with the
// largest zone first. Closed roads don't join zones, unless there would be none without them.
pub fn zones_of(graph: Graph) -> List<List<u32>> {
  open = zones_on(graph, open_roads(graph))
  if open.any(zone => zone.size >= min_zone_size) { open } else { zones_on(graph, :all) }
}

fn zones_on(graph: Graph, selection: Selection) -> List<List<u32>> {
  found = districts_of(graph, selection)
  var islands = UnionFind.new(), has_roads = List.filled(found.count, false)
  for segment in graph.segments {
    if not selection.includes(segment.length) { continue }
    (from, to) = (found.labels[segment.from], found.labels[segment.to])
    _ = islands.union(from, to)
    has_roads[from] = true
  }

  var by_size = List.filled_by(found.count, district => district).filter(each => has_roads[each])
  by_size.sort_by_int(district => -found.members(district).size)

  var zones = List<List<u32>>(), largest = Map<Int, Int>()
  for district in by_size {
    members = found.members(district)
    if members.size < min_zone_size and not zones.is_empty() { break }
    if largest.get_or_insert(islands.find(district), members.size)
        <= max_zone_ratio * members.size {
      zones.push(copy members)
    }
  }

  zones
}
