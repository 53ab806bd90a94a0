// Slow and obvious versions of the rules, for the tests to compare against. They call none of the
// package's code.

import ./graph { Segment }

// Tries every path that visits no junction twice, so it only suits a handful of junctions.
pub fn best_of_all_paths(segments: [Segment], from: u32, to: u32) -> List<u32>? {
  paths = all_paths(segments, [from], to)
  try paths.min_by(path => (path.sum(number => Int(segments[number].length)), path.reversed()))
}

fn all_paths(segments: [Segment], visited: List<u32>, to: u32) -> List<List<u32>> {
  here = visited[visited.size - 1]
  if here == to { return [[]] }

  var paths = List<List<u32>>()
  for number, segment in segments {
    if segment.from != here or visited.has(segment.to) { continue }
    for rest in all_paths(segments, visited + [segment.to], to) { paths.push([u32(number)] + rest) }
  }

  paths
}

// The distance to each junction that can be reached, by Bellman and Ford's method.
pub fn distances_from(segments: [Segment], from: u32) -> Map<u32, Int> {
  var distances = Map.of_pairs([(from, 0)]), has_changed = true
  while has_changed {
    has_changed = false
    for segment in segments {
      distance = (distances.get(segment.from) else continue) + segment.length
      if distances.get(segment.to) is some(known) and known <= distance { continue }
      distances[segment.to] = distance
      has_changed = true
    }
  }

  distances
}

// Walks back to where the distances start, always by the lowest segment that's on a shortest path.
pub fn chosen_path(segments: [Segment], distances: Map<u32, Int>, to: u32) -> List<u32>? {
  var path = List<u32>(), here = to
  while (try distances.get(here)) > 0 {
    number = try segments.find_where(segment => {
      segment.to == here
        and distances.get(segment.from) is some(before)
        and distances.get(here) == before + segment.length
    })

    path.insert(0, u32(number))
    here = segments[number].from
  }

  path
}

// Follows a trip for as long as it's the chosen path, stores the next segment, and starts again.
pub fn waypoints(segments: [Segment], trip: [u32]) -> List<u32> {
  first = trip.first() else return []
  distances = distances_from(segments, segments[first].from)
  for at, number in trip {
    if chosen_path(segments, distances, segments[number].to) != trip[..at + 1].list() {
      return [number] + waypoints(segments, trip[at + 1..])
    }
  }

  []
}
