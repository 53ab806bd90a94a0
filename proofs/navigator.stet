// Why the hierarchy's answers, which are about places, are the answers about junctions.

part of navigator

spec fn Navigator.is_following(self, trip: [u32]) -> Bool {
  if @fast is some(fast) { fast.follower.is_following(fast.hierarchy, trip) }
}

// A number that isn't a junction gets a name that isn't a place.
spec fn place_of(hierarchy: Hierarchy, junction: Int) -> Int {
  hierarchy.places.get(junction) else junction + (1 << 32)
}

spec fn end_place(hierarchy: Hierarchy, ends: [u32], at: Int) -> Int {
  place_of(hierarchy, ends.get(at) else 0)
}

spec fn join_ends(hierarchy: Hierarchy, ends: [u32], found: [Path]) -> Bool {
  every k, leg in found {
    is_chosen(
      hierarchy.map(),
      end_place(hierarchy, ends, 2 * k),
      leg.segments,
      end_place(hierarchy, ends, 2 * k + 1),
    )
  }
}

// It's the chosen paths between the ends, or none if two of those have no path shorter than `far`.
spec fn is_found(hierarchy: Hierarchy, ends: [u32], waypoints: [u32], found: List<u32>?) -> Bool {
  if found is some(trip) {
    any all: Legs {
      all.all.size == waypoints.size + 1
        and join_ends(hierarchy, ends, all.all)
        and trip == joined(all.all, waypoints)
    }
  } else {
    any k in 0..=waypoints.size {
      not is_within(
        hierarchy.map(),
        end_place(hierarchy, ends, 2 * k),
        end_place(hierarchy, ends, 2 * k + 1),
        far - 1,
      )
    }
  }
}

proof fn keeps_path(graph: Graph, hierarchy: Hierarchy, from: u32, path: [u32], to: u32) {
  require hierarchy.is_for(graph)

  spec map = hierarchy.map()
  spec start = place_of(hierarchy, from)
  spec end = place_of(hierarchy, to)
  claim leads(graph.segments, from, path, to) == leads(map, start, path, end)
  claim is_chosen(graph.segments, from, path, to) == is_chosen(map, start, path, end)
  claim paths.length_of(graph.segments, path) == paths.length_of(map, path)

  ways.renames(graph.segments, map, junction => place_of(hierarchy, junction), from, path, to)
}

proof fn keeps_trip(graph: Graph, hierarchy: Hierarchy, trip: [u32]) {
  require hierarchy.is_for(graph) and is_trip(graph.segments, trip)
  claim is_trip(hierarchy.map(), trip)
    and is_direct(hierarchy.map(), trip) == is_direct(graph.segments, trip)

  spec from = start_of(graph.segments, trip)
  spec to = end_of(graph.segments, from, trip)
  keeps_path(graph, hierarchy, u32(from), trip, u32(to))
  paths.is_a_trip(hierarchy.map(), place_of(hierarchy, from), trip, place_of(hierarchy, to))
}

proof fn keeps_leg(graph: Graph, hierarchy: Hierarchy, trip: [u32], start: Int, end: Int) {
  require hierarchy.is_for(graph)
    and is_trip(graph.segments, trip)
    and is_leg(hierarchy, trip, start, end)
  claim is_direct_for(graph.segments, trip[start..], end - start)

  spec (rest, size) = (trip[start..], end - start)
  paths.start_is_trip(graph.segments, trip, start)
  paths.start_is_trip(graph.segments, rest, size)
  keeps_trip(graph, hierarchy, rest[..size])
}

// If the hierarchy finds no trip and covers every path, there's none.
proof fn is_hierarchys_answer(
  graph: Graph,
  hierarchy: Hierarchy,
  start: Int,
  waypoints: [u32],
  end: Int,
  ends: [u32],
  found: List<u32>?,
) {
  spec map = graph.segments

  require hierarchy.is_for(graph)
    and are_ends(map, start, waypoints, end, ends)
    and is_found(hierarchy, ends, waypoints, found)

  claim if found is not none or hierarchy.long_paths == :impossible {
    is_answer(map, start, waypoints, end, found)
  }

  prove every all: Legs {
    if all.all.size == waypoints.size + 1 and join_ends(hierarchy, ends, all.all) {
      follows(map, start, waypoints, end, joined(all.all, waypoints))
    }
  } by {
    prove every k, leg in all.all {
      is_chosen(map, ends[2 * k], leg.segments, ends[2 * k + 1])
    } by {
      keeps_path(graph, hierarchy, ends[2 * k], leg.segments, ends[2 * k + 1])
    }
  }

  prove every k in 0..=waypoints.size {
    if hierarchy.long_paths == :impossible
        and not is_within(
          hierarchy.map(),
          end_place(hierarchy, ends, 2 * k),
          end_place(hierarchy, ends, 2 * k + 1),
          far - 1,
        ) {
      is_answer(map, start, waypoints, end, none)
    }
  } by {
    prove every way: Path {
      not is_chosen(map, ends[2 * k], way.segments, ends[2 * k + 1])
    } by {
      if is_chosen(map, ends[2 * k], way.segments, ends[2 * k + 1]) {
        keeps_path(graph, hierarchy, ends[2 * k], way.segments, ends[2 * k + 1])
        ways.is_at_most_all(map, ends[2 * k], way.segments, ends[2 * k + 1])
      }
    }
  }
}
