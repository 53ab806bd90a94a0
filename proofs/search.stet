// Why the search's labels lead along the chosen path.

part of search

// Every junction that was reached, but for the source, is one segment on from a nearer one.
spec fn is_rooted(map: [Segment], labels: [Label], source: Int) -> Bool {
  labels.get(source)?.distance == 0
    and (every segment in map {
      max(segment.from, segment.to) < labels.size and segment.length > 0
    })
    and every junction, label in labels {
      0 <= label.distance <= unreached
        and if junction != source and label.distance < unreached {
          map.get(label.via) is some(segment)
            and segment.from == label.previous
            and segment.to == junction
            and labels[label.previous].distance + segment.length <= label.distance
        }
    }
}

// Going by this segment wouldn't improve a label.
spec fn is_tried(map: [Segment], labels: [Label], number: Int) -> Bool {
  segment = map.get(number) else return true
  near = labels.get(segment.from)?.distance else return true
  known = labels.get(segment.to) else return true
  near == unreached
    or (known.distance < unreached
      and (known.distance < near + segment.length
        or (known.distance == near + segment.length and known.via <= number)))
}

spec fn Search.is_under_way(self, graph: Graph) -> Bool {
  @is_for(graph)
    and is_rooted(graph.segments, @labels, @source)
    and every number, segment in graph.segments {
      is_tried(graph.segments, @labels, number)
        or @frontier.holds(
          Open { distance: @labels[segment.from].distance, junction: segment.from },
          unreached,
        )
    }
}

spec fn Search.estimate(self, junction: u32, aim: Row) -> Int {
  min((@labels.get(junction)?.distance else 0) + @bounds.bound(junction, aim), unreached)
}

spec fn Search.is_waiting(self, junction: u32, aim: Row) -> Bool {
  @labels.get(junction) is some(label)
    and @frontier.holds(Open { distance: label.distance, junction }, @estimate(junction, aim))
}

// The search is going beyond the junction `current`, and the frontier is in order for `aim`.
spec fn Search.is_aimed(self, graph: Graph, aim: Row, current: Int) -> Bool {
  @is_for(graph)
    and is_rooted(graph.segments, @labels, @source)
    and every number, segment in graph.segments {
      is_tried(graph.segments, @labels, number)
        or segment.from == current
        or @is_waiting(segment.from, aim)
    }
}

// No segment is left to try that might be on a shortest path to the target.
spec fn is_final(map: [Segment], labels: [Label], source: Int, target: Int) -> Bool {
  is_rooted(map, labels, source) and 0 <= target < labels.size and every number, segment in map {
    every rest: Path {
      if leads(map, segment.from, rest.segments, target)
          and min(labels[segment.from].distance + length_of(map, rest.segments), unreached)
            <= labels[target].distance {
        is_tried(map, labels, number)
      }
    }
  }
}

proof fn Search.is_done(self, graph: Graph, aim: Row, target: Int) {
  require @is_aimed(graph, aim, -1)
    and @bounds.is_row_of(aim, target)
    and 0 <= target < @labels.size
  require every number, segment in graph.segments {
    is_tried(graph.segments, @labels, number)
      or @estimate(segment.from, aim) > @labels[target].distance
  }

  claim is_final(graph.segments, @labels, @source, target) and @is_under_way(graph)

  prove every segment in graph.segments {
    every rest: Path {
      if leads(graph.segments, segment.from, rest.segments, target) {
        @bounds.bound(segment.from, aim) <= length_of(graph.segments, rest.segments)
      }
    }
  } by {
    @bounds.never_too_high(graph, segment.from, rest.segments, target, aim)
  }
}

// The path that the labels spell, from the source to a junction.
spec fn way_to(labels: [Label], junction: Int) -> [u32] {
  decreases max(labels.get(junction)?.distance else 0, 0)

  label = labels.get(junction) else return []
  before = labels.get(label.previous) else return []
  if 0 <= before.distance < label.distance {
    way_to(labels, label.previous) + [label.via]
  } else {
    []
  }
}

proof fn way_leads(map: [Segment], labels: [Label], source: Int, junction: Int) {
  require is_rooted(map, labels, source)
    and 0 <= junction < labels.size
    and labels[junction].distance < unreached
  decreases labels[junction].distance
  claim leads(map, source, way_to(labels, junction), junction)
  claim length_of(map, way_to(labels, junction)) <= labels[junction].distance

  if junction != source { way_leads(map, labels, source, labels[junction].previous) }
}

// `path + rest` is as short as the target's label, and they meet at `here`.
proof fn way_wins(
  map: [Segment],
  labels: [Label],
  source: Int,
  path: [u32],
  here: Int,
  rest: [u32],
  target: Int,
) {
  require is_final(map, labels, source, target)
  require leads(map, source, path, here) and leads(map, here, rest, target)
  require min(length_of(map, path) + length_of(map, rest), unreached) <= labels[target].distance
  decreases path.size
  claim 0 <= here < labels.size
    and labels[here].distance < unreached
    and labels[here].distance <= length_of(map, path)
  claim path == way_to(labels, here) or beats(map, way_to(labels, here), path)
  claim if is_unbeaten(map, labels, path) { path == way_to(labels, here) }

  if path.last() is some(last) {
    spec before = map[last].from
    paths.joins(map, before, [last], rest, target)
    way_wins(map, labels, source, but_last(path), before, [last] + rest, target)
    prove is_tried(map, labels, last)
    way_leads(map, labels, source, here)
  }
}

proof fn found_best(map: [Segment], labels: [Label], source: Int, target: Int) {
  require is_final(map, labels, source, target)
  claim if labels[target].distance < unreached {
    is_chosen(map, source, way_to(labels, target), target)
  } else {
    every way: Path { not leads(map, source, way.segments, target) }
  }

  if labels[target].distance < unreached { way_leads(map, labels, source, target) }
  prove every way: Path {
    if leads(map, source, way.segments, target) {
      labels[target].distance < unreached
        and (way.segments == way_to(labels, target)
          or beats(map, way_to(labels, target), way.segments))
    }
  } by {
    if min(length_of(map, way.segments), unreached) <= labels[target].distance {
      way_wins(map, labels, source, way.segments, target, [], target)
    }
  }
}

// No label along the path is better than the path.
spec fn is_unbeaten(map: [Segment], labels: [Label], path: [u32]) -> Bool {
  decreases path.size

  last = path.last() else return true
  label = labels.get(map.get(last)?.to else 0) else return false
  (label.distance > length_of(map, path)
      or (label.distance == length_of(map, path) and label.via >= last))
    and is_unbeaten(map, labels, but_last(path))
}

proof fn unbeaten_is_chosen(
  map: [Segment],
  labels: [Label],
  source: Int,
  path: [u32],
  target: Int,
) {
  require is_final(map, labels, source, target)
    and leads(map, source, path, target)
    and is_unbeaten(map, labels, path)
  claim is_chosen(map, source, path, target)

  way_wins(map, labels, source, path, target, [], target)
  found_best(map, labels, source, target)
}

proof fn beaten_is_not_chosen(map: [Segment], labels: [Label], source: Int, path: [u32], end: Int) {
  require is_rooted(map, labels, source) and leads(map, source, path, end) and not path.is_empty()
  require 0 <= end < labels.size and labels[end].distance < unreached
  require labels[end].distance < length_of(map, path)
    or (labels[end].distance == length_of(map, path) and labels[end].via < path[path.size - 1])
  claim not is_chosen(map, source, path, end)

  way_leads(map, labels, source, end)
}
