// Finds the chosen shortest path between two junctions, where the hierarchy can't.

part proofs/search

import ./bounds { Bounds, Reached, Row, unreached }
import ./frontier { Frontier, Open }
import ./graph { Exit, Graph, Segment, is_exit }
import ./paths {
  Path, beats, but_last, end_of, is_chosen, is_direct, is_direct_for, is_trip, leads, length_of,
  start_of,
}

// The fewest segments by which the goal moves along a trip. It only affects speed.
const min_stride = 8

// The best way to a junction that's been found so far. It arrives by the segment `via`, from the
// junction `previous`.
data Label { distance: Int = unreached, via: u32 = 0, previous: u32 = 0 }

// The rule for choosing between two ways to one junction, given their lengths and last segments.
inline fn is_better(distance: Int, via: u32, other_distance: Int, other_via: u32) -> Bool {
  distance < other_distance or (distance == other_distance and via < other_via)
}

// Scratch space for searches in one network. A search only resets what the one before it touched,
// so a short one is cheap however large the network is.
pub type Search {
  bounds: Frozen<Bounds>,
  labels: List<Label>,
  source: u32 = 0,
  touched: List<u32> = [],
  frontier: Frontier,
  waiting: List<Open> = [],  // The frontier's entries, while there's no target to order them by.
}

pub spec fn Search.is_for(self, graph: Graph) -> Bool {
  @bounds.fit(graph) and @labels.size == graph.junction_count and every junction, label in @labels {
    label.distance == unreached or any each in @touched { each == junction }
  }
}

pub fn Search.new(graph: Graph) -> Search {
  claim result.is_for(graph)

  Search {
    bounds: Frozen.of(Bounds.new(graph)),
    labels: List.filled(graph.junction_count, Label {}),
    frontier: Frontier.for_graph(graph),
  }
}

// Appends the chosen path to `path`. If there's no path, it returns false and appends nothing.
pub fn Search.append_path(
  edit self,
  graph: Graph,
  from: u32,
  to: u32,
  edit path: List<u32>,
) -> Bool {
  proved require @is_for(graph)
  claim @is_for(graph) and (old path).is_prefix_of(path)
  claim if result {
    is_chosen(graph.segments, from, path[old path.size..], to)
  } else {
    path == old path and every way: Path { not leads(graph.segments, from, way.segments, to) }
  }

  @start(proof_only(graph), from)
  @reach(graph, to)
  proof found_best(graph.segments, @labels, from, to)
  if @labels[to].distance == unreached { return false }

  first = path.size
  var junction = to
  while junction != from {
    invariant junction < @labels.size and @labels[junction].distance < unreached
    invariant way_to(@labels, to) == way_to(@labels, junction) + path[first..].reversed()

    path.push(@labels[junction].via)
    junction = @labels[junction].previous
  }

  path[first..].reverse()
  true
}

// Returns how many of a trip's first segments are the chosen path to where they lead.
pub fn Search.matching_size(edit self, graph: Graph, trip: [u32]) -> Size {
  proved require @is_for(graph) and is_trip(graph.segments, trip)
  claim @is_for(graph) and is_direct_for(graph.segments, trip, result)

  first = trip.first() else return 0
  @start(proof_only(graph), graph.segments[first].from)

  // The answer is always between these two. One search serves for every goal, and the goals move on
  // a little at a time, since searching beyond the detour is wasted work.
  var matched: Size = 0, limit = trip.size
  while matched < limit {
    // The trip is the chosen path up to `matched`, and isn't beyond `limit`.
    invariant matched <= limit <= trip.size and is_direct(graph.segments, trip[..matched])
    invariant limit == trip.size or not is_direct(graph.segments, trip[..limit + 1])

    goal = min(matched + min_stride + matched / 4, limit)
    @reach(graph, graph.segments[trip[goal - 1]].to)
    proof paths.start_is_trip(graph.segments, trip, goal)
    if @first_beaten(graph, trip[..goal]) is some(at) {
      proof paths.stays_indirect(graph.segments, trip, at + 1, matched)
      limit = at
    } else {
      matched = goal
    }
  }

  matched
}

// Returns the position of the first segment of a trip whose end the search has reached in a better
// way. Once the trip's own end has been reached, there's one unless the trip is the chosen path.
fn Search.first_beaten(self, graph: Graph, trip: [u32]) -> Size? {
  spec map = graph.segments
  proved require is_trip(map, trip) and @source == start_of(map, trip)
  proved require is_final(map, @labels, @source, end_of(map, @source, trip))
  claim if result is some(at) {
    at < trip.size and not is_direct(map, trip[..at + 1])
  } else {
    is_direct(map, trip)
  }

  var driven: Reached = 0
  for at, number in trip {
    invariant driven == length_of(map, trip[..at]) and is_unbeaten(map, @labels, trip[..at])

    segment = graph.segments[number]
    driven += segment.length
    label = @labels[segment.to]
    if is_better(label.distance, label.via, driven, number) {
      proof paths.start_is_trip(map, trip, at + 1)
      proof beaten_is_not_chosen(map, @labels, @source, trip[..at + 1], segment.to)
      return at
    }
  }

  proof unbeaten_is_chosen(map, @labels, @source, trip, end_of(map, @source, trip))
  none
}

fn Search.start(edit self, graph: ProofOnly<Graph>, source: u32) {
  proved require @is_for(graph)
  claim @is_under_way(graph) and @source == source

  for at, junction in @touched {
    invariant every other, label in @labels {
      label.distance == unreached or any k in at..@touched.size { @touched[k] == other }
    }

    @labels[junction] = Label {}
  }

  @touched.clear()
  @frontier.reset(0)

  @source = source
  @labels[source].distance = 0
  @touched.push(source)
  @frontier.push(0, Open { distance: 0, junction: source })
}

// Searches until the labels are final along every shortest path to the target. This is A*, except
// that it goes on through the estimates that equal the target's distance, since those may be ties.
// It can be called again for another target, and carries on from what it has found.
simd fn Search.reach(edit self, graph: Graph, target: u32) {
  proved require @is_under_way(graph)
  claim @is_under_way(graph) and @source == old @source
  claim is_final(graph.segments, @labels, @source, target)

  aim = @bounds.row(target)
  @aim_at(proof_only(graph), aim)
  loop {
    invariant @is_aimed(graph, aim, -1)
      and @source == old @source
      and @bounds.is_row_of(aim, target)

    Open { distance, junction } = @frontier.pop(@labels[target].distance) else break
    if distance != @labels[junction].distance { continue }  // A shorter way has been found since.

    exits = graph.exits_of(junction)
    for exit in exits { @bounds.prefetch(exit.to) }
    for at, exit in exits {
      invariant @is_aimed(graph, aim, junction)
        and @source == old @source
        and @bounds.is_row_of(aim, target)
      invariant every done in exits[..at] { is_tried(graph.segments, @labels, done.segment) }

      @try_exit(graph, aim, junction, distance, exit)
    }
  }

  proof @is_done(graph, aim, target)
}

// Sorts the frontier by the estimates for a new target.
inline fn Search.aim_at(edit self, graph: ProofOnly<Graph>, aim: Row) {
  proved require @is_under_way(graph)
  claim @is_aimed(graph, aim, -1) and @source == old @source and identical(@bounds, old @bounds)

  @waiting.clear()
  @frontier.list(edit @waiting)
  @frontier.reset(@bounds.at_least(@source, aim))
  for at, open in @waiting {
    invariant every done in @waiting[..at] {
      if @labels.get(done.junction)?.distance == done.distance { @is_waiting(done.junction, aim) }
    }

    if open.distance > @labels[open.junction].distance { continue }
    @frontier.push(open.distance + @bounds.at_least(open.junction, aim), open)
  }
}

inline fn Search.try_exit(edit self, graph: Graph, aim: Row, from: u32, distance: Int, exit: Exit) {
  proved require @is_aimed(graph, aim, from) and is_exit(exit, graph.segments, from)
  proved require @labels[from].distance == distance
  claim @is_aimed(graph, aim, from) and @source == old @source and identical(@bounds, old @bounds)
  claim @labels[from].distance == distance and is_tried(graph.segments, @labels, exit.segment)
  claim every number, segment in graph.segments {
    if segment.from == from and is_tried(graph.segments, old @labels, number) {
      is_tried(graph.segments, @labels, number)
    }
  }

  further: Reached = distance + exit.length
  known = @labels[exit.to]
  if not is_better(further, exit.segment, known.distance, known.via) { return }

  @labels[exit.to] = Label { distance: further, via: exit.segment, previous: from }
  if known.distance == unreached { @touched.push(exit.to) }
  if further < known.distance {
    graph.exits_of(exit.to).prefetch(0)
    estimate = further + @bounds.at_least(exit.to, aim)
    @frontier.push(estimate, Open { distance: further, junction: exit.to })
  }
}
