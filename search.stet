// Finds the chosen shortest path between two junctions, where the hierarchy can't.
//
// Of several equally short paths, the chosen one is that whose last segment has the lowest number,
// then whose last but one has, and so on. The rule is about the paths alone, so it doesn't matter
// in what order a search comes across them. Every part of a chosen path is a chosen path too.

import ./bounds { Bounds }
import ./frontier { Frontier, Open }
import ./graph { Graph }

const unreached = Int.max_value()

// The fewest segments by which the goal moves along a trip. It only affects speed.
const min_stride = 8

// The best way to a junction that's been found so far. It arrives by the segment `via`, from the
// junction `previous`.
data Label { distance: Int = unreached, via: u32 = 0, previous: u32 = 0 }

// The rule for choosing between two ways to one junction, given their lengths and last segments.
inline fn is_better(distance: Int, via: u32, other_distance: Int, other_via: u32) -> Bool {
  distance < other_distance or (distance == other_distance and via < other_via)
}

// Scratch space for searches in one network. A search only resets what the one before it touched,
// so a short one is cheap however large the network is.
pub type Search {
  bounds: Frozen<Bounds>,
  labels: List<Label>,
  source: u32 = 0,
  touched: List<u32> = [],
  frontier: Frontier,
  waiting: List<Open> = [],  // The frontier's entries, while there's no target to order them by.
}

pub fn Search.new(graph: Graph) -> Search {
  Search {
    bounds: Frozen.of(Bounds.new(graph)),
    labels: List.filled(graph.junction_count, Label {}),
    frontier: Frontier.for_graph(graph),
  }
}

// Appends the chosen path to `path`. If there's no path, it returns false and appends nothing.
pub fn Search.append_path(
  edit self,
  graph: Graph,
  from: u32,
  to: u32,
  edit path: List<u32>,
) -> Bool {
  @start(from)
  @reach(graph, to)
  if @labels[to].distance == unreached { return false }

  first = path.size
  var junction = to
  while junction != from {
    path.push(@labels[junction].via)
    junction = @labels[junction].previous
  }

  path[first..].reverse()
  true
}

// Returns how many of a trip's first segments are the chosen path to where they lead.
pub fn Search.matching_size(edit self, graph: Graph, trip: [u32]) -> Size {
  first = trip.first() else return 0
  @start(graph.segments[first].from)

  // The answer is always between these two. One search serves for every goal, and the goals move on
  // a little at a time, since searching beyond the detour is wasted work.
  var matched: Size = 0, limit = trip.size
  while matched < limit {
    goal = min(matched + min_stride + matched / 4, limit)
    @reach(graph, graph.segments[trip[goal - 1]].to)
    if @first_beaten(graph, trip[..goal]) is some(at) { limit = at } else { matched = goal }
  }

  matched
}

// Returns the position of the first segment of a trip whose end the search has reached in a better
// way. Once the trip's own end has been reached, there's one unless the trip is the chosen path.
fn Search.first_beaten(self, graph: Graph, trip: [u32]) -> Size? {
  var driven = 0
  for at, number in trip {
    segment = graph.segments[number]
    driven += segment.length
    label = @labels[segment.to]
    if is_better(label.distance, label.via, driven, number) { return at }
  }

  none
}

fn Search.start(edit self, source: u32) {
  for junction in @touched { @labels[junction] = Label {} }
  @touched.clear()
  @frontier.reset(0)

  @source = source
  @labels[source].distance = 0
  @touched.push(source)
  @frontier.push(0, Open { distance: 0, junction: source })
}

// Searches until the labels are final along every shortest path to the target. This is A*, except
// that it goes on through the estimates that equal the target's distance, since those may be ties.
// It can be called again for another target, and carries on from what it has found.
simd fn Search.reach(edit self, graph: Graph, target: u32) {
  aim = @bounds.row(target)
  @waiting.clear()
  @frontier.list(edit @waiting)
  @frontier.reset(@bounds.at_least(@source, aim))
  for open in @waiting {
    if open.distance > @labels[open.junction].distance { continue }
    @frontier.push(open.distance + @bounds.at_least(open.junction, aim), open)
  }

  while @frontier.pop(@labels[target].distance) is some(Open { distance, junction }) {
    if distance > @labels[junction].distance { continue }  // A shorter way has been found since.

    exits = graph.exits_of(junction)
    for exit in exits { @bounds.prefetch(exit.to) }
    for exit in exits {
      further = distance + exit.length
      known = @labels[exit.to]
      if not is_better(further, exit.segment, known.distance, known.via) { continue }

      @labels[exit.to] = Label { distance: further, via: exit.segment, previous: junction }
      if known.distance == unreached { @touched.push(exit.to) }
      if further < known.distance {
        graph.exits_of(exit.to).prefetch(0)
        estimate = further + @bounds.at_least(exit.to, aim)
        @frontier.push(estimate, Open { distance: further, junction: exit.to })
      }
    }
  }
}
