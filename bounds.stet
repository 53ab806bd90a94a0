// Lower bounds on the distance between any two junctions, which steer a search toward its target.
//
// They come from the distances to and from a few landmarks. If a landmark is 9 from here and 2 from
// the target, then the target is at least 7 away. Bounds only affect speed, so they can change
// without changing any trip's bytes.

part proofs/bounds

import parallel
import ./frontier { Frontier, Open }
import ./graph { Graph, Segment }
import ./paths { Path, but_last, leads, length_of }

const landmark_count = 16
const center_tries = 4

// How many times farther from the center than the median junction a landmark can be.
const max_remoteness = 64

pub const unreached = Int.max_value()
pub type Reached = Int where it < unreached

// Distances are stored in 16 bits, so that a junction's row is the size of a cache line. This value
// stands for any greater distance too, and for no path at all, which only makes a bound lower.
const far = 0xffff

// A junction's distance to each landmark, and `far` minus its distance from each. In either kind of
// column, driving some length lowers the value by at most that length.
pub type Row = [u16; 2 * landmark_count]

// Each distance was divided by `unit`, and rounded down.
pub type Bounds { rows: List<Row>, unit: Int }

pub spec fn Bounds.fit(self, graph: Graph) -> Bool {
  opaque

  @rows.size == graph.junction_count
    and @unit >= 1
    and every column in 0..2 * landmark_count { is_sound(graph.segments, @rows, column, @unit) }
}

// A junction that could be the next landmark, with its round trips to those chosen so far.
data Candidate { junction: u32, nearest: Int, mean: Int = 0 }

pub fn Bounds.new(graph: Graph) -> Bounds {
  claim result.fit(graph)

  var rows = List.filled(graph.junction_count, [u16(0); 2 * landmark_count])
  if rows.is_empty() { return Bounds { rows, unit: 1 } }

  frontier = Frontier.for_graph(graph)
  surveyor = Surveyor { forward: graph, backward: graph.reversed(), frontier }
  var candidates = mainland(surveyor)

  // A way between two candidates through the center is at most twice the longest round trip.
  unit = Size(candidates[candidates.size - 1].nearest / (far / 2)) + 1

  for k in 0..landmark_count {
    // The first term spreads the landmarks out, and the second keeps them near the edge.
    best = candidates.max_by(each => each.nearest + each.mean / 2) else panic("no candidates")
    survey = surveyor.survey(best.junction)
    add_columns(edit rows, graph, k, survey, unit)
    for edit candidate in candidates {
      distance = survey.inward[candidate.junction] + survey.outward[candidate.junction]
      candidate.nearest = if k == 0 { distance } else { min(candidate.nearest, distance) }
      candidate.mean += (distance - candidate.mean) / (k + 1)
    }
  }

  Bounds { rows, unit }
}

inline fn add_columns(edit rows: [Row], graph: Graph, k: Int, survey: Survey, unit: Int) {
  proved require rows.size == graph.junction_count and 0 <= k < landmark_count and unit >= 1
  proved require survey.fits(graph)
  proved require every column in 0..2 * k { is_sound(graph.segments, rows, column, unit) }
  claim every column in 0..2 * k + 2 { is_sound(graph.segments, rows, column, unit) }

  for junction in 0..rows.size {
    rows[junction][2 * k] = in_units(survey.inward[junction], unit)
    rows[junction][2 * k + 1] = far - in_units(survey.outward[junction], unit)
  }

  proof columns_are_sound(graph, survey, rows, 2 * k, unit)
}

pub inline fn Bounds.row(self, junction: u32) -> Row {
  claim @is_row_of(result, junction)

  @rows[junction]
}

pub inline fn Bounds.prefetch(self, junction: u32) { @rows.prefetch(junction) }

// No path from the junction to the one whose row is `target` is shorter than this.
pub inline fn Bounds.at_least(self, junction: u32, target: Row) -> Int {
  claim result == @bound(junction, target)

  row = @rows[junction]
  var gap = u16(0)
  for k in 0..2 * landmark_count {
    invariant gap == widest_gap(row, target, k)

    gap = max(gap, row[k].saturating_sub(target[k]))
  }

  // Rounding may have widened the gap by just under a unit.
  max((Int(gap) - 1) * @unit + 1, 0)
}

// Returns the junctions that have a round trip to a well-connected center, nearest first. A
// landmark on an island would say nothing about the rest of the network.
fn mainland(surveyor: Surveyor) -> List<Candidate> {
  junction_count = surveyor.forward.junction_count
  var best = List<Candidate>()
  for k in 0..center_tries {
    connected = surveyor.round_trips(u32(k * junction_count / center_tries))
    if connected.size > best.size { best = connected }
    if 2 * best.size > junction_count { break }
  }

  // Junctions behind very long segments, such as closed roads, would make the unit too coarse. The
  // first center may be one of them, but the junction at the median distance from it isn't.
  best = surveyor.round_trips(best[best.size / 2].junction)
  median = best[best.size / 2].nearest
  best.retain(candidate => candidate.nearest / max_remoteness <= median)
  best.truncate(best.size - best.size / 200)
  best
}

// The distances between one junction and all of the others.
type Survey { inward: List<Int>, outward: List<Int> }

// `frontier` is an empty one, for each of the two searches to copy.
type Surveyor { forward: read Graph, backward: Graph, frontier: Frontier }

fn Surveyor.survey(self, junction: u32) -> Survey {
  claim is_settled(@backward, result.inward) and is_settled(@forward, result.outward)

  (inward, outward) = parallel.both_complete(
    () => distances_from(@backward, junction, @frontier),
    () => distances_from(@forward, junction, @frontier),
  )

  Survey { inward, outward }
}

// Lists the junctions that have a round trip to the center, nearest first.
fn Surveyor.round_trips(self, center: u32) -> List<Candidate> {
  survey = @survey(center)
  var connected = List<Candidate>()
  for junction, inward in survey.inward {
    outward = survey.outward[junction]
    if max(inward, outward) == unreached { continue }
    connected.push(Candidate { junction: u32(junction), nearest: inward + outward })
  }

  connected.sort_by_int(candidate => candidate.nearest)
  connected
}

fn distances_from(graph: Graph, source: u32, take frontier: Frontier) -> List<Int> {
  claim is_settled(graph, result)

  var distances = List.filled(graph.junction_count, unreached)
  distances[source] = 0
  frontier.push(0, Open { distance: 0, junction: source })
  loop {
    invariant is_pending(graph, distances, frontier, -1)

    Open { distance, junction } = frontier.pop(unreached) else break
    if distance != distances[junction] { continue }
    exits = graph.exits_of(junction)
    for at, exit in exits {
      invariant is_pending(graph, distances, frontier, junction) and distances[junction] == distance
      invariant every done in exits[..at] { is_within(distances[done.to], distance, done.length) }

      further: Reached = distance + exit.length
      if further >= distances[exit.to] { continue }
      distances[exit.to] = further
      graph.exits_of(exit.to).prefetch(0)
      frontier.push(further, Open { distance: further, junction: exit.to })
    }
  }

  distances
}

fn in_units(distance: Int, unit: Int) -> u16 {
  proved require distance >= 0 and unit >= 1
  claim result == units_of(distance, unit)

  if distance == unreached { far } else { u16(min(distance / unit, far)) }
}
