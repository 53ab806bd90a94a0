// Lower bounds on the distance between any two junctions, which steer a search toward its target.
//
// They come from the distances to and from a few landmarks. If a landmark is 9 from here and 2 from
// the target, then the target is at least 7 away. Bounds only affect speed, so they can change
// without changing any trip's bytes.
//
// Each zone, which is a large district, has its own landmarks. One from every zone shares each pair
// of columns, which have the distances to and from the nearest of them.

part proofs/bounds

import parallel
import ./frontier { Frontier, Open }
import ./graph { Graph, Segment }
import ./paths { Path, but_last, leads, length_of }
import ./guesses { zones_of }

const landmark_count = 16

// How many times farther from the center than the median junction a landmark can be.
const max_remoteness = 64

// How many times coarser another zone can make the unit than the largest zone needs.
const max_coarsening = 64

pub const unreached = Int.max_value()
pub type Reached = Int where it < unreached

// Distances are stored in 16 bits, so that a junction's row is the size of a cache line. This value
// stands for any greater distance too, and for no path at all, which only makes a bound lower.
const max_units = 0xffff

// A junction's distance to each landmark, and `max_units` minus its distance from each. In either
// kind of column, driving some length lowers the value by at most that length.
pub type Row = [u16; 2 * landmark_count]

// Each distance was divided by `unit`, and rounded down.
pub type Bounds { rows: List<Row>, unit: Int }

pub spec fn Bounds.fit(self, graph: Graph) -> Bool {
  opaque

  @rows.size == graph.junction_count
    and @unit >= 1
    and every column in 0..2 * landmark_count { is_sound(graph.segments, @rows, column, @unit) }
}

// A junction that could be the next landmark, with its round trips to those chosen so far.
data Candidate { junction: u32, nearest: Int, mean: Int = 0 }

pub fn Bounds.new(graph: Graph) -> Bounds {
  claim result.fit(graph)

  var rows = List.filled(graph.junction_count, [u16(0); 2 * landmark_count])
  if rows.is_empty() { return Bounds { rows, unit: 1 } }

  frontier = Frontier.for_graph(graph)
  surveyor = Surveyor { forward: graph, backward: graph.reversed(), frontier }
  var zones = candidates_in(zones_of(graph), surveyor)
  unit = unit_for(zones)
  for k in 0..landmark_count {
    survey = surveyor.survey(zones.map(candidates => next_landmark(candidates)))
    add_columns(edit rows, graph, k, survey, unit)
    for edit candidates in zones {
      for edit candidate in candidates {
        distance = survey.round_trip(candidate.junction)
        candidate.nearest = if k == 0 { distance } else { min(candidate.nearest, distance) }
        candidate.mean += (distance - candidate.mean) / (k + 1)
      }
    }
  }

  Bounds { rows, unit }
}

inline fn add_columns(edit rows: [Row], graph: Graph, k: Int, survey: Survey, unit: Int) {
  proved require rows.size == graph.junction_count and 0 <= k < landmark_count and unit >= 1
  proved require survey.fits(graph)
  proved require every column in 0..2 * k { is_sound(graph.segments, rows, column, unit) }
  claim every column in 0..2 * k + 2 { is_sound(graph.segments, rows, column, unit) }

  for junction in 0..rows.size {
    rows[junction][2 * k] = in_units(survey.inward[junction], unit)
    rows[junction][2 * k + 1] = max_units - in_units(survey.outward[junction], unit)
  }

  proof columns_are_sound(graph, survey, rows, 2 * k, unit)
}

pub inline fn Bounds.row(self, junction: u32) -> Row {
  claim @is_row_of(result, junction)

  @rows[junction]
}

pub inline fn Bounds.prefetch(self, junction: u32) { @rows.prefetch(junction) }

// No path from the junction to the one whose row is `target` is shorter than this.
pub inline fn Bounds.at_least(self, junction: u32, target: Row) -> Int {
  claim result == @bound(junction, target)

  row = @rows[junction]
  var gap = u16(0)
  for k in 0..2 * landmark_count {
    invariant gap == widest_gap(row, target, k)

    gap = max(gap, row[k].saturating_sub(target[k]))
  }

  // Rounding may have widened the gap by just under a unit.
  max((Int(gap) - 1) * @unit + 1, 0)
}

// Lists the candidates in each zone, with those nearest its center first.
fn candidates_in(zones: [List<u32>], surveyor: Surveyor) -> List<List<Candidate>> {
  var all = zones.map(zone => zone.map(junction => Candidate { junction, nearest: 0 }))

  // Junctions behind very long segments would make the unit too coarse. The first center may be one
  // of them, but the junction at the median distance from it isn't.
  for _ in 0..2 {
    survey = surveyor.survey(all.map(candidates => candidates[candidates.size / 2].junction))
    for edit candidates in all {
      for edit candidate in candidates { candidate.nearest = survey.round_trip(candidate.junction) }
      candidates.sort_by_int(candidate => candidate.nearest)
    }
  }

  for edit candidates in all {
    median = candidates[candidates.size / 2].nearest
    candidates.retain(candidate => candidate.nearest / max_remoteness <= median)
    candidates.truncate(candidates.size - candidates.size / 200)
  }

  all
}

// Returns a unit that spans the widest zone, unless that's far too coarse for the largest.
fn unit_for(zones: [List<Candidate>]) -> Int {
  claim result >= 1

  // A way between two candidates through the center is at most twice the longest round trip.
  units =
    zones.map(candidates => Size(candidates[candidates.size - 1].nearest / (max_units / 2)) + 1)
  min(units.max() else 1, max_coarsening * (units.first() else 1))
}

fn next_landmark(candidates: [Candidate]) -> u32 {
  // The first term spreads the landmarks out, and the second keeps them near the edge.
  candidates.max_by(each => each.nearest + each.mean / 2)?.junction else panic("no candidates")
}

// The distances between each junction and the nearest of some sources.
type Survey { inward: List<Int>, outward: List<Int> }

fn Survey.round_trip(self, junction: u32) -> Int { @inward[junction] + @outward[junction] }

// `frontier` is an empty one, for each of the two searches to copy.
type Surveyor { forward: read Graph, backward: Graph, frontier: Frontier }

fn Surveyor.survey(self, sources: [u32]) -> Survey {
  claim is_settled(@backward, result.inward) and is_settled(@forward, result.outward)

  (inward, outward) = parallel.both_complete(
    () => distances_from(@backward, sources, @frontier),
    () => distances_from(@forward, sources, @frontier),
  )

  Survey { inward, outward }
}

fn distances_from(graph: Graph, sources: [u32], take frontier: Frontier) -> List<Int> {
  claim is_settled(graph, result)

  var distances = List.filled(graph.junction_count, unreached)
  for source in sources {
    distances[source] = 0
    frontier.push(0, Open { distance: 0, junction: source })
  }

  loop {
    invariant is_pending(graph, distances, frontier, -1)

    Open { distance, junction } = frontier.pop(unreached) else break
    if distance != distances[junction] { continue }
    exits = graph.exits_of(junction)
    for at, exit in exits {
      invariant is_pending(graph, distances, frontier, junction) and distances[junction] == distance
      invariant every done in exits[..at] { is_within(distances[done.to], distance, done.length) }

      further: Reached = distance + exit.length
      if further >= distances[exit.to] { continue }
      distances[exit.to] = further
      graph.exits_of(exit.to).prefetch(0)
      frontier.push(further, Open { distance: further, junction: exit.to })
    }
  }

  distances
}

fn in_units(distance: Int, unit: Int) -> u16 {
  proved require distance >= 0 and unit >= 1
  claim result == units_of(distance, unit)

  if distance == unreached { max_units } else { u16(min(distance / unit, max_units)) }
}
