// Follows a trip for as long as it's the chosen path, with few searches.
//
// Once a trip has left the chosen path, no longer part of it is a chosen path either. So the place
// can be found by halving. That's first done with the quick test of whether a way through the core
// is shorter, and then one full search usually shows that the answer is right.

import ./finder { Finder }
import ./graph { Graph }
import ./hierarchy { Hierarchy }
import ./roads { Piece, far, first_bend }

// The most nodes between two of the first, coarse tests. It only affects speed.
const stride = 8

// Where the car is after some of a trip's segments, and how far it has come.
data Stop { place: u32 = 0, driven: Int = 0 }

// Scratch space for one trip. Stop k is where its segment k starts.
pub type Follower {
  stops: List<Stop> = [],
  nodes: List<Int> = [],  // The positions of the stops at nodes, in the leg that's being followed.
  pieces: List<Piece> = [],
  path: List<u32> = [],
}

pub fn Follower.new() -> Follower { Follower {} }

// The trip has to be one that can be driven, and not empty.
pub fn Follower.load(edit self, graph: Graph, hierarchy: Hierarchy, trip: [u32]) {
  @stops.grow_to(trip.size + 1, Stop {})
  @stops[0] = Stop { place: hierarchy.places[graph.segments[trip[0]].from] }
  var driven = 0
  for at, number in trip {
    segment = graph.segments[number]
    driven += segment.length
    @stops[at + 1] = Stop { place: hierarchy.places[segment.to], driven }
  }
}

// Returns the last stop to which the trip is the chosen path from the stop `start`, or none if that
// may be too far for the hierarchy to tell.
pub fn Follower.leg_end(
  edit self,
  hierarchy: Hierarchy,
  edit finder: Finder,
  trip: [u32],
  start: Int,
) -> Int? {
  finder.start_at(hierarchy, @stops[start].place)
  var end = @last_unbeaten(hierarchy, edit finder, start, trip.size)

  var matched = start, goal = end
  while matched < end {
    (shared, rejoined) = @compare(hierarchy, edit finder, trip, start, goal)
    matched = max(matched, shared)
    if shared < goal { end = rejoined - 1 }
    goal = @halfway(matched, end + 1)
  }

  if end < trip.size and @driven(start, end + 1) >= far { none } else { end }
}

inline fn Follower.driven(self, start: Int, end: Int) -> Int {
  @stops[end].driven - @stops[start].driven
}

// Returns the last stop before the trip turns around, has gone too far, or could have been shorter
// by way of the core.
fn Follower.last_unbeaten(
  edit self,
  hierarchy: Hierarchy,
  edit finder: Finder,
  start: Int,
  last: Int,
) -> Int {
  @nodes.clear()
  var good = start, bad = start + 1, tested = 0
  while bad <= last {
    place = @stops[bad].place
    if @driven(start, bad) >= far or place == @stops[max(bad - 2, start)].place { break }
    @nodes.push(bad)
    @nodes.truncate(@nodes.size - Int(place >= first_bend))
    if (place < hierarchy.core.size) | (@nodes.size - tested == stride) {
      if @is_beaten(hierarchy, finder, start, bad) {
        return @narrow(hierarchy, finder, start, good, bad, tested)
      }

      (good, tested) = (bad, @nodes.size)
    }

    bad += 1
  }

  if good == bad - 1 or not @is_beaten(hierarchy, finder, start, bad - 1) { return bad - 1 }
  @narrow(hierarchy, finder, start, good, bad - 1, tested)
}

fn Follower.narrow(
  self,
  hierarchy: Hierarchy,
  finder: Finder,
  start: Int,
  take good: Int,
  take bad: Int,
  tested: Int,
) -> Int {
  for at in @nodes[tested..] { hierarchy.slopes.prefetch_above(@stops[at].place) }
  while good + 1 < bad {
    middle = @halfway(good, bad)
    if @is_beaten(hierarchy, finder, start, middle) { bad = middle } else { good = middle }
  }

  good
}

inline fn Follower.is_beaten(
  self,
  hierarchy: Hierarchy,
  finder: Finder,
  start: Int,
  end: Int,
) -> Bool {
  finder.distance_through_core(hierarchy, @stops[end].place) < @driven(start, end)
}

// Returns a stop about halfway between two others. It prefers a node, which is quicker to test.
fn Follower.halfway(self, low: Int, high: Int) -> Int {
  middle = (low + high) / 2
  for at in [middle, middle + 1, middle - 1] {
    if low < at < high and @stops[at].place < first_bend { return at }
  }

  middle
}

// Compares the trip with the chosen path between two of its stops. It returns the stop where they
// part and the stop from which they're the same again, or `end` for both if they never part.
fn Follower.compare(
  edit self,
  hierarchy: Hierarchy,
  edit finder: Finder,
  trip: [u32],
  start: Int,
  end: Int,
) -> (Int, Int) {
  if not finder.search(hierarchy, @stops[end].place, u32(@driven(start, end))) {
    panic("the trip is a path")
  }

  @pieces.clear()
  finder.add_path(hierarchy, edit @pieces)
  @path.clear()
  @path.reserve(hierarchy.prefetch_segments(@pieces))
  hierarchy.spell(@pieces, edit @path)
  leg = trip[start..end]
  if @path == leg { return (end, end) }
  (start + leg.common_prefix(@path).size, end - leg.common_suffix(@path).size)
}
