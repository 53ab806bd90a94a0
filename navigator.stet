// Finds chosen paths in any network. It uses the hierarchy where it can, and otherwise the slower
// search, which works at any distance and for any shape of network.

import ./finder { Finder }
import ./follower { Follower }
import ./graph { Graph }
import ./hierarchy { Hierarchy }
import ./network { Network }
import ./plan { Plan }
import ./search { Search }

type Shortcuts {
  hierarchy: Frozen<Hierarchy>,
  finder: Finder,
  follower: Follower,
  places: List<u32> = [],
  plan: Plan = Plan.new(),
}

// Scratch space for one network. `search` is made when it's first needed, as it seldom is.
pub type Navigator { shortcuts: Shortcuts?, search: Search?, ends: List<u32> = [] }

pub fn Navigator.new(network: Network) -> Navigator {
  hierarchy = network.hierarchy
    else return Navigator { shortcuts: none, search: Search.new(network.graph) }
  shortcuts = Shortcuts { hierarchy, finder: Finder.new(hierarchy), follower: Follower.new() }

  // If long paths are likely, the slower search is made now so that a codec's copies share it.
  search = if hierarchy.coverage == :short_paths { Search.new(network.graph) } else { none }
  Navigator { shortcuts, search }
}

fn Navigator.slowly<T>(edit self, graph: Graph, job: fn(edit Search) -> T) -> T {
  if @search is none { @search = Search.new(graph) }
  edit search = @search else panic("it was just made")
  job(edit search)
}

// Returns the trip that takes the chosen paths from `start` to `end` by way of some segments, or
// none if one of those paths doesn't exist.
pub fn Navigator.trip(
  edit self,
  graph: Graph,
  start: u32,
  waypoints: [u32],
  end: u32,
) -> List<u32>? {
  @ends.clear()
  @ends.push(start)
  for number in waypoints {
    @ends.extend([graph.segments[number].from, graph.segments[number].to])
  }

  @ends.push(end)
  if edit @shortcuts is some(fast) {
    found = fast.trip(@ends, waypoints)
    if found is not none or fast.hierarchy.coverage == :every_path { return found }
  }

  var trip = List<u32>()
  for leg in 0..=waypoints.size {
    (from, to) = (@ends[2 * leg], @ends[2 * leg + 1])
    if not @slowly(graph, (edit search) => search.append_path(graph, from, to, edit trip)) {
      return none
    }

    trip.push(waypoints.get(leg) else break)
  }

  trip
}

// `ends` has the junctions where each leg starts and ends.
fn Shortcuts.trip(edit self, ends: [u32], waypoints: [u32]) -> List<u32>? {
  @places.clear()
  for junction in ends { @places.push(@hierarchy.places[junction]) }
  @hierarchy.prefetch(@places)

  @plan.clear()
  for leg in 0..=waypoints.size {
    @finder.start_at(@hierarchy, @places[2 * leg])
    if not @finder.search(@hierarchy, @places[2 * leg + 1]) { return none }
    @finder.add_path(@hierarchy, edit @plan.parts)
    @plan.end_leg()
  }

  var trip = List<u32>()
  trip.reserve_exact(@plan.unpack(@hierarchy) + waypoints.size)
  for leg in 0..=waypoints.size {
    @plan.append_leg(@hierarchy, leg, edit trip)
    trip.push(waypoints.get(leg) else break)
  }

  trip
}

// Returns the segments by which a trip left the chosen path. It has to be one that can be driven,
// and not empty.
pub fn Navigator.waypoints(edit self, graph: Graph, trip: [u32]) -> List<u32> {
  if edit @shortcuts is some(fast) {
    fast.follower.load(graph, fast.hierarchy, trip)
    fast.follower.guess_legs(fast.hierarchy, edit fast.finder, trip)
  }

  var waypoints = List<u32>(), at = 0
  while at < trip.size {
    at = @leg_end(graph, trip, at)
    waypoints.push(trip.get(at) else break)
    at += 1
  }

  waypoints
}

fn Navigator.leg_end(edit self, graph: Graph, trip: [u32], start: Int) -> Int {
  if edit @shortcuts is some(fast) {
    if fast.follower.leg_end(fast.hierarchy, edit fast.finder, trip, start) is some(end) {
      return end
    }
  }

  start + @slowly(graph, (edit search) => search.matching_size(graph, trip[start..]))
}
