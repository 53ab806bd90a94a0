// Finds chosen paths in any network, and decides which search runs. It tries these in turn:
//
//   the fast search     It uses the hierarchy, and finds every path that's shorter than `far`. A
//                       network that's too unlike roads has no hierarchy.
//   the scout           It only says whether there's a path at all. The slower search would have to
//                       try every road that it can reach to learn that there's none.
//   the slower search   It works at any distance and for any shape of network, but is costly to set
//                       up. guesses.stet says whether that's worth doing before it's needed.

part proofs/navigator

import ./districts { Scout }
import ./finder { Finder }
import ./follower { Follower, is_leg }
import ./graph { Graph, Segment }
import ./hierarchy { Hierarchy }
import ./legs { Legs, are_legs, are_waypoints, follows, joined, leg_goal, leg_start }
import ./network { Network }
import ./ways { is_within }
import ./roads { far }
import ./paths { Path, end_of, is_chosen, is_direct, is_direct_for, is_trip, leads, start_of }
import ./plan { Plan }
import ./search { Search }

// Scratch space for finding paths in the hierarchy.
type FastSearch {
  hierarchy: Frozen<Hierarchy>,
  finder: Finder,
  follower: Follower,
  places: List<u32> = [],
  plan: Plan = Plan.new(),
}

// Scratch space for one network. `search` is made when it's first needed, as it seldom is.
pub type Navigator { fast: FastSearch?, scout: Scout?, search: Search?, ends: List<u32> = [] }

pub spec fn Navigator.is_for(self, graph: Graph) -> Bool {
  (if @search is some(search) { search.is_for(graph) })
    and (if @scout is some(scout) { scout.is_for(graph) })
    and if @fast is some(fast) { fast.hierarchy.is_for(graph) }
}

pub fn Navigator.new(network: Network) -> Navigator {
  claim result.is_for(network.graph)

  scout = if network.districts is some(districts) { Scout.new(districts) } else { none }
  hierarchy = network.hierarchy
    else return Navigator { fast: none, scout, search: Search.new(network.graph) }
  fast = FastSearch { hierarchy, finder: Finder.new(hierarchy), follower: Follower.new() }

  // If long paths are likely, the slower search is made now so that a codec's copies share it.
  search = if hierarchy.long_paths == :likely { Search.new(network.graph) } else { none }
  Navigator { fast, scout, search }
}

pub spec fn Navigator.has_search(self) -> Bool { @search is not none }

// This surveys the whole network, unless it's been done. Copies that are made later share the work.
pub fn Navigator.set_up_search(edit self, graph: Graph) {
  proved require @is_for(graph)
  claim @is_for(graph) and @has_search()

  if @search is none { @search = Search.new(graph) }
}

// Returns the trip that takes the chosen paths from `start` to `end` by way of some segments, or
// none if one of those paths doesn't exist.
pub fn Navigator.trip(
  edit self,
  graph: Graph,
  start: u32,
  waypoints: [u32],
  end: u32,
) -> List<u32>? {
  proved require @is_for(graph)
  claim @is_for(graph)
  claim is_answer(graph.segments, start, waypoints, end, result)

  @find_ends(graph, start, waypoints, end)
  if edit @fast is some(fast) {
    found = fast.trip(@ends, waypoints)
    proof is_hierarchys_answer(graph, fast.hierarchy, start, waypoints, end, @ends, found)

    // If it found no trip, there may still be one with a leg that's too long for it.
    if found is not none or fast.hierarchy.long_paths == :impossible { return found }
  }

  if not @may_have_paths(proof_only(graph)) { return none }
  @set_up_search(graph)
  edit search = @search else panic("it was just set up")
  trip_by_slower_search(edit search, graph, start, waypoints, end, @ends)
}

// Returns false if the scout finds that one of the legs has no path.
fn Navigator.may_have_paths(edit self, graph: ProofOnly<Graph>) -> Bool {
  proved require @is_for(graph)
  claim @is_for(graph) and @ends == old @ends
  claim result or any leg in 0..@ends.size / 2 {
    every way: Path {
      not leads(graph.segments, @ends[2 * leg], way.segments, @ends[2 * leg + 1])
    }
  }

  edit scout = @scout else return true
  for leg in 0..@ends.size / 2 {
    if not scout.can_reach(graph, @ends[2 * leg], @ends[2 * leg + 1]) { return false }
  }

  true
}

fn trip_by_slower_search(
  edit search: Search,
  graph: Graph,
  start: u32,
  waypoints: [u32],
  end: u32,
  ends: [u32],
) -> List<u32>? {
  proved require search.is_for(graph) and are_ends(graph.segments, start, waypoints, end, ends)
  claim search.is_for(graph) and is_answer(graph.segments, start, waypoints, end, result)

  var trip = List<u32>()
  spec var done = List<Path>()
  for leg in 0..waypoints.size + 1 {
    invariant done.size == leg and are_legs(graph.segments, start, waypoints, end, done)
    invariant trip == joined(done, waypoints[..min(leg, waypoints.size)])

    (from, to) = (ends[2 * leg], ends[2 * leg + 1])
    spec before = trip
    if not search.append_path(graph, from, to, edit trip) { return none }

    spec done += [Path { segments: trip[before.size..] }]
    if waypoints.get(leg) is some(waypoint) { trip.push(waypoint) }
  }

  proof legs.all_legs(graph.segments, start, waypoints, end, done)
  trip
}

// It's the trip that follows the waypoints, or none if no trip does.
pub spec fn is_answer(
  map: [Segment],
  start: Int,
  waypoints: [u32],
  end: Int,
  found: List<u32>?,
) -> Bool {
  if found is some(trip) {
    follows(map, start, waypoints, end, trip)
  } else {
    every trip: Path { not follows(map, start, waypoints, end, trip.segments) }
  }
}

// Lists the junctions where each leg starts and ends.
inline fn Navigator.find_ends(edit self, graph: Graph, start: u32, waypoints: [u32], end: u32) {
  claim are_ends(graph.segments, start, waypoints, end, @ends)
  claim identical(self, Navigator { ..old self, ends: @ends })

  @ends.clear()
  @ends.push(start)
  for number in waypoints {
    @ends.extend([graph.segments[number].from, graph.segments[number].to])
  }

  @ends.push(end)
}

spec fn are_ends(map: [Segment], start: Int, waypoints: [u32], end: Int, ends: [u32]) -> Bool {
  ends.size == 2 * waypoints.size + 2
    and (every waypoint in waypoints { waypoint < map.size })
    and every leg in 0..=waypoints.size {
      ends[2 * leg] == leg_start(map, start, waypoints, leg)
        and ends[2 * leg + 1] == leg_goal(map, waypoints, end, leg)
    }
}

// `ends` has the junctions where each leg starts and ends.
fn FastSearch.trip(edit self, ends: [u32], waypoints: [u32]) -> List<u32>? {
  proved require ends.size == 2 * waypoints.size + 2
  claim identical(@hierarchy, old @hierarchy) and is_found(@hierarchy, ends, waypoints, result)

  @places.clear()
  for at, junction in ends {
    invariant @places.size == at
      and every done in 0..at { @hierarchy.places.get(ends[done]) == @places[done] }

    @places.push(@hierarchy.places[junction])
  }

  @hierarchy.prefetch(@places)

  @plan.clear()
  for leg in 0..waypoints.size + 1 {
    invariant @plan.is_valid(@hierarchy)
      and @plan.open_leg(@hierarchy) == []
      and @plan.legs(@hierarchy).size == leg
    invariant join_ends(@hierarchy, ends, @plan.legs(@hierarchy))

    (from, to) = (@places[2 * leg], @places[2 * leg + 1])
    @finder.start_at(@hierarchy, from)
    if not @finder.search(@hierarchy, to) { return none }
    @finder.add_path(@hierarchy, edit @plan, proof_only(to))
    @plan.end_leg(proof_only(@hierarchy.value))
  }

  spec found = @plan.legs(@hierarchy)
  var trip = List<u32>()
  trip.reserve_exact(@plan.unpack(@hierarchy) + waypoints.size)
  for leg in 0..waypoints.size + 1 {
    invariant trip == joined(found[..leg], waypoints[..min(leg, waypoints.size)])

    @plan.append_leg(@hierarchy, leg, edit trip)
    if waypoints.get(leg) is some(waypoint) { trip.push(waypoint) }
  }

  trip
}

// Returns the segments by which a trip left the chosen path. It has to be one that can be driven,
// and not empty. Returns none if it needs the slower search, and that hasn't been set up.
pub fn Navigator.waypoints(edit self, graph: Graph, trip: [u32]) -> List<u32>? {
  spec map = graph.segments
  proved require @is_for(graph) and is_trip(map, trip)
  claim @is_for(graph) and @has_search() == (old self).has_search()
  claim if result is some(found) { are_waypoints(map, trip, found) } else { not @has_search() }

  if edit @fast is some(fast) {
    proof keeps_trip(graph, fast.hierarchy, trip)
    fast.follower.load(graph, fast.hierarchy, trip)
    fast.follower.guess_legs(fast.hierarchy, edit fast.finder, trip)
  }

  var waypoints = List<u32>(), at = 0
  spec var done = List<Path>()
  while at < trip.size {
    // So far, each waypoint is where the trip left the chosen path.
    invariant legs.is_split_to(map, trip, at, done, waypoints)

    end = try @leg_end(graph, trip, at)
    proof legs.split_again(map, trip, at, done, waypoints, end)
    spec done += [Path { segments: trip[at..min(max(at, end), trip.size)] }]
    waypoints.push(trip.get(end) else return waypoints)
    at = end + 1
  }

  proof legs.split_again(map, trip, at, done, waypoints, at)
  waypoints
}

fn Navigator.leg_end(edit self, graph: Graph, trip: [u32], start: Int) -> Size? {
  proved require @is_for(graph) and is_trip(graph.segments, trip) and 0 <= start < trip.size
  proved require @is_following(trip)
  claim @is_for(graph) and @is_following(trip) and @has_search() == (old self).has_search()
  claim if result is some(end) {
    is_direct_for(graph.segments, trip[start..], end - start)
  } else {
    not @has_search()
  }

  if edit @fast is some(fast) {
    if fast.follower.leg_end(fast.hierarchy, edit fast.finder, trip, start) is some(end) {
      proof keeps_leg(graph, fast.hierarchy, trip, start, end)
      return end
    }
  }

  proof paths.start_is_trip(graph.segments, trip, start)
  edit search = @search else return none
  start + search.matching_size(graph, trip[start..])
}
