// Follows a trip for as long as it's the chosen path, with few searches.
//
// Once a trip has left the chosen path, no longer part of it is a chosen path either. So the place
// can be found by halving. Quick tests, which only notice some of the better ways, first rule out
// all that they can. One full search then usually shows that the rest is the chosen path.

import ./finder { Finder }
import ./graph { Graph }
import ./hierarchy { Hierarchy }
import ./plan { Plan }
import ./roads { far, first_bend }
import ./slopes { Gate }

// These only affect speed. A quick test is made about every `stride` stops, and a loop is noticed
// if it has fewer than about `remembered`.
const stride = 16
const remembered = 256

// How far ahead a leg is first tried. It's the short horizon after a leg whose end the quick tests
// missed by more than `wide_miss`, so that a run of such legs stays cheap.
const long_horizon = 1024
const short_horizon = 8
const wide_miss = 128

// Where the car is after some of a trip's segments, and how far it has come. If it was seen to be
// in the same place earlier, `lap` is how many stops ago that was.
data Stop { place: u32 = 0, lap: u32 = u32.max_value(), driven: Int = 0 }

// The trip is the chosen path between these two stops, and no farther.
data Leg { start: Int, end: Int }

// Scratch space for one trip. Stop k is where its segment k starts.
pub type Follower {
  stops: List<Stop> = [],
  visits: [Int; remembered] = [0; remembered],  // The last stop at a place, by its low bits.
  start: Int = 0,  // The first stop of the leg that's being followed.
  legs: List<Leg> = [],  // Those that `guess_legs` found and the caller hasn't passed, last first.
  first_horizon: Int = long_horizon,
  is_guessing: Bool = false,
  guesses: Plan = Plan.new(),
  plan: Plan = Plan.new(),
  path: List<u32> = [],
}

pub fn Follower.new() -> Follower { Follower {} }

// The trip has to be one that can be driven, and not empty.
pub fn Follower.load(edit self, graph: Graph, hierarchy: Hierarchy, trip: [u32]) {
  for number in trip { hierarchy.places.prefetch(graph.segments[number].to) }
  @stops.grow_to(trip.size + 1, Stop {})
  edit stops = @stops[..]
  stops[0] = Stop { place: hierarchy.places[graph.segments[trip[0]].from] }
  @visits.fill(0)
  @first_horizon = long_horizon
  var driven = 0
  for at, number in trip {
    segment = graph.segments[number]
    driven += segment.length
    place = hierarchy.places[segment.to]
    stops[at + 1] = Stop { place, driven }
    earlier = replace(edit @visits[place % remembered], at + 1)
    if stops[earlier].place == place and u32.of(at + 1 - earlier) is some(lap) {
      stops[at + 1].lap = lap
    }
  }
}

// Returns the last stop to which the trip is the chosen path from the stop `start`, or none if that
// may be too far for the hierarchy to tell.
pub fn Follower.leg_end(
  edit self,
  hierarchy: Hierarchy,
  edit finder: Finder,
  trip: [u32],
  start: Int,
) -> Int? {
  while @legs.last() is some(leg) and leg.start <= start {
    @legs.pop()
    if leg.start == start { return leg.end }
  }

  @follow(hierarchy, edit finder, trip, start)
}

// Finds most of a trip's legs at once. It first takes any leg that's as short as the chosen path to
// be that path, and then keeps those that are, since unpacking them together is faster.
pub fn Follower.guess_legs(edit self, hierarchy: Hierarchy, edit finder: Finder, trip: [u32]) {
  @legs.clear()
  @guesses.clear()
  @is_guessing = true
  var start = 0
  while start < trip.size and @follow(hierarchy, edit finder, trip, start) is some(end) {
    @legs.push(Leg { start, end })
    @guesses.end_leg()
    start = end + 1
  }

  @is_guessing = false
  _ = @guesses.unpack(hierarchy)
  var number = -1
  @legs.retain(leg => {
    number += 1
    @guesses.is_start_of(hierarchy, number, trip[leg.start..])
  })

  @legs.reverse()
}

fn Follower.follow(
  edit self,
  hierarchy: Hierarchy,
  edit finder: Finder,
  trip: [u32],
  start: Int,
) -> Int? {
  @start = start
  finder.start_at(hierarchy, @stops[start].place)
  var matched = start, horizon = start
  while matched == horizon and horizon < trip.size {
    horizon = min(horizon + @first_horizon + (horizon - start), trip.size)
    end = @last_unbeaten(hierarchy, edit finder, matched, horizon)
    matched = @last_chosen(hierarchy, edit finder, trip, matched, end)
    if matched == horizon { @first_horizon = long_horizon }
    if end - matched > wide_miss { @first_horizon = short_horizon }
  }

  if matched < trip.size and @driven(matched + 1) >= far { none } else { matched }
}

inline fn Follower.driven(self, at: Int) -> Int { @stops[at].driven - @stops[@start].driven }

// Returns the last stop before the trip closes a loop, has gone too far, or could have been shorter
// by way of the core.
fn Follower.last_unbeaten(
  self,
  hierarchy: Hierarchy,
  edit finder: Finder,
  matched: Int,
  horizon: Int,
) -> Int {
  var end = @scan(hierarchy, edit finder, matched, horizon)
  while end > matched and @better_gate(hierarchy, edit finder, end) is some(gate) {
    var back = stride
    while end - back > matched and @is_beaten(hierarchy, gate, end - back) {
      end -= back
      back *= 2
    }

    end = @narrow(hierarchy, gate, max(end - back, matched), end)
  }

  end
}

inline fn Follower.better_gate(self, hierarchy: Hierarchy, edit finder: Finder, at: Int) -> Gate? {
  finder.gate_within(hierarchy, @stops[at].place, @driven(at))
}

inline fn Follower.is_beaten(self, hierarchy: Hierarchy, gate: Gate, at: Int) -> Bool {
  distance = hierarchy.distance_by(gate, @stops[at].place)
  distance < @driven(at)
}

// Goes along the trip with the quickest tests. Once it has passed a core node, they only try the
// ways from that one, which are a single row of the core's table.
fn Follower.scan(
  self,
  hierarchy: Hierarchy,
  edit finder: Finder,
  matched: Int,
  horizon: Int,
) -> Int {
  var passed: Gate? = none, tested = matched
  for at in matched + 1..=horizon {
    Stop { place, lap, .. } = @stops[at]
    if @driven(at) >= far or lap <= at - @start { return at - 1 }
    is_in_core = place < hierarchy.core.size
    if not is_in_core and (at - tested < stride or place >= first_bend) { continue }

    if passed is some(gate) {
      is_beaten = if is_in_core {
        gate.distance + hierarchy.core.distance(gate.node, place) < @driven(at)
      } else {
        @is_beaten(hierarchy, gate, at)
      }

      if is_beaten { return @narrow(hierarchy, gate, tested, at) }
    } else if is_in_core {
      passed = Gate { node: place, distance: u32(@driven(at)) }
    } else if @better_gate(hierarchy, edit finder, at) is some(gate) {
      return @narrow(hierarchy, gate, tested, at)
    }

    tested = at
  }

  horizon
}

// Returns the last stop from `good` on that the way through a gate doesn't beat. It beats `bad`.
fn Follower.narrow(self, hierarchy: Hierarchy, gate: Gate, take good: Int, take bad: Int) -> Int {
  near = @stops[good..bad + 1].last_items(2 * stride)
  for stop in near { hierarchy.slopes.outlooks.prefetch(node_or_zero(stop.place)) }
  for stop in near {
    hierarchy.slopes.prefetch_gates(node_or_zero(stop.place), :down)
  }

  for stop in near {
    hierarchy.bends.prefetch(max(Int(stop.place) - first_bend, 0))
  }

  while good + 1 < bad {
    middle = @halfway(good, bad)
    if @is_beaten(hierarchy, gate, middle) { bad = middle } else { good = middle }
  }

  good
}

inline fn node_or_zero(place: u32) -> u32 { place * u32(place < first_bend) }

// Returns the last stop to which the trip is the chosen path, which is from `matched` to `end`.
fn Follower.last_chosen(
  edit self,
  hierarchy: Hierarchy,
  edit finder: Finder,
  trip: [u32],
  take matched: Int,
  take end: Int,
) -> Int {
  var goal = end, tries = 0
  while matched < end {
    (shared, rejoined) = @compare(hierarchy, edit finder, trip, goal)
    matched = max(matched, shared)
    if shared < goal {
      // If the car could drive back along the trip, the better way would win half its lead sooner.
      break_even = @driven(rejoined) - (@driven(goal) - finder.distance) / 2
      end = rejoined - 1
      goal = end
      while goal > matched + 1 and @driven(goal) > break_even { goal -= 1 }
    } else {
      goal += 1
    }

    tries += 1
    if tries > 4 { goal = @halfway(matched, end + 1) }
  }

  matched
}

// Returns a stop about halfway between two others. It prefers a node, which is quicker to test.
fn Follower.halfway(self, low: Int, high: Int) -> Int {
  middle = (low + high) / 2
  for at in [middle, middle + 1, middle - 1] {
    if low < at < high and @stops[at].place < first_bend { return at }
  }

  middle
}

// Compares the trip with the chosen path between two of its stops. It returns the stop where they
// part and the stop from which they're the same again, or `end` for both if they never part.
fn Follower.compare(
  edit self,
  hierarchy: Hierarchy,
  edit finder: Finder,
  trip: [u32],
  end: Int,
) -> (Int, Int) {
  if not finder.search(hierarchy, @stops[end].place, u32(@driven(end))) {
    panic("the trip is a path")
  }

  if @is_guessing and finder.distance == @driven(end) {
    @guesses.restart_leg()
    finder.add_path(hierarchy, edit @guesses.parts)
    return (end, end)
  }

  finder.add_path(hierarchy, edit @plan.parts)
  @plan.spell(hierarchy, edit @path)
  leg = trip[@start..end]
  if @path == leg { return (end, end) }
  (@start + leg.common_prefix(@path).size, end - leg.common_suffix(@path).size)
}
