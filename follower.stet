// Follows a trip for as long as it's the chosen path, with few searches.
//
// Once a trip has left the chosen path, no longer part of it is a chosen path either. So the place
// can be found by halving. Quick tests, which only notice some of the better ways, first rule out
// all that they can. One full search then usually shows that the rest is the chosen path.

part proofs/follower

import ./finder { Finder, is_gate_from }
import ./graph { Graph }
import ./hierarchy { Hierarchy }
import ./paths { Path, is_chosen, is_direct, is_trip, leads, length_of, start_of }
import ./plan { Plan }
import ./roads { far, first_bend }
import ./slopes { Gate }
import ./ways { is_within, place_at }

// These only affect speed. A quick test is made about every `stride` stops, and a loop is noticed
// if it has fewer than about `remembered`.
const stride = 16
const remembered = 256

// How far ahead a leg is first tried. It's the short horizon after a leg whose end the quick tests
// missed by more than `wide_miss`, so that a run of such legs stays cheap.
const long_horizon = 1024
const short_horizon = 8
const wide_miss = 128

// Where the car is after some of a trip's segments, and how far it has come. If it was seen to be
// in the same place earlier, `lap` is how many stops ago that was.
data Stop { place: u32 = 0, lap: u32 = u32.max_value(), driven: Int = 0 }

// The trip is the chosen path between these two stops, and no farther.
data Leg { start: Int, end: Int }

// Scratch space for one trip. Stop k is where its segment k starts.
pub type Follower {
  stops: List<Stop> = [],
  visits: [Int; remembered] = [0; remembered],  // The last stop at a place, by its low bits.
  start: Int = 0,  // The first stop of the leg that's being followed.
  legs: List<Leg> = [],  // Those that `guess_legs` found and the caller hasn't passed, last first.
  first_horizon: Size = long_horizon,
  is_guessing: Bool = false,
  guesses: Plan = Plan.new(),
  plan: Plan = Plan.new(),
  path: List<u32> = [],
}
  claim @plan.is_empty()

pub fn Follower.new() -> Follower { Follower {} }

// The trip has to be one that can be driven, and not empty.
pub fn Follower.load(edit self, graph: Graph, hierarchy: Hierarchy, trip: [u32]) {
  proved require hierarchy.is_for(graph) and is_trip(hierarchy.map(), trip)
  claim @has_stops(hierarchy, trip)

  for number in trip { hierarchy.places.prefetch(graph.segments[number].to) }
  @stops.grow_to(trip.size + 1, Stop {})
  edit stops = @stops[..]
  stops[0] = Stop { place: hierarchy.places[graph.segments[trip[0]].from] }
  @visits.fill(0)
  @first_horizon = long_horizon
  var driven = 0
  for at, number in trip {
    invariant are_stops(hierarchy, trip, stops, at)
      and driven == stops[at].driven
      and every visit in @visits { 0 <= visit <= at }

    segment = graph.segments[number]
    driven += segment.length
    place = hierarchy.places[segment.to]
    stops[at + 1] = Stop { place, driven }
    earlier = replace(edit @visits[place % remembered], at + 1)
    if stops[earlier].place == place and u32.of(at + 1 - earlier) is some(lap) {
      stops[at + 1].lap = lap
    }
  }
}

// Returns the last stop to which the trip is the chosen path from the stop `start`, or none if that
// may be too far for the hierarchy to tell.
pub fn Follower.leg_end(
  edit self,
  hierarchy: Hierarchy,
  edit finder: Finder,
  trip: [u32],
  start: Int,
) -> Int? {
  proved require @is_following(hierarchy, trip) and 0 <= start <= trip.size
  claim @is_following(hierarchy, trip)
    and if result is some(end) { is_leg(hierarchy, trip, start, end) }

  while @legs.last() is some(leg) and leg.start <= start {
    @legs.pop()
    if leg.start == start { return leg.end }
  }

  @follow(hierarchy, edit finder, trip, start)
}

// Finds most of a trip's legs at once. It first takes any leg that's as short as the chosen path to
// be that path, and then keeps those that are, since unpacking them together is faster.
pub fn Follower.guess_legs(edit self, hierarchy: Hierarchy, edit finder: Finder, trip: [u32]) {
  proved require @has_stops(hierarchy, trip)
  claim @is_following(hierarchy, trip)

  @legs.clear()
  @guesses.clear()
  @is_guessing = true
  var start = 0
  while start < trip.size {
    invariant @has_stops(hierarchy, trip)
      and @is_guessing
      and start >= 0
      and @has_guesses(hierarchy, trip)

    end = @follow(hierarchy, edit finder, trip, start) else break
    @legs.push(Leg { start, end })
    @guesses.end_leg(proof_only(hierarchy))
    start = end + 1
  }

  @is_guessing = false
  spec (guessed, guesses) = (@legs, @guesses.legs(hierarchy))
  _ = @guesses.unpack(hierarchy)
  var kept = 0
  for number in 0..@legs.size {
    invariant 0 <= kept <= number
      and @legs.size == guessed.size
      and every later in number..@legs.size { @legs[later] == guessed[later] }

    leg = @legs[number]
    if not @guesses.is_start_of(hierarchy, number, trip[leg.start..]) { continue }
    proof was_right(hierarchy, trip, leg.start, leg.end, guesses[number].segments)
    @legs[kept] = leg
    kept += 1
  }

  @legs.truncate(kept)
  @legs.reverse()
}

fn Follower.follow(
  edit self,
  hierarchy: Hierarchy,
  edit finder: Finder,
  trip: [u32],
  start: Int,
) -> Int? {
  proved require @has_stops(hierarchy, trip) and 0 <= start <= trip.size
  proved require if @is_guessing { @guesses.is_valid(hierarchy) }
  claim @keeps(old self, hierarchy)
    and if result is some(end) {
      @start == start
        and @has_matched(hierarchy, trip, end)
        and (end == trip.size or not is_direct(hierarchy.map(), trip[start..end + 1]))
    }

  @start = start
  finder.start_at(hierarchy, @stops[start].place)
  proof @starts_direct(hierarchy, trip)
  var matched = start, horizon = start
  while matched == horizon and horizon < trip.size {
    invariant matched == horizon or @is_ruled_out(hierarchy, trip, matched + 1)

    horizon = min(horizon + @first_horizon + (horizon - start), trip.size)
    end = @last_unbeaten(hierarchy, edit finder, matched, horizon, proof_only(trip))
    matched = @last_chosen(hierarchy, edit finder, trip, matched, end)
    if matched == horizon { @first_horizon = long_horizon }
    if end - matched > wide_miss { @first_horizon = short_horizon }
  }

  if matched < trip.size and @driven(matched + 1) >= far { none } else { matched }
}

inline fn Follower.driven(self, at: Int) -> Int { @stops[at].driven - @stops[@start].driven }

// Returns the last stop before the trip closes a loop, has gone too far, or could have been shorter
// by way of the core.
fn Follower.last_unbeaten(
  self,
  hierarchy: Hierarchy,
  edit finder: Finder,
  matched: Int,
  horizon: Int,
  trip: ProofOnly<List<u32>>,
) -> Int {
  proved require @is_set_up(hierarchy, finder, trip)
    and @start <= matched <= horizon <= trip.size
    and @is_near(matched)
  claim @is_set_up(hierarchy, finder, trip) and @is_limit(hierarchy, trip, matched, result, horizon)

  var end = @scan(hierarchy, edit finder, matched, horizon, trip)
  while end > matched {
    gate = @better_gate(hierarchy, edit finder, end, trip) else break
    var back = stride
    while end - back > matched and @is_beaten(hierarchy, gate, end - back, trip) {
      invariant back > 0
        and matched < end <= horizon
        and @is_near(end)
        and @is_ruled_out(hierarchy, trip, end)

      end -= back
      back *= 2
    }

    end = @narrow(hierarchy, gate, max(end - back, matched), end, trip)
  }

  end
}

inline fn Follower.better_gate(
  self,
  hierarchy: Hierarchy,
  edit finder: Finder,
  at: Int,
  trip: ProofOnly<List<u32>>,
) -> Gate? {
  proved require @is_set_up(hierarchy, finder, trip) and @start <= at <= trip.size and @is_near(at)
  claim @is_set_up(hierarchy, finder, trip)
  claim if result is some(gate) {
    @has_gate(hierarchy, gate) and @is_ruled_out(hierarchy, trip, at)
  }

  proof @loses_to(hierarchy, trip, at, @driven(at) - 1)
  finder.gate_within(hierarchy, @stops[at].place, @driven(at))
}

inline fn Follower.is_beaten(
  self,
  hierarchy: Hierarchy,
  gate: Gate,
  at: Int,
  trip: ProofOnly<List<u32>>,
) -> Bool {
  proved require @has_stops(hierarchy, trip)
    and 0 <= @start <= at <= trip.size
    and @has_gate(hierarchy, gate)
  claim if result { @is_ruled_out(hierarchy, trip, at) }

  distance = hierarchy.distance_by(gate, @stops[at].place)
  proof @loses_by(hierarchy, trip, at, gate, distance - gate.distance)
  distance < @driven(at)
}

// Goes along the trip with the quickest tests. Once it has passed a core node, they only try the
// ways from that one, which are a single row of the core's table.
fn Follower.scan(
  self,
  hierarchy: Hierarchy,
  edit finder: Finder,
  matched: Int,
  horizon: Int,
  trip: ProofOnly<List<u32>>,
) -> Int {
  proved require @is_set_up(hierarchy, finder, trip)
    and @start <= matched <= horizon <= trip.size
    and @is_near(matched)
  claim @is_set_up(hierarchy, finder, trip) and @is_limit(hierarchy, trip, matched, result, horizon)

  var passed: Gate? = none, tested = matched
  for at in matched + 1..horizon + 1 {
    invariant @is_set_up(hierarchy, finder, trip) and matched <= tested < at and @is_near(at - 1)
    invariant if passed is some(gate) { @has_gate(hierarchy, gate) }

    Stop { place, lap, .. } = @stops[at]
    proof @passes_stop(hierarchy, trip, at)
    if @driven(at) >= far or lap <= at - @start { return at - 1 }
    is_in_core = place < hierarchy.core.size
    if not is_in_core and (at - tested < stride or place >= first_bend) { continue }

    if passed is some(gate) {
      is_beaten = if is_in_core {
        proof @loses_across(hierarchy, trip, at, gate)
        gate.distance + hierarchy.core.distance(gate.node, place) < @driven(at)
      } else {
        @is_beaten(hierarchy, gate, at, trip)
      }

      if is_beaten { return @narrow(hierarchy, gate, tested, at, trip) }
    } else if is_in_core {
      passed = Gate { node: place, distance: u32(@driven(at)) }
    } else if @better_gate(hierarchy, edit finder, at, trip) is some(gate) {
      return @narrow(hierarchy, gate, tested, at, trip)
    }

    tested = at
  }

  horizon
}

// Returns the last stop from `good` on that the way through a gate doesn't beat. It beats `bad`.
fn Follower.narrow(
  self,
  hierarchy: Hierarchy,
  gate: Gate,
  take good: Int,
  take bad: Int,
  trip: ProofOnly<List<u32>>,
) -> Int {
  proved require @has_stops(hierarchy, trip) and 0 <= @start <= good < bad <= trip.size
  proved require @has_gate(hierarchy, gate) and @is_ruled_out(hierarchy, trip, bad)
  claim old good <= result < old bad and @is_ruled_out(hierarchy, trip, result + 1)

  near = @stops[good..bad + 1].last_items(2 * stride)
  for stop in near { hierarchy.slopes.outlooks.prefetch(node_or_zero(stop.place)) }
  for stop in near {
    hierarchy.slopes.prefetch_gates(node_or_zero(stop.place), :down)
  }

  for stop in near {
    hierarchy.bends.prefetch(max(Int(stop.place) - first_bend, 0))
  }

  while good + 1 < bad {
    invariant old good <= good < bad <= old bad and @is_ruled_out(hierarchy, trip, bad)

    middle = @halfway(good, bad)
    if @is_beaten(hierarchy, gate, middle, trip) { bad = middle } else { good = middle }
  }

  good
}

inline fn node_or_zero(place: u32) -> u32 { place * u32(place < first_bend) }

// Returns the last stop to which the trip is the chosen path, which is from `matched` to `end`.
fn Follower.last_chosen(
  edit self,
  hierarchy: Hierarchy,
  edit finder: Finder,
  trip: [u32],
  take matched: Int,
  take end: Int,
) -> Int {
  proved require @is_set_up(hierarchy, finder, trip) and @has_matched(hierarchy, trip, matched)
  proved require matched <= end <= trip.size and @is_near(end)
  claim @keeps(old self, hierarchy) and @start == old @start and @is_set_up(hierarchy, finder, trip)
  claim old matched <= result <= old end and @has_matched(hierarchy, trip, result)
  claim result == old end or @is_ruled_out(hierarchy, trip, result + 1)

  var goal = end, tries = 0
  while matched < end {
    invariant @start <= end <= old end and (matched >= end or matched < goal <= end)
    invariant end == old end or not is_direct(hierarchy.map(), trip[@start..end + 1])

    (shared, rejoined) = @compare(hierarchy, edit finder, trip, goal)
    matched = max(matched, shared)
    if shared < goal {
      // If the car could drive back along the trip, the better way would win half its lead sooner.
      break_even = @driven(rejoined) - (@driven(goal) - finder.distance) / 2
      end = rejoined - 1
      goal = end
      while goal > matched + 1 and @driven(goal) > break_even { goal -= 1 }
    } else {
      goal += 1
    }

    tries += 1
    if tries > 4 { goal = @halfway(matched, end + 1) }
  }

  proof if end < matched < old end {
    stays_indirect(hierarchy, trip, @start, end + 1, matched + 1)
  }

  matched
}

// Returns a stop about halfway between two others. It prefers a node, which is quicker to test.
fn Follower.halfway(self, low: Int, high: Int) -> Int {
  claim if 0 <= low < high - 1 { low < result < high }

  middle = (low + high) / 2
  for at in [middle, middle + 1, middle - 1] {
    if low < at < high and @stops[at].place < first_bend { return at }
  }

  middle
}

// Compares the trip with the chosen path between two of its stops. It returns the stop where they
// part and the stop from which they're the same again, or `end` for both if they never part.
fn Follower.compare(
  edit self,
  hierarchy: Hierarchy,
  edit finder: Finder,
  trip: [u32],
  end: Int,
) -> (Int, Int) {
  spec shared = result.0
  spec rejoined = result.1
  proved require @is_set_up(hierarchy, finder, trip)
    and @start <= end <= trip.size
    and @is_near(end)
  proved require if @is_guessing { @guesses.is_valid(hierarchy) }
  claim @keeps(old self, hierarchy) and @start == old @start and @is_set_up(hierarchy, finder, trip)
  claim shared <= end and @has_matched(hierarchy, trip, shared)
  claim shared == end
    or (identical(@guesses, old @guesses)
      and @start < rejoined <= end
      and not is_direct(hierarchy.map(), trip[@start..rejoined]))

  goal = @stops[end].place
  if not finder.search(hierarchy, goal, u32(@driven(end))) { panic("the trip is a path") }

  proof @drives(hierarchy, trip, end)
  if @is_guessing and finder.distance == @driven(end) {
    @guesses.restart_leg(proof_only(hierarchy))
    finder.add_path(hierarchy, edit @guesses, proof_only(goal))
    return (end, end)
  }

  finder.add_path(hierarchy, edit @plan, proof_only(goal))
  @plan.spell(hierarchy, edit @path)
  leg = trip[@start..end]
  if @path == leg { return (end, end) }
  (same_start, same_end) = (leg.common_prefix(@path).size, leg.common_suffix(@path).size)
  proof parts_from(hierarchy, @stops[@start].place, leg, @path, goal, same_start, same_end)
  (@start + same_start, end - same_end)
}
