// Why the quick tests and the guesses end a leg where the full search would.

part of follower

// The trip is the chosen path between these two stops, and no farther.
pub spec fn is_leg(hierarchy: Hierarchy, trip: [u32], start: Int, end: Int) -> Bool {
  0 <= start <= end <= trip.size
    and is_direct(hierarchy.map(), trip[start..end])
    and (end == trip.size or not is_direct(hierarchy.map(), trip[start..end + 1]))
}

spec fn place_of(hierarchy: Hierarchy, trip: [u32], at: Int) -> Int {
  place_at(hierarchy.map(), start_of(hierarchy.map(), trip), trip, at)
}

spec fn are_stops(hierarchy: Hierarchy, trip: [u32], stops: [Stop], last: Int) -> Bool {
  last < stops.size and last <= trip.size and every at in 0..last + 1 {
    stop = stops[at]
    stop.place == place_of(hierarchy, trip, at)
      and stop.driven == length_of(hierarchy.map(), trip[..at])
      and (stop.lap == u32.max_value()
        or (0 < stop.lap <= at and stops[at - stop.lap].place == stop.place))
  }
}

pub spec fn Follower.has_stops(self, hierarchy: Hierarchy, trip: [u32]) -> Bool {
  is_trip(hierarchy.map(), trip) and are_stops(hierarchy, trip, @stops, trip.size)
}

// The trip has been loaded, and the guesses that were kept are right.
pub spec fn Follower.is_following(self, hierarchy: Hierarchy, trip: [u32]) -> Bool {
  @has_stops(hierarchy, trip)
    and not @is_guessing
    and every leg in @legs { is_leg(hierarchy, trip, leg.start, leg.end) }
}

spec fn Follower.is_set_up(self, hierarchy: Hierarchy, finder: Finder, trip: [u32]) -> Bool {
  @has_stops(hierarchy, trip)
    and 0 <= @start <= trip.size
    and finder.is_from(hierarchy, @stops[@start].place)
}

spec fn Follower.keeps(self, before: Follower, hierarchy: Hierarchy) -> Bool {
  @stops == before.stops
    and @legs == before.legs
    and @is_guessing == before.is_guessing
    and if @is_guessing {
      @guesses.is_valid(hierarchy) and @guesses.legs(hierarchy) == before.guesses.legs(hierarchy)
    }
}

spec fn Follower.has_gate(self, hierarchy: Hierarchy, gate: Gate) -> Bool {
  @stops.get(@start) is some(stop) and is_gate_from(hierarchy, stop.place, gate)
}

// The leg is shorter than `far` at this stop, and at all before it.
spec fn Follower.is_near(self, at: Int) -> Bool {
  0 <= @start <= at < @stops.size
    and every k in @start..at + 1 { @stops[k].driven - @stops[@start].driven < far }
}

spec fn Follower.is_ruled_out(self, hierarchy: Hierarchy, trip: [u32], at: Int) -> Bool {
  0 <= @start <= at <= trip.size
    and at < @stops.size
    and (@stops[at].driven - @stops[@start].driven >= far
      or not is_direct(hierarchy.map(), trip[@start..at]))
}

spec fn Follower.is_limit(
  self,
  hierarchy: Hierarchy,
  trip: [u32],
  matched: Int,
  end: Int,
  horizon: Int,
) -> Bool {
  matched <= end <= horizon
    and @is_near(end)
    and (end == horizon or @is_ruled_out(hierarchy, trip, end + 1))
}

// The guess is the chosen path between two stops, and the trip is no longer.
spec fn is_guess(hierarchy: Hierarchy, trip: [u32], start: Int, end: Int, guess: [u32]) -> Bool {
  map = hierarchy.map()
  0 <= start <= end <= trip.size
    and is_chosen(map, place_of(hierarchy, trip, start), guess, place_of(hierarchy, trip, end))
    and length_of(map, guess) == length_of(map, trip[start..end])
}

spec fn Follower.has_matched(self, hierarchy: Hierarchy, trip: [u32], end: Int) -> Bool {
  0 <= @start <= end <= trip.size
    and (not @is_guessing or @guesses.is_valid(hierarchy))
    and (is_direct(hierarchy.map(), trip[@start..end])
      or (@is_guessing and is_guess(hierarchy, trip, @start, end, @guesses.open_leg(hierarchy))))
}

spec fn may_be_leg(hierarchy: Hierarchy, trip: [u32], start: Int, end: Int, guess: [u32]) -> Bool {
  is_leg(hierarchy, trip, start, end)
    or (is_guess(hierarchy, trip, start, end, guess)
      and (end == trip.size or not is_direct(hierarchy.map(), trip[start..end + 1])))
}

spec fn Follower.has_guesses(self, hierarchy: Hierarchy, trip: [u32]) -> Bool {
  guesses = @guesses.legs(hierarchy)
  @guesses.is_valid(hierarchy) and guesses.size == @legs.size and every k, leg in @legs {
    may_be_leg(hierarchy, trip, leg.start, leg.end, guesses[k].segments)
  }
}

proof fn is_between(hierarchy: Hierarchy, trip: [u32], start: Int, end: Int) {
  spec map = hierarchy.map()
  spec from = place_of(hierarchy, trip, start)
  spec to = place_of(hierarchy, trip, end)

  require is_trip(map, trip) and 0 <= start <= end <= trip.size

  claim leads(map, from, trip[start..end], to)
    and is_direct(map, trip[start..end]) == is_chosen(map, from, trip[start..end], to)
  claim length_of(map, trip[start..end])
    == length_of(map, trip[..end]) - length_of(map, trip[..start])
  claim length_of(map, trip[start..end]) >= end - start

  spec first = start_of(map, trip)
  ways.cut(map, first, trip, paths.end_of(map, first, trip), end)
  ways.cut(map, first, trip[..end], to, start)
  ways.is_long_enough(map, from, trip[start..end], to)
}

proof fn Follower.drives(self, hierarchy: Hierarchy, trip: [u32], at: Int) {
  require @has_stops(hierarchy, trip) and 0 <= @start <= at <= trip.size

  spec map = hierarchy.map()
  spec from = @stops[@start].place
  spec to = @stops[at].place
  spec driven = @stops[at].driven - @stops[@start].driven
  claim from == place_of(hierarchy, trip, @start)
    and to == place_of(hierarchy, trip, at)
    and driven >= at - @start
  claim ways.is_way(map, from, trip[@start..at], to, driven)
    and is_direct(map, trip[@start..at]) == is_chosen(map, from, trip[@start..at], to)

  is_between(hierarchy, trip, @start, at)
}

proof fn Follower.starts_direct(self, hierarchy: Hierarchy, trip: [u32]) {
  require 0 <= @start <= trip.size
  claim is_direct(hierarchy.map(), trip[@start..@start])
}

proof fn stays_indirect(hierarchy: Hierarchy, trip: [u32], start: Int, short: Int, long: Int) {
  require 0 <= start <= short <= long <= trip.size
  claim is_direct(hierarchy.map(), trip[start..short])
    or not is_direct(hierarchy.map(), trip[start..long])

  paths.stays_indirect(hierarchy.map(), trip[start..], short - start, long - start)
}

// A stop that closes a loop is ruled out, and the trip is a way to any other.
proof fn Follower.passes_stop(self, hierarchy: Hierarchy, trip: [u32], at: Int) {
  require @has_stops(hierarchy, trip) and 0 <= @start <= at <= trip.size

  spec map = hierarchy.map()
  spec from = @stops[@start].place
  spec stop = @stops[at]
  claim if stop.lap <= at - @start { @is_ruled_out(hierarchy, trip, at) }
  claim is_within(map, from, stop.place, stop.driven - @stops[@start].driven)

  @drives(hierarchy, trip, at)
  if stop.lap <= at - @start and stop.lap != u32.max_value() {
    spec earlier = at - stop.lap
    @drives(hierarchy, trip, earlier)
    is_between(hierarchy, trip, earlier, at)
  }
}

proof fn Follower.loses_to(self, hierarchy: Hierarchy, trip: [u32], at: Int, length: Int) {
  require @has_stops(hierarchy, trip) and 0 <= @start <= at <= trip.size

  spec from = @stops[@start].place
  spec to = @stops[at].place
  claim if length < @stops[at].driven - @stops[@start].driven
      and is_within(hierarchy.map(), from, to, length) {
    @is_ruled_out(hierarchy, trip, at)
  }

  @drives(hierarchy, trip, at)
}

proof fn Follower.loses_by(
  self,
  hierarchy: Hierarchy,
  trip: [u32],
  at: Int,
  gate: Gate,
  onward: Int,
) {
  require @has_stops(hierarchy, trip)
    and 0 <= @start <= at <= trip.size
    and @has_gate(hierarchy, gate)

  spec from = @stops[@start].place
  spec to = @stops[at].place
  claim if gate.distance + onward < @stops[at].driven - @stops[@start].driven
      and is_within(hierarchy.map(), gate.node, to, onward) {
    @is_ruled_out(hierarchy, trip, at)
  }

  if is_within(hierarchy.map(), gate.node, to, onward) {
    ways.goes_on(hierarchy.map(), from, gate.distance, gate.node, onward, to)
  }

  @loses_to(hierarchy, trip, at, gate.distance + onward)
}

proof fn Follower.loses_across(self, hierarchy: Hierarchy, trip: [u32], at: Int, gate: Gate) {
  require @has_stops(hierarchy, trip)
    and 0 <= @start <= at <= trip.size
    and @has_gate(hierarchy, gate)
    and @stops[at].place < hierarchy.core.size

  spec to = @stops[at].place
  spec across = hierarchy.core.distance_of(gate.node, to)
  claim if gate.distance + across < @stops[at].driven - @stops[@start].driven {
    @is_ruled_out(hierarchy, trip, at)
  }

  if across < far {
    hierarchy.core.is_sound(gate.node, to)
    @loses_by(hierarchy, trip, at, gate, across)
  }
}

// A leg that isn't the chosen path is chosen for as long as they're the same, and isn't by the time
// that they're the same again.
proof fn parts_from(
  hierarchy: Hierarchy,
  from: Int,
  leg: [u32],
  best: [u32],
  to: Int,
  same_start: Int,
  same_end: Int,
) {
  spec map = hierarchy.map()

  require leads(map, from, leg, to) and is_chosen(map, from, best, to) and leg != best
  require 0 <= min(same_start, same_end) and max(same_start, same_end) <= min(leg.size, best.size)
  require leg[..same_start] == best[..same_start]
    and leg[leg.size - same_end..] == best[best.size - same_end..]

  claim is_direct(map, leg[..same_start])
    and not is_direct(map, leg[..leg.size - same_end])
    and same_end < leg.size

  spec (mine, its) = (leg.size - same_end, best.size - same_end)
  spec middle = place_at(map, from, leg, mine)
  ways.cut_chosen(map, from, best, to, same_start)
  ways.cut(map, from, leg, to, mine)
  ways.cut(map, from, best, to, its)
  ways.cut_chosen(map, from, best, to, its)
  paths.is_a_trip(map, from, leg[..mine], middle)
  if is_chosen(map, from, leg[..mine], middle) {
    paths.one_is_chosen(map, from, leg[..mine], best[..its], middle)
  }
}

proof fn was_right(hierarchy: Hierarchy, trip: [u32], start: Int, end: Int, guess: [u32]) {
  require is_trip(hierarchy.map(), trip)
    and may_be_leg(hierarchy, trip, start, end, guess)
    and guess.is_prefix_of(trip[start..])
  claim is_leg(hierarchy, trip, start, end)

  spec other = start + guess.size
  is_between(hierarchy, trip, start, end)
  is_between(hierarchy, trip, start, other)
  is_between(hierarchy, trip, min(end, other), max(end, other))
}
