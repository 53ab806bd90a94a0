// Finds the chosen path between two junctions, by searching up the hierarchy from both.
//
// The best way through the core is a bound on the distance. The searches then only have to look
// below the core, and no farther than that bound.

part proofs/finder

import ./climb { Climb, Hill, Label, Start }
import ./hierarchy { Hierarchy }
import ./inspection
import ./layout { Area, covers, meets, overlap, union }
import ./paths { Path, is_chosen, is_direct, leads, length_of }
import ./plan as plans { Crossing, Part, Plan, has_added, spell, spell_more, spells_three }
import ./roads { Arm, Bend, Piece, far, first_bend, is_behind }
import ./slopes { Direction, Gate, Span }
import ./ties
import ./ways { Split, glue, is_sought, is_sought_rise, is_within, place_at, rises, stays_under }

// A gate, with its distance from one end of the path by way of the start `start`.
data Access { gate: Gate, trail: u32, start: u32 }

// One end of a path, which is at `place`.
type End {
  place: u32 = 0,
  starts: [Start; 2] = [Start {}; 2],
  area: Area = [0; 8],
  accesses: List<Access> = [],
  nearest: List<u32>,  // Scratch space for each core node, which is `far` between uses.
}
  claim every distance in @nearest { distance == far }

inline fn End.move_to(edit self, hierarchy: Hierarchy, direction: Direction, place: u32) {
  claim @place == place and @is_placed(hierarchy, direction)

  slopes = hierarchy.slopes
  @place = place
  @starts = starts_at(hierarchy, direction, place)
  @area = [0; 8]
  @accesses.clear()
  spec hill = Hill { stairs: slopes.stairs, direction, starts: @starts, origin: place }
  for start in @starts { slopes.prefetch_above(start.node) }
  for k, start in @starts {
    invariant are_accesses(hierarchy, hill, @accesses) and are_nearest(@nearest, @accesses)
    invariant every done in 0..k { has_start(hierarchy, hill, done, @area, @accesses) }

    if start.distance == far { continue }
    @area = union(@area, slopes.outlooks[start.node].area)
    span = slopes.outlooks[start.node].gates
    for at in span.start(direction)..span.end(direction) {
      invariant are_accesses(hierarchy, hill, @accesses) and are_nearest(@nearest, @accesses)
      invariant every done in 0..k { has_start(hierarchy, hill, done, @area, @accesses) }
      invariant every done in span.start(direction)..at { has_access(@accesses, k, done) }

      gate = Gate {
        ..slopes.gates[at],
        distance: min(slopes.gates[at].distance + start.distance, far),
      }

      access = Access { gate, trail: u32(at), start: u32(k) }
      proof is_an_access(hierarchy, hill, access)
      @accesses.push(access)
      @nearest[gate.node] = min(@nearest[gate.node], gate.distance)
      prove @accesses[@accesses.size - 1] == access
    }
  }

  // The nodes on either side of a bend have mostly the same gates.
  spec (all, nearest) = (@accesses, @nearest)
  keep_nearest(edit @accesses, @nearest)
  proof keeps_entries(hierarchy, hill, @area, all, nearest, @accesses)
  for at, access in @accesses {
    invariant every node, distance in @nearest {
      distance == far or any later in at..@accesses.size { @accesses[later].gate.node == node }
    }

    @nearest[access.gate.node] = far
  }
}

inline fn keep_nearest(edit accesses: List<Access>, nearest: [u32]) {
  claim every access in accesses { (old accesses).has(access) }
  claim every access in old accesses {
    nearest.get(access.gate.node) != access.gate.distance or accesses.has(access)
  }

  var kept = 0
  for at in 0..accesses.size {
    access = accesses[at]
    accesses[kept] = access
    kept += Int(access.gate.distance == nearest[access.gate.node])
  }

  accesses.truncate(kept)
}

inline fn starts_at(hierarchy: Hierarchy, direction: Direction, place: u32) -> [Start; 2] {
  claim are_starts(hierarchy, direction, place, result)

  if place < first_bend { return [Start { node: place, distance: 0 }, Start {}] }

  bend = hierarchy.bends[place - first_bend]
  starts = [start_by(bend, direction, 0), start_by(bend, direction, 1)]
  proof starts_at_bend(hierarchy, direction, place, starts)
  starts
}

inline fn start_by(bend: Bend, direction: Direction, k: Int) -> Start {
  require 0 <= k < 2
  claim is_start_by(bend, direction, k, result)

  arm = bend.arms[k]
  match direction {
    :up => Start { node: arm.node, distance: arm.outward, piece: bend.outward_piece(k) }
    :down if arm.inward == far => Start {}
    :down => Start { node: arm.node, distance: arm.inward, piece: bend.inward_piece(k) }
  }
}

// The kinds of path. One goes through the core by two accesses, one turns at a node below the core,
// and one stays on the road between two bends.
type Way = through(u32, u32) | over(Span) | along(Piece)

// Scratch space for finding paths from one source.
pub type Finder {
  source: End,
  target: End,
  // If `is_aimed`, the distance to the target through the core, and by each of the source's
  // accesses.
  is_aimed: Bool = false,
  core_distance: u32 = far,
  by_entry: List<u32> = [],
  rising: Climb,
  falling: Climb,
  risen: u32? = none,  // The bound of the search from this source, if there's been one.
  ways: List<Way> = [],  // All the shortest ways that the last search found.
  pub readonly distance: u32 = far,  // Their length.
}
  claim @rising.direction == :up and @falling.direction == :down

pub fn Finder.new(hierarchy: Hierarchy) -> Finder {
  end = End { nearest: List.filled(hierarchy.core.size, far) }
  Finder { source: end, target: end, rising: Climb.new(:up), falling: Climb.new(:down) }
}

pub fn Finder.start_at(edit self, hierarchy: Hierarchy, place: u32) {
  claim @is_from(hierarchy, place)

  @source.move_to(hierarchy, :up, place)
  (@is_aimed, @risen) = (false, none)
}

// Returns the source's gate for its best way to a place through the core, if that's shorter than
// `bound`.
pub fn Finder.gate_within(edit self, hierarchy: Hierarchy, place: u32, bound: Int) -> Gate? {
  spec from = old @origin()
  proved require @is_from(hierarchy, @origin()) and bound <= far
  claim @is_from(hierarchy, from)
  claim if result is some(gate) {
    is_gate_from(hierarchy, from, gate) and is_within(hierarchy.map(), from, place, bound - 1)
  }

  @aim_at(hierarchy, place)
  if @core_distance >= bound { return none }
  entry = try @by_entry.find(@core_distance)
  proof @enters_by(hierarchy, entry)
  @source.accesses[entry].gate
}

// Works out the best way through the core to a new target.
fn Finder.aim_at(edit self, hierarchy: Hierarchy, place: u32) {
  proved require @is_from(hierarchy, @origin())
  claim @is_from(hierarchy, old @origin()) and @is_aimed and @target.place == place
  claim @ways == old @ways and @distance == old @distance

  if @is_aimed and @target.place == place { return }

  @target.move_to(hierarchy, :down, place)
  @by_entry.clear()
  (@is_aimed, @core_distance) = (true, far)
  for entry in @source.accesses {
    from = entry.gate.node
    for exit in @target.accesses { hierarchy.core.prefetch_distance(from, exit.gate.node) }
  }

  for entry in @source.accesses {
    from = entry.gate.node
    var onward = far
    for j, exit in @target.accesses {
      invariant is_least(hierarchy, entry, @target.accesses, j, entry.gate.distance + onward)

      onward = min(onward, hierarchy.core.distance(from, exit.gate.node) + exit.gate.distance)
    }

    @by_entry.push(entry.gate.distance + onward)
    @core_distance = min(@core_distance, entry.gate.distance + onward)
  }
}

// Returns whether there's a path from the source to a place that's no longer than `bound`.
pub fn Finder.search(edit self, hierarchy: Hierarchy, place: u32, bound: u32 = far - 1) -> Bool {
  spec from = old @origin()
  proved require @is_from(hierarchy, @origin()) and bound < far
  claim @is_from(hierarchy, from) and result == is_within(hierarchy.map(), from, place, bound)
  claim if result { @has_found(hierarchy, place) }

  @ways.clear()
  @distance = bound
  if place == @source.place {
    @offer(0, :along(Piece {}))
    proof @stays_put(hierarchy, bound)
    return true
  }

  @aim_at(hierarchy, place)
  @try_core(hierarchy)
  if min(place, @source.place) >= first_bend { @try_same_road(hierarchy, proof_only(Int(bound))) }
  if overlap(@source.area, @target.area) { @try_below_core(hierarchy, proof_only(Int(bound))) }
  proof @has_tried_all(hierarchy, bound)
  not @ways.is_empty()
}

inline fn Finder.offer(edit self, distance: Int, way: Way) {
  claim identical(self, Finder { ..old self, distance: @distance, ways: @ways })
    and @distance == min(old @distance, distance)
  claim @keeps_offers(old self) and @has_offer(way, distance)
  claim every each in @ways {
    (each == way and distance == @distance)
      or ((old @ways).has(each) and @distance == old @distance)
  }

  claim if @ways.is_empty() { (old @ways).is_empty() and @distance == old @distance }

  if distance > @distance { return }
  if distance < @distance { @ways.clear() }
  @distance = u32(distance)
  @ways.push_unique(way)
}

fn Finder.try_core(edit self, hierarchy: Hierarchy) {
  proved require @is_from(hierarchy, @origin())
    and @is_aimed
    and @ways.is_empty()
    and @distance < far
  claim identical(self, Finder { ..old self, distance: @distance, ways: @ways })
  claim @is_searching(hierarchy, old @distance)
    and @has_tried_core(hierarchy)
    and not @has_ways_over()

  shortest = @core_distance
  if shortest > @distance { return }

  @distance = shortest
  for i, entry in @source.accesses {
    invariant @has_ways_through(hierarchy, i, 0)

    if @by_entry[i] != shortest { continue }
    from = entry.gate.node
    for j, exit in @target.accesses {
      invariant @has_ways_through(hierarchy, i, j)

      if entry.gate.distance + hierarchy.core.distance(from, exit.gate.node) + exit.gate.distance
          == shortest {
        @ways.push(:through(u32(i), u32(j)))
        hierarchy.slopes.trails.prefetch(entry.trail)
        hierarchy.slopes.trails.prefetch(exit.trail)
        hierarchy.core.prefetch_path(entry.gate.node, exit.gate.node)
      }
    }
  }
}

fn Finder.try_same_road(edit self, hierarchy: Hierarchy, bound: ProofOnly<Int>) {
  proved require @is_searching(hierarchy, bound)
    and not @has_ways_over()
    and @source.place != @target.place
  claim identical(self, Finder { ..old self, distance: @distance, ways: @ways })
  claim @is_searching(hierarchy, bound)
    and @keeps_offers(old self)
    and @has_tried_road(hierarchy)
    and not @has_ways_over()

  (first, last) =
    (hierarchy.bends[@source.place - first_bend], hierarchy.bends[@target.place - first_bend])
  for j, from in first.arms {
    for k, to in last.arms {
      invariant @is_searching(hierarchy, bound) and @keeps_offers(old self) and not @has_ways_over()
      invariant every done in 0..j {
        every each in last.arms { @has_tried_arms(first.arms[done], each) }
      }

      invariant every done in 0..k { @has_tried_arms(from, last.arms[done]) }

      is_same_link =
        from.start + from.size == to.start + to.size and max(from.outward, to.outward) < far
      if is_same_link and from.start < to.start {
        proof goes_along(hierarchy, @source.place, j, @target.place, k)
        @offer(from.outward - to.outward, :along(Piece {
          start: from.start,
          size: to.start - from.start,
        }))
      }
    }
  }
}

// The two searches take turns, so that each lowers the other's bound. The one from the source
// serves for later targets too, if it went far enough.
fn Finder.try_below_core(edit self, hierarchy: Hierarchy, bound: ProofOnly<Int>) {
  proved require @is_from(hierarchy, @origin()) and @is_aimed and @is_searching(hierarchy, bound)
  claim @is_from(hierarchy, old @origin()) and @has_same_ends(old self)
  claim @is_searching(hierarchy, bound) and @keeps_offers(old self) and @has_tried_slopes(hierarchy)

  slopes = hierarchy.slopes
  up: ProofOnly<Hill> = proof_only(@source.hill(hierarchy, :up))
  down: ProofOnly<Hill> = proof_only(@target.hill(hierarchy, :down))
  is_reused = @risen is some(reach) and reach >= @distance
  if not is_reused { @rising.begin(slopes, @source.starts, @distance, up) }
  @falling.begin(slopes, @target.starts, @distance, down)
  while not (@rising.is_done() and @falling.is_done()) {
    invariant @has_same_ends(old self)
      and @is_searching(hierarchy, bound)
      and @keeps_offers(old self)
    invariant @rising.is_on(up, @distance) and @falling.is_on(down, @distance) and @has_met()

    if not @falling.is_done() {
      (node, distance) = @falling.meeting(@rising)
      proof @meets_rising(hierarchy, distance)
      @offer(distance, :over(node))
      @falling.advance(slopes, @distance, down)
      prove @has_met()
        and @is_searching(hierarchy, bound)
        and @keeps_offers(old self)
        and @rising.is_on(up, @distance)
    }

    if not @rising.is_done() {
      (node, distance) = @rising.meeting(@falling)
      proof @meets_falling(hierarchy, distance)
      @offer(distance, :over(node))
      @rising.advance(slopes, @distance, up)
    }
  }

  proof @has_met_all(hierarchy)
  if not is_reused { @risen = @distance }
}

// Adds the chosen path that the last search found, as the leg that the plan has open.
pub fn Finder.add_path(edit self, hierarchy: Hierarchy, edit plan: Plan, goal: ProofOnly<Int>) {
  spec from = old @origin()
  proved require @has_found(hierarchy, goal)
    and plan.is_valid(hierarchy)
    and plan.open_leg(hierarchy) == []
  claim @is_from(hierarchy, from) and @distance == old @distance
  claim plan.is_valid(hierarchy) and plan.legs(hierarchy) == (old plan).legs(hierarchy)
  claim is_chosen(hierarchy.map(), from, plan.open_leg(hierarchy), goal)
  claim length_of(hierarchy.map(), plan.open_leg(hierarchy)) == @distance

  way = if @ways.size == 1 { @ways[0] } else { @chosen_way(hierarchy, goal) }
  @add_way(hierarchy, way, edit plan.parts, goal)
  proof plan.has_grown(hierarchy, old plan)
}

fn Finder.chosen_way(edit self, hierarchy: Hierarchy, goal: ProofOnly<Int>) -> Way {
  spec map = hierarchy.map()
  spec from = old @origin()
  proved require @has_found(hierarchy, goal)
  claim @has_found(hierarchy, goal) and @has_same_ways(old self) and @ways.has(result)
  claim every best: Path {
    if is_chosen(map, from, best.segments, goal) { @spells(hierarchy, result, best.segments) }
  }

  var chosen = 0, chosen_path = List<u32>(), path = List<u32>(), plan = Plan.new()
  for at in 0..@ways.size {
    invariant @has_found(hierarchy, goal)
      and @has_same_ways(old self)
      and plan.is_empty()
      and 0 <= chosen < @ways.size
    invariant at == 0
      or ((old self).spells(hierarchy, @ways[chosen], chosen_path)
        and @is_short(hierarchy, chosen_path, goal))
    invariant every best: Path {
      every done in 0..at {
        if is_chosen(map, from, best.segments, goal)
            and (old self).spells(hierarchy, @ways[done], best.segments) {
          chosen_path == best.segments
        }
      }
    }

    spec empty = plan
    @add_way(hierarchy, @ways[at], edit plan.parts, goal)
    proof plan.has_grown(hierarchy, empty)
    plan.spell(hierarchy, edit path)
    prove every best: Path {
      if at > 0 and is_chosen(map, from, best.segments, goal) {
        not paths.wins_tie(path, best.segments)
          and (chosen_path == best.segments or paths.wins_tie(best.segments, chosen_path))
      }
    } by {
      ways.is_best(map, from, best.segments, path, goal)
      ways.is_best(map, from, best.segments, chosen_path, goal)
    }

    if at == 0 or ties.comes_first(path, chosen_path) {
      chosen = at
      swap(edit path, edit chosen_path)
    }
  }

  @ways[chosen]
}

fn Finder.add_way(
  edit self,
  hierarchy: Hierarchy,
  way: Way,
  edit parts: List<Part>,
  goal: ProofOnly<Int>,
) {
  proved require @has_found(hierarchy, goal) and @ways.has(way)
  claim @has_found(hierarchy, goal)
    and @has_same_ways(old self)
    and has_added(hierarchy, old parts, parts)
  claim (old self).is_spelling(hierarchy, way, spell(hierarchy, parts[old parts.size..]), goal)

  match way {
    :along(piece) => { parts.push(:road(piece)) }
    :over(node) => {
      spec (up, down) = (@source.hill(hierarchy, :up), @target.hill(hierarchy, :down))
      spec before = self
      proof @can_turn_at(hierarchy, node, goal)
      @rising.add_way(hierarchy, node, edit parts, proof_only(up), proof_only(@risen else 0))
      spec lower = parts
      @falling.add_way(hierarchy, node, edit parts, proof_only(down), proof_only(@distance))
      proof spell_more(hierarchy, lower[old parts.size..], parts[lower.size..])
      proof before.turns_at(
        hierarchy,
        node,
        spell(hierarchy, lower[old parts.size..]),
        spell(hierarchy, parts[lower.size..]),
        goal,
      )
    }
    :through(i, j) => {
      (entry, exit) = (@source.accesses[i], @target.accesses[j])
      (from, to) = (entry.gate.node, exit.gate.node)
      proof @goes_through(hierarchy, i, j)
      parts.push(:road(@source.starts[entry.start].piece))
      parts.push(:crossing(Crossing { up_trail: entry.trail, from, to, down_trail: exit.trail }))
      parts.push(:road(@target.starts[exit.start].piece))
    }
  }
}
