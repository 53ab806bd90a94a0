// Finds the chosen path between two junctions, by searching up the hierarchy from both.
//
// The best way through the core is a bound on the distance. The searches then only have to look
// below the core, and no farther than that bound.

import ./climb { Climb, Start }
import ./hierarchy { Hierarchy }
import ./layout { Area, overlap, union }
import ./plan { Crossing, Part, Plan }
import ./roads { Piece, far, first_bend }
import ./slopes { Direction, Gate, Span }
import ./ties

// A gate, with its distance from one end of the path by way of the start `start`.
data Access { gate: Gate, trail: u32, start: u32 }

// One end of a path, which is at `place`.
type End {
  place: u32 = 0,
  starts: [Start; 2] = [Start {}; 2],
  area: Area = [0; 8],
  accesses: List<Access> = [],
  nearest: List<u32>,  // Scratch space for each core node, which is `far` between uses.
}

inline fn End.move_to(edit self, hierarchy: Hierarchy, direction: Direction, place: u32) {
  slopes = hierarchy.slopes
  @place = place
  @starts = starts_at(hierarchy, direction, place)
  @area = [0; 8]
  @accesses.clear()
  for start in @starts { slopes.prefetch_above(start.node) }
  for k, start in @starts {
    if start.distance == far { continue }
    @area = union(@area, slopes.outlooks[start.node].area)
    span = slopes.outlooks[start.node].gates
    for at in span.start(direction)..span.end(direction) {
      gate = Gate {
        ..slopes.gates[at],
        distance: min(slopes.gates[at].distance + start.distance, far),
      }

      @accesses.push(Access { gate, trail: u32(at), start: u32(k) })
      @nearest[gate.node] = min(@nearest[gate.node], gate.distance)
    }
  }

  // The nodes on either side of a bend have mostly the same gates.
  var kept = 0
  for at in 0..@accesses.size {
    access = @accesses[at]
    @accesses[kept] = access
    kept += Int(access.gate.distance == @nearest[access.gate.node])
  }

  @accesses.truncate(kept)
  for access in @accesses { @nearest[access.gate.node] = far }
}

inline fn starts_at(hierarchy: Hierarchy, direction: Direction, place: u32) -> [Start; 2] {
  if place < first_bend { return [Start { node: place, distance: 0 }, Start {}] }

  bend = hierarchy.bends[place - first_bend]
  var starts = [Start {}; 2]
  for k, arm in bend.arms {
    starts[k] = match direction {
      :up => Start { node: arm.node, distance: arm.outward, piece: bend.outward_piece(k) }
      :down if arm.inward == far => Start {}
      :down => Start { node: arm.node, distance: arm.inward, piece: bend.inward_piece(k) }
    }
  }

  starts
}

// The kinds of path. One goes through the core by two accesses, one turns at a node below the core,
// and one stays on the road between two bends.
type Way = through(u32, u32) | over(Span) | along(Piece)

// Scratch space for finding paths from one source.
pub type Finder {
  source: End,
  target: End,
  // If `is_aimed`, the distance to the target through the core, and by each of the source's
  // accesses.
  is_aimed: Bool = false,
  core_distance: u32 = far,
  by_entry: List<u32> = [],
  rising: Climb,
  falling: Climb,
  risen: u32? = none,  // The bound of the search from this source, if there's been one.
  ways: List<Way> = [],  // All the shortest ways that the last search found.
  pub readonly distance: u32 = far,  // Their length.
}

pub fn Finder.new(hierarchy: Hierarchy) -> Finder {
  end = End { nearest: List.filled(hierarchy.core.size, far) }
  Finder { source: end, target: end, rising: Climb.new(:up), falling: Climb.new(:down) }
}

pub fn Finder.start_at(edit self, hierarchy: Hierarchy, place: u32) {
  @source.move_to(hierarchy, :up, place)
  (@is_aimed, @risen) = (false, none)
}

// Returns the source's gate for its best way to a place through the core, if that's shorter than
// `bound`.
pub fn Finder.gate_within(edit self, hierarchy: Hierarchy, place: u32, bound: Int) -> Gate? {
  @aim_at(hierarchy, place)
  if @core_distance >= bound { return none }
  @source.accesses[try @by_entry.find(@core_distance)].gate
}

// Works out the best way through the core to a new target.
fn Finder.aim_at(edit self, hierarchy: Hierarchy, place: u32) {
  if @is_aimed and @target.place == place { return }

  @target.move_to(hierarchy, :down, place)
  @by_entry.clear()
  (@is_aimed, @core_distance) = (true, far)
  for entry in @source.accesses {
    from = entry.gate.node
    for exit in @target.accesses { hierarchy.core.prefetch_distance(from, exit.gate.node) }
  }

  for entry in @source.accesses {
    from = entry.gate.node
    var onward = far
    for exit in @target.accesses {
      onward = min(onward, hierarchy.core.distance(from, exit.gate.node) + exit.gate.distance)
    }

    @by_entry.push(entry.gate.distance + onward)
    @core_distance = min(@core_distance, entry.gate.distance + onward)
  }
}

// Returns whether there's a path from the source to a place that's no longer than `bound`.
pub fn Finder.search(edit self, hierarchy: Hierarchy, place: u32, bound: u32 = far - 1) -> Bool {
  @ways.clear()
  @distance = bound
  if place == @source.place {
    @offer(0, :along(Piece {}))
    return true
  }

  @aim_at(hierarchy, place)
  @try_core(hierarchy)
  if min(place, @source.place) >= first_bend { @try_same_road(hierarchy) }
  if overlap(@source.area, @target.area) { @try_below_core(hierarchy) }
  not @ways.is_empty()
}

inline fn Finder.offer(edit self, distance: Int, way: Way) {
  if distance > @distance { return }
  if distance < @distance { @ways.clear() }
  @distance = u32(distance)
  @ways.push_unique(way)
}

fn Finder.try_core(edit self, hierarchy: Hierarchy) {
  shortest = @core_distance
  if shortest > @distance { return }

  @distance = shortest
  for i, entry in @source.accesses {
    if @by_entry[i] != shortest { continue }
    from = entry.gate.node
    for j, exit in @target.accesses {
      if entry.gate.distance + hierarchy.core.distance(from, exit.gate.node) + exit.gate.distance
          == shortest {
        @ways.push(:through(u32(i), u32(j)))
        hierarchy.slopes.trails.prefetch(entry.trail)
        hierarchy.slopes.trails.prefetch(exit.trail)
        hierarchy.core.prefetch_path(entry.gate.node, exit.gate.node)
      }
    }
  }
}

fn Finder.try_same_road(edit self, hierarchy: Hierarchy) {
  for from in hierarchy.bends[@source.place - first_bend].arms {
    for to in hierarchy.bends[@target.place - first_bend].arms {
      is_same_link =
        from.start + from.size == to.start + to.size and max(from.outward, to.outward) < far
      if is_same_link and from.start < to.start {
        @offer(from.outward - to.outward, :along(Piece {
          start: from.start,
          size: to.start - from.start,
        }))
      }
    }
  }
}

// The two searches take turns, so that each lowers the other's bound. The one from the source
// serves for later targets too, if it went far enough.
fn Finder.try_below_core(edit self, hierarchy: Hierarchy) {
  slopes = hierarchy.slopes
  is_reused = @risen is some(bound) and bound >= @distance
  if not is_reused { @rising.begin(slopes, @source.starts, @distance) }
  @falling.begin(slopes, @target.starts, @distance)
  while not (@rising.is_done() and @falling.is_done()) {
    if not @falling.is_done() {
      (node, distance) = @falling.meeting(@rising)
      @offer(distance, :over(node))
      @falling.advance(slopes, @distance)
    }

    if not @rising.is_done() {
      (node, distance) = @rising.meeting(@falling)
      @offer(distance, :over(node))
      @rising.advance(slopes, @distance)
    }
  }

  if not is_reused { @risen = @distance }
}

// Adds the parts of the chosen path that the last search found.
pub fn Finder.add_path(edit self, hierarchy: Hierarchy, edit parts: List<Part>) {
  @add_way(hierarchy, if @ways.size == 1 { @ways[0] } else { @chosen_way(hierarchy) }, edit parts)
}

fn Finder.chosen_way(edit self, hierarchy: Hierarchy) -> Way {
  var chosen = 0, chosen_path = List<u32>(), path = List<u32>(), plan = Plan.new()
  for at in 0..@ways.size {
    @add_way(hierarchy, @ways[at], edit plan.parts)
    plan.spell(hierarchy, edit path)
    if at == 0 or ties.is_chosen(path, chosen_path) {
      chosen = at
      swap(edit path, edit chosen_path)
    }
  }

  @ways[chosen]
}

fn Finder.add_way(edit self, hierarchy: Hierarchy, way: Way, edit parts: List<Part>) {
  match way {
    :along(piece) => parts.push(:road(piece))
    :over(node) => {
      first = parts.size
      @rising.add_way(hierarchy.slopes, hierarchy.segments, node, edit parts)
      parts[first..].reverse()
      @falling.add_way(hierarchy.slopes, hierarchy.segments, node, edit parts)
    }
    :through(i, j) => {
      (entry, exit) = (@source.accesses[i], @target.accesses[j])
      (from, to) = (entry.gate.node, exit.gate.node)
      parts.push(:road(@source.starts[entry.start].piece))
      parts.push(:crossing(Crossing { up_trail: entry.trail, from, to, down_trail: exit.trail }))
      parts.push(:road(@target.starts[exit.start].piece))
    }
  }
}
