// Why the ways that a search tries have the chosen path among them.

part of finder

// ## The two ends

spec fn End.hill(self, hierarchy: Hierarchy, direction: Direction) -> Hill {
  Hill { stairs: hierarchy.slopes.stairs, direction, starts: @starts, origin: @place }
}

// The starts are roads from the place, and have each sought one to the first node on its way.
spec fn are_starts(
  hierarchy: Hierarchy,
  direction: Direction,
  place: Int,
  starts: [Start; 2],
) -> Bool {
  map = hierarchy.map()
  (every start in starts {
    path = start.piece.path(hierarchy.segments)
    start.distance == far
      or (start.distance < far
        and start.distance == length_of(map, path)
        and rises(map, direction, place, path, start.node))
  })
    and if place < first_bend {
      starts[0] == Start { node: u32.wrap(place), distance: 0 }
    } else {
      every node in 0..first_bend {
        every path: Path {
          if is_sought_rise(map, direction, place, path.segments, node)
              and stays_under(map, path.segments, first_bend) {
            any start in starts {
              start.distance < far
                and start.node == node
                and start.piece.path(hierarchy.segments) == path.segments
            }
          }
        }
      }
    }
}

spec fn is_start_by(bend: Bend, direction: Direction, k: Int, start: Start) -> Bool {
  arm = bend.arms.get(k) else return false
  (distance, first) = if direction == :up {
    (arm.outward, Int(arm.start))
  } else {
    (arm.inward, bend.arms[1 - k].start - arm.size)
  }

  start.distance == distance
    and (distance == far
      or (start.node == arm.node and start.piece.start == first and start.piece.size == arm.size))
}

proof fn starts_at_bend(
  hierarchy: Hierarchy,
  direction: Direction,
  place: u32,
  starts: [Start; 2],
) {
  require hierarchy.bends.get(place - first_bend) is some(bend)
    and every k, start in starts { is_start_by(bend, direction, k, start) }
  claim are_starts(hierarchy, direction, place, starts)

  spec map = hierarchy.map()
  hierarchy.has_arms(place)
  prove every node in 0..first_bend {
    every path: Path {
      if is_sought_rise(map, direction, place, path.segments, node)
          and stays_under(map, path.segments, first_bend) {
        any start in starts {
          start.distance < far
            and start.node == node
            and start.piece.path(hierarchy.segments) == path.segments
        }
      }
    }
  } by {
    prove every start in starts {
      if start.distance < far and start.piece.path(hierarchy.segments) == path.segments {
        start.node == node
      }
    } by {
      ways.has_its_ends(map, direction, place, path.segments, node, place, start.node)
    }
  }
}

// Splits a sought path at the first node on its way.
spec fn first_node(
  hierarchy: Hierarchy,
  direction: Direction,
  place: Int,
  path: [u32],
  high: Int,
  top: Int,
) -> Split {
  if place < top {
    Split { lower: [], middle: place, upper: path }
  } else {
    ways.split(hierarchy.map(), direction, path, high, top)
  }
}

proof fn leaves_by_start(hierarchy: Hierarchy, hill: Hill, path: [u32], high: Int) {
  spec map = hierarchy.map()
  spec direction = hill.direction

  require are_starts(hierarchy, direction, hill.origin, hill.starts)
    and hill.stairs == hierarchy.slopes.stairs
  require is_sought_rise(map, direction, hill.origin, path, high)
    and 0 <= high < first_bend
    and hill.origin >= 0

  spec parts = first_node(hierarchy, direction, hill.origin, path, high, first_bend)
  claim any k, start in hill.starts {
    start.distance < far and start.node == parts.middle and hill.start_path(k) == parts.lower
  }

  claim path == glue(direction, parts.lower, parts.upper)
    and is_sought_rise(map, direction, parts.middle, parts.upper, high)
  claim every roof: Int {
    if stays_under(map, path, roof) {
      stays_under(map, parts.upper, roof)
        and (parts.middle == high or parts.middle == hill.origin or parts.middle >= roof)
    }
  }

  if hill.origin >= first_bend {
    ways.splits_at(map, direction, hill.origin, path, high, first_bend)
  }
}

spec fn access_path(hierarchy: Hierarchy, hill: Hill, access: Access) -> [u32] {
  routes = hierarchy.slopes.routes.get(access.trail) else return []
  glue(hill.direction, hill.start_path(access.start), routes.going(hill.direction))
}

spec fn is_access(hierarchy: Hierarchy, hill: Hill, access: Access) -> Bool {
  path = access_path(hierarchy, hill, access)
  access.gate.node < hierarchy.core.size
    and access.trail < hierarchy.slopes.routes.size
    and access.start < 2
    and access.gate.distance == min(length_of(hierarchy.map(), path), far)
    and rises(hierarchy.map(), hill.direction, hill.origin, path, access.gate.node)
}

spec fn are_accesses(hierarchy: Hierarchy, hill: Hill, accesses: [Access]) -> Bool {
  every access in accesses { is_access(hierarchy, hill, access) }
}

spec fn are_nearest(nearest: [u32], accesses: [Access]) -> Bool {
  (every access in accesses {
    nearest.get(access.gate.node) is some(distance) and distance <= access.gate.distance
  })
    and every node, distance in nearest {
      distance == far or any access in accesses {
        access.gate.node == node and access.gate.distance == distance
      }
    }
}

spec fn has_access(accesses: [Access], k: Int, trail: Int) -> Bool {
  any access in accesses { access.start == k and access.trail == trail }
}

spec fn has_start(
  hierarchy: Hierarchy,
  hill: Hill,
  k: Int,
  area: Area,
  accesses: [Access],
) -> Bool {
  start = hill.starts.get(k) else return false
  start.distance == far
    or (hierarchy.slopes.outlooks.get(start.node) is some(outlook)
      and covers(area, outlook.area)
      and every trail in outlook.gates.start(hill.direction)..outlook.gates.end(hill.direction) {
        has_access(accesses, k, trail)
      })
}

// The accesses have every sought path to the first core node on its way.
spec fn have_entries(hierarchy: Hierarchy, hill: Hill, accesses: [Access]) -> Bool {
  opaque

  every gate in 0..hierarchy.core.size {
    every path: Path {
      if hill.stairs.enters_core(hill.direction, hill.origin, path.segments, gate) {
        any access in accesses {
          access.gate.node == gate and access_path(hierarchy, hill, access) == path.segments
        }
      }
    }
  }
}

spec fn End.is_placed(self, hierarchy: Hierarchy, direction: Direction) -> Bool {
  hill = @hill(hierarchy, direction)
  hill.is_whole()
    and are_starts(hierarchy, direction, @place, @starts)
    and are_accesses(hierarchy, hill, @accesses)
    and have_entries(hierarchy, hill, @accesses)
    and every start in @starts {
      start.distance == far
        or (hierarchy.slopes.outlooks.get(start.node) is some(outlook)
          and covers(@area, outlook.area))
    }
}

proof fn is_an_access(hierarchy: Hierarchy, hill: Hill, access: Access) {
  require are_starts(hierarchy, hill.direction, hill.origin, hill.starts)
    and hill.stairs == hierarchy.slopes.stairs
  require hill.starts.get(access.start) is some(start)
    and start.distance != far
    and hierarchy.slopes.outlooks.get(start.node) is some(outlook)
    and outlook.gates.start(hill.direction) <= access.trail < outlook.gates.end(hill.direction)
    and hierarchy.slopes.gates.get(access.trail) is some(gate)
    and access.gate.node == gate.node
    and access.gate.distance == min(gate.distance + start.distance, far)
  claim is_access(hierarchy, hill, access)

  spec node = hill.starts[access.start].node
  ways.stack_up(
    hierarchy.map(),
    hill.direction,
    hill.origin,
    hill.start_path(access.start),
    node,
    hierarchy.slopes.routes[access.trail].going(hill.direction),
    access.gate.node,
  )
}

proof fn keeps_entries(
  hierarchy: Hierarchy,
  hill: Hill,
  area: Area,
  all: [Access],
  nearest: [u32],
  kept: [Access],
) {
  spec map = hierarchy.map()
  spec direction = hill.direction

  require are_starts(hierarchy, direction, hill.origin, hill.starts)
    and hill.stairs == hierarchy.slopes.stairs
    and hill.origin >= 0
  require are_accesses(hierarchy, hill, all)
    and are_nearest(nearest, all)
    and every k in 0..2 { has_start(hierarchy, hill, k, area, all) }
  require every access in all {
    nearest.get(access.gate.node) != access.gate.distance or kept.has(access)
  }

  claim have_entries(hierarchy, hill, kept)

  prove every gate in 0..hierarchy.core.size {
    every path: Path {
      if hill.stairs.enters_core(direction, hill.origin, path.segments, gate) {
        any access in kept {
          access.gate.node == gate and access_path(hierarchy, hill, access) == path.segments
        }
      }
    }
  } by {
    spec parts = first_node(hierarchy, direction, hill.origin, path.segments, gate, first_bend)
    ways.sought_rises(map, direction, hill.origin, path.segments, gate)
    leaves_by_start(hierarchy, hill, path.segments, gate)
    hierarchy.has_gates(direction, parts.middle)
    spec span = hierarchy.slopes.outlooks[parts.middle].gates
    prove hill.stairs.enters_core(
      direction,
      parts.middle,
      Path { segments: parts.upper }.segments,
      gate,
    )
    prove any at in span.start(direction)..span.end(direction) {
      hierarchy.slopes.routes[at].going(direction) == parts.upper
    }

    prove any access in all { access_path(hierarchy, hill, access) == path.segments }
    prove every access in all {
      if access_path(hierarchy, hill, access) == path.segments { access.gate.node == gate }
    } by {
      ways.has_its_ends(
        map, direction, hill.origin, path.segments, gate, hill.origin, access.gate.node,
      )
    }

    prove every access in all {
      if access.gate.node == gate { access.gate.distance >= length_of(map, path.segments) }
    } by {
      ways.rivals(
        map,
        direction,
        hill.origin,
        path.segments,
        access_path(hierarchy, hill, access),
        gate,
      )
    }
  }
}

// A sought path to a node that's above all the rest of it is a way up from the end.
proof fn End.climbs_to(self, hierarchy: Hierarchy, direction: Direction, path: [u32], top: Int) {
  require @is_placed(hierarchy, direction)
    and is_sought_rise(hierarchy.map(), direction, @place, path, top)
  require hierarchy.core.size <= top < first_bend
    and top <= @place
    and stays_under(hierarchy.map(), path, top)

  spec hill = @hill(hierarchy, direction)
  claim hill.climbs(top, path)
    and hierarchy.slopes.outlooks.get(top) is some(outlook)
    and covers(@area, outlook.area)

  spec parts = first_node(hierarchy, direction, @place, path, top, first_bend)
  leaves_by_start(hierarchy, hill, path, top)
  climbs_on(hierarchy, hill, @area, parts.lower, parts.middle, parts.upper, top)
}

proof fn climbs_on(
  hierarchy: Hierarchy,
  hill: Hill,
  area: Area,
  lower: [u32],
  node: Int,
  rest: [u32],
  top: Int,
) {
  spec map = hierarchy.map()
  spec direction = hill.direction
  spec outlooks = hierarchy.slopes.outlooks

  require hill.stairs == hierarchy.slopes.stairs
    and hill.climbs(node, lower)
    and is_sought_rise(map, direction, node, rest, top)
  require hierarchy.core.size <= top <= node < outlooks.size
    and stays_under(map, rest, top)
    and covers(area, outlooks[node].area)
  decreases node

  claim hill.climbs(top, glue(direction, lower, rest)) and covers(area, outlooks[top].area)

  ways.sought_rises(map, direction, node, rest, top)
  if node != top {
    spec parts = ways.split(map, direction, rest, top, node)
    spec span = hill.stairs.spans[node]
    ways.splits_at(map, direction, node, rest, top, node)
    ways.sought_rises(map, direction, node, parts.lower, parts.middle)
    prove hierarchy.slopes.holds_above(direction, node, outlooks[node].area, outlooks.size)
      and hill.stairs.is_whole()
    prove any at in span.start(direction)..span.end(direction) {
      hill.stairs.path(at) == parts.lower
    }

    prove every at in span.start(direction)..span.end(direction) {
      if hill.stairs.path(at) == parts.lower {
        hill.climbs(parts.middle, glue(direction, lower, parts.lower))
      }
    } by {
      hill.takes_step(span, at)
      ways.has_its_ends(
        map,
        direction,
        node,
        parts.lower,
        parts.middle,
        node,
        hill.stairs.node_of(hill.stairs.steps[at].node),
      )
      hill.steps_up(node, lower, at, parts.middle)
    }

    climbs_on(
      hierarchy,
      hill,
      area,
      glue(direction, lower, parts.lower),
      parts.middle,
      parts.upper,
      top,
    )
  }
}

// A sought path to a core node begins with an access.
proof fn End.enters(self, hierarchy: Hierarchy, direction: Direction, path: [u32], high: Int) {
  spec map = hierarchy.map()
  spec hill = @hill(hierarchy, direction)

  require @is_placed(hierarchy, direction)
    and is_sought_rise(map, direction, @place, path, high)
    and 0 <= high < hierarchy.core.size

  spec parts = first_node(hierarchy, direction, @place, path, high, hierarchy.core.size)
  claim path == glue(direction, parts.lower, parts.upper)
    and rises(map, direction, @place, parts.lower, parts.middle)
  claim rises(map, direction, parts.middle, parts.upper, high)
  claim any access in @accesses {
    access.gate.node == parts.middle and access_path(hierarchy, hill, access) == parts.lower
  }

  if @place >= hierarchy.core.size {
    ways.splits_at(map, direction, @place, path, high, hierarchy.core.size)
  }

  ways.sought_rises(map, direction, @place, parts.lower, parts.middle)
  ways.sought_rises(map, direction, parts.middle, parts.upper, high)
}

// ## Ways through the core

spec fn total(hierarchy: Hierarchy, entry: Access, exit: Access) -> Int {
  entry.gate.distance
    + hierarchy.core.distance_of(entry.gate.node, exit.gate.node)
    + exit.gate.distance
}

spec fn is_least(
  hierarchy: Hierarchy,
  entry: Access,
  exits: [Access],
  count: Int,
  least: Int,
) -> Bool {
  (every j, exit in exits { j >= count or least <= total(hierarchy, entry, exit) })
    and (least >= far or any exit in exits { least == total(hierarchy, entry, exit) })
}

spec fn are_totals(
  hierarchy: Hierarchy,
  entries: [Access],
  count: Int,
  exits: [Access],
  totals: [u32],
  least: Int,
) -> Bool {
  totals.size == count
    and count <= entries.size
    and (least >= far or any each in totals { each == least })
    and every i, each in totals {
      least <= each and is_least(hierarchy, entries[i], exits, exits.size, each)
    }
}

pub spec fn Finder.origin(self) -> Int { @source.place }

// The finder has been started at the place, and what it has kept since is true.
pub spec fn Finder.is_from(self, hierarchy: Hierarchy, place: Int) -> Bool {
  @source.place == place
    and @source.is_placed(hierarchy, :up)
    and (if @risen is some(bound) {
      @rising.is_done() and @rising.is_on(@source.hill(hierarchy, :up), bound)
    })
    and if @is_aimed {
      @target.is_placed(hierarchy, :down)
        and are_totals(
          hierarchy, @source.accesses, @source.accesses.size, @target.accesses, @by_entry,
          @core_distance,
        )
    }
}

pub spec fn is_gate_from(hierarchy: Hierarchy, from: Int, gate: Gate) -> Bool {
  gate.node < hierarchy.core.size and is_within(hierarchy.map(), from, gate.node, gate.distance)
}

spec fn Finder.total(self, hierarchy: Hierarchy, i: Int, j: Int) -> Int {
  entry = @source.accesses.get(i) else return far
  exit = @target.accesses.get(j) else return far
  total(hierarchy, entry, exit)
}

spec fn Finder.path_through(self, hierarchy: Hierarchy, i: Int, j: Int) -> [u32] {
  entry = @source.accesses.get(i) else return []
  exit = @target.accesses.get(j) else return []
  access_path(hierarchy, @source.hill(hierarchy, :up), entry)
    + hierarchy.core.path(entry.gate.node, exit.gate.node)
    + access_path(hierarchy, @target.hill(hierarchy, :down), exit)
}

proof fn Finder.goes_through(self, hierarchy: Hierarchy, i: Int, j: Int) {
  require @is_from(hierarchy, @origin()) and @is_aimed and @total(hierarchy, i, j) < far

  spec entry = @source.accesses[i]
  spec exit = @target.accesses[j]
  claim hierarchy.core.joins(entry.gate.node, exit.gate.node)
    and is_gate_from(hierarchy, @origin(), entry.gate)
  claim ways.is_way(
    hierarchy.map(),
    @origin(),
    @path_through(hierarchy, i, j),
    @target.place,
    @total(hierarchy, i, j),
  )
  claim is_within(hierarchy.map(), @origin(), @target.place, @total(hierarchy, i, j))

  spec (map, from, to) = (hierarchy.map(), entry.gate.node, exit.gate.node)
  spec (up, down) = (
    access_path(hierarchy, @source.hill(hierarchy, :up), entry),
    access_path(hierarchy, @target.hill(hierarchy, :down), exit),
  )
  hierarchy.core.is_sound(from, to)
  ways.add_up(map, @origin(), up, from, hierarchy.core.path(from, to), to)
  ways.add_up(map, @origin(), up + hierarchy.core.path(from, to), to, down, @target.place)
}

proof fn Finder.enters_by(self, hierarchy: Hierarchy, i: Int) {
  require @is_from(hierarchy, @origin())
    and @is_aimed
    and 0 <= i < @by_entry.size
    and @by_entry[i] < far
  claim is_gate_from(hierarchy, @origin(), @source.accesses[i].gate)
    and is_within(hierarchy.map(), @origin(), @target.place, @by_entry[i])

  prove every j in 0..@target.accesses.size {
    if @total(hierarchy, i, j) == @by_entry[i] {
      is_gate_from(hierarchy, @origin(), @source.accesses[i].gate)
        and is_within(hierarchy.map(), @origin(), @target.place, @by_entry[i])
    }
  } by {
    @goes_through(hierarchy, i, j)
  }
}

// ## Offers

spec fn Way.is_through(self, i: Int, j: Int) -> Bool {
  self is :through(entry, exit) and entry == i and exit == j
}

spec fn turn_within(up: Hill, down: Hill, node: Span, distance: Int) -> Bool {
  opaque

  up.stairs.has_node(node) and any first: Path {
    any second: Path {
      up.climbs(up.stairs.node_of(node), first.segments)
        and down.climbs(up.stairs.node_of(node), second.segments)
        and up.length(first.segments) + up.length(second.segments) <= distance
    }
  }
}

spec fn Finder.is_short(self, hierarchy: Hierarchy, path: [u32], goal: Int) -> Bool {
  leads(hierarchy.map(), @origin(), path, goal) and length_of(hierarchy.map(), path) <= @distance
}

// The way is a path to the goal, and is no longer than the finder's distance.
spec fn Finder.is_real(self, hierarchy: Hierarchy, way: Way, goal: Int) -> Bool {
  match way {
    :along(piece) => @is_short(hierarchy, piece.path(hierarchy.segments), goal)
    :through(i, j) => @is_aimed and @target.place == goal and @total(hierarchy, i, j) <= @distance
    :over(node) => @is_aimed
      and @target.place == goal
      and turn_within(@source.hill(hierarchy, :up), @target.hill(hierarchy, :down), node, @distance)
  }
}

spec fn Finder.is_searching(self, hierarchy: Hierarchy, bound: Int) -> Bool {
  @distance <= bound < far
    and (@distance == bound or not @ways.is_empty())
    and every way in @ways { @is_real(hierarchy, way, @target.place) }
}

spec fn Finder.has_offer(self, way: Way, distance: Int) -> Bool {
  @distance < distance or (@distance == distance and @ways.has(way))
}

spec fn Finder.keeps_offers(self, before: Finder) -> Bool {
  @distance < before.distance
    or (@distance == before.distance and every way in before.ways { @ways.has(way) })
}

spec fn Finder.has_same_ends(self, before: Finder) -> Bool {
  identical(@source, before.source)
    and identical(@target, before.target)
    and @is_aimed == before.is_aimed
    and @by_entry == before.by_entry
    and @core_distance == before.core_distance
}

spec fn Finder.has_same_ways(self, before: Finder) -> Bool {
  @has_same_ends(before) and @ways == before.ways and @distance == before.distance
}

spec fn Finder.has_ways_over(self) -> Bool {
  any way in @ways { way is :over(_) }
}

// The ways are those through the core that are as long as the distance, up to two accesses.
spec fn Finder.has_ways_through(self, hierarchy: Hierarchy, entries: Int, exits: Int) -> Bool {
  (every way in @ways {
    way is :through(i, j) and @total(hierarchy, i, j) == @distance
  })
    and every i in 0..@source.accesses.size {
      every j in 0..@target.accesses.size {
        if (i < entries or (i == entries and j < exits)) and @total(hierarchy, i, j) == @distance {
          any way in @ways { way.is_through(i, j) }
        }
      }
    }
}

spec fn Finder.has_tried_core(self, hierarchy: Hierarchy) -> Bool {
  every i in 0..@source.accesses.size {
    every j in 0..@target.accesses.size {
      @distance < @total(hierarchy, i, j)
        or (@distance == @total(hierarchy, i, j) and any way in @ways { way.is_through(i, j) })
    }
  }
}

spec fn Finder.has_tried_arms(self, from: Arm, to: Arm) -> Bool {
  if is_behind(from, to) {
    @has_offer(
      :along(Piece { start: from.start, size: u32(to.start - from.start) }),
      from.outward - to.outward,
    )
  }
}

spec fn Finder.has_tried_road(self, hierarchy: Hierarchy) -> Bool {
  first = hierarchy.bends.get(@source.place - first_bend) else return true
  last = hierarchy.bends.get(@target.place - first_bend) else return true
  every from in first.arms {
    every to in last.arms { @has_tried_arms(from, to) }
  }
}

proof fn goes_along(hierarchy: Hierarchy, source: Int, j: Int, target: Int, k: Int) {
  require 0 <= min(j, k)
    and max(j, k) < 2
    and source != target
    and first_bend <= min(source, target)
    and max(source, target) < first_bend + hierarchy.bends.size

  spec first = hierarchy.bends[source - first_bend]
  spec last = hierarchy.bends[target - first_bend]
  spec from = first.arms[j]
  spec to = last.arms[k]

  require is_behind(from, to)

  spec size = to.start - from.start
  claim ways.is_way(
    hierarchy.map(),
    source,
    roads.run_of(hierarchy.segments, from.start, size),
    target,
    from.outward - to.outward,
  )

  spec (map, whole, rest) = (
    hierarchy.map(),
    first.outward_path(j, hierarchy.segments),
    last.outward_path(k, hierarchy.segments),
  )
  prove whole[size..] == rest
    and whole[..size] == roads.run_of(hierarchy.segments, from.start, size)
  ways.cut(map, source, whole, from.node, size)
  ways.has_its_ends(map, :up, target, rest, to.node, place_at(map, source, whole, size), from.node)
}

// Each node that both searches have gone beyond has been offered.
spec fn Finder.has_met(self) -> Bool {
  every up: Label {
    every down: Label {
      if @rising.has_scanned(up) and @falling.has_scanned(down) and up.node == down.node {
        @has_offer(:over(up.node), up.distance + down.distance)
      }
    }
  }
}

proof fn Finder.meets_at(self, hierarchy: Hierarchy, rising: Label, falling: Label) {
  spec up = @source.hill(hierarchy, :up)
  spec down = @target.hill(hierarchy, :down)

  require @rising.is_on(up, @distance) and @falling.is_on(down, @distance)
  require @rising.has_label(rising)
    and @falling.has_label(falling)
    and rising.node.first == falling.node.first

  claim rising.node == falling.node
    and turn_within(up, down, rising.node, rising.distance + falling.distance)

  @rising.has_way_to(up, @distance, rising)
  @falling.has_way_to(down, @distance, falling)
}

proof fn Finder.meets_rising(self, hierarchy: Hierarchy, distance: Int) {
  spec up = @source.hill(hierarchy, :up)
  spec down = @target.hill(hierarchy, :down)
  spec next = @falling.next()

  require @rising.is_on(up, @distance)
    and @falling.is_on(down, @distance)
    and @falling.has_label(next)

  claim every label: Label {
    if @rising.has_label(label)
        and label.node.first == next.node.first
        and distance == next.distance + label.distance {
      turn_within(up, down, next.node, distance)
    }
  } by {
    @meets_at(hierarchy, label, next)
  }
}

proof fn Finder.meets_falling(self, hierarchy: Hierarchy, distance: Int) {
  spec up = @source.hill(hierarchy, :up)
  spec down = @target.hill(hierarchy, :down)
  spec next = @rising.next()

  require @rising.is_on(up, @distance)
    and @falling.is_on(down, @distance)
    and @rising.has_label(next)

  claim every label: Label {
    if @falling.has_label(label)
        and label.node.first == next.node.first
        and distance == next.distance + label.distance {
      turn_within(up, down, next.node, distance)
    }
  } by {
    @meets_at(hierarchy, next, label)
  }
}

spec fn Finder.has_climbed(self, hierarchy: Hierarchy) -> Bool {
  @risen is some(bound)
    and bound >= @distance
    and @falling.is_done()
    and @falling.is_on(@target.hill(hierarchy, :down), @distance)
}

spec fn Finder.has_turns(self, hierarchy: Hierarchy) -> Bool {
  (up, down) = (@source.hill(hierarchy, :up), @target.hill(hierarchy, :down))
  every node, span in up.stairs.spans {
    every first: Path {
      every second: Path {
        if up.climbs(node, first.segments) and down.climbs(node, second.segments) {
          @has_offer(:over(span), up.length(first.segments) + up.length(second.segments))
        }
      }
    }
  }
}

spec fn Finder.has_tried_slopes(self, hierarchy: Hierarchy) -> Bool {
  @has_climbed(hierarchy) and @has_turns(hierarchy)
}

proof fn Finder.has_met_all(self, hierarchy: Hierarchy) {
  spec up = @source.hill(hierarchy, :up)
  spec down = @target.hill(hierarchy, :down)

  require @rising.is_on(up, @distance)
    and @falling.is_on(down, @distance)
    and @rising.is_done()
    and @falling.is_done()
    and @has_met()

  claim @has_turns(hierarchy)

  prove every node, span in up.stairs.spans {
    every first: Path {
      every second: Path {
        if up.climbs(node, first.segments) and down.climbs(node, second.segments) {
          @has_offer(:over(span), up.length(first.segments) + up.length(second.segments))
        }
      }
    }
  } by {
    if up.length(first.segments) + up.length(second.segments) <= @distance {
      @rising.has_scanned_all(up, @distance, node, first.segments)
      @falling.has_scanned_all(down, @distance, node, second.segments)
    }
  }
}

// ## What a search finds

spec fn turns(up: Hill, down: Hill, node: Int, path: [u32]) -> Bool {
  opaque

  any first: Path {
    any second: Path {
      up.climbs(node, first.segments)
        and down.climbs(node, second.segments)
        and path == first.segments + second.segments
    }
  }
}

// The path is one that the way can stand for.
spec fn Finder.spells(self, hierarchy: Hierarchy, way: Way, path: [u32]) -> Bool {
  match way {
    :along(piece) => path == piece.path(hierarchy.segments)
    :through(i, j) => path == @path_through(hierarchy, i, j)
    :over(node) => turns(
      @source.hill(hierarchy, :up),
      @target.hill(hierarchy, :down),
      hierarchy.slopes.stairs.node_of(node),
      path,
    )
  }
}

// The way stands for this path, and for no chosen path that's another.
spec fn Finder.is_spelling(self, hierarchy: Hierarchy, way: Way, path: [u32], goal: Int) -> Bool {
  @spells(hierarchy, way, path) and @is_short(hierarchy, path, goal) and every best: Path {
    if is_chosen(hierarchy.map(), @origin(), best.segments, goal)
        and @spells(hierarchy, way, best.segments) {
      path == best.segments
    }
  }
}

// There's a chosen path to the goal. It's as long as the distance, and is one of the ways.
pub spec fn Finder.has_found(self, hierarchy: Hierarchy, goal: Int) -> Bool {
  map = hierarchy.map()
  @is_from(hierarchy, @origin())
    and @distance < far
    and (@has_climbed(hierarchy) or not @has_ways_over())
    and (every way in @ways { @is_real(hierarchy, way, goal) })
    and (any best: Path { is_chosen(map, @origin(), best.segments, goal) })
    and every best: Path {
      if is_chosen(map, @origin(), best.segments, goal) {
        length_of(map, best.segments) == @distance
          and any way in @ways { @spells(hierarchy, way, best.segments) }
      }
    }
}

proof fn Finder.stays_put(self, hierarchy: Hierarchy, bound: Int) {
  require @is_from(hierarchy, @origin())
    and @distance == 0
    and bound >= 0
    and not @ways.is_empty()
    and every way in @ways { way == :along(Piece {}) }
  claim @has_found(hierarchy, @origin()) and is_within(hierarchy.map(), @origin(), @origin(), bound)

  paths.empty_is_chosen(hierarchy.map(), @origin())
  ways.has_way(hierarchy.map(), @origin(), [], @origin())
  prove every best: Path {
    if is_chosen(hierarchy.map(), @origin(), best.segments, @origin()) { best.segments == [] }
  }
}

proof fn joins_slopes(up: Hill, down: Hill, node: Int, first: [u32], second: [u32]) {
  require up.is_whole()
    and down.is_whole()
    and up.stairs == down.stairs
    and up.direction == :up
    and down.direction == :down
  require up.climbs(node, first) and down.climbs(node, second)

  spec map = up.stairs.map
  claim ways.is_way(
    map,
    up.origin,
    first + second,
    down.origin,
    up.length(first) + up.length(second),
  )
  claim is_within(map, up.origin, down.origin, up.length(first) + up.length(second))
    and turns(up, down, node, first + second)
  claim if is_chosen(map, up.origin, first + second, down.origin) {
    is_direct(map, first) and is_direct(map, second)
  }

  up.climb_rises(node, first)
  ways.stack_up(map, :up, up.origin, first, node, second, down.origin)
  paths.is_a_trip(map, up.origin, first + second, down.origin)
}

proof fn Finder.way_is_within(self, hierarchy: Hierarchy, way: Way) {
  require @is_from(hierarchy, @origin())
    and @distance < far
    and @is_real(hierarchy, way, @target.place)
  claim is_within(hierarchy.map(), @origin(), @target.place, @distance)

  spec (up, down) = (@source.hill(hierarchy, :up), @target.hill(hierarchy, :down))

  if way is :through(i, j) { @goes_through(hierarchy, i, j) }
  if way is :over(span) {
    spec node = up.stairs.node_of(span)
    prove every first: Path {
      every second: Path {
        if up.climbs(node, first.segments) and down.climbs(node, second.segments) {
          is_within(
            hierarchy.map(),
            @origin(),
            @target.place,
            up.length(first.segments) + up.length(second.segments),
          )
        }
      }
    } by {
      joins_slopes(up, down, node, first.segments, second.segments)
    }
  }
}

// After how many segments a path is at its highest, of its first `count`.
spec fn peak(hierarchy: Hierarchy, from: Int, path: [u32], count: Int) -> Int {
  decreases count
  claim 0 <= result <= max(count, 0)
  claim every at in 0..=count {
    place_at(hierarchy.map(), from, path, result) <= place_at(hierarchy.map(), from, path, at)
  }

  if count <= 0 { return 0 }
  before = peak(hierarchy, from, path, count - 1)
  if place_at(hierarchy.map(), from, path, count) < place_at(hierarchy.map(), from, path, before) {
    count
  } else {
    before
  }
}

spec fn Finder.has_tried(self, hierarchy: Hierarchy) -> Bool {
  @is_from(hierarchy, @origin())
    and @is_aimed
    and @origin() != @target.place
    and @has_tried_core(hierarchy)
    and @has_tried_road(hierarchy)
    and if meets(@source.area, @target.area) {
      @has_tried_slopes(hierarchy)
    } else {
      not @has_ways_over()
    }
}

spec fn Finder.has_path(self, hierarchy: Hierarchy, path: [u32]) -> Bool {
  length = length_of(hierarchy.map(), path)
  @distance < length or (@distance == length and any way in @ways { @spells(hierarchy, way, path) })
}

// A sought path crosses the core, turns at a node below it, or passes only bends.
proof fn Finder.has_sought(self, hierarchy: Hierarchy, path: [u32]) {
  spec map = hierarchy.map()
  spec from = @source.place
  spec to = @target.place

  require @has_tried(hierarchy) and is_sought(map, from, path, to)

  claim @has_path(hierarchy, path)

  spec count = peak(hierarchy, from, path, path.size)
  spec (top, first, second) = (place_at(map, from, path, count), path[..count], path[count..])
  ways.cut_chosen(map, from, path, to, count)

  prove path == first + second
    and top <= place_at(map, from, path, 0)
    and top <= to
    and stays_under(map, path, top)
  if top < hierarchy.core.size {
    @has_crossing(hierarchy, first, top, second)
  } else if top < first_bend {
    @source.climbs_to(hierarchy, :up, first, top)
    @target.climbs_to(hierarchy, :down, second, top)
    joins_slopes(@source.hill(hierarchy, :up), @target.hill(hierarchy, :down), top, first, second)
    spec outlook = hierarchy.slopes.outlooks[top]
    prove meets(outlook.area, outlook.area)
      and hierarchy.slopes.stairs.node_of(outlook.steps) == top
    prove @has_offer(
      :over(outlook.steps),
      length_of(map, Path { segments: first }.segments)
        + length_of(map, Path { segments: second }.segments),
    )
  } else {
    prove inspection.is_road(map, from, Path { segments: path }.segments, to)
    prove inspection.has_arm(hierarchy.segments, hierarchy.bends, from, path, to)
    prove every j, one in hierarchy.bends[from - first_bend].arms {
      every k, other in hierarchy.bends[to - first_bend].arms {
        if is_behind(one, other)
            and path == roads.run_of(hierarchy.segments, one.start, other.start - one.start) {
          @has_path(hierarchy, path)
        }
      }
    } by {
      goes_along(hierarchy, from, j, to, k)
      prove @has_tried_arms(one, other)
    }
  }
}

proof fn Finder.has_crossing(self, hierarchy: Hierarchy, first: [u32], top: Int, second: [u32]) {
  spec map = hierarchy.map()
  spec from = @source.place
  spec to = @target.place

  require @has_tried(hierarchy) and 0 <= top < hierarchy.core.size
  require is_sought(map, from, first + second, to)
    and is_sought(map, from, first, top)
    and is_sought(map, top, second, to)

  claim @has_path(hierarchy, first + second)

  spec up = first_node(hierarchy, :up, from, first, top, hierarchy.core.size)
  spec down = first_node(hierarchy, :down, to, second, top, hierarchy.core.size)
  spec across = up.upper + down.upper
  @source.enters(hierarchy, :up, first, top)
  @target.enters(hierarchy, :down, second, top)
  ways.add_up(map, up.middle, up.upper, top, down.upper, down.middle)
  prove first + second == up.lower + (across + down.lower)
    and first + second == up.lower + across + down.lower
  ways.halves_are_chosen(map, from, up.lower, up.middle, across + down.lower, to)
  ways.halves_are_chosen(map, up.middle, across, down.middle, down.lower, to)
  hierarchy.core.is_complete(up.middle, across, down.middle)
  prove any i in 0..@source.accesses.size {
    any j in 0..@target.accesses.size {
      @path_through(hierarchy, i, j) == first + second
        and @total(hierarchy, i, j) == length_of(map, first + second)
    }
  }
}

proof fn Finder.has_tried_all(self, hierarchy: Hierarchy, bound: Int) {
  spec map = hierarchy.map()
  spec from = @source.place
  spec to = @target.place

  require @has_tried(hierarchy) and @is_searching(hierarchy, bound)

  claim if @ways.is_empty() {
    not is_within(map, from, to, bound)
  } else {
    @has_found(hierarchy, to) and is_within(map, from, to, bound)
  }

  if not @ways.is_empty() { @way_is_within(hierarchy, @ways[0]) }
  if is_within(map, from, to, bound) {
    prove every way: Path {
      if leads(map, from, way.segments, to) {
        any best: Path { is_chosen(map, from, best.segments, to) }
      }
    } by {
      paths.some_is_chosen(map, from, way.segments, to)
    }

    prove every best: Path {
      if is_chosen(map, from, best.segments, to) {
        length_of(map, best.segments) == @distance
          and any way in @ways { @spells(hierarchy, way, best.segments) }
      }
    } by {
      @has_sought(hierarchy, best.segments)
    }
  }
}

proof fn Finder.can_turn_at(self, hierarchy: Hierarchy, node: Span, goal: Int) {
  require @has_found(hierarchy, goal) and @ways.has(:over(node))
  claim @has_climbed(hierarchy) and @is_aimed and @target.place == goal
  claim @source.hill(hierarchy, :up).reaches(node, @risen else 0)
    and @target.hill(hierarchy, :down).reaches(node, @distance)

  prove @is_real(hierarchy, :over(node), goal)
}

proof fn Finder.turns_at(
  self,
  hierarchy: Hierarchy,
  span: Span,
  first: [u32],
  second: [u32],
  goal: Int,
) {
  spec up = @source.hill(hierarchy, :up)
  spec down = @target.hill(hierarchy, :down)

  require @has_found(hierarchy, goal)
    and @ways.has(:over(span))
    and up.is_best(span, first, @risen else 0)
    and down.is_best(span, second, @distance)

  claim @is_spelling(hierarchy, :over(span), first + second, goal)

  spec node = up.stairs.node_of(span)
  @can_turn_at(hierarchy, span, goal)
  prove turn_within(up, down, span, @distance)
  joins_slopes(up, down, node, first, second)
  prove every a: Path {
    every b: Path {
      if up.climbs(node, a.segments)
          and down.climbs(node, b.segments)
          and is_chosen(hierarchy.map(), @origin(), a.segments + b.segments, goal) {
        a.segments == first and b.segments == second
      }
    }
  } by {
    joins_slopes(up, down, node, a.segments, b.segments)
  }
}
