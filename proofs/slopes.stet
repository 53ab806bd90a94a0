// Why a node's steps and gates have every sought path that climbs from it.

part of slopes

// ## Steps

// All that's settled before the gates are found. `spans` says where each node's steps are.
pub spec data Stairs {
  map: List<Segment>,
  segments: List<u32>,
  core_size: Int,
  spans: List<Span>,
  steps: List<Step>,
  pieces: List<Piece>,
}

pub spec fn Stairs.is_of(
  self,
  map: [Segment],
  segments: [u32],
  core_size: Int,
  node_count: Int,
) -> Bool {
  @map == map
    and @segments == segments
    and @core_size == core_size
    and @spans.size == node_count
    and core_size <= node_count
}

pub spec fn Stairs.path(self, piece: Int) -> [u32] {
  found = @pieces.get(piece) else return []
  found.path(@segments)
}

// The node whose steps these are.
pub spec fn Stairs.node_of(self, span: Span) -> Int {
  opaque

  @spans.find_where(each => each.first == span.first) else -1
}

pub spec fn Stairs.has_node(self, span: Span) -> Bool { @spans.get(@node_of(span)) == span }

pub spec fn Stairs.is_step(self, direction: Direction, node: Int, at: Int) -> Bool {
  step = @steps.get(at) else return false
  @has_node(step.node)
    and @node_of(step.node) < node
    and step.length == length_of(@map, @path(at))
    and step.length > 0
    and ways.rises(@map, direction, node, @path(at), @node_of(step.node))
}

// A sought path from a node to a higher one, that passes nothing above the first.
pub spec fn Stairs.is_arc(self, direction: Direction, node: Int, path: [u32], high: Int) -> Bool {
  0 <= high < node
    and @core_size <= node < @spans.size
    and is_sought_rise(@map, direction, node, path, high)
    and stays_under(@map, path, node)
}

pub spec fn Stairs.is_whole(self) -> Bool {
  opaque

  (every b, span in @spans {
    @node_of(span) == b and every a in 0..b { @spans[a].first < span.first }
  })
    and every node, span in @spans {
      every direction: Direction {
        (every at in span.start(direction)..span.end(direction) { @is_step(direction, node, at) })
          and every high in @core_size..node {
            every path: Path {
              if @is_arc(direction, node, path.segments, high) {
                any at in span.start(direction)..span.end(direction) { @path(at) == path.segments }
              }
            }
          }
      }
    }
}

pub spec fn Slopes.has_steps(self) -> Bool {
  @stairs.is_whole()
    and @steps == @stairs.steps
    and @pieces == @stairs.pieces
    and @outlooks.size == @stairs.spans.size
    and every node, outlook in @outlooks { outlook.steps == @stairs.spans[node] }
}

spec fn Stairs.is_rise(self, direction: Direction, node: Int, rise: Rise) -> Bool {
  rise.piece < min(@pieces.size, no_step)
    and rise.length == length_of(@map, @path(rise.piece))
    and ways.rises(@map, direction, node, @path(rise.piece), rise.node)
}

pub spec fn Rises.fit(self, stairs: Stairs) -> Bool {
  every node in 0..stairs.spans.size {
    every direction: Direction {
      stairs.are_rises(direction, node, arcs_of(@first, @all, node, direction))
    }
  }
}

spec fn Stairs.are_rises(self, direction: Direction, node: Int, all: [Rise]) -> Bool {
  opaque

  (every rise in all { @is_rise(direction, node, rise) }) and every high in 0..node {
    every path: Path {
      if @is_arc(direction, node, path.segments, high) {
        any rise in all { rise.node == high and @path(rise.piece) == path.segments }
      }
    }
  }
}

spec fn arcs_of<T: Exact>(first: [u32], all: [T], node: Int, direction: Direction) -> [T] {
  start = first.get(2 * node + Int(direction)) else return []
  end = first.get(2 * node + Int(direction) + 1) else return []
  if start <= end <= all.size { all[start..end] } else { [] }
}

spec fn are_arcs(
  map: [Segment],
  segments: [u32],
  core_size: Int,
  direction: Direction,
  node: Int,
  arcs: [Arc],
) -> Bool {
  opaque

  (every arc in arcs {
    path = arc.piece.path(segments)
    arc.node < node
      and arc.length == length_of(map, path)
      and arc.length > 0
      and ways.rises(map, direction, node, path, arc.node)
  })
    and every high in 0..node {
      every path: Path {
        if node >= core_size
            and is_sought_rise(map, direction, node, path.segments, high)
            and stays_under(map, path.segments, node) {
          any arc in arcs {
            arc.node == high and arc.piece.path(segments) == path.segments
          }
        }
      }
    }
}

proof fn sorts_arcs(
  map: [Segment],
  segments: [u32],
  links: [Link],
  core_size: Int,
  node_count: Int,
  keys: [u32],
  groups: Groups,
  sorted: [Arc],
) {
  require are_below(map, segments, links, core_size, node_count)
    and groups.sort(keys, 2 * node_count)
  require keys.size == links.size and every at, link in links {
    keys[at] == 2 * max(link.from, link.to) + Int(link.from < link.to)
  }

  require sorted.size == groups.members.size and every at, arc in sorted {
    links.get(groups.members[at]) is some(link)
      and arc == Arc { node: min(link.from, link.to), length: link.length, piece: link.piece }
  }

  claim every node in 0..node_count {
    every direction: Direction {
      are_arcs(
        map,
        segments,
        core_size,
        direction,
        node,
        arcs_of(groups.first, sorted, node, direction),
      )
    }
  } by {
    spec (arcs, group) = (arcs_of(groups.first, sorted, node, direction), 2 * node + Int(direction))
    prove every at in groups.first[group]..groups.first[group + 1] {
      arcs[at - groups.first[group]] == sorted[at]
    }

    prove every k, arc in arcs {
      keys[groups.members[groups.first[group] + k]] == group
        and arc == sorted[groups.first[group] + k]
    }

    prove every high in 0..node {
      every path: Path {
        if node >= core_size
            and is_sought_rise(map, direction, node, path.segments, high)
            and stays_under(map, path.segments, node) {
          any arc in arcs {
            arc.node == high and arc.piece.path(segments) == path.segments
          }
        }
      }
    } by {
      spec (from, to) = if direction == :up { (node, high) } else { (high, node) }
      ways.chosen_leads(map, from, path.segments, to)
      prove any link in links { link.piece.path(segments) == path.segments }
      prove every at, link in links {
        if link.piece.path(segments) == path.segments {
          keys[at] == group and min(link.from, link.to) == high
        }
      } by {
        ways.has_its_ends(map, :up, from, path.segments, to, link.from, link.to)
      }
    }
  }
}

spec fn are_in_order(spans: [Span], step_count: Int) -> Bool {
  every b, span in spans {
    span.first < step_count
      and span.end(:down) <= step_count
      and every a in 0..b { spans[a].first < span.first }
  }
}

spec fn is_step_for(
  arc: Arc,
  core_size: Int,
  spans: [Span],
  steps: [Step],
  pieces: [Piece],
  at: Int,
) -> Bool {
  arc.node >= core_size
    and steps.get(at) is some(step)
    and spans.get(arc.node) == step.node
    and step.length == arc.length
    and pieces.get(at) == arc.piece
}

spec fn are_steps_for(
  arcs: [Arc],
  core_size: Int,
  spans: [Span],
  steps: [Step],
  pieces: [Piece],
  first: Int,
  end: Int,
) -> Bool {
  (every at in first..end {
    any arc in arcs { is_step_for(arc, core_size, spans, steps, pieces, at) }
  })
    and every arc in arcs {
      arc.node < core_size
        or any at in first..end { is_step_for(arc, core_size, spans, steps, pieces, at) }
    }
}

spec fn is_rise_for(arc: Arc, rise: Rise, pieces: [Piece]) -> Bool {
  rise.node == arc.node
    and rise.length == arc.length
    and pieces.get(rise.piece) == arc.piece
    and rise.piece != no_step
}

proof fn builds_stairs(stairs: Stairs, stepped: [Piece], first: [u32], sorted: [Arc], all: [Rise]) {
  require are_in_order(stairs.spans, stairs.steps.size) and stepped.is_prefix_of(stairs.pieces)
  require all.size == sorted.size
    and every at, rise in all { is_rise_for(sorted[at], rise, stairs.pieces) }
  require every node, span in stairs.spans {
    every direction: Direction {
      arcs = arcs_of(first, sorted, node, direction)
      are_arcs(stairs.map, stairs.segments, stairs.core_size, direction, node, arcs)
        and are_steps_for(
          arcs,
          stairs.core_size,
          stairs.spans[..node],
          stairs.steps,
          stepped,
          span.start(direction),
          span.end(direction),
        )
    }
  }

  claim stairs.is_whole()
  claim every node in 0..stairs.spans.size {
    every direction: Direction {
      stairs.are_rises(direction, node, arcs_of(first, all, node, direction))
    }
  } by {
    spec (arcs, mine) =
      (arcs_of(first, sorted, node, direction), arcs_of(first, all, node, direction))
    prove are_arcs(stairs.map, stairs.segments, stairs.core_size, direction, node, arcs)
    prove arcs.size == mine.size
      and every k, arc in arcs { is_rise_for(arc, mine[k], stairs.pieces) }
  }

  prove every node, span in stairs.spans { stairs.node_of(span) == node }
  prove every node, span in stairs.spans {
    every direction: Direction {
      (every at in span.start(direction)..span.end(direction) {
        stairs.is_step(direction, node, at)
      })
        and every high in stairs.core_size..node {
          every path: Path {
            if stairs.is_arc(direction, node, path.segments, high) {
              any at in span.start(direction)..span.end(direction) {
                stairs.path(at) == path.segments
              }
            }
          }
        }
    }
  } by {
    prove are_arcs(
      stairs.map,
      stairs.segments,
      stairs.core_size,
      direction,
      node,
      arcs_of(first, sorted, node, direction),
    )
  }
}

// ## Gates

// The path that a trail stands for, on either slope.
pub spec data Routes { up: List<u32>, down: List<u32> }

pub spec fn Routes.going(self, direction: Direction) -> [u32] {
  if direction == :up { @up } else { @down }
}

pub spec fn Slopes.routes_of(self, trail: Trail) -> Routes {
  if trail.step == no_step { return Routes { up: [], down: [] } }
  next = @routes.get(trail.next) else return Routes { up: [], down: [] }
  Routes { up: @stairs.path(trail.step) + next.up, down: next.down + @stairs.path(trail.step) }
}

pub spec fn Slopes.can_follow(self, trail: Trail) -> Bool {
  trail.step == no_step or trail.next < @trails.size
}

pub spec fn Slopes.has_trails(self) -> Bool {
  @pieces == @stairs.pieces
    and @routes.size == @trails.size
    and @gates.size == @trails.size
    and every at, trail in @trails { @can_follow(trail) and @routes[at] == @routes_of(trail) }
}

pub spec fn Stairs.is_gate(self, direction: Direction, node: Int, gate: Gate, path: [u32]) -> Bool {
  gate.node < @core_size
    and gate.distance == length_of(@map, path)
    and ways.rises(@map, direction, node, path, gate.node)
}

// A sought path from a node to the first core node on its way.
pub spec fn Stairs.enters_core(
  self,
  direction: Direction,
  node: Int,
  path: [u32],
  gate: Int,
) -> Bool {
  0 <= gate < @core_size
    and is_sought_rise(@map, direction, node, path, gate)
    and stays_under(@map, path, @core_size)
    and (node >= @core_size or node == gate)
}

// The gates `first..end` are paths from the node, and have every one that enters the core.
pub spec fn Stairs.are_gates(
  self,
  direction: Direction,
  node: Int,
  gates: [Gate],
  routes: [Routes],
  first: Int,
  end: Int,
) -> Bool {
  opaque

  0 <= first <= end <= gates.size
    and routes.size == gates.size
    and (every at in first..end {
      @is_gate(direction, node, gates[at], routes[at].going(direction))
    })
    and every gate in 0..@core_size {
      every path: Path {
        if @enters_core(direction, node, path.segments, gate) {
          any at in first..end { routes[at].going(direction) == path.segments }
        }
      }
    }
}

proof fn Stairs.keeps_gates(
  self,
  direction: Direction,
  node: Int,
  gates: [Gate],
  routes: [Routes],
  first: Int,
  end: Int,
  all_gates: [Gate],
  all_routes: [Routes],
  base: Int,
) {
  require @are_gates(direction, node, gates, routes, first, end)
    and all_gates.size == all_routes.size
    and 0 <= base
    and base + gates.size <= all_gates.size
  require every at, gate in gates {
    all_gates[base + at] == gate and routes.get(at) == all_routes[base + at]
  }

  claim @are_gates(direction, node, all_gates, all_routes, base + first, base + end)
}

// The area covers that of each node that an arc leads to, and those are all before `top`.
pub spec fn Slopes.holds_above(
  self,
  direction: Direction,
  node: Int,
  area: Area,
  top: Int,
) -> Bool {
  every high in 0..node {
    every path: Path {
      if @stairs.is_arc(direction, node, path.segments, high) {
        high < top and @outlooks.get(high) is some(above) and covers(area, above.area)
      }
    }
  }
}

pub spec fn Slopes.is_outlook(
  self,
  node: Int,
  outlook: Outlook,
  gates: [Gate],
  routes: [Routes],
  top: Int,
) -> Bool {
  @stairs.spans.get(node) == outlook.steps
    and (node < @stairs.core_size or meets(outlook.area, outlook.area))
    and every direction: Direction {
      @stairs.are_gates(
        direction,
        node,
        gates,
        routes,
        outlook.gates.start(direction),
        outlook.gates.end(direction),
      ) and @holds_above(direction, node, outlook.area, top)
    }
}

// The nodes before `top` have their gates.
pub spec fn Slopes.is_ready(self, top: Int) -> Bool {
  @has_steps()
    and @has_trails()
    and top <= @outlooks.size
    and every node in 0..top { @is_outlook(node, @outlooks[node], @gates, @routes, top) }
}

spec fn Slopes.extends(self, above: Slopes, top: Int) -> Bool {
  @stairs == above.stairs
    and above.routes.is_prefix_of(@routes)
    and above.routes.size == above.trails.size
    and @outlooks.size == above.outlooks.size
    and every node in 0..min(top, @outlooks.size) { @outlooks[node] == above.outlooks[node] }
}

spec fn Slopes.has_routes(self, batch: Batch) -> Bool {
  batch.routes.size == batch.trails.size
    and batch.gates.size == batch.trails.size
    and every at, trail in batch.trails {
      @can_follow(trail) and batch.routes[at] == @routes_of(trail)
    }
}

spec fn Slopes.has_batch(self, batch: Batch, first: Int, top: Int) -> Bool {
  @has_routes(batch) and every k, outlook in batch.outlooks {
    @is_outlook(first + k, outlook, batch.gates, batch.routes, top)
  }
}

spec fn Batch.extends(self, before: Batch) -> Bool {
  @outlooks == before.outlooks
    and before.gates.is_prefix_of(@gates)
    and before.routes.is_prefix_of(@routes)
}

proof fn Slopes.is_own_gate(self, node: u32, own: Batch) {
  require node < @stairs.core_size and @has_routes(own) and own.trails == [Trail {}, Trail {}]
  require every gate in own.gates { gate.node == node and gate.distance == 0 }
  claim every direction: Direction {
    @stairs.are_gates(direction, node, own.gates, own.routes, Int(direction), Int(direction) + 1)
  }
}

proof fn Slopes.adds_outlook(
  self,
  before: Batch,
  halfway: Batch,
  batch: Batch,
  outlook: Outlook,
  first: Int,
  top: Int,
) {
  spec node = first + before.outlooks.size

  require @has_batch(before, first, top)
    and @has_routes(halfway)
    and @has_routes(batch)
    and halfway.extends(before)
    and batch.extends(halfway)
  require @stairs.are_gates(
    :up,
    node,
    halfway.gates,
    halfway.routes,
    outlook.gates.start(:up),
    outlook.gates.end(:up),
  )

  claim @stairs.are_gates(
    :up,
    node,
    batch.gates,
    batch.routes,
    outlook.gates.start(:up),
    outlook.gates.end(:up),
  )
  claim every k, done in before.outlooks {
    every direction: Direction {
      @stairs.are_gates(
        direction,
        first + k,
        batch.gates,
        batch.routes,
        done.gates.start(direction),
        done.gates.end(direction),
      )
    }
  } by {
    @stairs.keeps_gates(
      direction,
      first + k,
      before.gates,
      before.routes,
      done.gates.start(direction),
      done.gates.end(direction),
      batch.gates,
      batch.routes,
      0,
    )
  }
}

spec fn are_moved(
  before: [Outlook],
  added: [Outlook],
  first: Int,
  base: Int,
  outlooks: [Outlook],
) -> Bool {
  outlooks.size == before.size
    and (added.is_empty() or first + added.size <= outlooks.size)
    and every node, outlook in outlooks {
      if added.get(node - first) is some(was) {
        outlook.steps == was.steps
          and outlook.area == was.area
          and outlook.gates.sizes == was.gates.sizes
          and outlook.gates.first == base + was.gates.first
      } else {
        outlook == before[node]
      }
    }
}

proof fn Slopes.has_adopted(
  self,
  before: Slopes,
  batch: Batch,
  first: Int,
  above: Slopes,
  top: Int,
) {
  require before.is_ready(first)
    and before.extends(above, top)
    and 0 <= top <= first
    and above.has_batch(batch, first, top)
  require @stairs == before.stairs and @steps == before.steps and @pieces == before.pieces
  require @gates == before.gates + batch.gates
    and @trails == before.trails + batch.trails
    and @routes == before.routes + batch.routes
  require are_moved(before.outlooks, batch.outlooks, first, before.gates.size, @outlooks)
  claim @is_ready(first + batch.outlooks.size) and @extends(above, top)

  prove @has_steps() and @has_trails()
  prove every node in 0..first + batch.outlooks.size {
    every direction: Direction {
      @stairs.are_gates(
        direction,
        node,
        @gates,
        @routes,
        @outlooks[node].gates.start(direction),
        @outlooks[node].gates.end(direction),
      ) and @holds_above(direction, node, @outlooks[node].area, first + batch.outlooks.size)
    }
  } by {
    if node < first {
      spec span = before.outlooks[node].gates
      @stairs.keeps_gates(
        direction,
        node,
        before.gates,
        before.routes,
        span.start(direction),
        span.end(direction),
        @gates,
        @routes,
        0,
      )
    } else {
      prove above.is_outlook(node, batch.outlooks[node - first], batch.gates, batch.routes, top)
      prove above.holds_above(direction, node, @outlooks[node].area, top)
    }
  }
}

// ## Offers

spec fn is_clear(slots: [u16]) -> Bool {
  every slot in slots { slot == 0 }
}

spec fn Slopes.way_of(self, direction: Direction, offer: Offer) -> [u32] {
  @routes_of(offer.trail).going(direction)
}

spec fn Slopes.is_offer(self, direction: Direction, node: Int, offer: Offer) -> Bool {
  @can_follow(offer.trail)
    and @stairs.is_gate(
      direction,
      node,
      Gate { node: offer.node, distance: offer.distance },
      @way_of(direction, offer),
    )
}

spec fn Slopes.are_offers(
  self,
  direction: Direction,
  node: Int,
  offers: [Offer],
  slots: [u16],
) -> Bool {
  (every offer in offers { @is_offer(direction, node, offer) }) and every gate, slot in slots {
    slot == 0 or (slot <= offers.size and offers[slot - 1].node == gate)
  }
}

spec fn Slopes.has_offer(self, direction: Direction, offers: [Offer], path: [u32]) -> Bool {
  any offer in offers { @way_of(direction, offer) == path }
}

// The path by a rise, and then on to the gate at `next`.
spec fn Slopes.way_by(self, direction: Direction, rise: Rise, next: Int) -> Path {
  onward = @routes.get(next) else return Path { segments: [] }
  Path { segments: glue(direction, @stairs.path(rise.piece), onward.going(direction)) }
}

// The offers have each sought way by a rise to one of its gates before `end`.
spec fn Slopes.has_offered(
  self,
  direction: Direction,
  rise: Rise,
  end: Int,
  offers: [Offer],
) -> Bool {
  above = @outlooks.get(rise.node) else return false
  every next in above.gates.start(direction)..end {
    path = @way_by(direction, rise, next).segments
    if is_direct(@stairs.map, path) and length_of(@stairs.map, path) < far {
      @has_offer(direction, offers, path)
    }
  }
}

proof fn Slopes.goes_on(self, direction: Direction, node: Int, rise: Rise, next: Int, top: Int) {
  require @is_ready(top) and rise.node < top and @stairs.is_rise(direction, node, rise)

  spec span = @outlooks[rise.node].gates

  require span.start(direction) <= next < span.end(direction)

  spec path = @way_by(direction, rise, next).segments
  claim next < @gates.size
    and @gates[next].node < @stairs.core_size
    and length_of(@stairs.map, path) == rise.length + @gates[next].distance
  claim ways.rises(@stairs.map, direction, node, path, @gates[next].node)

  prove @stairs.are_gates(
    direction,
    rise.node,
    @gates,
    @routes,
    span.start(direction),
    span.end(direction),
  )
  ways.stack_up(
    @stairs.map,
    direction,
    node,
    @stairs.path(rise.piece),
    rise.node,
    @routes[next].going(direction),
    @gates[next].node,
  )
}

proof fn Slopes.has_all_offers(
  self,
  direction: Direction,
  node: Int,
  rises: Rises,
  top: Int,
  offers: [Offer],
  area: Area,
) {
  spec mine = arcs_of(rises.first, rises.all, node, direction)

  require @is_ready(top) and rises.fit(@stairs) and 0 <= @stairs.core_size <= node < @outlooks.size
  require every rise in mine {
    rise.node < top
      and covers(area, @outlooks[rise.node].area)
      and @has_offered(direction, rise, @outlooks[rise.node].gates.end(direction), offers)
  }

  claim @holds_above(direction, node, area, top)
  claim every gate in 0..@stairs.core_size {
    every path: Path {
      if @stairs.enters_core(direction, node, path.segments, gate) {
        is_direct(@stairs.map, path.segments) and @has_offer(direction, offers, path.segments)
      }
    }
  } by {
    spec parts = ways.split(@stairs.map, direction, path.segments, gate, node)
    ways.sought_rises(@stairs.map, direction, node, path.segments, gate)
    ways.splits_at(@stairs.map, direction, node, path.segments, gate, node)
    prove @stairs.are_rises(direction, node, mine)
      and @stairs.is_arc(direction, node, Path { segments: parts.lower }.segments, parts.middle)
    prove any rise in mine {
      rise.node == parts.middle and @stairs.path(rise.piece) == parts.lower
    }

    spec span = @outlooks[parts.middle].gates
    prove @stairs.are_gates(
      direction,
      parts.middle,
      @gates,
      @routes,
      span.start(direction),
      span.end(direction),
    )
    prove @stairs.enters_core(
      direction,
      parts.middle,
      Path { segments: parts.upper }.segments,
      gate,
    )
    prove any next in span.start(direction)..span.end(direction) {
      @routes[next].going(direction) == parts.upper
    }
  }
}

proof fn Slopes.may_bypass(
  self,
  direction: Direction,
  node: Int,
  gate: Offer,
  other: Offer,
  core: Core,
  from: Int,
  to: Int,
) {
  require @stairs.map == core.map
    and @stairs.core_size == core.size
    and @is_offer(direction, node, gate)
    and @is_offer(direction, node, other)
  require if direction == :up {
    from == other.node and to == gate.node
  } else {
    from == gate.node and to == other.node
  }

  claim if other.distance + core.distance_of(from, to) < gate.distance {
    not is_direct(core.map, @way_of(direction, gate))
  }

  if core.joins(from, to) {
    core.is_sound(from, to)
    ways.stack_up(
      core.map,
      direction,
      node,
      @way_of(direction, other),
      other.node,
      core.path(from, to),
      gate.node,
    )
    ways.rivals(
      core.map,
      direction,
      node,
      @way_of(direction, gate),
      glue(direction, @way_of(direction, other), core.path(from, to)),
      gate.node,
    )
  }
}
