// The ways between each node and the core.
//
// A path climbs from its start and descends to its end. Both slopes are stored from the bottom up,
// since that's how they're searched. A node's two are side by side, because waiting for memory
// takes most of a search's time, and the next leg of a trip starts where the last one ended.

part proofs/slopes

import parallel
import ./core { Core }
import ./graph { Segment }
import ./groups { Groups }
import ./inspection { is_link }
import ./layout { Area, Point, covers, meets }
import ./paths { Path, is_direct, length_of }
import ./roads { Distance, Link, Piece, far }
import ./ties
import ./ways { glue, is_sought, is_sought_rise, stacked, stays_under }

const batch_size = 256

// A node of a road network has about ten gates, counting both directions.
const max_mean_gates = 100

// A core node is its own gate, with this for its step.
const no_step = u32.max_value()
type PieceNumber = u32 where it != no_step

pub type Direction = up | down

// Where a node's items are in a list. Those for going up come first.
pub data Span { first: u32 = 0, sizes: [u16; 2] = [0, 0] }

pub inline fn Span.start(self, direction: Direction) -> Int {
  Int(@first) + Int(direction) * Int(@sizes[0])
}

pub inline fn Span.end(self, direction: Direction) -> Int {
  Int(@first) + @sizes[0] + Int(direction) * Int(@sizes[1])
}

// An arc outside the core, as it's seen from its lower node. The higher node is known by where its
// own steps are, which is different for every node, and sooner for a higher one.
pub data Step { node: Span = Span {}, length: Distance = far }

// A core node that a chosen path may come to before any other.
pub data Gate { node: u32, distance: Distance }

// The way to a gate is by the piece `step`, and then on by the trail `next`.
pub data Trail { step: u32 = no_step, next: u32 = 0 }

// A gate that a node might have.
data Offer { node: u32, distance: Distance, trail: Trail }

// What's above a node. `area` holds all the nodes outside the core that its steps lead on to.
pub data Outlook { steps: Span = Span {}, gates: Span = Span {}, area: Area = [0; 8] }

pub type Slopes {
  pub readonly outlooks: List<Outlook>,
  pub readonly steps: List<Step>,
  pub readonly pieces: List<Piece>,  // One for each step, and then those that meet the core.
  pub readonly gates: List<Gate> = [],
  pub readonly trails: List<Trail> = [],  // One for each gate.
  pub readonly stairs: ProofOnly<Stairs>,
  pub readonly routes: ProofOnly<List<Routes>> = proof_only([]),  // One for each trail.
}

// An arc of any kind, as it's seen from its lower node. A rise has its piece's position in
// `pieces`.
data Arc { node: u32, length: Distance, piece: Piece }
data Rise { node: u32, length: Distance, piece: u32 }

// Node n's rises begin at all[first[2 * n]] going up, and at all[first[2 * n + 1]] going down.
pub type Rises { first: List<u32>, all: List<Rise> }

// The links are paths that have an end outside the core. They have every sought one that passes
// nothing above its lower end.
pub spec fn are_below(
  map: [Segment],
  segments: [u32],
  links: [Link],
  core_size: Int,
  node_count: Int,
) -> Bool {
  (every link in links { is_below(map, segments, link, core_size, node_count) })
    and every from in 0..node_count {
      every to in 0..node_count {
        every path: Path {
          if from != to
              and max(from, to) >= core_size
              and is_sought(map, from, path.segments, to)
              and stays_under(map, path.segments, max(from, to)) {
            any link in links { link.piece.path(segments) == path.segments }
          }
        }
      }
    }
}

pub spec fn is_below(
  map: [Segment],
  segments: [u32],
  link: Link,
  core_size: Int,
  node_count: Int,
) -> Bool {
  is_link(map, segments, link)
    and link.from != link.to
    and core_size <= max(link.from, link.to) < node_count
}

// The core's nodes have the lowest numbers, and no link may have both of its ends there. The slopes
// are ready once the rises have been passed to `find_gates`. Building the core in between saves
// memory.
pub fn Slopes.without_gates(
  node_count: Size,
  core_size: Size,
  links: [Link],
  map: ProofOnly<List<Segment>>,
  segments: ProofOnly<List<u32>>,
) -> (Slopes, Rises) {
  proved require are_below(map, segments, links, core_size, node_count) and core_size <= node_count
  claim result.0.has_steps()
    and result.1.fit(result.0.stairs)
    and result.0.gates.is_empty()
    and result.0.trails.is_empty()
    and result.0.routes.is_empty()
  claim result.0.stairs.is_of(map, segments, core_size, node_count)

  keys = links.map(link => 2 * max(link.from, link.to) + u32(link.from < link.to))
  groups = Groups.new(keys, 2 * node_count)
  sorted = groups.members.map(at => Arc {
    node: min(links[at].from, links[at].to),
    length: links[at].length,
    piece: links[at].piece,
  })

  proof sorts_arcs(map, segments, links, core_size, node_count, keys, groups, sorted)

  var spans = List<Span>(), steps = List<Step>(), pieces = List<Piece>()
  steps.reserve_exact(links.count(link => min(link.from, link.to) >= core_size) + node_count)
  pieces.reserve_exact(links.size + node_count)
  for node in 0..node_count {
    invariant spans.size == node and steps.size == pieces.size and are_in_order(spans, steps.size)
    invariant every done, span in spans {
      every direction: Direction {
        are_steps_for(
          arcs_of(groups.first, sorted, done, direction),
          core_size,
          spans[..done],
          steps,
          pieces,
          span.start(direction),
          span.end(direction),
        )
      }
    }

    first = steps.size
    add_steps(
      sorted[groups.first[2 * node]..groups.first[2 * node + 1]],
      core_size,
      spans,
      edit steps,
      edit pieces,
    )
    middle = steps.size
    add_steps(
      sorted[groups.first[2 * node + 1]..groups.first[2 * node + 2]],
      core_size,
      spans,
      edit steps,
      edit pieces,
    )
    spans.push(Span { first: u32(first), sizes: [u16(middle - first), u16(steps.size - middle)] })
    if steps.size == first {
      steps.push(Step {})
      pieces.push(Piece {})
    }
  }

  spec stepped = pieces
  all = rises_of(sorted, steps.size, spans, groups.first, edit pieces)
  spec stairs = Stairs { map, segments, core_size, spans, steps, pieces }
  proof builds_stairs(stairs, stepped, groups.first, sorted, all)
  outlooks = spans.map(span => Outlook { steps: span })
  (
    Slopes { outlooks, steps, pieces, stairs: proof_only(stairs) },
    Rises { first: groups.first, all },
  )
}

// Adds a step for each arc that doesn't meet the core. Higher nodes' steps are already in `spans`.
inline fn add_steps(
  arcs: [Arc],
  core_size: Size,
  spans: [Span],
  edit steps: List<Step>,
  edit pieces: List<Piece>,
) {
  proved require steps.size == pieces.size
  claim (old steps).is_prefix_of(steps)
    and (old pieces).is_prefix_of(pieces)
    and steps.size == pieces.size
  claim are_steps_for(arcs, core_size, spans, steps, pieces, old steps.size, steps.size)

  for arc in arcs {
    if arc.node < core_size { continue }
    steps.push(Step { node: spans[arc.node], length: arc.length })
    pieces.push(arc.piece)
  }
}

// An arc that's a step shares that step's piece, and any other gets a new one.
fn rises_of(
  arcs: [Arc],
  step_count: Size,
  spans: [Span],
  first: [u32],
  edit pieces: List<Piece>,
) -> List<Rise> {
  claim (old pieces).is_prefix_of(pieces) and result.size == arcs.size
  claim every at, rise in result { is_rise_for(arcs[at], rise, pieces) }

  var all = List<Rise>(), node = 0, step = 0
  all.reserve_exact(arcs.size)
  for at, arc in arcs {
    while first[2 * node + 2] <= at {
      node += 1
      step = spans[node].first
    }

    is_step = step < step_count and pieces[step] == arc.piece
    piece: PieceNumber = u32(if is_step { step } else { pieces.size })
    all.push(Rise { node: arc.node, length: arc.length, piece })
    if is_step { step += 1 } else { pieces.push(arc.piece) }
  }

  all
}

pub inline fn Slopes.gates_of(self, node: u32, direction: Direction) -> [Gate] {
  span = @outlooks[node].gates
  @gates[span.start(direction)..span.end(direction)]
}

pub inline fn Slopes.prefetch_steps(self, node: Span) {
  @steps.prefetch(node.first)
  @steps.prefetch(node.start(:down))
  @steps.prefetch(node.end(:down))
}

pub inline fn Slopes.prefetch_gates(self, node: u32, direction: Direction) {
  span = @outlooks[node].gates
  @gates.prefetch(span.start(direction))
  @gates.prefetch(span.end(direction) - 1)
}

// Prefetches the first things that a search from the node reads.
pub inline fn Slopes.prefetch_above(self, node: u32) {
  Outlook { steps, gates, .. } = @outlooks[node]
  @prefetch_steps(steps)
  for ahead in [0, 8, 16, 24] { @gates.prefetch(min(gates.first + ahead, gates.end(:down))) }
}

// Prefetches what comes after a trail's first step, and returns the next trail.
pub inline fn Slopes.prefetch_trail(self, trail: u32) -> u32 {
  Trail { step, next } = @trails[trail]
  @pieces.prefetch(step)
  @trails.prefetch(next)
  next
}

// Adds each piece of the way to a gate, from the bottom up.
pub inline fn Slopes.walk_up(self, first: Trail, edit pieces: List<Piece>) {
  proved require @has_trails() and @can_follow(first)
  claim (old pieces).is_prefix_of(pieces)
  claim every direction: Direction {
    stacked(direction, pieces[old pieces.size..], @stairs.segments)
      == @routes_of(first).going(direction)
  }

  var trail = first
  while trail.step != no_step {
    invariant every direction: Direction {
      glue(
        direction,
        stacked(direction, pieces[old pieces.size..], @stairs.segments),
        @routes_of(trail).going(direction),
      ) == @routes_of(first).going(direction)
    }

    pieces.push(@pieces[trail.step])
    trail = @trails[trail.next]
  }
}

// The outlooks of a batch of nodes, and the gates that they refer to.
data Batch {
  outlooks: List<Outlook> = [],
  gates: List<Gate> = [],
  trails: List<Trail> = [],
  routes: ProofOnly<List<Routes>> = proof_only([]),
}

// After the core's nodes come those of each level from the top down, up to the next of
// `level_ends`. This returns false if there are too many gates.
pub fn Slopes.find_gates(
  edit self,
  core: Core,
  rises: Rises,
  level_ends: [Int],
  points: [Point],
  segments: [u32],
) -> Bool {
  proved require @has_steps()
    and rises.fit(@stairs)
    and @gates.is_empty()
    and @trails.is_empty()
    and @routes.is_empty()
  proved require @stairs.is_of(core.map, segments, core.size, points.size)
  claim @stairs == old @stairs and if result { @is_ready(@outlooks.size) }

  most_gates = min(max_mean_gates * (points.size + 1000), 1 << 31)
  for node in u32(0)..u32(core.size) {
    var own = Batch {
      outlooks: [Outlook { steps: @outlooks[node].steps, gates: Span { sizes: [1, 1] } }],
    }

    own.gates.grow_by(2, Gate { node, distance: 0 })
    own.trails.grow_by(2, Trail {})
    own.routes = proof_only([@routes_of(Trail {}), @routes_of(Trail {})])
    proof @is_own_gate(node, own)
    @adopt(own, node, proof_only(self), proof_only(Int(node)))
  }

  var done = core.size
  for end in level_ends {
    invariant @stairs == old @stairs and @is_ready(done) and done >= core.size

    start = done
    batches = parallel.filled_by((end - start).ceil_div(batch_size), k => {
      first = start + k * batch_size
      @look_up(start, first, min(first + batch_size, end), core, rises, points, segments)
    })

    added = batches.sum(batch => batch.gates.size)
    if @gates.size + added > most_gates { return false }

    @gates.reserve_exact(added)
    @trails.reserve_exact(added)
    spec above = self
    for k, batch in batches {
      invariant k == batches.size or done == start + k * batch_size

      @adopt(batch, done, proof_only(above), proof_only(start))
      done += batch.outlooks.size
    }
  }

  done == @outlooks.size
}

// Adds the outlooks of the nodes from `first` on. They were worked out from the nodes before `top`.
fn Slopes.adopt(
  edit self,
  batch: Batch,
  first: Int,
  above: ProofOnly<Slopes>,
  top: ProofOnly<Int>,
) {
  proved require @is_ready(first)
    and @extends(above, top)
    and 0 <= top <= first
    and above.has_batch(batch, first, top)
  claim @is_ready(first + batch.outlooks.size) and @extends(above, top) and @stairs == old @stairs

  base = u32(@gates.size)
  for k, outlook in batch.outlooks {
    @outlooks[first + k] = Outlook {
      ..outlook,
      gates: Span { ..outlook.gates, first: base + outlook.gates.first },
    }
  }

  @gates.extend(batch.gates)
  @trails.extend(batch.trails)
  @routes = proof_only(@routes + batch.routes)
  proof @has_adopted(old self, batch, first, above, top)
}

// A node's gates are among those of the nodes that it has arcs to.
fn Slopes.look_up(
  self,
  top: Int,
  start: Int,
  end: Int,
  core: Core,
  rises: Rises,
  points: [Point],
  segments: [u32],
) -> Batch {
  proved require @is_ready(top)
    and rises.fit(@stairs)
    and @stairs.is_of(core.map, segments, core.size, points.size)
    and start >= core.size
  claim @has_batch(result, start, top) and result.outlooks.size == max(end - start, 0)

  var batch = Batch {}, offers = List<Offer>(), slots = List.filled(core.size, u16(0))
  for rise in rises.all[rises.first[2 * start]..rises.first[2 * end]] { @prefetch_above(rise.node) }
  for node in start..end {
    invariant @has_batch(batch, start, top)
      and batch.outlooks.size == node - start
      and is_clear(slots)

    var area = points[node].area()
    first = batch.gates.size
    spec before = batch
    @add_gates(
      top,
      node,
      :up,
      core,
      rises,
      segments,
      edit area,
      edit offers,
      edit slots,
      edit batch,
    )
    middle = batch.gates.size
    spec halfway = batch
    @add_gates(
      top,
      node,
      :down,
      core,
      rises,
      segments,
      edit area,
      edit offers,
      edit slots,
      edit batch,
    )
    gates = Span { first: u32(first), sizes: [u16(middle - first), u16(batch.gates.size - middle)] }
    outlook = Outlook { steps: @outlooks[node].steps, gates, area }
    proof @adds_outlook(before, halfway, batch, outlook, start, top)
    batch.outlooks.push(outlook)
  }

  batch
}

// Adds a node's gates in one direction, and widens its area to hold what's above it.
inline fn Slopes.add_gates(
  self,
  top: Int,
  node: Int,
  direction: Direction,
  core: Core,
  rises: Rises,
  segments: [u32],
  edit area: Area,
  edit offers: List<Offer>,
  edit slots: [u16],
  edit batch: Batch,
) {
  proved require @is_ready(top)
    and rises.fit(@stairs)
    and @stairs.is_of(core.map, segments, core.size, @outlooks.size)
  proved require core.size <= node < @outlooks.size and is_clear(slots) and @has_routes(batch)
  claim is_clear(slots) and @has_routes(batch) and batch.extends(old batch)
  claim @stairs.are_gates(
    direction,
    node,
    batch.gates,
    batch.routes,
    old batch.gates.size,
    batch.gates.size,
  )
  claim covers(area, old area) and @holds_above(direction, node, area, top)

  offers.clear()
  group = 2 * node + Int(direction)
  mine = rises.all[rises.first[group]..rises.first[group + 1]]
  for k, rise in mine {
    invariant @are_offers(direction, node, offers, slots) and covers(area, old area)
    invariant every done in mine[..k] {
      done.node < top and covers(area, @outlooks[done.node].area)
    }

    invariant every done in mine[..k] {
      @has_offered(direction, done, @outlooks[done.node].gates.end(direction), offers)
    }

    if rise.node >= top { panic("an arc doesn't lead to a higher level") }
    prove @stairs.is_rise(direction, node, rise)
    area = layout.union(area, @outlooks[rise.node].area)
    above = @outlooks[rise.node].gates
    for next in above.start(direction)..above.end(direction) {
      invariant @are_offers(direction, node, offers, slots)
        and @has_offered(direction, rise, next, offers)
      invariant every done in mine[..k] {
        @has_offered(direction, done, @outlooks[done.node].gates.end(direction), offers)
      }

      proof @goes_on(direction, node, rise, next, top)
      distance = rise.length + @gates[next].distance
      if distance >= far { continue }
      offer = Offer {
        node: @gates[next].node,
        distance,
        trail: Trail { step: rise.piece, next: u32(next) },
      }

      @offer(direction, offer, segments, edit offers, edit slots, proof_only(node))
    }
  }

  proof @has_all_offers(direction, node, rises, top, offers, area)
  for k, offer in offers {
    invariant every gate, slot in slots {
      slot == 0 or (k < slot <= offers.size and offers[slot - 1].node == gate)
    }

    invariant @has_routes(batch) and batch.extends(old batch)
    invariant every at in old batch.gates.size..batch.gates.size {
      @stairs.is_gate(direction, node, batch.gates[at], batch.routes[at].going(direction))
    }

    invariant every done in offers[..k] {
      not is_direct(@stairs.map, @way_of(direction, done))
        or any at in old batch.gates.size..batch.gates.size {
          batch.routes[at].going(direction) == @way_of(direction, done)
        }
    }

    slots[offer.node] = 0
    if @is_bypassed(offer, offers, direction, core, proof_only(node)) { continue }
    batch.gates.push(Gate { node: offer.node, distance: offer.distance })
    batch.trails.push(offer.trail)
    batch.routes = proof_only(batch.routes + [@routes_of(offer.trail)])
    prove batch.routes[batch.gates.size - 1].going(direction) == @way_of(direction, offer)
  }
}

// Keeps an offer, unless there's a better one for the same gate. A gate's slot is one more than the
// position of its offer.
inline fn Slopes.offer(
  self,
  direction: Direction,
  offer: Offer,
  segments: [u32],
  edit offers: List<Offer>,
  edit slots: [u16],
  node: ProofOnly<Int>,
) {
  proved require @has_trails() and segments == @stairs.segments
  proved require @are_offers(direction, node, offers, slots) and @is_offer(direction, node, offer)
  claim @are_offers(direction, node, offers, slots)
  claim every path: Path {
    if is_direct(@stairs.map, path.segments)
        and (@has_offer(direction, old offers, path.segments)
          or path.segments == @way_of(direction, offer)) {
      @has_offer(direction, offers, path.segments)
    }
  }

  if slots[offer.node] == 0 {
    offers.push(offer)
    slots[offer.node] = u16(offers.size)
    return
  }

  at = slots[offer.node] - 1
  spec rival = offers[at]
  proof ways.rivals(
    @stairs.map,
    direction,
    node,
    @way_of(direction, offer),
    @way_of(direction, rival),
    offer.node,
  )
  proof ways.rivals(
    @stairs.map,
    direction,
    node,
    @way_of(direction, rival),
    @way_of(direction, offer),
    offer.node,
  )
  if @is_better(direction, offer, offers[at], segments) { offers[at] = offer }
}

// A gate is no use if there's a shorter way to it through another.
inline fn Slopes.is_bypassed(
  self,
  gate: Offer,
  others: [Offer],
  direction: Direction,
  core: Core,
  node: ProofOnly<Int>,
) -> Bool {
  proved require @stairs.map == core.map and @stairs.core_size == core.size
  proved require @is_offer(direction, node, gate)
    and every other in others { @is_offer(direction, node, other) }
  claim if result { not is_direct(core.map, @way_of(direction, gate)) }

  var shortest = u32(gate.distance)
  for other in others {
    (from, to) = if direction == :up { (other.node, gate.node) } else { (gate.node, other.node) }
    proof @may_bypass(direction, node, gate, other, core, from, to)
    shortest = min(shortest, other.distance + core.distance(from, to))
  }

  shortest < gate.distance
}

inline fn Slopes.is_better(
  self,
  direction: Direction,
  gate: Offer,
  other: Offer,
  segments: [u32],
) -> Bool {
  proved require @has_trails()
    and segments == @stairs.segments
    and @can_follow(gate.trail)
    and @can_follow(other.trail)
  claim result
    == (gate.distance < other.distance
      or (gate.distance == other.distance
        and paths.wins_tie(@way_of(direction, gate), @way_of(direction, other))))

  if gate.distance != other.distance { return gate.distance < other.distance }
  ties.comes_first(
    @path_to(direction, gate.trail, segments),
    @path_to(direction, other.trail, segments),
  )
}

fn Slopes.path_to(self, direction: Direction, trail: Trail, segments: [u32]) -> List<u32> {
  proved require @has_trails() and segments == @stairs.segments and @can_follow(trail)
  claim result == @routes_of(trail).going(direction)

  var pieces = List<Piece>()
  @walk_up(trail, edit pieces)
  direction.join(pieces, segments)
}

// Turns pieces that are listed from the bottom up into segments, in the order that they're driven.
pub fn Direction.join(self, take pieces: List<Piece>, segments: [u32]) -> List<u32> {
  claim result == stacked(self, old pieces, segments)

  proof ways.turns_over(pieces, segments)
  if self == :down { pieces.reverse() }
  var path = List<u32>()
  append_pieces(pieces, segments, edit path)
  path
}

pub inline fn append_pieces(pieces: [Piece], segments: [u32], edit path: List<u32>) {
  claim path == old path + stacked(:up, pieces, segments)

  for piece in pieces { path.extend(piece.of(segments)) }
}
