// The ways between each node and the core.
//
// A path climbs from its start and descends to its end. Both slopes are stored from the bottom up,
// since that's how they're searched. A node's two are side by side, because waiting for memory
// takes most of a search's time, and the next leg of a trip starts where the last one ended.

import parallel
import ./core { Core }
import ./graph { Segment }
import ./inspection { is_link }
import ./layout { Area, Point }
import ./paths { Path }
import ./roads { Distance, Link, Piece, far }
import ./ties
import ./ways { is_sought, stays_under }

const batch_size = 256

// A node of a road network has about ten gates, counting both directions.
const max_mean_gates = 100

// A core node is its own gate, with this for its step.
const no_step = u32.max_value()

pub type Direction = up | down

// Where a node's items are in a list. Those for going up come first.
pub data Span { first: u32 = 0, sizes: [u16; 2] = [0, 0] }

pub inline fn Span.start(self, direction: Direction) -> Int {
  Int(@first) + Int(direction) * Int(@sizes[0])
}

pub inline fn Span.end(self, direction: Direction) -> Int {
  Int(@first) + @sizes[0] + Int(direction) * Int(@sizes[1])
}

// An arc outside the core, as it's seen from its lower node. The higher node is known by where its
// own steps are, which is different for every node, and sooner for a higher one.
pub data Step { node: Span = Span {}, length: Distance = far }

// A core node that a chosen path may come to before any other.
pub data Gate { node: u32, distance: Distance }

// The way to a gate is by the piece `step`, and then on by the trail `next`.
pub data Trail { step: u32 = no_step, next: u32 = 0 }

// A gate that a node might have.
data Offer { node: u32, distance: Distance, trail: Trail }

// What's above a node. `area` holds all the nodes outside the core that its steps lead on to.
pub data Outlook { steps: Span = Span {}, gates: Span = Span {}, area: Area = [0; 8] }

pub type Slopes {
  pub readonly outlooks: List<Outlook>,
  pub readonly steps: List<Step>,
  pub readonly pieces: List<Piece>,  // One for each step, and then those that meet the core.
  pub readonly gates: List<Gate> = [],
  pub readonly trails: List<Trail> = [],  // One for each gate.
}

// An arc of any kind, as it's seen from its lower node.
data Rise { node: u32 = 0, length: Distance = far, piece: u32 = 0 }

// Node n's rises begin at all[first[2 * n]] going up, and at all[first[2 * n + 1]] going down.
pub type Rises { first: List<u32>, all: List<Rise> }

// The links are paths that have an end outside the core. They have every sought one that passes
// nothing above its lower end.
pub spec fn are_below(
  map: [Segment],
  segments: [u32],
  links: [Link],
  core_size: Int,
  node_count: Int,
) -> Bool {
  (every link in links { is_below(map, segments, link, core_size, node_count) })
    and every from in 0..node_count {
      every to in 0..node_count {
        every path: Path {
          if from != to
              and max(from, to) >= core_size
              and is_sought(map, from, path.segments, to)
              and stays_under(map, path.segments, max(from, to)) {
            any link in links { link.piece.path(segments) == path.segments }
          }
        }
      }
    }
}

pub spec fn is_below(
  map: [Segment],
  segments: [u32],
  link: Link,
  core_size: Int,
  node_count: Int,
) -> Bool {
  is_link(map, segments, link)
    and link.from != link.to
    and core_size <= max(link.from, link.to) < node_count
}

// The core's nodes have the lowest numbers, and no link may have both of its ends there. The slopes
// are ready once the rises have been passed to `find_gates`. Building the core in between saves
// memory.
pub fn Slopes.without_gates(node_count: Size, core_size: Size, links: [Link]) -> (Slopes, Rises) {
  var first = List.filled(2 * node_count + 1, u32(0)), spans = List.filled(node_count, Span {})
  for link in links {
    (lower, side) = (max(link.from, link.to), Int(link.from < link.to))
    first[2 * lower + side] += 1
    spans[lower].sizes[side] += u16(min(link.from, link.to) >= core_size)
  }

  for group in 0..2 * node_count { first[group + 1] += first[group] }
  var step_count = 0
  for edit span in spans {
    span.first = u32(step_count)
    step_count = max(span.end(:down), step_count + 1)
  }

  var slopes = Slopes {
    outlooks: spans.map(steps => Outlook { steps }),
    steps: List.filled(step_count, Step {}),
    pieces: [],
  }

  slopes.pieces.reserve_exact(step_count + links.count(link => min(link.from, link.to) < core_size))
  slopes.pieces.grow_to(step_count, Piece {})
  var all = List.filled(links.size, Rise {}), placed = List.filled(2 * node_count, u16(0))
  for link in links {
    (lower, higher, side) =
      (max(link.from, link.to), min(link.from, link.to), Int(link.from < link.to))
    var piece = slopes.pieces.size
    if higher < core_size {
      slopes.pieces.push(link.piece)
    } else {
      piece = spans[lower].start(Direction.all[side]) + placed[2 * lower + side]
      placed[2 * lower + side] += 1
      slopes.steps[piece] = Step { node: spans[higher], length: link.length }
      slopes.pieces[piece] = link.piece
    }

    first[2 * lower + side] -= 1
    all[first[2 * lower + side]] = Rise { node: higher, length: link.length, piece: u32(piece) }
  }

  (slopes, Rises { first, all })
}

pub inline fn Slopes.gates_of(self, node: u32, direction: Direction) -> [Gate] {
  span = @outlooks[node].gates
  @gates[span.start(direction)..span.end(direction)]
}

pub inline fn Slopes.prefetch_steps(self, node: Span) {
  @steps.prefetch(node.first)
  @steps.prefetch(node.start(:down))
  @steps.prefetch(node.end(:down))
}

pub inline fn Slopes.prefetch_gates(self, node: u32, direction: Direction) {
  span = @outlooks[node].gates
  @gates.prefetch(span.start(direction))
  @gates.prefetch(span.end(direction) - 1)
}

// Prefetches the first things that a search from the node reads.
pub inline fn Slopes.prefetch_above(self, node: u32) {
  Outlook { steps, gates, .. } = @outlooks[node]
  @prefetch_steps(steps)
  for ahead in [0, 8, 16, 24] { @gates.prefetch(min(gates.first + ahead, gates.end(:down))) }
}

// Prefetches what comes after a trail's first step, and returns the next trail.
pub inline fn Slopes.prefetch_trail(self, trail: u32) -> u32 {
  Trail { step, next } = @trails[trail]
  @pieces.prefetch(step)
  @trails.prefetch(next)
  next
}

// Calls `visit` with each piece of the way to a gate, from the bottom up.
pub inline fn Slopes.walk_up(self, first: Trail, visit: fn(Piece)) {
  var trail = first
  while trail.step != no_step {
    visit(@pieces[trail.step])
    trail = @trails[trail.next]
  }
}

// The outlooks of a batch of nodes, and the gates that they refer to.
data Batch { outlooks: List<Outlook> = [], gates: List<Gate> = [], trails: List<Trail> = [] }

// After the core's nodes come those of each level from the top down, up to the next of
// `level_ends`. This returns false if there are too many gates.
pub fn Slopes.find_gates(
  edit self,
  core: Core,
  rises: Rises,
  level_ends: [Int],
  points: [Point],
  segments: [u32],
) -> Bool {
  most_gates = min(max_mean_gates * (points.size + 1000), 1 << 31)
  for node in u32(0)..u32(core.size) {
    @outlooks[node].gates = Span { first: 2 * node, sizes: [1, 1] }
    @gates.grow_by(2, Gate { node, distance: 0 })
    @trails.grow_by(2, Trail {})
  }

  var done = core.size
  for end in level_ends {
    start = done
    batches = parallel.filled_by((end - start).ceil_div(batch_size), k => {
      first = start + k * batch_size
      @look_up(first, min(first + batch_size, end), core, rises, points, segments)
    })

    added = batches.sum(batch => batch.gates.size)
    if @gates.size + added > most_gates { return false }

    @gates.reserve_exact(added)
    @trails.reserve_exact(added)
    for batch in batches {
      for outlook in batch.outlooks {
        @outlooks[done] = outlook
        @outlooks[done].gates.first += u32(@gates.size)
        done += 1
      }

      @gates.extend(batch.gates)
      @trails.extend(batch.trails)
    }
  }

  true
}

// A node's gates are among those of the nodes that it has arcs to.
fn Slopes.look_up(
  self,
  start: Int,
  end: Int,
  core: Core,
  rises: Rises,
  points: [Point],
  segments: [u32],
) -> Batch {
  var batch = Batch {}, offers = List<Offer>(), slots = List.filled(core.size, u16(0))
  for rise in rises.all[rises.first[2 * start]..rises.first[2 * end]] { @prefetch_above(rise.node) }
  for node in start..end {
    var outlook = Outlook {
      steps: @outlooks[node].steps,
      gates: Span { first: u32(batch.gates.size) },
      area: points[node].area(),
    }

    for side, direction in Direction.all {
      offers.clear()
      for rise in rises.all[rises.first[2 * node + side]..rises.first[2 * node + side + 1]] {
        above = @outlooks[rise.node]
        outlook.area = layout.union(outlook.area, above.area)
        for next in above.gates.start(direction)..above.gates.end(direction) {
          distance = rise.length + @gates[next].distance
          if distance >= far { continue }
          trail = Trail { step: rise.piece, next: u32(next) }
          offer = Offer { node: @gates[next].node, distance, trail }
          if slots[offer.node] == 0 {
            offers.push(offer)
            slots[offer.node] = u16(offers.size)
          } else if @is_better(direction, offer, offers[slots[offer.node] - 1], segments) {
            offers[slots[offer.node] - 1] = offer
          }
        }
      }

      for offer in offers {
        slots[offer.node] = 0
        if is_bypassed(offer, offers, direction, core) { continue }
        batch.gates.push(Gate { node: offer.node, distance: offer.distance })
        batch.trails.push(offer.trail)
        outlook.gates.sizes[side] += 1
      }
    }

    batch.outlooks.push(outlook)
  }

  batch
}

// A gate is no use if there's a shorter way to it through another.
inline fn is_bypassed(gate: Offer, others: [Offer], direction: Direction, core: Core) -> Bool {
  var shortest = u32(gate.distance)
  for other in others {
    (from, to) = if direction == :up { (other.node, gate.node) } else { (gate.node, other.node) }
    shortest = min(shortest, other.distance + core.distance(from, to))
  }

  shortest < gate.distance
}

inline fn Slopes.is_better(
  self,
  direction: Direction,
  gate: Offer,
  other: Offer,
  segments: [u32],
) -> Bool {
  if gate.distance != other.distance { return gate.distance < other.distance }
  ties.is_chosen(
    @path_to(direction, gate.trail, segments),
    @path_to(direction, other.trail, segments),
  )
}

fn Slopes.path_to(self, direction: Direction, trail: Trail, segments: [u32]) -> List<u32> {
  var pieces = List<Piece>()
  @walk_up(trail, piece => pieces.push(piece))
  direction.join(pieces, segments)
}

// Turns pieces that are listed from the bottom up into segments, in the order that they're driven.
pub fn Direction.join(self, take pieces: List<Piece>, segments: [u32]) -> List<u32> {
  if self == :down { pieces.reverse() }
  var path = List<u32>()
  for piece in pieces { path.extend(piece.of(segments)) }
  path
}
