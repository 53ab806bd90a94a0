// The ways from each node toward the core, in one direction of travel.
//
// A path climbs from its start by one slope, and descends to its end by the other. Both are stored
// from the bottom up, since that's how they're searched.

import parallel
import ./core { Core }
import ./layout { Point, map_size }
import ./roads { Distance, Link, Piece, far }
import ./ties

const batch_size = 256

// A gate's `next` is this if its step leads straight to the core.
const no_gate = u32.max_value()

// An arc, as it's seen from its lower node.
pub data Step { node: u32, length: Distance }

// A core node that a chosen path may come to before any other. The way there is by `step`, and
// then on by `next`, which is a gate of that step's node.
pub data Gate { node: u32, distance: Distance, step: u32 = no_gate, next: u32 = no_gate }

// An octagon on the map, as the greatest of each of x, y, x + y and x - y, and of their opposites.
pub type Area = [u16; 8]

fn area_of(point: Point) -> Area {
  (x, y, full) = (point.x, point.y, u16(2 * map_size))
  [x, y, x + y, x + map_size - y, full - x, full - y, full - x - y, y + map_size - x]
}

pub inline fn union(a: Area, b: Area) -> Area {
  var both = copy a
  for k in 0..8 { both[k] = max(a[k], b[k]) }
  both
}

pub inline fn overlap(a: Area, b: Area) -> Bool {
  var least = Int.max_value()
  for k in 0..8 { least = min(least, Int(a[k]) + b[k ^ 4]) }
  least >= 2 * map_size
}

// What's above a node. It has the gates `first_gate..end_gate`, and `area` holds all the nodes
// outside the core that it can climb to.
pub data Outlook { first_gate: u32, end_gate: u32, area: Area }

pub type Direction = up | down

pub type Slope {
  direction: Direction,
  // Node n's steps that stay outside the core begin at first_step[n], and its steps into the core
  // at first_step[node_count + n].
  first_step: List<u32>,
  steps: List<Step>,
  pieces: List<Piece>,  // One for each step.
  pub readonly outlooks: List<Outlook> = [],
  pub readonly gates: List<Gate> = [],
}

// Each link is from its lower node to its higher. The core's nodes have the lowest numbers.
pub fn Slope.new(direction: Direction, node_count: Size, core_size: Size, links: [Link]) -> Slope {
  var first_step = List.filled(2 * node_count + 1, u32(0))
  for link in links {
    first_step[link.from + node_count * Int(link.to < core_size)] += 1
  }

  for group in 0..2 * node_count { first_step[group + 1] += first_step[group] }

  var steps = List.filled(links.size, Step { node: 0, length: 0 })
  var pieces = List.filled(links.size, Piece {})
  for link in links {
    edit slot = first_step[link.from + node_count * Int(link.to < core_size)]
    slot -= 1
    steps[slot] = Step { node: link.to, length: link.length }
    pieces[slot] = link.piece
  }

  Slope { direction, first_step, steps, pieces }
}

// Returns a node's steps that stay outside the core.
pub inline fn Slope.steps_of(self, node: u32) -> [Step] {
  @steps[@first_step[node]..@first_step[Int(node) + 1]]
}

pub inline fn Slope.prefetch_steps(self, node: u32) { @steps.prefetch(@first_step[node]) }

pub inline fn Slope.gates_of(self, node: u32) -> [Gate] {
  @gates[@outlooks[node].first_gate..@outlooks[node].end_gate]
}

pub inline fn Slope.prefetch_gates(self, node: u32) {
  for ahead in [0, 4, 8] { @gates.prefetch(@outlooks[node].first_gate + ahead) }
}

pub fn Slope.piece_between(self, lower: u32, higher: u32) -> Piece {
  position = @steps_of(lower).find_where(step => step.node == higher) else panic("no such step")
  @pieces[@first_step[lower] + position]
}

// Calls `visit` with each piece of the way to a gate, from the bottom up.
pub inline fn Slope.walk_up(self, first: Gate, visit: fn(Piece)) {
  var gate = first
  while gate.step != no_gate {
    visit(@pieces[gate.step])
    gate = @gates[gate.next]
  }
}

// The outlooks of a batch of nodes, and the gates that they refer to.
data Batch { outlooks: List<Outlook> = [], gates: List<Gate> = [] }

// Each level's nodes come after those of all higher levels, and end at the next of `level_ends`.
pub fn Slope.find_gates(
  edit self,
  core: Core,
  level_ends: [Int],
  points: [Point],
  segments: [u32],
) {
  @outlooks.reserve_exact(points.size)
  for node in u32(0)..u32(core.size) {
    @outlooks.push(Outlook { first_gate: node, end_gate: node + 1, area: [0; 8] })
    @gates.push(Gate { node, distance: 0 })
  }

  for end in level_ends {
    start = @outlooks.size
    batches = parallel.filled_by((end - start).ceil_div(batch_size), k => {
      first = start + k * batch_size
      @look_up(first, min(first + batch_size, end), core, points, segments)
    })

    for batch in batches {
      base = u32(@gates.size)
      @gates.extend(batch.gates)
      for Outlook { first_gate, end_gate, area } in batch.outlooks {
        @outlooks.push(Outlook { first_gate: base + first_gate, end_gate: base + end_gate, area })
      }
    }
  }

  @gates.shrink_to_fit()
}

// A node's gates are among those of the nodes that it has steps to.
fn Slope.look_up(
  self,
  start: Int,
  end: Int,
  core: Core,
  points: [Point],
  segments: [u32],
) -> Batch {
  var batch = Batch {}, offers = List<Gate>(), slots = List.filled(core.size, u16(0))
  for node in start..end {
    var area = area_of(points[node])
    offers.clear()
    for group in [node, points.size + node] {
      for step in @first_step[group]..@first_step[group + 1] {
        above = @outlooks[@steps[step].node]
        area = union(area, above.area)
        for next in above.first_gate..above.end_gate {
          distance = @steps[step].length + @gates[next].distance
          if distance >= far { continue }
          offer = Gate { node: @gates[next].node, distance, step, next }
          if slots[offer.node] == 0 {
            offers.push(offer)
            slots[offer.node] = u16(offers.size)
          } else if @is_better(offer, offers[slots[offer.node] - 1], segments) {
            offers[slots[offer.node] - 1] = offer
          }
        }
      }
    }

    // A gate is no use if there's a shorter way to it through another.
    first_gate = u32(batch.gates.size)
    for offer in offers {
      slots[offer.node] = 0
      var shortest = u32(offer.distance)
      for other in offers {
        (from, to) = if @direction == :up {
          (other.node, offer.node)
        } else {
          (offer.node, other.node)
        }

        shortest = min(shortest, other.distance + core.distances_from(from)[to])
      }

      if shortest == offer.distance { batch.gates.push(offer) }
    }

    batch.outlooks.push(Outlook { first_gate, end_gate: u32(batch.gates.size), area })
  }

  batch
}

inline fn Slope.is_better(self, gate: Gate, other: Gate, segments: [u32]) -> Bool {
  if gate.distance != other.distance { return gate.distance < other.distance }
  ties.is_chosen(@path_to(gate, segments), @path_to(other, segments))
}

fn Slope.path_to(self, gate: Gate, segments: [u32]) -> List<u32> {
  var pieces = List<Piece>()
  @walk_up(gate, piece => pieces.push(piece))
  @join(pieces, segments)
}

// Turns pieces that are listed from the bottom up into segments, in the order that they're driven.
pub fn Slope.join(self, take pieces: List<Piece>, segments: [u32]) -> List<u32> {
  if @direction == :down { pieces.reverse() }
  var path = List<u32>()
  for piece in pieces { path.extend(piece.of(segments)) }
  path
}
