// A search up one slope of the hierarchy, from one end of a path.
//
// Steps only lead up, and a search reaches a few dozen nodes, so a plain queue is faster than a
// heap would be. Its labels are in a small hash table, which stays in the processor's nearest
// cache.

import ./plan { Part }
import ./roads { Piece, far }
import ./slopes { Direction, Slopes, Span }
import ./ties

const unreached = u32.max_value()

// A label's `previous` is this if its `step` is the position of a start.
const no_label = u32.max_value()

// A node next to the end of a path, and the road between the two. Its distance is `far` if that
// can't be driven.
pub data Start { node: u32 = 0, distance: u32 = far, piece: Piece = Piece {} }

// The best way to a node so far, which is by `step` from the label `previous`. `turn` is its place
// in the queue, counting from 1.
data Label {
  node: Span = Span {},
  distance: u32 = unreached,
  step: u32 = 0,
  previous: u32 = no_label,
  turn: u32 = 0,
}

// A second way to the node of the label `slot`, which was as short as the best when it was found.
data Tie { slot: u32, label: Label }

// Scratch space. A search only resets what the one before it touched.
pub type Climb {
  direction: Direction,
  starts: [Start; 2] = [Start {}; 2],
  labels: List<Label>,  // Its size is a power of two.
  queue: List<u32>,     // Positions in `labels`.
  queued: Int = 0,
  scanned: Int = 0,
  ties: List<Tie> = [],
}

pub fn Climb.new(direction: Direction) -> Climb {
  Climb { direction, labels: List.filled(16, Label {}), queue: [0, 0] }
}

// Returns where a node's label is, or would go.
inline fn slot_of(labels: [Label], node: Span) -> Int {
  mask = labels.size - 1
  var slot = Int((u64(node.first) *% 0x9e37_79b9_7f4a_7c15) >> 32) & mask
  while (labels[slot].node.first != node.first) & (labels[slot].distance != unreached) {
    slot = (slot + 1) & mask
  }

  slot
}

pub inline fn Climb.is_done(self) -> Bool { @scanned == @queued }

// Begins a search from the nearer of two starts.
pub fn Climb.begin(edit self, slopes: Slopes, starts: [Start; 2], bound: u32) {
  for slot in @queue[..@queued] { @labels[slot] = Label {} }
  @ties.clear()
  (@starts, @queued, @scanned) = (starts, 0, 0)
  for k, start in starts {
    if start.distance > bound { continue }
    label = Label {
      node: slopes.outlooks[start.node].steps,
      distance: start.distance,
      step: u32(k),
      turn: u32(@queued + 1),
    }

    slot = slot_of(@labels, label.node)
    known = @labels[slot].distance
    if label.distance == known { @ties.push(Tie { slot: u32(slot), label }) }
    if label.distance >= known { continue }
    @labels[slot] = label
    @queue[@queued] = u32(slot)
    @queued += 1
  }
}

// Returns the next node in the queue, and the length of the path that turns there. That's more than
// `far` if the other search hasn't reached it.
pub inline fn Climb.meeting(self, other: Climb) -> (Span, Int) {
  Label { node, distance, .. } = @labels[@queue[@scanned]]
  (node, Int(distance) + other.labels[slot_of(other.labels, node)].distance)
}

// Takes the steps from the next node in the queue, as far as `bound`.
pub inline fn Climb.advance(edit self, slopes: Slopes, bound: u32) {
  previous = @queue[@scanned]
  Label { node, distance, .. } = @labels[previous]
  first = node.start(@direction)
  steps = slopes.steps[first..node.end(@direction)]
  if @queued + steps.size > @queue.size { return @begin_with_more_room(slopes, bound) }

  @scanned += 1
  edit labels = @labels[..]
  edit queue = @queue[..]
  var queued = @queued
  for k, step in steps {
    further = distance + step.length
    if further > bound { continue }
    slot = slot_of(labels, step.node)
    known = labels[slot]
    if further > known.distance { continue }
    is_new = known.turn <= @scanned
    label = Label {
      node: step.node,
      distance: further,
      step: u32(first + k),
      previous,
      turn: if is_new { u32(queued + 1) } else { known.turn },
    }

    if further == known.distance {
      @ties.push(Tie { slot: u32(slot), label })
      continue
    }

    slopes.prefetch_steps(step.node)
    labels[slot] = label
    queue[queued] = u32(slot)
    queued += Int(is_new)
  }

  @queued = queued
}

// The table is kept nearly empty, so that a node's label is almost always in the first place tried.
fn Climb.begin_with_more_room(edit self, slopes: Slopes, bound: u32) {
  @queue = List.filled(2 * @queue.size, 0)
  @labels = List.filled(8 * @queue.size, Label {})
  @queued = 0
  @begin(slopes, @starts, bound)
}

// Adds the parts of the chosen way to a node that was reached, from the top down.
pub fn Climb.add_way(
  edit self,
  slopes: Slopes,
  segments: [u32],
  node: Span,
  edit parts: List<Part>,
) {
  slot = u32(slot_of(@labels, node))
  if @passes_tie(slot) { @settle_ties(slopes, segments) }
  road = @walk_down(@labels[slot], step => {
    slopes.pieces.prefetch(step)
    parts.push(:step(step))
  })

  parts.push(:road(road))
}

fn Climb.passes_tie(self, top: u32) -> Bool {
  if @ties.is_empty() { return false }

  var slot = top
  while slot != no_label {
    label = @labels[slot]
    if @ties.any(tie => tie.slot == slot and tie.label.distance == label.distance) { return true }
    slot = label.previous
  }

  false
}

// Calls `visit` with each step from the top down, and returns the road to the start that they're
// from.
fn Climb.walk_down(self, top: Label, visit: fn(u32)) -> Piece {
  var label = top
  while label.previous != no_label {
    visit(label.step)
    label = @labels[label.previous]
  }

  @starts[label.step].piece
}

// The lowest nodes go first, since the ways to the others pass through them.
fn Climb.settle_ties(edit self, slopes: Slopes, segments: [u32]) {
  for Tie { slot, label } in @ties.take().sorted_by(tie => -Int(tie.label.node.first)) {
    if label.distance != @labels[slot].distance { continue }
    path = @path_to(slopes, segments, label)
    if ties.is_chosen(path, @path_to(slopes, segments, @labels[slot])) { @labels[slot] = label }
  }
}

fn Climb.path_to(self, slopes: Slopes, segments: [u32], label: Label) -> List<u32> {
  var pieces = List<Piece>()
  road = @walk_down(label, step => pieces.push(slopes.pieces[step]))
  pieces.push(road)
  pieces.reverse()
  @direction.join(pieces, segments)
}
