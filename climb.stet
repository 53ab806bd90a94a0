// A search up one slope of the hierarchy, from one end of a path.
//
// Steps only lead up, and a search reaches a few dozen nodes, so a plain queue is faster than a
// heap would be. Its labels are in a small hash table, which stays in the processor's nearest
// cache.

part proofs/climb

import ./hierarchy { Hierarchy }
import ./paths { Path, is_direct, length_of }
import ./plan { Part, spell }
import ./roads { Piece, far }
import ./slopes { Direction, Slopes, Span, Stairs }
import ./ties
import ./ways { glue, rises, stacked }

const unreached = u32.max_value()

// A label's `previous` is this if its `step` is the position of a start.
const no_label = u32.max_value()
type TableSize = Int where 0 < it < no_label

// A node next to the end of a path, and the road between the two. Its distance is `far` if that
// can't be driven.
pub data Start { node: u32 = 0, distance: u32 = far, piece: Piece = Piece {} }

// The best way to a node so far, which is by `step` from the label `previous`. `turn` is its place
// in the queue, counting from 1.
pub data Label {
  node: Span = Span {},
  distance: u32 = unreached,
  step: u32 = 0,
  previous: u32 = no_label,
  turn: u32 = 0,
}

// A second way to the node of the label `slot`, which was as short as the best when it was found.
data Tie { slot: u32, label: Label }

// Scratch space. A search only resets what the one before it touched.
pub type Climb {
  pub readonly direction: Direction,
  starts: [Start; 2] = [Start {}; 2],
  labels: List<Label>,  // Its size is a power of two.
  queue: List<u32>,     // Positions in `labels`.
  queued: Int = 0,
  scanned: Int = 0,
  ties: List<Tie> = [],
}
  claim is_table(@labels) and 0 <= @scanned <= @queued <= @queue.size
  claim every slot, label in @labels {
    if label.is_set() {
      0 < label.turn <= @queued and @queue[label.turn - 1] == slot
    } else {
      label.turn == 0
    }
  }
  claim every at in 0..@queued { @labels.get(@queue[at]) is some(label) and label.is_set() }

pub fn Climb.new(direction: Direction) -> Climb {
  claim result.direction == direction

  Climb { direction, labels: List.filled(16, Label {}), queue: [0, 0] }
}

// Returns where a node's label is, or would go.
inline fn slot_of(labels: [Label], node: Span) -> Int {
  proved require is_table(labels)
  claim 0 <= result < labels.size and probes_to(labels, node, result)
  claim not labels[result].is_set() or labels[result].node.first == node.first
  claim every slot, label in labels {
    if label.is_set() and label.node.first == node.first { slot == result }
  }

  mask = labels.size - 1
  var slot = home_of(node.first, labels.size)
  while (labels[slot].node.first != node.first) & (labels[slot].distance != unreached) {
    slot = (slot + 1) & mask
  }

  slot
}

inline fn home_of(first: u32, size: Int) -> Int {
  claim if 0 < size <= no_label and size.is_power_of_two() { 0 <= result < size }

  Int((u64(first) *% 0x9e37_79b9_7f4a_7c15) >> 32) & (size -% 1)
}

pub inline fn Climb.is_done(self) -> Bool { @scanned == @queued }

// Begins a search from the nearer of two starts.
pub fn Climb.begin(
  edit self,
  slopes: Slopes,
  starts: [Start; 2],
  bound: u32,
  hill: ProofOnly<Hill>,
) {
  proved require hill.is_valid(slopes)
    and hill.starts == starts
    and hill.direction == @direction
    and bound < far
  claim @is_on(hill, bound)
    and @direction == old @direction
    and every label: Label { not @has_scanned(label) }

  for at, slot in @queue[..@queued] {
    invariant every each, label in @labels {
      label == Label {}
        or (label == (old @labels)[each] and (not label.is_set() or label.turn > at))
    }

    @labels[slot] = Label {}
  }

  @ties.clear()
  (@starts, @queued, @scanned) = (starts, 0, 0)
  for k, start in starts {
    if start.distance > bound { continue }
    @offer(
      slopes,
      Label { node: slopes.outlooks[start.node].steps, distance: start.distance, step: u32(k) },
      hill,
    )
  }

  proof @goes_on(hill, bound)
}

// Returns the next node in the queue, and the length of the path that turns there. That's more than
// `far` if the other search hasn't reached it.
pub inline fn Climb.meeting(self, other: Climb) -> (Span, Int) {
  proved require not @is_done()
  claim result.0 == @next().node and @has_label(@next())
  claim every label: Label {
    if other.has_label(label) and label.node == result.0 {
      result.1 == @next().distance + label.distance
    }
  }

  claim result.1 >= far or any label: Label {
    other.has_label(label)
      and label.node.first == result.0.first
      and result.1 == @next().distance + label.distance
  }

  Label { node, distance, .. } = @labels[@queue[@scanned]]
  found = other.labels[slot_of(other.labels, node)]
  (node, Int(distance) + found.distance)
}

// Takes the steps from the next node in the queue, as far as `bound`.
pub inline fn Climb.advance(edit self, slopes: Slopes, bound: u32, hill: ProofOnly<Hill>) {
  proved require hill.is_valid(slopes) and @is_on(hill, bound) and not @is_done() and bound < far
  claim @is_on(hill, bound) and @direction == old @direction
  claim every label: Label {
    if @has_scanned(label) { (old self).has_scanned(label) or label == (old self).next() }
  }

  previous = @queue[@scanned]
  Label { node, distance, .. } = @labels[previous]
  first = node.start(@direction)
  steps = slopes.steps[first..node.end(@direction)]
  if @queued + steps.size > @queue.size { return @begin_with_more_room(slopes, bound, hill) }

  @scanned += 1
  for k, step in steps {
    invariant @labels[previous] == (old @labels)[previous]
      and @has_steps(hill, bound, previous, first + k)

    further = distance + step.length
    if further > bound { continue }
    proof hill.takes_step(@labels[previous].node, first + k)
    @offer(
      slopes,
      Label { node: step.node, distance: further, step: u32(first + k), previous },
      hill,
    )
  }

  proof @has_advanced(old self, hill, bound)
}

// Keeps a way to a node, unless a shorter one is known.
inline fn Climb.offer(edit self, slopes: Slopes, label: Label, hill: ProofOnly<Hill>) {
  proved require @is_sound(hill) and hill.is_label(@labels, label)
  claim @is_sound(hill)
    and @scanned == old @scanned
    and @follows(old self, @scanned)
    and @knows(label.arrival())
  claim every slot, was in old @labels { was.distance > label.distance or @labels[slot] == was }

  slot = slot_of(@labels, label.node)
  known = @labels[slot]
  if label.distance == known.distance {
    @ties.push(Tie { slot: u32(slot), label })
  } else if label.distance < known.distance {
    is_new = known.turn <= @scanned
    slopes.prefetch_steps(label.node)
    @labels[slot] = Label { ..label, turn: if is_new { u32(@queued + 1) } else { known.turn } }
    @queue[@queued] = u32(slot)
    @queued += Int(is_new)
  }

  proof @has_offered(old self, hill, label, slot)
}

// The table is kept nearly empty, so that a node's label is almost always in the first place tried.
fn Climb.begin_with_more_room(edit self, slopes: Slopes, bound: u32, hill: ProofOnly<Hill>) {
  proved require hill.is_valid(slopes)
    and hill.starts == @starts
    and hill.direction == @direction
    and bound < far
  claim @is_on(hill, bound)
    and @direction == old @direction
    and every label: Label { not @has_scanned(label) }

  size: TableSize = 2 * @labels.size
  @queue = List.filled(2 * @queue.size, 0)
  @labels = List.filled(size, Label {})
  (@queued, @scanned) = (0, 0)
  @begin(slopes, @starts, bound, hill)
}

// Adds the parts of the chosen way to a node that was reached, in the order that they're driven.
pub fn Climb.add_way(
  edit self,
  hierarchy: Hierarchy,
  node: Span,
  edit parts: List<Part>,
  hill: ProofOnly<Hill>,
  bound: ProofOnly<Int>,
) {
  proved require hill.is_valid(hierarchy.slopes)
    and @is_on(hill, bound)
    and @is_done()
    and hill.reaches(node, bound)
  claim @is_on(hill, bound) and @is_done() and @direction == old @direction
  claim plan.has_added(hierarchy, old parts, parts)
    and hill.is_best(node, spell(hierarchy, parts[old parts.size..]), bound)

  slopes = hierarchy.slopes
  slot = u32(slot_of(@labels, node))
  proof @has_reached(hill, bound, node, slot)
  if @passes_tie(slot, hill) { @settle_ties(slopes, hierarchy.segments, hill, bound) }
  proof @spells_best(hill, bound, node, slot)

  first = parts.size
  var label = @labels[slot]
  while label.previous != no_label {
    invariant plan.has_added(hierarchy, old parts, parts) and hill.is_label(@labels, label)
    invariant hill.way(@labels, @labels[slot]) == glue(
      @direction,
      hill.way(@labels, label),
      plan.spell_down(hierarchy, @direction, parts[first..]),
    )

    proof hill.takes_step(@labels[label.previous].node, label.step)
    slopes.pieces.prefetch(label.step)
    proof plan.spells_lower(hierarchy, @direction, parts, first, :step(label.step))
    parts.push(:step(label.step))
    label = @labels[label.previous]
  }

  proof plan.spells_lower(hierarchy, @direction, parts, first, :road(@starts[label.step].piece))
  parts.push(:road(@starts[label.step].piece))
  spec downward = parts[first..]
  if @direction == :up { parts[first..].reverse() }
  prove parts[first..] == if @direction == :up { downward.reversed() } else { downward }
}

fn Climb.passes_tie(self, top: u32, hill: ProofOnly<Hill>) -> Bool {
  proved require @is_sound(hill) and @labels.get(top) is some(label) and label.is_set()
  claim result or is_untied(@labels, @ties, top)

  if @ties.is_empty() {
    proof is_untied_below(hill, @labels, @ties, top)
    return false
  }

  var slot = top
  while slot != no_label {
    invariant slot == no_label or (@labels.get(slot) is some(label) and label.is_set())
    invariant is_untied(@labels, @ties, top)
      or (slot != no_label and not is_untied(@labels, @ties, slot))

    label = @labels[slot]
    if @ties.any(tie => tie.slot == slot and tie.label.distance == label.distance) { return true }

    slot = label.previous
  }

  false
}

// The lowest nodes go first, since the ways to the others pass through them.
fn Climb.settle_ties(
  edit self,
  slopes: Slopes,
  segments: [u32],
  hill: ProofOnly<Hill>,
  bound: ProofOnly<Int>,
) {
  proved require hill.is_valid(slopes)
    and segments == hill.stairs.segments
    and @is_on(hill, bound)
    and @is_done()
  claim @is_on(hill, bound)
    and @is_done()
    and @direction == old @direction
    and @ties.is_empty()
    and have_same_nodes(@labels, old @labels)

  pending = @ties.take().sorted_by(tie => -Int(tie.label.node.first))
  proof hill.ignores_order(@labels, old @ties, pending, bound)
  for at, Tie { slot, label } in pending {
    invariant have_same_nodes(@labels, old @labels) and hill.is_final(@labels, pending[at..], bound)

    spec before = @labels
    if label.distance == @labels[slot].distance
        and ties.comes_first(
          @path_to(slopes, segments, label, hill),
          @path_to(slopes, segments, @labels[slot], hill),
        ) {
      (@labels[slot].step, @labels[slot].previous) = (label.step, label.previous)
    }

    proof hill.settles(before, @labels, pending[at..], bound)
  }
}

fn Climb.path_to(
  self,
  slopes: Slopes,
  segments: [u32],
  top: Label,
  hill: ProofOnly<Hill>,
) -> List<u32> {
  proved require hill.is_valid(slopes)
    and segments == hill.stairs.segments
    and hill.starts == @starts
    and hill.direction == @direction
  proved require hill.are_labels(@labels, []) and hill.is_label(@labels, top)
  claim result == hill.way(@labels, top)

  // Pieces from the top down are in the order that the other slope has them.
  other = if @direction == :up { Direction.down } else { Direction.up }
  var pieces = List<Piece>(), label = top
  while label.previous != no_label {
    invariant hill.is_label(@labels, label)
    invariant hill.way(@labels, top)
      == glue(@direction, hill.way(@labels, label), stacked(other, pieces, segments))

    proof hill.takes_step(@labels[label.previous].node, label.step)
    prove (pieces + [slopes.pieces.get(label.step) else Piece {}])[..pieces.size] == pieces
    pieces.push(slopes.pieces[label.step])
    label = @labels[label.previous]
  }

  prove (pieces + [@starts[label.step].piece])[..pieces.size] == pieces
  pieces.push(@starts[label.step].piece)
  other.join(pieces, segments)
}
