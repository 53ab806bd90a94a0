// A search up one slope of the hierarchy, from one end of a path.

import ./roads { Piece, far }
import ./slope { Slope }
import ./ties

// A label has a node's distance in its high half, and the node before it in its low half. If
// there's no node before it, the low half is `first_start` plus the position of a start.
const unreached = u64.max_value()
const first_start: u32 = 1 << 31

// A node next to the end of a path, and the road between the two. Its distance is `far` if that
// can't be driven.
pub data Start { node: u32 = 0, distance: u32 = far, piece: Piece = Piece {} }

inline fn label(distance: u32, previous: u32) -> u64 { (u64(distance) << 32) | previous }

// A second way to `node`, which was as short as the best when it was found.
data Tie { node: u32, label: u64 }

// Scratch space. A search only resets what the one before it touched.
pub type Climb {
  starts: [Start; 2] = [Start {}; 2],
  labels: List<u64>,
  is_queued: List<Bool>,
  queue: List<u32> = [],
  queued: Int = 0,  // How much of `queue` has been used.
  ties: List<Tie> = [],
}

pub fn Climb.new(node_count: Size) -> Climb {
  Climb { labels: List.filled(node_count, unreached), is_queued: List.filled(node_count, false) }
}

// The nodes that the last search reached. Some are listed more than once.
pub inline fn Climb.reached(self) -> [u32] { @queue[..@queued] }

// It's more than `far` for a node that wasn't reached.
pub inline fn Climb.distance(self, node: u32) -> u32 { u32(@labels[node] >> 32) }

// Finds the distances from the nearer of the starts to the nodes above them, outside the core and
// no farther than `bound`. Steps only lead up, so a plain queue does this faster than a heap would.
pub fn Climb.search(edit self, slope: Slope, starts: [Start; 2], bound: u32) {
  for node in @queue[..@queued] { @labels[node] = unreached }
  @ties.clear()
  @queue.grow_to(starts.size, 0)
  var size = 0, next = 0
  @starts = starts
  for k, start in starts {
    if start.distance > bound { continue }
    way = label(start.distance, first_start + u32(k))
    if start.distance == @distance(start.node) { @ties.push(Tie { node: start.node, label: way }) }
    @labels[start.node] = min(@labels[start.node], way)
    @is_queued[start.node] = true
    @queue[size] = start.node
    size += 1
  }

  edit labels = @labels[..]
  edit is_queued = @is_queued[..labels.size]
  while next < size {
    node = @queue[next]
    next += 1
    is_queued[node] = false
    here = u32(labels[node] >> 32)
    steps = slope.steps_of(node)
    @queue.grow_to(size + steps.size, 0)
    for step in steps {
      (further, known) = (here + step.length, labels[step.node])
      if further == known >> 32 {
        @ties.push(Tie { node: step.node, label: label(further, node) })
      }

      is_shorter = (further < known >> 32) & (further <= bound)
      labels[step.node] = if is_shorter { label(further, node) } else { known }
      @queue[size] = step.node
      size += Int(is_shorter & (not is_queued[step.node]))
      is_queued[step.node] |= is_shorter
      slope.prefetch_steps(step.node)
    }
  }

  @queued = size
}

// Adds the pieces of the chosen way to a node that was reached, from the top down.
pub fn Climb.add_way(edit self, slope: Slope, segments: [u32], top: u32, edit pieces: List<Piece>) {
  size = pieces.size
  if not @walk_down(slope, top, u32.wrap(@labels[top]), edit pieces) { return }

  pieces.truncate(size)
  @settle_ties(slope, segments)
  _ = @walk_down(slope, top, u32.wrap(@labels[top]), edit pieces)
}

// Returns whether the way passes a node that has a tie to settle.
fn Climb.walk_down(self, slope: Slope, top: u32, below_top: u32, edit pieces: List<Piece>) -> Bool {
  var node = top, previous = below_top, is_tied = false
  loop {
    is_tied |= @ties.any(tie => tie.node == node and tie.label >> 32 == @distance(node))
    if previous >= first_start { break }
    pieces.push(slope.piece_between(previous, node))
    (node, previous) = (previous, u32.wrap(@labels[previous]))
  }

  pieces.push(@starts[previous - first_start].piece)
  is_tied
}

// The lowest nodes go first, since the ways to the others pass through them.
fn Climb.settle_ties(edit self, slope: Slope, segments: [u32]) {
  for tie in @ties.take().sorted_by(tie => -Int(tie.node)) {
    if tie.label >> 32 != @distance(tie.node) { continue }
    path = @path_to(slope, segments, tie.node, tie.label)
    if ties.is_chosen(path, @path_to(slope, segments, tie.node, @labels[tie.node])) {
      @labels[tie.node] = tie.label
    }
  }
}

fn Climb.path_to(self, slope: Slope, segments: [u32], node: u32, way: u64) -> List<u32> {
  var pieces = List<Piece>()
  _ = @walk_down(slope, node, u32.wrap(way), edit pieces)
  pieces.reverse()
  slope.join(pieces, segments)
}
