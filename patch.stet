// Writes a network's list of segments, either whole or as the edits that make it from another list.
// These are parts of a stored format, so they can't change.
//
// A whole list has each segment's `from`, `to` and `length` in turn, as 4 little-endian bytes each.
//
// A patch goes through the old list from its start, and keeps what's left after the last edit. Each
// edit is:
//
//   varint     4 times the number of segments to keep first, plus 1 to remove the one after those,
//              2 to insert one, or 3 to do both
//   12 bytes   the segment to insert, if there is one

import leb128
import ./graph { Segment }

pub const segment_size = 12

// Finding the edits takes memory in proportion to the square of their number.
pub const max_edits = 1000

// Of edits that get equally far, the first here is chosen.
table Edit | removed: Int | inserted: Int {
  change   | 1            | 1
  remove   | 1            | 0
  insert   | 0            | 1
}

// The bytes are the whole list.
pub spec fn lists(bytes: [u8], segments: [Segment]) -> Bool {
  bytes.size == segment_size * segments.size and segments == listed(bytes)
}

pub spec fn listed(bytes: [u8]) -> [Segment] {
  claim result.size == bytes.size / segment_size

  range_list(0, bytes.size / segment_size).map(number => spelled_at(bytes, segment_size * number))
}

spec fn spelled_at(bytes: [u8], at: Int) -> Segment {
  Segment {
    from: bytes.le32(at) else 0,
    to: bytes.le32(at + 4) else 0,
    length: bytes.le32(at + 8) else 0,
  }
}

// What the edits from `at` on make of the rest of the old list.
pub spec fn patched(rest: [Segment], patch: [u8], at: Int) -> List<Segment>? {
  decreases patch.size - at

  if not 0 <= at < patch.size { return copy rest }
  (code, next) = (Int(leb128.first(patch[at..])), at + leb128.end(patch[at..], 0))
  (kept, removed) = (code / 4, code % 2)
  if next == at or kept + removed > rest.size { return none }
  if code % 4 < 2 {
    return rest[..kept] + try patched(rest[kept + removed..], patch, next)
  }

  if next + segment_size > patch.size { return none }
  rest[..kept]
    + [spelled_at(patch, next)]
    + try patched(rest[kept + removed..], patch, next + segment_size)
}

pub fn write_whole(segments: [Segment]) -> List<u8> {
  claim lists(result, segments)

  var bytes = List<u8>()
  bytes.reserve_exact(segment_size * segments.size)
  for done, segment in segments {
    invariant bytes.size == segment_size * done
      and every number in 0..done { spelled_at(bytes, segment_size * number) == segments[number] }

    put_segment(edit bytes, segment)
  }

  bytes
}

pub fn read_whole(bytes: [u8]) -> List<Segment> {
  claim result == listed(bytes)

  List.filled_by(bytes.size / segment_size, number => segment_at(bytes, segment_size * number))
}

fn put_segment(edit bytes: List<u8>, segment: Segment) {
  claim bytes.size == old bytes.size + segment_size and spelled_at(bytes, old bytes.size) == segment
  claim every at in 0..=old bytes.size - segment_size {
    spelled_at(bytes, at) == spelled_at(old bytes, at)
  }

  bytes.put_le32(segment.from)
  bytes.put_le32(segment.to)
  bytes.put_le32(segment.length)
}

inline fn segment_at(bytes: [u8], at: Size) -> Segment {
  require at + segment_size <= bytes.size
  claim result == spelled_at(bytes, at)

  Segment {
    from: bytes.load_le32(at),
    to: bytes.load_le32(at + 4),
    length: bytes.load_le32(at + 8),
  }
}

// Returns none if the bytes aren't a patch for this list.
pub fn apply(before: [Segment], patch: [u8]) -> List<Segment>? {
  claim result == patched(before, patch, 0)

  var after = List<Segment>(), rest = before, at = 0
  after.reserve_exact(before.size + patch.size / segment_size)
  while at < patch.size {
    invariant 0 <= at
      and if patched(rest, patch, at) is some(more) {
        patched(before, patch, 0) == after + more
      } else {
        patched(before, patch, 0) is none
      }

    code = try leb128.read(patch, edit at)
    (kept, removed) = (Int(code / 4), Int(code % 2))
    if kept + removed > rest.size { return none }
    after.extend(rest[..kept])
    rest = rest[kept + removed..]
    if code % 4 >= 2 {
      if at + segment_size > patch.size { return none }
      after.push(segment_at(patch, at))
      at += segment_size
    }
  }

  after.extend(rest)
  after
}

// Returns a patch with as few edits as there can be, or none if that's more than `max_edits`.
//
// This is Ukkonen's search. The library's `diff` is only sure to be shortest up to 500 edits.
pub fn between(before: [Segment], after: [Segment]) -> List<u8>? {
  var search = Search { before, after }
  goal = after.size - before.size
  for edits in 0..=max_edits {
    search.add_row(edits)
    if search.reach(edits, goal) == before.size { return search.patch(edits, goal) }
  }

  none
}

// Returns whether `between` could find a patch that's shorter than the whole new list, going only
// by the lists' sizes.
pub fn may_be_shorter(before_size: Size, after_size: Size) -> Bool {
  growth = after_size - before_size
  least = if growth > 0 { (1 + segment_size) * growth } else { -growth }
  growth.abs() <= max_edits and least < segment_size * after_size
}

// A shift is how many more segments some edits have inserted than removed. For each number of edits
// and each shift, `reaches` has how much of `before` they can turn into the start of `after`.
type Search { before: [Segment], after: [Segment], reaches: List<u32?> = [] }

fn Search.reach(self, edits: Int, shift: Int) -> u32? {
  if shift.abs() <= edits { @reaches[edits * edits + edits + shift] } else { none }
}

fn Search.add_row(edit self, edits: Int) {
  for shift in -edits..=edits {
    start = if edits == 0 { 0 } else { @start(edits, shift) }
    @reaches.push(start.map(at => u32(at + matching_size(@before[at..], @after[at + shift..]))))
  }
}

// This never goes back over segments that fewer edits matched, which keeps lists with many equal
// segments to one pass for each shift.
fn Search.start(self, edits: Int, shift: Int) -> Int? {
  earlier = @reach(edits - 1, shift).map(at => Int(at))
  (kind, at) = @last_edit(edits, shift) else return earlier
  max(at + kind.removed, earlier else 0)
}

// Returns the last of the edits that get farthest with this shift, and where it is in `before`.
fn Search.last_edit(self, edits: Int, shift: Int) -> (Edit, Int)? {
  var best: (Edit, Int)? = none, farthest = -1
  for kind in Edit.all {
    at = Int(@reach(edits - 1, shift + kind.removed - kind.inserted) else continue)
    end = at + kind.removed
    if farthest < end <= min(@before.size, @after.size - shift) {
      (best, farthest) = ((kind, at), end)
    }
  }

  best
}

fn Search.patch(self, edits: Int, goal: Int) -> List<u8> {
  var steps = List<(Edit, Int)>(), shift = goal
  for count in reverse 1..edits + 1 {
    (kind, at) = @last_edit(count, shift) else panic("an edit led here")
    steps.push((kind, at))
    shift += kind.removed - kind.inserted
  }

  var bytes = List<u8>(), done = 0
  for (kind, at) in reverse steps {
    leb128.put(edit bytes, u64(4 * (at - done) + 2 * kind.inserted + kind.removed))
    if kind.inserted == 1 { put_segment(edit bytes, @after[at + shift]) }
    done = at + kind.removed
    shift += kind.inserted - kind.removed
  }

  bytes
}

fn matching_size(a: [Segment], b: [Segment]) -> Size {
  size = min(a.size, b.size)
  for at in 0..size {
    if a[at] != b[at] { return at }
  }

  size
}
