// What it means to be the chosen path. Nothing here runs: these are the terms of the claims.
//
// Of several equally short paths, the chosen one is that whose last segment has the lowest number,
// then whose last but one has, and so on. The rule is about the paths alone, so it doesn't matter
// in what order a search comes across them. `map` is always a network's segments.

import ./graph { Segment }

// Any list of segment numbers, however long.
pub spec data Path { segments: List<u32> }

pub spec fn but_last(path: [u32]) -> [u32] { path[..max(path.size - 1, 0)] }

// A car at the junction `from` can drive these segments, and is then at `to`. No network has a
// segment of length 0.
pub spec fn leads(map: [Segment], from: Int, path: [u32], to: Int) -> Bool {
  decreases path.size

  last = path.last() else return from == to
  segment = map.get(last) else return false
  segment.length > 0 and segment.to == to and leads(map, from, but_last(path), segment.from)
}

pub spec fn length_of(map: [Segment], path: [u32]) -> Int {
  decreases path.size
  claim result >= 0

  last = path.last() else return 0
  length_of(map, but_last(path)) + (map.get(last)?.length else 0)
}

pub spec fn wins_tie(path: [u32], other: [u32]) -> Bool {
  decreases path.size

  last = path.last() else return false
  other_last = other.last() else return false
  last < other_last or (last == other_last and wins_tie(but_last(path), but_last(other)))
}

pub spec fn beats(map: [Segment], path: [u32], other: [u32]) -> Bool {
  length_of(map, path) < length_of(map, other)
    or (length_of(map, path) == length_of(map, other) and wins_tie(path, other))
}

// The path leads from one junction to the other, and beats every other that does.
pub spec fn is_chosen(map: [Segment], from: Int, path: [u32], to: Int) -> Bool {
  opaque

  leads(map, from, path, to) and every other: Path {
    if leads(map, from, other.segments, to) and other.segments != path {
      beats(map, path, other.segments)
    }
  }
}

// Where a car is after a path.
pub spec fn end_of(map: [Segment], from: Int, path: [u32]) -> Int {
  last = path.last() else return from
  map.get(last)?.to else from
}

// Two junctions have at most one chosen path, so any two searches that find it break ties alike.
pub proof fn one_is_chosen(map: [Segment], from: Int, a: [u32], b: [u32], to: Int) {
  require is_chosen(map, from, a, to) and is_chosen(map, from, b, to)
  claim a == b

  chosen_beats(map, from, a, b, to)
  chosen_beats(map, from, b, a, to)
}

pub proof fn chosen_beats(map: [Segment], from: Int, path: [u32], other: [u32], to: Int) {
  require is_chosen(map, from, path, to) and leads(map, from, other, to)
  claim other == path or beats(map, path, other)
  claim not beats(map, other, path)

  prove Path { segments: other }.segments == other

  one_wins_tie(path, other)
}

proof fn one_wins_tie(a: [u32], b: [u32]) {
  decreases a.size
  claim not (wins_tie(a, b) and wins_tie(b, a))

  if a.size > 0 { one_wins_tie(but_last(a), but_last(b)) }
}

pub proof fn joins(map: [Segment], from: Int, first: [u32], second: [u32], to: Int) {
  decreases second.size
  claim length_of(map, first + second) == length_of(map, first) + length_of(map, second)
  claim leads(map, from, first + second, to)
    == (leads(map, from, first, end_of(map, from, first))
      and leads(map, end_of(map, from, first), second, to))

  if second.last() is some(last) {
    prove but_last(first + second) == first + but_last(second)
    joins(map, from, first, but_last(second), map.get(last)?.from else 0)
  }
}

pub proof fn empty_is_chosen(map: [Segment], junction: Int) {
  claim is_chosen(map, junction, [], junction)
}

// A chosen path is the chosen path to each junction along it.
pub proof fn start_is_chosen(map: [Segment], from: Int, path: [u32], to: Int, size: Int) {
  require is_chosen(map, from, path, to) and 0 <= size <= path.size
  decreases path.size
  claim is_chosen(map, from, path[..size], end_of(map, from, path[..size]))

  if size < path.size {
    last = path[path.size - 1]
    before = map[last].from
    prove every other: Path {
      if leads(map, from, other.segments, before) and other.segments != but_last(path) {
        beats(map, but_last(path), other.segments)
      }
    } by {
      prove but_last(other.segments + [last]) == other.segments
      chosen_beats(map, from, path, other.segments + [last], to)
    }

    start_is_chosen(map, from, but_last(path), before, size)
  }
}
