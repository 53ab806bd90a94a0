// What it means to be the chosen path. Nothing here runs: these are the terms of the claims.
//
// Of several equally short paths, the chosen one is that whose last segment has the lowest number,
// then whose last but one has, and so on. The rule is about the paths alone, so it doesn't matter
// in what order a search comes across them. `map` is always a network's segments.

part proofs/paths

import ./graph { Graph, Segment }

// Any list of segment numbers, however long.
pub spec data Path { segments: List<u32> }

pub spec fn but_last(path: [u32]) -> [u32] { path[..max(path.size - 1, 0)] }

// A car at the junction `from` can drive these segments, and is then at `to`. No network has a
// segment of length 0.
pub spec fn leads(map: [Segment], from: Int, path: [u32], to: Int) -> Bool {
  decreases path.size

  last = path.last() else return from == to
  segment = map.get(last) else return false
  segment.length > 0 and segment.to == to and leads(map, from, but_last(path), segment.from)
}

pub spec fn length_of(map: [Segment], path: [u32]) -> Int {
  decreases path.size
  claim result >= 0

  last = path.last() else return 0
  length_of(map, but_last(path)) + (map.get(last)?.length else 0)
}

pub spec fn wins_tie(path: [u32], other: [u32]) -> Bool {
  decreases path.size

  last = path.last() else return false
  other_last = other.last() else return false
  last < other_last or (last == other_last and wins_tie(but_last(path), but_last(other)))
}

pub spec fn beats(map: [Segment], path: [u32], other: [u32]) -> Bool {
  length_of(map, path) < length_of(map, other)
    or (length_of(map, path) == length_of(map, other) and wins_tie(path, other))
}

// The path leads from one junction to the other, and beats every other that does.
pub spec fn is_chosen(map: [Segment], from: Int, path: [u32], to: Int) -> Bool {
  opaque

  leads(map, from, path, to) and every other: Path {
    if leads(map, from, other.segments, to) and other.segments != path {
      beats(map, path, other.segments)
    }
  }
}

// Where a car is after a path.
pub spec fn end_of(map: [Segment], from: Int, path: [u32]) -> Int {
  last = path.last() else return from
  map.get(last)?.to else from
}

// Where a trip starts.
pub spec fn start_of(map: [Segment], trip: [u32]) -> Int {
  first = trip.first() else return 0
  map.get(first)?.from else 0
}

pub spec fn is_trip(map: [Segment], trip: [u32]) -> Bool {
  leads(map, start_of(map, trip), trip, end_of(map, start_of(map, trip), trip))
}

// The trip is the chosen path between its own two ends.
pub spec fn is_direct(map: [Segment], trip: [u32]) -> Bool {
  is_chosen(map, start_of(map, trip), trip, end_of(map, start_of(map, trip), trip))
}

// The trip is the chosen path for `size` segments, and no more.
pub spec fn is_direct_for(map: [Segment], trip: [u32], size: Int) -> Bool {
  0 <= size <= trip.size
    and is_direct(map, trip[..size])
    and (size == trip.size or not is_direct(map, trip[..size + 1]))
}
