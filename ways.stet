// The terms of the hierarchy's claims. Nothing here runs.
//
// In these, `map` is the network's segments with each junction renamed as its place. A smaller
// number is then a higher place, and the bends are the lowest of all.

import ./graph { Segment }
import ./paths { Path, beats, but_last, is_chosen, is_direct, leads, length_of, wins_tie }
import ./roads { Piece, far }
import ./slopes { Direction }

pub spec fn is_way(map: [Segment], from: Int, path: [u32], to: Int, length: Int) -> Bool {
  leads(map, from, path, to) and length_of(map, path) == length
}

// A sought path is a chosen one that's short enough for the hierarchy.
pub spec fn is_sought(map: [Segment], from: Int, path: [u32], to: Int) -> Bool {
  is_chosen(map, from, path, to) and length_of(map, path) < far
}

// There's a path that's no longer than `length`.
pub spec fn is_within(map: [Segment], from: Int, to: Int, length: Int) -> Bool {
  any way: Path {
    leads(map, from, way.segments, to) and length_of(map, way.segments) <= length
  }
}

// Where a segment leads.
pub spec fn head(map: [Segment], number: Int) -> Int { map.get(number)?.to else 0 }

// Where a car is after `count` of a path's segments.
pub spec fn place_at(map: [Segment], from: Int, path: [u32], count: Int) -> Int {
  last = path.get(count - 1) else return from
  head(map, last)
}

// No place between the path's ends is above `top`.
pub spec fn stays_under(map: [Segment], path: [u32], top: Int) -> Bool {
  every at in 0..path.size - 1 { head(map, path[at]) >= top }
}

pub proof fn chosen_leads(map: [Segment], from: Int, path: [u32], to: Int) {
  require is_chosen(map, from, path, to)
  claim leads(map, from, path, to) and (from == to) == path.is_empty()
  claim is_direct(map, path)

  paths.is_a_trip(map, from, path, to)
}

pub proof fn add_up(map: [Segment], from: Int, first: [u32], middle: Int, second: [u32], to: Int) {
  require leads(map, from, first, middle) and leads(map, middle, second, to)
  claim is_way(map, from, first + second, to, length_of(map, first) + length_of(map, second))
}

pub proof fn cut(map: [Segment], from: Int, path: [u32], to: Int, count: Int) {
  require leads(map, from, path, to) and 0 <= count <= path.size

  spec middle = place_at(map, from, path, count)
  claim leads(map, from, path[..count], middle) and leads(map, middle, path[count..], to)
  claim length_of(map, path) == length_of(map, path[..count]) + length_of(map, path[count..])
  claim count == 0 or path[count - 1] < map.size
  claim count == path.size or map.get(path[count])?.from == middle
}

// Every part of a chosen path is a chosen path too.
pub proof fn cut_chosen(map: [Segment], from: Int, path: [u32], to: Int, count: Int) {
  require is_chosen(map, from, path, to) and 0 <= count <= path.size

  spec middle = place_at(map, from, path, count)
  claim is_chosen(map, from, path[..count], middle) and is_chosen(map, middle, path[count..], to)
  claim length_of(map, path) == length_of(map, path[..count]) + length_of(map, path[count..])

  spec (first, second) = (path[..count], path[count..])
  cut(map, from, path, to, count)
  paths.start_is_chosen(map, from, path, to, count)
  prove every other: Path {
    if leads(map, middle, other.segments, to) and other.segments != second {
      beats(map, second, other.segments)
    }
  } by {
    add_up(map, from, first, middle, other.segments, to)
    if length_of(map, second) == length_of(map, other.segments) {
      tie_ignores_start(map, first, middle, second, other.segments, to)
    }
  }
}

proof fn tie_ignores_start(map: [Segment], start: [u32], from: Int, a: [u32], b: [u32], to: Int) {
  require leads(map, from, a, to)
    and leads(map, from, b, to)
    and length_of(map, a) == length_of(map, b)
  decreases a.size
  claim a == b or wins_tie(start + a, start + b) == wins_tie(a, b)

  if a.last() is some(last) and b.last() == last {
    tie_ignores_start(map, start, from, but_last(a), but_last(b), map[last].from)
  }
}

// If two paths make up a chosen one, each is chosen.
pub proof fn halves_are_chosen(
  map: [Segment],
  from: Int,
  first: [u32],
  middle: Int,
  second: [u32],
  to: Int,
) {
  require is_chosen(map, from, first + second, to) and leads(map, from, first, middle)
  claim is_chosen(map, from, first, middle) and is_chosen(map, middle, second, to)
  claim length_of(map, first + second) == length_of(map, first) + length_of(map, second)

  cut_chosen(map, from, first + second, to, first.size)
}

// No path is shorter than the chosen one, or wins a tie with it.
pub proof fn is_best(map: [Segment], from: Int, path: [u32], other: [u32], to: Int) {
  require leads(map, from, other, to)
  claim if is_chosen(map, from, path, to) {
    length_of(map, path) <= length_of(map, other)
      and if length_of(map, path) == length_of(map, other) {
        not wins_tie(other, path) and (other == path or wins_tie(path, other))
      }
  }

  if is_chosen(map, from, path, to) { paths.chosen_beats(map, from, path, other, to) }
}

pub proof fn has_way(map: [Segment], from: Int, path: [u32], to: Int) {
  require leads(map, from, path, to)
  claim is_within(map, from, to, length_of(map, path))
}

pub proof fn goes_on(map: [Segment], from: Int, first: Int, middle: Int, second: Int, to: Int) {
  require is_within(map, from, middle, first) and is_within(map, middle, to, second)
  claim is_within(map, from, to, first + second)

  prove every a: Path {
    every b: Path {
      if leads(map, from, a.segments, middle) and leads(map, middle, b.segments, to) {
        is_within(map, from, to, length_of(map, a.segments) + length_of(map, b.segments))
      }
    }
  } by {
    add_up(map, from, a.segments, middle, b.segments, to)
  }
}

pub proof fn is_long_enough(map: [Segment], from: Int, path: [u32], to: Int) {
  require leads(map, from, path, to)
  decreases path.size
  claim length_of(map, path) >= path.size

  if path.last() is some(last) { is_long_enough(map, from, but_last(path), map[last].from) }
}

// A chosen path has no segment twice, so it's no longer than all of them together.
pub proof fn is_at_most_all(map: [Segment], from: Int, path: [u32], to: Int) {
  require is_chosen(map, from, path, to)
  claim length_of(map, path) <= map.sum(segment => Int(segment.length))

  prove every b in 0..path.size {
    every a in 0..b { path[a] != path[b] }
  } by {
    spec (early, late) = (head(map, path[a]), head(map, path[b]))
    cut_chosen(map, from, path, to, b + 1)
    cut_chosen(map, from, path[..b + 1], late, a + 1)
  }

  uses_each_once(map, path)
}

proof fn uses_each_once(map: [Segment], path: [u32]) {
  require every b in 0..path.size {
    every a in 0..b { path[a] != path[b] }
  }

  decreases path.size
  claim length_of(map, path) <= map.sum(segment => Int(segment.length))

  if path.last() is some(last) {
    spec rest = if last < map.size {
      map.with_item_at(last, Segment { ..map[last], length: 0 })
    } else {
      map
    }

    uses_each_once(rest, but_last(path))
  }
}

// `other` is the same roads, with each junction renamed.
pub spec fn is_renamed(map: [Segment], other: [Segment], name: fn(Int) -> Int) -> Bool {
  other.size == map.size
    and (every a: u32 {
      every b: u32 { name(a) != name(b) or a == b }
    })
    and every number, segment in map {
      other[number].from == name(segment.from)
        and other[number].to == name(segment.to)
        and other[number].length == segment.length
    }
}

// Names make no difference to a path.
pub proof fn renames(
  map: [Segment],
  other: [Segment],
  name: fn(Int) -> Int,
  from: u32,
  path: [u32],
  to: u32,
) {
  require is_renamed(map, other, name)
  claim leads(map, from, path, to) == leads(other, name(from), path, name(to))
  claim length_of(map, path) == length_of(other, path)
  claim is_chosen(map, from, path, to) == is_chosen(other, name(from), path, name(to))

  prove every way: Path {
    leads(map, from, way.segments, to) == leads(other, name(from), way.segments, name(to))
      and length_of(map, way.segments) == length_of(other, way.segments)
  } by {
    renames_way(map, other, name, from, way.segments, to)
  }
}

proof fn renames_way(
  map: [Segment],
  other: [Segment],
  name: fn(Int) -> Int,
  from: u32,
  path: [u32],
  to: u32,
) {
  require is_renamed(map, other, name)
  decreases path.size
  claim leads(map, from, path, to) == leads(other, name(from), path, name(to))
  claim length_of(map, path) == length_of(other, path)

  if path.last() is some(last) {
    renames_way(map, other, name, from, but_last(path), map.get(last)?.from else 0)
  }
}

// ## Slopes
// A path on a slope is seen from its low end, which is where it starts if it goes up, and otherwise
// where it ends.

pub spec fn glue(direction: Direction, lower: [u32], upper: [u32]) -> [u32] {
  if direction == :up { lower + upper } else { upper + lower }
}

pub spec fn rises(map: [Segment], direction: Direction, low: Int, path: [u32], high: Int) -> Bool {
  if direction == :up { leads(map, low, path, high) } else { leads(map, high, path, low) }
}

pub spec fn is_sought_rise(
  map: [Segment],
  direction: Direction,
  low: Int,
  path: [u32],
  high: Int,
) -> Bool {
  if direction == :up { is_sought(map, low, path, high) } else { is_sought(map, high, path, low) }
}

pub proof fn stack_up(
  map: [Segment],
  direction: Direction,
  low: Int,
  lower: [u32],
  middle: Int,
  upper: [u32],
  high: Int,
) {
  require rises(map, direction, low, lower, middle) and rises(map, direction, middle, upper, high)

  spec path = glue(direction, lower, upper)
  claim rises(map, direction, low, path, high)
    and length_of(map, path) == length_of(map, lower) + length_of(map, upper)
  claim if is_direct(map, path) { is_direct(map, lower) and is_direct(map, upper) }

  spec (from, to) = if direction == :up { (low, high) } else { (high, low) }
  spec (first, second) = if direction == :up { (lower, upper) } else { (upper, lower) }
  add_up(map, from, first, middle, second, to)
  paths.is_a_trip(map, from, path, to)
  if is_direct(map, path) {
    halves_are_chosen(map, from, first, middle, second, to)
    chosen_leads(map, middle, second, to)
  }
}

// A chosen path is no longer than another with the same ends, and wins any tie with it.
pub proof fn rivals(
  map: [Segment],
  direction: Direction,
  low: Int,
  path: [u32],
  other: [u32],
  high: Int,
) {
  require rises(map, direction, low, path, high) and rises(map, direction, low, other, high)
  claim if is_direct(map, path) {
    not beats(map, other, path) and (other == path or beats(map, path, other))
  }

  spec (from, to) = if direction == :up { (low, high) } else { (high, low) }
  paths.is_a_trip(map, from, path, to)
  is_best(map, from, path, other, to)
}

pub proof fn sought_rises(map: [Segment], direction: Direction, low: Int, path: [u32], high: Int) {
  require is_sought_rise(map, direction, low, path, high)
  claim rises(map, direction, low, path, high)
    and is_direct(map, path)
    and (low == high) == path.is_empty()

  if direction == :up {
    chosen_leads(map, low, path, high)
  } else {
    chosen_leads(map, high, path, low)
  }
}

// A path that isn't empty has only one pair of ends.
pub proof fn has_its_ends(
  map: [Segment],
  direction: Direction,
  low: Int,
  path: [u32],
  high: Int,
  bottom: Int,
  top: Int,
) {
  require rises(map, direction, low, path, high) and rises(map, direction, bottom, path, top)
  claim (low == bottom and high == top) or (path.is_empty() and low == high and bottom == top)
}

// A path in two parts, which meet at `middle`.
pub spec data Split { lower: List<u32>, middle: Int, upper: List<u32> }

// Splits a path where it first comes above `top`, after leaving its low end.
pub spec fn split(map: [Segment], direction: Direction, path: [u32], high: Int, top: Int) -> Split {
  opaque

  size = lower_size(map, direction, path, top, 1)
  if not 0 < size < path.size { return Split { lower: path, middle: high, upper: [] } }
  if direction == :up {
    Split { lower: path[..size], middle: head(map, path[size - 1]), upper: path[size..] }
  } else {
    count = path.size - size
    Split { lower: path[count..], middle: head(map, path[count - 1]), upper: path[..count] }
  }
}

spec fn lower_size(map: [Segment], direction: Direction, path: [u32], top: Int, least: Int) -> Int {
  decreases path.size - least
  claim result >= least
    and (least < 1 or result >= path.size or stop_of(map, direction, path, result) < top)
  claim least < 1
    or every size in least..min(result, path.size) { stop_of(map, direction, path, size) >= top }

  if least >= path.size or stop_of(map, direction, path, least) < top {
    least
  } else {
    lower_size(map, direction, path, top, least + 1)
  }
}

spec fn stop_of(map: [Segment], direction: Direction, path: [u32], size: Int) -> Int {
  place_at(map, 0, path, if direction == :up { size } else { path.size - size })
}

pub proof fn splits_at(
  map: [Segment],
  direction: Direction,
  low: Int,
  path: [u32],
  high: Int,
  top: Int,
) {
  require is_sought_rise(map, direction, low, path, high) and low != high

  spec parts = split(map, direction, path, high, top)
  claim path == glue(direction, parts.lower, parts.upper) and not parts.lower.is_empty()
  claim is_sought_rise(map, direction, low, parts.lower, parts.middle)
    and stays_under(map, parts.lower, top)
  claim is_sought_rise(map, direction, parts.middle, parts.upper, high)
  claim length_of(map, path) == length_of(map, parts.lower) + length_of(map, parts.upper)
  claim if parts.upper.is_empty() { parts.middle == high } else { 0 <= parts.middle < top }
  claim every roof: Int {
    if stays_under(map, path, roof) {
      stays_under(map, parts.upper, roof) and (parts.upper.is_empty() or parts.middle >= roof)
    }
  }

  spec size = lower_size(map, direction, path, top, 1)
  prove every at in 0..path.size - 1 {
    head(map, path[at])
      == stop_of(map, direction, path, if direction == :up { at + 1 } else { path.size - at - 1 })
  }

  if size < path.size {
    if direction == :up {
      cut_chosen(map, low, path, high, size)
    } else {
      cut_chosen(map, high, path, low, path.size - size)
    }
  }
}

// The segments of some pieces, which are listed from the bottom up.
pub spec fn stacked(direction: Direction, pieces: [Piece], segments: [u32]) -> [u32] {
  decreases pieces.size

  top = pieces.last() else return []
  glue(direction, stacked(direction, pieces[..pieces.size - 1], segments), top.path(segments))
}

pub proof fn stack_more(direction: Direction, lower: [Piece], upper: [Piece], segments: [u32]) {
  decreases upper.size
  claim stacked(direction, lower + upper, segments)
    == glue(direction, stacked(direction, lower, segments), stacked(direction, upper, segments))

  if upper.size > 0 {
    stack_more(direction, lower, upper[..upper.size - 1], segments)
  }
}

pub proof fn turns_over(pieces: [Piece], segments: [u32]) {
  decreases pieces.size
  claim stacked(:up, pieces.reversed(), segments) == stacked(:down, pieces, segments)
  claim stacked(:down, pieces.reversed(), segments) == stacked(:up, pieces, segments)

  if pieces.last() is some(top) {
    spec rest = pieces[..pieces.size - 1]
    turns_over(rest, segments)
    stack_more(:up, [top], rest.reversed(), segments)
    stack_more(:down, [top], rest.reversed(), segments)
  }
}
