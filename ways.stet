// The terms of the hierarchy's claims. Nothing here runs.
//
// In these, `map` is the network's segments with each junction renamed as its place. A smaller
// number is then a higher place, and the bends are the lowest of all.

import ./graph { Segment }
import ./paths { Path, beats, but_last, is_chosen, is_direct, leads, length_of, wins_tie }
import ./roads { far }

pub spec fn is_way(map: [Segment], from: Int, path: [u32], to: Int, length: Int) -> Bool {
  leads(map, from, path, to) and length_of(map, path) == length
}

// It's a chosen path that's short enough for the hierarchy.
pub spec fn is_sought(map: [Segment], from: Int, path: [u32], to: Int) -> Bool {
  is_chosen(map, from, path, to) and length_of(map, path) < far
}

// There's a path that's no longer than `length`.
pub spec fn is_within(map: [Segment], from: Int, to: Int, length: Int) -> Bool {
  any way: Path {
    leads(map, from, way.segments, to) and length_of(map, way.segments) <= length
  }
}

// Where a segment leads.
pub spec fn head(map: [Segment], number: Int) -> Int { map.get(number)?.to else 0 }

// Where a car is after `count` of a path's segments.
pub spec fn place_at(map: [Segment], from: Int, path: [u32], count: Int) -> Int {
  last = path.get(count - 1) else return from
  head(map, last)
}

// No place between the path's ends is above `top`.
pub spec fn stays_under(map: [Segment], path: [u32], top: Int) -> Bool {
  every at in 0..path.size - 1 { head(map, path[at]) >= top }
}

pub proof fn chosen_leads(map: [Segment], from: Int, path: [u32], to: Int) {
  require is_chosen(map, from, path, to)
  claim leads(map, from, path, to) and (from == to) == path.is_empty()
  claim is_direct(map, path)

  paths.chosen_beats(map, from, path, path, to)
  if from == to { paths.chosen_beats(map, from, path, [], to) }
  paths.is_a_trip(map, from, path, to)
}

pub proof fn add_up(map: [Segment], from: Int, first: [u32], middle: Int, second: [u32], to: Int) {
  require leads(map, from, first, middle) and leads(map, middle, second, to)
  claim is_way(map, from, first + second, to, length_of(map, first) + length_of(map, second))

  paths.joins(map, from, first, second, to)
}

pub proof fn cut(map: [Segment], from: Int, path: [u32], to: Int, count: Int) {
  require leads(map, from, path, to) and 0 <= count <= path.size

  spec middle = place_at(map, from, path, count)
  claim leads(map, from, path[..count], middle) and leads(map, middle, path[count..], to)
  claim length_of(map, path) == length_of(map, path[..count]) + length_of(map, path[count..])
  claim count == 0 or path[count - 1] < map.size
  claim count == path.size or map.get(path[count])?.from == middle

  paths.splits(map, from, path, to, count)
}

// Every part of a chosen path is a chosen path too.
pub proof fn cut_chosen(map: [Segment], from: Int, path: [u32], to: Int, count: Int) {
  require is_chosen(map, from, path, to) and 0 <= count <= path.size

  spec middle = place_at(map, from, path, count)
  claim is_chosen(map, from, path[..count], middle) and is_chosen(map, middle, path[count..], to)
  claim length_of(map, path) == length_of(map, path[..count]) + length_of(map, path[count..])

  spec (first, second) = (path[..count], path[count..])
  cut(map, from, path, to, count)
  paths.start_is_chosen(map, from, path, to, count)
  prove path == first + second
  prove every other: Path {
    if leads(map, middle, other.segments, to) and other.segments != second {
      beats(map, second, other.segments)
    }
  } by {
    add_up(map, from, first, middle, other.segments, to)
    paths.chosen_beats(map, from, path, first + other.segments, to)
    prove (first + other.segments)[count..] == other.segments
    if length_of(map, second) == length_of(map, other.segments) {
      tie_ignores_start(map, first, middle, second, other.segments, to)
    }
  }
}

proof fn tie_ignores_start(map: [Segment], start: [u32], from: Int, a: [u32], b: [u32], to: Int) {
  require leads(map, from, a, to)
    and leads(map, from, b, to)
    and length_of(map, a) == length_of(map, b)
  decreases a.size
  claim a == b or wins_tie(start + a, start + b) == wins_tie(a, b)

  if a.last() is some(last) and b.last() == last {
    prove but_last(start + a) == start + but_last(a) and but_last(start + b) == start + but_last(b)
    prove a == but_last(a) + [last] and b == but_last(b) + [last]
    tie_ignores_start(map, start, from, but_last(a), but_last(b), map[last].from)
  }
}

// If two paths make up a chosen one, each is chosen.
pub proof fn halves_are_chosen(
  map: [Segment],
  from: Int,
  first: [u32],
  middle: Int,
  second: [u32],
  to: Int,
) {
  require is_chosen(map, from, first + second, to) and leads(map, from, first, middle)
  claim is_chosen(map, from, first, middle) and is_chosen(map, middle, second, to)
  claim length_of(map, first + second) == length_of(map, first) + length_of(map, second)

  prove (first + second)[..first.size] == first and (first + second)[first.size..] == second

  cut_chosen(map, from, first + second, to, first.size)
}

// No path is shorter than the chosen one, or wins a tie with it.
pub proof fn is_best(map: [Segment], from: Int, path: [u32], other: [u32], to: Int) {
  require leads(map, from, other, to)
  claim if is_chosen(map, from, path, to) {
    length_of(map, path) <= length_of(map, other)
      and if length_of(map, path) == length_of(map, other) {
        not wins_tie(other, path) and (other == path or wins_tie(path, other))
      }
  }

  if is_chosen(map, from, path, to) { paths.chosen_beats(map, from, path, other, to) }
}

pub proof fn is_shortest(map: [Segment], from: Int, path: [u32], to: Int, length: Int) {
  claim if is_chosen(map, from, path, to) and is_within(map, from, to, length) {
    length_of(map, path) <= length
  }

  prove every way: Path {
    if leads(map, from, way.segments, to) and is_chosen(map, from, path, to) {
      length_of(map, path) <= length_of(map, way.segments)
    }
  } by {
    is_best(map, from, path, way.segments, to)
  }
}

pub proof fn has_way(map: [Segment], from: Int, path: [u32], to: Int) {
  require leads(map, from, path, to)
  claim is_within(map, from, to, length_of(map, path))

  prove Path { segments: path }.segments == path
}

pub proof fn goes_on(map: [Segment], from: Int, first: Int, middle: Int, second: Int, to: Int) {
  require is_within(map, from, middle, first) and is_within(map, middle, to, second)
  claim is_within(map, from, to, first + second)

  prove every a: Path {
    every b: Path {
      if leads(map, from, a.segments, middle) and leads(map, middle, b.segments, to) {
        is_within(map, from, to, length_of(map, a.segments) + length_of(map, b.segments))
      }
    }
  } by {
    add_up(map, from, a.segments, middle, b.segments, to)
    has_way(map, from, a.segments + b.segments, to)
  }
}

// `other` is the same roads, with each junction renamed.
pub spec fn is_renamed(map: [Segment], other: [Segment], name: fn(Int) -> Int) -> Bool {
  other.size == map.size
    and (every a: u32 {
      every b: u32 { name(a) != name(b) or a == b }
    })
    and every number, segment in map {
      other[number].from == name(segment.from)
        and other[number].to == name(segment.to)
        and other[number].length == segment.length
    }
}

// Names make no difference to a path.
pub proof fn renames(
  map: [Segment],
  other: [Segment],
  name: fn(Int) -> Int,
  from: u32,
  path: [u32],
  to: u32,
) {
  require is_renamed(map, other, name)
  claim leads(map, from, path, to) == leads(other, name(from), path, name(to))
  claim length_of(map, path) == length_of(other, path)
  claim is_chosen(map, from, path, to) == is_chosen(other, name(from), path, name(to))

  renames_way(map, other, name, from, path, to)
  prove every way: Path {
    leads(map, from, way.segments, to) == leads(other, name(from), way.segments, name(to))
      and length_of(map, way.segments) == length_of(other, way.segments)
  } by {
    renames_way(map, other, name, from, way.segments, to)
  }
}

proof fn renames_way(
  map: [Segment],
  other: [Segment],
  name: fn(Int) -> Int,
  from: u32,
  path: [u32],
  to: u32,
) {
  require is_renamed(map, other, name)
  decreases path.size
  claim leads(map, from, path, to) == leads(other, name(from), path, name(to))
  claim length_of(map, path) == length_of(other, path)

  if path.last() is some(last) {
    renames_way(map, other, name, from, but_last(path), map.get(last)?.from else 0)
  }
}
