// Facts about paths, and about the chosen one.

part of paths

// Two junctions have at most one chosen path, so any two searches that find it break ties alike.
pub proof fn one_is_chosen(map: [Segment], from: Int, a: [u32], b: [u32], to: Int) {
  require is_chosen(map, from, a, to) and is_chosen(map, from, b, to)
  claim a == b

  chosen_beats(map, from, a, b, to)
}

pub proof fn chosen_beats(map: [Segment], from: Int, path: [u32], other: [u32], to: Int) {
  require is_chosen(map, from, path, to) and leads(map, from, other, to)
  claim other == path or beats(map, path, other)
  claim not beats(map, other, path)

  one_wins_tie(path, other)
}

proof fn one_wins_tie(a: [u32], b: [u32]) {
  decreases a.size
  claim not (wins_tie(a, b) and wins_tie(b, a))

  if a.size > 0 { one_wins_tie(but_last(a), but_last(b)) }
}

pub proof fn joins(map: [Segment], from: Int, first: [u32], second: [u32], to: Int) {
  decreases second.size
  claim length_of(map, first + second) == length_of(map, first) + length_of(map, second)
  claim leads(map, from, first + second, to)
    == (leads(map, from, first, end_of(map, from, first))
      and leads(map, end_of(map, from, first), second, to))

  if second.last() is some(last) {
    joins(map, from, first, but_last(second), map.get(last)?.from else 0)
  }
}

pub proof fn empty_is_chosen(map: [Segment], junction: Int) {
  claim is_chosen(map, junction, [], junction)
}

// A chosen path is the chosen path to each junction along it.
pub proof fn start_is_chosen(map: [Segment], from: Int, path: [u32], to: Int, size: Int) {
  require is_chosen(map, from, path, to) and 0 <= size <= path.size
  decreases path.size
  claim is_chosen(map, from, path[..size], end_of(map, from, path[..size]))

  if size < path.size {
    last = path[path.size - 1]
    before = map[last].from
    prove every other: Path {
      if leads(map, from, other.segments, before) and other.segments != but_last(path) {
        beats(map, but_last(path), other.segments)
      }
    } by {
      chosen_beats(map, from, path, other.segments + [last], to)
    }

    start_is_chosen(map, from, but_last(path), before, size)
  }
}

pub proof fn splits(map: [Segment], from: Int, path: [u32], to: Int, size: Int) {
  require leads(map, from, path, to) and 0 <= size <= path.size
  claim leads(map, from, path[..size], end_of(map, from, path[..size]))
  claim leads(map, end_of(map, from, path[..size]), path[size..], to)
  claim length_of(map, path) == length_of(map, path[..size]) + length_of(map, path[size..])
  claim size == path.size
    or (map.get(path[size]) is some(next) and next.from == end_of(map, from, path[..size]))
}

pub proof fn is_a_trip(map: [Segment], from: Int, path: [u32], to: Int) {
  require leads(map, from, path, to)
  claim is_trip(map, path) and end_of(map, from, path) == to
  claim path.is_empty() or start_of(map, path) == from
  claim is_direct(map, path) == is_chosen(map, from, path, to)
}

pub proof fn start_is_trip(map: [Segment], trip: [u32], size: Int) {
  require is_trip(map, trip) and 0 <= size <= trip.size
  claim is_trip(map, trip[..size]) and is_trip(map, trip[size..])
}

// Once a trip has left the chosen path, no longer part of it is a chosen path either.
pub proof fn stays_indirect(map: [Segment], trip: [u32], short: Int, long: Int) {
  require 0 <= short and long <= trip.size
  claim if short <= long and is_direct(map, trip[..long]) { is_direct(map, trip[..short]) }

  if 0 < short <= long and is_direct(map, trip[..long]) {
    spec from = start_of(map, trip)
    start_is_chosen(map, from, trip[..long], end_of(map, from, trip[..long]), short)
  }
}

pub proof fn trips_can_be_driven(graph: Graph, trip: [u32]) {
  decreases trip.size
  claim graph.can_drive(trip) == is_trip(graph.segments, trip)

  if trip.size > 1 { trips_can_be_driven(graph, but_last(trip)) }
}

// If there's any way between two junctions, one is chosen.
pub proof fn some_is_chosen(map: [Segment], from: Int, path: [u32], to: Int) {
  require leads(map, from, path, to)
  decreases (length_of(map, path), path.last() else 0)
  claim any best: Path { is_chosen(map, from, best.segments, to) }

  if path.last() is some(last) {
    spec before = map[last].from
    some_is_chosen(map, from, but_last(path), before)
    prove every start: Path {
      if is_chosen(map, from, start.segments, before) {
        any best: Path { is_chosen(map, from, best.segments, to) }
      }
    } by {
      spec mine = start.segments + [last]
      prove every other: Path {
        if leads(map, from, other.segments, to)
            and other.segments != mine
            and not beats(map, mine, other.segments) {
          any best: Path { is_chosen(map, from, best.segments, to) }
        }
      } by {
        if other.segments.last() != last { some_is_chosen(map, from, other.segments, to) }
      }

      prove is_chosen(map, from, mine, to)
        or any best: Path { is_chosen(map, from, best.segments, to) }
    }
  }
}
