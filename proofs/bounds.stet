// Why no path is shorter than its bound.

part of bounds

// What `at_least` returns.
pub spec fn Bounds.bound(self, junction: Int, target: Row) -> Int {
  opaque

  claim result >= 0

  row = @rows.get(junction) else return 0
  max((widest_gap(row, target, 2 * landmark_count) - 1) * @unit + 1, 0)
}

spec fn widest_gap(row: Row, target: Row, columns: Int) -> Int {
  decreases columns
  claim result == 0 or any k in 0..min(columns, row.size) { result == row[k] - target[k] }

  if not 0 < columns <= row.size { return 0 }
  max(widest_gap(row, target, columns - 1), row[columns - 1] - target[columns - 1])
}

pub spec fn Bounds.is_row_of(self, row: Row, junction: Int) -> Bool { @rows.get(junction) == row }

pub proof fn Bounds.never_too_high(self, graph: Graph, from: Int, path: [u32], to: Int, row: Row) {
  require @fit(graph) and @is_row_of(row, to) and leads(graph.segments, from, path, to)
  claim @bound(from, row) <= length_of(graph.segments, path)
}

// No path lowers a column by more than its length, give or take the rounding.
spec fn is_sound(map: [Segment], rows: [Row], column: Int, unit: Int) -> Bool {
  0 <= column < 2 * landmark_count and every from, start in rows {
    every to, end in rows {
      every path: Path {
        if leads(map, from, path.segments, to) {
          (start[column] - end[column] - 1) * unit < length_of(map, path.segments)
        }
      }
    }
  }
}

spec fn units_of(distance: Int, unit: Int) -> Int {
  if distance == unreached { max_units } else { min(distance / max(unit, 1), max_units) }
}

// If `near` is a distance, so is `further`, and it's at most `length` more.
spec fn is_within(further: Int, near: Int, length: Int) -> Bool {
  near == unreached or (further < unreached and further <= near + length)
}

// No segment would improve a distance.
spec fn is_settled(graph: Graph, distances: [Int]) -> Bool {
  distances.size == graph.junction_count
    and (every distance in distances { 0 <= distance <= unreached })
    and every segment in graph.segments {
      is_within(distances[segment.to], distances[segment.from], segment.length)
    }
}

// The same, but for the segments that leave `current` or a junction in the frontier.
spec fn is_pending(graph: Graph, distances: [Int], frontier: Frontier, current: Int) -> Bool {
  distances.size == graph.junction_count
    and (every distance in distances { 0 <= distance <= unreached })
    and every segment in graph.segments {
      is_within(distances[segment.to], distances[segment.from], segment.length)
        or segment.from == current
        or frontier.holds(
          Open { distance: distances[segment.from], junction: segment.from },
          unreached,
        )
    }
}

spec fn Survey.fits(self, graph: Graph) -> Bool {
  is_settled(graph, @outward)
    and @inward.size == graph.junction_count
    and (every distance in @inward { 0 <= distance <= unreached })
    and every segment in graph.segments {
      is_within(@inward[segment.from], @inward[segment.to], segment.length)
    }
}

proof fn holds_along(graph: Graph, survey: Survey, from: Int, path: [u32], to: Int) {
  require survey.fits(graph) and leads(graph.segments, from, path, to)
  require 0 <= from < graph.junction_count and 0 <= to < graph.junction_count
  decreases path.size
  claim is_within(survey.outward[to], survey.outward[from], length_of(graph.segments, path))
  claim is_within(survey.inward[from], survey.inward[to], length_of(graph.segments, path))

  if path.last() is some(last) {
    holds_along(graph, survey, from, but_last(path), graph.segments[last].from)
  }
}

proof fn rounding_adds_little(further: Int, near: Int, length: Int, unit: Int) {
  require is_within(further, near, length) and min(min(further, near), length) >= 0 and unit >= 1
  claim (units_of(further, unit) - units_of(near, unit) - 1) * unit < length
}

proof fn columns_are_sound(graph: Graph, survey: Survey, rows: [Row], first: Int, unit: Int) {
  require survey.fits(graph) and rows.size == graph.junction_count
  require 0 <= first < 2 * landmark_count - 1 and unit >= 1
  require every at, row in rows {
    row[first] == units_of(survey.inward[at], unit)
      and row[first + 1] == max_units - units_of(survey.outward[at], unit)
  }

  claim is_sound(graph.segments, rows, first, unit)
    and is_sound(graph.segments, rows, first + 1, unit)

  prove every from, start in rows {
    every to, end in rows {
      every path: Path {
        if leads(graph.segments, from, path.segments, to) {
          (max(start[first] - end[first], start[first + 1] - end[first + 1]) - 1) * unit
            < length_of(graph.segments, path.segments)
        }
      }
    }
  } by {
    spec length = length_of(graph.segments, path.segments)
    holds_along(graph, survey, from, path.segments, to)
    rounding_adds_little(survey.inward[from], survey.inward[to], length, unit)
  }
}
