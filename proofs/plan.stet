// The paths that a plan stands for.

part of plan

pub spec fn Part.path(self, hierarchy: Hierarchy) -> [u32] {
  routes = hierarchy.slopes.routes
  match self {
    :road(piece) => piece.path(hierarchy.segments)
    :step(step) => hierarchy.slopes.stairs.path(step)
    :crossing(way) => (routes.get(way.up_trail)?.up else [])
      + hierarchy.core.path(way.from, way.to)
      + (routes.get(way.down_trail)?.down else [])
  }
}

pub spec fn Part.is_valid(self, hierarchy: Hierarchy) -> Bool {
  if self is :crossing(way) { hierarchy.core.joins(way.from, way.to) }
}

pub spec fn spell(hierarchy: Hierarchy, parts: [Part]) -> [u32] {
  decreases parts.size

  last = parts.last() else return []
  spell(hierarchy, parts[..parts.size - 1]) + last.path(hierarchy)
}

// The path of parts that are listed from the top of a slope down.
pub spec fn spell_down(hierarchy: Hierarchy, direction: Direction, parts: [Part]) -> [u32] {
  spell(hierarchy, if direction == :up { parts.reversed() } else { parts })
}

pub spec fn has_added(hierarchy: Hierarchy, before: [Part], parts: [Part]) -> Bool {
  before.is_prefix_of(parts)
    and every at in before.size..parts.size { parts[at].is_valid(hierarchy) }
}

spec fn run_at<T: Exact>(items: [T], bounds: [Int], leg: Int) -> [T] {
  start = bounds.get(leg) else return []
  end = bounds.get(leg + 1) else items.size
  if 0 <= start <= end <= items.size { items[start..end] } else { [] }
}

pub spec fn Plan.is_empty(self) -> Bool { @parts.is_empty() and @bounds.size == 1 }

// It's being added to, and hasn't been unpacked.
pub spec fn Plan.is_valid(self, hierarchy: Hierarchy) -> Bool {
  (every part in @parts { part.is_valid(hierarchy) }) and every b, end in @bounds {
    0 <= end <= @parts.size and every a in 0..b { @bounds[a] <= end }
  }
}

// The legs that have ended.
pub spec fn Plan.legs(self, hierarchy: Hierarchy) -> [Path] {
  range_list(0, @bounds.size - 1)
    .map(leg => Path { segments: spell(hierarchy, run_at(@parts, @bounds, leg)) })
}

pub spec fn Plan.open_leg(self, hierarchy: Hierarchy) -> [u32] {
  spell(hierarchy, run_at(@parts, @bounds, @bounds.size - 1))
}

pub spec fn Plan.unpacked(self, hierarchy: Hierarchy) -> [Path] {
  range_list(0, @bounds.size - 1)
    .map(leg => Path { segments: stacked(:up, run_at(@pieces, @bounds, leg), hierarchy.segments) })
}

pub spec fn Plan.has_bounds_of(self, other: Plan) -> Bool { @bounds == other.bounds }

pub proof fn Plan.has_grown(self, hierarchy: Hierarchy, before: Plan) {
  require before.is_valid(hierarchy)
    and @has_bounds_of(before)
    and has_added(hierarchy, before.parts, @parts)
  claim @is_valid(hierarchy) and @legs(hierarchy) == before.legs(hierarchy)
  claim @open_leg(hierarchy)
    == before.open_leg(hierarchy) + spell(hierarchy, @parts[before.parts.size..])

  spec open = run_at(before.parts, @bounds, @bounds.size - 1)

  spell_more(hierarchy, open, @parts[before.parts.size..])
}

pub proof fn spell_more(hierarchy: Hierarchy, first: [Part], second: [Part]) {
  decreases second.size
  claim spell(hierarchy, first + second) == spell(hierarchy, first) + spell(hierarchy, second)

  if second.size > 0 { spell_more(hierarchy, first, second[..second.size - 1]) }
}

pub proof fn spells_three(hierarchy: Hierarchy, parts: [Part]) {
  require parts.size == 3
  claim spell(hierarchy, parts)
    == parts[0].path(hierarchy) + parts[1].path(hierarchy) + parts[2].path(hierarchy)
}

pub proof fn spells_lower(
  hierarchy: Hierarchy,
  direction: Direction,
  parts: [Part],
  first: Int,
  lower: Part,
) {
  require 0 <= first <= parts.size
  claim spell_down(hierarchy, direction, (parts + [lower])[first..])
    == glue(direction, lower.path(hierarchy), spell_down(hierarchy, direction, parts[first..]))

  spell_more(hierarchy, [lower], parts[first..].reversed())
}

proof fn turns_around(up: [Piece], down: [Piece], across: [Piece], segments: [u32]) {
  claim stacked(:up, up + (down + across).reversed(), segments)
    == stacked(:up, up, segments)
      + stacked(:down, across, segments)
      + stacked(:down, down, segments)

  ways.stack_more(:up, up, (down + across).reversed(), segments)
  ways.turns_over(down + across, segments)
  ways.stack_more(:down, down, across, segments)
}
