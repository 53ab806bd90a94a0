// Turns the paths that searches have found into segments.
//
// Following a trail or crossing the core waits for memory at every step. So the legs of a whole
// trip are collected first, and then followed side by side.

import ./hierarchy { Hierarchy }
import ./roads { Piece }

// A way up a trail to the core node `from`, across to `to`, and down another trail.
pub data Crossing { up_trail: u32, from: u32, to: u32, down_trail: u32 }

pub type Part = road(Piece) | step(u32) | crossing(Crossing)

// Scratch space. Add each leg's parts and end it, then call `unpack`, and then read the legs.
pub type Plan {
  pub parts: List<Part> = [],
  pieces: List<Piece> = [],
  bounds: List<Int> = [0],  // Where the legs meet, in `parts` at first, and then in `pieces`.
  trails: List<u32> = [],
  crossings: List<Crossing> = [],
}

pub fn Plan.new() -> Plan { Plan {} }

pub fn Plan.clear(edit self) {
  @parts.clear()
  @bounds.truncate(1)
}

pub fn Plan.end_leg(edit self) { @bounds.push(@parts.size) }

// Takes back the parts that were added since the last leg ended.
pub fn Plan.restart_leg(edit self) { @parts.truncate(@bounds[@bounds.size - 1]) }

// Returns how many segments the legs have in all.
pub fn Plan.unpack(edit self, hierarchy: Hierarchy) -> Int {
  @prefetch(hierarchy)
  @pieces.clear()
  var start = 0, size = 0
  for leg in 1..@bounds.size {
    for part in @parts[start..@bounds[leg]] { add_pieces(hierarchy, part, edit @pieces) }
    start = replace(edit @bounds[leg], @pieces.size)
  }

  for piece in @pieces {
    for ahead in [0, piece.size / 2, piece.size] {
      hierarchy.segments.prefetch(piece.start + ahead)
    }

    size += piece.size
  }

  size
}

fn Plan.prefetch(edit self, hierarchy: Hierarchy) {
  for part in @parts {
    :crossing(crossing) = part else continue
    @trails.extend([crossing.up_trail, crossing.down_trail])
    @crossings.push(crossing)
  }

  slopes = hierarchy.slopes
  while not (@trails.is_empty() and @crossings.is_empty()) {
    for edit trail in @trails { trail = slopes.prefetch_trail(trail) }
    @trails.retain(trail => trail >= 2 * hierarchy.core.size)
    @crossings.retain(crossing => crossing.to != crossing.from)
    for edit crossing in @crossings {
      crossing.to = hierarchy.core.last_link(crossing.from, crossing.to).from
    }
  }
}

inline fn add_pieces(hierarchy: Hierarchy, part: Part, edit pieces: List<Piece>) {
  slopes = hierarchy.slopes
  match part {
    :road(piece) => pieces.push(piece)
    :step(step) => pieces.push(slopes.pieces[step])
    :crossing(crossing) => {
      slopes.walk_up(slopes.trails[crossing.up_trail], edit pieces)
      top = pieces.size
      slopes.walk_up(slopes.trails[crossing.down_trail], edit pieces)
      hierarchy.core.walk_back(crossing.from, crossing.to, edit pieces)
      pieces[top..].reverse()
    }
  }
}

inline fn Plan.pieces_of(self, leg: Int) -> [Piece] { @pieces[@bounds[leg]..@bounds[leg + 1]] }

pub fn Plan.append_leg(self, hierarchy: Hierarchy, leg: Int, edit path: List<u32>) {
  for piece in @pieces_of(leg) { path.extend(piece.of(hierarchy.segments)) }
}

pub fn Plan.is_start_of(self, hierarchy: Hierarchy, leg: Int, trip: [u32]) -> Bool {
  var rest = trip
  for piece in @pieces_of(leg) {
    rest = rest.strip_prefix(piece.of(hierarchy.segments)) else return false
  }

  true
}

// Sets `path` to the segments of the parts that were added, and clears the plan.
pub fn Plan.spell(edit self, hierarchy: Hierarchy, edit path: List<u32>) {
  @end_leg()
  path.clear()
  path.reserve(@unpack(hierarchy))
  @append_leg(hierarchy, 0, edit path)
  @clear()
}
