// Turns the paths that searches have found into segments.
//
// Following a trail or crossing the core waits for memory at every step. So the legs of a whole
// trip are collected first, and then followed side by side.

part proofs/plan

import ./hierarchy { Hierarchy }
import ./paths { Path }
import ./roads { Piece }
import ./slopes { Direction, append_pieces }
import ./ways { glue, stacked }

// A way up a trail to the core node `from`, across to `to`, and down another trail.
pub data Crossing { up_trail: u32, from: u32, to: u32, down_trail: u32 }

pub type Part = road(Piece) | step(u32) | crossing(Crossing)

// Scratch space. Add each leg's parts and end it, then call `unpack`, and then read the legs.
pub type Plan {
  pub parts: List<Part> = [],
  pieces: List<Piece> = [],
  bounds: List<Int> = [0],  // Where the legs meet, in `parts` at first, and then in `pieces`.
  trails: List<u32> = [],
  crossings: List<Crossing> = [],
}
  claim @bounds.first() == 0

pub fn Plan.new() -> Plan {
  claim result.is_empty()

  Plan {}
}

pub fn Plan.clear(edit self) {
  claim @is_empty()

  @parts.clear()
  @bounds.truncate(1)
}

pub fn Plan.end_leg(edit self, hierarchy: ProofOnly<Hierarchy>) {
  proved require @is_valid(hierarchy)
  claim @is_valid(hierarchy) and @open_leg(hierarchy) == []
  claim @legs(hierarchy)
    == (old self).legs(hierarchy) + [Path { segments: (old self).open_leg(hierarchy) }]

  @bounds.push(@parts.size)
}

// Takes back the parts that were added since the last leg ended.
pub fn Plan.restart_leg(edit self, hierarchy: ProofOnly<Hierarchy>) {
  proved require @is_valid(hierarchy)
  claim @is_valid(hierarchy)
    and @open_leg(hierarchy) == []
    and @legs(hierarchy) == (old self).legs(hierarchy)

  @parts.truncate(@bounds[@bounds.size - 1])
}

// Returns how many segments the legs have in all.
pub fn Plan.unpack(edit self, hierarchy: Hierarchy) -> Int {
  proved require @is_valid(hierarchy)
  claim @unpacked(hierarchy) == (old self).legs(hierarchy)

  @prefetch(hierarchy)
  @pieces.clear()
  var start = 0, size = 0
  for leg in 1..@bounds.size {
    invariant @parts == old @parts and @bounds.size == old @bounds.size and @bounds[0] == 0
    invariant start == (old @bounds)[leg - 1] and @bounds[leg - 1] == @pieces.size
    invariant every done in 0..leg - 1 {
      0 <= @bounds[done] <= @bounds[done + 1] <= @pieces.size
        and stacked(:up, run_at(@pieces, @bounds, done), hierarchy.segments)
          == spell(hierarchy, run_at(@parts, old @bounds, done))
    }

    spec (pieces, bounds) = (@pieces, @bounds)
    add_leg(hierarchy, @parts[start..@bounds[leg]], edit @pieces)
    start = replace(edit @bounds[leg], @pieces.size)
    prove every done in 0..leg - 1 {
      run_at(@pieces, @bounds, done) == run_at(pieces, bounds, done)
    }
  }

  for piece in @pieces {
    for ahead in [0, piece.size / 2, piece.size] {
      hierarchy.segments.prefetch(piece.start + ahead)
    }

    size += piece.size
  }

  size
}

fn Plan.prefetch(edit self, hierarchy: Hierarchy) {
  for part in @parts {
    :crossing(crossing) = part else continue
    @trails.extend([crossing.up_trail, crossing.down_trail])
    @crossings.push(crossing)
  }

  slopes = hierarchy.slopes
  while not (@trails.is_empty() and @crossings.is_empty()) {
    for edit trail in @trails { trail = slopes.prefetch_trail(trail) }
    @trails.retain(trail => trail >= 2 * hierarchy.core.size)
    @crossings.retain(crossing => crossing.to != crossing.from)
    for edit crossing in @crossings {
      crossing.to = hierarchy.core.last_link(crossing.from, crossing.to).from
    }
  }
}

inline fn add_leg(hierarchy: Hierarchy, parts: [Part], edit pieces: List<Piece>) {
  proved require every part in parts { part.is_valid(hierarchy) }
  claim (old pieces).is_prefix_of(pieces)
    and stacked(:up, pieces[old pieces.size..], hierarchy.segments) == spell(hierarchy, parts)

  for part in parts {
    spec before = pieces
    add_pieces(hierarchy, part, edit pieces)
    proof ways.stack_more(:up, before[old pieces.size..], pieces[before.size..], hierarchy.segments)
  }
}

inline fn add_pieces(hierarchy: Hierarchy, part: Part, edit pieces: List<Piece>) {
  proved require part.is_valid(hierarchy)
  claim (old pieces).is_prefix_of(pieces)
    and stacked(:up, pieces[old pieces.size..], hierarchy.segments) == part.path(hierarchy)

  slopes = hierarchy.slopes
  match part {
    :road(piece) => pieces.push(piece)
    :step(step) => pieces.push(slopes.pieces[step])
    :crossing(crossing) => {
      slopes.walk_up(slopes.trails[crossing.up_trail], edit pieces)
      top = pieces.size
      spec up = pieces[old pieces.size..]
      slopes.walk_up(slopes.trails[crossing.down_trail], edit pieces)
      spec down = pieces[top..]
      hierarchy.core.walk_back(crossing.from, crossing.to, edit pieces)
      spec across = pieces[top + down.size..]
      pieces[top..].reverse()
      proof turns_around(up, down, across, hierarchy.segments)
    }
  }
}

inline fn Plan.pieces_of(self, leg: Int) -> [Piece] { @pieces[@bounds[leg]..@bounds[leg + 1]] }

pub fn Plan.append_leg(self, hierarchy: Hierarchy, leg: Int, edit path: List<u32>) {
  claim @unpacked(hierarchy).get(leg) is some(found) and path == old path + found.segments

  append_pieces(@pieces_of(leg), hierarchy.segments, edit path)
}

pub fn Plan.is_start_of(self, hierarchy: Hierarchy, leg: Int, trip: [u32]) -> Bool {
  claim @unpacked(hierarchy).get(leg) is some(found)
    and if result { found.segments.is_prefix_of(trip) }

  pieces = @pieces_of(leg)
  var rest = trip
  for at, piece in pieces {
    invariant trip == stacked(:up, pieces[..at], hierarchy.segments) + rest

    rest = rest.strip_prefix(piece.of(hierarchy.segments)) else return false
  }

  true
}

// Sets `path` to the segments of the parts that were added, and clears the plan.
pub fn Plan.spell(edit self, hierarchy: Hierarchy, edit path: List<u32>) {
  proved require @is_valid(hierarchy) and @legs(hierarchy).is_empty()
  claim @is_empty() and path == (old self).open_leg(hierarchy)

  @end_leg(proof_only(hierarchy))
  path.clear()
  path.reserve(@unpack(hierarchy))
  @append_leg(hierarchy, 0, edit path)
  @clear()
}
