// Why what's known of the roads and the arcs still holds once the nodes are numbered by rank.

part of hierarchy

spec fn Outline.fits(self, graph: Graph) -> Bool {
  map = map_of(graph.segments, @places)
  @core_size <= @points.size
    and are_places(@places, graph, @points.size, @bends.size)
    and are_bends(map, @segments, @bends)
    and are_across(map, @segments, @across, @core_size)
    and are_below(map, @segments, @below, @core_size, @points.size)
}

spec fn rename(names: [u32], place: Int) -> Int { names.get(place) else place }

spec fn are_inverse(ranked: [u32], ranks: [u32]) -> Bool {
  ranked.size == ranks.size
    and (every at, node in ranked { ranks.get(node) == at })
    and every node, at in ranks { ranked.get(at) == node }
}

// The core's nodes come first, and then no node is higher than one before it.
spec fn descends(stage: Stage, ranked: [u32], core_size: Int) -> Bool {
  core_size <= ranked.size and every b, node in ranked {
    (if b < core_size {
      stage.height_of(node) == still_left
    } else {
      0 <= stage.height_of(node) < still_left
    }) and every a in 0..b { stage.height_of(ranked[a]) >= stage.height_of(node) }
  }
}

spec fn is_renumbered(was: Bend, bend: Bend, ranks: [u32]) -> Bool {
  every k, arm in was.arms {
    ranks.get(arm.node) is some(node) and bend.arms[k] == Arm { ..arm, node }
  }
}

spec fn are_made_of(arcs: [Arc], links: [Link], segments: [u32], stage: Stage) -> Bool {
  stage.arcs.size == arcs.size and every number, arc in arcs {
    path = stage.arcs[number].segments
    not path.is_empty()
      and if arc.second == no_half {
        links.get(arc.first) is some(link) and path == link.piece.path(segments)
      } else {
        max(arc.first, arc.second) < number
          and path == stage.arcs[arc.first].segments + stage.arcs[arc.second].segments
      }
  }
}

spec fn has_halves(
  arc: Arc,
  piece: Piece,
  pieces: [Piece],
  links: [Link],
  segments: [u32],
) -> Bool {
  if arc.second == no_half { return links.get(arc.first)?.piece == piece }
  pieces.get(arc.first) is some(first)
    and pieces.get(arc.second) is some(second)
    and piece.path(segments) == first.path(segments) + second.path(segments)
}

proof fn has_its_path(
  arcs: [Arc],
  links: [Link],
  before: [u32],
  stage: Stage,
  pieces: [Piece],
  segments: [u32],
  number: Int,
) {
  require are_made_of(arcs, links, before, stage)
    and before.is_prefix_of(segments)
    and 0 <= number < arcs.size
    and pieces.size == arcs.size
  require every at, arc in arcs { has_halves(arc, pieces[at], pieces, links, segments) }
  decreases number
  claim pieces[number].path(segments) == stage.arcs[number].segments

  if arcs[number].second != no_half {
    has_its_path(arcs, links, before, stage, pieces, segments, arcs[number].first)
    has_its_path(arcs, links, before, stage, pieces, segments, arcs[number].second)
  }
}

spec fn is_link_for(arcs: [Arc], pieces: [Piece], ranks: [u32], number: Int, link: Link) -> Bool {
  arc = arcs.get(number) else return false
  ranks.get(arc.from) == link.from
    and ranks.get(arc.to) == link.to
    and arc.length == link.length
    and pieces.get(number) == link.piece
}

spec fn are_sorted(
  arcs: [Arc],
  pieces: [Piece],
  ranks: [u32],
  core_size: Int,
  count: Int,
  across: [Link],
  below: [Link],
) -> Bool {
  (every link in across {
    max(link.from, link.to) < core_size
      and any number in 0..count { is_link_for(arcs, pieces, ranks, number, link) }
  })
    and (every link in below {
      link.from != link.to
        and max(link.from, link.to) >= core_size
        and any number in 0..count { is_link_for(arcs, pieces, ranks, number, link) }
    })
    and every number, arc in arcs {
      number >= count
        or ranks.get(arc.from) == ranks.get(arc.to)
        or (any link in across { is_link_for(arcs, pieces, ranks, number, link) })
        or any link in below { is_link_for(arcs, pieces, ranks, number, link) }
    }
}

spec fn is_ranked(map: [Segment], renamed: [Segment], ranked: [u32], ranks: [u32]) -> Bool {
  are_inverse(ranked, ranks)
    and ranks.size < first_bend
    and renamed.size == map.size
    and every number, segment in map {
      renamed[number].from == rename(ranks, segment.from)
        and renamed[number].to == rename(ranks, segment.to)
        and renamed[number].length == segment.length
    }
}

proof fn keeps_places(
  graph: Graph,
  before: [u32],
  places: [u32],
  ranked: [u32],
  ranks: [u32],
  bend_count: Int,
) {
  require are_places(before, graph, ranks.size, bend_count) and are_inverse(ranked, ranks)
  require places.size == before.size
    and every at, place in before { places[at] == rename(ranks, place) }
  claim are_places(places, graph, ranks.size, bend_count)
  claim is_ranked(map_of(graph.segments, before), map_of(graph.segments, places), ranked, ranks)
}

// The same path between the same places, whose new names are `from` and `to`.
proof fn keeps_path(
  map: [Segment],
  renamed: [Segment],
  ranked: [u32],
  ranks: [u32],
  from: Int,
  path: [u32],
  to: Int,
) {
  require is_ranked(map, renamed, ranked, ranks)
    and 0 <= min(from, to)
    and max(from, to) <= u32.max_value()

  spec start = rename(ranked, from)
  spec end = rename(ranked, to)
  claim leads(renamed, from, path, to) == leads(map, start, path, end)
    and length_of(renamed, path) == length_of(map, path)
  claim is_chosen(renamed, from, path, to) == is_chosen(map, start, path, end)
  claim every number in path {
    head(renamed, number) == rename(ranks, head(map, number)) or number >= map.size
  }

  claim every at in 0..path.size {
    if leads(map, start, path, end) { path[at] < map.size }
  }

  ways.renames(map, renamed, place => rename(ranks, place), u32(start), path, u32(end))
}

proof fn keeps_bends(
  map: [Segment],
  renamed: [Segment],
  ranked: [u32],
  ranks: [u32],
  before: [u32],
  segments: [u32],
  were: [Bend],
  bends: [Bend],
) {
  require is_ranked(map, renamed, ranked, ranks)
    and are_bends(map, before, were)
    and before.is_prefix_of(segments)
  require bends.size == were.size
    and bends.size < first_bend
    and every at, was in were { is_renumbered(was, bends[at], ranks) }
  claim are_bends(renamed, segments, bends)

  prove every number, bend in bends {
    every k in 0..2 {
      inspection.is_arm(renamed, segments, first_bend + number, bend, k)
    }
  } by {
    spec (was, place, node) = (were[number], first_bend + number, bend.arms[k].node)
    prove inspection.is_arm(map, before, place, was, k) and is_renumbered(was, bend, ranks)
    keeps_path(map, renamed, ranked, ranks, place, was.outward_path(k, before), node)
    keeps_path(map, renamed, ranked, ranks, node, was.inward_path(k, before), place)
  }

  prove every from: u32 {
    every to: u32 {
      every road: Path {
        if is_road(renamed, from, road.segments, to) and max(from, to) >= first_bend {
          inspection.has_arm(segments, bends, from, road.segments, to)
        }
      }
    }
  } by {
    spec (start, end) = (u32(rename(ranked, from)), u32(rename(ranked, to)))
    keeps_path(map, renamed, ranked, ranks, from, road.segments, to)
    prove inspection.has_arm(before, were, start, road.segments, end)
    prove every first in 0..before.size {
      every size in 1..=before.size - first {
        run_of(before, first, size) == run_of(segments, first, size)
      }
    }
  }
}

proof fn keeps_arcs(
  done: Contraction,
  roads: Roads,
  renamed: [Segment],
  ranked: [u32],
  ranks: [u32],
  pieces: [Piece],
  segments: [u32],
  across: [Link],
  below: [Link],
) {
  spec stage = done.stage
  spec core_size = done.core.size

  require done.is_finished(stage.map, roads) and ranks.size == roads.node_count
  require is_ranked(stage.map, renamed, ranked, ranks) and descends(stage, ranked, core_size)
  require pieces.size == done.arcs.size
    and every number, piece in pieces { piece.path(segments) == stage.arcs[number].segments }
  require are_sorted(done.arcs, pieces, ranks, core_size, done.arcs.size, across, below)

  claim are_across(renamed, segments, across, core_size)
    and are_below(renamed, segments, below, core_size, ranks.size)

  prove every link: Link {
    every number in 0..done.arcs.size {
      if is_link_for(done.arcs, pieces, ranks, number, link) {
        is_link(renamed, segments, link)
          and max(link.from, link.to) < ranks.size
          and stays_under(renamed, link.piece.path(segments), core_size)
      }
    }
  } by {
    keeps_path(stage.map, renamed, ranked, ranks, link.from, stage.arcs[number].segments, link.to)
  }

  prove every from in 0..ranks.size {
    every to in 0..ranks.size {
      every path: Path {
        if from != to
            and is_sought(renamed, from, path.segments, to)
            and stays_under(renamed, path.segments, max(max(from, to), core_size)) {
          any link in (if max(from, to) < core_size { across } else { below }) {
            link.piece.path(segments) == path.segments
          }
        }
      }
    }
  } by {
    spec (start, end) = (ranked[from], ranked[to])
    keeps_path(stage.map, renamed, ranked, ranks, from, path.segments, to)
    prove stage.has_arc(path.segments)
    prove every number, arc in done.arcs {
      stage.arcs[number].segments != path.segments or (arc.from == start and arc.to == end)
    } by {
      if stage.arcs[number].segments == path.segments {
        ways.has_its_ends(stage.map, :up, start, path.segments, end, arc.from, arc.to)
      }
    }
  }
}

// ## What the searches read

pub proof fn Hierarchy.has_gates(self, direction: Direction, node: Int) {
  require 0 <= node < @slopes.outlooks.size

  spec span = @slopes.outlooks[node].gates
  claim @slopes.stairs.are_gates(
    direction,
    node,
    @slopes.gates,
    @slopes.routes,
    span.start(direction),
    span.end(direction),
  )
}

pub proof fn Hierarchy.has_arms(self, place: Int) {
  require @bends.get(place - first_bend) is not none
  claim every k in 0..2 {
    inspection.is_arm(@map(), @segments, place, @bends[place - first_bend], k)
  }
}

proof fn Hierarchy.comes_down(self, from: Int, node: Int, at: Int) {
  require 0 <= from < @core.size and 0 <= node < @slopes.outlooks.size
  require @slopes.outlooks[node].gates.start(:down) <= at < @slopes.outlooks[node].gates.end(:down)
  claim @slopes.gates.get(at) is some(gate)
    and (@core.distance_of(from, gate.node) == far
      or is_within(@map(), from, node, @core.distance_of(from, gate.node) + gate.distance))

  @has_gates(:down, node)
  spec gate = @slopes.gates[at].node
  if @core.joins(from, gate) {
    @core.is_sound(from, gate)
    ways.add_up(@map(), from, @core.path(from, gate), gate, @slopes.routes[at].down, node)
  }
}

proof fn Hierarchy.comes_in(self, from: Int, distance: Int, place: Int, k: Int) {
  require @bends.get(place - first_bend) is not none and 0 <= k < 2

  spec bend = @bends[place - first_bend]
  spec arm = bend.arms[k]
  claim if arm.inward < far and is_within(@map(), from, arm.node, distance) {
    is_within(@map(), from, place, distance + arm.inward)
  }

  if arm.inward < far and is_within(@map(), from, arm.node, distance) {
    ways.goes_on(@map(), from, distance, arm.node, arm.inward, place)
  }
}
