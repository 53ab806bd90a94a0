// All that's worked out once for a network, so that its searches can be short.
//
// Nodes are numbered by rank here, starting with the core's. Every chosen path climbs from its
// start, may cross the core, and descends to its end.

part proofs/hierarchy

import parallel
import ./contraction { Arc, Contraction, Stage, no_half, still_left }
import ./core { Core, are_across, is_across }
import ./graph { Graph, Segment }
import ./guesses { LongPaths, long_paths_in }
import ./inspection { are_bends, are_places, is_link, is_road, map_of }
import ./layout { Point }
import ./paths { Path, is_chosen, leads, length_of }
import ./roads { Arm, Bend, Link, Piece, Roads, far, first_bend, run_of }
import ./slopes { Direction, Gate, Slopes, are_below, is_below }
import ./ways { head, is_sought, is_within, stays_under }

// The shortcuts of a road network have about twice as many segments as it has.
const max_growth = 50

const unplaced = u32.max_value()

pub type Hierarchy {
  pub readonly places: List<u32>,
  pub readonly bends: List<Bend>,
  pub readonly segments: List<u32>,  // What every piece refers to.
  pub readonly core: Core,
  pub readonly slopes: Slopes,
  pub readonly long_paths: LongPaths,
}
  claim @slopes.is_ready(@slopes.outlooks.size) and @core.segments == @segments
  claim @slopes.stairs.is_of(@core.map, @segments, @core.size, @slopes.outlooks.size)
  claim are_bends(@core.map, @segments, @bends) and @slopes.outlooks.size < first_bend
  claim every segment in @core.map { @has_place(segment.from) and @has_place(segment.to) }

// The network's segments, with each junction renamed as its place.
pub spec fn Hierarchy.map(self) -> [Segment] { @core.map }

pub spec fn Hierarchy.has_place(self, place: Int) -> Bool {
  inspection.is_place(place, @slopes.outlooks.size, @bends.size)
}

pub spec fn Hierarchy.is_for(self, graph: Graph) -> Bool {
  are_places(@places, graph, @slopes.outlooks.size, @bends.size)
    and @map() == map_of(graph.segments, @places)
    and if @long_paths == :impossible { graph.segments.sum(segment => Int(segment.length)) < far }
}

// A larger core makes searches shorter, and its tables grow with its square.
fn usual_core_size(node_count: Size) -> Size {
  min(min(9 * node_count.isqrt(), node_count / 8), core.max_size)
}

// Returns none for a network that's too unlike roads. `core_size` only affects speed.
pub fn Hierarchy.new(graph: Graph, core_size: Size? = none) -> Hierarchy? {
  claim if result is some(hierarchy) { hierarchy.is_for(graph) }

  var outline = try outline_of(graph, core_size)
  map: ProofOnly<List<Segment>> = proof_only(map_of(graph.segments, outline.places))
  (bare, rises) = Slopes.without_gates(
    outline.points.size,
    outline.core_size,
    outline.below.take(),
    map,
    proof_only(outline.segments),
  )
  var slopes = bare
  tables = try Core.new(outline.core_size, outline.across, outline.segments, map)
  if not slopes.find_gates(tables, rises, outline.level_ends, outline.points, outline.segments) {
    return none
  }

  Hierarchy {
    places: outline.places,
    bends: outline.bends,
    segments: outline.segments,
    core: tables,
    slopes,
    long_paths: long_paths_in(graph),
  }
}

// The network with its nodes numbered by rank, and its arcs across and below the core.
data Outline {
  places: List<u32>,
  bends: List<Bend>,
  segments: List<u32>,
  points: List<Point>,
  core_size: Size,
  level_ends: List<Int>,
  across: List<Link>,
  below: List<Link>,
}

fn outline_of(graph: Graph, core_size: Size?) -> Outline? {
  claim if result is some(outline) { outline.fits(graph) }

  var roads = Roads.new(graph)
  node_count = roads.node_count
  (points, is_sound) = parallel.both_complete(
    () => layout.points(node_count, roads.links),
    () => inspection.passes(graph, roads),
  )

  if not is_sound { return none }

  map: ProofOnly<List<Segment>> = proof_only(map_of(graph.segments, roads.places))
  done = try contraction.contract(
    roads,
    nearby_first(points, node_count),
    core_size else usual_core_size(node_count),
    map,
  )

  Ranks { ranked, ranks, level_ends } = try rank(done, node_count)
  spec before = roads
  pieces = try spell_out(done.arcs, roads.links.take(), edit roads.segments, done.stage)
  renumber(edit roads.places, edit roads.bends, ranks)

  spec renamed = map_of(graph.segments, roads.places)
  proof keeps_places(graph, before.places, roads.places, ranked, ranks, roads.bends.size)
  proof keeps_bends(
    map, renamed, ranked, ranks, before.segments, roads.segments, before.bends, roads.bends,
  )
  (across, below) = sort_arcs(done.arcs, pieces, ranks, done.core.size)
  proof keeps_arcs(done, before, renamed, ranked, ranks, pieces, roads.segments, across, below)

  Outline {
    places: roads.places,
    bends: roads.bends,
    segments: roads.segments,
    points: ranked.map(node => points[node]),
    core_size: done.core.size,
    level_ends,
    across,
    below,
  }
}

// `ranked` has the nodes from the highest down, and `ranks` says where each is.
data Ranks { ranked: List<u32>, ranks: List<u32>, level_ends: List<Int> }

// This returns none unless the contraction has each node once.
fn rank(done: Contraction, node_count: Size) -> Ranks? {
  proved require every node in done.core { done.stage.height_of(node) == still_left }
  proved require every height, level in done.levels {
    every node in level { done.stage.height_of(node) == height }
  }

  claim if result is some(found) {
    found.ranks.size == node_count
      and are_inverse(found.ranked, found.ranks)
      and descends(done.stage, found.ranked, done.core.size)
  }

  var ranked = copy done.core, level_ends = List<Int>()
  for height, level in reverse done.levels {
    invariant descends(done.stage, ranked, done.core.size)
      and every node in ranked { done.stage.height_of(node) >= height }

    ranked.extend(level)
    level_ends.push(ranked.size)
  }

  var ranks = List.filled(node_count, unplaced)
  for at, node in ranked {
    invariant every each, found in ranks { found == unplaced or ranked.get(found) == each }

    if ranks[node] != unplaced or at >= unplaced { return none }
    ranks[node] = u32(at)
  }

  if ranked.size != node_count or ranks.has(unplaced) {
    none
  } else {
    Ranks { ranked, ranks, level_ends }
  }
}

fn renumber(edit places: [u32], edit bends: [Bend], ranks: [u32]) {
  proved require ranks.size < first_bend
  claim every at, place in old places { places[at] == rename(ranks, place) }
  claim every at, bend in old bends { is_renumbered(bend, bends[at], ranks) }

  for edit place in places {
    if place < first_bend { place = ranks[place] }
  }

  for edit bend in bends {
    (bend.arms[0].node, bend.arms[1].node) = (ranks[bend.arms[0].node], ranks[bend.arms[1].node])
  }
}

// Returns the arcs that are across the core and those that are below it, between their nodes'
// ranks.
fn sort_arcs(
  arcs: [Arc],
  pieces: [Piece],
  ranks: [u32],
  core_size: Size,
) -> (List<Link>, List<Link>) {
  claim are_sorted(arcs, pieces, ranks, core_size, arcs.size, result.0, result.1)

  var across = List<Link>(), below = List<Link>()
  below.reserve_exact(arcs.size)
  for number, arc in arcs {
    link = Link {
      from: ranks[arc.from],
      to: ranks[arc.to],
      length: arc.length,
      piece: pieces[number],
    }

    if link.from == link.to { continue }
    if max(link.from, link.to) < core_size { across.push(link) } else { below.push(link) }
  }

  (across, below)
}

// Lists the nodes so that neighbors are close together.
fn nearby_first(points: [Point], node_count: Size) -> List<u32> {
  proved require node_count < first_bend
  claim contraction.lists_nodes(result, node_count)

  var order = List.filled_by(node_count, node => u32(node))
  order.sort_by_int(node => points[node].key())
  order
}

// Returns the length of a way to a place that goes through a gate, or at least `far` if there's
// none.
pub fn Hierarchy.distance_by(self, gate: Gate, place: u32) -> Int {
  proved require gate.node < @core.size
  claim result >= far or is_within(@map(), gate.node, place, result - gate.distance)

  if place < first_bend {
    return Int(gate.distance) + @distance_from_core(gate.node, place)
  }

  [a, b] = @bends[place - first_bend].arms
  (to_a, to_b) = (@distance_from_core(gate.node, a.node), @distance_from_core(gate.node, b.node))
  proof @comes_in(gate.node, to_a, place, 0)
  proof @comes_in(gate.node, to_b, place, 1)
  Int(gate.distance) + min(to_a + a.inward, to_b + b.inward)
}

inline fn Hierarchy.distance_from_core(self, from: u32, node: u32) -> u32 {
  proved require from < @core.size
  claim result >= far or is_within(@map(), from, node, result)

  var shortest = far
  for k, gate in @slopes.gates_of(node, :down) {
    proof @comes_down(from, node, @slopes.outlooks[node].gates.start(:down) + k)
    shortest = min(shortest, @core.distance(from, gate.node) + gate.distance)
  }

  shortest
}

// Calls `visit` with the node at a place, or with those on either side of it.
pub inline fn Hierarchy.each_node(self, place: u32, visit: fn(u32)) {
  if place < first_bend { return visit(place) }
  for arm in @bends[place - first_bend].arms { visit(arm.node) }
}

// Prefetches what searches from these places begin by reading. Each read depends on the one before,
// so this takes them a stage at a time, where the waits for all the places overlap.
pub fn Hierarchy.prefetch(self, places: [u32]) {
  for place in places { @bends.prefetch(max(Int(place) - first_bend, 0)) }
  for place in places { @each_node(place, node => @slopes.outlooks.prefetch(node)) }
  for place in places { @each_node(place, node => @slopes.prefetch_above(node)) }
}

// Adds the shortcuts' segments to the roads' list, and returns where each arc's are. An arc that's
// half of a longer one needs no room of its own. This returns none if they would take too much.
fn spell_out(
  arcs: [Arc],
  links: [Link],
  edit segments: List<u32>,
  stage: ProofOnly<Stage>,
) -> List<Piece>? {
  proved require are_made_of(arcs, links, segments, stage)
  claim (old segments).is_prefix_of(segments)
  claim if result is some(pieces) {
    pieces.size == arcs.size
      and every number, piece in pieces { piece.path(segments) == stage.arcs[number].segments }
  }

  (pieces, end) = try lay_out(arcs, links, segments.size)
  first_free = segments.size
  segments.reserve_exact(end - segments.size)
  segments.grow_to(end, 0)
  for number, arc in arcs {
    if arc.second == no_half { continue }
    var at = pieces[number].start
    for half in [pieces[arc.first], pieces[arc.second]] {
      if at < first_free { return none }
      if half.start != at { segments.copy_items(half.start, at, half.size) }
      at += half.size
    }
  }

  // The pieces overlap, so it's simpler to check them than to prove that no copy spoils another.
  are_right = parallel.filled_by(
    arcs.size,
    number => is_spelled(arcs[number], pieces[number], pieces, links, segments),
  )
  if pieces.size != arcs.size or are_right.has(false) { return none }
  prove every number in 0..arcs.size {
    pieces[number].path(segments) == stage.arcs[number].segments
  } by {
    has_its_path(arcs, links, old segments, stage, pieces, segments, number)
  }

  pieces
}

inline fn is_spelled(
  arc: Arc,
  piece: Piece,
  pieces: [Piece],
  links: [Link],
  segments: [u32],
) -> Bool {
  claim if result { has_halves(arc, piece, pieces, links, segments) }

  if arc.second == no_half { return piece == links[arc.first].piece }
  is_joined(piece, pieces[arc.first], pieces[arc.second], segments)
}

inline fn is_joined(whole: Piece, first: Piece, second: Piece, segments: [u32]) -> Bool {
  claim if result {
    whole.path(segments) == first.path(segments) + second.path(segments)
  }

  (all, middle) = (whole.of(segments), whole.start + first.size)
  all.size == first.size + second.size
    and (first.start == whole.start or first.of(segments) == all[..first.size])
    and (second.start == middle or second.of(segments) == all[first.size..])
}

// Returns where each arc's segments go, and where the last of those ends.
fn lay_out(arcs: [Arc], links: [Link], first_free: Size) -> (List<Piece>, u32)? {
  most_segments = min(max_growth * (first_free + 1000), 1 << 31)
  var pieces = List<Piece>()
  pieces.reserve_exact(arcs.size)
  for arc in arcs {
    pieces.push(
      if arc.second == no_half {
        links[arc.first].piece
      } else {
        Piece { start: unplaced, size: pieces[arc.first].size + pieces[arc.second].size }
      }
    )
  }

  var end = u32(first_free)
  for number, arc in reverse arcs {
    if arc.second == no_half { continue }
    if pieces[number].start == unplaced {
      pieces[number].start = end
      end += pieces[number].size
      if end > most_segments { return none }
    }

    start = pieces[number].start
    if pieces[arc.first].start == unplaced { pieces[arc.first].start = start }
    if pieces[arc.second].start == unplaced {
      pieces[arc.second].start = start + pieces[arc.first].size
    }
  }

  (pieces, end)
}
