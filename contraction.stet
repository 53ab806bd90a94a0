// Ranks the nodes, and finds the shortcuts that let a search ignore the lower ones.
//
// Each round removes some unimportant nodes, no two of them neighbors, and joins the edges on
// either side of each into shortcuts. Between the nodes that are left, every chosen path is then
// still a run of edges. The nodes that are left at the end are the core.

part proofs/contraction

import ./graph { Segment }
import ./groups { Groups, are_bounds }
import ./inspection { are_links }
import ./paths { Path, is_chosen, is_direct, leads, length_of }
import ./roads { Link, Roads, far, first_bend }
import ./ties
import ./ways { head, is_sought, is_way }

const worker_count = 8

// A node with more edges out than this is never removed, since they wouldn't fit in a mask.
const max_degree = 64

// How many edges the surveys may read for each link. Road networks need a few hundred. The rest of
// a round counts as `effort_per_edge` for each of its edges.
const max_effort = 4000
const effort_per_edge = 16

const removed = u32.max_value()

// An arc's `second` is this if its `first` is the number of a link.
pub const no_half = u32.max_value()

// A link, or a shortcut that's made of the two earlier arcs `first` and `second`.
pub data Arc { from: u32, to: u32, length: u32, first: u32, second: u32 }

// `levels` has the nodes that each round removed.
pub data Contraction {
  levels: List<List<u32>> = [],
  core: List<u32> = [],
  arcs: List<Arc> = [],
  stage: ProofOnly<Stage>,
}

// An arc between two nodes that haven't been removed yet. `last` is its last segment.
data Edge { to: u32, length: u32, last: u32, first: u32, second: u32 }

// The nodes that haven't been removed, which are numbered by their positions in `nodes`. The edges
// from node n are edges[first[n]..first[n + 1]]. A node's depth is the most steps that a search can
// take to climb to it.
type Remainder { nodes: List<u32>, depths: List<u32>, first: List<u32>, edges: List<Edge> }

inline fn Remainder.edges_of(self, node: Int) -> [Edge] {
  claim result == @row(node)

  @edges[@first[node]..@first[node + 1]]
}

// `order` lists all the nodes, with neighbors close together. This returns none for a network
// that's so unlike roads that it would need too many shortcuts.
pub fn contract(
  roads: Roads,
  order: [u32],
  core_size: Size,
  map: ProofOnly<List<Segment>>,
) -> Contraction? {
  proved require are_links(map, roads.segments, roads.links, roads.node_count)
    and map.size <= 1 << 28
  proved require lists_nodes(order, roads.node_count)
  claim if result is some(done) { done.is_finished(map, roads) }

  var done = Contraction { stage: proof_only(first_stage(map, roads, order)) }
  var rest = Remainder.new(roads, order, done.stage)
  var workers = List.filled_by(min(worker_count, 1 + order.size / 1000), _ => Worker {
    best: List.filled(order.size, u64(0)),
  })

  var effort_left = max_effort * (roads.links.size + 1000)
  while rest.nodes.size > core_size {
    // Each sought path from a node to the next one that's left is an edge.
    invariant done.is_under_way(map, roads) and rest.fits(done.stage)

    round: ProofOnly<Round> = proof_only(Round { before: done.stage, surveyed: rest })
    survey_all(edit workers, rest, done.stage)
    effort_left -= workers.sum(worker => worker.effort) + effort_per_edge * rest.edges.size
    effects = rest.apply_surveys(workers, round)
    numbers = rest.choose(effects, rest.nodes.size - core_size)
    if effort_left < 0 or not numbers.has(removed) { return none }

    done.add_level(edit rest, numbers, round, proof_only(roads))
    rebuild_all(edit workers, rest, numbers, done, roads, round)
    rest.replace_edges(workers, numbers, done.stage)

    // After the first few rounds, roads have fewer edges than they began with.
    if done.levels.size > 4 and rest.edges.size > roads.links.size + 1000 { return none }
  }

  done.add_core(rest, proof_only(roads))
  done
}

// `order` has each of the nodes once.
pub spec fn lists_nodes(order: [u32], node_count: Int) -> Bool {
  order.size == node_count
    and node_count < first_bend
    and (every b, node in order {
      node < node_count and every a in 0..b { order[a] != node }
    })
    and every node in 0..node_count {
      any each in order { each == node }
    }
}

fn survey_all(edit workers: [Worker], rest: Remainder, stage: ProofOnly<Stage>) {
  proved require rest.fits(stage)
    and workers.size > 0
    and every worker in workers { is_clear(worker.best) }
  claim are_shares(workers, rest.nodes.size)
    and every worker in workers { worker.has_surveyed(stage, rest) }

  (size, share) = (rest.nodes.size, rest.nodes.size.ceil_div(workers.size))
  workers.parallel_each((k, edit worker) => {
    invariant every done in 0..k {
      workers[done].has_surveyed(stage, rest)
        and workers[done].start == min(done * share, size)
        and workers[done].end == min((done + 1) * share, size)
    }

    worker.survey(rest, min(k * share, size), min((k + 1) * share, size), stage)
  })
}

fn rebuild_all(
  edit workers: [Worker],
  rest: Remainder,
  numbers: [u32],
  done: Contraction,
  roads: Roads,
  round: ProofOnly<Round>,
) {
  proved require round.is_ready(rest, numbers, done.stage) and done.has_arcs(roads)
  proved require are_shares(workers, numbers.size)
    and every worker in workers { worker.has_surveyed(round.before, round.surveyed) }
  claim are_shares(workers, numbers.size)
    and every worker in workers { worker.has_rebuilt(done.stage, numbers) }

  workers.parallel_each((k, edit worker) => {
    invariant every at in 0..k { workers[at].has_rebuilt(done.stage, numbers) }

    worker.rebuild(rest, numbers, done, roads, round)
  })
}

fn Remainder.new(roads: Roads, order: [u32], stage: ProofOnly<Stage>) -> Remainder {
  proved require are_links(stage.map, roads.segments, roads.links, roads.node_count)
    and stage.map.size <= 1 << 28
  proved require lists_nodes(order, roads.node_count)
    and stage == first_stage(stage.map, roads, order)
  claim result.fits(stage)

  var numbers = List.filled(order.size, u32(0))
  for number, node in order { numbers[node] = u32(number) }

  // A link that comes back to its own node is no use, and goes in a group after the nodes'.
  keys =
    roads.links.map(link => if link.from == link.to { u32(order.size) } else { numbers[link.from] })
  groups = Groups.new(keys, order.size + 1)
  edges = groups.members.map(number => {
    Link { to, length, piece, .. } = roads.links[number]
    last = roads.segments[piece.start + piece.size - 1]
    Edge { to: numbers[to], length, last, first: number, second: no_half }
  })

  rest = Remainder {
    nodes: order.list(),
    depths: List.filled(order.size, 0),
    first: groups.first[..order.size + 1].list(),
    edges,
  }

  prove every node in 0..order.size { stage.is_row(node, rest.row(node)) } by {
    links_are_row(stage, roads, numbers, keys, groups, rest.edges, node)
  }

  rest
}

// One thread's share of a round, which is the nodes `start..end`.
type Worker {
  start: Int = 0,
  end: Int = 0,
  best: List<u64>,  // Scratch space for each node, which is 0 between uses.
  reached: List<u32> = [],
  effort: Int = 0,
  // For each node, a mask of its edges to which no better way is known.
  unbeaten: List<u64> = [],
  // For each edge, a mask of the edges that might follow it on a chosen path.
  sequels: List<u64> = [],
  // The share's part of the next round.
  edges: List<Edge> = [],
  first: List<u32> = [],
}

// Of two ways between the same nodes, the one with less merit is not the chosen path.
inline fn merit(length: u64, last: u32) -> u64 {
  claim if last < 1 << 30 { result == merit_of(length, last) }

  ~((length << 30) | last)
}

inline fn length_in(way: u64) -> u64 {
  claim result == (u64.max_value() - way) / (1 << 30)

  ~way >> 30
}

// Compares the ways from each node to those within two edges of it.
fn Worker.survey(edit self, rest: Remainder, start: Int, end: Int, stage: ProofOnly<Stage>) {
  proved require rest.fits(stage) and is_clear(@best) and 0 <= start <= end <= rest.nodes.size
  claim @start == start and @end == end and @has_surveyed(stage, rest)

  (@start, @end, @effort) = (start, end, 0)
  @sequels.clear()
  @unbeaten.clear()
  for node in start..end {
    edges = rest.edges_of(node)
    @reached.grow_to(edges.size * (max_degree + 1) + 1, 0)
    count = reach(rest, node, edit @best, edit @reached, stage)
    @effort += improve(rest, @reached[..count], edit @best, proof_only(node), stage)
    @unbeaten.push(judge(rest, node, @best, edit @sequels, stage))
    @best[node] = 0
    for at, other in @reached[..count] {
      invariant every each, way in @best {
        way == 0 or any k in at..count { @reached[k] == each }
      }

      @best[other] = 0
    }
  }
}

// Returns the mask of a node's unbeaten edges, and adds each edge's sequels.
inline fn judge(
  rest: Remainder,
  node: Int,
  best: [u64],
  edit sequels: List<u64>,
  stage: ProofOnly<Stage>,
) -> u64 {
  proved require rest.fits(stage) and 0 <= node < rest.nodes.size
  proved require are_real(stage, node, best) and has_tried(rest, node, best, rest.row(node).size)
  claim has_unbeaten(stage, rest, node, result)
  claim (old sequels).is_prefix_of(sequels)
    and sequels.size == old sequels.size + rest.row(node).size
  claim every k, edge in rest.row(node) {
    has_sequels(stage, rest, edge, sequels[old sequels.size + k])
  }

  var unbeaten = u64(0)
  for k, edge in rest.edges_of(node) {
    invariant every done in 0..min(k, max_degree) {
      has_bit(unbeaten, done) or not stage.is_chosen(rest.row(node)[done])
    }

    is_beaten = k < max_degree and best[edge.to] > merit(edge.length, edge.last)
    mask = if is_beaten { 0 } else { sequels_of(rest, edge, best) }
    proof is_judged(stage, rest, node, k, best, mask)
    if k < max_degree {
      unbeaten |= if not is_beaten { u64(1) <<% k } else { 0 }
    }

    sequels.push(mask)
  }

  unbeaten
}

// Tries the ways of one or two edges. It lists the nodes that they reach, and returns how many.
fn reach(
  rest: Remainder,
  node: Int,
  edit best: [u64],
  edit reached: [u32],
  stage: ProofOnly<Stage>,
) -> Size {
  proved require rest.fits(stage) and 0 <= node < rest.nodes.size and is_clear(best)
  claim are_real(stage, node, best) and has_tried(rest, node, best, rest.row(node).size)
  claim are_listed(best, node, reached, result)

  var count = 0
  best[node] = u64.max_value()
  proof stays_put(stage, node)
  for edge in rest.edges_of(node) {
    proof takes_edge(stage, rest, node, edge)
    note(
      edge.to,
      merit(edge.length, edge.last),
      edit best,
      edit reached,
      edit count,
      proof_only(node),
    )
  }

  for k, edge in rest.edges_of(node) {
    for j, next in rest.edges_of(edge.to).first_items(max_degree) {
      invariant are_real(stage, node, best)
        and are_listed(best, node, reached, count)
        and has_tried(rest, node, best, k)
      invariant has_tried_after(rest, edge, best, j)

      proof takes_edge(stage, rest, node, edge)
      proof goes_on(stage, rest, node, edge.to, merit_of(edge.length, edge.last), edge.length, next)
      way = merit(u64(edge.length) + next.length, next.last)
      note(next.to, way, edit best, edit reached, edit count, proof_only(node))
    }
  }

  count
}

inline fn note(
  to: u32,
  way: u64,
  edit best: [u64],
  edit reached: [u32],
  edit count: Int,
  node: ProofOnly<Int>,
) {
  proved require are_listed(best, node, reached, count)
  claim are_listed(best, node, reached, count) and to < best.size
  claim best == (old best).with_item_at(to, max((old best)[to], way))

  reached[count] = to
  count += Int(best[to] == 0)
  best[to] = max(best[to], way)
}

// Tries the edges between the reached nodes, and returns how many it read. This costs less than the
// shortcuts that it saves.
fn improve(
  rest: Remainder,
  reached: [u32],
  edit best: [u64],
  source: ProofOnly<Int>,
  stage: ProofOnly<Stage>,
) -> Int {
  proved require rest.fits(stage) and are_real(stage, source, best)
  claim are_real(stage, source, best) and has_risen(old best, best)

  var effort = 0
  for node in reached {
    spec way = best.get(node) else 0
    length = length_in(best[node])
    edges = rest.edges_of(node).first_items(max_degree)
    effort += edges.size
    for next in edges {
      proof goes_on(stage, rest, source, node, way, length, next)
      known = best[next.to]
      best[next.to] = max(known, merit(length + next.length, next.last)) * u64(known != 0)
    }
  }

  effort
}

inline fn sequels_of(rest: Remainder, edge: Edge, best: [u64]) -> u64 {
  claim marks_best(rest, edge, best, 0, result)

  var mask = u64(0)
  for next in reverse rest.edges_of(edge.to).first_items(max_degree) {
    mask = shift_in(mask, best[next.to] == merit(u64(edge.length) + next.length, next.last))
  }

  mask
}

inline fn shift_in(mask: u64, bit: Bool) -> u64 {
  claim has_bit(result, 0) == bit
    and every k in 1..64 { has_bit(result, k) == has_bit(mask, k - 1) }

  (mask << 1) | u64(bit)
}

// What removing a node would do to the number of edges.
data Effect { added: u32 = 0, dropped: u32 = 0 }

// Gives each beaten edge the length `far`, and returns each node's effect.
fn Remainder.apply_surveys(edit self, workers: [Worker], round: ProofOnly<Round>) -> List<Effect> {
  proved require self == round.surveyed and @fits(round.before)
  proved require are_shares(workers, @nodes.size)
    and every worker in workers { worker.has_surveyed(round.before, self) }
  claim round.is_pruned(self) and result.size == @nodes.size

  var effects = List.filled(@nodes.size, Effect {}), unbeaten = List<u64>()
  for k, worker in workers {
    invariant unbeaten.size == share_start(workers, k)
    invariant every node, mask in unbeaten { has_unbeaten(round.before, self, node, mask) }

    unbeaten.extend(worker.unbeaten)
  }

  for worker in workers {
    base = @first[worker.start]
    for node in worker.start..worker.end {
      var kept = u32(0)
      (first, mask) = (@first[node], unbeaten[node])
      for at in first..@first[node + 1] {
        proof reads_unbeaten(round.before, round.surveyed, node, at, mask)
        is_beaten = at - first < max_degree and (mask >> (at - first)) & 1 == 0
        edit edge = @edges[at]
        edge.length = max(edge.length, far * u32(is_beaten))
        kept += u32(not is_beaten)
        effects[edge.to].dropped += u32(not is_beaten)
        effects[edge.to].added += u32((worker.sequels[at - base] & unbeaten[edge.to]).count_ones())
      }

      effects[node].dropped += kept
    }
  }

  effects
}

const never_removed = Int.max_value()

// The weights were found by trial. The low half differs for every node, and looks random, so that
// many of a row of equal nodes can go at once.
inline fn Remainder.importance(self, node: Int, effect: Effect) -> Int {
  claim result == never_removed or @row(node).size <= max_degree

  Effect { added, dropped } = effect
  if @edges_of(node).size > max_degree or dropped > 2 * max_degree { return never_removed }

  score = added + 16 * added / max(dropped, 1) + 2 * @depths[node]
  (Int(score) << 32) | (u32(node) *% 0x9e37_79b1)
}

// Picks up to `limit` nodes that matter less than all of their neighbors. It returns each node's
// number in the next round, or `removed`.
fn Remainder.choose(self, effects: [Effect], limit: Size) -> List<u32> {
  claim result.size == effects.size and @can_remove(result)

  importance = List.filled_by(effects.size, node => @importance(node, effects[node]))
  var stays = importance.map(value => value == never_removed)
  for node, own in importance {
    invariant stays.size == effects.size and @keeps_enough(stays, node)

    var is_higher = false
    for k, edge in @edges_of(node) {
      invariant stays.size == effects.size and @keeps_enough(stays, node)
      invariant every done in @row(node)[..k] {
        done.length >= far or is_higher or stays.get(done.to) == true
      }

      is_higher |= (own > importance[edge.to]) & (edge.length < far)
      stays[edge.to] |= (own <= importance[edge.to]) & (edge.length < far)
    }

    stays[node] |= is_higher
  }

  if stays.count(is_kept => not is_kept) > limit {
    going = List.filled_by(stays.size, node => node).filter(node => not stays[node])
    for node in going.sorted_by(node => importance[node])[limit..] {
      invariant stays.size == effects.size and @keeps_enough(stays, stays.size)

      stays[node] = true
    }
  }

  number_kept(stays)
}

fn number_kept(stays: [Bool]) -> List<u32> {
  claim result.size == stays.size and is_numbering(result)
  claim every node, is_kept in stays { is_kept == (result[node] != removed) }

  var numbers = List.filled(stays.size, removed), count = u32(0)
  for node, is_kept in stays {
    invariant numbers.size == stays.size and count == kept_below(numbers, node)

    numbers[node] = if is_kept { count } else { removed }
    count += u32(is_kept)
  }

  numbers
}

fn Contraction.add_arc(edit self, from: u32, to: u32, edge: Edge, roads: ProofOnly<Roads>) {
  proved require @has_arcs(roads) and @stage.has_halves(edge.first, edge.second)
  proved require @stage.is_span(from, @stage.path(edge), to, edge.length)
  claim @has_arcs(roads) and @levels == old @levels and @arcs.size == @stage.arcs.size
  claim @stage
    == Stage { ..old @stage, arcs: old @stage.arcs + [Path { segments: (old @stage).path(edge) }] }

  @arcs.push(Arc { from, to, length: edge.length, first: edge.first, second: edge.second })
  @stage =
    proof_only(Stage { ..@stage, arcs: @stage.arcs + [Path { segments: @stage.path(edge) }] })
}

// Makes an arc of each edge that's left.
fn Contraction.add_core(edit self, rest: Remainder, roads: ProofOnly<Roads>) {
  proved require @is_under_way(@stage.map, roads) and rest.fits(@stage)
  claim @is_finished(old @stage.map, roads)

  for node, from in rest.nodes {
    for k, edge in rest.edges_of(node) {
      invariant @has_arcs(roads) and @levels == old @levels and @stage.extends(old @stage)
      invariant every done in 0..node {
        every each in rest.row(done) { @stage.has_arc((old @stage).path(each)) }
      }

      invariant every each in rest.row(node)[..k] { @stage.has_arc((old @stage).path(each)) }

      prove (old @stage).is_edge(node, edge)
      @add_arc(from, rest.nodes[edge.to], edge, roads)
    }
  }

  @core = rest.nodes
  proof finishes(old @stage, rest, @stage)
}

// Makes an arc of each edge of a removed node, and leaves the arc's number in the edge's `first`.
fn Contraction.add_level(
  edit self,
  edit rest: Remainder,
  numbers: [u32],
  round: ProofOnly<Round>,
  roads: ProofOnly<Roads>,
) {
  proved require @is_under_way(@stage.map, roads)
    and @stage == round.before
    and round.is_pruned(rest)
  proved require numbers.size == rest.nodes.size and rest.can_remove(numbers)
  claim @is_under_way(round.before.map, roads) and round.is_ready(rest, numbers, @stage)

  spec next = @stage.without(numbers, @levels.size)
  proof @removes(numbers, roads)
  @stage = proof_only(next)
  var level = List<u32>()
  for node, number in numbers {
    invariant @has_arcs(roads) and @levels == old @levels and @stage.extends(next)
    invariant every gone in level { next.height_of(gone) == @levels.size }

    if number == removed { level.push(rest.nodes[node]) }
    for at in rest.first[node]..rest.first[node + 1] {
      invariant @has_arcs(roads) and @levels == old @levels and @stage.extends(next)
      invariant round.has_arcs_to(old rest, rest, numbers, @stage, node + 1, at)

      edge = rest.edges[at]
      if (edge.length == far) | (max(number, numbers[edge.to]) != removed) { continue }
      proof round.still_spans(numbers, @stage, node, at)
      @add_arc(rest.nodes[node], rest.nodes[edge.to], edge, roads)
      rest.edges[at].first = u32(@arcs.size) - 1
      (lower, higher) = if number == removed { (u32(node), edge.to) } else { (edge.to, u32(node)) }
      rest.depths[higher] = max(rest.depths[higher], rest.depths[lower] + 1)
    }
  }

  proof round.gets_ready(old rest, rest, numbers, @stage)
  proof round.stays_complete(rest, numbers, @stage, @levels.size)
  @levels.push(level)
}

// Lists the next round's edges, which are the unbeaten ones that are left and the new shortcuts.
fn Worker.rebuild(
  edit self,
  rest: Remainder,
  numbers: [u32],
  done: Contraction,
  roads: Roads,
  round: ProofOnly<Round>,
) {
  proved require round.is_ready(rest, numbers, done.stage) and done.has_arcs(roads)
  proved require @has_surveyed(round.before, round.surveyed)
  claim @has_rebuilt(done.stage, numbers) and @start == old @start and @end == old @end

  spec base = kept_below(numbers, @start)
  @edges.clear()
  @first.clear()
  @first.push(0)
  for node in @start..@end {
    invariant fills_rows(done.stage, base, kept_below(numbers, node) - base, @first, @edges)

    if numbers[node] == removed { continue }
    sequels = @sequels[rest.first[node] - rest.first[@start]..]
    rebuild_row(edit @edges, edit @best, node, sequels, rest, numbers, done, roads, round)
    @first.push(u32(@edges.size))
  }
}

// Adds the next round's edges from one node. `sequels` begins with those of its edges in this one.
inline fn rebuild_row(
  edit edges: List<Edge>,
  edit slots: [u64],
  node: Int,
  sequels: [u64],
  rest: Remainder,
  numbers: [u32],
  done: Contraction,
  roads: Roads,
  round: ProofOnly<Round>,
) {
  spec stage = done.stage
  spec from = numbers.get(node) else removed
  proved require round.is_ready(rest, numbers, stage)
    and done.has_arcs(roads)
    and from != removed
    and is_clear(slots)
  proved require every k, edge in round.surveyed.row(node) {
    sequels.get(k) is some(mask) and has_sequels(round.before, round.surveyed, edge, mask)
  }

  claim (old edges).is_prefix_of(edges)
    and stage.is_row(from, edges[old edges.size..])
    and is_clear(slots)

  first = edges.size
  for k, edge in rest.edges_of(node) {
    proof round.knows_edge(rest, numbers, stage, node, k)
    if edge.length == far { continue }
    if numbers[edge.to] != removed {
      offer(
        edit edges,
        edit slots,
        Edge { ..edge, to: numbers[edge.to] },
        done,
        roads,
        proof_only((from, old edges)),
      )
      continue
    }

    var mask = sequels[k]
    while mask != 0 {
      invariant is_filling(stage, from, old edges, edges, slots)
      invariant every path: Path {
        if round.gives_before(numbers, node, k, path.segments) {
          stage.has_edge(edges, first, path.segments)
        }
      }

      invariant every j in 0..max_degree {
        every path: Path {
          if round.joins(node, k, j, path.segments) {
            has_bit(mask, j) or stage.has_edge(edges, first, path.segments)
          }
        }
      }

      j = take_lowest(edit mask)
      next = rest.edges_of(edge.to)[j]
      proof round.knows_shortcut(rest, numbers, stage, node, k, j)
      length = edge.length + next.length
      if length >= far { continue }
      shortcut = Edge {
        to: numbers[next.to],
        length,
        last: next.last,
        first: edge.first,
        second: next.first,
      }

      offer(edit edges, edit slots, shortcut, done, roads, proof_only((from, old edges)))
    }
  }

  proof round.gives_row(rest, numbers, stage, node, edges, first)
  for at in first..edges.size {
    invariant every to, slot in slots {
      slot == 0 or (at < slot <= edges.size and edges[slot - 1].to == to)
    }

    slots[edges[at].to] = 0
  }
}

// Clears the lowest bit that's set, and returns which it was.
inline fn take_lowest(edit mask: u64) -> Int {
  proved require mask != 0
  claim 0 <= result < 64
    and every j in 0..64 { j == result or has_bit(mask, j) == has_bit(old mask, j) }

  lowest = mask.trailing_zeros()
  mask &= mask - 1
  lowest
}

// Adds an edge from the current node, unless it already has a better one to the same node. A node's
// slot is one more than the position of the edge to it.
inline fn offer(
  edit edges: List<Edge>,
  edit slots: [u64],
  edge: Edge,
  done: Contraction,
  roads: Roads,
  row: ProofOnly<(u32, List<Edge>)>,
) {
  spec stage = done.stage
  spec from = row.0
  spec first = row.1.size
  proved require done.has_arcs(roads)
    and is_filling(stage, from, row.1, edges, slots)
    and stage.is_edge(from, edge)
  claim is_filling(stage, from, row.1, edges, slots)
  claim every path: Path {
    if is_direct(stage.map, path.segments)
        and (stage.has_edge(old edges, first, path.segments) or path.segments == stage.path(edge)) {
      stage.has_edge(edges, first, path.segments)
    }
  }

  if slots[edge.to] == 0 {
    edges.push(edge)
    slots[edge.to] = u64(edges.size)
    return
  }

  at = Int(slots[edge.to]) - 1
  rival = edges[at]
  proof stage.compares(from, edge, rival)
  if edge.length < rival.length
      or (edge.length == rival.length
        and ties.comes_first(done.path_of(edge, roads), done.path_of(rival, roads))) {
    edges[at] = edge
  }
}

fn Remainder.replace_edges(edit self, workers: [Worker], numbers: [u32], stage: ProofOnly<Stage>) {
  proved require are_shares(workers, numbers.size)
    and every worker in workers { worker.has_rebuilt(stage, numbers) }
  proved require stage.is_valid() and is_renumbered(@nodes, numbers, stage.nodes)
  claim @fits(stage)

  @first.clear()
  @first.push(0)
  @edges.clear()
  for k, worker in workers {
    invariant fills_rows(stage, 0, kept_below(numbers, share_start(workers, k)), @first, @edges)

    spec before = @first
    for at, end in worker.first[1..] {
      invariant @first.size == before.size + at and before.is_prefix_of(@first)

      @first.push(u32(@edges.size) + end)
    }

    proof adds_rows(stage, before, @edges, worker.first, worker.edges, @first)
    @edges.extend(worker.edges)
  }

  for node, number in numbers {
    invariant @nodes.size == numbers.size and @nodes[node..] == (old @nodes)[node..]
    invariant every done in 0..kept_below(numbers, node) { stage.nodes.get(done) == @nodes[done] }

    if number != removed {
      (@nodes[number], @depths[number]) = (@nodes[node], @depths[node])
    }
  }

  @nodes.truncate(@first.size - 1)
}

fn Contraction.path_of(self, edge: Edge, roads: Roads) -> List<u32> {
  proved require @has_arcs(roads) and @stage.has_halves(edge.first, edge.second)
  claim result == @stage.path(edge)

  @unpack(edge.first, edge.second, roads)
}

fn Contraction.unpack(self, first: u32, second: u32, roads: Roads) -> List<u32> {
  proved require @has_arcs(roads) and @stage.has_halves(first, second)
  claim result == @stage.spell(first, second)

  var path = List<u32>(), pending = List.filled(1, (first, second))
  loop {
    invariant path + @stage.spell_stack(pending) == @stage.spell(first, second)
    invariant every each in pending { @stage.has_halves(each.0, each.1) }

    (early, late) = pending.pop() else break
    if late == no_half {
      path.extend(roads.links[early].piece.of(roads.segments))
    } else {
      spec rest = pending
      pending.push((@arcs[late].first, @arcs[late].second))
      prove pending[..rest.size] == rest
        and @stage.spell_stack(pending) == @stage.arcs[late].segments + @stage.spell_stack(rest)
      pending.push((@arcs[early].first, @arcs[early].second))
      prove pending[..rest.size + 1] == rest + [(@arcs[late].first, @arcs[late].second)]
    }
  }

  path
}
