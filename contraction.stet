// Ranks the nodes, and finds the shortcuts that let a search ignore the lower ones.
//
// Each round removes some unimportant nodes, no two of them neighbors, and joins the edges on
// either side of each into shortcuts. Between the nodes that are left, every chosen path is then
// still a run of edges. The nodes that are left at the end are the core.

import ./roads { Roads, far }
import ./ties

const worker_count = 8

// A node with more edges out than this is never removed, since they wouldn't fit in a mask.
const max_degree = 64

// How many edges the surveys may read for each link. Road networks need a few hundred. The rest of
// a round counts as `effort_per_edge` for each of its edges.
const max_effort = 4000
const effort_per_edge = 16

const removed = u32.max_value()

// An arc's `second` is this if its `first` is the number of a link.
pub const no_half = u32.max_value()

// A link, or a shortcut that's made of the two earlier arcs `first` and `second`.
pub data Arc { from: u32, to: u32, length: u32, first: u32, second: u32 }

// `levels` has the nodes that each round removed.
pub data Contraction { levels: List<List<u32>> = [], core: List<u32> = [], arcs: List<Arc> = [] }

// An arc between two nodes that haven't been removed yet. `last` is its last segment.
data Edge { to: u32, length: u32, last: u32, first: u32, second: u32 }

// The nodes that haven't been removed, which are numbered by their positions in `nodes`. The edges
// from node n are edges[first[n]..first[n + 1]]. A node's depth is the most steps that a search can
// take to climb to it.
type Remainder { nodes: List<u32>, depths: List<u32>, first: List<u32>, edges: List<Edge> }

inline fn Remainder.edges_of(self, node: Int) -> [Edge] { @edges[@first[node]..@first[node + 1]] }

// `order` lists all the nodes, with neighbors close together. This returns none for a network
// that's so unlike roads that it would need too many shortcuts.
pub fn contract(roads: Roads, order: [u32], core_size: Size) -> Contraction? {
  var done = Contraction {}, rest = Remainder.new(roads, order)
  var workers = List.filled_by(min(worker_count, 1 + order.size / 1000), _ => Worker {
    best: List.filled(order.size, u64(0)),
  })

  var effort_left = max_effort * (roads.links.size + 1000)
  while rest.nodes.size > core_size {
    share = rest.nodes.size.ceil_div(workers.size)
    workers.parallel_each((k, edit worker) => {
      worker.survey(rest, min(k * share, rest.nodes.size), min((k + 1) * share, rest.nodes.size))
    })

    effort_left -= workers.sum(worker => worker.effort) + effort_per_edge * rest.edges.size
    effects = rest.apply_surveys(workers)
    numbers = rest.choose(effects, rest.nodes.size - core_size)
    if effort_left < 0 or not numbers.has(removed) { return none }

    done.add_level(edit rest, numbers)
    workers.parallel_each((_, edit worker) => worker.rebuild(rest, numbers, done, roads))
    rest.replace_edges(workers, numbers)

    // After the first few rounds, roads have fewer edges than they began with.
    if done.levels.size > 4 and rest.edges.size > roads.links.size + 1000 { return none }
  }

  for node, from in rest.nodes {
    for edge in rest.edges_of(node) { done.add_arc(from, rest.nodes[edge.to], edge) }
  }

  done.core = rest.nodes
  done
}

fn Remainder.new(roads: Roads, order: [u32]) -> Remainder {
  var numbers = List.filled(order.size, u32(0)), first = List.filled(order.size + 1, u32(0))
  for number, node in order { numbers[node] = u32(number) }
  for link in roads.links { first[numbers[link.from]] += u32(link.from != link.to) }
  for node in 0..order.size { first[node + 1] += first[node] }

  var edges =
    List.filled(first[order.size], Edge { to: 0, length: 0, last: 0, first: 0, second: 0 })
  for number, link in roads.links {
    if link.from == link.to { continue }
    edit slot = first[numbers[link.from]]
    slot -= 1
    last = roads.segments[link.piece.start + link.piece.size - 1]
    edges[slot] = Edge {
      to: numbers[link.to],
      length: link.length,
      last,
      first: u32(number),
      second: no_half,
    }
  }

  Remainder { nodes: order.list(), depths: List.filled(order.size, 0), first, edges }
}

// One thread's share of a round, which is the nodes `start..end`.
type Worker {
  start: Int = 0,
  end: Int = 0,
  best: List<u64>,  // Scratch space for each node, which is 0 between uses.
  reached: List<u32> = [],
  effort: Int = 0,
  // For each node, a mask of its edges to which no better way is known.
  unbeaten: List<u64> = [],
  // For each edge, a mask of the edges that might follow it on a chosen path.
  sequels: List<u64> = [],
  // The share's part of the next round.
  edges: List<Edge> = [],
  ends: List<u32> = [],
}

// Of two ways between the same nodes, the one with less merit is not the chosen path.
inline fn merit(length: u64, last: u32) -> u64 { ~((length << 30) | last) }
inline fn length_in(way: u64) -> u64 { ~way >> 30 }

// Compares the ways from each node to those within two edges of it.
fn Worker.survey(edit self, rest: Remainder, start: Int, end: Int) {
  (@start, @end, @effort) = (start, end, 0)
  @sequels.clear()
  @unbeaten.clear()
  for node in start..end {
    edges = rest.edges_of(node)
    @reached.grow_to(edges.size * (max_degree + 1) + 1, 0)
    @best[node] = u64.max_value()
    count = reach(rest, edges, edit @best, edit @reached)
    @effort += improve(rest, @reached[..count], edit @best)

    var unbeaten = u64(0)
    for k, edge in edges {
      is_beaten = k < max_degree and @best[edge.to] > merit(edge.length, edge.last)
      if k < max_degree { unbeaten |= u64(not is_beaten) << k }
      @sequels.push(if is_beaten { 0 } else { sequels_of(rest, edge, @best) })
    }

    @unbeaten.push(unbeaten)
    @best[node] = 0
    for other in @reached[..count] { @best[other] = 0 }
  }
}

// Tries the ways of one or two edges. It lists the nodes that they reach, and returns how many.
fn reach(rest: Remainder, edges: [Edge], edit best: [u64], edit reached: [u32]) -> Int {
  var count = 0
  for edge in edges {
    reached[count] = edge.to
    count += Int(best[edge.to] == 0)
    best[edge.to] = max(best[edge.to], merit(edge.length, edge.last))
  }

  for edge in edges {
    for next in rest.edges_of(edge.to).first_items(max_degree) {
      reached[count] = next.to
      count += Int(best[next.to] == 0)
      best[next.to] = max(best[next.to], merit(u64(edge.length) + next.length, next.last))
    }
  }

  count
}

// Tries the edges between the reached nodes, and returns how many it read. This costs less than the
// shortcuts that it saves.
fn improve(rest: Remainder, reached: [u32], edit best: [u64]) -> Int {
  var effort = 0
  for node in reached {
    length = length_in(best[node])
    edges = rest.edges_of(node).first_items(max_degree)
    effort += edges.size
    for next in edges {
      known = best[next.to]
      best[next.to] = max(known, merit(length + next.length, next.last)) * u64(known != 0)
    }
  }

  effort
}

inline fn sequels_of(rest: Remainder, edge: Edge, best: [u64]) -> u64 {
  var mask = u64(0)
  for next in reverse rest.edges_of(edge.to).first_items(max_degree) {
    mask = (mask << 1) | u64(best[next.to] == merit(u64(edge.length) + next.length, next.last))
  }

  mask
}

// What removing a node would do to the number of edges.
data Effect { added: u32 = 0, dropped: u32 = 0 }

// Gives each beaten edge the length `far`, and returns each node's effect.
fn Remainder.apply_surveys(edit self, workers: [Worker]) -> List<Effect> {
  var effects = List.filled(@nodes.size, Effect {}), unbeaten = List<u64>()
  for worker in workers { unbeaten.extend(worker.unbeaten) }
  for worker in workers {
    var at = 0
    for node in worker.start..worker.end {
      var beaten = ~unbeaten[node], kept = u32(0)
      for edit edge in @edges[@first[node]..@first[node + 1]] {
        is_beaten = beaten & 1 == 1
        edge.length = max(edge.length, far * u32(is_beaten))
        kept += u32(not is_beaten)
        effects[edge.to].dropped += u32(not is_beaten)
        effects[edge.to].added += u32((worker.sequels[at] & unbeaten[edge.to]).count_ones())
        beaten >>= 1
        at += 1
      }

      effects[node].dropped += kept
    }
  }

  effects
}

const never_removed = Int.max_value()

// The weights were found by trial. The low half differs for every node, and looks random, so that
// many of a row of equal nodes can go at once.
inline fn Remainder.importance(self, node: Int, effect: Effect) -> Int {
  Effect { added, dropped } = effect
  if @edges_of(node).size > max_degree or dropped > 2 * max_degree { return never_removed }

  score = added + 16 * added / max(dropped, 1) + 2 * @depths[node]
  (Int(score) << 32) | (u32(node) *% 0x9e37_79b1)
}

// Picks up to `limit` nodes that matter less than all of their neighbors. It returns each node's
// number in the next round, or `removed`.
fn Remainder.choose(self, effects: [Effect], limit: Size) -> List<u32> {
  importance = List.filled_by(effects.size, node => @importance(node, effects[node]))
  var stays = importance.map(value => value == never_removed)
  for node, own in importance {
    var is_higher = false
    for edge in @edges_of(node) {
      is_higher |= (own > importance[edge.to]) & (edge.length < far)
      stays[edge.to] |= (own < importance[edge.to]) & (edge.length < far)
    }

    stays[node] |= is_higher
  }

  if stays.count(is_kept => not is_kept) > limit {
    going = List.filled_by(stays.size, node => node).filter(node => not stays[node])
    for node in going.sorted_by(node => importance[node])[limit..] { stays[node] = true }
  }

  var count = u32(0)
  stays.map(is_kept => {
    number = count | (removed * u32(not is_kept))
    count += u32(is_kept)
    number
  })
}

fn Contraction.add_arc(edit self, from: u32, to: u32, edge: Edge) {
  @arcs.push(Arc { from, to, length: edge.length, first: edge.first, second: edge.second })
}

// Makes an arc of each edge of a removed node, and leaves the arc's number in the edge's `first`.
fn Contraction.add_level(edit self, edit rest: Remainder, numbers: [u32]) {
  var level = List<u32>()
  for node, number in numbers {
    if number == removed { level.push(rest.nodes[node]) }
    for edit edge in rest.edges[rest.first[node]..rest.first[node + 1]] {
      if (edge.length == far) | (max(number, numbers[edge.to]) != removed) { continue }
      @add_arc(rest.nodes[node], rest.nodes[edge.to], edge)
      edge.first = u32(@arcs.size - 1)
      (lower, higher) = if number == removed { (u32(node), edge.to) } else { (edge.to, u32(node)) }
      rest.depths[higher] = max(rest.depths[higher], rest.depths[lower] + 1)
    }
  }

  @levels.push(level)
}

// Lists the next round's edges, which are the unbeaten ones that are left and the new shortcuts.
fn Worker.rebuild(edit self, rest: Remainder, numbers: [u32], done: Contraction, roads: Roads) {
  @edges.clear()
  @ends.clear()
  base = rest.first[@start]
  for node in @start..@end {
    if numbers[node] == removed { continue }
    first = @edges.size
    for at in rest.first[node]..rest.first[node + 1] {
      edge = rest.edges[at]
      if edge.length == far { continue }
      if numbers[edge.to] != removed {
        @offer(Edge { ..edge, to: numbers[edge.to] }, done, roads)
        continue
      }

      var mask = @sequels[at - base]
      while mask != 0 {
        next = rest.edges[rest.first[edge.to] + mask.trailing_zeros()]
        mask &= mask - 1
        length = edge.length + next.length
        if length >= far { continue }
        @offer(
          Edge {
            to: numbers[next.to],
            length,
            last: next.last,
            first: edge.first,
            second: next.first,
          },
          done,
          roads,
        )
      }
    }

    for edge in @edges[first..] { @best[edge.to] = 0 }
    @ends.push(u32(@edges.size))
  }
}

// Adds an edge from the current node, unless it already has a better one to the same node.
inline fn Worker.offer(edit self, edge: Edge, done: Contraction, roads: Roads) {
  if @best[edge.to] == 0 {
    @edges.push(edge)
    @best[edge.to] = u64(@edges.size)
    return
  }

  edit rival = @edges[Int(@best[edge.to]) - 1]
  if edge.length < rival.length
      or (edge.length == rival.length
        and ties.is_chosen(done.path_of(edge, roads), done.path_of(rival, roads))) {
    rival = edge
  }
}

fn Remainder.replace_edges(edit self, workers: [Worker], numbers: [u32]) {
  @first.truncate(1)
  @edges.clear()
  for worker in workers {
    for end in worker.ends { @first.push(u32(@edges.size) + end) }
    @edges.extend(worker.edges)
  }

  for node, number in numbers {
    if number != removed {
      (@nodes[number], @depths[number]) = (@nodes[node], @depths[node])
    }
  }

  @nodes.truncate(@first.size - 1)
}

fn Contraction.path_of(self, edge: Edge, roads: Roads) -> List<u32> {
  @unpack(edge.first, edge.second, roads)
}

fn Contraction.unpack(self, first: u32, second: u32, roads: Roads) -> List<u32> {
  var path = List<u32>(), pending = List.filled(1, (first, second))
  while pending.pop() is some((early, late)) {
    if late == no_half {
      path.extend(roads.links[early].piece.of(roads.segments))
    } else {
      for half in [late, early] { pending.push((@arcs[half].first, @arcs[half].second)) }
    }
  }

  path
}
