// Ranks the nodes, and finds the shortcuts that let a search ignore the lower ones.
//
// Each round removes some unimportant nodes, no two of them neighbors, and joins the edges on
// either side of each into shortcuts. Between the nodes that are left, every chosen path is then
// still a run of edges. The nodes that are left at the end are the core.

import ./roads { Roads, far }
import ./ties

const worker_count = 8

// A node with more edges out than this is never removed, since they wouldn't fit in a mask.
const max_degree = 64

// How many pairs of edges may be tried for each link. Road networks need a few hundred.
const max_effort = 4000

// An arc's `second` is this if its `first` is the number of a link.
pub const no_half = u32.max_value()

// A link, or a shortcut that's made of the two earlier arcs `first` and `second`.
pub data Arc { from: u32, to: u32, length: u32, first: u32, second: u32 }

// `levels` has the nodes that each round removed.
pub data Contraction { levels: List<List<u32>> = [], core: List<u32> = [], arcs: List<Arc> = [] }

// An arc between two nodes that haven't been removed yet. `last` is its last segment.
data Edge { to: u32, length: u32, last: u32, first: u32, second: u32 }

// The nodes that haven't been removed, which are numbered by their positions in `nodes`. The edges
// from node n are edges[first[n]..first[n + 1]].
type Remainder { nodes: List<u32>, first: List<u32>, edges: List<Edge> }

inline fn Remainder.edges_of(self, node: Int) -> [Edge] { @edges[@first[node]..@first[node + 1]] }

// `order` lists all the nodes, with neighbors close together. This returns none for a network
// that's so unlike roads that it would need too many shortcuts.
pub fn contract(roads: Roads, order: [u32], core_size: Size) -> Contraction? {
  var done = Contraction {}, rest = Remainder.new(roads, order)
  var workers = List.filled_by(min(worker_count, 1 + order.size / 1000), _ => Worker {
    best: List.filled(order.size, u64(0)),
  })

  var depths = List.filled(order.size, u32(0))
  var effort_left = max_effort * (roads.links.size + 100)
  while rest.nodes.size > core_size {
    effort_left -= rest.edges.sum(edge => 1 + min(rest.edges_of(edge.to).size, max_degree))
    if effort_left < 0 { return none }

    share = rest.nodes.size.ceil_div(workers.size)
    workers.parallel_each((k, edit worker) => {
      worker.survey(rest, min(k * share, rest.nodes.size), min((k + 1) * share, rest.nodes.size))
    })

    numbers = choose(rest, workers, depths)
    if not numbers.has(removed) { return none }
    done.add_level(edit rest, workers, numbers, edit depths)
    workers.parallel_each((_, edit worker) => worker.rebuild(rest, numbers, done, roads))
    rest.replace_edges(workers, numbers)
  }

  for node, from in rest.nodes {
    for edge in rest.edges_of(node) { done.add_arc(from, rest.nodes[edge.to], edge) }
  }

  done.core = rest.nodes
  done
}

fn Remainder.new(roads: Roads, order: [u32]) -> Remainder {
  var numbers = List.filled(order.size, u32(0)), first = List.filled(order.size + 1, u32(0))
  for number, node in order { numbers[node] = u32(number) }
  for link in roads.links { first[numbers[link.from]] += u32(link.from != link.to) }
  for node in 0..order.size { first[node + 1] += first[node] }

  var edges =
    List.filled(first[order.size], Edge { to: 0, length: 0, last: 0, first: 0, second: 0 })
  for number, link in roads.links {
    if link.from == link.to { continue }
    edit slot = first[numbers[link.from]]
    slot -= 1
    last = roads.segments[link.piece.start + link.piece.size - 1]
    edges[slot] = Edge {
      to: numbers[link.to],
      length: link.length,
      last,
      first: u32(number),
      second: no_half,
    }
  }

  Remainder { nodes: order.list(), first, edges }
}

// One thread's share of a round, which is the nodes `start..end`.
type Worker {
  start: Int = 0,
  end: Int = 0,
  best: List<u64>,  // Scratch space for each node, which is 0 between uses.
  reached: List<u32> = [],
  // For each of the share's edges, whether a better way is known, and if not, a mask of the edges
  // that might follow it on a chosen path.
  is_beaten: List<Bool> = [],
  sequels: List<u64> = [],
  // The share's part of the next round.
  edges: List<Edge> = [],
  ends: List<u32> = [],
}

// Of two ways between the same nodes, the one with less merit is not the chosen path.
inline fn merit(length: u64, last: u32) -> u64 { ~((length << 30) | last) }

// Compares all the ways of one or two edges from each node.
fn Worker.survey(edit self, rest: Remainder, start: Int, end: Int) {
  (@start, @end) = (start, end)
  @is_beaten.clear()
  @sequels.clear()
  edit best = @best[..]
  for node in start..end {
    edges = rest.edges_of(node)
    @reached.grow_to(edges.size * (max_degree + 1), 0)
    edit reached = @reached[..]
    var count = 0
    best[node] = u64.max_value()
    for edge in edges {
      best[edge.to] = max(best[edge.to], merit(edge.length, edge.last))
      reached[count] = edge.to
      count += 1
      for next in rest.edges_of(edge.to).first_items(max_degree) {
        best[next.to] = max(best[next.to], merit(u64(edge.length) + next.length, next.last))
        reached[count] = next.to
        count += 1
      }
    }

    for edge in edges {
      is_beaten = best[edge.to] > merit(edge.length, edge.last)
      var mask = u64(0)
      if not is_beaten {
        for next in reverse rest.edges_of(edge.to).first_items(max_degree) {
          mask =
            (mask <<% 1) | u64(best[next.to] == merit(u64(edge.length) + next.length, next.last))
        }
      }

      @is_beaten.push(is_beaten)
      @sequels.push(mask)
    }

    best[node] = 0
    for other in reached[..count] { best[other] = 0 }
  }
}

const removed = u32.max_value()

// What removing a node would do.
data Effect { added: u32 = 0, dropped: u32 = 0 }

// Picks the nodes that matter less than all of their neighbors. It returns each node's number in
// the next round, or `removed`.
fn choose(rest: Remainder, workers: [Worker], depths: [u32]) -> List<u32> {
  var effects = List.filled(rest.nodes.size, Effect {})
  var alive = List.filled(rest.nodes.size, u64(0))
  for worker in workers {
    var at = 0
    for node in worker.start..worker.end {
      for k, _ in rest.edges_of(node) {
        alive[node] |= u64(not worker.is_beaten[at]) << min(k, 63)
        at += 1
      }
    }
  }

  for worker in workers {
    var at = 0
    for node in worker.start..worker.end {
      for edge in rest.edges_of(node) {
        effects[node].dropped += u32(not worker.is_beaten[at])
        effects[edge.to].dropped += u32(not worker.is_beaten[at])
        effects[edge.to].added += u32((worker.sequels[at] & alive[edge.to]).count_ones())
        at += 1
      }
    }
  }

  importance = List.filled_by(effects.size, node => {
    Effect { added, dropped } = effects[node]
    score = if rest.edges_of(node).size > max_degree {
      1 << 30
    } else {
      Int(added) + dropped + 2 * depths[rest.nodes[node]]
    }

    (score << 32) | (u32(node) *% 0x9e37_79b1)
  })

  var stays = List.filled_by(effects.size, node => rest.edges_of(node).size > max_degree)
  for worker in workers {
    var at = 0
    for node in worker.start..worker.end {
      for edge in rest.edges_of(node) {
        higher = if importance[node] > importance[edge.to] { node } else { edge.to }
        stays[higher] |= not worker.is_beaten[at]
        at += 1
      }
    }
  }

  var count = u32(0)
  stays.map(is_kept => {
    count += u32(is_kept)
    if is_kept { count - 1 } else { removed }
  })
}

fn Contraction.add_arc(edit self, from: u32, to: u32, edge: Edge) {
  @arcs.push(Arc { from, to, length: edge.length, first: edge.first, second: edge.second })
}

// Makes an arc of each edge of a removed node, and leaves the arc's number in the edge's `first`.
fn Contraction.add_level(
  edit self,
  edit rest: Remainder,
  workers: [Worker],
  numbers: [u32],
  edit depths: [u32],
) {
  var level = List<u32>()
  for worker in workers {
    base = rest.first[worker.start]
    for node in worker.start..worker.end {
      from = rest.nodes[node]
      if numbers[node] == removed { level.push(from) }
      for at in rest.first[node]..rest.first[node + 1] {
        edge = rest.edges[at]
        if worker.is_beaten[at - base] { rest.edges[at].length = far }
        if worker.is_beaten[at - base] | (max(numbers[node], numbers[edge.to]) != removed) {
          continue
        }

        to = rest.nodes[edge.to]
        rest.edges[at].first = u32(@arcs.size)
        @add_arc(from, to, edge)
        (lower, higher) = if numbers[node] == removed { (from, to) } else { (to, from) }
        depths[higher] = max(depths[higher], depths[lower] + 1)
      }
    }
  }

  @levels.push(level)
}

// Lists the next round's edges, which are the unbeaten ones that are left and the new shortcuts.
fn Worker.rebuild(edit self, rest: Remainder, numbers: [u32], done: Contraction, roads: Roads) {
  @edges.clear()
  @ends.clear()
  base = rest.first[@start]
  for node in @start..@end {
    if numbers[node] == removed { continue }
    first = @edges.size
    for at in rest.first[node]..rest.first[node + 1] {
      if @is_beaten[at - base] { continue }
      edge = rest.edges[at]
      if numbers[edge.to] != removed {
        @offer(Edge { ..edge, to: numbers[edge.to] }, done, roads)
        continue
      }

      var mask = @sequels[at - base]
      while mask != 0 {
        next = rest.edges[rest.first[edge.to] + mask.trailing_zeros()]
        mask &= mask - 1
        length = edge.length + next.length
        if length >= far { continue }
        @offer(
          Edge {
            to: numbers[next.to],
            length,
            last: next.last,
            first: edge.first,
            second: next.first,
          },
          done,
          roads,
        )
      }
    }

    for edge in @edges[first..] { @best[edge.to] = 0 }
    @ends.push(u32(@edges.size))
  }
}

// Adds an edge from the current node, unless it already has a better one to the same node.
inline fn Worker.offer(edit self, edge: Edge, done: Contraction, roads: Roads) {
  if @best[edge.to] == 0 {
    @edges.push(edge)
    @best[edge.to] = u64(@edges.size)
    return
  }

  edit rival = @edges[Int(@best[edge.to]) - 1]
  if edge.length < rival.length
      or (edge.length == rival.length
        and ties.is_chosen(done.path_of(edge, roads), done.path_of(rival, roads))) {
    rival = edge
  }
}

fn Remainder.replace_edges(edit self, workers: [Worker], numbers: [u32]) {
  @first.truncate(1)
  @edges.clear()
  for worker in workers {
    for end in worker.ends { @first.push(u32(@edges.size) + end) }
    @edges.extend(worker.edges)
  }

  for node, number in numbers {
    if number != removed { @nodes[number] = @nodes[node] }
  }

  @nodes.truncate(@first.size - 1)
}

fn Contraction.path_of(self, edge: Edge, roads: Roads) -> List<u32> {
  var path = List<u32>()
  @unpack(edge.first, edge.second, roads, edit path)
  path
}

fn Contraction.unpack(self, first: u32, second: u32, roads: Roads, edit path: List<u32>) {
  if second == no_half {
    return path.extend(roads.links[first].piece.of(roads.segments))
  }

  for half in [first, second] {
    @unpack(@arcs[half].first, @arcs[half].second, roads, edit path)
  }
}
