// Why the arcs have every sought path whose ends are above all that it passes.

part of contraction

// ## What's known between rounds

// A node's height is the round that removed it, or this.
pub const still_left = Int.max_value()

// `links` and `arcs` have each one's path, and `nodes` has those that are left.
pub spec data Stage {
  map: List<Segment>,
  links: List<Path>,
  arcs: List<Path>,
  heights: List<Int>,
  nodes: List<u32>,
}

spec fn first_stage(map: [Segment], roads: Roads, order: [u32]) -> Stage {
  links = roads.links.map(link => Path { segments: link.piece.path(roads.segments) })
  Stage { map, links, arcs: [], heights: order.map(_ => still_left), nodes: order }
}

pub spec fn Stage.height_of(self, place: Int) -> Int { @heights.get(place) else -1 }

spec fn Stage.node(self, number: Int) -> Int { @nodes.get(number) else -1 }

spec fn Stage.is_valid(self) -> Bool {
  @map.size <= 1 << 28
    and (every b, node in @nodes {
      @height_of(node) == still_left and every a in 0..b { @nodes[a] != node }
    })
    and every node, height in @heights {
      height != still_left or any each in @nodes { each == node }
    }
}

pub spec fn Stage.spell(self, first: Int, second: Int) -> [u32] {
  if second == no_half { return @links.get(first)?.segments else [] }
  (@arcs.get(first)?.segments else []) + (@arcs.get(second)?.segments else [])
}

spec fn Stage.spell_stack(self, stack: [(u32, u32)]) -> [u32] {
  decreases stack.size

  top = stack.last() else return []
  @spell(top.0, top.1) + @spell_stack(stack[..stack.size - 1])
}

spec fn Stage.path(self, edge: Edge) -> [u32] { @spell(edge.first, edge.second) }

spec fn Stage.is_chosen(self, edge: Edge) -> Bool { is_direct(@map, @path(edge)) }

spec fn Stage.has_halves(self, first: Int, second: Int) -> Bool {
  if second == no_half { first < @links.size } else { max(first, second) < @arcs.size }
}

// The path passes no place that's higher than this.
pub spec fn Stage.stays_at(self, path: [u32], height: Int) -> Bool {
  every at in 0..path.size - 1 { @height_of(head(@map, path[at])) <= height }
}

pub spec fn Stage.passes_none(self, path: [u32]) -> Bool { @stays_at(path, still_left - 1) }

pub spec fn Stage.is_span(self, from: Int, path: [u32], to: Int, length: Int) -> Bool {
  is_way(@map, from, path, to, length)
    and length < far
    and not path.is_empty()
    and @passes_none(path)
}

spec fn Stage.is_edge(self, from: Int, edge: Edge) -> Bool {
  0 <= from < @nodes.size
    and edge.to < @nodes.size
    and @has_halves(edge.first, edge.second)
    and @is_span(@node(from), @path(edge), @node(edge.to), edge.length)
    and @path(edge).last() == edge.last
    and edge.last < @map.size
}

// A sought path from one node that's left to the next.
spec fn Stage.is_needed(self, from: Int, path: [u32], to: Int) -> Bool {
  from != to
    and @height_of(from) == still_left
    and @height_of(to) == still_left
    and is_sought(@map, from, path, to)
    and @passes_none(path)
}

spec fn Stage.has_edge(self, edges: [Edge], first: Int, path: [u32]) -> Bool {
  any at, edge in edges { at >= first and @path(edge) == path }
}

// These edges from a node are all paths, and have every one that's needed.
spec fn Stage.is_row(self, from: Int, edges: [Edge]) -> Bool {
  opaque

  (every edge in edges { @is_edge(from, edge) }) and every to in @nodes {
    every path: Path {
      if @is_needed(@node(from), path.segments, to) { @has_edge(edges, 0, path.segments) }
    }
  }
}

spec fn Remainder.row(self, node: Int) -> [Edge] {
  first = @first.get(node) else return []
  end = @first.get(node + 1) else return []
  if first <= end <= @edges.size { @edges[first..end] } else { [] }
}

spec fn Remainder.fits(self, stage: Stage) -> Bool {
  stage.is_valid()
    and @nodes == stage.nodes
    and are_bounds(@first, @nodes.size, @edges.size)
    and every node in 0..@nodes.size { stage.is_row(node, @row(node)) }
}

pub spec fn Stage.has_arc(self, path: [u32]) -> Bool {
  any arc in @arcs { arc.segments == path }
}

// A sought path is an arc if it passes nothing higher than its ends, and one is at most `height`.
pub spec fn Stage.is_complete(self, height: Int) -> Bool {
  opaque

  every from, a in @heights {
    every to, b in @heights {
      every path: Path {
        if from != to
            and min(a, b) <= height
            and is_sought(@map, from, path.segments, to)
            and @stays_at(path.segments, min(min(a, b), still_left - 1)) {
          @has_arc(path.segments)
        }
      }
    }
  }
}

spec fn Stage.extends(self, other: Stage) -> Bool {
  @map == other.map
    and @links == other.links
    and @heights == other.heights
    and @nodes == other.nodes
    and other.arcs.is_prefix_of(@arcs)
}

pub spec fn Contraction.has_arcs(self, roads: Roads) -> Bool {
  @stage.links.size == roads.links.size
    and @stage.arcs.size == @arcs.size
    and (every number, link in roads.links {
      @stage.links[number].segments == link.piece.path(roads.segments)
    })
    and every number, arc in @arcs {
      (if arc.second == no_half {
        arc.first < roads.links.size
      } else {
        max(arc.first, arc.second) < number
      })
        and @stage.arcs[number].segments == @stage.spell(arc.first, arc.second)
        and @stage.is_span(arc.from, @stage.arcs[number].segments, arc.to, arc.length)
    }
}

pub spec fn Contraction.has_levels(self, map: [Segment], roads: Roads) -> Bool {
  @stage.map == map
    and @stage.heights.size == roads.node_count
    and (every height in @stage.heights { height == still_left or 0 <= height < @levels.size })
    and every height, level in @levels {
      every node in level { @stage.height_of(node) == height }
    }
}

spec fn Contraction.is_under_way(self, map: [Segment], roads: Roads) -> Bool {
  @has_arcs(roads)
    and @has_levels(map, roads)
    and @stage.is_valid()
    and @stage.is_complete(still_left - 1)
}

pub spec fn Contraction.is_finished(self, map: [Segment], roads: Roads) -> Bool {
  @has_arcs(roads)
    and @has_levels(map, roads)
    and @stage.is_complete(still_left)
    and every node in @core { @stage.height_of(node) == still_left }
}

// Two paths with the same segments have the same ends.
proof fn has_same_ends(map: [Segment], from: Int, path: [u32], to: Int, start: Int, end: Int) {
  require leads(map, from, path, to) and leads(map, start, path, end) and not path.is_empty()
  claim from == start and to == end
}

proof fn links_are_row(
  stage: Stage,
  roads: Roads,
  numbers: [u32],
  keys: [u32],
  groups: Groups,
  edges: [Edge],
  node: Int,
) {
  spec order = stage.nodes

  require are_links(stage.map, roads.segments, roads.links, roads.node_count)
    and 0 <= node < order.size
  require lists_nodes(order, roads.node_count) and stage == first_stage(stage.map, roads, order)
  require numbers.size == order.size and every number, each in order { numbers[each] == number }
  require keys.size == roads.links.size
    and groups.sort(keys, order.size + 1)
    and edges.size == groups.members.size
  require every at, link in roads.links {
    keys[at] == if link.from == link.to { order.size } else { numbers.get(link.from) else 0 }
  }

  require every at, edge in edges {
    roads.links.get(edge.first) is some(link)
      and edge.first == groups.members[at]
      and edge.second == no_half
      and edge.length == link.length
      and numbers.get(link.to) == edge.to
      and roads.segments.get(link.piece.start + link.piece.size - 1) == edge.last
  }

  claim stage.is_row(node, edges[groups.first[node]..groups.first[node + 1]])

  spec row = edges[groups.first[node]..groups.first[node + 1]]
  prove every each, number in numbers { order.get(number) == each }
  prove every to in order {
    every path: Path {
      if stage.is_needed(order[node], path.segments, to) { stage.has_edge(row, 0, path.segments) }
    }
  } by {
    prove every at in 0..path.segments.size - 1 {
      head(stage.map, path.segments[at]) >= first_bend
    } by {
      prove stage.height_of(head(stage.map, path.segments[at])) < still_left
      ways.cut(stage.map, order[node], path.segments, to, at + 1)
    }

    prove inspection.is_road(stage.map, order[node], path.segments, to)
    prove every number, link in roads.links {
      if link.piece.path(roads.segments) == path.segments { stage.has_edge(row, 0, path.segments) }
    } by {
      has_same_ends(stage.map, order[node], path.segments, to, link.from, link.to)
      prove keys[number] == node
      prove every at in groups.first[node]..groups.first[node + 1] {
        row[at - groups.first[node]] == edges[at]
      }
    }
  }
}

// A needed path is one of the edges.
proof fn finds_edge(stage: Stage, rest: Remainder, from: Int, path: [u32], to: Int) {
  require rest.fits(stage) and 0 <= from < rest.nodes.size and 0 <= to < rest.nodes.size
  require stage.is_needed(stage.node(from), path, stage.node(to))
  claim any edge in rest.row(from) {
    stage.path(edge) == path
      and edge.to == to
      and stage.is_chosen(edge)
      and edge.length == length_of(stage.map, path)
  }

  prove Path { segments: path }.segments == path and stage.is_row(from, rest.row(from))

  ways.chosen_leads(stage.map, stage.node(from), path, stage.node(to))
  prove stage.has_edge(rest.row(from), 0, path)
}

proof fn finishes(stage: Stage, rest: Remainder, last: Stage) {
  require rest.fits(stage) and stage.is_complete(still_left - 1) and last.extends(stage)
  require every height in stage.heights { height <= still_left }
  require every node in 0..rest.nodes.size {
    every edge in rest.row(node) { last.has_arc(stage.path(edge)) }
  }

  claim last.is_complete(still_left)

  prove every from, a in stage.nodes {
    every to, b in stage.nodes {
      every path: Path {
        if stage.is_needed(a, path.segments, b) { last.has_arc(path.segments) }
      }
    }
  } by {
    finds_edge(stage, rest, from, path.segments, to)
  }
}

// ## Surveys

spec fn is_clear(best: [u64]) -> Bool {
  every way in best { way == 0 }
}

spec fn share_start(workers: [Worker], k: Int) -> Int { workers.get(k - 1)?.end else 0 }

spec fn are_shares(workers: [Worker], size: Int) -> Bool {
  share_start(workers, workers.size) == size
    and every k, worker in workers { worker.start == share_start(workers, k) }
}

spec fn merit_of(length: Int, last: Int) -> Int { u64.max_value() - (length * (1 << 30) + last) }

// Some path between two nodes has at least this merit.
spec fn is_real(stage: Stage, from: Int, to: Int, way: Int) -> Bool {
  opaque

  any path: Path {
    leads(stage.map, stage.node(from), path.segments, stage.node(to))
      and way <= merit_of(length_of(stage.map, path.segments), path.segments.last() else 0)
  }
}

spec fn are_real(stage: Stage, from: Int, best: [u64]) -> Bool {
  every to, way in best { way == 0 or is_real(stage, from, to, way) }
}

spec fn are_listed(best: [u64], node: Int, reached: [u32], count: Int) -> Bool {
  0 <= count <= reached.size and every to, way in best {
    way == 0 or to == node or any at in 0..count { reached[at] == to }
  }
}

spec fn has_risen(before: [u64], best: [u64]) -> Bool {
  best.size == before.size
    and every to, way in best { way >= before[to] and (before[to] != 0 or way == 0) }
}

spec fn has_tried(rest: Remainder, node: Int, best: [u64], count: Int) -> Bool {
  every k, edge in rest.row(node) { k >= count or has_tried_after(rest, edge, best, max_degree) }
}

spec fn has_tried_after(rest: Remainder, edge: Edge, best: [u64], count: Int) -> Bool {
  every j, next in rest.row(edge.to) {
    j >= count
      or (best.get(next.to) is some(way) and way >= merit_of(edge.length + next.length, next.last))
  }
}

spec fn marks_best(rest: Remainder, edge: Edge, best: [u64], first: Int, mask: u64) -> Bool {
  every j, next in rest.row(edge.to) {
    if first <= j < max_degree
        and next.last < 1 << 30
        and (best.get(next.to) else 0) == merit_of(edge.length + next.length, next.last) {
      has_bit(mask, j - first)
    }
  }
}

spec fn has_unbeaten(stage: Stage, rest: Remainder, node: Int, mask: u64) -> Bool {
  opaque

  every k, edge in rest.row(node) {
    k >= max_degree or has_bit(mask, k) or not stage.is_chosen(edge)
  }
}

spec fn has_sequels(stage: Stage, rest: Remainder, edge: Edge, mask: u64) -> Bool {
  opaque

  every j, next in rest.row(edge.to) {
    j >= max_degree
      or has_bit(mask, j)
      or not is_direct(stage.map, stage.path(edge) + stage.path(next))
  }
}

spec fn are_surveys(
  stage: Stage,
  rest: Remainder,
  start: Int,
  end: Int,
  unbeaten: [u64],
  sequels: [u64],
) -> Bool {
  0 <= start <= end < rest.first.size
    and unbeaten.size == end - start
    and sequels.size == rest.first[end] - rest.first[start]
    and (every k, mask in unbeaten { has_unbeaten(stage, rest, start + k, mask) })
    and every k, mask in sequels {
      rest.edges.get(rest.first[start] + k) is some(edge) and has_sequels(stage, rest, edge, mask)
    }
}

spec fn Worker.has_surveyed(self, stage: Stage, rest: Remainder) -> Bool {
  is_clear(@best) and are_surveys(stage, rest, @start, @end, @unbeaten, @sequels)
}

proof fn stays_put(stage: Stage, node: Int) { claim is_real(stage, node, node, u64.max_value()) }

proof fn takes_edge(stage: Stage, rest: Remainder, node: Int, edge: Edge) {
  require rest.fits(stage) and rest.row(node).has(edge)
  claim stage.is_edge(node, edge)
    and is_real(stage, node, edge.to, merit_of(edge.length, edge.last))
}

proof fn goes_on(
  stage: Stage,
  rest: Remainder,
  from: Int,
  node: Int,
  way: Int,
  length: Int,
  next: Edge,
) {
  require rest.fits(stage) and rest.row(node).has(next) and way > merit_of(length + 1, 0)
  claim next.last < 1 << 28 and next.length > 0
  claim if is_real(stage, from, node, way) {
    is_real(stage, from, next.to, merit_of(length + next.length, next.last))
  }

  takes_edge(stage, rest, node, next)
  prove every path: Path {
    if leads(stage.map, stage.node(from), path.segments, stage.node(node))
        and length_of(stage.map, path.segments) <= length {
      is_real(stage, from, next.to, merit_of(length + next.length, next.last))
    }
  } by {
    ways.add_up(
      stage.map,
      stage.node(from),
      path.segments,
      stage.node(node),
      stage.path(next),
      stage.node(next.to),
    )
  }
}

proof fn is_judged(stage: Stage, rest: Remainder, node: Int, k: Int, best: [u64], mask: u64) {
  require rest.fits(stage) and 0 <= k < rest.row(node).size and are_real(stage, node, best)

  spec edge = rest.row(node)[k]
  spec is_beaten = (best.get(edge.to) else 0) > merit_of(edge.length, edge.last)

  require has_tried_after(rest, edge, best, max_degree)

  claim edge.last < 1 << 28 and not (is_beaten and stage.is_chosen(edge))
  claim if is_beaten or marks_best(rest, edge, best, 0, mask) {
    has_sequels(stage, rest, edge, mask)
  }

  spec (map, from, middle) = (stage.map, stage.node(node), stage.node(edge.to))
  takes_edge(stage, rest, node, edge)
  paths.is_a_trip(map, from, stage.path(edge), middle)

  prove every j, next in rest.row(edge.to) {
    if j < max_degree and is_direct(map, stage.path(edge) + stage.path(next)) {
      stage.is_chosen(edge)
        and next.last < 1 << 28
        and (best.get(next.to) else 0) == merit_of(edge.length + next.length, next.last)
    }
  } by {
    spec (both, to) = (stage.path(edge) + stage.path(next), stage.node(next.to))
    takes_edge(stage, rest, edge.to, next)
    ways.halves_are_chosen(map, from, stage.path(edge), middle, stage.path(next), to)
  }
}

proof fn reads_unbeaten(stage: Stage, rest: Remainder, node: Int, at: Int, mask: u64) {
  require rest.fits(stage) and has_unbeaten(stage, rest, node, mask) and 0 <= node < rest.nodes.size
  require rest.first[node] <= at < rest.first[node + 1]

  spec k = at - rest.first[node]
  claim rest.edges[at].length < far
    and (k >= max_degree or has_bit(mask, k) or not stage.is_chosen(rest.edges[at]))
}

// ## Removing nodes

// How things were when a round began.
spec data Round { before: Stage, surveyed: Remainder }

// Only edges that aren't chosen have been given the length `far`.
spec fn Round.is_pruned(self, rest: Remainder) -> Bool {
  @surveyed.fits(@before)
    and rest.nodes == @surveyed.nodes
    and rest.first == @surveyed.first
    and rest.edges.size == @surveyed.edges.size
    and every at, was in @surveyed.edges {
      rest.edges[at] == was
        or (rest.edges[at] == Edge { ..was, length: far } and not @before.is_chosen(was))
    }
}

spec fn Remainder.keeps_enough(self, stays: [Bool], count: Int) -> Bool {
  every node, is_kept in stays {
    is_kept
      or (@row(node).size <= max_degree
        and (node >= count
          or every edge in @row(node) { edge.length >= far or stays.get(edge.to) == true }))
  }
}

spec fn Remainder.can_remove(self, numbers: [u32]) -> Bool {
  is_numbering(numbers) and every node, number in numbers {
    number != removed
      or (@row(node).size <= max_degree and every edge in @row(node) {
        edge.length >= far or (numbers.get(edge.to) else removed) != removed
      })
  }
}

spec fn kept_below(numbers: [u32], end: Int) -> Int {
  decreases end
  claim 0 <= result <= max(end, 0)

  number = numbers.get(end - 1) else return 0
  kept_below(numbers, end - 1) + Int(number != removed)
}

spec fn is_numbering(numbers: [u32]) -> Bool {
  every node, number in numbers { number == removed or number == kept_below(numbers, node) }
}

spec fn kept_nodes(nodes: [u32], numbers: [u32], end: Int) -> [u32] {
  decreases end
  claim result.size == kept_below(numbers, end)

  number = numbers.get(end - 1) else return []
  kept_nodes(nodes, numbers, end - 1)
    + if number == removed { [] } else { [nodes.get(end - 1) else 0] }
}

spec fn is_renumbered(nodes: [u32], numbers: [u32], kept: [u32]) -> Bool {
  nodes.size == numbers.size
    and is_numbering(numbers)
    and kept.size == kept_below(numbers, numbers.size)
    and (every node, number in numbers { number == removed or kept.get(number) == nodes[node] })
    and every number in 0..kept.size {
      any each in numbers { each == number and each != removed }
    }
}

proof fn keeps_nodes(nodes: [u32], numbers: [u32], end: Int) {
  require nodes.size == numbers.size and is_numbering(numbers) and 0 <= end <= nodes.size
  decreases end

  spec kept = kept_nodes(nodes, numbers, end)
  claim every node in 0..end {
    numbers[node] == removed or kept.get(numbers[node]) == nodes[node]
  }

  claim every number in 0..kept.size {
    any node in 0..end { numbers[node] == number and numbers[node] != removed }
  }

  if end > 0 { keeps_nodes(nodes, numbers, end - 1) }
}

spec fn Stage.without(self, numbers: [u32], height: Int) -> Stage {
  heights = range_list(0, @heights.size)
    .map(node => if @removes(numbers, node) { height } else { @height_of(node) })
  Stage { ..self, heights, nodes: kept_nodes(@nodes, numbers, numbers.size) }
}

spec fn Stage.removes(self, numbers: [u32], node: Int) -> Bool {
  any at, number in numbers { number == removed and @node(at) == node }
}

// The stage is the one after `before`.
spec fn Stage.follows(self, before: Stage, numbers: [u32]) -> Bool {
  @map == before.map
    and @links == before.links
    and before.arcs.is_prefix_of(@arcs)
    and @is_valid()
    and is_renumbered(before.nodes, numbers, @nodes)
    and @heights.size == before.heights.size
    and (every node, height in before.heights { height == still_left or @heights[node] == height })
    and (every node, height in @heights {
      height <= before.heights[node] and before.heights[node] <= still_left
    })
    and every at, number in numbers {
      (@height_of(before.nodes[at]) == still_left) == (number != removed)
    }
}

proof fn Contraction.removes(self, numbers: [u32], roads: Roads) {
  require @is_under_way(@stage.map, roads)
    and is_numbering(numbers)
    and numbers.size == @stage.nodes.size

  spec next = @stage.without(numbers, @levels.size)
  claim next.follows(@stage, numbers) and next.arcs == @stage.arcs
  claim every node, height in next.heights {
    height == @stage.heights[node] or height == @levels.size
  }

  claim every number, arc in @arcs {
    next.is_span(arc.from, next.arcs[number].segments, arc.to, arc.length)
  }

  keeps_nodes(@stage.nodes, numbers, numbers.size)
  prove every at, number in numbers {
    @stage.removes(numbers, @stage.nodes[at]) == (number == removed)
  }

  prove next.is_valid()
}

// An edge that touches a removed node has become an arc, and any other is as it was.
spec fn Round.has_arc_for(self, pruned: Edge, now: Edge, is_touched: Bool, stage: Stage) -> Bool {
  if pruned.length == far or not is_touched { return now == pruned }
  now == Edge { ..pruned, first: now.first }
    and now.first != no_half
    and stage.arcs.get(now.first)?.segments == @before.path(pruned)
}

spec fn touches(numbers: [u32], node: Int, edge: Edge) -> Bool {
  numbers.get(node) == removed or numbers.get(edge.to) == removed
}

// That's so of the edges before `end`, which are those of the first `count` nodes.
spec fn Round.has_arcs_to(
  self,
  pruned: Remainder,
  rest: Remainder,
  numbers: [u32],
  stage: Stage,
  count: Int,
  end: Int,
) -> Bool {
  rest.nodes == pruned.nodes
    and rest.first == pruned.first
    and rest.edges.size == pruned.edges.size
    and count < rest.first.size
    and (every at, edge in rest.edges { at < end or edge == pruned.edges[at] })
    and every node in 0..count {
      every at in rest.first[node]..min(rest.first[node + 1], min(end, rest.edges.size)) {
        @has_arc_for(
          pruned.edges[at],
          rest.edges[at],
          touches(numbers, node, pruned.edges[at]),
          stage,
        )
      }
    }
}

proof fn Round.still_spans(self, numbers: [u32], stage: Stage, node: Int, at: Int) {
  require @surveyed.fits(@before) and stage.follows(@before, numbers) and 0 <= node < numbers.size
  require @surveyed.first[node] <= at < @surveyed.first[node + 1]

  spec edge = @surveyed.edges[at]
  claim @before.is_edge(node, edge)
    and stage.has_halves(edge.first, edge.second)
    and stage.path(edge) == @before.path(edge)
  claim stage.is_span(@before.node(node), stage.path(edge), @before.node(edge.to), edge.length)
}

spec fn Round.is_ready_edge(
  self,
  was: Edge,
  now: Edge,
  numbers: [u32],
  node: Int,
  stage: Stage,
) -> Bool {
  now.to == was.to
    and if now.length == far {
      not @before.is_chosen(was)
    } else {
      @has_arc_for(was, now, touches(numbers, node, was), stage)
        and not (numbers.get(node) == removed and numbers.get(was.to) == removed)
    }
}

// The nodes have been removed, and their edges are arcs.
spec fn Round.is_ready(self, rest: Remainder, numbers: [u32], stage: Stage) -> Bool {
  @surveyed.fits(@before)
    and stage.follows(@before, numbers)
    and rest.nodes == @surveyed.nodes
    and rest.first == @surveyed.first
    and rest.edges.size == @surveyed.edges.size
    and every node, number in numbers {
      (number != removed or @surveyed.row(node).size <= max_degree)
        and every k, was in @surveyed.row(node) {
          rest.row(node).get(k) is some(now) and @is_ready_edge(was, now, numbers, node, stage)
        }
    }
}

proof fn Round.gets_ready(self, pruned: Remainder, rest: Remainder, numbers: [u32], stage: Stage) {
  require @is_pruned(pruned) and pruned.can_remove(numbers) and stage.follows(@before, numbers)
  require @has_arcs_to(pruned, rest, numbers, stage, numbers.size, pruned.first[numbers.size])
  claim @is_ready(rest, numbers, stage)

  prove every node in 0..numbers.size {
    every k, was in @surveyed.row(node) {
      rest.row(node).get(k) is some(now) and @is_ready_edge(was, now, numbers, node, stage)
    }
  } by {
    takes_edge(@before, @surveyed, node, was)
  }
}

// No two removed nodes are neighbors. So a sought path from or to one, that passes none of the
// nodes that are kept, is a single edge.
proof fn Round.is_one_edge(
  self,
  rest: Remainder,
  numbers: [u32],
  stage: Stage,
  from: Int,
  path: [u32],
  to: Int,
) {
  require @is_ready(rest, numbers, stage) and 0 <= from < numbers.size and 0 <= to < numbers.size
  require is_sought(stage.map, @before.node(from), path, @before.node(to))
    and stage.passes_none(path)
    and not path.is_empty()
  require numbers[from] == removed or numbers[to] == removed
  decreases path.size
  claim @before.is_needed(@before.node(from), path, @before.node(to))
    and not (numbers[from] == removed and numbers[to] == removed)

  spec (start, end) = (@before.node(from), @before.node(to))
  ways.chosen_leads(stage.map, start, path, end)
  prove every at in 0..path.size - 1 {
    every middle, node in @before.nodes { head(stage.map, path[at]) != node }
  } by {
    if head(stage.map, path[at]) == node {
      ways.cut_chosen(stage.map, start, path, end, at + 1)
      if numbers[from] == removed {
        @is_one_edge(rest, numbers, stage, from, path[..at + 1], middle)
      } else {
        @is_one_edge(rest, numbers, stage, middle, path[at + 1..], to)
      }
    }
  }

  finds_edge(@before, @surveyed, from, path, to)
}

proof fn Round.stays_complete(self, rest: Remainder, numbers: [u32], stage: Stage, level: Int) {
  require @is_ready(rest, numbers, stage) and @before.is_complete(still_left - 1)
  require every node, height in @before.heights {
    if height == still_left { stage.heights[node] >= level } else { height < level }
  }

  claim stage.is_complete(still_left - 1)

  prove every from, a in @before.nodes {
    every to, b in @before.nodes {
      every path: Path {
        if from != to
            and max(numbers[from], numbers[to]) == removed
            and is_sought(stage.map, a, path.segments, b)
            and stage.passes_none(path.segments) {
          stage.has_arc(path.segments)
        }
      }
    }
  } by {
    @is_one_edge(rest, numbers, stage, from, path.segments, to)
    finds_edge(@before, @surveyed, from, path.segments, to)
  }

  prove every from, a in stage.heights {
    every to, b in stage.heights {
      every path: Path {
        if from != to
            and min(a, b) < still_left
            and is_sought(stage.map, from, path.segments, to)
            and stage.stays_at(path.segments, min(a, b)) {
          stage.has_arc(path.segments)
        }
      }
    }
  }
}

// ## The next round's edges

// The edges are `count` rows, which are those of the nodes from `base` on.
spec fn fills_rows(stage: Stage, base: Int, count: Int, first: [u32], edges: [Edge]) -> Bool {
  are_bounds(first, count, edges.size)
    and first[0] == 0
    and first[count] == edges.size
    and every k in 0..count { stage.is_row(base + k, edges[first[k]..first[k + 1]]) }
}

spec fn Worker.has_rebuilt(self, stage: Stage, numbers: [u32]) -> Bool {
  base = kept_below(numbers, @start)
  is_clear(@best) and fills_rows(stage, base, kept_below(numbers, @end) - base, @first, @edges)
}

proof fn adds_rows(
  stage: Stage,
  first: [u32],
  edges: [Edge],
  more_first: [u32],
  more: [Edge],
  all: [u32],
) {
  require fills_rows(stage, 0, first.size - 1, first, edges)
    and fills_rows(stage, first.size - 1, more_first.size - 1, more_first, more)
  require first.is_prefix_of(all) and all.size == first.size + more_first.size - 1
  require every k in 0..more_first.size - 1 {
    all[first.size + k] == edges.size + more_first[k + 1]
  }

  claim fills_rows(stage, 0, all.size - 1, all, edges + more)
}

// The edges after `earlier` are from one node, and the slots say where they are.
spec fn is_filling(stage: Stage, from: Int, earlier: [Edge], edges: [Edge], slots: [u64]) -> Bool {
  earlier.is_prefix_of(edges)
    and (every at in earlier.size..edges.size { stage.is_edge(from, edges[at]) })
    and every to, slot in slots {
      slot == 0 or (earlier.size < slot <= edges.size and edges[slot - 1].to == to)
    }
}

// A sought path that's a node's edge `k`, and then edge `j` of the node that it leads to.
spec fn Round.joins(self, node: Int, k: Int, j: Int, path: [u32]) -> Bool {
  edge = @surveyed.row(node).get(k) else return false
  next = @surveyed.row(edge.to).get(j) else return false
  path == @before.path(edge) + @before.path(next)
    and is_direct(@before.map, path)
    and @before.is_chosen(edge)
    and @before.is_chosen(next)
    and edge.length + next.length < far
}

// A sought path that starts with one of a node's first `count` edges, and is an edge of the next
// round.
spec fn Round.gives_before(self, numbers: [u32], node: Int, count: Int, path: [u32]) -> Bool {
  is_direct(@before.map, path) and any k, edge in @surveyed.row(node) {
    k < count
      and if numbers.get(edge.to) == removed {
        any j in 0..max_degree { @joins(node, k, j, path) }
      } else {
        path == @before.path(edge)
      }
  }
}

proof fn Round.knows_edge(self, rest: Remainder, numbers: [u32], stage: Stage, node: Int, k: Int) {
  require @is_ready(rest, numbers, stage)
    and 0 <= node < numbers.size
    and 0 <= k < rest.row(node).size

  spec was = @surveyed.row(node)[k]
  spec now = rest.row(node)[k]
  claim @is_ready_edge(was, now, numbers, node, stage) and @before.is_edge(node, was)
  claim stage.is_span(@before.node(node), @before.path(was), @before.node(was.to), was.length)
  claim if now.length != far and not touches(numbers, node, was) {
    stage.is_edge(numbers[node], Edge { ..now, to: numbers[now.to] })
      and stage.path(now) == @before.path(was)
  }
}

proof fn Round.knows_shortcut(
  self,
  rest: Remainder,
  numbers: [u32],
  stage: Stage,
  node: Int,
  k: Int,
  j: Int,
) {
  require @is_ready(rest, numbers, stage)
    and 0 <= node < numbers.size
    and 0 <= k < rest.row(node).size

  spec edge = rest.row(node)[k]

  require edge.length != far and numbers.get(edge.to) == removed and 0 <= j < rest.row(edge.to).size

  spec next = rest.row(edge.to)[j]
  spec shortcut = Edge {
    to: numbers.get(next.to) else 0,
    length: u32.wrap(edge.length + next.length),
    last: next.last,
    first: edge.first,
    second: next.first,
  }

  claim if edge.length + next.length < far { stage.is_edge(numbers[node], shortcut) }
  claim every path: Path {
    if @joins(node, k, j, path.segments) {
      edge.length + next.length < far and path.segments == stage.path(shortcut)
    }
  }

  @knows_edge(rest, numbers, stage, node, k)
  @knows_edge(rest, numbers, stage, edge.to, j)
  spec (first, second) =
    (@before.path(@surveyed.row(node)[k]), @before.path(@surveyed.row(edge.to)[j]))
  ways.add_up(
    stage.map,
    @before.node(node),
    first,
    @before.node(edge.to),
    second,
    @before.node(next.to),
  )
  prove stage.passes_none(first + second)
}

proof fn Stage.compares(self, from: Int, edge: Edge, rival: Edge) {
  require @is_edge(from, edge) and @is_edge(from, rival) and edge.to == rival.to

  spec wins = paths.beats(@map, @path(edge), @path(rival))
  claim if @is_chosen(rival) { not wins }
  claim if @is_chosen(edge) { wins or @path(edge) == @path(rival) }

  spec (start, end) = (@node(from), @node(edge.to))
  paths.is_a_trip(@map, start, @path(edge), end)
  paths.is_a_trip(@map, start, @path(rival), end)
  ways.is_best(@map, start, @path(rival), @path(edge), end)
}

proof fn Round.gives_needed(
  self,
  rest: Remainder,
  numbers: [u32],
  stage: Stage,
  from: Int,
  path: [u32],
  to: Int,
) {
  require @is_ready(rest, numbers, stage) and 0 <= from < numbers.size and 0 <= to < numbers.size
  require stage.is_needed(@before.node(from), path, @before.node(to))

  spec is_given = @gives_before(numbers, from, @surveyed.row(from).size, path)
  claim is_given

  spec (start, end) = (@before.node(from), @before.node(to))
  ways.chosen_leads(stage.map, start, path, end)
  prove every at in 0..path.size - 1 {
    every middle, node in @before.nodes { head(stage.map, path[at]) != node or is_given }
  } by {
    if head(stage.map, path[at]) == node {
      spec (first, second) = (path[..at + 1], path[at + 1..])
      ways.cut_chosen(stage.map, start, path, end, at + 1)
      prove numbers[middle] == removed and path == first + second
      @is_one_edge(rest, numbers, stage, from, first, middle)
      @is_one_edge(rest, numbers, stage, middle, second, to)
      finds_edge(@before, @surveyed, middle, second, to)
    }
  }

  if @before.passes_none(path) { finds_edge(@before, @surveyed, from, path, to) }
}

proof fn Round.gives_row(
  self,
  rest: Remainder,
  numbers: [u32],
  stage: Stage,
  node: Int,
  edges: [Edge],
  first: Int,
) {
  require @is_ready(rest, numbers, stage)
    and 0 <= node < numbers.size
    and numbers[node] != removed
    and 0 <= first <= edges.size
  require every at in first..edges.size { stage.is_edge(numbers[node], edges[at]) }
  require every path: Path {
    if @gives_before(numbers, node, @surveyed.row(node).size, path.segments) {
      stage.has_edge(edges, first, path.segments)
    }
  }

  claim stage.is_row(numbers[node], edges[first..])

  prove every to, end in @before.nodes {
    every path: Path {
      if stage.is_needed(@before.node(node), path.segments, end) {
        stage.has_edge(edges[first..], 0, path.segments)
      }
    }
  } by {
    @gives_needed(rest, numbers, stage, node, path.segments, to)
  }
}
