// Joins the segments of each road that was split at its bends.
//
// A bend is a junction where a car can only drive on or turn around. Every other junction is a
// node, and a link is the run of segments from one node to the next. Searches only have to visit
// nodes.

import parallel
import ./graph { Exit, Graph }

// Distances are kept in 32 bits, where three of these still add up. A path of this length or more
// counts as no path, and is left to search.stet.
pub const far: u32 = 1 << 30
pub type Distance = u32 where it <= far

// A junction's place is its number as a node, or this plus its number as a bend.
pub const first_bend: u32 = 1 << 31

const batch_size = 1024

// Where some segments are in a list of them.
pub data Piece { start: u32 = 0, size: u32 = 0 }

pub inline fn Piece.of(self, segments: [u32]) -> [u32] {
  claim result == @path(segments) and @start + @size <= segments.size

  segments[@start..@start + @size]
}

pub spec fn Piece.path(self, segments: [u32]) -> [u32] { run_of(segments, @start, @size) }

pub spec fn run_of(segments: [u32], start: Int, size: Int) -> [u32] {
  if 0 <= start <= start + size <= segments.size { segments[start..start + size] } else { [] }
}

pub data Link { from: u32, to: u32, length: Distance, piece: Piece }

// The road between a bend and the node on one side of it, which is `size` segments. A direction
// that can't be driven has the length `far`. The outward segments begin at `start`.
pub data Arm { node: u32 = 0, outward: u32 = far, inward: u32 = far, start: u32 = 0, size: u32 = 0 }

pub data Bend { arms: [Arm; 2] }

pub inline fn Bend.outward_piece(self, k: Int) -> Piece {
  Piece { start: @arms[k].start, size: @arms[k].size }
}

// The link that comes in by one arm goes out by the other.
pub inline fn Bend.inward_piece(self, k: Int) -> Piece {
  Piece { start: @arms[1 - k].start - @arms[k].size, size: @arms[k].size }
}

pub spec fn Bend.outward_path(self, k: Int, segments: [u32]) -> [u32] {
  arm = @arms.get(k) else return []
  run_of(segments, arm.start, arm.size)
}

pub spec fn Bend.inward_path(self, k: Int, segments: [u32]) -> [u32] {
  arm = @arms.get(k) else return []
  run_of(segments, @arms[1 - k].start - arm.size, arm.size)
}

// Two arms lead out along the same link, and the first has farther to go.
pub spec fn is_behind(first: Arm, last: Arm) -> Bool {
  first.start + first.size == last.start + last.size
    and max(first.outward, last.outward) < far
    and first.start < last.start
}

pub data Roads {
  node_count: Size,
  places: List<u32>,
  bends: List<Bend>,
  links: List<Link>,
  segments: List<u32>,  // What the pieces refer to.
}

pub fn Roads.new(graph: Graph) -> Roads {
  var is_bend = find_bends(graph)
  loop {
    if join(graph, edit is_bend) is some(roads) { return roads }
  }
}

// How many segments arrive at a junction, and where the last two are from.
data Arrivals { count: u32 = 0, from: [u32; 2] = [0, 0] }

fn find_bends(graph: Graph) -> List<Bool> {
  var all = List.filled(graph.junction_count, Arrivals {})
  for segment in graph.segments {
    edit arrivals = all[segment.to]
    arrivals = Arrivals { count: arrivals.count + 1, from: [segment.from, arrivals.from[0]] }
  }

  parallel.filled_by(all.size, junction => {
    Arrivals { count, from } = all[junction]
    match graph.exits_of(u32(junction)) {
      [only] => count == 1 and only.to != from[0]
      [a, b] => count == 2
        and a.to != b.to
        and a.to != junction
        and b.to != junction
        and (from == [a.to, b.to] or from == [b.to, a.to])
      else => false
    }
  })
}

// A link going through a bend. It has come `distance` so far, and leaves by the bend's exit `arm`.
data Pass { bend: u32, distance: u32, arm: u8 }

// The links that start at a batch of junctions, with their segments and passes in the same order.
data Traced { links: List<Link> = [], segments: List<u32> = [], passes: List<Pass> = [] }

// A ring of bends has no node to start from, and a link that's too long is left out. If there are
// such bends, this makes them nodes and returns none.
fn join(graph: Graph, edit is_bend: [Bool]) -> Roads? {
  var places = List.filled(is_bend.size, u32(0)), bend_count = 0
  for junction, edit place in places {
    place = u32(if is_bend[junction] { first_bend + bend_count } else { junction - bend_count })
    bend_count += Int(is_bend[junction])
  }

  batches = parallel.filled_by(places.size.ceil_div(batch_size), batch => {
    trace_links(graph, places, batch * batch_size, min((batch + 1) * batch_size, places.size))
  })

  var roads = Roads {
    node_count: places.size - bend_count,
    places,
    bends: List.filled(bend_count, Bend { arms: [Arm {}; 2] }),
    links: [],
    segments: [],
  }

  roads.links.reserve_exact(batches.sum(batch => batch.links.size))
  roads.segments.reserve_exact(graph.segments.size)
  for batch in batches { roads.add(batch) }
  if roads.segments.size == graph.segments.size { return roads }

  var is_done = true
  for junction, place in roads.places {
    if place < first_bend { continue }
    passes = roads.bends[place - first_bend].arms.count(arm => arm.outward < far)
    if passes < graph.exits_of(u32(junction)).size { (is_bend[junction], is_done) = (false, false) }
  }

  if is_done { roads } else { none }
}

fn trace_links(graph: Graph, places: [u32], first: Int, end: Int) -> Traced {
  prefetch_links(graph, places, first, end)
  var traced = Traced {}
  for junction in u32(first)..u32(end) {
    if places[junction] >= first_bend { continue }
    for exit in graph.exits_of(junction) { traced.follow(graph, places, junction, exit) }
  }

  traced
}

// Following one link waits for memory at each bend. This follows a batch's links side by side
// first, so that those waits overlap.
fn prefetch_links(graph: Graph, places: [u32], first: Int, end: Int) {
  var cars = List<(u32, u32)>()
  for junction in u32(first)..u32(end) {
    if places[junction] >= first_bend { continue }
    for exit in graph.exits_of(junction) { cars.push((junction, exit.to)) }
  }

  while not cars.is_empty() {
    for (_, here) in cars { places.prefetch(here) }
    cars.retain(((_, here)) => places[here] >= first_bend)
    for (_, here) in cars { graph.exits_of(here).prefetch(0) }
    for edit car in cars {
      exits = graph.exits_of(car.1)
      car = (car.1, exits[Int(exits[0].to == car.0)].to)
    }
  }
}

fn Traced.follow(edit self, graph: Graph, places: [u32], from: u32, first: Exit) {
  (start, first_pass) = (@segments.size, @passes.size)
  var behind = from, here = first.to, length = Int(first.length)
  @segments.push(first.segment)
  while places[here] >= first_bend and length < far {
    exits = graph.exits_of(here)
    arm = Int(exits[0].to == behind)
    @passes.push(Pass { bend: places[here] - first_bend, distance: u32(length), arm: u8(arm) })
    @segments.push(exits[arm].segment)
    length += exits[arm].length
    (behind, here) = (here, exits[arm].to)
  }

  if length < far {
    piece = Piece { start: u32(start), size: u32(@segments.size - start) }
    @links.push(Link { from: places[from], to: places[here], length: u32(length), piece })
  } else {
    @segments.truncate(start)
    @passes.truncate(first_pass)
  }
}

fn Roads.add(edit self, traced: Traced) {
  for pass in traced.passes { @bends.prefetch(pass.bend) }
  base = u32(@segments.size)
  @segments.extend(traced.segments)
  var next_pass = 0
  for link in traced.links {
    (start, size) = (base + link.piece.start, link.piece.size)
    @links.push(Link { ..link, piece: Piece { start, size } })
    for driven in 1..size {
      pass = traced.passes[next_pass]
      next_pass += 1
      edit arms = @bends[pass.bend].arms
      outward = link.length - pass.distance
      arms[pass.arm] = Arm {
        ..arms[pass.arm],
        node: link.to,
        outward,
        start: start + driven,
        size: size - driven,
      }

      arms[1 - pass.arm] = Arm {
        ..arms[1 - pass.arm],
        node: link.from,
        inward: pass.distance,
        size: driven,
      }
    }
  }
}
