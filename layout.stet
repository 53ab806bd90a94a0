// Works out a rough map of the nodes, since their numbers say nothing about where they are.
//
// A node's x is how many more links it is from one end of its island than from the other, and its
// y is the same across the island. Where the nodes are put only affects speed. But a search below
// the core is skipped if two areas don't overlap, so `area`, `union` and `overlap` have to be
// right, and the searches' proofs rely on their claims.

import ./roads { Link }

// Two coordinates add up to less than twice this, which fits in 15 bits.
const map_size = 1 << 14

const unseen = u32.max_value()

// An island is a set of nodes that links join, in either direction.
pub data Point { island: u32 = 0, x: u16 = 0, y: u16 = 0 }

// Nodes that are close together mostly have close keys. This is Morton's order.
pub fn Point.key(self) -> Int { (Int(@island) << 32) | (spread(@x) << 1) | spread(@y) }

// Puts a zero between each two bits.
fn spread(coordinate: u16) -> Int {
  var bits = Int(coordinate)
  bits = (bits | (bits << 8)) & 0x00ff_00ff
  bits = (bits | (bits << 4)) & 0x0f0f_0f0f
  bits = (bits | (bits << 2)) & 0x3333_3333
  (bits | (bits << 1)) & 0x5555_5555
}

// An octagon on the map, as the greatest of each of x, y, x + y and x - y, and of their opposites.
pub type Area = [u16; 8]

pub spec fn covers(area: Area, part: Area) -> Bool {
  every k in 0..8 { area[k] >= part[k] }
}

// An area meets itself unless it's empty.
pub spec fn meets(a: Area, b: Area) -> Bool {
  every k in 0..4 { min(a[k] + b[k + 4], a[k + 4] + b[k]) >= 2 * map_size }
}

pub inline fn Point.area(self) -> Area {
  claim meets(result, result)

  (x, y, full) = (@x, @y, u16(2 * map_size))
  [x, y, x + y, x + map_size - y, full - x, full - y, full - x - y, y + map_size - x]
}

pub inline fn union(a: Area, b: Area) -> Area {
  claim covers(result, a) and covers(result, b)

  var both = copy a
  for k in 0..8 { both[k] = max(a[k], b[k]) }
  both
}

pub inline fn overlap(a: Area, b: Area) -> Bool {
  claim result == meets(a, b)

  var least = u32.max_value()
  for k in 0..4 {
    least = min(least, min(u32(a[k]) + b[k + 4], u32(a[k + 4]) + b[k]))
  }

  least >= 2 * map_size
}

// The neighbors of node n are all[first[n]..first[n + 1]].
type Neighbors { first: List<u32>, all: List<u32> }

fn Neighbors.new(node_count: Size, links: [Link]) -> Neighbors {
  var first = List.filled(node_count + 1, u32(0))
  for link in links {
    first[link.from] += 1
    first[link.to] += 1
  }

  for node in 0..node_count { first[node + 1] += first[node] }
  var all = List.filled(2 * links.size, u32(0))
  for link in links {
    for (node, neighbor) in [(link.from, link.to), (link.to, link.from)] {
      first[node] -= 1
      all[first[node]] = neighbor
    }
  }

  Neighbors { first, all }
}

// Counts the links from the source to each node of its island. It lists those at the start of
// `queue`, nearest first, and returns how many they are.
fn Neighbors.count_hops(self, source: u32, edit hops: [u32], edit queue: [u32]) -> Int {
  hops[source] = 0
  queue[0] = source
  var next = 0, size = 1
  while next < size {
    @all.prefetch(@first[queue[min(next + 8, size - 1)]])
    node = queue[next]
    further = hops[node] + 1
    next += 1
    for neighbor in @all[@first[node]..@first[Int(node) + 1]] {
      queue[size] = neighbor
      size += Int(hops[neighbor] == unseen)
      hops[neighbor] = min(hops[neighbor], further)
    }
  }

  size
}

// Returns each node's point.
pub fn points(node_count: Size, links: [Link]) -> List<Point> {
  neighbors = Neighbors.new(node_count, links)
  var found = List.filled(node_count, Point {}), queue = List.filled(node_count + 1, u32(0))
  var start = List.filled(node_count, unseen)
  var west = copy start, east = copy start, north = copy start, south = copy start
  var island = u32(0)
  for root in u32(0)..u32(node_count) {
    if start[root] != unseen { continue }
    size = neighbors.count_hops(root, edit start, edit queue)
    _ = neighbors.count_hops(queue[size - 1], edit west, edit queue)
    width = Int(west[queue[size - 1]])
    _ = neighbors.count_hops(queue[size - 1], edit east, edit queue)
    _ = neighbors.count_hops(
      farthest_midway(queue[..size], start, west, east),
      edit north,
      edit queue,
    )
    _ = neighbors.count_hops(
      farthest_midway(queue[..size], north, west, east),
      edit south,
      edit queue,
    )

    // No two nodes are more than twice the width apart.
    shift = u64(4 * width / map_size).bit_width()
    for node in queue[..size] {
      x = (2 * width + west[node] - east[node]) >> shift
      y = (2 * width + north[node] - south[node]) >> shift
      found[node] = Point { island, x: u16(x), y: u16(y) }
    }

    island += 1
  }

  found
}

// Of the nodes that are about halfway between west and east, returns the one with the most hops.
fn farthest_midway(nodes: [u32], hops: [u32], west: [u32], east: [u32]) -> u32 {
  nodes.max_by(node => hops[node] - 2 * (Int(west[node]) - east[node]).abs())
    else panic("an empty island")
}
