// The distances between all of the core's nodes, and the chosen paths between them.

import parallel
import ./roads { Distance, Link, Piece, far }
import ./ties

// The tables of a core this large take up to 2 GB.
pub const max_size = 20_000
type CoreSize = Int where 0 <= it <= max_size

// The most links that can arrive at one node, since a byte says which a path takes.
const max_arrivals = 256

// The distances from this many nodes are worked out side by side.
const lanes = 16
type Lanes = [Distance; lanes]

const narrow_far = 0xffff  // What stands for `far` in 16 bits.
const not_queued = u32.max_value()

// The tables have a row for each start, and a column for each end.
pub type Core {
  pub readonly size: CoreSize,
  // The distances are in `narrow` if they all fit, and otherwise in `wide`.
  narrow: List<u16> = [],
  wide: List<Distance> = [],
  last_links: List<u8> = [],  // Which of the end's arrivals the chosen path takes.
  // The links that arrive at node n are arrivals[first_arrival[n]..first_arrival[n + 1]].
  first_arrival: List<u32>,
  arrivals: List<Link>,
}

// No link may pass through a core node. This returns none if too many arrive at one.
pub fn Core.new(size: CoreSize, links: [Link], segments: [u32]) -> Core? {
  var arrivals = links.list(), departures = links.list()
  first_arrival = group(edit arrivals, size, link => link.to)
  first_departure = group(edit departures, size, link => link.from)
  for node in 0..size {
    if first_arrival[node + 1] - first_arrival[node] > max_arrivals { return none }
  }

  // Of the links that end a shortest path, the chosen path's is then the first.
  parallel.parts(edit arrivals, first_arrival.map(at => Int(at)), (_, edit rivals) => {
    rivals.sort_with((a, b) => ties.is_chosen(a.piece.of(segments), b.piece.of(segments)))
  })

  width = links.map(link => u32(link.length)).sorted().get(links.size / 2) else 0
  var core = Core { size, first_arrival, arrivals }
  outward = Departures { first: first_departure, links: departures, width }
  core.fill_tables(outward, :narrow) catch TooNarrow(_) {
    core.fill_tables(outward, :wide) catch TooNarrow(_) { panic("any distance fits") }
  }

  core
}

// The links that leave node n are links[first[n]..first[n + 1]]. `width` is their median length.
data Departures { first: List<u32>, links: List<Link>, width: u32 }

type Format = narrow | wide
type TooNarrow {}

fn Core.fill_tables(edit self, departures: Departures, format: Format) fails TooNarrow {
  (size, first_arrival, arrivals) = (@size, @first_arrival[..], @arrivals[..])
  narrow_size = if format == :narrow { size } else { 0 }
  wide_size = size - narrow_size
  rows = size.round_up(lanes)
  var narrow = List.filled(rows * narrow_size, u16(0))
  var wide = List<Distance>.filled(rows * wide_size, 0)
  var last_links = List.filled(rows * size, u8(0))
  parallel.each_index(rows / lanes, band => {
    columns = distances_from(band * lanes, departures.first, departures.links, departures.width)
    if format == :narrow {
      copy_rows(narrowed(columns), edit narrow.chunk(band, lanes * narrow_size))
    }

    copy_rows(columns, edit wide.chunk(band, lanes * wide_size))
    copy_rows(
      choose_arrivals(columns, first_arrival, arrivals),
      edit last_links.chunk(band, lanes * size),
    )
  })

  (@narrow, @wide, @last_links) = (narrow, wide, last_links)
}

simd fn narrowed(columns: [Lanes]) -> List<[u16; lanes]> fails TooNarrow {
  var all = List.filled(columns.size, [u16(0); lanes]), longest = u32(0)
  for node, column in columns {
    for k in 0..lanes {
      longest = max(longest, if column[k] == far { 0 } else { column[k] })
    }

    for k in 0..lanes { all[node][k] = u16(min(column[k], narrow_far)) }
  }

  if longest >= narrow_far { fail TooNarrow {} }
  all
}

// Sorts the links by one of their nodes, and returns where each node's begin.
fn group(edit links: [Link], size: Size, node_of: fn(Link) -> u32) -> List<u32> {
  links.sort_by_int(link => Int(node_of(link)))
  List.filled_by(size + 1, node => u32(links.partition_point(link => node_of(link) < node)))
}

// Returns each node's distances from `first_source` and the nodes after it. Those are close
// together, so a search that's in order for one of them is nearly in order for the rest. A queued
// node's key is about the least of its distances that have improved, and each round takes the keys
// within `width` of the smallest.
simd fn distances_from(
  first_source: Int,
  first: [u32],
  departures: [Link],
  width: u32,
) -> List<Lanes> {
  size = first.size - 1
  var found = List<Lanes>.filled(size, [far; lanes]), keys = List.filled(size, not_queued)
  var queue = List.filled(size + 1, u32(0)), due = copy queue, queued = 0
  for source in first_source..min(first_source + lanes, size) {
    found[source][queued] = 0
    keys[source] = 0
    queue[queued] = u32(source)
    queued += 1
  }

  while queued > 0 {
    var least = not_queued, due_count = 0
    for node in queue[..queued] { least = min(least, keys[node]) }
    for at in 0..queued {
      node = queue[at]
      (due[due_count], queue[at - due_count]) = (node, node)
      due_count += Int(keys[node] <= least + width)
    }

    queued -= due_count
    for node in due[..due_count] {
      (here, key) = (found[node], min(replace(edit keys[node], not_queued), far))
      for link in departures[first[node]..first[Int(node) + 1]] {
        var there = found[link.to], gains = u32(0)
        for k in 0..lanes {
          gains |= if here[k] + link.length < there[k] { u32(1) << k } else { 0 }
        }

        for k in 0..lanes { there[k] = min(there[k], here[k] + link.length) }
        found[link.to] = there
        queue[queued] = link.to
        queued += Int((gains != 0) & (keys[link.to] == not_queued))
        keys[link.to] = min(keys[link.to], (key + link.length) | (not_queued * u32(gains == 0)))
      }
    }
  }

  found
}

simd fn choose_arrivals(distances: [Lanes], first: [u32], arrivals: [Link]) -> List<[u8; lanes]> {
  var all = List.filled(distances.size, [u8(0); lanes])
  for node, here in distances {
    var chosen = [u8(0); lanes]
    for position, link in reverse arrivals[first[node]..first[node + 1]] {
      (before, choice) = (distances[link.from], u8(position))
      for k in 0..lanes {
        chosen[k] = if before[k] + link.length == here[k] { choice } else { chosen[k] }
      }
    }

    all[node] = chosen
  }

  all
}

fn copy_rows<T: Plain>(columns: [[T; lanes]], edit rows: [T]) {
  for k in 0..rows.size / columns.size {
    for node, edit cell in rows.chunk(k, columns.size) { cell = columns[node][k] }
  }
}

// It's `far` if there's no path.
pub inline fn Core.distance(self, from: u32, to: u32) -> Distance {
  if @narrow.is_empty() { return @wide[from * @size + to] }

  distance = @narrow[from * @size + to]
  u32(distance) + u32(distance == narrow_far) * (far - narrow_far)
}

pub inline fn Core.prefetch_distance(self, from: u32, to: u32) {
  if @narrow.is_empty() {
    @wide.prefetch(from * @size + to)
  } else {
    @narrow.prefetch(from * @size + to)
  }
}

pub inline fn Core.prefetch_path(self, from: u32, to: u32) {
  for column in [from, to] { @last_links.prefetch(from * @size + column) }
  @arrivals.prefetch(@first_arrival[to])
}

// The last link of the chosen path between two different nodes, which has to exist.
pub inline fn Core.last_link(self, from: u32, to: u32) -> Link {
  @arrivals[@first_arrival[to] + @last_links[from * @size + to]]
}

// Calls `visit` with each piece of the chosen path, which has to exist, from the last to the first.
pub inline fn Core.walk_back(self, from: u32, to: u32, visit: fn(Piece)) {
  var here = to
  while here != from {
    link = @last_link(from, here)
    visit(link.piece)
    here = link.from
  }
}
