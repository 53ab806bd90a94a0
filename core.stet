// The distances between all of the core's nodes, and the chosen paths between them.

part proofs/core

import parallel
import ./graph { Segment }
import ./groups { Groups, are_bounds }
import ./inspection { is_link }
import ./paths { Path, but_last, is_chosen, leads, length_of, wins_tie }
import ./roads { Distance, Link, Piece, far }
import ./ties
import ./ways { head, is_sought, is_within, stacked, stays_under }

// The tables of a core this large take up to 2 GB.
pub const max_size = 20_000
type CoreSize = Int where 0 <= it <= max_size

// The most links that can arrive at one node, since a byte says which a path takes.
const max_arrivals = 256

// The distances from this many nodes are worked out side by side.
const lanes = 16
type Lanes = [Distance; lanes]

const narrow_far = 0xffff  // What stands for `far` in 16 bits.
const not_queued = u32.max_value()

// The tables have a row for each start, and a column for each end.
pub type Core {
  pub readonly size: CoreSize,
  // The distances are in `narrow` if they all fit, and otherwise in `wide`.
  narrow: List<u16>,
  wide: List<Distance>,
  last_links: List<u8>,  // Which of the end's arrivals the chosen path takes.
  arrivals: Arrivals,
  pub readonly map: ProofOnly<List<Segment>>,
  pub readonly segments: ProofOnly<List<u32>>,
}
  claim @arrivals.fit(@map, @segments, @size) and every from in 0..@size { @has_row(from) }

// The links that arrive at node n are links[first[n]..first[n + 1]]. Of those that end a shortest
// path, the chosen path's is the first.
data Arrivals { first: List<u32>, links: List<Link> }

// The links are paths that pass no core node, and have every sought one between two.
pub spec fn are_across(map: [Segment], segments: [u32], links: [Link], size: Int) -> Bool {
  (every link in links { is_across(map, segments, link, size) }) and every from in 0..size {
    every to in 0..size {
      every path: Path {
        if from != to
            and is_sought(map, from, path.segments, to)
            and stays_under(map, path.segments, size) {
          any link in links { link.piece.path(segments) == path.segments }
        }
      }
    }
  }
}

pub spec fn is_across(map: [Segment], segments: [u32], link: Link, size: Int) -> Bool {
  is_link(map, segments, link)
    and max(link.from, link.to) < size
    and stays_under(map, link.piece.path(segments), size)
}

// This returns none if too many links arrive at one node.
pub fn Core.new(
  size: CoreSize,
  links: [Link],
  segments: [u32],
  map: ProofOnly<List<Segment>>,
) -> Core? {
  proved require are_across(map, segments, links, size)
  claim if result is some(core) {
    core.size == size and core.map == map and core.segments == segments
  }

  arrivals = try Arrivals.new(size, links, segments, map)
  leaving = Groups.new(links.map(link => link.from), size)
  width = links.map(link => u32(link.length)).sorted().get(links.size / 2) else 0
  outward = Departures { first: leaving.first, links: leaving.members.map(at => links[at]), width }
  tables =
    fill_tables(size, arrivals, outward, :narrow) else fill_tables(size, arrivals, outward, :wide)
  Tables { narrow, wide, last_links } = try take tables
  Core { size, narrow, wide, last_links, arrivals, map, segments: proof_only(segments) }
}

fn Arrivals.new(
  size: CoreSize,
  links: [Link],
  segments: [u32],
  map: ProofOnly<List<Segment>>,
) -> Arrivals? {
  proved require are_across(map, segments, links, size)
  claim if result is some(arrivals) { arrivals.fit(map, segments, size) }

  groups = Groups.new(links.map(link => link.to), size)
  var first = List.filled(1, u32(0)), all = List<Link>()
  for node in 0..size {
    invariant are_bounds(first, node, all.size) and first[node] == all.size
    invariant every done in 0..node {
      are_rivals(map, segments, size, done, all[first[done]..first[done + 1]])
    }

    unsorted = groups.members[groups.first[node]..groups.first[node + 1]].map(at => links[at])
    if unsorted.size > max_arrivals { return none }

    rivals = try in_tie_order(unsorted, segments)
    proof are_all_rivals(map, segments, links, size, node, rivals)
    all.extend(rivals)
    first.push(u32(all.size))
  }

  Arrivals { first, links: all }
}

// The rule for ties can't order two paths if one ends with the other, and then this returns none.
fn in_tie_order(take links: List<Link>, segments: [u32]) -> List<Link>? {
  claim if result is some(sorted) {
    is_permutation(sorted, old links) and are_in_order(segments, sorted)
  }

  links.sort_with((a, b) => ties.comes_first(a.piece.of(segments), b.piece.of(segments)))
  for at in 1..links.size {
    (a, b) = (links[at - 1].piece.of(segments), links[at].piece.of(segments))
    if a != b and not ties.comes_first(a, b) { return none }
  }

  prove every b in 0..links.size {
    every a in 0..b { comes_first(segments, links[a], links[b]) }
  } by {
    stays_first(segments, links, a, b)
  }

  links
}

// The links that leave node n are links[first[n]..first[n + 1]]. `width` is their median length.
data Departures { first: List<u32>, links: List<Link>, width: u32 }

type Format = narrow | wide

data Tables { narrow: List<u16>, wide: List<Distance>, last_links: List<u8> }

// Returns none if a distance doesn't fit the format.
fn fill_tables(
  size: CoreSize,
  arrivals: Arrivals,
  departures: Departures,
  format: Format,
) -> Tables? {
  claim if result is some(tables) {
    every from in 0..size {
      has_row(arrivals, size, from, tables.narrow, tables.wide, tables.last_links, from * size)
    }
  }

  band_size = lanes * size
  narrow_size = if format == :narrow { band_size } else { 0 }
  wide_size = band_size - narrow_size
  bands = size.ceil_div(lanes)
  var narrow = List.filled(bands * narrow_size, u16(0))
  var wide = List<Distance>.filled(bands * wide_size, 0)
  var last_links = List.filled(bands * band_size, u8(0)), fits = List.filled(bands, false)
  parallel.each_index(bands, band => {
    invariant every done in 0..band {
      not fits[done]
        or has_band(
          arrivals,
          size,
          done * lanes,
          band_of(narrow, done, narrow_size),
          band_of(wide, done, wide_size),
          band_of(last_links, done, band_size),
        )
    }

    columns = distances_from(band * lanes, departures.first, departures.links, departures.width)
    fits[band] = fill_band(
      size,
      band * lanes,
      columns,
      arrivals,
      edit narrow.chunk(band, narrow_size),
      edit wide.chunk(band, wide_size),
      edit last_links.chunk(band, band_size),
    )
  })

  if fits.has(false) { return none }
  prove every from in 0..size {
    has_row(arrivals, size, from, narrow, wide, last_links, from * size)
  } by {
    is_in_band(arrivals, size, from, narrow, wide, last_links, bands, narrow_size)
  }

  Tables { narrow, wide, last_links }
}

// One of `narrow` and `wide` is empty. This returns false if a distance doesn't fit the other.
fn fill_band(
  size: CoreSize,
  first_source: Int,
  columns: [Lanes],
  arrivals: Arrivals,
  edit narrow: [u16],
  edit wide: [Distance],
  edit last_links: [u8],
) -> Bool {
  proved require size > 0
    and last_links.size == lanes * size
    and narrow.size + wide.size == lanes * size
    and min(narrow.size, wide.size) == 0
  require columns.size == size
  claim if result {
    has_band(arrivals, size, first_source, narrow, wide, last_links)
  }

  choices = choose_arrivals(columns, first_source, arrivals) else panic("a distance is wrong")
  copy_rows(choices, edit last_links)
  if narrow.is_empty() {
    copy_rows(columns, edit wide)
  } else {
    copy_rows(narrowed(columns) else return false, edit narrow)
  }

  prove every k in 0..lanes {
    has_row(arrivals, size, first_source + k, narrow, wide, last_links, k * size)
  } by {
    prove distances_at(narrow, wide, k * size, size) == distances_in(columns, k)
  }

  true
}

simd fn narrowed(columns: [Lanes]) -> List<[u16; lanes]>? {
  claim if result is some(all) {
    all.size == columns.size and every node, column in columns {
      every k in 0..lanes { widened(all[node][k]) == column[k] }
    }
  }

  var all = List.filled(columns.size, [u16(0); lanes]), longest = u32(0)
  for node, column in columns {
    spec before = longest
    var short = [u16(0); lanes]
    for k in 0..lanes {
      invariant longest >= before
        and every done in 0..k { column[done] == far or column[done] <= longest }

      longest = max(longest, if column[k] == far { 0 } else { column[k] })
    }

    for k in 0..lanes { short[k] = u16(min(column[k], narrow_far)) }
    all[node] = short
  }

  if longest >= narrow_far { none } else { all }
}

// Returns each node's distances from `first_source` and the nodes after it. Those are close
// together, so a search that's in order for one of them is nearly in order for the rest. A queued
// node's key is about the least of its distances that have improved, and each round takes the keys
// within `width` of the smallest.
simd fn distances_from(
  first_source: Int,
  first: [u32],
  departures: [Link],
  width: u32,
) -> List<Lanes> {
  size = first.size - 1
  var found = List<Lanes>.filled(size, [far; lanes]), keys = List.filled(size, not_queued)
  var queue = List.filled(size + 1, u32(0)), due = copy queue, queued = 0
  for source in first_source..min(first_source + lanes, size) {
    found[source][queued] = 0
    keys[source] = 0
    queue[queued] = u32(source)
    queued += 1
  }

  while queued > 0 {
    var least = not_queued, due_count = 0
    for node in queue[..queued] { least = min(least, keys[node]) }
    for at in 0..queued {
      node = queue[at]
      (due[due_count], queue[at - due_count]) = (node, node)
      due_count += Int(keys[node] <= least + width)
    }

    queued -= due_count
    for node in due[..due_count] {
      (here, key) = (found[node], min(replace(edit keys[node], not_queued), far))
      for link in departures[first[node]..first[Int(node) + 1]] {
        var there = found[link.to], gains = u32(0)
        for k in 0..lanes {
          gains |= if here[k] + link.length < there[k] { u32(1) << k } else { 0 }
        }

        for k in 0..lanes { there[k] = min(there[k], here[k] + link.length) }
        found[link.to] = there
        queue[queued] = link.to
        queued += Int((gains != 0) & (keys[link.to] == not_queued))
        keys[link.to] = min(keys[link.to], (key + link.length) | (not_queued * u32(gains == 0)))
      }
    }
  }

  found
}

// This also checks that each distance is what its node's best arrival gives, and returns none if
// not. So the proofs needn't follow `distances_from`.
simd fn choose_arrivals(
  distances: [Lanes],
  first_source: Int,
  arrivals: Arrivals,
) -> List<[u8; lanes]>? {
  claim if result is some(all) {
    all.size == distances.size and every k in 0..lanes {
      is_row(arrivals, first_source + k, distances_in(distances, k), choices_in(all, k))
    }
  }

  var all = List.filled(distances.size, [u8(0); lanes])
  for node, here in distances {
    invariant every done in 0..node {
      every k in 0..lanes {
        is_cell(
          arrivals.at(done),
          done == first_source + k,
          distances_in(distances, k),
          distances[done][k],
          all[done][k],
        )
      }
    }

    rivals = arrivals.links[arrivals.first[node]..arrivals.first[node + 1]]
    var chosen = [u8(0); lanes], least = [far; lanes]
    for position, link in reverse rivals {
      invariant every k in 0..lanes {
        has_seen(rivals, position, distances_in(distances, k), here[k], least[k], chosen[k])
      }

      (before, choice) = (distances[link.from], u8(position))
      for k in 0..lanes {
        chosen[k] = if before[k] + link.length == here[k] { choice } else { chosen[k] }
      }

      for k in 0..lanes { least[k] = min(least[k], before[k] + link.length) }
    }

    if 0 <= node - first_source < lanes { least[node - first_source] = 0 }
    for k in 0..lanes {
      if least[k] != here[k] { return none }
    }

    all[node] = chosen
  }

  all
}

fn copy_rows<T: Plain>(columns: [[T; lanes]], edit rows: [T]) {
  proved require rows.size == lanes * columns.size
  claim every k in 0..lanes {
    every node, column in columns { identical(rows[k * columns.size + node], column[k]) }
  }

  for k in 0..lanes {
    for node, edit cell in rows.chunk(k, columns.size) { cell = columns[node][k] }
  }
}

// It's `far` if there's no path.
pub inline fn Core.distance(self, from: u32, to: u32) -> Distance {
  claim result == @distance_of(from, to)

  if @narrow.is_empty() { return @wide[from * @size + to] }

  distance = @narrow[from * @size + to]
  u32(distance) + u32(distance == narrow_far) * (far - narrow_far)
}

pub inline fn Core.prefetch_distance(self, from: u32, to: u32) {
  if @narrow.is_empty() {
    @wide.prefetch(from * @size + to)
  } else {
    @narrow.prefetch(from * @size + to)
  }
}

pub inline fn Core.prefetch_path(self, from: u32, to: u32) {
  for column in [from, to] { @last_links.prefetch(from * @size + column) }
  @arrivals.links.prefetch(@arrivals.first[to])
}

// The last link of the chosen path between two different nodes, which has to exist.
pub inline fn Core.last_link(self, from: u32, to: u32) -> Link {
  claim result == @link_of(from, to)

  @arrivals.links[@arrivals.first[to] + @last_links[from * @size + to]]
}

// Adds each piece of the chosen path, which has to exist, from the last to the first.
pub inline fn Core.walk_back(self, from: u32, to: u32, edit pieces: List<Piece>) {
  claim (old pieces).is_prefix_of(pieces)
  claim if @joins(from, to) {
    stacked(:down, pieces[old pieces.size..], @segments) == @path(from, to)
  }

  var here = to
  while here != from {
    invariant if @joins(from, to) {
      @joins(from, here)
        and @path(from, to)
          == @path(from, here) + stacked(:down, pieces[old pieces.size..], @segments)
    }

    link = @last_link(from, here)
    proof if @joins(from, here) { @steps_back(from, here) }
    pieces.push(link.piece)
    here = link.from
  }
}

pub spec fn Core.distance_of(self, from: Int, to: Int) -> Int {
  claim 0 <= result <= far

  distance_at(@narrow, @wide, from * @size + to)
}

pub spec fn Core.joins(self, from: Int, to: Int) -> Bool {
  0 <= from < @size and 0 <= to < @size and @distance_of(from, to) < far
}

// The path that the tables spell.
pub spec fn Core.path(self, from: Int, to: Int) -> [u32] {
  decreases @distance_of(from, to)

  link = @link_of(from, to)
  if from == to or @distance_of(from, link.from) >= @distance_of(from, to) { return [] }
  @path(from, link.from) + link.piece.path(@segments)
}

// If the tables have a distance, their path is that long.
pub proof fn Core.is_sound(self, from: Int, to: Int) {
  require @joins(from, to)
  decreases @distance_of(from, to)
  claim ways.is_way(@map, from, @path(from, to), to, @distance_of(from, to))

  @reads_cell(from, to)
  if from != to {
    spec link = @link_of(from, to)
    @is_sound(from, link.from)
    ways.add_up(@map, from, @path(from, link.from), link.from, link.piece.path(@segments), to)
  }
}

// They spell every sought path.
pub proof fn Core.is_complete(self, from: Int, path: [u32], to: Int) {
  require 0 <= from < @size and 0 <= to < @size and is_sought(@map, from, path, to)
  decreases path.size
  claim @joins(from, to)
    and @path(from, to) == path
    and @distance_of(from, to) == length_of(@map, path)

  @reads_cell(from, to)
  if from != to {
    spec parts = ways.split(@map, :down, path, from, @size)
    ways.splits_at(@map, :down, to, path, from, @size)
    @is_complete(from, parts.upper, parts.middle)
    @ends_alike(from, parts.upper, parts.middle, parts.lower, to)
  }
}
