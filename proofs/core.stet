// Why the core's tables spell the chosen paths.

part of core

spec fn Arrivals.at(self, node: Int) -> [Link] {
  first = @first.get(node) else return []
  end = @first.get(node + 1) else return []
  if first <= end <= @links.size { @links[first..end] } else { [] }
}

spec fn Arrivals.fit(self, map: [Segment], segments: [u32], size: Int) -> Bool {
  are_bounds(@first, size, @links.size)
    and every node in 0..size { are_rivals(map, segments, size, node, @at(node)) }
}

// These are all the links that arrive at a node, in the order of the rule for ties.
spec fn are_rivals(map: [Segment], segments: [u32], size: Int, node: Int, links: [Link]) -> Bool {
  opaque

  are_in_order(segments, links)
    and (every link in links { link.to == node and is_across(map, segments, link, size) })
    and every from in 0..size {
      every path: Path {
        if from != node
            and is_sought(map, from, path.segments, node)
            and stays_under(map, path.segments, size) {
          any link in links { link.piece.path(segments) == path.segments }
        }
      }
    }
}

spec fn comes_first(segments: [u32], a: Link, b: Link) -> Bool {
  a.piece.path(segments) == b.piece.path(segments)
    or wins_tie(a.piece.path(segments), b.piece.path(segments))
}

spec fn are_in_order(segments: [u32], links: [Link]) -> Bool {
  every b in 0..links.size {
    every a in 0..b { comes_first(segments, links[a], links[b]) }
  }
}

proof fn stays_first(segments: [u32], links: [Link], a: Int, b: Int) {
  require 0 <= a < b < links.size
    and every at in 1..links.size { comes_first(segments, links[at - 1], links[at]) }
  decreases b
  claim comes_first(segments, links[a], links[b])

  if a < b - 1 {
    stays_first(segments, links, a, b - 1)
    wins_on(
      links[a].piece.path(segments),
      links[b - 1].piece.path(segments),
      links[b].piece.path(segments),
    )
  }
}

proof fn wins_on(a: [u32], b: [u32], c: [u32]) {
  decreases a.size
  claim if wins_tie(a, b) and wins_tie(b, c) { wins_tie(a, c) }

  if a.size > 0 { wins_on(but_last(a), but_last(b), but_last(c)) }
}

proof fn wins_after(first: [u32], a: [u32], other: [u32], b: [u32]) {
  require wins_tie(a, b)
  decreases a.size
  claim wins_tie(first + a, other + b)

  if a.last() == b.last() { wins_after(first, but_last(a), other, but_last(b)) }
}

proof fn are_all_rivals(
  map: [Segment],
  segments: [u32],
  links: [Link],
  size: Int,
  node: Int,
  rivals: [Link],
) {
  require are_across(map, segments, links, size)
    and are_in_order(segments, rivals)
    and 0 <= node < size
  require every link in rivals { link.to == node and is_across(map, segments, link, size) }
  require every link in links { link.to != node or rivals.has(link) }
  claim are_rivals(map, segments, size, node, rivals)
}

// ## The tables

spec fn widened(distance: Int) -> Int {
  if distance == narrow_far { far } else { distance }
}

spec fn distance_at(narrow: [u16], wide: [Distance], at: Int) -> Int {
  if narrow.is_empty() { wide.get(at) else far } else { widened(narrow.get(at) else narrow_far) }
}

spec fn distances_at(narrow: [u16], wide: [Distance], first: Int, size: Int) -> [Int] {
  range_list(0, size).map(to => distance_at(narrow, wide, first + to))
}

spec fn choices_at(last_links: [u8], first: Int, size: Int) -> [Int] {
  range_list(0, size).map(to => Int(last_links.get(first + to) else 0))
}

spec fn distances_in(columns: [Lanes], k: Int) -> [Int] {
  columns.map(column => Int(column.get(k) else 0))
}

spec fn choices_in(columns: [[u8; lanes]], k: Int) -> [Int] {
  columns.map(column => Int(column.get(k) else 0))
}

spec fn by_way_of(link: Link, row: [Int]) -> Int { (row.get(link.from) else far) + link.length }

// No link gives less than `distance`, and `choice` is the first that gives as much.
spec fn is_cell(rivals: [Link], is_source: Bool, row: [Int], distance: Int, choice: Int) -> Bool {
  opaque

  if is_source { distance == 0 } else { has_seen(rivals, 0, row, distance, distance, choice) }
}

spec fn has_seen(
  rivals: [Link],
  first: Int,
  row: [Int],
  distance: Int,
  least: Int,
  choice: Int,
) -> Bool {
  least <= far
    and (every at, link in rivals { at < first or least <= by_way_of(link, row) })
    and (least == far or any at, link in rivals { at >= first and least == by_way_of(link, row) })
    and every at, link in rivals {
      if at >= first and by_way_of(link, row) == distance {
        0 <= choice <= at and by_way_of(rivals[choice], row) == distance
      }
    }
}

spec fn is_row(arrivals: Arrivals, source: Int, row: [Int], choices: [Int]) -> Bool {
  opaque

  choices.size == row.size and every node, distance in row {
    is_cell(arrivals.at(node), node == source, row, distance, choices[node])
  }
}

spec fn has_row(
  arrivals: Arrivals,
  size: Int,
  source: Int,
  narrow: [u16],
  wide: [Distance],
  last_links: [u8],
  first: Int,
) -> Bool {
  is_row(
    arrivals,
    source,
    distances_at(narrow, wide, first, size),
    choices_at(last_links, first, size),
  )
}

spec fn Core.has_row(self, from: Int) -> Bool {
  has_row(@arrivals, @size, from, @narrow, @wide, @last_links, from * @size)
}

spec fn has_band(
  arrivals: Arrivals,
  size: Int,
  first_source: Int,
  narrow: [u16],
  wide: [Distance],
  last_links: [u8],
) -> Bool {
  opaque

  every k in 0..lanes {
    has_row(arrivals, size, first_source + k, narrow, wide, last_links, k * size)
  }
}

spec fn band_of<T: Exact>(table: [T], band: Int, size: Int) -> [T] {
  if 0 <= band * size <= band * size + size <= table.size {
    table[band * size..band * size + size]
  } else {
    []
  }
}

proof fn is_in_band(
  arrivals: Arrivals,
  size: Int,
  from: Int,
  narrow: [u16],
  wide: [Distance],
  last_links: [u8],
  bands: Int,
  narrow_size: Int,
) {
  spec band = from / lanes
  spec k = from % lanes
  spec wide_size = lanes * size - narrow_size
  spec narrow_band = band_of(narrow, band, narrow_size)
  spec wide_band = band_of(wide, band, wide_size)
  spec links_band = band_of(last_links, band, lanes * size)

  require 0 <= from < size and band < bands and (narrow_size == 0 or wide_size == 0)
  require narrow.size == bands * narrow_size
    and wide.size == bands * wide_size
    and last_links.size == bands * (lanes * size)
  require has_band(arrivals, size, band * lanes, narrow_band, wide_band, links_band)

  claim has_row(arrivals, size, from, narrow, wide, last_links, from * size)

  prove from * size == band * (lanes * size) + k * size
    and 0 <= k * size
    and k * size + size <= lanes * size
}

// ## The paths

spec fn Core.choice_of(self, from: Int, to: Int) -> Int {
  @last_links.get(from * @size + to) else 0
}

spec fn Core.link_of(self, from: Int, to: Int) -> Link {
  at = (@arrivals.first.get(to) else 0) + @choice_of(from, to)
  @arrivals.links.get(at) else Link { from: 0, to: 0, length: 0, piece: Piece {} }
}

proof fn Core.reads_cell(self, from: Int, to: Int) {
  require 0 <= from < @size and 0 <= to < @size

  spec rivals = @arrivals.at(to)
  spec distance = @distance_of(from, to)
  spec choice = @choice_of(from, to)
  claim every link in rivals { link.to == to and is_across(@map, @segments, link, @size) }
  claim from != to or distance == 0
  claim from == to or every at, link in rivals {
    distance <= @distance_of(from, link.from) + link.length
      and (distance < @distance_of(from, link.from) + link.length or choice <= at)
  }

  claim from == to
    or distance == far
    or (rivals.get(choice) == @link_of(from, to)
      and distance == @distance_of(from, rivals[choice].from) + rivals[choice].length)

  spec row = distances_at(@narrow, @wide, from * @size, @size)
  prove is_cell(rivals, to == from, row, distance, choice)
}

proof fn Core.steps_back(self, from: Int, to: Int) {
  require @joins(from, to) and from != to

  spec link = @link_of(from, to)
  claim link.to == to
    and is_across(@map, @segments, link, @size)
    and link.length > 0
    and @joins(from, link.from)
  claim @distance_of(from, to) == @distance_of(from, link.from) + link.length
  claim @path(from, to) == @path(from, link.from) + link.piece.path(@segments)

  @reads_cell(from, to)
}

// A sought path is the tables' as far as `middle`, and then one link.
proof fn Core.ends_alike(self, from: Int, start: [u32], middle: Int, last: [u32], to: Int) {
  require 0 <= to < @size
    and from != to
    and middle != to
    and is_sought(@map, from, start + last, to)
  require @joins(from, middle)
    and @path(from, middle) == start
    and is_sought(@map, middle, last, to)
    and stays_under(@map, last, @size)
  claim @joins(from, to)
    and @path(from, to) == start + last
    and @distance_of(from, to) == length_of(@map, start + last)

  spec (rivals, link) = (@arrivals.at(to), @link_of(from, to))
  @reads_cell(from, to)
  @is_sound(from, middle)
  ways.add_up(@map, from, start, middle, last, to)
  prove every each in rivals { each.piece.path(@segments) != last or each.from == middle } by {
    if each.piece.path(@segments) == last {
      ways.has_its_ends(@map, :up, middle, last, to, each.from, to)
    }
  }

  prove any each in rivals { each.piece.path(@segments) == last }
  prove @distance_of(from, to) <= length_of(@map, start + last)
  @is_sound(from, to)
  @steps_back(from, to)
  ways.is_best(@map, from, start + last, @path(from, to), to)
  prove link.piece.path(@segments) == last or wins_tie(link.piece.path(@segments), last)
  if link.piece.path(@segments) == last {
    ways.has_its_ends(@map, :up, middle, last, to, link.from, to)
  } else {
    wins_after(@path(from, link.from), link.piece.path(@segments), start, last)
  }
}
