// Networks and trips for the tests.

import crc
import random
import ./graph { Graph, Segment }
import ./network { Network }
import ./plain

pub fn one_way(from: Int, to: Int, length: Int = 1) -> Segment {
  Segment { from: u32(from), to: u32(to), length: u32(length) }
}

pub fn two_way(a: Int, b: Int, length: Int) -> List<Segment> {
  [one_way(a, b, length), one_way(b, a, length)]
}

// Two-way streets through `size` junctions, from `first` on. `length` is given each one's position.
pub fn straight_road(first: Int, size: Int, length: fn(Int) -> Int) -> List<Segment> {
  List.filled_by(size - 1, k => two_way(first + k, first + k + 1, length(k))).flatten()
}

// A tiny network has so few junctions and lengths that a generated one is full of ties, parallel
// segments, loops and dead ends.
pub const tiny_size = 5
pub type TinyJunction = u32 where it < tiny_size

pub table TinyLength | units: u32 {
  one                | 1
  two                | 2
  three              | 3
  huge               | 0xffff_ffff
}

pub data TinyRoad { from: TinyJunction, to: TinyJunction, length: TinyLength }
pub type TinyRoads = List<TinyRoad> where it.size <= 20

pub fn tiny_network(roads: TinyRoads) -> Network {
  segments = roads.map(road => Segment { from: road.from, to: road.to, length: road.length.units })
  Network.new(tiny_size, segments)
}

// The longest that a segment of a town can be. With `equal`, nearly every path has a tie.
pub table Lengths | longest: Int {
  equal           | 1
  close           | 3
  varied          | 1000
  long            | 0x1000_0000  // Only some paths fit in the hierarchy's distances.
  huge            | 0xffff_ffff
}

// A square grid that lacks a tenth of its segments, and has a few more between any two junctions.
// The segments are numbered at random.
pub fn town(side: Size, lengths: Lengths, edit rng: random.Rng) -> Network {
  var pairs = List<(Int, Int)>()
  for here in 0..side * side {
    if here % side > 0 { pairs.extend([(here, here - 1), (here - 1, here)]) }
    if here >= side { pairs.extend([(here, here - side), (here - side, here)]) }
  }

  pairs.retain(_ => rng.chance(0.9))
  for _ in 0..3 { pairs.push((rng.below(side * side), rng.below(side * side))) }
  rng.shuffle(edit pairs)
  segments = pairs.map(((from, to)) => {
    Segment { from: u32(from), to: u32(to), length: u32(1 + rng.below(lengths.longest)) }
  })

  Network.new(side * side, segments)
}

// A town whose roads are split at up to three bends. Some are one-way, and a few are dead ends,
// come back to where they began, or run beside another. One ring of bends is joined to nothing.
pub fn winding_town(side: Size, lengths: Lengths, edit rng: random.Rng) -> Network {
  var ends = List<(Int, Int)>(), count = side * side + 1
  ends.push((side * side, side * side))
  for here in 0..side * side {
    if here % side > 0 {
      ends.grow_by([0, 1, 1, 1, 1, 1, 1, 2][rng.below(8)], (here, here - 1))
    }

    if here >= side {
      ends.push(if rng.chance(0.5) { (here, here - side) } else { (here - side, here) })
    }

    if rng.chance(0.05) { ends.push((here, here)) }
    if rng.chance(0.1) {
      ends.push((here, count))
      count += 1
    }
  }

  var pairs = List<(Int, Int)>()
  for (start, end) in ends {
    (bends, is_two_way) = (rng.below(4), rng.chance(0.8))
    stops = List.filled(1, start) + List.filled_by(bends, k => count + k) + [end]
    count += bends
    for k in 0..=bends {
      pairs.push((stops[k], stops[k + 1]))
      if is_two_way { pairs.push((stops[k + 1], stops[k])) }
    }
  }

  var numbers = List.filled_by(count, junction => u32(junction))
  rng.shuffle(edit numbers)
  rng.shuffle(edit pairs)
  Network.new(count, pairs.map(((from, to)) => {
    Segment { from: numbers[from], to: numbers[to], length: u32(1 + rng.below(lengths.longest)) }
  }))
}

// Two blocks of two-way streets, all of the same length. Segment 2k runs right or down, and segment
// 2k + 1 is the way back.
//
//     0 --0-- 1 --2-- 2
//     |       |       |
//     8       10      12
//     |       |       |
//     3 --4-- 4 --6-- 5
pub fn two_blocks() -> Network {
  streets: List<(u32, u32)> = [(0, 1), (1, 2), (3, 4), (4, 5), (0, 3), (1, 4), (2, 5)]
  segments = streets.flat_map(((a, b)) => {
    [Segment { from: a, to: b, length: 100 }, Segment { from: b, to: a, length: 100 }]
  })

  Network.new(6, segments)
}

// Puts a correct header and checksum around any counts, as a saved codebook for the two blocks.
pub fn sealed_counts(counts: [u8]) -> List<u8> {
  var saved = concat(["DTR1", two_blocks().graph.fingerprint.le_bytes(), counts])
  saved.put_le32(crc.crc32(0, saved))
  saved
}

// The segments of README.md's example, which has three junctions, and the sample that it's trained
// on.
pub const readme_segments: List<Segment> = [
  Segment { from: 0, to: 1, length: 40 },
  Segment { from: 1, to: 2, length: 30 },
  Segment { from: 0, to: 2, length: 90 },
  Segment { from: 1, to: 0, length: 40 },
]

pub const readme_sample: List<List<u32>> = [[0, 1], [0, 3, 2]]

pub fn readme_network() -> Network { Network.new(3, readme_segments) }

// Starts on any segment, and takes the exits that `turns` picks, until they run out or a dead end.
pub fn wander(graph: Graph, turns: [u8]) -> List<u32> {
  var trip = List<u32>(), choices = List.filled_by(graph.segments.size, number => u32(number))
  for turn in turns {
    if choices.is_empty() { break }
    number = choices[Int(turn) % choices.size]
    trip.push(number)
    choices = graph.exits_of(graph.segments[number].to).map(exit => exit.segment)
  }

  trip
}

// Drives by shortest paths to a few junctions in turn, and takes a turn at random after each.
pub fn errands(graph: Graph, edit rng: random.Rng) -> List<u32> {
  var trip = List<u32>(), here = u32(rng.below(graph.junction_count))
  for _ in 0..rng.between(1, 4) {
    distances = plain.distances_from(graph.segments, here)
    stop = u32(rng.below(graph.junction_count))
    trip.append(plain.chosen_path(graph.segments, distances, stop) else continue)
    exit = rng.choice(graph.exits_of(stop)) else break
    trip.push(exit.segment)
    here = exit.to
  }

  trip
}

// A square grid of two-way streets. `length` is given the lower of the junctions that each joins.
pub fn grid(side: Size, length: fn(Int) -> u32) -> List<Segment> {
  var segments = List<Segment>()
  for here in 0..side * side {
    for (has_neighbor, step) in [(here % side < side - 1, 1), (here / side < side - 1, side)] {
      if not has_neighbor { continue }
      street = Segment { from: u32(here), to: u32(here + step), length: length(here) }
      segments.extend([street, Segment { ..street, from: street.to, to: street.from }])
    }
  }

  segments
}

// Returns the text of a call's failure, or none if it succeeds.
pub fn message_of<E: Shown>(call: fn() fails E) -> Text? {
  call() catch problem { return "{problem}" }
  none
}
