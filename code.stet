// A canonical Huffman code, which gives shorter codes to the numbers that are used more.

import cursor
import cursor/bits

// The codes of one length. They're the numbers from `first_code` up, and stand for the symbols
// whose ranks are `first_rank..end_rank`. The numbers below `first_code` are the starts of longer
// codes, so no code's value is as large as twice the number of symbols, however long the code is.
data Level { first_code: Int, first_rank: Int, end_rank: Int }

// A symbol that came up in the sample, and how often.
pub data Used { symbol: u32, count: u32 }

// Which of 64 symbols in a row were used, and how many were before those.
data Group { is_used: u64 = 0, used_before: u32 = 0 }

// Some nodes of Huffman's tree that have the same weight.
data Run { weight: Int, count: Int }

// A code for each of the symbols `0..size`. The most used symbol has rank 0, and the unused ones
// come last, in order. Most are unused, so their ranks are worked out and not stored.
pub type Code {
  pub readonly size: Size,
  pub readonly used: List<Used>,  // In order of their symbols.
  ranked: List<u32>,              // The used symbols, most used first.
  ranks: List<u32>,               // The rank of each of `used`.
  groups: List<Group>,
  levels: List<Level>,  // Indexed by length.
}

// `uses` says how often each symbol came up in a sample. One that never did still gets a code.
pub fn Code.new(uses: [u32]) -> Code {
  require uses.size <= 1 << 30

  var used = List<Used>(), groups = List<Group>()
  for first in 0..uses.size by 64 {
    var group = Group { used_before: u32(used.size) }
    for bit, count in uses[first..].first_items(64) {
      if count == 0 { continue }
      group.is_used |= u64(1) << bit
      used.push(Used { symbol: u32(first + bit), count })
    }

    groups.push(group)
  }

  var order = List.filled_by(used.size, at => u32(at))
  order.sort_by_int(at => -Int(used[at].count))
  var ranks = List.filled(used.size, u32(0))
  for rank, at in order { ranks[at] = u32(rank) }

  // The more different symbols a sample had, the likelier the next is to be a new one. So, as
  // Witten and Bell do, this shares about one more use for each of those among all of the symbols.
  weight_of_use = uses.size / max(used.size, 1)
  var weights = List<Run>()
  if used.size < uses.size {
    weights.push(Run { weight: 1, count: uses.size - used.size })
  }

  for at in reverse order {
    weights.push(Run { weight: Int(used[at].count) * weight_of_use + 1, count: 1 })
  }

  var levels = List<Level>(), nodes = 1, rank = 0
  for leaves in leaves_by_depth(weights) {
    levels.push(Level { first_code: nodes - leaves, first_rank: rank, end_rank: rank + leaves })
    nodes = 2 * (nodes - leaves)
    rank += leaves
  }

  ranked = order.map(at => used[at].symbol)
  Code { size: uses.size, used, ranked, ranks, groups, levels }
}

// Builds Huffman's tree for weights in rising order, and counts the leaves at each depth.
fn leaves_by_depth(leaves: [Run]) -> List<Int> {
  // Joins are made in rising order too, so the lightest nodes without a parent are always the next
  // leaves or the next joins. `single` is the weight of one that's waiting for its sibling.
  var joins = List<Run>(), taken = List<(Bool, Int)>(), single: Int? = none
  var next_leaf = 0, next_join = 0
  while next_leaf < leaves.size or next_join < joins.size {
    is_leaf = next_leaf < leaves.size
      and (next_join == joins.size or leaves[next_leaf].weight <= joins[next_join].weight)
    run = if is_leaf { leaves[next_leaf] } else { joins[next_join] }
    if is_leaf { next_leaf += 1 } else { next_join += 1 }
    taken.push((is_leaf, run.count))

    if single is some(weight) { joins.push(Run { weight: weight + run.weight, count: 1 }) }
    rest = run.count - Int(single is not none)
    if rest >= 2 { joins.push(Run { weight: 2 * run.weight, count: rest / 2 }) }
    single = if rest % 2 == 1 { run.weight } else { none }
  }

  // The root was taken last, and before it each depth's nodes in turn.
  var counts = List<Int>(), room = 0, room_below = 1
  for (is_leaf, count) in reverse taken {
    var left = count
    while left > 0 {
      if room == 0 {
        counts.push(0)
        room = replace(edit room_below, 0)
      }

      placed = min(left, room)
      if is_leaf { counts[counts.size - 1] += placed } else { room_below += 2 * placed }
      left -= placed
      room -= placed
    }
  }

  counts
}

fn Code.rank(self, symbol: u32) -> Int {
  group = @groups[symbol / 64]
  bit = u64(1) << (symbol % 64)
  used_before = Int(group.used_before) + (group.is_used & (bit - 1)).count_ones()
  if group.is_used & bit != 0 { @ranks[used_before] } else { @used.size + symbol - used_before }
}

fn Code.symbol(self, rank: Int) -> u32 {
  if rank < @used.size { return @ranked[rank] }

  // Counts the used symbols that have no more unused ones before them than this one has.
  unused_before = rank - @used.size

  // It's no fewer than those before the group of any smaller number, so a few jumps come close.
  var low = 0
  for _ in 0..3 { low = @groups[(unused_before + low) / 64].used_before }
  var left = min(8, @used.size - low)
  if @used.get(low + left) is some(next) and next.symbol - (low + left) <= unused_before {
    left = @used.size - low
  }

  while left > 0 {
    middle = low + left / 2
    low += Int(@used[middle].symbol - middle <= unused_before) * (left - left / 2)
    left /= 2
  }

  u32(unused_before + low)
}

fn Code.length_at(self, rank: Int) -> Size {
  @levels.partition_point(level => level.end_rank <= rank)
}

// The number of bits in a symbol's code.
pub fn Code.length(self, symbol: u32) -> Size { @length_at(@rank(symbol)) }

pub fn Code.write(self, symbol: u32, edit output: bits.Writer) {
  rank = @rank(symbol)
  length = @length_at(rank)
  level = @levels[length]

  // A writer takes 32 bits at a time, and any bits before a code's last 32 are zeros.
  for _ in 32..length { output.put(0, 1) }
  output.put(level.first_code + rank - level.first_rank, min(length, 32))
}

// Any bits begin with some symbol's code, so this returns none only if there are no symbols.
pub fn Code.read(self, edit input: bits.Reader) -> u32? fails cursor.Error {
  var code = 0
  for level in @levels {
    if code >= level.first_code { return @symbol(level.first_rank + code - level.first_code) }
    code = 2 * code + input.unsigned(1)
  }

  none
}
