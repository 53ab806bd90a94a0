// A canonical Huffman code, which gives shorter codes to the numbers that are used more.

import cursor
import cursor/bits

// The codes of one length. They're the numbers from `first_code` up, and stand for the symbols
// whose ranks are `first_rank..end_rank`. The numbers below `first_code` are the starts of longer
// codes, so no code's value is as large as twice the number of symbols, however long the code is.
data Level { first_code: Int, first_rank: Int, end_rank: Int }

// A code for each of the symbols `0..uses.size`.
pub type Code {
  pub readonly uses: List<u32>,
  ranked: List<u32>,    // The symbols, most used first.
  ranks: List<u32>,     // Each symbol's position in `ranked`.
  levels: List<Level>,  // Indexed by length.
}

// `uses` says how often each symbol came up in a sample. One that never did still gets a code.
pub fn Code.new(take uses: List<u32>) -> Code {
  require uses.size <= 1 << 30

  var ranked = List.filled_by(uses.size, symbol => u32(symbol))
  ranked.sort_by_int(symbol => -Int(uses[symbol]))
  var ranks = List.filled(uses.size, u32(0))
  for rank, symbol in ranked { ranks[symbol] = u32(rank) }

  // The more different symbols a sample had, the likelier the next is to be a new one. So, as
  // Witten and Bell do, this shares about one more use for each of those among all of the symbols.
  weight_of_use = uses.size / max(uses.count(n => n > 0), 1)
  weights = ranked.reversed().map(symbol => Int(uses[symbol]) * weight_of_use + 1)

  var levels = List<Level>(), nodes = 1, rank = 0
  for leaves in leaves_by_depth(weights) {
    levels.push(Level { first_code: nodes - leaves, first_rank: rank, end_rank: rank + leaves })
    nodes = 2 * (nodes - leaves)
    rank += leaves
  }

  Code { uses, ranked, ranks, levels }
}

// Builds Huffman's tree for weights in rising order, and counts the leaves at each depth.
fn leaves_by_depth(weights: [Int]) -> List<Int> {
  if weights.is_empty() { return [] }

  // The nodes are the leaves and then the joins, which are also made in rising order. So the
  // lightest node without a parent is always the next leaf or the next join.
  node_count = 2 * weights.size - 1
  var nodes = weights.list(), parents = List.filled(node_count, 0)
  var next_leaf = 0, next_join = weights.size
  for join in weights.size..node_count {
    var weight = 0
    for _ in 0..2 {
      is_leaf =
        next_leaf < weights.size and (next_join == join or nodes[next_leaf] <= nodes[next_join])
      child = if is_leaf { next_leaf } else { next_join }
      if is_leaf { next_leaf += 1 } else { next_join += 1 }
      parents[child] = join
      weight += nodes[child]
    }

    nodes.push(weight)
  }

  var depths = List.filled(node_count, 0), leaves = List<Int>()
  for node in reverse 0..node_count - 1 { depths[node] = depths[parents[node]] + 1 }
  for depth in depths[..weights.size] {
    leaves.grow_to(depth + 1, 0)
    leaves[depth] += 1
  }

  leaves
}

// The number of bits in a symbol's code.
pub fn Code.length(self, symbol: u32) -> Size {
  @levels.partition_point(level => level.end_rank <= @ranks[symbol])
}

pub fn Code.write(self, symbol: u32, edit output: bits.Writer) {
  length = @length(symbol)
  level = @levels[length]

  // A writer takes 32 bits at a time, and any bits before a code's last 32 are zeros.
  for _ in 32..length { output.put(0, 1) }
  output.put(level.first_code + @ranks[symbol] - level.first_rank, min(length, 32))
}

// Any bits begin with some symbol's code, so this returns none only if there are no symbols.
pub fn Code.read(self, edit input: bits.Reader) -> u32? fails cursor.Error {
  var code = 0
  for level in @levels {
    if code >= level.first_code { return @ranked[level.first_rank + code - level.first_code] }
    code = 2 * code + input.unsigned(1)
  }

  none
}
