fn Code.lengths(self) -> List<Int> { List.filled_by(@size(), symbol => @length(u32(symbol))) }

fn Code.encode(self, symbols: [u32]) -> List<u8> {
  var output = Writer.new()
  for symbol in symbols { @write(symbol, edit output) }
  output.finish()
}

fn expect_every_symbol_back(code: Code) {
  symbols = List.filled_by(code.size(), symbol => u32(symbol))
  encoded = code.encode(symbols)
  var input = Reader.new(encoded)
  for symbol in symbols { expect code.read(edit input) == symbol }
  expect input.position == code.lengths().sum()
}

test "a code, worked by hand" {
  // Symbol 1 is 1, symbol 3 is 01, symbol 0 is 000 and symbol 2 is 001.
  code = Code.new([1, 20, 0, 5])
  expect code.lengths() == [3, 1, 3, 2]
  expect code.encode([1, 3, 0, 2]) == [0b1_01_000_00, 0b1_0000000]
}

test "with no sample, the codes are as even as they can be" {
  expect Code.new(List.filled(1024, u32(0))).lengths().all(length => length == 10)
  expect Code.new([0, 0, 0]).lengths() == [1, 2, 2]
  expect Code.new([0]).lengths() == [0]
}

test "a code without symbols reads nothing" {
  var input = Reader.new([0])
  expect Code.new([]).read(edit input) is none
}

test "every symbol is read back" (uses: List<u32>) { expect_every_symbol_back(Code.new(uses)) }

test "a symbol that's used more never has a longer code" (uses: List<u32>) {
  lengths = Code.new(uses).lengths()
  for a in 0..uses.size {
    for b in 0..uses.size {
      if uses[a] > uses[b] { expect lengths[a] <= lengths[b] }
    }
  }
}

test "the tree is as good as joining the two lightest weights each time" (sample: List<u16>) {
  weights = sample.map(n => Int(n) + 1).sorted()
  var pile = copy weights, best_cost = 0
  while pile.size > 1 {
    best_cost += pile[0] + pile[1]
    pile = (pile[2..].list() + [pile[0] + pile[1]]).sorted()
  }

  var cost = 0, left = copy weights
  for depth, leaves in leaves_by_depth(weights.map(weight => Run { weight, count: 1 })) {
    for _ in 0..leaves { cost += depth * (left.pop() else panic("too many leaves")) }
  }

  expect left.is_empty() and cost == best_cost
}

test "codes of more than 32 bits are read back" {
  var uses = List.filled(2000, u32(0))
  for i in 0..32 { uses[i] = u32(1) << i }
  uses[32..40].fill(u32.max_value())
  code = Code.new(uses)
  expect code.length(1999) > 40
  expect_every_symbol_back(code)
}

// Builds the tree a node at a time. Stored trips depend on how this breaks ties.
fn plain_leaves_by_depth(weights: [Int]) -> List<Int> {
  if weights.is_empty() { return [] }

  // The nodes are the leaves and then the joins, which are also made in rising order. So the
  // lightest node without a parent is always the next leaf or the next join.
  node_count = 2 * weights.size - 1
  var nodes = weights.list(), parents = List.filled(node_count, 0)
  var next_leaf = 0, next_join = weights.size
  for join in weights.size..node_count {
    var weight = 0
    for _ in 0..2 {
      is_leaf =
        next_leaf < weights.size and (next_join == join or nodes[next_leaf] <= nodes[next_join])
      child = if is_leaf { next_leaf } else { next_join }
      if is_leaf { next_leaf += 1 } else { next_join += 1 }
      parents[child] = join
      weight += nodes[child]
    }

    nodes.push(weight)
  }

  var depths = List.filled(node_count, 0), leaves = List<Int>()
  for node in reverse 0..node_count - 1 { depths[node] = depths[parents[node]] + 1 }
  for depth in depths[..weights.size] {
    leaves.grow_to(depth + 1, 0)
    leaves[depth] += 1
  }

  leaves
}

test "ranks and lengths are those of a tree with a leaf for every symbol" (gaps: List<(u8, u8)>) {
  uses = gaps.flat_map(((gap, count)) => List.filled(gap % 80, u32(0)) + [u32(count % 7)])
  ranked = List.filled_by(uses.size, symbol => u32(symbol)).sorted_by(symbol => -Int(uses[symbol]))
  weight_of_use = uses.size / max(uses.count(n => n > 0), 1)
  weights = ranked.reversed().map(symbol => Int(uses[symbol]) * weight_of_use + 1)

  code = Code.new(uses)
  expect code.levels.map(level => level.end_rank - level.first_rank)
    == plain_leaves_by_depth(weights)
  for rank, symbol in ranked {
    expect code.ranking.rank(symbol) == rank and code.ranking.symbol(rank) == symbol
  }
}

test "only a whole tree of the right size gives levels" {
  expect levels_of([0, 1, 2], 3) is not none and levels_of([], 0) is not none
  expect levels_of([0, 1, 1], 2) is none  // There's room for one more.
  expect levels_of([0, 1, 3], 4) is none  // There's no room for the last.
  expect levels_of([0, 1, 2], 4) is none and levels_of([], 1) is none
}
