// A canonical Huffman code, which gives shorter codes to the numbers that are used more.

import ./bit_string { Reader, Writer }
import ./ranking { Ranking }

// The codes of one length. They're the numbers from `first_code` up, and stand for the symbols
// whose ranks are `first_rank..end_rank`. The numbers below `first_code` are the starts of longer
// codes, so no code's value is as large as twice the number of symbols, however long the code is.
data Level { first_code: Int, first_rank: Int, end_rank: Int }

// Some nodes of Huffman's tree that have the same weight.
data Run { weight: Int, count: Int }

// A code for each of the ranking's symbols.
pub type Code {
  pub readonly ranking: Ranking,
  levels: List<Level>,  // Indexed by length.
}
  claim fills_tree(@levels, @ranking.size)

// The levels have each of `size` ranks once, in order, and leave no bits without a meaning.
spec fn fills_tree(levels: [Level], size: Int) -> Bool {
  starts_tree(levels, size)
    and if levels.last() is some(last) {
      last.first_code == 0 and last.end_rank == size
    } else {
      size == 0
    }
}

spec fn starts_tree(levels: [Level], size: Int) -> Bool {
  (every length, level in levels {
    0 <= level.first_rank <= level.end_rank <= size
      and 0 <= level.first_code <= size
      and level.first_rank == if length == 0 { 0 } else { levels[length - 1].end_rank }
  })
    and (every length, level in levels {
      level.first_code + level.end_rank - level.first_rank
        == if length == 0 { 1 } else { 2 * levels[length - 1].first_code }
    })
    and every long in 0..levels.size {
      every short in 0..long { levels[short].end_rank <= levels[long].first_rank }
    }
}

// `uses` says how often each symbol came up in a sample. One that never did still gets a code.
pub fn Code.new(uses: [u32]) -> Code {
  require uses.size <= 1 << 30
  claim result.ranking.uses == uses

  ranking = Ranking.new(uses)
  used = ranking.used[..]

  // The more different symbols a sample had, the likelier the next is to be a new one. So, as
  // Witten and Bell do, this shares about one more use for each of those among all of the symbols.
  weight_of_use = uses.size / max(used.size, 1)
  var weights = List<Run>()
  if used.size < uses.size {
    weights.push(Run { weight: 1, count: uses.size - used.size })
  }

  for at in reverse ranking.order {
    weights.push(Run { weight: Int(used[at].count) * weight_of_use + 1, count: 1 })
  }

  levels = levels_of(leaves_by_depth(weights), uses.size) else panic("Huffman's tree isn't whole")
  Code { ranking, levels }
}

// Returns none unless a tree of `size` leaves can have this many at each depth, with no room left.
fn levels_of(leaves_at: [Int], size: Size) -> List<Level>? {
  claim if result is some(levels) { fills_tree(levels, size) }

  var levels = List<Level>(), nodes = 1, rank = 0
  for leaves in leaves_at {
    if not 0 <= leaves <= nodes <= size - rank { return none }
    levels.push(Level { first_code: nodes - leaves, first_rank: rank, end_rank: rank + leaves })
    nodes = 2 * (nodes - leaves)
    rank += leaves
  }

  if rank == size and (nodes == 0 or size == 0) { levels } else { none }
}

// Builds Huffman's tree for weights in rising order, and counts the leaves at each depth.
fn leaves_by_depth(leaves: [Run]) -> List<Int> {
  // Joins are made in rising order too, so the lightest nodes without a parent are always the next
  // leaves or the next joins. `single` is the weight of one that's waiting for its sibling.
  var joins = List<Run>(), taken = List<(Bool, Int)>(), single: Int? = none
  var next_leaf = 0, next_join = 0
  while next_leaf < leaves.size or next_join < joins.size {
    is_leaf = next_leaf < leaves.size
      and (next_join == joins.size or leaves[next_leaf].weight <= joins[next_join].weight)
    run = if is_leaf { leaves[next_leaf] } else { joins[next_join] }
    if is_leaf { next_leaf += 1 } else { next_join += 1 }
    taken.push((is_leaf, run.count))

    if single is some(weight) { joins.push(Run { weight: weight + run.weight, count: 1 }) }
    rest = run.count - Int(single is not none)
    if rest >= 2 { joins.push(Run { weight: 2 * run.weight, count: rest / 2 }) }
    single = if rest % 2 == 1 { run.weight } else { none }
  }

  // The root was taken last, and before it each depth's nodes in turn.
  var counts = List<Int>(), room = 0, room_below = 1
  for (is_leaf, count) in reverse taken {
    var left = count
    while left > 0 {
      if room == 0 {
        counts.push(0)
        room = replace(edit room_below, 0)
      }

      placed = min(left, room)
      if is_leaf { counts[counts.size - 1] += placed } else { room_below += 2 * placed }
      left -= placed
      room -= placed
    }
  }

  counts
}

pub inline fn Code.size(self) -> Size { @ranking.size }

// The number of bits in a symbol's code.
pub spec fn Code.length_of(self, symbol: Int) -> Int {
  claim 0 <= result <= @levels.size

  @levels.find_where(level => @ranking.rank_of(symbol) < level.end_rank) else 0
}

// A symbol that was used more never has a longer code.
pub proof fn Code.favors_used(self, a: Int, b: Int) {
  require 0 <= a < @size() and 0 <= b < @size()
  claim if @ranking.uses[a] > @ranking.uses[b] { @length_of(a) <= @length_of(b) }
}

fn Code.length_at(self, rank: Int) -> Size {
  proved require 0 <= rank < @size()
  claim result < @levels.size and @levels[result].first_rank <= rank < @levels[result].end_rank

  @levels.partition_point(level => level.end_rank <= rank)
}

pub fn Code.length(self, symbol: u32) -> Size {
  require symbol < @size()
  claim result == @length_of(symbol)

  @length_at(@ranking.rank(symbol))
}

// A symbol's code.
pub spec fn Code.bits_of(self, symbol: Int) -> [Bool] {
  claim result.size == @length_of(symbol)

  range_list(0, @length_of(symbol)).map(at => @start_of(symbol, at + 1) % 2 == 1)
}

// The first bits of a symbol's code, as a number.
spec fn Code.start_of(self, symbol: Int, length: Int) -> Int {
  level = @levels.get(@length_of(symbol)) else return 0
  halved(
    level.first_code + @ranking.rank_of(symbol) - level.first_rank,
    @length_of(symbol) - length,
  )
}

spec fn halved(value: Int, times: Int) -> Int {
  decreases times
  claim if value >= 0 { result >= 0 }

  if times <= 0 { value } else { halved(value, times - 1) / 2 }
}

// No code begins with a shorter one.
proof fn Code.passes_level(self, symbol: Int, length: Int) {
  require 0 <= symbol < @size() and 0 <= length <= @length_of(symbol)
  decreases @length_of(symbol) - length
  claim length < @levels.size
  claim (@start_of(symbol, length) >= @levels[length].first_code) == (length == @length_of(symbol))
  claim 0
    <= @start_of(symbol, length)
    < if length == 0 { 1 } else { 2 * @levels[length - 1].first_code }
  claim if length < @length_of(symbol) {
    @start_of(symbol, length) == @start_of(symbol, length + 1) / 2
  }

  if length < @length_of(symbol) { @passes_level(symbol, length + 1) }
}

pub fn Code.write(self, symbol: u32, edit output: Writer) {
  require symbol < @size()
  claim output.bits == old output.bits + @bits_of(symbol)

  rank = @ranking.rank(symbol)
  length = @length_at(rank)
  prove length == @length_of(symbol)
  code = @levels[length].first_code + rank - @levels[length].first_rank
  for at in 0..length { output.put(bit_of(code, length - 1 - at)) }
}

// Any bits before a code's last 32 are zeros.
inline fn bit_of(code: Int, k: Int) -> Bool {
  proved require 0 <= code < 1 << 32 and 0 <= k
  claim result == (halved(code, k) % 2 == 1) by { halved_is_shifted(code, k) }

  (code >> min(k, 32)) % 2 == 1
}

proof fn halved_is_shifted(code: Int, k: Int) {
  require 0 <= code < 1 << 32 and 0 <= k
  decreases k
  claim halved(code, k) == code >> min(k, 32)

  if k > 0 { halved_is_shifted(code, k - 1) }
}

// Any bits begin with some symbol's code, so this returns none only if they run out, or there are
// no symbols.
pub fn Code.read(self, edit input: Reader) -> u32? {
  claim if result is some(symbol) { symbol < @size() }
  claim every symbol in 0..@size() {
    if @bits_of(symbol).is_prefix_of((old input).rest()) {
      result is some(found)
        and found == symbol
        and (old input).rest() == @bits_of(symbol) + input.rest()
    }
  }

  claim input.bytes == old input.bytes and input.position >= old input.position
  claim never panics
  claim terminates

  prove every symbol in 0..@size() { @start_of(symbol, 0) == 0 } by { @passes_level(symbol, 0) }
  var code = 0
  for length, level in @levels {
    invariant input.bytes == old input.bytes and input.position == old input.position + length
    invariant 0 <= code < if length == 0 { 1 } else { 2 * @levels[length - 1].first_code }
    invariant every symbol in 0..@size() {
      if @bits_of(symbol).is_prefix_of((old input).rest()) {
        length <= @length_of(symbol) and code == @start_of(symbol, length)
      }
    }

    prove every symbol in 0..@size() {
      if @bits_of(symbol).is_prefix_of((old input).rest()) {
        if code >= level.first_code {
          length == @length_of(symbol)
            and @ranking.rank_of(symbol) == level.first_rank + code - level.first_code
        } else {
          length < @length_of(symbol)
            and input.rest().first() is some(bit)
            and @start_of(symbol, length + 1) == 2 * code + Int(bit)
        }
      }
    } by {
      @passes_level(symbol, length)
    }

    if code >= level.first_code {
      return @ranking.symbol(level.first_rank + code - level.first_code)
    }

    code = 2 * code + Int(try input.next())
  }

  none
}
