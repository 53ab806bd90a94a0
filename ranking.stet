// Puts the symbols `0..size` in order of how often a sample used them.

// A symbol that came up in the sample, and how often.
pub data Used { symbol: u32, count: u32 }

// Which of 64 symbols in a row were used, and how many were before those.
data Group { is_used: u64 = 0, used_before: u32 = 0 }

// The most used symbol has rank 0, and the unused ones come last, in order. Most are unused, so
// their ranks are worked out and not stored.
pub type Ranking {
  pub readonly size: Size,
  pub readonly uses: ProofOnly<List<u32>>,  // How often each symbol was used.
  pub readonly used: List<Used>,            // In order of their symbols.
  pub readonly order: List<u32>,            // Positions in `used`, most used first.
  ranked: List<u32>,                        // The symbol of each of `order`.
  ranks: List<u32>,                         // The rank of each of `used`.
  groups: List<Group>,
}
  claim @size == @uses.size and @size <= 1 << 30
  claim lists_used(@used, @uses, @size) and has_groups(@groups, @uses, @size)
  claim is_in_order(@used, @order, @ranks)
  claim @ranked.size == @order.size
    and every rank, at in @order { at < @used.size and @ranked[rank] == @used[at].symbol }

// How many of the symbols below `end` were used.
spec fn used_below(uses: [u32], end: Int) -> Int {
  decreases end
  claim 0 <= result <= max(end, 0)

  if end <= 0 or end > uses.size { 0 } else { used_below(uses, end - 1) + Int(uses[end - 1] > 0) }
}

proof fn used_below_grows(uses: [u32], a: Int, b: Int) {
  about used_below(uses, a), used_below(uses, b)

  require 0 <= a <= b <= uses.size

  claim 0 <= used_below(uses, b) - used_below(uses, a) <= b - a
  claim if a < b and uses[a] > 0 { used_below(uses, a) < used_below(uses, b) }
  claim if a < b and uses[a] == 0 { used_below(uses, b) - used_below(uses, a) < b - a }
}

// `used` has just the used symbols below `end`, in order.
spec fn lists_used(used: [Used], uses: [u32], end: Int) -> Bool {
  0 <= end <= uses.size
    and used.size == used_below(uses, end)
    and (every at, each in used {
      each.symbol < end
        and each.count == uses[each.symbol]
        and each.count > 0
        and used_below(uses, each.symbol) == at
    })
    and every symbol in 0..end {
      if uses[symbol] > 0 {
        used_below(uses, symbol) < used.size and used[used_below(uses, symbol)].symbol == symbol
      }
    }
}

// The group tells whether a symbol was used, and how many before it were.
spec fn describes(group: Group, uses: [u32], symbol: Int) -> Bool {
  0 <= symbol < uses.size
    and group.used_before == used_below(uses, symbol - symbol % 64)
    and has_bit(group.is_used, symbol % 64) == (uses[symbol] > 0)
    and group.used_before + count_ones(group.is_used, symbol % 64) == used_below(uses, symbol)
}

spec fn has_groups(groups: [Group], uses: [u32], end: Int) -> Bool {
  groups.size == (end + 63) / 64
    and every symbol in 0..end { describes(groups[symbol / 64], uses, symbol) }
}

// `order` has each position in `used` once, most used first, and `ranks` says where.
spec fn is_in_order(used: [Used], order: [u32], ranks: [u32]) -> Bool {
  order.size == used.size
    and ranks.size == used.size
    and (every at, rank in ranks { rank < order.size and order[rank] == at })
    and every a in 0..used.size {
      every b in 0..used.size {
        if used[a].count > used[b].count { ranks[a] < ranks[b] }
      }
    }
}

pub fn Ranking.new(uses: [u32]) -> Ranking {
  require uses.size <= 1 << 30
  claim result.uses == uses

  var used = List<Used>(), groups = List<Group>()
  for number in 0..uses.size.ceil_div(64) {
    invariant lists_used(used, uses, min(64 * number, uses.size))

    groups.push(gather(uses, 64 * number, edit used))
  }

  (order, ranks) = most_used_first(used)
  ranked = order.map(at => used[at].symbol)
  Ranking { size: uses.size, uses: proof_only(uses), used, order, ranked, ranks, groups }
}

// Adds the used symbols of the group that begins at `first`.
inline fn gather(uses: [u32], first: Int, edit used: List<Used>) -> Group {
  proved require uses.size <= 1 << 30 and first % 64 == 0 and lists_used(used, uses, first)
  claim lists_used(used, uses, min(first + 64, uses.size))
  claim every symbol in first..min(first + 64, uses.size) { describes(result, uses, symbol) }

  var is_used = u64(0)
  used_before = u32(used.size)
  for bit, count in uses[first..].first_items(64) {
    invariant lists_used(used, uses, first + bit)
    invariant every k in 0..64 { has_bit(is_used, k) == (k < bit and uses[first + k] > 0) }

    if count == 0 { continue }
    is_used |= u64(1) << bit
    used.push(Used { symbol: u32(first + bit), count })
  }

  Group { is_used, used_before }
}

fn most_used_first(used: [Used]) -> (List<u32>, List<u32>) {
  proved require used.size <= 1 << 30
  claim is_in_order(used, result.0, result.1) and every at in result.0 { at < used.size }

  var order = List.filled_by(used.size, at => u32(at))
  order.sort_by_int(at => -Int(used[at].count))

  var ranks = List.filled(used.size, u32(0))
  for rank, at in order {
    invariant every k in 0..rank {
      ranks[order[k]] < rank and order[ranks[order[k]]] == order[k]
    }

    ranks[at] = u32(rank)
  }

  (order, ranks)
}

// No symbol was used between `used[at]` and the one before it.
pub spec fn Ranking.skips_unused(self, at: Int) -> Bool {
  (first, end) = ((@used.get(at - 1)?.symbol else -1) + 1, @used.get(at)?.symbol else @size)
  if 0 <= at <= @used.size {
    first <= end and every symbol in first..end { @uses.get(symbol) == 0 }
  }
}

pub proof fn Ranking.has_gap(self, at: Int) { claim @skips_unused(at) }

pub spec fn Ranking.rank_of(self, symbol: Int) -> Int {
  if not 0 <= symbol < @size { return -1 }

  below = used_below(@uses, symbol)
  if @uses[symbol] > 0 { @ranks[below] } else { @used.size + symbol - below }
}

// Every symbol has a rank of its own, and one that was used more comes sooner.
pub proof fn Ranking.compare(self, a: Int, b: Int) {
  require 0 <= a < @size and 0 <= b < @size
  claim 0 <= @rank_of(a) < @size
  claim if a != b { @rank_of(a) != @rank_of(b) }
  claim if @uses[a] > @uses[b] { @rank_of(a) < @rank_of(b) }
}

pub fn Ranking.rank(self, symbol: u32) -> Int {
  require symbol < @size
  claim result == @rank_of(symbol) and 0 <= result < @size
  claim never panics

  group = @groups[symbol / 64]
  bit = u64(1) << (symbol % 64)
  proof ones_below(group.is_used, symbol % 64)
  used_before = Int(group.used_before) + (group.is_used & (bit - 1)).count_ones()
  if group.is_used & bit != 0 { @ranks[used_before] } else { @used.size + symbol - used_before }
}

proof fn ones_below(word: u64, k: Int) {
  require 0 <= k < 64
  claim (word & ((u64(1) << k) - 1)).count_ones() == count_ones(word, k)
  claim (word & (u64(1) << k) != 0) == has_bit(word, k)
}

pub fn Ranking.symbol(self, rank: Int) -> u32 {
  require 0 <= rank < @size
  claim result < @size and every symbol in 0..@size {
    if @rank_of(symbol) == rank { result == symbol }
  }

  claim never panics
  claim terminates

  if rank < @used.size { return @ranked[rank] }

  // Counts the used symbols that have no more unused ones before them than this one has.
  unused_before = rank - @used.size

  // It's no fewer than those before the group of any smaller number, so a few jumps come close.
  var low = 0
  for _ in 0..3 {
    invariant 0 <= low <= @used.size and @has_used_below(rank, low, @used.size)

    low = @groups[(unused_before + low) / 64].used_before
  }

  var left = min(8, @used.size - low)
  if @used.get(low + left) is some(next) and next.symbol - (low + left) <= unused_before {
    left = @used.size - low
  }

  while left > 0 {
    invariant @has_used_below(rank, low, low + left)

    middle = low + left / 2
    low += Int(@used[middle].symbol - middle <= unused_before) * (left - left / 2)
    left /= 2
  }

  u32(unused_before + low)
}

// The symbol of this rank is unused, and has from `least` to `most` used ones below it.
spec fn Ranking.has_used_below(self, rank: Int, least: Int, most: Int) -> Bool {
  every symbol in 0..@size {
    if @rank_of(symbol) == rank {
      @uses[symbol] == 0 and least <= used_below(@uses, symbol) <= most
    }
  }
}
