// The rule for choosing between equally short paths.

import ./paths { but_last, wins_tie }

// Whether a path comes before another of the same length between the same junctions. It does if its
// last segment has the lower number, or else if its last but one has, and so on.
pub fn comes_first(path: [u32], other: [u32]) -> Bool {
  claim result == wins_tie(path, other)

  shared = path.common_suffix(other).size
  proof skip_shared(path, other, shared)
  shared < min(path.size, other.size)
    and path[path.size - 1 - shared] < other[other.size - 1 - shared]
}

proof fn skip_shared(a: [u32], b: [u32], shared: Int) {
  require 0 <= shared <= min(a.size, b.size) and a[a.size - shared..] == b[b.size - shared..]
  decreases shared
  claim wins_tie(a, b) == wins_tie(a[..a.size - shared], b[..b.size - shared])

  if shared > 0 { skip_shared(but_last(a), but_last(b), shared - 1) }
}

expect comes_first([9, 1, 5], [2, 5]) and not comes_first([2, 5], [9, 1, 5])
expect not comes_first([2, 5], [2, 5])
