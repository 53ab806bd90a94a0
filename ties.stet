// The rule for choosing between equally short paths.

// Whether a path comes before another of the same length between the same junctions. It does if its
// last segment has the lower number, or else if its last but one has, and so on.
pub fn is_chosen(path: [u32], other: [u32]) -> Bool {
  shared = path.common_suffix(other).size
  shared < min(path.size, other.size)
    and path[path.size - 1 - shared] < other[other.size - 1 - shared]
}

expect is_chosen([9, 1, 5], [2, 5]) and not is_chosen([2, 5], [9, 1, 5])
expect not is_chosen([2, 5], [2, 5])
