// Sorts a list's positions into numbered groups, by counting.

// Group g has the positions members[first[g]..first[g + 1]], in order.
pub data Groups { first: List<u32>, members: List<u32> }

// `keys` has the group of each position.
pub fn Groups.new(keys: [u32], count: Size) -> Groups {
  claim result.sort(keys, count)

  first = starts_of(keys, count)
  var next_free = copy first, members = List.filled(keys.size, u32(0))
  for number, key in keys {
    invariant every group in 0..count {
      next_free[group] == first[group] + equal(keys, number, group)
    }

    invariant every group in 0..count {
      every at in first[group]..next_free[group] {
        at < members.size and keys.get(members[at]) == group
      }
    }

    invariant every done in 0..number {
      slot_of(keys, first, done) < next_free[keys[done]]
        and members.get(slot_of(keys, first, done)) == done
    }

    prove equal(keys, number + 1, key) <= equal(keys, keys.size, key)
    edit slot = next_free[key]
    members[slot] = u32(number)
    slot += 1
  }

  Groups { first, members }
}

// Each group has all the positions with its key, and no others.
pub spec fn Groups.sort(self, keys: [u32], count: Int) -> Bool {
  are_bounds(@first, count, @members.size)
    and (every member in @members { member < keys.size })
    and (every group in 0..count {
      every at in @first[group]..@first[group + 1] { keys[@members[at]] == group }
    })
    and every number, key in keys {
      key < count and any at in @first[key]..@first[key + 1] { @members[at] == number }
    }
}

// These divide the start of a list of `size` items into `count` runs.
pub spec fn are_bounds(first: [u32], count: Int, size: Int) -> Bool {
  count >= 0 and first.size == count + 1 and every b, end in first {
    end <= size and every a in 0..b { first[a] <= end }
  }
}

fn starts_of(keys: [u32], count: Size) -> List<u32> {
  claim are_bounds(result, count, keys.size) and every key in keys { key < count }
  claim every group in 0..count {
    result[group + 1] == result[group] + equal(keys, keys.size, group)
  }

  var first = List.filled(count + 1, u32(0))
  for number, key in keys {
    invariant first.size == count + 1
      and first[0] == 0
      and every done in keys[..number] { done < count }

    first[Int(key) + 1] += 1
  }

  for group in 0..count {
    invariant every at, size in first {
      size == if at <= group { lower(keys, keys.size, at) } else { equal(keys, keys.size, at - 1) }
    }

    first[group + 1] += first[group]
  }

  first
}

// How many of the keys before `end` equal `key`.
spec fn equal(keys: [u32], end: Int, key: Int) -> Int {
  decreases end
  claim result >= 0

  found = keys.get(end - 1) else return 0
  equal(keys, end - 1, key) + Int(found == key)
}

// How many of them are lower than `key`.
spec fn lower(keys: [u32], end: Int, key: Int) -> Int {
  decreases end
  claim 0 <= result <= max(end, 0) and (key > 0 or result == 0)

  found = keys.get(end - 1) else return 0
  lower(keys, end - 1, key) + Int(found < key)
}

proof fn more_are_equal(keys: [u32], a: Int, b: Int, key: Int) {
  about equal(keys, a, key), equal(keys, b, key)

  require a <= b <= keys.size

  claim equal(keys, a, key) <= equal(keys, b, key)
}

proof fn more_are_lower(keys: [u32], end: Int, a: Int, b: Int) {
  about lower(keys, end, a), lower(keys, end, b)

  require a <= b

  claim lower(keys, end, a) <= lower(keys, end, b)
  claim if b == a + 1 {
    lower(keys, end, b) == lower(keys, end, a) + equal(keys, end, a)
  }
}

spec fn slot_of(keys: [u32], first: [u32], number: Int) -> Int {
  key = keys.get(number) else 0
  (first.get(key) else 0) + equal(keys, number, key)
}
