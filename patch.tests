import random
import ./samples

// Lists of these are full of equal segments, which can be lined up in many ways.
type Kind = u32 where it < 3
type Kinds = List<Kind> where it.size <= 30

fn of_length(length: u32) -> Segment { samples.one_way(1, 2, length) }

// Levenshtein's distance, from the whole table.
fn fewest_edits(before: [Segment], after: [Segment]) -> Int {
  var row = List.filled_by(after.size + 1, count => count)
  for done, old_segment in before {
    var next = List.filled(1, done + 1)
    for at, segment in after {
      next.push(min(row[at] + Int(segment != old_segment), min(row[at + 1], next[at]) + 1))
    }

    row = next
  }

  row[after.size]
}

fn count_edits(patch: [u8]) -> Int {
  var count = 0, at = 0
  while leb128.read(patch, edit at) is some(code) {
    count += 1
    if code % 4 >= 2 { at += 12 }
  }

  count
}

test "a list and a patch, worked by hand" {
  bytes: List<u8> = [1, 0, 0, 0, 2, 0, 0, 0, 4, 3, 0, 0]
  expect write_whole([of_length(0x304)]) == bytes and read_whole(bytes) == [of_length(0x304)]

  before = List.filled_by(50, n => of_length(u32(n)))
  expect between(before, before) == []
  expect between(before, before[..2] + before[3..]) == [9]
  expect between(before, before[..2] + [of_length(0x304)] + before[2..]) == [u8(10)].list() + bytes
  expect between(before, before[1..41] + [of_length(0x304)] + before[42..])
    == [u8(1), 163, 1].list() + bytes
}

test "a whole list comes back" (segments: List<Segment>) {
  expect read_whole(write_whole(segments)) == segments
}

test "a patch makes the new list with the fewest edits" (old_kinds: Kinds, new_kinds: Kinds) {
  (before, after) = (old_kinds.map(kind => of_length(kind)), new_kinds.map(kind => of_length(kind)))
  patch = between(before, after) else panic("no patch")
  expect apply(before, patch) == after
  expect count_edits(patch) == fewest_edits(before, after)
}

test "1,000 edits anywhere take at most 17 bytes each, however alike the segments are" {
  set_time_limit(120s)
  var rng = random.new(1)
  kinds = each(2, 1_000_000)
  before = List.filled_by(5000, _ => of_length(u32(rng.below(kinds))))
  var after = copy before
  for _ in 0..1000 {
    (at, segment) = (rng.below(after.size), of_length(u32(rng.below(kinds))))
    match rng.below(3) {
      0 => after[at] = segment
      1 => after.insert(at, segment)
      else => _ = after.remove(at)
    }
  }

  patch = between(before, after) else panic("no patch")
  expect patch.size <= 17 * 1000 and apply(before, patch) == after
}

test "1,000 edits have a patch, and 1,001 don't" {
  set_time_limit(120s)
  (ones, twos) = (List.filled(1001, of_length(1)), List.filled(1001, of_length(2)))
  expect between(ones[1..], twos[1..]) is some(patch) and count_edits(patch) == 1000
  expect between(ones, twos) is none
}

test "the sizes rule out a shorter patch just where the most alike lists have none" {
  set_time_limit(120s)
  sizes = [0, 1, 2, 12, 13, 14, 26, 27, 200, 1200, 1201]
  for before_size in sizes {
    for after_size in sizes {
      patch = between(List.filled(before_size, of_length(1)), List.filled(after_size, of_length(1)))
      is_shorter = patch is some(found) and found.size < 12 * after_size
      expect may_be_shorter(before_size, after_size) == is_shorter
    }
  }
}

test "a patch that's cut short, or goes past the list's end, is refused" {
  before = [of_length(1), of_length(2)]
  expect apply(before, [5]) == [of_length(1)]
  expect apply(before, [9]) is none and apply(before, [128]) is none
  expect apply(before, [2, 1, 0, 0, 0, 2, 0, 0, 0, 3, 0, 0]) is none
}

test "no patch adds more segments than it spells out" (kinds: Kinds, patch: List<u8>) {
  after = apply(kinds.map(kind => of_length(kind)), patch) else return
  expect after.size <= kinds.size + patch.size / 12
}
