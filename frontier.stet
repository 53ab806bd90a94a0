// The junctions that a search has reached and not yet gone beyond, roughly in order of a key.
//
// Most keys are close to the smallest, so those go in narrow buckets, where adding or removing one
// takes a few instructions. That's twice as fast as a heap over a whole search. The price is that a
// search sometimes finds a better way to a junction that it has already gone beyond.

import ./graph { Graph }

const max_buckets = 4096
const buckets_per_segment = 32

// A junction, and the distance at which it was reached.
pub data Open { distance: Int, junction: u32 }

// `next` is one more than the position in `links` of the bucket's next entry, or 0 if it has none.
data Link { distance: Int, junction: u32, next: u32 }

data Distant { key: Int, open: Open }

fn is_sooner(a: Distant, b: Distant) -> Bool { a.key < b.key }

type Shift = Int where 0 <= it <= 32

pub type Frontier {
  // Bucket b is for the keys from `base + (b << shift)`. Those before `current` are empty.
  shift: Shift,
  base: Int = 0,
  current: Int = 0,
  buckets: List<u32> = [0],
  links: List<Link> = [],
  // What's left of the entries that were last taken from the current bucket. Newer ones wait for
  // these, which keeps a search from going beyond the same junctions exponentially often.
  round: u32 = 0,
  distant: Heap<Distant>,  // Entries whose keys are past the last bucket.
}

// The width of a bucket suits the network's median segment. It only affects speed.
pub fn Frontier.for_graph(graph: Graph) -> Frontier {
  var lengths = graph.segments.map(segment => segment.length)
  lengths.sort_by_int(length => Int(length))
  median = if lengths.is_empty() { 0 } else { lengths[lengths.size / 2] }
  Frontier { shift: u64(median / buckets_per_segment).bit_width(), distant: Heap() }
}

// Removes every entry. `base` should be about the smallest key that will be pushed.
pub fn Frontier.reset(edit self, base: Int) {
  @distant.clear()
  @reset_buckets(base)
}

fn Frontier.reset_buckets(edit self, base: Int) {
  @base = base
  @current = 0
  @round = 0
  @links.clear()
  @buckets.clear()
  @buckets.push(0)
}

// A key can be smaller than ones that have been popped.
pub inline fn Frontier.push(edit self, key: Int, open: Open) {
  bucket = max((key - @base) >> @shift, @current)
  if bucket >= @buckets.size {
    if bucket >= max_buckets { return @distant.push(Distant { key, open }, is_sooner) }
    @buckets.grow_to(min(bucket + 64, max_buckets), 0)
  }

  @links.push(Link { distance: open.distance, junction: open.junction, next: @buckets[bucket] })
  @buckets[bucket] = u32(@links.size)
}

// Removes an entry with one of the smallest keys. It returns none only if every key is more than
// `limit`, but it may return an entry whose key is.
pub inline fn Frontier.pop(edit self, limit: Int) -> Open? {
  if @round == 0 {
    while @buckets[@current] == 0 {
      if @current + 1 < @buckets.size {
        if @base + ((@current + 1) << @shift) > limit { return none }
        @current += 1
      } else if not @refill(limit) {
        return none
      }
    }

    @round = replace(edit @buckets[@current], 0)
  }

  Link { distance, junction, next } = @links[@round - 1]
  @round = next
  Open { distance, junction }
}

// Moves the empty buckets on to the nearest of the distant entries, if that's within the limit.
fn Frontier.refill(edit self, limit: Int) -> Bool {
  nearest = @distant.peek()?.key else return false
  if nearest > limit { return false }

  @reset_buckets(nearest)
  while @distant.peek() is some(first) and (first.key - nearest) >> @shift < max_buckets {
    Distant { key, open } = first
    @distant.pop(is_sooner)
    @push(key, open)
  }

  true
}

// Calls visit with each entry, in no particular order.
pub fn Frontier.each(self, visit: fn(Open)) {
  @each_from(@round, visit)
  for first in @buckets[@current..] { @each_from(first, visit) }
  for entry in @distant.unordered() { visit(entry.open) }
}

inline fn Frontier.each_from(self, first: u32, visit: fn(Open)) {
  var at = first
  while at != 0 {
    Link { distance, junction, next } = @links[at - 1]
    visit(Open { distance, junction })
    at = next
  }
}
