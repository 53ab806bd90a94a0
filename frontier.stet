// The junctions that a search has reached and not yet gone beyond, roughly in order of a key.
//
// Most keys are close to the smallest, so those go in narrow buckets, where adding or removing one
// takes a few instructions. That's twice as fast as a heap over a whole search. The price is that a
// search sometimes finds a better way to a junction that it has already gone beyond.

part proofs/frontier

import graph as graphs { UnionFind }
import ./graph { Graph }

const max_buckets = 4096
const buckets_per_segment = 32

// How often a search may try a segment, on average, because its buckets are wide.
const max_tries = 4

// A junction, and the distance at which it was reached.
pub data Open { distance: Int, junction: u32 }

// `next` is one more than the position in `links` of the bucket's next entry, or 0 if it has none.
data Link { distance: Int, junction: u32, next: u32 }

data Distant { key: Int, open: Open }

fn is_sooner(a: Distant, b: Distant) -> Bool { a.key < b.key }

type Shift = Int where 0 <= it <= 32

pub type Frontier {
  // Bucket b is for the keys from `base + (b << shift)`. Those before `current` are empty.
  shift: Shift,
  base: Int = 0,
  current: Int = 0,
  buckets: List<u32> = [0],
  links: List<Link> = [],
  // What's left of the entries that were last taken from the current bucket. Newer ones wait for
  // these, which keeps a search from going beyond the same junctions exponentially often.
  round: u32 = 0,
  distant: Heap<Distant>,  // Entries whose keys are past the last bucket.
}
  claim 0 <= @current < @buckets.size and @buckets.size <= max_buckets
  claim @round <= @links.size and every first in @buckets { first <= @links.size }
  claim every at, link in @links { link.next <= at }
  claim is_heap(@distant.items(), is_sooner)

// The entry is in the frontier, and a pop whose limit is at least `key` won't return none.
pub spec fn Frontier.holds(self, open: Open, key: Int) -> Bool {
  opaque

  @has_near(open, key) or (@has_distant(open, key) and key >= @base + (max_buckets << @shift))
}

pub proof fn Frontier.holds_later(self, open: Open, key: Int, later: Int) {
  about @holds(open, key), @holds(open, later)
  claim if @holds(open, key) and key <= later { @holds(open, later) }
}

// The width of a bucket suits the network's median segment, unless some part of the network has far
// shorter ones. It only affects speed.
pub fn Frontier.for_graph(graph: Graph) -> Frontier {
  var lengths = graph.segments.map(segment => segment.length)
  lengths.sort_by_int(length => Int(length))
  median = if lengths.is_empty() { 0 } else { lengths[lengths.size / 2] }
  typical = crowded_length(graph, u32(1) << shift_for(median)) else median
  Frontier { shift: shift_for(typical), distant: Heap() }
}

fn shift_for(length: u32) -> Shift { u64(length / buckets_per_segment).bit_width() }

// Some junctions that are joined by segments shorter than a bucket's width. They're searched in no
// order, so each of their exits may be tried once for each of them.
data Crowd { size: Int, exits: Int }

fn Crowd.work(self) -> Int { @size * @exits }

// Returns the length of the segments that make the crowds too much work, or none if those that are
// shorter than `width` don't.
fn crowded_length(graph: Graph, width: u32) -> u32? {
  var short = graph.segments.filter(segment => segment.length < width)
  short.sort_by_int(segment => Int(segment.length))

  var sets = UnionFind.new(), work = graph.segments.size
  var crowds = List.filled_by(graph.junction_count, junction => {
    Crowd { size: 1, exits: graph.exits_of(u32(junction)).size }
  })

  for segment in short {
    (a, b) = (crowds[sets.find(segment.from)], crowds[sets.find(segment.to)])
    if not sets.union(segment.from, segment.to) { continue }

    both = Crowd { size: a.size + b.size, exits: a.exits + b.exits }
    crowds[sets.find(segment.from)] = both
    work += both.work() - a.work() - b.work()
    if work > max_tries * graph.segments.size { return segment.length }
  }

  none
}

// Removes every entry. `base` should be about the smallest key that will be pushed.
pub fn Frontier.reset(edit self, base: Int) {
  @distant.clear()
  @reset_buckets(base)
}

fn Frontier.reset_buckets(edit self, base: Int) {
  @base = base
  @current = 0
  @round = 0
  @links.clear()
  @buckets.clear()
  @buckets.push(0)
}

// A key can be smaller than ones that have been popped.
pub inline fn Frontier.push(edit self, key: Int, open: Open) {
  claim @holds(open, key)
  claim every other: Open {
    every at: Int {
      if (old self).holds(other, at) { @holds(other, at) }
    }
  }

  bucket = max((key - @base) >> @shift, @current)
  if bucket < max_buckets { return @push_near(bucket, open) }

  @distant.push(Distant { key, open }, is_sooner)
}

inline fn Frontier.push_near(edit self, bucket: Int, open: Open) {
  proved require @current <= bucket < max_buckets
  claim bucket < @buckets.size and is_chained(@links, @buckets[bucket], open)
  claim every other: Open {
    every at: Int {
      if (old self).has_near(other, at) { @has_near(other, at) }
    }
  }

  claim @base == old @base and @shift == old @shift and @current == old @current
  claim identical(@distant, old @distant)

  if bucket >= @buckets.size { @buckets.grow_to(min(bucket + 64, max_buckets), 0) }
  link = Link { distance: open.distance, junction: open.junction, next: @buckets[bucket] }

  @links.push(link)
  @buckets[bucket] = u32(@links.size)
}

// Removes an entry with one of the smallest keys. It returns none only if every key is more than
// `limit`, but it may return an entry whose key is.
pub inline fn Frontier.pop(edit self, limit: Int) -> Open? {
  claim every open: Open {
    every key: Int {
      if (old self).holds(open, key) {
        if result is some(popped) {
          popped == open or @holds(open, key)
        } else {
          key > limit and @holds(open, key)
        }
      }
    }
  }

  if @round == 0 {
    while @buckets[@current] == 0 {
      invariant every open: Open {
        every key: Int {
          if (old self).holds(open, key) { @holds(open, key) }
        }
      }

      if @current + 1 < @buckets.size {
        if @base + ((@current + 1) << @shift) > limit { return none }
        @current += 1
      } else if not @refill(limit) {
        return none
      }
    }

    @round = replace(edit @buckets[@current], 0)
  }

  Link { distance, junction, next } = @links[@round - 1]
  @round = next
  Open { distance, junction }
}

// Moves the empty buckets on to the nearest of the distant entries, if that's within the limit.
fn Frontier.refill(edit self, limit: Int) -> Bool {
  proved require @round == 0 and every first in @buckets[@current..] { first == 0 }
  claim @round == 0
  claim every open: Open {
    every key: Int {
      if (old self).holds(open, key) { @holds(open, key) and (result or key > limit) }
    }
  }

  nearest = @distant.peek()?.key else return false
  if nearest > limit { return false }

  @reset_buckets(nearest)
  while @distant.peek() is some(first) and (first.key - nearest) >> @shift < max_buckets {
    invariant every open: Open {
      every key: Int {
        if (old self).holds(open, key) { @has_near(open, key) or @has_distant(open, key) }
      }
    }

    Distant { key, open } = first
    @distant.pop(is_sooner)

    @push_near(max((key - nearest) >> @shift, 0), open)
  }

  true
}

// Appends each entry, in no particular order.
pub fn Frontier.list(self, edit all: List<Open>) {
  claim every open: Open {
    every key: Int {
      if @holds(open, key) { all.has(open) }
    }
  }

  @list_chain(@round, edit all)
  for bucket in @current..@buckets.size {
    invariant every open: Open {
      every done in @current..bucket {
        if is_chained(@links, @buckets[done], open) { all.has(open) }
      }
    }

    @list_chain(@buckets[bucket], edit all)
  }

  for entry in @distant.unordered() { all.push(entry.open) }
}

inline fn Frontier.list_chain(self, first: u32, edit all: List<Open>) {
  claim every open: Open {
    if (old all).has(open) or is_chained(@links, first, open) { all.has(open) }
  }

  var at = first
  while at != 0 {
    invariant every open: Open {
      if (old all).has(open) or is_chained(@links, first, open) {
        all.has(open) or is_chained(@links, at, open)
      }
    }

    Link { distance, junction, next } = @links[at - 1]
    all.push(Open { distance, junction })
    at = next
  }
}
