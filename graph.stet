// The roads as the caller gave them: numbered junctions, and the one-way segments between them.

import xxh
import ./groups { Groups }

// With this many junctions, and every segment as long as it can be, a search's sums of distances
// still fit in an Int.
pub const max_count = 1 << 28

// A one-way road. A two-way street is two segments. The length can be in any unit, such as meters
// or tenths of a second.
pub data Segment { from: u32, to: u32, length: u32 }

// A case that holds a number has that of the segment at fault.
pub type BadNetwork = too_large | unknown_junction(Int) | zero_length(Int)

BadNetwork is Shown {
  fn text(self) -> Text {
    match self {
      :too_large => "a network can have at most {max_count} junctions, and as many segments"
      :unknown_junction(segment) => "segment {segment} meets a junction that isn't in the network"
      :zero_length(segment) => "segment {segment} has length 0"
    }
  }
}

// Each case has the position in the trip of the segment at fault.
pub type BadTrip = unknown_segment(Int) | gap(Int)

BadTrip is Shown {
  fn text(self) -> Text {
    match self {
      :unknown_segment(at) => "the segment at position {at} of the trip isn't in the network"
      :gap(at) => "the segment at position {at} of the trip doesn't start where the last one ended"
    }
  }
}

// A segment, as it's seen from the junction that it leaves.
pub data Exit { to: u32, length: u32, segment: u32 }

// Some of a network's segments, by their lengths.
pub type Selection = all | shorter_than(Int)

pub inline fn Selection.includes(self, length: u32) -> Bool {
  match self {
    :all => true
    :shorter_than(limit) => length < limit
  }
}

pub type Graph {
  pub readonly junction_count: Size,
  pub readonly segments: List<Segment>,
  pub readonly fingerprint: u64,  // A hash of all that decides what a trip's bytes mean.
  // The exits of junction j are exits[first_exit[j]..first_exit[j + 1]].
  first_exit: List<u32>,
  exits: List<Exit>,
}
  claim @junction_count <= max_count and joins_junctions(@segments, @junction_count)
  claim @fingerprint == hash_of(@junction_count, @segments)
  claim @first_exit.size == @junction_count + 1
  claim every junction in 0..@junction_count {
    @first_exit[junction] <= @first_exit[junction + 1] <= @exits.size
      and are_exits(@exits[@first_exit[junction]..@first_exit[junction + 1]], @segments, junction)
  }

spec fn joins_junctions(segments: [Segment], junction_count: Int) -> Bool {
  segments.size <= max_count and every segment in segments {
    segment.from < junction_count and segment.to < junction_count and segment.length > 0
  }
}

// The exits are all the segments that leave the junction, and no others.
pub spec fn are_exits(exits: [Exit], segments: [Segment], junction: Int) -> Bool {
  (every exit in exits { is_exit(exit, segments, junction) })
    and every number, segment in segments {
      if segment.from == junction {
        any exit in exits { exit.segment == number }
      }
    }
}

pub spec fn is_exit(exit: Exit, segments: [Segment], junction: Int) -> Bool {
  segments.get(exit.segment) is some(segment)
    and segment.from == junction
    and segment.to == exit.to
    and segment.length == exit.length
}

// Junctions are numbered from 0, and a segment's number is its position in the list.
pub fn Graph.new(junction_count: Size, take segments: List<Segment>) -> Graph fails BadNetwork {
  claim succeeds == (junction_count <= max_count and joins_junctions(old segments, junction_count))
  claim if succeeds {
    result.junction_count == junction_count and result.segments == old segments
  }

  check_segments(junction_count, segments)
  build(junction_count, segments)
}

// The same network with every segment turned around.
pub fn Graph.reversed(self) -> Graph {
  claim result.junction_count == @junction_count and result.segments.size == @segments.size
  claim every number, each in @segments {
    result.segments[number] == Segment { ..each, from: each.to, to: each.from }
  }

  build(@junction_count, @segments.map(each => Segment { ..each, from: each.to, to: each.from }))
}

fn build(junction_count: Size, take segments: List<Segment>) -> Graph {
  proved require junction_count <= max_count and joins_junctions(segments, junction_count)
  claim result.junction_count == junction_count and result.segments == old segments

  Groups { first, members } = Groups.new(segments.map(segment => segment.from), junction_count)
  exits = members.map(number => {
    Exit { to: segments[number].to, length: segments[number].length, segment: number }
  })

  fingerprint = fingerprint_of(junction_count, segments)
  Graph { junction_count, segments, fingerprint, first_exit: first, exits }
}

fn check_segments(junction_count: Size, segments: [Segment]) fails BadNetwork {
  claim succeeds
    == (junction_count <= 1 << 28 and segments.size <= 1 << 28 and every segment in segments {
      segment.from < junction_count and segment.to < junction_count and segment.length > 0
    })

  if junction_count > max_count or segments.size > max_count { fail :too_large }
  for number, segment in segments {
    if max(segment.from, segment.to) >= junction_count { fail :unknown_junction(number) }

    // A ring of segments without length would send the rule for ties around in circles.
    if segment.length == 0 { fail :zero_length(number) }
  }
}

// Returns the segments that leave a junction, in order of their numbers.
pub inline fn Graph.exits_of(self, junction: u32) -> [Exit] {
  require junction < @junction_count
  claim are_exits(result, @segments, junction)

  @exits[@first_exit[junction]..@first_exit[Int(junction) + 1]]
}

pub inline fn Graph.prefetch_first_exit(self, junction: u32) { @first_exit.prefetch(junction) }

fn fingerprint_of(junction_count: Size, segments: [Segment]) -> u64 {
  claim result == hash_of(junction_count, segments)

  var hash = xxh.Xxh64.new(seed: u64(junction_count))
  proof xxh.new_matches_spec64(hash, u64(junction_count), bytes_of(segments))
  var bytes = [u8(0); 12 * 256], rest = segments
  while not rest.is_empty() {
    invariant hash.hash_after(bytes_of(rest)) == hash_of(junction_count, segments)

    batch = rest.first_items(256)
    for k, segment in batch {
      invariant every at in 0..12 * k { bytes[at] == byte_at(batch, at) }

      bytes.store_le32(12 * k, segment.from)
      bytes.store_le32(12 * k + 4, segment.to)
      bytes.store_le32(12 * k + 8, segment.length)
    }

    spec before = hash
    hash.add(bytes[..12 * batch.size])
    prove bytes_of(rest) == bytes[..12 * batch.size] + bytes_of(rest[batch.size..])
    rest = rest[batch.size..]
    proof xxh.adds_concatenate64(before, hash, bytes[..12 * batch.size], bytes_of(rest))
  }

  hash.digest()
}

spec fn hash_of(junction_count: Size, segments: [Segment]) -> u64 {
  opaque

  xxh.xxh64_spec(bytes_of(segments), u64(junction_count))
}

// Each segment's three numbers in turn, as four little-endian bytes each.
spec fn bytes_of(segments: [Segment]) -> [u8] {
  range_list(0, 12 * segments.size).map(at => byte_at(segments, at))
}

spec fn byte_at(segments: [Segment], at: Int) -> u8 {
  Segment { from, to, length } = segments.get(at / 12) else return 0
  [from, to, length][at.floor_mod(12) / 4].le_bytes()[at.floor_mod(4)]
}

// The bytes that are hashed leave out no bit of any segment.
pub proof fn bytes_tell_segments_apart(a: [Segment], b: [Segment]) {
  require bytes_of(a) == bytes_of(b)
  claim a == b

  prove every k in 0..a.size { a[k] == b[k] } by {
    prove every j in 0..12 { byte_at(a, 12 * k + j) == byte_at(b, 12 * k + j) } by {
      prove bytes_of(a)[12 * k + j] == bytes_of(b)[12 * k + j]
    }
  }
}

// Fails unless a car could drive these segments in this order.
pub fn Graph.check_trip(self, trip: [u32]) fails BadTrip {
  claim succeeds == @can_drive(trip)

  for segment in trip { @segments.prefetch(segment) }
  for at, segment in trip {
    if segment >= @segments.size { fail :unknown_segment(at) }
    if at > 0 and @segments[trip[at - 1]].to != @segments[segment].from { fail :gap(at) }
  }
}

pub spec fn Graph.can_drive(self, trip: [u32]) -> Bool {
  (every segment in trip { segment < @segments.size })
    and every at in 1..trip.size { @segments[trip[at - 1]].to == @segments[trip[at]].from }
}
