// Finds the lists of segments that an archive's records hold, and decides how to store the next.

part proofs/maps

import ./graph { Graph, Segment }
import ./patch { segment_size }
import ./record { NetworkId, Record, are_left_of }

data Version { home: Size, segments: Frozen<List<Segment>> }

// It keeps the last list that it made, since the next is usually that one or a patch on it.
pub type Maps { latest: Version? }

pub fn Maps.new() -> Maps {
  claim result.is_for([])

  Maps { latest: none }
}

pub spec fn Maps.is_for(self, records: [Record]) -> Bool {
  if @latest is some(latest) { segments_of(records, latest.home) == latest.segments.value }
}

// Each record's network is at home in itself or an earlier one that says the same of it.
pub spec fn have_homes(records: [Record]) -> Bool {
  every batch, record in records {
    record.header.network.home <= batch
      and records[Int(record.header.network.home)].header.network == record.header.network
  }
}

// A batch's segments, as the format defines them.
pub spec fn segments_of(records: [Record], batch: Int) -> List<Segment>? {
  decreases batch

  Record { header, network, .. } = try records.get(batch)
  if header.network.home < batch { return segments_of(records, Int(header.network.home)) }
  bytes = try network
  if bytes.size == segment_size * header.network.segment_count { return copy patch.listed(bytes) }
  if batch == 0 { return none }
  patch.patched(try segments_of(records, batch - 1), bytes, 0)
}

// Returns a batch's segments, or none if a record that they depend on is damaged.
pub fn Maps.segments(edit self, records: [Record], batch: Size) -> Frozen<List<Segment>>? {
  proved require @is_for(records) and have_homes(records) and batch < records.size
  claim @is_for(records)
  claim if result is some(found) {
    segments_of(records, batch) == found.value
  } else {
    segments_of(records, batch) is none
  }

  Chain { base, patched } = chain_of(records, batch, @latest?.home)
  var segments = match @latest {
    some(latest) if latest.home == base => latest.segments
    _ if is_whole(records[base]) => Frozen.of(patch.read_whole(try records[base].network))
    else => return none
  }

  for at, next in reverse patched {
    invariant segments_of(records, patched.get(at) else base) == segments.value

    segments = Frozen.of(try patch.apply(segments, try records[next].network))
  }

  @latest = Version { home: home_of(records, batch), segments }
  segments
}

// The records that a network is made from. Each of `patched` has a patch on the next one's list,
// and the last has a patch on that of `base`.
data Chain { base: Size, patched: List<Size> }

// Follows a batch's network back until it comes to the record `known`, or one that has no patch to
// follow.
fn chain_of(records: [Record], batch: Size, known: Size?) -> Chain {
  proved require have_homes(records) and batch < records.size
  claim leads_back(records, home_of(records, batch), result.patched, result.base)
  claim result.base == known or result.base == 0 or not is_patch(records[result.base])

  var home = home_of(records, batch), patched = List<Size>()
  while home != known and home > 0 and is_patch(records[home]) {
    // The chain so far leads from the batch back to `home`.
    invariant leads_back(records, home_of(records, batch), patched, home)

    patched.push(home)
    home = home_of(records, home - 1)
  }

  Chain { base: home, patched }
}

// Returns what the next record's header says of its network, and that record's part for it.
pub fn Maps.store(edit self, records: [Record], graph: Graph) -> (NetworkId, List<u8>) {
  proved require @is_for(records) and have_homes(records)
  claim @is_for(records) and stores(records, result.0, result.1, graph)

  for batch, record in records {
    // Two networks can have the same fingerprint.
    id = id_of(graph, batch)
    if record.header.network == id and @has_segments(records, batch, graph) { return (id, []) }
  }

  (id_of(graph, records.size), @patch_for(records, graph) else patch.write_whole(graph.segments))
}

fn Maps.has_segments(edit self, records: [Record], batch: Size, graph: Graph) -> Bool {
  proved require @is_for(records) and have_homes(records) and batch < records.size
  claim @is_for(records) and result == (segments_of(records, batch) == graph.segments)

  @segments(records, batch) is some(found) and found.value == graph.segments
}

// Returns a patch on the last batch's network, if there's one that's shorter than the whole list.
fn Maps.patch_for(edit self, records: [Record], graph: Graph) -> List<u8>? {
  proved require @is_for(records) and have_homes(records)
  claim @is_for(records)
  claim if result is some(found) { is_patch_for(records, found, graph) }

  if records.is_empty() { return none }
  before = try @segments(records, records.size - 1)
  found = try patch.between(before, graph.segments)

  // The search isn't proved, and a wrong patch would spoil every later network.
  if patch.apply(before, found) != graph.segments { panic("a patch makes the new list") }
  if found.size < segment_size * graph.segments.size { found } else { none }
}

// Returns whether a network that wasn't found might have been stored as a lost one, or as a patch
// on one, if it weren't for the damage.
pub fn may_need_lost(records: [Record], graph: Graph) -> Bool {
  proved require have_homes(records)
  claim if result {
    any record in records { record.network is none }
  }

  for batch, record in records {
    id = record.header.network
    may_be_same = id == id_of(graph, batch)
    may_be_base =
      batch == records.size - 1 and patch.may_be_shorter(id.segment_count, graph.segments.size)
    if (may_be_same or may_be_base) and is_lost(records, batch) { return true }
  }

  false
}

// Returns whether a batch's network, or one that it's made from, is damaged.
fn is_lost(records: [Record], batch: Size) -> Bool {
  proved require have_homes(records) and batch < records.size

  records[chain_of(records, batch, none).base].network is none
}

fn id_of(graph: Graph, home: Size) -> NetworkId {
  NetworkId {
    home: u64(home),
    fingerprint: graph.fingerprint,
    junction_count: u32(graph.junction_count),
    segment_count: u32(graph.segments.size),
  }
}

pub fn home_of(records: [Record], batch: Size) -> Size { Int(records[batch].header.network.home) }

fn is_whole(record: Record) -> Bool {
  record.network?.size == segment_size * Int(record.header.network.segment_count)
}

fn is_patch(record: Record) -> Bool { record.network is not none and not is_whole(record) }
