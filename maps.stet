// Finds the lists of segments that an archive's records hold, and decides how to store the next.

import ./graph { Graph, Segment }
import ./patch { segment_size }
import ./record { NetworkId, Record }

data Version { home: Size, segments: Frozen<List<Segment>> }

// It keeps the last list that it made, since the next is usually that one or a patch on it.
pub type Maps { latest: Version? }

pub fn Maps.new() -> Maps { Maps { latest: none } }

// Returns a batch's segments, or none if a record that they depend on is damaged.
pub fn Maps.segments(edit self, records: [Record], batch: Size) -> Frozen<List<Segment>>? {
  var home = home_of(records, batch), patched = List<Size>()
  while @latest?.home != home and not is_whole(records[home]) {
    if home == 0 { return none }
    patched.push(home)
    home = home_of(records, home - 1)
  }

  var segments = match @latest {
    some(latest) if latest.home == home => latest.segments
    else => Frozen.of(patch.read_whole(try records[home].network))
  }

  for next in reverse patched {
    segments = Frozen.of(try patch.apply(segments, try records[next].network))
  }

  if segments.size != records[batch].header.network.segment_count { return none }
  @latest = Version { home: home_of(records, batch), segments }
  segments
}

// Returns what the next record's header says of its network, and that record's part for it.
pub fn Maps.store(edit self, records: [Record], graph: Graph) -> (NetworkId, List<u8>) {
  for batch, record in records {
    // Two networks can have the same fingerprint.
    id = id_of(graph, batch)
    if record.header.network == id and @has_segments(records, batch, graph) { return (id, []) }
  }

  (id_of(graph, records.size), @patch_for(records, graph) else patch.write_whole(graph.segments))
}

fn Maps.has_segments(edit self, records: [Record], batch: Size, graph: Graph) -> Bool {
  @segments(records, batch) is some(found) and found.value == graph.segments
}

// Returns a patch on the last batch's network, if there's one that's shorter than the whole list.
fn Maps.patch_for(edit self, records: [Record], graph: Graph) -> List<u8>? {
  if records.is_empty() { return none }
  before = try @segments(records, records.size - 1)
  found = try patch.between(before, graph.segments)
  if found.size < segment_size * graph.segments.size { found } else { none }
}

fn id_of(graph: Graph, home: Size) -> NetworkId {
  NetworkId {
    home: u64(home),
    fingerprint: graph.fingerprint,
    junction_count: u32(graph.junction_count),
    segment_count: u32(graph.segments.size),
  }
}

pub fn home_of(records: [Record], batch: Size) -> Size { Int(records[batch].header.network.home) }

fn is_whole(record: Record) -> Bool {
  record.network?.size == segment_size * Int(record.header.network.segment_count)
}
