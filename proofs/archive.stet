// Why an archive holds what was added to it.

part of archive

spec fn is_driven_on(records: [Record], batch: Int, graph: Graph) -> Bool {
  records.get(batch) is some(record)
    and record.header.network.junction_count == graph.junction_count
    and record.header.network.segment_count == graph.segments.size
    and segments_of(records, batch) == graph.segments
}

spec fn is_ready(ready: Prepared, records: [Record]) -> Bool {
  ready.is_for(records) and is_driven_on(records, ready.home, ready.network.graph)
}

spec fn is_encoded_by(codec: Codec, added: Added, bytes: [u8]) -> Bool {
  identical(added.graph, codec.graph.value)
    and identical(added.codebook, codec.codebook.value)
    and added.is_encoded_as(bytes)
}

proof fn keeps_caches(records: [Record], next: Record, cache: Maps, kept: Prepared?) {
  require cache.is_for(records) and if kept is some(ready) { is_ready(ready, records) }
  claim cache.is_for(records + [next])
  claim if kept is some(ready) { is_ready(ready, records + [next]) }

  cache.stays_right(records, records + [next])
  if kept is some(ready) {
    ready.stays_right(records, records + [next])
    maps.ignores_later(records, records + [next], ready.home)
  }
}

proof fn has_what_was_added(
  records: [Record],
  next: Record,
  segments: [u8],
  trips: [u8],
  added: Added,
) {
  spec home = next.header.codebook_home

  require maps.stores(records, next.header.network, segments, added.graph)
    and is_part(next.network, segments)
  require is_part(next.trips, trips)
    and added.is_encoded_as(trips)
    and next.header.trip_count == added.trips.size
  require home <= records.size
    and prepared.is_saved(added.graph, records + [next], home, added.codebook)

  claim is_driven_on(records + [next], records.size, added.graph)
    and added.is_in(records + [next], records.size)

  maps.has_what_was_stored(records, next, segments, added.graph)
}

// A batch stays as it was, whatever is added later.
pub proof fn Archive.still_holds(
  self,
  earlier: Archive,
  batch: Int,
  network: Network,
  trips: [List<u32>],
) {
  require @keeps(earlier) and earlier.holds(batch, network, trips)
  claim @holds(batch, network, trips)

  maps.ignores_later(earlier.records, @records, batch)
  prove every added: Added {
    if added.is_in(earlier.records, batch) { added.is_in(@records, batch) }
  }
}
