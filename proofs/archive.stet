// Why an archive holds what was added to it, and what's left of that if its bytes are cut or
// changed.

part of archive

spec fn is_driven_on(records: [Record], batch: Int, graph: Graph) -> Bool {
  records.get(batch) is some(record)
    and record.header.network.junction_count == graph.junction_count
    and record.header.network.segment_count == graph.segments.size
    and segments_of(records, batch) == graph.segments
}

spec fn is_ready(ready: Prepared, records: [Record]) -> Bool {
  ready.is_for(records) and is_driven_on(records, ready.home, ready.network.graph)
}

spec fn is_encoded_by(codec: Codec, added: Added, bytes: [u8]) -> Bool {
  identical(added.graph, codec.graph.value)
    and identical(added.codebook, codec.codebook.value)
    and added.is_encoded_as(bytes)
}

proof fn keeps_caches(records: [Record], next: Record, cache: Maps, kept: Prepared?) {
  require cache.is_for(records) and if kept is some(ready) { is_ready(ready, records) }
  claim cache.is_for(records + [next])
  claim if kept is some(ready) { is_ready(ready, records + [next]) }

  cache.stays_right(records, records + [next])
  if kept is some(ready) {
    ready.stays_right(records, records + [next])
    maps.ignores_later(records, records + [next], ready.home)
  }
}

proof fn has_what_was_added(
  records: [Record],
  next: Record,
  segments: [u8],
  trips: [u8],
  added: Added,
) {
  spec home = next.header.codebook_home

  require maps.stores(records, next.header.network, segments, added.graph)
    and is_part(next.network, segments)
  require is_part(next.trips, trips)
    and added.is_encoded_as(trips)
    and next.header.trip_count == added.trips.size
  require home <= records.size
    and prepared.is_saved(added.graph, records + [next], home, added.codebook)

  claim is_driven_on(records + [next], records.size, added.graph)
    and added.is_in(records + [next], records.size)

  maps.has_what_was_stored(records, next, segments, added.graph)
}

// A batch stays as it was, whatever is added later.
pub proof fn Archive.still_holds(
  self,
  earlier: Archive,
  batch: Int,
  network: Network,
  trips: [List<u32>],
) {
  require @keeps(earlier) and earlier.holds(batch, network, trips)
  claim @holds(batch, network, trips)

  maps.ignores_later(earlier.records, @records, batch)
  prove every added: Added {
    if added.is_in(earlier.records, batch) { added.is_in(@records, batch) }
  }
}

spec fn is_in_place(records: [Record], batch: Int, record: Record) -> Bool {
  Header { trip_count, codebook_home, network } = record.header
  codebook_home <= batch
    and network.home <= batch
    and (network.home == batch or records.get(Int(network.home))?.header.network == network)
    and trip_count <= (record.trips?.size else (1 << 48))
}

spec fn are_in_place(records: [Record]) -> Bool {
  have_homes(records) and every batch, record in records { is_in_place(records, batch, record) }
}

spec fn size_of(records: [Record]) -> Int { start_of(records, records.size) }

spec fn start_of(records: [Record], batch: Int) -> Int {
  decreases batch
  claim result >= 0

  last = records.get(batch - 1) else return 0
  start_of(records, batch - 1) + last.size
}

proof fn starts_rise(records: [Record], early: Int, late: Int) {
  require 0 <= early <= late <= records.size
  decreases late
  claim start_of(records, early) <= start_of(records, late)

  if early < late { starts_rise(records, early, late - 1) }
}

proof fn start_alike(records: [Record], more: [Record], batch: Int) {
  require records.is_prefix_of(more) and batch <= records.size
  decreases batch
  claim start_of(records, batch) == start_of(more, batch)

  if batch > 0 { start_alike(records, more, batch - 1) }
}

spec fn checksum_before(records: [Record], batch: Int) -> u32 {
  records.get(batch - 1)?.checksum else 0
}

spec fn is_read(records: [Record], bytes: [u8], batch: Int) -> Bool {
  0 <= batch < records.size
    and start_of(records, batch) <= bytes.size
    and is_read_as(
      checksum_before(records, batch),
      bytes[start_of(records, batch)..],
      records[batch],
    )
}

// The bytes start with these records.
spec fn are_read(records: [Record], bytes: [u8]) -> Bool {
  size_of(records) <= bytes.size
    and every batch in 0..records.size { is_read(records, bytes, batch) }
}

spec fn are_intact(records: [Record]) -> Bool {
  every record in records { record.is_intact() }
}

spec fn are_stored_as(records: [Record], bytes: [u8]) -> Bool {
  are_read(records, bytes) and size_of(records) == bytes.size and are_intact(records)
}

// The rest of the bytes don't start with a record that could come next.
spec fn is_stopped_by(records: [Record], rest: [u8], problem: Unreadable) -> Bool {
  spec previous = checksum_before(records, records.size)
  if problem_of(previous, rest) is some(found) { return problem == found }
  problem == :damaged and any next: Record {
    is_read_as(previous, rest, next) and not is_in_place(records, records.size, next)
  }
}

// Its condition is `ending`, unless one of its records is damaged.
spec fn Archive.is_judged(self, ending: Condition) -> Bool {
  if are_intact(@records) { @condition == ending } else { @condition is :damaged(_) }
}

pub spec fn Archive.is_opened_from(self, bytes: [u8]) -> Bool {
  spec end = size_of(@records)
  are_read(@records, bytes)
    and if end == bytes.size {
      @is_judged(:whole) and not @has_lost_end
    } else if is_stopped_by(@records, bytes[end..], :cut_short) {
      not @has_lost_end
        and if are_intact(@records) {
          @condition is :cut_short(size) and size == end
        } else {
          @condition is :damaged(_)
        }
    } else {
      @has_lost_end
        and @condition is :damaged(_)
        and (is_stopped_by(@records, bytes[end..], :damaged)
          or is_stopped_by(@records, bytes[end..], :foreign))
    }
}

proof fn reads_one_more(records: [Record], next: Record, bytes: [u8]) {
  require are_read(records, bytes)
  require is_read_as(checksum_before(records, records.size), bytes[size_of(records)..], next)
  claim are_read(records + [next], bytes)
    and size_of(records + [next]) == size_of(records) + next.size

  start_alike(records, records + [next], records.size)
  prove every batch in 0..records.size { is_read(records + [next], bytes, batch) } by {
    start_alike(records, records + [next], batch)
  }
}

// Records are read the same, whatever follows them.
proof fn ignore_rest(records: [Record], bytes: [u8], other: [u8]) {
  require are_read(records, bytes) and size_of(records) <= other.size
  require every at in 0..size_of(records) { bytes[at] == other[at] }
  claim are_read(records, other)

  prove every batch in 0..records.size { is_read(records, other, batch) } by {
    spec start = start_of(records, batch)
    starts_rise(records, batch + 1, records.size)
    record.ignores_rest(
      checksum_before(records, batch),
      bytes[start..],
      other[start..],
      records[batch],
    )
  }
}

proof fn appends(records: [Record], stored: [u8], next: Record, bytes: [u8]) {
  require are_stored_as(records, stored) and next.is_intact() and next.size == bytes.size
  require is_read_as(checksum_before(records, records.size), bytes, next)
  claim are_stored_as(records + [next], stored + bytes)

  ignore_rest(records, stored, stored + bytes)
  prove (stored + bytes)[stored.size..] == bytes
  reads_one_more(records, next, stored + bytes)
}
