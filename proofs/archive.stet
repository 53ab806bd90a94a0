// Why an archive holds what was added to it, and what's left of that if its bytes are cut or
// changed.

part of archive

spec fn is_driven_on(records: [Record], batch: Int, graph: Graph) -> Bool {
  records.get(batch) is some(record)
    and record.header.network.junction_count == graph.junction_count
    and record.header.network.segment_count == graph.segments.size
    and segments_of(records, batch) == graph.segments
}

spec fn is_ready(ready: Prepared, records: [Record]) -> Bool {
  ready.is_for(records) and is_driven_on(records, ready.home, ready.network.graph)
}

spec fn is_encoded_by(codec: Codec, added: Added, bytes: [u8]) -> Bool {
  identical(added.graph, codec.graph.value)
    and identical(added.codebook, codec.codebook.value)
    and added.is_encoded_as(bytes)
}

proof fn keeps_caches(records: [Record], next: Record, cache: Maps, kept: Prepared?) {
  require cache.is_for(records) and if kept is some(ready) { is_ready(ready, records) }
  claim cache.is_for(records + [next])
  claim if kept is some(ready) { is_ready(ready, records + [next]) }
}

// A batch stays as it was, whatever is added later.
pub proof fn Archive.still_holds(
  self,
  earlier: Archive,
  batch: Int,
  network: Network,
  trips: [List<u32>],
) {
  require @keeps(earlier) and earlier.holds(batch, network, trips)
  claim @holds(batch, network, trips)

  maps.ignores_later(earlier.records, @records, batch)
}

spec fn is_in_place(records: [Record], batch: Int, record: Record) -> Bool {
  Header { trip_count, codebook_home, network } = record.header
  codebook_home <= batch
    and network.home <= batch
    and (network.home == batch or records.get(Int(network.home))?.header.network == network)
    and trip_count <= (record.trips?.size else (1 << 48))
}

spec fn are_in_place(records: [Record]) -> Bool {
  have_homes(records) and every batch, record in records { is_in_place(records, batch, record) }
}

spec fn size_of(records: [Record]) -> Int { start_of(records, records.size) }

spec fn start_of(records: [Record], batch: Int) -> Int {
  decreases batch
  claim result >= 0

  last = records.get(batch - 1) else return 0
  start_of(records, batch - 1) + last.size
}

spec fn checksum_before(records: [Record], batch: Int) -> u32 {
  records.get(batch - 1)?.checksum else 0
}

spec fn is_read(records: [Record], bytes: [u8], batch: Int) -> Bool {
  0 <= batch < records.size
    and start_of(records, batch) <= bytes.size
    and is_read_as(
      checksum_before(records, batch),
      bytes[start_of(records, batch)..],
      records[batch],
    )
}

// The bytes start with these records.
spec fn are_read(records: [Record], bytes: [u8]) -> Bool {
  size_of(records) <= bytes.size
    and every batch in 0..records.size { is_read(records, bytes, batch) }
}

spec fn are_intact(records: [Record]) -> Bool {
  every record in records { record.is_intact() }
}

// The bytes are these records, and nothing more.
spec fn are_all_read(records: [Record], bytes: [u8]) -> Bool {
  are_read(records, bytes) and size_of(records) == bytes.size
}

spec fn are_stored_as(records: [Record], bytes: [u8]) -> Bool {
  are_all_read(records, bytes) and are_intact(records)
}

// The rest of the bytes don't start with a record that could come next.
spec fn is_stopped_by(records: [Record], rest: [u8], problem: Unreadable) -> Bool {
  spec previous = checksum_before(records, records.size)
  if problem_of(previous, rest) is some(found) { return problem == found }
  problem == :damaged and any next: Record {
    is_read_as(previous, rest, next) and not is_in_place(records, records.size, next)
  }
}

// The condition names the first thing that's wrong.
spec fn is_judged(records: [Record], ending: Ending, condition: Condition) -> Bool {
  match condition {
    :whole => are_intact(records) and ending == :complete
    :cut_short(size) => are_intact(records) and ending == :cut_short and size == size_of(records)
    :damaged(first) => first <= records.size
      and (every batch in 0..first { records[batch].is_intact() })
      and if first < records.size { not records[first].is_intact() } else { ending == :lost }
  }
}

pub spec fn Archive.is_opened_from(self, bytes: [u8]) -> Bool {
  spec end = size_of(@records)
  are_read(@records, bytes)
    and if end == bytes.size {
      @ending == :complete
    } else if is_stopped_by(@records, bytes[end..], :cut_short) {
      @ending == :cut_short
    } else {
      @ending == :lost
        and (is_stopped_by(@records, bytes[end..], :damaged)
          or is_stopped_by(@records, bytes[end..], :foreign))
    }
}

// It's the earlier archive with one more record, which is intact, and is these bytes.
pub spec fn Archive.has_added(self, earlier: Archive, bytes: [u8]) -> Bool {
  earlier.is_complete()
    and @is_complete()
    and @records.last() is some(last)
    and @records == earlier.records + [last]
    and last.is_intact()
    and last.size == bytes.size
    and is_read_as(checksum_before(earlier.records, earlier.records.size), bytes, last)
}

// Records are read the same, whatever follows them.
proof fn ignore_rest(records: [Record], bytes: [u8], other: [u8]) {
  require are_read(records, bytes) and size_of(records) <= other.size
  require every at in 0..size_of(records) { bytes[at] == other[at] }
  claim are_read(records, other)

  prove every batch in 0..records.size { is_read(records, other, batch) } by {
    spec start = start_of(records, batch)
    record.ignores_rest(
      checksum_before(records, batch),
      bytes[start..],
      other[start..],
      records[batch],
    )
  }
}

proof fn appends(records: [Record], stored: [u8], next: Record, bytes: [u8]) {
  require are_all_read(records, stored) and next.size == bytes.size
  require is_read_as(checksum_before(records, records.size), bytes, next)
  claim are_all_read(records + [next], stored + bytes)

  ignore_rest(records, stored, stored + bytes)
}

proof fn are_read_one_way(records: [Record], more: [Record], bytes: [u8], count: Int) {
  require are_read(records, bytes) and are_read(more, bytes)
  require 0 <= count <= min(records.size, more.size)
  decreases count
  claim start_of(records, count) == start_of(more, count)
  claim every batch in 0..count { records[batch] == more[batch] }

  if count > 0 { are_read_one_way(records, more, bytes, count - 1) }
}

proof fn Archive.finds_records(self, bytes: [u8], records: [Record], stored: [u8]) {
  require @is_opened_from(bytes) and stored.is_prefix_of(bytes)
  require are_all_read(records, stored) and are_in_place(records)
  claim records.is_prefix_of(@records)
  claim if bytes == stored { @records == records and @ending == :complete }

  spec count = min(@records.size, records.size)
  ignore_rest(records, stored, bytes)
  are_read_one_way(@records, records, bytes, count)
}

// Opening finds every batch of an archive that the bytes start with, even if that's damaged.
pub proof fn Archive.finds_all(self, bytes: [u8], earlier: Archive, stored: [u8]) {
  require @is_opened_from(bytes) and stored.is_prefix_of(bytes)
  require earlier.is_opened_from(stored) and earlier.is_complete()
  claim @keeps(earlier)
  claim if bytes == stored {
    @matches(earlier) and @is_stored_as(stored) == earlier.is_stored_as(stored)
  }

  @finds_records(bytes, earlier.records, stored)
}

// Bytes are never refused if they start with an archive that has a batch, or are the start of a
// whole one.
pub proof fn Archive.is_recognized(self, stored: [u8], bytes: [u8]) {
  require @is_opened_from(stored)
  require (@size() > 0 and stored.is_prefix_of(bytes))
    or (@is_stored_as(stored) and bytes.is_prefix_of(stored))
  claim problem_of(0, bytes) != :foreign

  if @size() > 0 { prove is_read(@records, stored, 0) }
}

// A cut leaves the complete batches, and the size that it reports is theirs.
pub proof fn Archive.survives_cut(self, cut: [u8], original: Archive, stored: [u8]) {
  require @is_opened_from(cut) and original.is_stored_as(stored) and cut.is_prefix_of(stored)
  claim original.keeps(self) and @is_left_of(original)
  claim match @condition {
    :whole => @is_stored_as(cut)
    :cut_short(size) => size < cut.size and are_stored_as(@records, cut[..size])
    :damaged(_) => false
  }

  spec count = min(@records.size, original.records.size)
  spec end = size_of(@records)
  ignore_rest(@records, cut, stored)
  are_read_one_way(@records, original.records, stored, count)
  if end < cut.size {
    spec (previous, next) = (checksum_before(@records, count), original.records[count])
    if cut.size - end < next.size {
      record.notices_cut(previous, stored[end..], cut[end..], next)
    } else {
      record.ignores_rest(previous, stored[end..], cut[end..], next)
    }
  }
}

// How the bytes where one of the originals starts are read, once a byte is changed.
proof fn reads_changed(originals: [Record], stored: [u8], changed: [u8], at: Int, batch: Int) {
  spec (start, previous) = (start_of(originals, batch), checksum_before(originals, batch))

  require are_stored_as(originals, stored) and differ_only_at(stored, changed, at)
  require 0 <= batch < originals.size

  claim start <= changed.size and problem_of(previous, changed[start..]) is none | some(:damaged)
  claim every left: Record {
    if is_read_as(previous, changed[start..], left) {
      left.is_left_of(originals[batch])
        and if start <= at < start + left.size { not left.is_intact() }
    }
  }

  if start <= at < start + originals[batch].size {
    record.notices_change(previous, stored[start..], changed[start..], at - start, originals[batch])
  } else {
    record.ignores_rest(previous, stored[start..], changed[start..], originals[batch])
  }
}

proof fn are_read_alike(
  left: [Record],
  originals: [Record],
  stored: [u8],
  changed: [u8],
  at: Int,
  count: Int,
) {
  require are_stored_as(originals, stored) and differ_only_at(stored, changed, at)
  require are_read(left, changed) and 0 <= count <= left.size
  decreases count
  claim count <= originals.size and start_of(left, count) == start_of(originals, count)
  claim every batch in 0..count { left[batch].is_left_of(originals[batch]) }
  claim if at < start_of(left, count) { not are_intact(left) }

  if count > 0 {
    are_read_alike(left, originals, stored, changed, at, count - 1)
    reads_changed(originals, stored, changed, at, count - 1)
  }
}

// One changed byte is always noticed, and never taken for a cut.
pub proof fn Archive.notices_change(self, changed: [u8], original: Archive, stored: [u8], at: Int) {
  require @is_opened_from(changed)
    and original.is_stored_as(stored)
    and differ_only_at(stored, changed, at)
  claim @condition is :damaged(_) and @is_left_of(original)
  claim if @is_complete() { @size() == original.size() }

  are_read_alike(@records, original.records, stored, changed, at, @records.size)
  if size_of(@records) < changed.size {
    reads_changed(original.records, stored, changed, at, @records.size)
  }
}

pub proof fn Archive.is_still_recognized(self, stored: [u8], changed: [u8], at: Int) {
  require @is_stored_as(stored) and differ_only_at(stored, changed, at)
  claim problem_of(0, changed) != :foreign

  reads_changed(@records, stored, changed, at, 0)
}

// Whatever can still be read of a batch is what was added.
pub proof fn Archive.is_never_wrong(
  self,
  original: Archive,
  batch: Int,
  network: Network,
  trips: [List<u32>],
) {
  require @is_left_of(original) and original.holds(batch, network, trips)
  claim if @can_read(batch) { @holds(batch, network, trips) }
  claim if @counts(batch) returns counts { counts.trips == trips.size }
  claim every other: Network {
    if @has_network(batch, other) {
      other.junction_count == network.junction_count and other.segments == network.segments
    }
  }

  maps.is_right_or_lost(@records, original.records, batch)
}

// What was added to a damaged archive follows the original's bytes just as well.
pub proof fn Archive.is_mended(
  self,
  original: Archive,
  stored: [u8],
  damaged: Archive,
  added: Archive,
  bytes: [u8],
) {
  require @is_opened_from(stored + bytes) and original.is_stored_as(stored)
  require damaged.is_left_of(original) and damaged.size() == original.size()
  require added.has_added(damaged, bytes)
  claim @is_stored_as(stored + bytes) and @keeps(original)
  claim added.is_left_of(self) and @size() == added.size()

  spec next = added.records[damaged.size()]
  appends(original.records, stored, next, bytes)
  @finds_records(stored + bytes, original.records + [next], stored + bytes)
}

// Putting damage right takes nothing from a batch that could be read.
pub proof fn Archive.holds_as_damaged(
  self,
  damaged: Archive,
  batch: Int,
  network: Network,
  trips: [List<u32>],
) {
  require damaged.is_left_of(self) and damaged.holds(batch, network, trips)
  claim @holds(batch, network, trips)

  maps.is_right_or_lost(damaged.records, @records, batch)
}
