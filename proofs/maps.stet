// Why a batch keeps its network, whatever is added later, and never gets another by damage.

part of maps

spec fn is_home(records: [Record], batch: Int) -> Bool {
  records.get(batch) is some(record) and record.header.network.home == batch
}

// `patched` and `base` are the chain that the network in `first` is made from.
spec fn leads_back(records: [Record], first: Int, patched: [Size], base: Int) -> Bool {
  (patched.first() else base) == first
    and is_home(records, base)
    and (if segments_of(records, first) is not none { segments_of(records, base) is not none })
    and every at, home in patched {
      home > 0
        and is_home(records, home)
        and not is_whole(records[home])
        and records[home - 1].header.network.home == (patched.get(at + 1) else base)
        and if segments_of(records, first) is not none { segments_of(records, home) is not none }
    }
}

spec fn is_patch_for(records: [Record], bytes: [u8], graph: Graph) -> Bool {
  bytes.size < segment_size * graph.segments.size
    and segments_of(records, records.size - 1) is some(before)
    and patch.patched(before, bytes, 0) == graph.segments
}

// A next record with this in its header, and this part, would have the graph's network.
pub spec fn stores(records: [Record], id: NetworkId, bytes: [u8], graph: Graph) -> Bool {
  id.junction_count == graph.junction_count
    and id.segment_count == graph.segments.size
    and if id.home < records.size {
      records[Int(id.home)].header.network == id
        and segments_of(records, Int(id.home)) == graph.segments
    } else {
      id.home == records.size
        and (patch.lists(bytes, graph.segments) or is_patch_for(records, bytes, graph))
    }
}

pub proof fn ignores_later(records: [Record], more: [Record], batch: Int) {
  require records.is_prefix_of(more) and batch < records.size
  decreases batch
  claim segments_of(more, batch) == segments_of(records, batch)

  if batch > 0 {
    ignores_later(records, more, min(Int(records[batch].header.network.home), batch - 1))
    ignores_later(records, more, batch - 1)
  }
}

pub proof fn is_right_or_lost(left: [Record], originals: [Record], batch: Int) {
  require are_left_of(left, originals)
  decreases batch
  claim segments_of(left, batch) is none
    or segments_of(left, batch) == segments_of(originals, batch)

  if 0 < batch < left.size {
    is_right_or_lost(left, originals, min(Int(left[batch].header.network.home), batch - 1))
    is_right_or_lost(left, originals, batch - 1)
  }
}
