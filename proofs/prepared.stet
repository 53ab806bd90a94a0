// What it means for records to hold some trips, and for what's loaded from them to be right.

part of prepared

// A batch as it was added. Trip k's bytes are those from `starts[k]` to `starts[k + 1]`.
pub spec data Added { graph: Graph, codebook: Codebook, trips: List<List<u32>>, starts: List<Int> }

pub spec fn Added.is_on(self, graph: Graph) -> Bool {
  @graph.junction_count == graph.junction_count
    and @graph.segments == graph.segments
    and @graph.fingerprint == graph.fingerprint
}

spec fn is_encoding(map: [Segment], codebook: Codebook, bytes: [u8], trip: [u32]) -> Bool {
  any found: Route? {
    codebook.spells(bytes, found) and is_route_of(map, trip, found)
  }
}

pub spec fn Added.spells(self, bytes: [u8], trip: [u32]) -> Bool {
  trip.size <= 1 << 48 and is_encoding(@graph.segments, @codebook, bytes, trip)
}

pub spec fn Added.is_encoded_as(self, bytes: [u8]) -> Bool {
  @starts.size == @trips.size + 1
    and @starts[0] == 0
    and @starts[@trips.size] == bytes.size
    and every k, trip in @trips {
      0 <= @starts[k] <= @starts[k + 1] <= bytes.size
        and @spells(bytes[@starts[k]..@starts[k + 1]], trip)
    }
}

pub spec fn Added.with_trip(self, trip: List<u32>, size: Int) -> Added {
  Added { ..self, trips: @trips + [trip], starts: @starts + [(@starts.last() else 0) + size] }
}

spec fn Added.is_next(self, rest: [u8], k: Int) -> Bool {
  0 <= k < @trips.size
    and k + 1 < @starts.size
    and 0 <= @starts[k + 1] - @starts[k] <= rest.size
    and @spells(rest[..@starts[k + 1] - @starts[k]], @trips[k])
}

spec fn Added.starts_at(self, starts: [Size]) -> Bool {
  starts.size <= @starts.size and every k, start in starts { start == @starts[k] }
}

// The records have the batch's trips and its codebook.
pub spec fn Added.is_in(self, records: [Record], batch: Int) -> Bool {
  records.get(batch) is some(record)
    and record.header.trip_count == @trips.size
    and record.header.codebook_home <= batch
    and is_saved(@graph, records, record.header.codebook_home, @codebook)
    and record.trips is some(bytes)
    and @is_encoded_as(bytes)
}

pub spec fn is_saved(graph: Graph, records: [Record], home: Int, book: Codebook) -> Bool {
  records.get(home) is some(record)
    and record.codebook is :intact(saved)
    and book.fits(graph)
    and book.is_saved_as(graph, saved)
}

// Neither the batch's trips nor its codebook were lost.
pub spec fn has_parts(records: [Record], batch: Int) -> Bool {
  records.get(batch) is some(record)
    and record.trips is not none
    and records.get(Int(record.header.codebook_home)) is some(home)
    and home.codebook is :intact(_)
}

spec fn is_loaded(graph: Graph, records: [Record], home: Int, loaded: Codebook) -> Bool {
  records.get(home) is some(record) and record.codebook is :intact(_) and every book: Codebook {
    if is_saved(graph, records, home, book) { identical(loaded, book) }
  }
}

spec fn Batch.is_right(self, graph: Graph, records: [Record], batch: Int) -> Bool {
  has_parts(records, batch) and records[batch].trips == @bytes and every added: Added {
    if added.is_on(graph) and added.is_in(records, batch) {
      identical(@codebook.value, added.codebook)
        and added.starts_at(@starts)
        and @starts.size == added.starts.size
    }
  }
}

pub spec fn Prepared.is_for(self, records: [Record]) -> Bool {
  (every home, loaded in @codebooks { is_loaded(@network.graph, records, home, loaded) })
    and every batch, loaded in @batches { loaded.is_right(@network.graph, records, batch) }
}
