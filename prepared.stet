// Decodes the trips of an archive's batches on one network.

part proofs/prepared

import ./codebook { Codebook }
import ./graph { Graph, Segment }
import ./navigator { Navigator }
import ./network { Network }
import ./record { Record }
import ./route { Route, is_route_of }

// A batch's trip k is `bytes[starts[k]..starts[k + 1]]`.
data Batch { codebook: Frozen<Codebook>, bytes: Frozen<List<u8>>, starts: Frozen<List<Size>> }

// A codec for each codebook would set up the slower search again. So they share one navigator.
pub type Prepared {
  pub readonly home: Size,
  pub readonly network: Network,
  navigator: Navigator,
  codebooks: Map<Int, Frozen<Codebook>> = Map(),  // By the batch whose record has each.
  batches: Map<Int, Batch> = Map(),
}
  claim @navigator.is_for(@network.graph)

pub fn Prepared.new(home: Size, take network: Network) -> Prepared {
  claim result.home == home and identical(result.network, old network)
  claim every records: List<Record> { result.is_for(records) }

  Prepared { home, navigator: Navigator.new(network), network }
}

// Returns none if the batch's trips or its codebook are damaged.
pub fn Prepared.trip(edit self, records: [Record], batch: Size, number: Size) -> List<u32>? {
  proved require @is_for(records) and batch < records.size
  claim @is_for(records) and @home == old @home and identical(@network, old @network)
  claim if result is not none { has_parts(records, batch) }
  claim every added: Added {
    if added.is_on(@network.graph) and added.is_in(records, batch) and number < added.trips.size {
      result == added.trips[number]
    }
  }

  if not @batches.has(batch) { @batches[batch] = try @load_batch(records, batch) }
  Batch { codebook, bytes, starts } = @batches.get(batch) else panic("it was just loaded")
  decode(@network.graph, codebook, bytes[starts[number]..starts[number + 1]], edit @navigator)
}

fn decode(graph: Graph, codebook: Codebook, bytes: [u8], edit navigator: Navigator) -> List<u32>? {
  proved require navigator.is_for(graph)
  claim navigator.is_for(graph)
  claim every trip: List<u32> {
    if is_encoding(graph.segments, codebook, bytes, trip) { result == trip }
  }

  found = (codebook.decode(bytes) catch _ { return none }) else return []
  trip = found.trip(graph, edit navigator)
  proof route.comes_back(graph, found, trip)
  trip
}

fn Prepared.load_batch(edit self, records: [Record], batch: Size) -> Batch? {
  proved require @is_for(records) and batch < records.size
  claim @is_for(records) and @home == old @home and identical(@network, old @network)
  claim if result is some(loaded) {
    loaded.is_right(@network.graph, records, batch)
  } else {
    every added: Added {
      not (added.is_on(@network.graph) and added.is_in(records, batch))
    }
  }

  Record { header, trips, .. } = records[batch]
  bytes = try trips
  codebook = try @codebook(records, Int(header.codebook_home))
  starts = try starts_of(codebook, bytes, Int(header.trip_count))
  Batch { codebook, bytes, starts: Frozen.of(starts) }
}

fn Prepared.codebook(edit self, records: [Record], home: Size) -> Frozen<Codebook>? {
  proved require @is_for(records)
  claim @is_for(records) and @home == old @home and identical(@network, old @network)
  claim if result is some(loaded) {
    is_loaded(@network.graph, records, home, loaded)
  } else {
    every book: Codebook { not is_saved(@network.graph, records, home, book) }
  }

  if @codebooks.get(home) is some(known) { return known }
  :intact(saved) = records[home].codebook else return none
  loaded = Frozen.of(Codebook.load(@network.graph, saved) catch _ { return none })
  @codebooks[home] = loaded
  loaded
}

// This only reads bits, and searches for no path. Returns none unless there are just `count` trips.
fn starts_of(codebook: Codebook, bytes: [u8], count: Size) -> List<Size>? {
  claim every added: Added {
    if identical(added.codebook, codebook)
        and added.is_encoded_as(bytes)
        and added.trips.size == count {
      result is some(found) and added.starts_at(found) and found.size == count + 1
    }
  }

  var starts: List<Size> = [0], at = 0
  for done in 0..count {
    invariant starts.size == done + 1 and at == starts[done] and at <= bytes.size
    invariant every added: Added {
      if identical(added.codebook, codebook)
          and added.is_encoded_as(bytes)
          and added.trips.size == count {
        added.starts_at(starts)
      }
    }

    prove every added: Added {
      if added.is_encoded_as(bytes) and done < added.trips.size {
        added.is_next(bytes[added.starts[done]..], done)
      }
    }

    at += codebook.size_of_first(bytes[at..]) catch _ { return none }
    starts.push(at)
  }

  if at == bytes.size { starts } else { none }
}
