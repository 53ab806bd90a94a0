// Decodes the trips of an archive's batches on one network.

import ./codebook { Codebook }
import ./navigator { Navigator }
import ./network { Network }
import ./record { Record }

// A batch's trip k is `bytes[starts[k]..starts[k + 1]]`.
data Batch { codebook: Frozen<Codebook>, bytes: Frozen<List<u8>>, starts: Frozen<List<Size>> }

// A codec for each codebook would set up the slower search again. So they share one navigator.
pub type Prepared {
  pub readonly home: Size,
  pub readonly network: Network,
  navigator: Navigator,
  codebooks: Map<Int, Frozen<Codebook>> = Map(),  // By the batch whose record has each.
  batches: Map<Int, Batch> = Map(),
}
  claim @navigator.is_for(@network.graph)

pub fn Prepared.new(home: Size, take network: Network) -> Prepared {
  Prepared { home, navigator: Navigator.new(network), network }
}

// Returns none if the batch's trips or its codebook are damaged.
pub fn Prepared.trip(edit self, records: [Record], batch: Size, number: Size) -> List<u32>? {
  if not @batches.has(batch) { @batches[batch] = try @load_batch(records, batch) }
  Batch { codebook, bytes, starts } = @batches.get(batch) else panic("it was just loaded")
  found = codebook.decode(bytes[starts[number]..starts[number + 1]]) catch _ { return none }
  some(route) = found else return []
  route.trip(@network.graph, edit @navigator)
}

fn Prepared.load_batch(edit self, records: [Record], batch: Size) -> Batch? {
  Record { header, trips, .. } = records[batch]
  bytes = try trips
  codebook = try @codebook(records, Int(header.codebook_home))
  starts = try starts_of(codebook, bytes, Int(header.trip_count))
  Batch { codebook, bytes, starts: Frozen.of(starts) }
}

fn Prepared.codebook(edit self, records: [Record], home: Size) -> Frozen<Codebook>? {
  if @codebooks.get(home) is some(known) { return known }
  saved = try records[home].codebook
  loaded = Frozen.of(Codebook.load(@network.graph, saved) catch _ { return none })
  @codebooks[home] = loaded
  loaded
}

// This only reads bits, and searches for no path. Returns none unless there are just `count` trips.
fn starts_of(codebook: Codebook, bytes: [u8], count: Size) -> List<Size>? {
  var starts: List<Size> = [0], at = 0
  for _ in 0..count {
    at += codebook.size_of_first(bytes[at..]) catch _ { return none }
    starts.push(at)
  }

  if at == bytes.size { starts } else { none }
}
