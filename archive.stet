// Keeps batches of trips with their codebooks and networks. record.stet describes the bytes.

part proofs/archive, proofs/former_names

import ./check_byte { differ_only_at }
import ./codebook_checksum { ends_in_checksum }
import ./detours { Codec }
import ./graph { BadTrip, Graph }
import ./maps { Maps, have_homes, home_of, segments_of }
import ./network { Network }
import ./prepared { Added, Prepared, has_parts }
import ./record { Header, NetworkId, Record, Unreadable, are_left_of, is_read_as, problem_of }

// With `cut_short`, the complete batches take `complete_size` bytes. Set the rest aside before you
// cut it off, since it may hold intact batches if bytes were lost from the middle. With `damaged`,
// the batches before `first_batch` are intact, and later ones may be.
pub type Condition = whole | cut_short(complete_size: Size) | damaged(first_batch: Size)

// How the bytes end, even if there's damage before that. With `lost`, a damaged header hides
// whatever batches come after it.
type Ending = complete | cut_short | lost

pub data Counts { trips: Size, junctions: Size, segments: Size }

pub data NotAnArchive {}

NotAnArchive is Shown {
  fn text(self) -> Text { "this isn't an archive that this version can read" }
}

// `trip` is the position in the batch of the first trip that can't be driven.
pub type BadAddition = not_whole | bad_trip(trip: Int, problem: BadTrip)

BadAddition is Shown {
  fn text(self) -> Text {
    match self {
      :not_whole => "an archive that's cut short or damaged can't be added to"
      :bad_trip(trip, problem) => "in trip {trip} of the batch, {problem}"
    }
  }
}

pub type BadRead = no_such_batch | no_such_trip | damaged

BadRead is Shown {
  fn text(self) -> Text {
    match self {
      :no_such_batch => "the archive has no such batch"
      :no_such_trip => "the batch has no such trip"
      :damaged => "that part of the archive is damaged"
    }
  }
}

// A fleet's history. It keeps the network that it last read from, ready for searching. A copy
// shares the stored bytes and keeps its own, so give each thread one.
pub type Archive {
  pub readonly condition: Condition = :whole,
  records: List<Record> = [],
  ending: Ending = :complete,
  maps: Maps = Maps.new(),
  prepared: Prepared? = none,
}
  claim are_in_place(@records) and @maps.is_for(@records)
  claim if @prepared is some(ready) { is_ready(ready, @records) }
  claim is_judged(@records, @ending, @condition)

// Checks all of the bytes, and keeps a copy of them. No bytes at all are an empty archive.
pub fn Archive.open(bytes: [u8]) -> Archive fails NotAnArchive {
  claim fails == (problem_of(0, bytes) == :foreign)
  claim if succeeds { result.is_opened_from(bytes) }
  claim never panics
  claim terminates
  claim Network.new never called

  var archive = Archive {}, at = 0
  while at < bytes.size {
    invariant are_read(archive.records, bytes) and at == size_of(archive.records)
    decreases bytes.size - at

    at += archive.read_record(bytes[at..]) catch problem {
      if problem == :foreign and at == 0 { fail NotAnArchive {} }
      archive.ending = if problem == :cut_short { :cut_short } else { :lost }
      archive.condition = archive.condition.followed_by(
        if problem == :cut_short { :cut_short(at) } else { :damaged(archive.records.size) }
      )
      break
    }
  }

  archive
}

// Takes in the record at the start of some bytes, and returns its size.
fn Archive.read_record(edit self, bytes: [u8]) -> Size fails Unreadable {
  proved require @ending == :complete
  claim if succeeds {
    @records.last() is some(last)
      and @records == old @records + [last]
      and is_read_as(last_checksum(old @records), bytes, last)
      and result == last.size
  }

  claim if fails problem {
    identical(self, old self) and is_stopped_by(@records, bytes, problem)
  }

  claim @ending == :complete
  claim if succeeds and @records[@records.size - 1].is_intact() { @condition == old @condition }

  found = record.read(last_checksum(@records), bytes)
  if not can_follow(@records, found) { fail :damaged }
  if not found.is_intact() { @condition = @condition.followed_by(:damaged(@records.size)) }
  proof keeps_caches(@records, found, @maps, @prepared)
  @records.push(found)
  found.size
}

fn last_checksum(records: [Record]) -> u32 { records.last()?.checksum else 0 }

// Only the first problem counts, so a cut never hides damage.
fn Condition.followed_by(self, problem: Condition) -> Condition {
  if self == :whole { problem } else { self }
}

// Only a forged header, or one whose checksum is right by chance, fails this.
fn can_follow(records: [Record], next: Record) -> Bool {
  claim result == is_in_place(records, records.size, next)

  Header { trip_count, codebook_home, network } = next.header
  number = u64(records.size)
  codebook_home <= number
    and network.home <= number
    and (network.home == number or records[Int(network.home)].header.network == network)
    and trip_count <= u64(next.trips?.size else Size.max_items())
}

// Adds a batch of trips on the codec's network, and returns the bytes to put at the end of the
// stored archive. If those can't be stored, open the archive again before adding more.
//
// Damage makes no difference to those bytes. It fails the addition only if they might then be
// unreadable.
pub fn Archive.add(edit self, edit codec: Codec, trips: [List<u32>]) -> List<u8> fails BadAddition {
  claim if (old self).is_cut_short() {
    fails :not_whole
  } else if not every trip in trips { codec.can_drive(trip) } {
    fails :bad_trip(_, _)
  } else if (old self).has_lost_at_most_trips() {
    succeeds
  }

  claim @condition == old @condition
  claim if fails { identical(self, old self) }
  claim codec.matches(old codec)
  claim Network.new never called
  claim every stored: List<u8> {
    if succeeds and (old self).is_stored_as(stored) { @is_stored_as(stored + result) }
  }

  claim every stored: List<u8> {
    if succeeds and (old self).is_opened_from(stored) { @is_opened_from(stored + result) }
  }

  claim if succeeds { @has_added(old self, result) }
  claim if succeeds {
    @size() == (old self).size() + 1 and @keeps(old self) and every network: Network {
      if codec.is_for(network) { @holds((old self).size(), network, trips) }
    }
  }

  if @ending == :cut_short { fail :not_whole }

  encoded = encode_all(edit codec, trips)
  if @ending == :lost { fail :not_whole }

  var cache = copy @maps  // A refusal leaves even this as it was.
  (network, segments) = @place_network(edit cache, codec.graph) else fail :not_whole
  (codebook_home, codebook) = @place_codebook(codec) else fail :not_whole
  @maps = cache

  header = Header { trip_count: u64(trips.size), codebook_home, network }
  @append_record(header, segments, codebook, encoded)
}

// Returns what the next record's header says of a network, and that record's part for it. Returns
// none if those might have been different without the damage.
fn Archive.place_network(self, edit cache: Maps, graph: Graph) -> (NetworkId, List<u8>)? {
  proved require cache.is_for(@records)

  (id, part) = cache.store(@records, graph)
  is_new = id.home == u64(@records.size)
  if is_new and @condition != :whole and maps.may_need_lost(@records, graph) { return none }
  (id, part)
}

// Returns the batch whose record has the codec's codebook, which may be the next, and the next
// record's part for it. Returns none if it might be a codebook that was lost.
fn Archive.place_codebook(self, codec: Codec) -> (u64, List<u8>)? {
  saved = codec.save_codebook()
  earlier = @records.find_where(each => each.codebook is :intact(stored) and stored.value == saved)
  if earlier is some(home) { return (u64(home), []) }
  if @condition != :whole and may_have_lost_codebook(@records, codec.graph, saved) { return none }
  (u64(@records.size), saved)
}

fn may_have_lost_codebook(records: [Record], graph: Graph, saved: [u8]) -> Bool {
  records.any(each => {
    each.codebook is :lost(lost)
      and each.header.network.fingerprint == graph.fingerprint
      and lost.may_have_been(saved)
  })
}

// Writes the next record, and returns its bytes. Reading them back leaves the archive just as
// opening it again would.
fn Archive.append_record(
  edit self,
  header: Header,
  network: [u8],
  codebook: [u8],
  trips: [u8],
) -> List<u8> {
  proved require @ending == :complete and (codebook.is_empty() or ends_in_checksum(codebook))
  claim @has_added(old self, result) and @condition == old @condition
  claim @records[old @records.size].is_made_of(header, network, codebook, trips)
  claim every stored: List<u8> {
    if are_all_read(old @records, stored) { are_all_read(@records, stored + result) }
  } by {
    appends(old @records, stored, @records[@records.size - 1], result)
  }

  bytes = record.write(last_checksum(@records), header, network, codebook, trips)
  _ = @read_record(bytes) catch _ { panic("a record that was just written can be read") }
  bytes
}

fn encode_all(edit codec: Codec, trips: [List<u32>]) -> List<u8> fails BadAddition {
  claim succeeds == every trip in trips { codec.can_drive(trip) }
  claim codec.matches(old codec)
  claim if succeeds {
    any added: Added { is_encoded_by(codec, added, result) and added.trips == trips }
  }

  var encoded = List<u8>()
  spec var added = Added { graph: codec.graph, codebook: codec.codebook, trips: [], starts: [0] }
  for number, trip in trips {
    invariant codec.matches(old codec)
      and is_encoded_by(codec, added, encoded)
      and added.trips == trips[..number]

    piece = codec.encode(trip) catch problem { fail :bad_trip(number, problem) }
    spec added = added.with_trip(trip, piece.size)
    encoded.append(piece)
  }

  encoded
}

// Fails if damage hides how many batches there are.
pub fn Archive.batch_count(self) -> Size fails BadRead {
  if @ending == :lost { fail :damaged }
  @records.size
}

pub fn Archive.counts(self, batch: Int) -> Counts fails BadRead {
  some(found) = @records.get(batch) else {
    fail if @ending == :lost and batch >= 0 { :damaged } else { :no_such_batch }
  }

  Counts {
    trips: Int(found.header.trip_count),
    junctions: found.header.network.junction_count,
    segments: found.header.network.segment_count,
  }
}

// Returns the network that a batch's trips were driven on.
pub fn Archive.network(edit self, batch: Int) -> Network fails BadRead {
  claim @matches(old self)
  claim if (old self).is_ready_for(batch) { Network.new never called }
  claim if succeeds { @is_ready_for(batch) }
  claim every network: Network {
    if @has_network(batch, network) {
      succeeds
        and result.junction_count == network.junction_count
        and result.segments == network.segments
    }
  }

  claim if succeeds { @has_network(batch, result) }

  @prepare(batch)
  some(ready) = @prepared else panic("it was just prepared")
  ready.network
}

pub fn Archive.trips(edit self, batch: Int) -> List<List<u32>> fails BadRead {
  claim @matches(old self)
  claim every network: Network {
    every added: List<List<u32>> {
      if @holds(batch, network, added) { succeeds and result == added }
    }
  }

  claim if succeeds {
    result.size == @counts(batch).trips and (result.is_empty() or @can_read(batch))
  }

  var trips = List<List<u32>>()
  for number in 0..@counts(batch).trips {
    invariant @matches(old self) and trips.size == number and (number == 0 or @can_read(batch))
    invariant every network: Network {
      every added: List<List<u32>> {
        if @holds(batch, network, added) { trips.is_prefix_of(added) }
      }
    }

    trips.push(@trip(batch, number))
  }

  trips
}

// The first read from a batch finds where its trips start. Later ones just decode the trip, until a
// batch on another network is read.
pub fn Archive.trip(edit self, batch: Int, number: Int) -> List<u32> fails BadRead {
  claim @matches(old self)
  claim if (old self).is_ready_for(batch) { Network.new never called }
  claim if succeeds { @is_ready_for(batch) }
  claim every network: Network {
    every trips: List<List<u32>> {
      if @holds(batch, network, trips) {
        if trips.get(number) is some(trip) {
          succeeds and result == trip
        } else {
          fails :no_such_trip
        }
      }
    }
  }

  claim if succeeds { @can_read(batch) }

  if not 0 <= number < @counts(batch).trips { fail :no_such_trip }
  @prepare(batch)
  edit ready = @prepared else panic("it was just prepared")
  ready.trip(@records, batch, number) else fail :damaged
}

fn Archive.prepare(edit self, batch: Int) fails BadRead {
  claim @matches(old self)
  claim if (old self).is_ready_for(batch) { Network.new never called }
  claim if succeeds { @is_ready_for(batch) }
  claim if succeeds {
    @prepared is some(ready) and @has_network(batch, ready.network)
  }

  claim every network: Network {
    if @has_network(batch, network) { succeeds }
  }

  counts = @counts(batch)
  home = home_of(@records, batch)
  if @prepared?.home == home { return }

  // The old network goes first, so that there are never two.
  @prepared = none
  segments = @maps.segments(@records, batch) else fail :damaged
  if segments.size != counts.segments { fail :damaged }
  @prepared =
    Prepared.new(home, Network.new(counts.junctions, segments.value) catch _ { fail :damaged })
}

// The number of batches that were found.
pub spec fn Archive.size(self) -> Int { @records.size }

// Its bytes end with a complete batch, and no damage hides any.
pub spec fn Archive.is_complete(self) -> Bool { @ending == :complete }

// Its last batch is incomplete, whether or not it's damaged too.
pub spec fn Archive.is_cut_short(self) -> Bool { @ending == :cut_short }

// It's whole, or all of its damage is among its batches' trips.
pub spec fn Archive.has_lost_at_most_trips(self) -> Bool {
  @ending == :complete
    and every each in @records { each.network is not none and each.codebook is :intact(_) }
}

pub spec fn Archive.has_network(self, batch: Int, network: Network) -> Bool {
  is_driven_on(@records, batch, network.graph)
}

// The batch is these trips, on this network.
pub spec fn Archive.holds(self, batch: Int, network: Network, trips: [List<u32>]) -> Bool {
  @has_network(batch, network) and any added: Added {
    added.is_on(network.graph) and added.trips == trips and added.is_in(@records, batch)
  }
}

// The network that it keeps ready is the batch's, and so that of any other batch that shares it.
pub spec fn Archive.is_ready_for(self, batch: Int) -> Bool {
  @records.get(batch) is some(record)
    and @prepared is some(ready)
    and ready.home == record.header.network.home
}

// Nothing that the batch depends on was lost.
pub spec fn Archive.can_read(self, batch: Int) -> Bool {
  segments_of(@records, batch) is not none and has_parts(@records, batch)
}

// It starts with the other's batches.
pub spec fn Archive.keeps(self, earlier: Archive) -> Bool { earlier.records.is_prefix_of(@records) }

// The two differ only in what they keep ready for reading.
pub spec fn Archive.matches(self, other: Archive) -> Bool {
  @records == other.records and @condition == other.condition and @ending == other.ending
}

// It's a whole archive, and these are its bytes.
pub spec fn Archive.is_stored_as(self, bytes: [u8]) -> Bool {
  @condition == :whole and @ending == :complete and are_stored_as(@records, bytes)
}

// It has the first of the other's batches, though parts of them may be lost.
pub spec fn Archive.is_left_of(self, original: Archive) -> Bool {
  are_left_of(@records, original.records)
}
