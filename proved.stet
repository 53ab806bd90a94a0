// The spec's three rules, and those for checked trips and archives, as claims about the calls that
// a user makes. A codec here can be in any state, so each holds whatever the codec was used for
// before.

import ./check_byte
import ./detours { Archive, Codec, Network }
import ./paths

// Every trip that can be driven comes back segment for segment, and any other is refused.
pub fn comes_back(edit encoder: Codec, edit decoder: Codec, trip: List<u32>) -> List<u32> {
  proved require encoder.matches(decoder)
  claim if encoder.can_drive(trip) { succeeds and result == trip } else { fails }

  decoder.decode(encoder.encode(trip))
}

// It comes back from a codec that was loaded from the encoder's codebook, too.
pub fn comes_back_later(network: Network, edit encoder: Codec, trip: List<u32>) -> List<u32> {
  proved require encoder.is_for(network)
  claim if network.can_drive(trip) { succeeds and result == trip } else { fails }

  bytes = encoder.encode(trip)
  var decoder = Codec.load(network, encoder.save_codebook())
  decoder.decode(bytes)
}

// Any two codecs break a tie in the same way.
pub fn choose_alike(edit one: Codec, edit other: Codec, from: u32, to: u32) -> Bool {
  proved require one.matches(other)
  claim result

  (mine, yours) = (one.shortest_path(from, to), other.shortest_path(from, to))
  proof if (mine, yours) is (some(a), some(b)) {
    paths.one_is_chosen(one.segments(), from, a, b, to)
  }

  mine == yours
}

// A trip that follows the chosen shortest path has no waypoints.
pub fn needs_no_waypoints(edit planner: Codec, edit encoder: Codec, from: u32, to: u32) -> Bool {
  proved require planner.matches(encoder)
  claim succeeds and result

  path = planner.shortest_path(from, to) else return true
  encoder.waypoints(path).is_empty()
}

// A trip comes back from its checked form as it does from the plain one.
pub fn comes_back_checked(edit encoder: Codec, edit decoder: Codec, trip: List<u32>) -> List<u32> {
  proved require encoder.matches(decoder)
  claim if encoder.can_drive(trip) { succeeds and result == trip } else { fails }

  decoder.decode_checked(encoder.encode_checked(trip))
}

pub fn comes_back_checked_later(
  network: Network,
  edit encoder: Codec,
  trip: List<u32>,
) -> List<u32> {
  proved require encoder.is_for(network)
  claim if network.can_drive(trip) { succeeds and result == trip } else { fails }

  bytes = encoder.encode_checked(trip)
  var decoder = Codec.load(network, encoder.save_codebook())
  decoder.decode_checked(bytes)
}

// A checked trip with one damaged byte is never returned as a trip.
pub fn refuses_damaged_byte(
  edit encoder: Codec,
  edit decoder: Codec,
  trip: List<u32>,
  position: Size,
  flipped_bits: u8,
) -> List<u32> {
  proved require encoder.matches(decoder) and flipped_bits != 0
  claim fails

  bytes = encoder.encode_checked(trip)
  at = position % bytes.size
  var damaged = copy bytes
  damaged[at] ^= flipped_bits
  proof check_byte.notices_one_byte(decoder.key(), bytes, damaged, at)
  decoder.decode_checked(damaged)
}

// No bytes are an archive to start from. `add` claims that its bytes keep the archive stored, and
// that the new batch holds its trips and network, which is all that the next three need.
pub fn starts_empty() -> Archive {
  claim succeeds and result.is_stored_as([]) and result.size() == 0

  Archive.open([])
}

// Opening an archive's bytes gives the archive that wrote them.
pub fn reopens(archive: Archive, stored: [u8]) -> Archive {
  proved require archive.is_stored_as(stored)
  claim succeeds and result.matches(archive) and result.is_stored_as(stored)

  proof archive.is_recognized(stored, stored)
  reopened = Archive.open(stored)
  proof reopened.finds_all(stored, archive, stored)
  reopened
}

// A batch's trips come back with their network, from the bytes alone, whatever bytes come after it.
// Those may be later batches, or be cut short or damaged.
pub fn comes_back_from_archive(
  edit archive: Archive,
  stored: List<u8>,
  network: Network,
  edit codec: Codec,
  trips: [List<u32>],
  later: [u8],
) -> (Network, List<List<u32>>) {
  proved require archive.is_stored_as(stored) and codec.is_for(network)
  claim succeeds == every trip in trips { network.can_drive(trip) }
  claim if succeeds { is_same(result.0, network) and result.1 == trips }

  batch = archive.batch_count()
  var bytes = stored + archive.add(edit codec, trips)
  spec added = bytes
  bytes.extend(later)
  proof archive.is_recognized(added, bytes)
  var reopened = Archive.open(bytes)
  proof reopened.finds_all(bytes, archive, added)
  proof reopened.still_holds(archive, batch, network, trips)
  (reopened.network(batch), reopened.trips(batch))
}

// An archive that's cut short opens with the first of its batches, and isn't called damaged.
pub fn survives_cut(archive: Archive, stored: [u8], size: Size) -> Archive {
  proved require archive.is_stored_as(stored)
  claim succeeds and result.is_left_of(archive) and result.condition is not :damaged(_)

  cut = stored.first_items(size)
  proof archive.is_recognized(stored, cut)
  opened = Archive.open(cut)
  proof opened.survives_cut(cut, archive, stored)
  opened
}

// One with a changed byte opens too, and is always called damaged.
pub fn notices_changed_byte(archive: Archive, stored: [u8], at: Size, flipped_bits: u8) -> Archive {
  proved require archive.is_stored_as(stored) and at < stored.size and flipped_bits != 0
  claim succeeds and result.is_left_of(archive) and result.condition is :damaged(_)
  claim if succeeds and result.is_complete() { result.size() == archive.size() }

  var changed = copy stored
  changed[at] ^= flipped_bits
  proof archive.is_still_recognized(stored, changed, at)
  opened = Archive.open(changed)
  proof opened.notices_change(changed, archive, stored, at)
  opened
}

// What's left after either of those never gives a wrong network or trip.
pub fn is_never_wrong(
  edit left: Archive,
  original: Archive,
  batch: Int,
  network: Network,
  trips: [List<u32>],
  number: Int,
) -> Bool {
  proved require left.is_left_of(original) and original.holds(batch, network, trips)
  claim result

  proof left.is_never_wrong(original, batch, network, trips)
  is_network_right = is_same(left.network(batch), network) catch _ { true }
  are_trips_right = (left.trips(batch) == trips) catch _ { true }
  is_trip_right = (trips.get(number) == left.trip(batch, number)) catch _ { true }
  is_network_right and are_trips_right and is_trip_right
}

// A batch that's added to any bytes that open, however damaged, comes back from them with its
// network. The reopened archive has the condition that it had before.
pub fn carries_on(
  edit archive: Archive,
  stored: List<u8>,
  network: Network,
  edit codec: Codec,
  trips: [List<u32>],
) -> Bool {
  proved require archive.is_opened_from(stored) and codec.is_for(network)
  claim succeeds and result

  condition = archive.condition
  batch = archive.batch_count() catch _ { return true }
  bytes = stored + (archive.add(edit codec, trips) catch _ { return true })
  proof archive.is_recognized(bytes, bytes)
  var reopened = Archive.open(bytes)
  proof reopened.finds_all(bytes, archive, bytes)
  reopened.condition == condition
    and reopened.batch_count() == batch + 1
    and is_same(reopened.network(batch), network)
    and reopened.trips(batch) == trips
}

// An earlier batch keeps its network and trips, and what it had lost stays lost.
pub fn leaves_earlier_batch(
  edit archive: Archive,
  edit codec: Codec,
  trips: [List<u32>],
  batch: Int,
) {
  proved require batch < archive.size()
  claim archive.can_read(batch) == (old archive).can_read(batch)
  claim every network: Network {
    archive.has_network(batch, network) == (old archive).has_network(batch, network)
  }

  claim every network: Network {
    every earlier: List<List<u32>> {
      if (old archive).holds(batch, network, earlier) { archive.holds(batch, network, earlier) }
    }
  }

  _ = archive.add(edit codec, trips) catch _ { return }
}

// If a changed byte is put right after an addition, the archive is whole, with the new batch in it.
pub fn is_whole_once_mended(
  original: Archive,
  stored: List<u8>,
  at: Size,
  flipped_bits: u8,
  network: Network,
  edit codec: Codec,
  trips: [List<u32>],
) -> Archive? {
  proved require original.is_stored_as(stored) and at < stored.size and flipped_bits != 0
  proved require codec.is_for(network)
  claim succeeds
  claim if succeeds and result is some(mended) {
    mended.condition == :whole
      and mended.keeps(original)
      and mended.holds(original.size(), network, trips)
  }

  var archive = notices_changed_byte(original, stored, at, flipped_bits)
  spec damaged = archive
  added = archive.add(edit codec, trips) catch _ { return none }
  bytes = concat([stored, added])
  proof original.is_recognized(stored, bytes)
  mended = Archive.open(bytes)
  proof mended.is_mended(original, stored, damaged, archive, added)
  proof mended.holds_as_damaged(archive, original.size(), network, trips)
  mended
}

fn is_same(a: Network, b: Network) -> Bool {
  a.junction_count == b.junction_count and a.segments == b.segments
}
