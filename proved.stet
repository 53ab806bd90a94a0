// The spec's three rules, and those for checked trips, as claims about the calls that a user makes.
// A codec here can be in any state, so each holds whatever the codec was used for before.

import ./check_byte
import ./detours { Codec, Network }
import ./paths

// Every trip that can be driven comes back segment for segment, and any other is refused.
pub fn comes_back(edit encoder: Codec, edit decoder: Codec, trip: List<u32>) -> List<u32> {
  proved require encoder.matches(decoder)
  claim if encoder.can_drive(trip) { succeeds and result == trip } else { fails }

  decoder.decode(encoder.encode(trip))
}

// It comes back from a codec that was loaded from the encoder's codebook, too.
pub fn comes_back_later(network: Network, edit encoder: Codec, trip: List<u32>) -> List<u32> {
  proved require encoder.is_for(network)
  claim if network.can_drive(trip) { succeeds and result == trip } else { fails }

  bytes = encoder.encode(trip)
  var decoder = Codec.load(network, encoder.save_codebook())
  decoder.decode(bytes)
}

// Any two codecs break a tie in the same way.
pub fn choose_alike(edit one: Codec, edit other: Codec, from: u32, to: u32) -> Bool {
  proved require one.matches(other)
  claim result

  (mine, yours) = (one.shortest_path(from, to), other.shortest_path(from, to))
  proof if (mine, yours) is (some(a), some(b)) {
    paths.one_is_chosen(one.segments(), from, a, b, to)
  }

  mine == yours
}

// A trip that follows the chosen shortest path has no waypoints.
pub fn needs_no_waypoints(edit planner: Codec, edit encoder: Codec, from: u32, to: u32) -> Bool {
  proved require planner.matches(encoder)
  claim succeeds and result

  path = planner.shortest_path(from, to) else return true
  encoder.waypoints(path).is_empty()
}

// A trip comes back from its checked form as it does from the plain one.
pub fn comes_back_checked(edit encoder: Codec, edit decoder: Codec, trip: List<u32>) -> List<u32> {
  proved require encoder.matches(decoder)
  claim if encoder.can_drive(trip) { succeeds and result == trip } else { fails }

  decoder.decode_checked(encoder.encode_checked(trip))
}

pub fn comes_back_checked_later(
  network: Network,
  edit encoder: Codec,
  trip: List<u32>,
) -> List<u32> {
  proved require encoder.is_for(network)
  claim if network.can_drive(trip) { succeeds and result == trip } else { fails }

  bytes = encoder.encode_checked(trip)
  var decoder = Codec.load(network, encoder.save_codebook())
  decoder.decode_checked(bytes)
}

// A checked trip with one damaged byte is never returned as a trip.
pub fn refuses_damaged_byte(
  edit encoder: Codec,
  edit decoder: Codec,
  trip: List<u32>,
  position: Size,
  flipped_bits: u8,
) -> List<u32> {
  proved require encoder.matches(decoder) and flipped_bits != 0
  claim fails

  bytes = encoder.encode_checked(trip)
  at = position % bytes.size
  var damaged = copy bytes
  damaged[at] ^= flipped_bits
  proof check_byte.notices_one_byte(decoder.key(), bytes, damaged, at)
  decoder.decode_checked(damaged)
}
