// Trips in their checked form, through the calls that a user makes.

import crc
import parallel
import random
import ./detours { BadCheckedTrip, Codec, Damaged, Network }
import ./samples { TinyRoads, readme_network, readme_sample, readme_segments }

fn readme_codec() -> Codec { Codec.train(readme_network(), readme_sample) }

test "the checked form is the plain one and a check byte" {
  var codec = readme_codec()
  var loaded = Codec.load(readme_network(), codec.save_codebook())
  expect codec.encode([0, 3, 0, 1]) == [232]
  expect codec.encode_checked([0, 3, 0, 1]) == [232, 189]
  expect loaded.encode_checked([0, 3, 0, 1]) == [232, 189]
  expect loaded.decode_checked([232, 189]) == [0, 3, 0, 1]
  expect codec.encode_checked([]) == [0, 48] and codec.decode_checked([0, 48]) == []
}

test "a trip that can't be driven has no checked form" {
  var codec = readme_codec()
  expect codec.encode_checked([0, 2]) fails :gap(1)
  expect codec.encode_checked([4]) fails :unknown_segment(0)
}

test "each change to either of two bytes is refused" {
  var codec = readme_codec()
  for flip in u8(1)..=255 {
    expect codec.decode_checked([232 ^ flip, 189]) fails :wrong_check
    expect codec.decode_checked([232, 189 ^ flip]) fails :wrong_check
  }

  expect "{BadCheckedTrip.wrong_check}"
    == "the bytes are damaged or were written with another codebook"
  expect "{BadCheckedTrip.damaged(:truncated)}" == "the trip's bytes are cut short"
}

test "too few bytes or too many are refused" {
  var codec = readme_codec()
  expect codec.decode_checked([]) fails :wrong_check
  expect codec.decode_checked([232]) fails :wrong_check
  for third in u8(0)..=255 {
    expect codec.decode_checked([232, 189, third]) fails :wrong_check | :damaged(:trailing_data)
  }

  expect codec.decode([232, 189]) fails :trailing_data
}

test "a checked trip comes back, but not with a byte changed, cut off or added" (
  roads: TinyRoads,
  turns: List<u8>,
  position: Size,
  extra: List<u8>,
) {
  set_time_limit(120s)
  network = samples.tiny_network(roads)
  trip = samples.wander(network.graph, turns)
  var codec = Codec.train(network, [trip])
  (plain, checked) = (codec.encode(trip), codec.encode_checked(trip))
  expect checked[..checked.size - 1] == plain and codec.decode_checked(checked) == trip
  expect codec.decode_checked(plain) fails :wrong_check | :damaged(:truncated)

  // One of these bytes is the right check byte for what's before it, and even that mustn't help.
  at = position % plain.size
  for byte in u8(0)..=255 {
    expect codec.decode_checked(plain[..at] + [byte]) fails :wrong_check | :damaged(:truncated)
    expect codec.decode_checked(checked + extra + [byte]) fails :wrong_check
      | :damaged(:trailing_data)
    if byte == checked[at] { continue }
    expect codec.decode_checked(checked[..at] + [byte] + checked[at + 1..]) fails :wrong_check
  }
}

// Up to 250 laps between junctions 0 and 1, with two ways to start and two to end.
fn thousand_trips() -> List<List<u32>> {
  List.filled_by(1000, n => {
    ending: List<u32> = if n % 4 < 2 { [0, 1] } else { [2] }
    [u32(3)].repeat(n % 2) + [u32(0), 3].repeat(n / 4) + ending
  })
}

fn count_accepted(take codec: Codec, day: [List<u8>]) -> Int {
  var accepted = 0
  for bytes in day {
    _ = codec.decode_checked(bytes) catch _ { continue }
    accepted += 1
  }

  accepted
}

test "no other network with the same codes accepts many of a day's trips" {
  set_time_limit(120s)
  var codec = readme_codec(), segments = copy readme_segments, total = 0
  day = thousand_trips().map(trip => codec.encode_checked(trip))
  expect count_accepted(codec, day) == 1000
  for length in u32(91)..=2090 {
    segments[2].length = length
    accepted = count_accepted(Codec.train(Network.new(3, segments), readme_sample), day)
    expect accepted <= 25
    total += accepted
  }

  expect total <= 2000 * 1000 / 240
}

test "a codebook whose sample lacked one trip accepts few of a day's checked trips" {
  var rng = random.new(1)
  network = samples.two_blocks()
  sample = List.filled_by(300, _ => samples.wander(network.graph, rng.bytes(12)))
  var codec = Codec.train(network, sample)
  day = sample.map(trip => codec.encode_checked(trip))
  for lacking in 0..20 {
    other = Codec.train(network, sample[..lacking] + sample[lacking + 1..])
    expect count_accepted(other, day) <= 10
  }
}

test "the check byte doesn't depend on how the codebook's counts were spelled" {
  var codec = Codec.train(readme_network(), [])

  // This lists junction 0 as used no times, where `save_codebook` leaves it out.
  var saved = codec.save_codebook()[..12] + [1, 0, 0, 0]
  saved.put_le32(crc.crc32(0, saved))
  var loaded = Codec.load(readme_network(), saved)
  expect loaded.encode_checked([0, 1]) == codec.encode_checked([0, 1])
}

test "copies of a codec read its checked trips side by side" {
  var codec = readme_codec()
  trips = thousand_trips()[..40].list()
  day = trips.map(trip => codec.encode_checked(trip))
  decoded = parallel.map(day, bytes => {
    var own = copy codec
    own.decode_checked(bytes)
  })

  expect decoded == trips
}

// If this stops compiling, so do users' programs.
test "a caller can still match on the three kinds of damage" {
  for problem in Damaged.all {
    expect match problem {
      :truncated | :trailing_data | :no_path => true
    }
  }
}
