// Times a fleet's day, from building the network to decoding the last trip.
//
// Usage: day SIDE TRIPS DAYS, where the larger of two towns is SIDE blocks across.

import crc
import detours { Codec, Network }
import random
import ./region { Region }

fn main() -> u8 {
  numbers = Env.args().map(arg => arg.to_int())
  if numbers is [some(side), some(count), some(days)]
      and 3 <= side <= 5000
      and 1 <= count <= 1 << 30 {
    var rng = random.new(1)
    region = Region.new(side, edit rng)
    all = region.trips(count / 8 + count, edit rng)
    (sample, trips) = (all[..count / 8], all[count / 8..])
    Console.print("{region.junction_count} junctions, {region.segments.size} segments")
    Console.print("{count} trips of {trips.sum(trip => trip.size) / count} segments on average")
    for _ in 0..days { run_day(region, sample, trips) }
    return 0
  }

  Log.line("usage: day SIDE TRIPS DAYS, such as: day 300 40000 5")
  2
}

// The checksum is of all that's stored, so two versions of the package can be compared by it.
fn run_day(region: Region, sample: [List<u32>], trips: [List<u32>]) {
  start = Clock.monotonic()
  var watch = Stopwatch { last: start }
  network = Network.new(region.junction_count, region.segments)
  watch.lap("network")
  saved = Codec.train(network, sample).save_codebook()
  watch.lap("train")
  var codec = Codec.load(network, saved)
  watch.lap("load")
  encoded = trips.map(trip => codec.encode(trip))
  watch.lap("encode")
  for i, bytes in encoded {
    if codec.decode(bytes) != trips[i] { panic("trip {i} was changed") }
  }

  watch.lap("decode")
  stored = encoded.flatten()
  checksum = crc.crc32(crc.crc32(0, saved), stored)
  Console.print(
    "{watch.laps}day {(watch.last - start).ms()} ms; {stored.size} bytes, checksum {checksum}"
  )

  time_checked(edit codec, trips)
}

fn time_checked(edit codec: Codec, trips: [List<u32>]) {
  var watch = Stopwatch { last: Clock.monotonic() }
  encoded = trips.map(trip => codec.encode_checked(trip))
  watch.lap("encode")
  for i, bytes in encoded {
    if codec.decode_checked(bytes) != trips[i] { panic("checked trip {i} was changed") }
  }

  watch.lap("decode")
  Console.print("  checked: {watch.laps}{encoded.sum(bytes => bytes.size)} bytes")
}

type Stopwatch { last: MonotonicTime, laps: Text = "" }

fn Stopwatch.lap(edit self, name: Str) {
  now = Clock.monotonic()
  @laps.add("{name} {(now - @last).ms()}, ")
  @last = now
}
