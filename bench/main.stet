// Times the package on a made-up city, and checks that every trip comes back.
//
// Usage: bench SIDE TRIPS, for a city of SIDE by SIDE junctions.

import detours { Codec }
import parallel
import random
import ../demo/city

fn main() -> u8 {
  numbers = Env.args().map(arg => arg.to_int())
  if numbers is [some(side), some(count)] and 2 <= side <= 10_000 and 1 <= count <= 1 << 30 {
    return if run(side, count) { 0 } else { 1 }
  }

  Log.line("usage: bench SIDE TRIPS, such as: bench 500 100000")
  2
}

// Returns whether every trip came back.
pub fn run(side: Size, count: Size) -> Bool {
  var rng = random.new(1)
  network = city.network(side, edit rng)
  all = city.trips(network, count / 5 + count, edit rng)
  (sample, trips) = (all[..count / 5], all[count / 5..])
  Console.print("{network.junction_count} junctions, {network.segments.size} segments")

  var start = Clock.monotonic()
  saved = Codec.train(network, sample).save_codebook()
  Console.print("train on {sample.size} trips: {since(start)}, codebook of {saved.size} bytes")

  start = Clock.monotonic()
  var codec = Codec.load(network, saved)
  Console.print("load: {since(start)}")

  start = Clock.monotonic()
  encoded = trips.map(trip => codec.encode(trip))
  Console.print("encode: {since(start) / count} a trip")

  start = Clock.monotonic()
  decoded = encoded.map(bytes => codec.decode(bytes))
  Console.print("decode: {since(start) / count} a trip")

  start = Clock.monotonic()
  batches = parallel.map(encoded.chunks(count.ceil_div(16)).list(), batch => {
    var own = copy codec
    batch.map(bytes => own.decode(bytes))
  })

  Console.print("decode on all cores: {since(start) / count} a trip")
  Console.print("an average trip: {mean(trips)} segments in {mean(encoded)} bytes")
  decoded == trips and batches.flatten() == trips
}

fn since(start: MonotonicTime) -> Duration { Clock.monotonic() - start }

fn mean<T>(lists: [List<T>]) -> Text {
  (F64(lists.sum(list => list.size)) / F64(lists.size)).to_fixed(1)
}
