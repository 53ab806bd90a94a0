// A program that uses the package. It learns from one day of a made-up fleet's trips, stores the
// next day's, and reads them back as another program would.

import detours { Codec }
import random
import ./city

fn main() {
  var rng = random.new(1)
  network = city.network(60, edit rng)
  trips = city.trips(network, 400, edit rng)
  (monday, tuesday) = (trips[..200], trips[200..])

  var encoder = Codec.train(network, monday)
  stored = tuesday.map(trip => encoder.encode(trip))
  codebook = encoder.save_codebook()

  var decoder = Codec.load(network, codebook)
  restored = stored.map(bytes => decoder.decode(bytes))

  for i, trip in tuesday[..6] {
    waypoints = encoder.waypoints(trip)
    Console.print("{trip.size} segments in {stored[i].size} bytes, with waypoints {waypoints}")
  }

  segments = tuesday.sum(trip => trip.size)
  Console.print(
    "{tuesday.size} trips: {4 * segments} bytes as lists, {stored.sum(b => b.size)} encoded"
  )
  Console.print("The codebook takes {codebook.size} bytes.")
  Console.print(if restored == tuesday { "Every trip came back." } else { "A trip was changed!" })
}
