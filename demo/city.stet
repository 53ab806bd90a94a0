// A made-up city, and a fleet that drives around it.

import detours { Codec, Network, Segment }
import random
import ./road { Road }

// A square grid of streets, with faster avenues and highways. A river runs across the middle, and
// only those roads have bridges. The lengths are driving times in tenths of a second.
pub fn network(side: Size, edit rng: random.Rng) -> Network {
  var segments = List<Segment>()
  for y in 0..side {
    for x in 0..side {
      here = u32(y * side + x)
      if x > 0 {
        add_road(edit segments, here - 1, here, Road.along(y), edit rng)
      }

      if y > 0 and (y != side / 2 or Road.along(x) != :street) {
        add_road(edit segments, here - u32(side), here, Road.along(x), edit rng)
      }
    }
  }

  Network.new(side * side, segments)
}

// Some streets are missing, and some are one-way.
fn add_road(edit segments: List<Segment>, a: u32, b: u32, road: Road, edit rng: random.Rng) {
  length = u32(road.block_time * rng.between(70, 130) / 100)
  for (from, to) in [(a, b), (b, a)] {
    if road != :street or rng.chance(0.85) { segments.push(Segment { from, to, length }) }
  }
}

// Half of all stops are at a few popular places, such as stations. Most drivers go straight there,
// but some pick up a second rider, and any of them may miss a turn or have to turn around.
pub fn trips(network: Network, count: Size, edit rng: random.Rng) -> List<List<u32>> {
  var codec = Codec.train(network, []), all = List<List<u32>>()
  popular = List.filled_by(40, _ => u32(rng.below(network.junction_count)))
  while all.size < count {
    stops = List.filled_by(if rng.chance(0.25) { 3 } else { 2 }, _ => {
      is_popular = rng.chance(0.5)
      if is_popular {
        popular[rng.below(popular.size)]
      } else {
        u32(rng.below(network.junction_count))
      }
    })

    // A few junctions are cut off, and the fleet turns those rides down.
    all.push(drive(network, stops, edit codec, edit rng) else continue)
  }

  all
}

fn drive(network: Network, stops: [u32], edit codec: Codec, edit rng: random.Rng) -> List<u32>? {
  var trip = List<u32>(), here = stops[0]
  for stop in stops[1..] {
    while here != stop {
      plan = try codec.shortest_path(here, stop)
      followed = plan.first_items(1 + rng.below(600))
      trip.extend(followed)
      here = network.segments[followed[followed.size - 1]].to
      if here == stop { break }

      // The driver takes a few turns at random, which may be U-turns, and then plans again.
      for _ in 0..rng.between(1, 4) {
        exit = try rng.choice(network.exits_of(here))
        trip.push(exit.segment)
        here = exit.to
      }
    }
  }

  trip
}
