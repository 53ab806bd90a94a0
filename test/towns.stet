// Changes README.md's towns in ways that shouldn't make much difference to the time.

import detours { Codec, Network, Segment }
import random
import ../bench/region { Region }
import ../bench/timing { report, time_of }

const closed = u32.max_value()

fn main() {
  var rng = random.new(1)
  towns = Region.new(300, edit rng)

  with_closed = towns.segments + [Segment { ..towns.segments[0], length: closed }]
  check_paths("a closed road", Network.new(towns.junction_count, with_closed))
  in_ms = towns.segments.map(segment => Segment { ..segment, length: 100 * segment.length })
  check_paths("milliseconds", Network.new(towns.junction_count, in_ms))
}

fn check_paths(name: Str, network: Network) {
  var codec = Codec.train(network, []), rng = random.new(2), missing = 0, segments = 0
  spent = time_of(() => {
    for _ in 0..2000 {
      from = u32(rng.below(network.junction_count))
      to = u32(rng.below(network.junction_count))
      if codec.shortest_path(from, to) is some(path) { segments += path.size } else { missing += 1 }
    }
  })

  report(
    "{name}: 2,000 pairs in {spent}, with {segments} segments, and no path for {missing}",
    missing == 319 and segments == 691_959 and spent < 1s,
  )
}
