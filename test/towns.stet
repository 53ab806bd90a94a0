// Times the towns of bench/region.stet, with changes and repeats that shouldn't make much
// difference.

import detours { Archive, Codec, Network, Segment }
import random
import ../bench/region { Region }
import ../bench/timing { report, time_of }

const closed = u32.max_value()

fn main() {
  var rng = random.new(1)
  towns = Region.new(300, edit rng)
  trips = towns.trips(2000, edit rng)

  with_closed = towns.segments + [Segment { ..towns.segments[0], length: closed }]
  check_paths("a closed road", Network.new(towns.junction_count, with_closed))
  in_ms = towns.segments.map(segment => Segment { ..segment, length: 100 * segment.length })
  check_paths("milliseconds", Network.new(towns.junction_count, in_ms))

  check_loading(towns, 160, trips.filter(trip => trip.all(segment => segment >= 200)), 1969)
  check_loading(towns, 2000, trips.filter(trip => trip.all(segment => segment >= 2000)), 874)

  check_numbering(towns, Region.new(340, edit rng), trips[..500])
  check_rereading(towns, trips[..10])
}

fn check_paths(name: Str, network: Network) {
  var codec = Codec.train(network, []), rng = random.new(2), missing = 0, segments = 0
  spent = time_of(() => {
    for _ in 0..2000 {
      from = u32(rng.below(network.junction_count))
      to = u32(rng.below(network.junction_count))
      if codec.shortest_path(from, to) is some(path) { segments += path.size } else { missing += 1 }
    }
  })

  report(
    "{name}: 2,000 pairs in {spent}, with {segments} segments, and no path for {missing}",
    missing == 319 and segments == 691_959 and spent < 1s,
  )
}

fn check_loading(towns: Region, closed_count: Size, trips: [List<u32>], trip_count: Size) {
  var segments = copy towns.segments
  (usual_training, usual_loading) = time_loading(Network.new(towns.junction_count, segments), trips)
  for edit segment in segments[..closed_count] { segment.length = closed }
  (training, loading) = time_loading(Network.new(towns.junction_count, segments), trips)
  report(
    "{closed_count} closed: trained on {trips.size} trips in {training} against {usual_training}, "
      + "and loaded 20 times in {loading} against {usual_loading}",
    trips.size == trip_count and training <= usual_training * 3 and loading <= usual_loading * 3,
  )
}

// The best of a few tries leaves out a busy machine's noise.
fn time_loading(network: Network, trips: [List<u32>]) -> (Duration, Duration) {
  var codec = Codec.train(network, trips), training = 1h, loading = 1h
  (saved, bytes) = (codec.save_codebook(), codec.encode(trips[0]))
  for _ in 0..3 {
    training = min(training, time_of(() => { _ = Codec.train(network, trips).save_codebook() }))
    loading = min(loading, time_of(() => {
      for _ in 0..20 {
        var loaded = Codec.load(network, saved)
        if loaded.decode(bytes) != trips[0] { panic("the trip was changed") }
      }
    }))
  }

  (training, loading)
}

// A depot with 300 roads of its own leaves every path to the slower search.
fn check_numbering(towns: Region, larger: Region, trips: [List<u32>]) {
  (depot, count) = (u32(towns.junction_count), towns.junction_count + 1)
  var segments = copy towns.segments
  for to in u32(0)..300_000 by 1000 {
    segments.push(Segment { from: depot, to, length: 20_000 })
    segments.push(Segment { from: to, to: depot, length: 20_000 })
  }

  (usual, waypoints) = time_round_trips(Network.new(count, segments), trips)
  total = waypoints.sum(each => each.size)
  report("a depot: 500 round trips in {usual}, with {total} waypoints", total == 3744)

  beside = segments + renumbered(larger.segments, junction => depot + 1 + junction)
  for (name, junction_count, changed) in [
    ("numbered from 1,000,000", 1_000_000 + count, renumbered(segments, j => 1_000_000 + j)),
    ("odd numbers", 601_200, renumbered(segments, j => 2 * j + 1)),
    ("beside larger towns", count + larger.junction_count, beside),
  ] {
    (spent, found) = time_round_trips(Network.new(junction_count, changed), trips)
    report("{name}: in {spent}", found == waypoints and spent <= usual * 3)
  }
}

fn renumbered(segments: [Segment], number: fn(u32) -> u32) -> List<Segment> {
  segments.map(segment => Segment { ..segment, from: number(segment.from), to: number(segment.to) })
}

// Also returns each trip's waypoints.
fn time_round_trips(network: Network, trips: [List<u32>]) -> (Duration, List<List<u32>>) {
  var codec = Codec.train(network, trips[..20])
  spent = time_of(() => {
    for trip in trips {
      if codec.decode(codec.encode(trip)) != trip { panic("a trip was changed") }
    }
  })

  (spent, trips.map(trip => codec.waypoints(trip)))
}

// Only the first read builds the network, whichever of its batches and calls come next.
fn check_rereading(towns: Region, trips: [List<u32>]) {
  network = Network.new(towns.junction_count, towns.segments)
  var archive = Archive.open([])
  for sample in [trips[..0], trips] {
    var codec = Codec.train(network, sample)
    _ = archive.add(edit codec, trips)
  }

  first = time_of(() => { _ = archive.trip(0, 0) })
  var are_right = true
  rest = time_of(() => {
    for batch in [0, 1, 0] {
      if archive.trip(batch, 1) != trips[1] or archive.trips(batch) != trips { are_right = false }
      _ = archive.network(batch)
    }
  })

  report(
    "an archive: the first read in {first}, and 9 more in {rest}",
    are_right and rest * 2 < first,
  )
}
