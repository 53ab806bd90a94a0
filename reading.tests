// Reading an archive's networks and trips, through the calls that a user makes.

import parallel
import random
import ./detours { Archive, Codec, Network }
import ./histories { Addition, four_days, four_days_bytes, network_b, pieces_of }
import ./samples { TinyRoad, TinyRoads }

test "networks and trips come back in any order of reading" {
  days = four_days()
  var archive = Archive.open(four_days_bytes())
  for batch in [each(0..4), each(0..4), each(0..4)] { days[batch].expect_at(edit archive, batch) }
}

test "a trip is read on its own batch's network" {
  var archive = Archive.open(four_days_bytes()), codec = Codec.train(network_b(), [])
  expect codec.shortest_path(0, 2) == [2]
  expect archive.trip(0, 2) == [0, 1] and archive.trip(1, 0) == [0, 1]
}

test "a batch or a trip that isn't there is a failure" {
  var archive = Archive.open(four_days_bytes())
  for batch in [4, -1, Int.max_value()] {
    expect archive.network(batch) fails :no_such_batch
    expect archive.trips(batch) fails :no_such_batch
    expect archive.trip(batch, 0) fails :no_such_batch
  }

  for (batch, number) in [(1, 2), (3, 0), (0, -1)] {
    expect archive.trip(batch, number) fails :no_such_trip
  }
}

test "a network with nothing in it has empty trips" {
  day = Addition { network: Network.new(0, []), sample: [], trips: [[], []] }
  var archive = Archive.open(pieces_of(four_days() + [day]).flatten())
  day.expect_at(edit archive, 4)
}

test "two networks with the same fingerprint are kept apart" {
  days = histories.twin_days()
  expect days[0].network.graph.fingerprint == days[1].network.graph.fingerprint
  pieces = pieces_of(days + days)
  var archive = Archive.open(pieces.flatten())
  for batch in 0..4 { days[batch % 2].expect_at(edit archive, batch) }
  expect pieces[3].size < pieces[1].size
}

// A day starts from an earlier day's roads, and may replace one, insert one or remove one.
data Day { from: u8, at: u8, removes: Bool, road: TinyRoad?, is_trained: Bool, turns: Turns }
type Days = List<Day> where it.size <= 8
type Turns = List<List<u8>> where it.size <= 3

test "any history comes back, with reads and reopening between its additions" (days: Days) {
  set_time_limit(120s)
  var maps: List<TinyRoads> = [[]], added = List<Addition>()
  var archive = Archive.open([]), bytes = List<u8>()
  for day in days {
    var roads: List<TinyRoad> = maps[maps.size - 1 - Int(day.from) % maps.size]
    at = Int(day.at) % (roads.size + 1)
    if day.removes and at < roads.size { _ = roads.remove(at) }
    if day.road is some(road) { roads.insert(at, road) }
    maps.push(roads)

    network = samples.tiny_network(roads)
    trips = day.turns.map(turns => samples.wander(network.graph, turns))
    addition = Addition { network, sample: if day.is_trained { trips } else { [] }, trips }
    var reopened = Archive.open(bytes)
    piece = addition.add_to(edit archive)
    expect addition.add_to(edit reopened) == piece
    bytes.extend(piece)
    added.push(addition)
    added[at % added.size].expect_at(edit archive, at % added.size)
  }

  var reopened = Archive.open(bytes)
  for batch, addition in reverse added { addition.expect_at(edit reopened, batch) }
}

test "trips of hundreds of bytes take no more room than their checked forms" {
  var rng = random.new(3)
  network = samples.winding_town(6, :close, edit rng)
  trips = List.filled_by(200, _ => samples.wander(network.graph, rng.bytes(600)))
  var archive = Archive.open([]), codec = Codec.train(network, trips[..20])
  _ = archive.add(edit codec, [])
  sizes = trips.map(trip => codec.encode_checked(trip).size)
  expect sizes.count(size => size > 128) > 20
  expect archive.add(edit codec, trips).size <= sizes.sum() + 100 and archive.trips(1) == trips
}

test "copies of an archive read side by side" {
  days = four_days()
  var archive = Archive.open(four_days_bytes())
  _ = archive.trips(0)
  found = parallel.filled_by(16, n => {
    var own = copy archive
    own.trips(n % 4)
  })

  expect found == List.filled_by(16, n => days[n % 4].trips)
}
