import random
import ./plain
import ./route
import ./samples { Lengths, TinyRoads }

// Asks for each junction that can't be reached. To use the slower search, it would have to set it
// up.
fn expect_no_search_from(network: Network, from: u32) {
  distances = plain.distances_from(network.segments, from)
  var navigator = Navigator { ..Navigator.new(network), search: none }
  for to in u32(0)..u32(network.junction_count) {
    if distances.has(to) { continue }
    expect navigator.trip(network.graph, from, [], to) is none
  }

  // Damaged bytes may also ask for a later leg that has no path.
  for number, segment in network.segments.first_items(20) {
    if distances.has(segment.from) { continue }
    first = network.exits_of(from).first() else break
    expect navigator.trip(network.graph, from, [first.segment, u32(number)], segment.to) is none
  }

  expect navigator.search is none
}

test "it takes no search to learn that a tiny network has no path" (roads: TinyRoads) {
  network = samples.tiny_network(roads)
  for from in 0..network.junction_count { expect_no_search_from(network, u32(from)) }
}

// What joins two towns, from the first to the second.
type Join = nothing | one_way | closed_one_way | depot

test "it takes no search to learn that two towns have no path, whatever their lengths and links" (
  seed: u32,
  lengths: Lengths,
  join: Join,
) {
  var rng = random.new(seed)
  (first, second) = (samples.winding_town(4, lengths, edit rng), samples.town(9, lengths, edit rng))
  (offset, count) = (u32(first.junction_count), u32(first.junction_count + second.junction_count))
  var segments = first.segments + second.segments.map(segment => {
    Segment { ..segment, from: segment.from + offset, to: segment.to + offset }
  })

  match join {
    :nothing => {}
    :one_way => segments.push(Segment { from: 0, to: offset, length: 1 })
    :closed_one_way => segments.push(Segment { from: 0, to: offset, length: u32.max_value() })
    :depot => for to in offset..count {
      segments.extend([
        Segment { from: count, to, length: 9 },
        Segment { from: to, to: count, length: 9 },
      ])
    }
  }

  network = Network.new(count + 1, segments)
  for _ in 0..3 { expect_no_search_from(network, u32(rng.below(count + 1))) }
}

test "it takes no search to learn that a network without a hierarchy has no path" {
  // Junctions 0 to 69 each have a road to all the others, and to 70. Only 71 leads in.
  var segments =
    List.filled_by(70 * 71, n => Segment { from: u32(n / 71), to: u32(n % 71), length: 9 })
  segments.push(Segment { from: 71, to: 0, length: 9 })
  network = Network.new(73, segments)
  expect network.hierarchy is none
  expect_no_search_from(network, each(0, 70, 71, 72))
}

type Huge = u32 where it >= 1 << 26
type Percent = Int where 0 <= it <= 80

test "trips on open roads don't set up the slower search, however many others are closed" (
  seed: u32,
  share: Percent,
  huge: Huge,
) {
  var rng = random.new(seed)
  town = samples.winding_town(6, each(:close, :varied), edit rng)
  network = Network.new(town.junction_count, town.segments.map(segment => {
    if rng.below(100) < share { Segment { ..segment, length: huge } } else { segment }
  }))

  var navigator = Navigator.new(network)
  for _ in 0..5 {
    drive = samples.wander(network.graph, rng.bytes(30))
    trip =
      drive[..drive.find_where(number => network.segments[number].length == huge) else drive.size]
    found = route.of_trip(network.graph, trip, edit navigator) else continue
    expect found.trip(network.graph, edit navigator) == trip
  }

  expect navigator.search is none
}

test "the slower search is set up at once just if the open roads make long paths" {
  (length, is_long) = each((1, false), (3 << 20, false), (1 << 26, true), (0xffff_ffff, true))
  closed = List.filled(each(0, 100), Segment { from: 0, to: 1, length: u32.max_value() })
  unused = each(0, 40_000)
  network = Network.new(81 + unused, samples.grid(9, _ => u32(length)) + closed)
  expect (Navigator.new(network).search is not none) == is_long
}
