import xxh
import ./samples { one_way }

test "each junction has the segments that leave it" {
  network = Network.new(3, [one_way(2, 0, 7), one_way(0, 2, 8), one_way(2, 2, 9)])
  expect network.exits_of(0) == [Exit { to: 2, length: 8, segment: 1 }]
  expect network.exits_of(1).is_empty()
  expect network.exits_of(2).map(exit => exit.segment) == [0, 2]
}

test "a bad network is refused, with the segment at fault" {
  expect Network.new(2, [one_way(0, 1), one_way(1, 2)]) fails :unknown_junction(1)
  expect Network.new(2, [one_way(2, 1)]) fails :unknown_junction(0)
  expect Network.new(2, [one_way(0, 1), one_way(1, 0, 0)]) fails :zero_length(1)
  expect Network.new(graph.max_count + 1, []) fails :too_large
  expect Network.new(0, []) succeeds
}

test "a trip that can't be driven is refused, with the position at fault" {
  network = Network.new(3, [one_way(0, 1), one_way(1, 0), one_way(1, 2)])
  expect network.check_trip([]) succeeds
  expect network.check_trip([0, 1, 0, 2]) succeeds
  expect network.check_trip([0, 1, 2]) fails :gap(2)
  expect network.check_trip([0, 3]) fails :unknown_segment(1)
}

test "the fingerprint is the hash of every segment's fields in turn" {
  segments = List.filled_by(each(0, 256, 700), n => one_way(n % 9, n % 7, n + 1))
  bytes = segments.flat_map(s => concat([s.from.le_bytes(), s.to.le_bytes(), s.length.le_bytes()]))
  expect Network.new(9, segments).graph.fingerprint == xxh.xxh64(bytes, 9)
}
