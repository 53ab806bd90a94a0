import ./graph { Segment }
import ./samples { sealed_counts }

fn saved_sample() -> List<u8> {
  route = Route { start: 0, waypoints: [10, 11, 11], end: 5 }
  Codebook.train(samples.two_blocks().graph, [route]).save(samples.two_blocks().graph)
}

test "a saved codebook, worked by hand" {
  expect saved_sample() == sealed_counts([2, 0, 1, 4, 1, 2, 10, 1, 0, 2])
  loaded = Codebook.load(samples.two_blocks().graph, saved_sample())
  expect loaded.ends.ranking.used == [Used { symbol: 0, count: 1 }, Used { symbol: 5, count: 1 }]
  expect loaded.waypoints.ranking.used
    == [Used { symbol: 10, count: 1 }, Used { symbol: 11, count: 2 }]
}

test "a codebook that's cut short, or has any bit flipped, is refused" {
  graph = samples.two_blocks().graph
  saved = saved_sample()
  for at in 0..saved.size {
    expected: BadCodebook = if at < 4 { :unknown_format } else { :corrupt }
    expect Codebook.load(graph, saved[..at]) fails expected
    for bit in 0..8 {
      var damaged = copy saved
      damaged[at] ^= u8(1) << bit
      expect Codebook.load(graph, damaged) fails expected
    }
  }
}

test "impossible counts are refused, even with a correct checksum" {
  graph = samples.two_blocks().graph
  expect Codebook.load(graph, sealed_counts([0, 0])) succeeds
  expect Codebook.load(graph, sealed_counts([0])) fails :corrupt
  expect Codebook.load(graph, sealed_counts([0, 0, 0])) fails :corrupt
  expect Codebook.load(graph, sealed_counts([1, 6, 1, 0])) fails :corrupt  // There's no junction 6.
  expect Codebook.load(graph, sealed_counts([1, 0, 0x80, 0x80, 0x80, 0x80, 0x10, 0])) fails :corrupt
}

test "no counts crash the loader" (counts: List<u8>) {
  expect (Codebook.load(samples.two_blocks().graph, sealed_counts(counts)).ends
      .size() catch :corrupt {
    6
  }) == 6
}

test "a codebook is refused by a network that differs in any way" {
  segments = samples.two_blocks().graph.segments
  expect Codebook.load(Graph.new(7, segments), saved_sample()) fails :other_network

  var changed = copy segments
  changed[0] = each(
    Segment { ..segments[0], from: 2 },
    Segment { ..segments[0], to: 2 },
    Segment { ..segments[0], length: 101 },
  )

  expect Codebook.load(Graph.new(6, changed), saved_sample()) fails :other_network
}
