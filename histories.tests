// Archives for the tests.

import ./detours { Archive, Codec, Counts, Network, Segment }
import ./samples { readme_network, readme_sample, readme_segments }

pub data Addition { network: Network, sample: List<List<u32>>, trips: List<List<u32>> }

pub fn Addition.add_to(self, edit archive: Archive) -> List<u8> {
  var codec = Codec.train(@network, @sample)
  archive.add(edit codec, @trips)
}

// The tests call README.md's network A, and B, C and D are edits of it. B shortens segment 2.
pub fn network_b() -> Network {
  var segments = copy readme_segments
  segments[2].length = 60
  Network.new(3, segments)
}

// C drops segment 0, and adds a road to a fourth junction.
pub fn network_c() -> Network {
  Network.new(4, readme_segments[1..] + [Segment { from: 2, to: 3, length: 10 }])
}

// D adds a way back from junction 2.
pub fn network_d() -> Network {
  Network.new(3, readme_segments + [Segment { from: 2, to: 0, length: 25 }])
}

// One trip on A, with the codec of README.md's example.
pub fn with_readme_codec(trip: List<u32>) -> Addition {
  Addition { network: readme_network(), sample: readme_sample, trips: [trip] }
}

// Batches on the networks A, B, C and A.
pub fn four_days() -> List<Addition> {
  [
    Addition {
      network: readme_network(),
      sample: readme_sample,
      trips: [[0, 3, 0, 1], [], [0, 1], [0, 1]],
    },
    Addition { network: network_b(), sample: readme_sample, trips: [[0, 1], [2]] },
    Addition { network: network_c(), sample: [], trips: [[2, 1, 3]] },
    Addition { network: readme_network(), sample: readme_sample, trips: [] },
  ]
}

// Batches on two networks that have the same fingerprint.
pub fn twin_days() -> List<Addition> {
  [(u32(2), u32(1)), (3_178_837_440, 849_436_264)].map(((first, fourth)) => {
    var segments = List.filled(8, Segment { from: 0, to: 1, length: 50 })
    (segments[0].length, segments[3].length) = (first, fourth)
    Addition { network: Network.new(2, segments), sample: [], trips: [[0], [1], [3]] }
  })
}

// Returns the bytes of each addition to an empty archive.
pub fn pieces_of(additions: [Addition]) -> List<List<u8>> {
  var archive = Archive.open([])
  additions.map(addition => addition.add_to(edit archive))
}

pub fn four_days_bytes() -> List<u8> { pieces_of(four_days()).flatten() }

// The batch has the addition's counts, its network in every number, and its trips.
pub fn Addition.expect_at(self, edit archive: Archive, batch: Int) {
  found = archive.network(batch)
  expect found.junction_count == @network.junction_count and found.segments == @network.segments
  expect archive.counts(batch)
    == Counts { trips: @trips.size, junctions: found.junction_count, segments: found.segments.size }
  for number, trip in reverse @trips { expect archive.trip(batch, number) == trip }
  expect archive.trips(batch) == @trips
}
