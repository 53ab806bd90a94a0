# detours
Compresses a fleet's trips by storing only where each car left the shortest path. The decoder finds the roads in between by searching the network again. In a made-up city of 250,000 junctions, an average trip of 436 segments takes 7.8 bytes, and comes back segment for segment, with its loops and U-turns.

Add the package with `stet add DIR fleet/detours`, where DIR is this folder.

```stet
import fleet/detours { Codec, Network, Segment }

fn main() {
  // Junctions are numbered from 0. A segment is one-way, and its number is its place in the list.
  network = Network.new(3, [
    Segment { from: 0, to: 1, length: 40 },
    Segment { from: 1, to: 2, length: 30 },
    Segment { from: 0, to: 2, length: 90 },
    Segment { from: 1, to: 0, length: 40 },
  ])

  // Past trips decide which places get short codes. Any trip can be encoded, even with none.
  var encoder = Codec.train(network, [[0, 1], [0, 3, 2]])
  bytes = encoder.encode([0, 3, 0, 1])
  codebook = encoder.save_codebook()  // Keep this and the network for as long as the bytes.

  var decoder = Codec.load(network, codebook)
  Console.print("{decoder.decode(bytes)} from {bytes.size} byte")  // [0, 3, 0, 1] from 1 byte
}
```

| Call | What it does |
|-|-|
| `Network.new(junction_count, segments)` | Takes up to 2^28 junctions and as many segments. A length is a u32 of at least 1, in any unit. It prepares the network for searching, on all cores. |
| `Codec.train(network, sample)` | Makes a codec, with shorter codes for the waypoints, starts and ends that the sample uses most. |
| `encode(trip)`, `decode(bytes)` | Turn a list of segment numbers into bytes, and back. Each trip stands alone. |
| `save_codebook()`, `Codec.load(network, saved)` | Carry the codes to another program. Loading fails if they're damaged, or the network differs in any number. |
| `shortest_path(from, to)` | Returns the trip that needs no waypoints. Of equally short paths, it's the one whose last segment has the lowest number, then whose last but one has, and so on. |
| `waypoints(trip)`, `waypoint_bits(segment)` | Show the segments by which a trip left the shortest path, and how long each one's code is. |
| `network.check_trip(trip)`, `network.exits_of(junction)` | Say why a trip can't be driven, and list the segments that leave a junction. |

- **A trip's bytes have no checksum, and don't name their codebook.** With a flipped bit or another codebook, they may decode as a different trip. Store which codebook a batch used.
- **A few bits can stand for a drive across the whole network,** so limit the size of bytes that come from strangers.
- **A codec holds scratch space, so give each thread a copy.** Copies share everything else.

demo/main.stet stores a day of a made-up fleet's trips: `stet build demo/main.stet -o tmp/demo && tmp/demo`. The formats are described at the top of codebook.stet.

## Speed
`Network.new` joins up the roads that were split at bends, and ranks the other junctions in a contraction hierarchy. It works out the distances between the highest few thousand, which are the core. To find a path, a codec takes the best way through the core as a bound on the distance. If the two ends are near enough for there to be a shorter way, it then searches up from both, within that bound.

These times are from `stet build bench/day.stet -o tmp/day && tmp/day 300 40000 3`, a fleet's day in two towns with 300,000 junctions and 700,000 segments. An average trip has 431 segments and about 7 waypoints. The machine had four cores and was shared, and at busy times a day took up to half as long again.

| Job | Time |
|-|-|
| Build the network | 0.28 s |
| Train on 5,000 trips, and save the codebook | 42 ms |
| Load the codebook | 3 ms |
| Encode 40,000 trips, on one core | 1.07 s, or 27 µs each |
| Decode them, on one core | 0.50 s, or 13 µs each |

That network takes about 100 MB, and 130 MB while it's built. Its codecs share that and add less than 1 MB each, so build a network once and keep it.

- **A network without fast roads gains less.** A grid of 90,000 junctions with nearly equal streets takes about 2 s to build, and 0.15 ms to decode a trip.
- **Some paths are left to a slower search,** which is A* with bounds from 16 landmarks, and takes about 0.5 ms a trip. Those are paths whose length is 2^30 or more, and all paths in a network that's too unlike roads for a hierarchy, such as a large star or a large grid of exactly equal streets. A codec that needs it takes about 0.4 s and 80 bytes a junction to set it up, which may be in the first call that does. The answers are the same.

bench/main.stet times the demo's city at any size, and decoding on all cores.

## What's proved and what's tested
These are proved, for calls that return:
- `encode` and `check_trip` accept exactly the trips whose segments are all in the network, and each start where the one before ended.
- The check that `Network.new` makes accepts exactly the networks within the size limit whose segments have a length and join its junctions.

The rest is only tested:
- Trips come back exactly, from another codec and in another order.
- The chosen path is the best of all paths in tiny networks, and the one that a plain search finds in small towns full of ties. The waypoints match a plain version's, and a chosen path has none.
- A waypoint that the sample used more never has a longer code.
- Bytes that are cut short or too long are refused, and flipped bits give a failure or a trip that can be driven. A codebook that's damaged or for another network is refused.
- test/large.stet runs round trips in a large city, and in networks of awkward shapes and lengths. It also checks that the hierarchy and the slower search give the same bytes.

Indexes and sums that the compiler couldn't prove safe are checked at run time.
