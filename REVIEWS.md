# Reviews
Nothing below is still open. Each bug and question has been fixed, or is a limit that README.md gives.

## 2027-01-08, at d620972
Two bugs, both of speed. No wrong trip, lost data or panic turned up outside the gaps that README.md
already names.

### What was tried
All of it through callers that aren't committed.
- 48,000 random networks against a plain Dijkstra with the rule for ties: grids, trees, rings, hubs
  of 63 to 257 roads, bends, twin roads, unused junctions, and lengths around 2^16, 2^30 and 2^32.
  Paths matched, and trips came back plain, checked and from an archive. Checked trips that were cut
  or added to were refused, and random bytes gave only trips that can be driven.
- 20,000 random histories of ten nights, with map changes, returns to old maps, reopening and changed
  bytes. No read was wrong, and each accepted batch had its usual bytes. Also 999, 1,000 and 1,001
  changes to a map of 700,000 segments.
- Two writers, an archive stored twice, and an addition that's retried without cutting off the first
  try. Each is called damaged at the right batch.
- Times in bench/'s towns with other units, numberings, closed roads and depots, and for a trip of a
  million segments, a ladder of 400,000 equal rungs and 400,000 roads between two junctions.
- Not tried: networks near the limit of 2^28, which need more memory than was at hand.

### Bugs
**1. The slower search takes minutes in place of seconds if the junctions are renumbered, or if the
map also has a larger town.**
- Input: from bench/region.stet, with `random.new(1)`, take `Region.new(300, …)` and then
  `region.trips(10_000, …)`. Add a depot as junction 300,596, with two-way roads of length 20,000 to
  the junctions `1000 * k` for k in `0..300`, so that the slower search is used. Train on the first 20
  trips, and encode and decode them all. Then change just one thing, as in the table.
- Right answer: about the same time in each row, since the trips and their roads are the same.
  README.md allows unused junction numbers and separate towns, and gives this search about 0.5 ms a
  trip.
- What it did: the trips came back, but the second row took 252 s where the first took 18 s.

| Network | Encode a trip | Decode a trip |
|-|-|-|
| As above | 1.0 ms | 0.8 ms |
| With 1,000,000 added to each junction's number, and to their count | 13.1 ms | 12.1 ms |
| With junction j numbered 2j, of 601,200 (1,000 trips) | 1.1 ms | 0.9 ms |
| With junction j numbered 2j + 1, of 601,200 (1,000 trips) | 13.5 ms | 13.8 ms |
| With a `Region.new(340, …)` after it, which no road joins and no trip uses (1,000 trips) | 13.0 ms | 12.7 ms |

It needs no depot. With every length 100,000 times as large, as in microseconds, numbering from
1,000,000 takes decoding from 0.13 ms to 2.2 ms. In a 500 by 500 grid of equal streets, it takes a
random shortest path from 2.7 ms to 13.5 ms.

**2. (Minor.) Reading an archive in order slows down with its age on each day that goes back to an
earlier map,** as when a closed road reopens.
- Input: 1,095 batches of the trip `[0]` on `Region.new(300, …)`. Of each three days, the first and
  the second each add 1 to a random segment's length, and the third goes back to the first's map.
  Open the bytes, and call `trips` on batches 1,086 to 1,094 in order.
- Right answer: each call after the first takes the same time. README.md says "Reading on to the next
  day is one step."
- What it did: batches 1,088, 1,091 and 1,094 took 0.81 to 0.83 s, as long as the first read after
  opening, and the rest took 0.49 to 0.52 s.

### For the owner to decide
README.md or NOTES.md names each of these gaps, and each was seen here. A is the network of
README.md's first example, with that example's codec.
1. **README.md's `add_day` can delete intact batches.** Add 5,000 trips `[2]` on A, and then two
   batches of one trip. Drop bytes 512 to 1,023. The archive opens as `cut_short(0)`, so the example
   would empty the file, though the two later batches' bytes are intact. The advice to keep what's
   cut off comes much further down. Should the example keep it?
2. **An archive can be called whole and give a wrong trip.** Add `[0, 1]` on A, and overwrite bytes
   132 to 157 with the saved codebook of a codec that's trained on `[3, 0, 3, 2]` alone. It opens as
   `whole`, and the trip reads as `[1]`. Someone who mends a damaged codebook from the wrong day's
   copy, of the same size, would get no warning.
3. **One flipped bit in a stored network still stops the fleet's recording.** In bench/'s towns, with
   byte 1,000 flipped, `add` refuses both that network and one with a length changed. That network is
   8.4 MB, or about ten days of trips. This is NOTES.md's first question.
4. **After some crashes, nothing tells the caller where to cut.** An archive with old damage and an
   unfinished addition is just `damaged(0)`, and refuses every addition (NOTES.md's second question).
   One whose last addition was left as zeros refuses them too, and no backup has those bytes.
5. **A badly damaged codebook can change a new batch's bytes,** against the ticket. With 16 bytes in a
   row changed in one of 32 KB, 6 of 3,000 tries took a batch as 32,183 bytes in place of 105. Those
   batches read back, and the other tries were refused.
6. **The wrong codebook gets some checked trips through.** With one whose sample lacked one trip of
   2,000, 28 of 10,000 came back as other trips, which is within README.md's 1 in 256. With no check
   byte, 4 of the 8 flips of a bit in the first example's byte decode without an error.
7. **A tiny archive can be costly to read.** One of 103 bytes, with 2^24 junctions, took 5 s.

## 2027-01-08, at f1f19e8
A second review of the same code, looking where the first didn't. Three more bugs, all of speed. No
wrong trip, lost data or panic turned up outside the gaps that README.md already names.

### What was tried
All of it through callers that aren't committed. "The towns" are bench/region.stet's
`Region.new(300, …)` with `random.new(1)`, and their trips come from `region.trips(2000, …)` next.
- Up to 200 round trips, timed, on each of about 55 large networks. Among them were the towns with
  turn costs, doubled roads, self-loops, tunnels and up to 1 road in 20 closed, and also one-way
  grids, strips, ring roads, and maps of up to 9.7 million junctions.
- How long it takes to get no answer: paths that don't exist, and trips that damage has lost.
- One archive's copies read on several threads, and its size with three ways of training.
- Two million checked trips with two bytes swapped or changed, or their ends zeroed. At worst 1 in
  750 got through, which is within README.md's 1 in 256.
- slow/user_project.sh, and then `stet release` in that user's project. Both pass.
- Not counted, since no fleet has such input: with the slower search, encoding a trip that goes out
  and back takes time that grows with about the square of its length. At 400,000 segments that's
  4.5 s, against 30 ms straight on. Two networks with a hub of 100,000 roads were stopped at 25 s.
- Still not tried: networks near the limit of 2^28.

### Bugs
**1. One flipped bit makes a day take ten minutes to read trip by trip, in place of under a second.**
- Input: 365 batches on the towns, with codecs trained on nothing. Before batch d, add 1 to segment
  d's length. The last batch has the 2,000 trips, and the others just the first. Flip the lowest bit
  of the last batch's byte 84, counting from 0, which is in its changes to the map. Open the bytes,
  and call `trip(364, k)` for each k, skipping those that fail, as one would to save what still reads.
- Right answer: 2,000 failures, in no longer than it takes to read the intact batch. README.md says
  that only "the first addition or read" pays for rebuilding a network.
- What it did: the calls failed, as they should, but took 0.3 s each. At that rate, README.md's day
  of 40,000 trips would take over three hours.

| Archive | 2,000 calls |
|-|-|
| Whole | 0.8 s |
| With a bit flipped among that batch's trips | 0.7 s |
| With the bit above flipped | 608 s |
| The same, after reading a trip of batch 363 | under 1 ms |

**2. With one closed road, `shortest_path` takes 30 ms in place of 1 µs to say that there's no path.**
- Input: the towns, plus a copy of segment 0 with the length `u32.max_value()`, which is how README.md
  says to close a road. Ask for the paths between 20,000 pairs of junctions, each drawn by
  `below(300_596)` from one `random.new(2)`. Of those, 3,578 have no path, as no road joins the towns.
- Right answer: about the 0.1 s that it takes without that segment, since no path takes it. README.md
  leaves to the slower search only paths of length 2^30 or more, and networks that are unlike roads.
- What it did: it took 107 s, and found as many paths, with as many segments in all.

It needs no closed road. With every length 100 times as large, as in milliseconds, a pair with no path
takes about 40 ms. In `Region.new(1700, …)` as it comes, one takes over 2 s, and a real path 41 µs.

**3. With 160 closed segments, every `Codec.load` and `Codec.train` takes 0.8 s,** though no trip uses
a closed one.
- Input: the towns, with segments 0 to 159 given the length `u32.max_value()`. That's 1 in 4,400.
  Train on the 1,969 trips that use none of segments 0 to 199, and save the codebook. Then load it and
  decode one of those trips, 365 times, as for a year of daily codebooks.
- Right answer: about as long as with 159 closed. README.md gives 2 ms for a load, and says that trips
  that avoid a closed road stay fast, and that such a sample doesn't set up the slower search.
- What it did: the trip came back each time, but the loads took 285 s, against 0.8 s with 159 closed.
  Training took 871 ms, against 24 ms.

### For the owner to decide
These add to the list above. The first two are gaps that README.md names, and were seen on 365 batches
of `[0, 1]` on A.
1. **One flipped bit in the first header loses the whole history.** With byte 0 flipped, which is only
   the signature, none of the 365 batches reads, and `add` refuses. With the first 8 bytes zeroed, it's
   "not an archive that this version can read". Every trip is intact, but no call can get at one.
   Should there be a way to, for a fleet with no backup?
2. **A lost last day leaves no sign.** Without its last 85 bytes, the archive is `whole` with 364
   batches, and takes the next day in the lost one's place.
3. **README.md's `add_day` makes a larger archive than not training at all,** since it stores a new
   codebook each day. In the towns, five days of 40,000 trips take 5.4 MB besides the network. They
   take 4.6 MB with a codec trained on nothing, and 4.3 MB with the first day's codec throughout. At
   1,000 trips a day, it's 47% larger than with no training. Should the example keep its codec?
