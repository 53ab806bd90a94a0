# detours
This package compresses a fleet's trips, and gives each one back segment for segment, with its loops and U-turns. In a made-up city of 250,000 junctions, an average trip of 436 road segments takes 7.8 bytes.

A **network** is a map of junctions and the one-way **segments** between them, and a **trip** is a list of segments. Drivers mostly take the shortest path, so the package stores only a trip's two ends and its **waypoints**, which are the segments by which the car left that path. After each one, the shortest path starts again from the end of that segment. The decoder finds the roads in between by searching the network. A **codebook** gives shorter codes to the waypoints and ends that past trips used most, and a **codec** encodes and decodes with one network and one codebook.

If you're here to change the package, start with the [guide to the files](#a-guide-to-the-files). [LIMITS.md](LIMITS.md) has the timings and the rarer limits.

## Compressing a trip
Make a project with `stet new fleet tool empty`. In its folder, run `stet add DIR fleet/detours`, where DIR is this package's folder. Put this in src/main.stet, and `stet run` prints `[0, 3, 0, 1] from 1 byte`.

```stet
import fleet/detours { Codec, Network, Segment }

fn main() {
  // Junctions are numbered from 0. A segment is one-way, and its number is its place in the list.
  network = Network.new(3, [
    Segment { from: 0, to: 1, length: 40 },
    Segment { from: 1, to: 2, length: 30 },
    Segment { from: 0, to: 2, length: 90 },
    Segment { from: 1, to: 0, length: 40 },
  ])

  // Past trips decide which places get short codes. Any trip can be encoded, even with none.
  var encoder = Codec.train(network, [[0, 1], [0, 3, 2]])
  bytes = encoder.encode([0, 3, 0, 1])
  codebook = encoder.save_codebook()  // Keep this and the network for as long as the bytes.

  var decoder = Codec.load(network, codebook)
  Console.print("{decoder.decode(bytes)} from {bytes.size} byte")  // [0, 3, 0, 1] from 1 byte
}
```

| Call | What it does |
|-|-|
| `Network.new(junction_count, segments)` | Prepares a network for searching, on all cores, so build it once and keep it. A length is a u32 of at least 1, in any unit. It takes up to 2^28 junctions and as many segments, but networks near that size are untried. |
| `Codec.train(network, sample)` | Makes a codec, with a codebook that suits the sample's trips. If one of them can't be driven, it fails and says which. |
| `encode(trip)`, `decode(bytes)` | Turn a list of segment numbers into bytes, and back. Each trip stands alone. |
| `encode_checked(trip)`, `decode_checked(bytes)` | Do the same with one more byte, which notices damage, another codebook or another network. |
| `save_codebook()`, `Codec.load(network, saved)` | Carry the codebook to another program. Loading fails if it's damaged, or the network differs in any number. |
| `shortest_path(from, to)` | Returns the trip that needs no waypoints. Of equally short paths, it chooses the one whose last segment has the lowest number, then whose last but one has, and so on. |
| `waypoints(trip)`, `waypoint_bits(segment)` | Show a trip's waypoints, and how long each one's code is. |
| `network.check_trip(trip)`, `network.exits_of(junction)` | Say why a trip can't be driven, and list the segments that leave a junction. |

- **Choose the checked calls where a wrong trip would matter,** as in a disputed fare. With a flipped bit or another codebook, plain bytes often decode as a different trip, with no error. The checked calls always refuse one changed byte, and miss up to about 1 in 256 worse mistakes.
- **A trip's bytes don't name their codebook, or say whether they're checked.** Store both facts with each batch, or use an archive.
- **A few bits can stand for a drive across the whole network,** so limit the size of bytes that come from strangers.
- **A codec holds scratch space, so give each thread a copy.** Copies share everything else.
- **To close a road, give it the length 4,294,967,295.** Paths then avoid it where they can, and trips that took it still come back.

To see a made-up fleet's whole day stored, run `stet build demo/main.stet -o tmp/demo && tmp/demo` in this folder.

## Keeping a history
An **archive** holds batches of trips, such as one for each day, with the codebooks and networks that are needed to read them as the map changes. You store its bytes.

```stet
import fleet/detours { Archive, Codec, Network, Segment }

// `stored` stands for your file, and `set_aside` for a folder. No bytes are an empty archive.
fn add_day(
  edit stored: List<u8>,
  edit set_aside: List<List<u8>>,
  network: Network,
  trips: [List<u32>],
) {
  var archive = Archive.open(stored)
  if archive.condition is :cut_short(size) {
    // The last addition may not have finished, but bytes that were lost from the middle can look
    // just the same, with intact days after them. So always save the rest before you cut it off.
    set_aside.push(copy stored[size..])
    stored.truncate(size)
    archive = Archive.open(stored)
  }

  var codec = Codec.train(network, trips)
  stored.append(archive.add(edit codec, trips))
}

fn main() {
  street = Segment { from: 0, to: 1, length: 40 }
  way_back = Segment { from: 1, to: 0, length: 40 }
  var stored = List<u8>(), set_aside = List<List<u8>>()
  add_day(edit stored, edit set_aside, Network.new(2, [street]), [[0]])
  add_day(edit stored, edit set_aside, Network.new(2, [way_back, street]), [[1], [1, 0]])

  var archive = Archive.open(stored)
  Console.print("{archive.trip(1, 1)} of {archive.batch_count()} days")  // [1, 0] of 2 days
}
```

| Call | What it does |
|-|-|
| `Archive.open(bytes)` | Checks every byte, and keeps a copy. It fails with `NotAnArchive` for other data. |
| `condition` | Is `whole`, `cut_short(size)` with the size of the complete batches, or `damaged(batch)` with the first batch that isn't intact. |
| `add(edit codec, trips)` | Adds a batch on the codec's network, and returns the bytes to put at the end. It fails with `bad_trip(number, problem)`, or with `not_whole` if the archive is cut short or has lost something that the batch may need, and then changes nothing. If you can't store the bytes, open the archive again. |
| `batch_count()`, `counts(batch)` | Give the number of batches, and one's `trips`, `junctions` and `segments`. |
| `network(batch)`, `trips(batch)`, `trip(batch, number)` | Read a batch, whose trips have its own network's segment numbers. A failure is `no_such_batch`, `no_such_trip` or `damaged`. |

- **Training each day stores a codebook each day,** as the example does. To save room, keep one codec for as long as the map stays the same.
- **An archive keeps one network ready,** and has to build any other that you read from. So read in order, or keep a copy of the archive for each network or thread.
- **One changed byte is always noticed,** and the batches before it still read. You can usually go on adding to a damaged archive, so check `condition` to learn of damage. [LIMITS.md](LIMITS.md#damaged-archives) says what's lost, and how to mend it.
- **Anyone can forge an archive that's costly to read,** so check `counts` before you read a stranger's.

## What's proved and what's tested
Most paths are found by a fast search, in tables that `Network.new` makes, which are called the hierarchy. Very long paths, and networks that are unlike roads, are left to a slower search. A trip's bytes are the same either way.

**These are proved** for every network, whichever search finds a path, and whatever a codec was used for before. They're about calls that return, so they don't rule out a panic or a call that never ends.
- Every trip that can be driven comes back segment for segment, from its plain or its checked form. It does from the codec that encoded it, from a copy, and from one that's loaded from its saved codebook with the same network. `encode` and `check_trip` refuse every other trip.
- With the same codebook and network, `decode_checked` refuses a trip that has any one byte changed. It refuses a wrong check byte before it searches for any path.
- `shortest_path` returns the shortest of all paths, with ties broken by the rule above, so any two codecs choose the same one. Between two junctions of the network, it returns none only if there's no path at all.
- A trip has no waypoints exactly when it's the chosen path between its own ends. Any other has one only where it can't follow the chosen path any further.
- Whatever bytes `decode` or `decode_checked` is given, a trip that it returns can be driven, though damaged bytes may give the wrong one. The part that reads the bits never panics, and always ends.
- `Codec.train` accepts a sample exactly when all of its trips can be driven. A waypoint that those trips have more often never has a longer code. Training sets up the slower search at most once.
- A saved codebook loads as the same codes. It loads only if its checksum is right and it has the network's fingerprint, which is a hash of the whole network. That those two notice damage or another network is only tested, and a hash can't notice every change.
- `Network.new` accepts exactly the networks within the size limit whose segments have a length and join its junctions, and keeps them as they were given.

**These are proved of archives,** in the same way.
- An archive that's whole, or has lost only trips, accepts a batch exactly when all of its trips can be driven. With other damage, which of those batches it accepts is only tested.
- An archive that ends partway through a batch refuses every addition. Any other refuses a trip that can't be driven with `bad_trip`. A refusal changes nothing.
- An accepted batch's trips and network come back exactly, however damaged the archive was, both at once and after reopening. If the archive was whole, nothing that happens to the bytes after that batch can spoil it.
- Adding leaves `condition` as it was, also after reopening. Earlier batches keep their trips and networks, and what they'd lost stays lost. If the only damage was one changed byte, and it's put right after an addition, the archive is whole, with the new batch in it.
- A whole archive that's then cut short still opens, and isn't called damaged. If the cut falls exactly between two batches, it's called whole.
- A whole archive that then has one byte changed still opens, and is always called damaged.
- Neither of those two gives a wrong trip or network. That isn't proved for worse damage, such as two changed bytes, or a changed byte together with a cut. [LIMITS.md](LIMITS.md#what-an-archive-can-miss) lists what can be missed.
- `Archive.open` never panics and always ends, whatever the bytes. Neither it nor `add` builds a network.
- Straight after `trip` or `network` has read from a batch, neither builds that batch's network again.

**Some things are checked as the program runs,** and the proofs start from those checks. That the checks pass is only tested.
- `Network.new` checks most of the hierarchy's tables. If a check failed, the network would use the slower search and give the same answers. For the hierarchy's table of distances and the order of its levels, it would panic.
- `Codec.train` and `Codec.load` check that the codes make a whole Huffman tree. On every call, `add` checks that it can read what it wrote, and that any changes it stores do make the new network. If one of those failed, the call would panic.
- Indexes and sums that the compiler couldn't prove safe are checked where they're used.

**These are only tested.**
- The searches end and don't panic, even on damaged bytes, in large networks of awkward shapes, and for paths on either side of the length 2^30. Their paths and waypoints match those of slow, plain versions.
- A trip's bytes are refused if they're cut short or too long, even if they end in the right check byte. `decode_checked` refuses what `encode` wrote, and all but about 1 in 256 of the trips from another codebook or network.
- What earlier versions stored is still read. Codebooks, trips and check bytes are still written byte for byte as they are in golden/, and so is the newer of its two archives. The older one still takes additions.
- Popular waypoints and ends get shorter codes, by a Huffman tree that's as good as any for its weights. The proofs would allow codes that were all the same length.
- A failure names the right trip, position or segment, and a damaged archive names the right batch.
- An archive's counts and sizes are right, it stores as few changes to a network as it can, and the same additions give the same bytes after reopening.
- Later batches survive damage to an earlier one's trips. A network, a new codebook or a batch's trips are damaged if they're overwritten by others of the same size. Reading a forged archive of up to 255 junctions doesn't panic.
- A batch gets the same bytes in a damaged archive as in a whole one. With one byte changed, it's accepted just when those bytes could be read there.
- The example of adding a day loses no byte of the file, whatever has happened to it.
- Networks like roads get a hierarchy. It takes no slower search to learn that there's no path. Closed roads don't make loading set that search up, nor do trips that avoid them, and training on many trips along one costs about what one trip does.
- The slower search's work stays in proportion to the network, whatever the mix of lengths. Its bounds aren't weakened by closed roads, by the junctions' numbers or by other towns on the map, apart from the odd ones that LIMITS.md names.
- An archive prepares a network once for all the batches on it.

`stet prove --thorough` and `stet test --thorough --scripts` check all of that. Two longer scripts are run by hand. `stet run slow/history.stet` checks a large archive's times and memory, and `sh slow/user_project.sh` runs and proves the examples above in a new project.

## A guide to the files
Start with detours.stet, which has the calls that a user makes, and proved.stet, which states the main rules in terms of those calls. Then follow one trip through route.stet, navigator.stet and codebook.stet. [NOTES.md](NOTES.md) has the rules that a change has to keep.

| Job | Source files (.stet) |
|-|-|
| What callers see | `detours` has the codec, and `network` and `graph` have the roads. `package` marks the folder as a package. |
| What the claims mean | `proved` has the main claims. `paths` and `legs` define the chosen path and the waypoints, and share no code with the searches. `ways` has the terms of the hierarchy's claims. |
| From a trip to its waypoints | `route` turns one into the other, and `training` does a whole sample. `navigator` picks the search, helped by `guesses`. `districts` says when there's no path, and `ties` compares equally short ones. |
| From waypoints to bytes | `codebook`, `codebook_checksum` and `check_byte` describe the formats. `code`, `ranking` and `bit_string` make and write the Huffman codes. |
| Building the hierarchy | `hierarchy` runs `roads`, `inspection`, `layout`, `contraction`, `core` and `slopes`, in about that order. `groups` is a counting sort. |
| The fast search | `finder` finds a path with `climb`, and `plan` spells it out. `follower` finds where a trip leaves it. |
| The slower search | `search` is A*, with its queue in `frontier` and its landmarks in `bounds`. |
| Archives | `archive` has the calls, and `record` and `patch` describe the format. `maps` rebuilds networks, and `prepared` reads trips. |

A module's own tests are in the .tests file of the same name. These are the others.

| Job | Test files (.tests) |
|-|-|
| Helpers | `samples` makes networks and trips, `histories` makes archives, and `mishaps` damages them. `plain` has the slow versions that tests compare against. |
| Trips | `checked` tests the checked form, and `far` tests paths where one search hands over to the other. |
| Archives | `reading` tests whole ones. `damage` and `overwritten` test what's noticed, and `carrying_on` tests adding to a damaged one. |
| Stored data | `stored` reads golden/, whose files must never change. |

Most lemmas are in proofs/, and `stet doc FILE --code` prints a module without its proof. demo/ and bench/ have programs that use the package, and test/ and slow/ have scripts that try it on large networks. Most timings are from "the towns", which are two made-up towns that bench/region.stet builds.
