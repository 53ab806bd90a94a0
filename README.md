# detours
Compresses a fleet's trips by storing only where each car left the shortest path. The decoder finds the roads in between by searching the network again. In a made-up city of 250,000 junctions, an average trip of 436 segments takes 7.8 bytes, and comes back segment for segment, with its loops and U-turns.

Add the package with `stet add DIR fleet/detours`, where DIR is this folder.

```stet
import fleet/detours { Codec, Network, Segment }

fn main() {
  // Junctions are numbered from 0. A segment is one-way, and its number is its place in the list.
  network = Network.new(3, [
    Segment { from: 0, to: 1, length: 40 },
    Segment { from: 1, to: 2, length: 30 },
    Segment { from: 0, to: 2, length: 90 },
    Segment { from: 1, to: 0, length: 40 },
  ])

  // Past trips decide which places get short codes. Any trip can be encoded, even with none.
  var encoder = Codec.train(network, [[0, 1], [0, 3, 2]])
  bytes = encoder.encode([0, 3, 0, 1])
  codebook = encoder.save_codebook()  // Keep this and the network for as long as the bytes.

  var decoder = Codec.load(network, codebook)
  Console.print("{decoder.decode(bytes)} from {bytes.size} byte")  // [0, 3, 0, 1] from 1 byte
}
```

| Call | What it does |
|-|-|
| `Network.new(junction_count, segments)` | Takes up to 2^28 junctions and as many segments. A length is a u32 of at least 1, in any unit. It prepares the network for searching, on all cores. |
| `Codec.train(network, sample)` | Makes a codec, with shorter codes for the waypoints, starts and ends that the sample uses most. |
| `encode(trip)`, `decode(bytes)` | Turn a list of segment numbers into bytes, and back. Each trip stands alone. |
| `encode_checked(trip)`, `decode_checked(bytes)` | The same with one more byte, which notices damage, another codebook or another network. |
| `save_codebook()`, `Codec.load(network, saved)` | Carry the codes to another program. Loading fails if they're damaged, or the network differs in any number. |
| `shortest_path(from, to)` | Returns the trip that needs no waypoints. Of equally short paths, it's the one whose last segment has the lowest number, then whose last but one has, and so on. |
| `waypoints(trip)`, `waypoint_bits(segment)` | Show the segments by which a trip left the shortest path, and how long each one's code is. |
| `network.check_trip(trip)`, `network.exits_of(junction)` | Say why a trip can't be driven, and list the segments that leave a junction. |

- **A trip's bytes don't name their codebook, or say whether they're checked.** Store both facts with each batch, or use an archive.
- **A few bits can stand for a drive across the whole network,** so limit the size of bytes that come from strangers. In the towns below, 5 KB can decode as a million segments.
- **A codec holds scratch space, so give each thread a copy.** Copies share everything else.

demo/main.stet stores a day of a made-up fleet's trips: `stet build demo/main.stet -o tmp/demo && tmp/demo`. The formats are described at the top of codebook.stet and check_byte.stet.

## Plain or checked
**Choose the checked calls where a wrong trip would matter,** as in a disputed fare. With a flipped bit or another codebook, plain bytes often decode as a different trip, with no error. Choose the plain calls where a byte a trip counts, and your storage already notices damage and keeps each batch with its codebook.

The checked form is what `encode` gives, and then a check byte that depends only on those bytes, the codebook and the network. `decode_checked` always refuses one that has any one byte changed, is cut short or has bytes added, and what `encode` wrote with the same codebook. Its failure is a `BadCheckedTrip`. That's `wrong_check`, before any path is searched for, or `damaged` with `decode`'s failure if the check byte was right by chance.

The check can miss these:
- **Another codebook or network, for up to about 1 trip in 256.** That goes for each pair of codebooks, so a day of varied trips shows the mistake at once. If most of a batch is refused, don't trust the rest. Copies of one trip pass or fail together.
- **Damage to two or more bytes,** up to about 1 time in 256.
- **A forged trip, or one in another's place.** Anyone who has the codebook can work out a check byte.

## Archives
An archive holds batches of trips, with the codebooks and networks that are needed to read them, as the map changes. You store its bytes.

```stet
import fleet/detours { Archive, Codec, Network, Segment }

// `stored` stands for your file, and `set_aside` for a folder. No bytes are an empty archive.
fn add_day(
  edit stored: List<u8>,
  edit set_aside: List<List<u8>>,
  network: Network,
  trips: [List<u32>],
) {
  var archive = Archive.open(stored)
  if archive.condition is :cut_short(size) {
    // The last addition may not have finished, but bytes that were lost from the middle can look
    // just the same, with intact days after them. So always save the rest before you cut it off.
    set_aside.push(copy stored[size..])
    stored.truncate(size)
    archive = Archive.open(stored)
  }

  var codec = Codec.train(network, trips)
  stored.append(archive.add(edit codec, trips))
}

fn main() {
  street = Segment { from: 0, to: 1, length: 40 }
  way_back = Segment { from: 1, to: 0, length: 40 }
  var stored = List<u8>(), set_aside = List<List<u8>>()
  add_day(edit stored, edit set_aside, Network.new(2, [street]), [[0]])
  add_day(edit stored, edit set_aside, Network.new(2, [way_back, street]), [[1], [1, 0]])

  var archive = Archive.open(stored)
  Console.print("{archive.trip(1, 1)} of {archive.batch_count()} days")  // [1, 0] of 2 days
}
```

| Call | What it does |
|-|-|
| `Archive.open(bytes)` | Checks every byte, and keeps a copy. It fails with `NotAnArchive` for other data. |
| `condition` | Is `whole`, `cut_short(size)` with the size of the complete batches, or `damaged(batch)` with the first batch that isn't intact. |
| `add(edit codec, trips)` | Adds a batch on the codec's network, and returns the bytes to put at the end. It fails with `bad_trip(number, problem)`, or with `not_whole` if the archive is cut short or has lost something that the batch may need, and then changes nothing. If you can't store the bytes, open the archive again. |
| `batch_count()`, `counts(batch)` | Give the number of batches, and one's `trips`, `junctions` and `segments`. |
| `network(batch)`, `trips(batch)`, `trip(batch, number)` | Read a batch, whose trips have its own network's segment numbers. A failure is `no_such_batch`, `no_such_trip` or `damaged`. |

- **A batch takes 84 bytes and its trips' plain forms,** plus its saved codebook and its network if no earlier batch used them. A network takes 12 bytes a segment. If it's the previous batch's with up to 1,000 segments changed, inserted or removed, it takes at most 17 bytes for each of those. The format is described at the top of record.stet and patch.stet.
- **Training each day stores a codebook each day,** as the example does. In the towns below, that takes 15% to 47% more room than not training at all. To save room, keep one codec for as long as the map stays the same.
- **An archive keeps one network ready,** with the codebooks and batches that have been read on it. Any of those trips then takes about as long as `decode`. Reading from a batch on another network builds that one instead. So read in order, or keep a copy of the archive for each network or thread. Copies share the stored bytes.
- **A network is rebuilt from the changes that led to it.** With 700,000 segments that takes 0.6 ms for each version, so after ten years of daily changes, the first addition or read takes 2 s more. Reading on to the next day is one step, unless that day returns to an earlier map, which may be rebuilt from the start. A read of a batch whose network is lost fails without rebuilding any.

**One changed byte is always noticed,** and the batches before it still read. Among a batch's trips, it loses just those trips. In a codebook or a network, it loses the batches that use it, or a network that's stored as changes to it. In a header, even in its signature, it loses all that follows, and `batch_count` fails. So in the first header it loses the whole history, and no call can reach those batches until you put it right.

**You can go on adding to a damaged archive,** and see to the damage later. The new batch gets the number and the bytes that it would have had anyway, and `condition` still names the first damaged batch, so check it to learn of damage. If you then put the damaged bytes right from a backup, the archive is whole, with the new batches in it. Copy over just those bytes, since the backup lacks the new ones.

Damage among trips never stops an addition. Other damage does if the new batch might then be unreadable:

| What's lost | `add` fails with `not_whole` for |
|-|-|
| A header | Every batch. |
| A network | A batch on that network. If it's the last batch's, also one on a new network, unless their numbers of segments are too far apart to store it as changes, as they are beyond 1,000. |
| A codebook | A batch with that codebook. If more than one of its bytes changed, also one with a new codebook of the same size on that network. |

Then restore the damaged bytes first, or start a new archive for the new days. An archive that's cut short refuses every addition, too. If it's damaged as well, `condition` names only the damage, and no call says where the last complete batch ends. So put that right, or cut the file back to its size before the addition that didn't finish, and set aside what you cut off.

Worse damage is nearly always reported in the same way, as is a codebook that's overwritten by another, and an addition that was stored twice or left out of the middle. But there are limits:
- **Each header and part has a 32-bit checksum,** which misses about 1 in 4 billion larger changes. Trips or networks could then be wrong.
- **A codebook that an earlier version stored can still pass for another.** If it's overwritten by another whole one of the same size, the archive is called whole and may give wrong trips, even in batches that were added later with that codebook. Larger damage to it can also be taken for damage to another, about 1 time in 500 for one of 30 KB. A batch that uses it then stores it again, so it reads, but its bytes differ from the usual ones. Codebooks that are stored now have neither limit, but earlier versions call their batches damaged, so update the programs that read before those that add.
- **Bytes that are lost from the middle can look like a cut,** if what's left is too short to complete their batch. The bytes can't tell that from a crash, so always set aside what you cut off, as the example does. Whole batches that are lost from the end leave an earlier archive, which is called whole.
- **Damage to both the signature and the rest of the first header** makes the bytes not an archive. A crash that leaves zeros in place of the last bytes looks like damage, and not like a cut. If they reach into a header, the archive refuses additions until you cut it back yourself.
- **Anyone can forge an archive.** Opening it is safe, but reading builds its network, and 100 bytes can ask for 2^28 junctions. So check `counts` before you read a stranger's.

## Speed
`Network.new` joins up the roads that were split at bends, and ranks the other junctions in a contraction hierarchy. It works out the distances between the highest few thousand, which are the core. To find a path, a codec takes the best way through the core as a bound on the distance. If the two ends are near enough for there to be a shorter way, it then searches up from both, within that bound.

These times are from `stet build bench/day.stet -o tmp/day && tmp/day 300 40000 3`, a fleet's day in two towns with 300,000 junctions and 700,000 segments. An average trip has 431 segments and about 7 waypoints. The machine had four cores and was shared, and at busy times a day took up to half as long again.

| Job | Time |
|-|-|
| Build the network | 0.31 s |
| Train on 5,000 trips, and save the codebook | 42 ms |
| Load the codebook | 2 ms |
| Encode 40,000 trips, on one core | 1.07 s, or 27 µs each |
| Decode them, on one core | 0.50 s, or 13 µs each |

The checked calls take under 1 µs more for each trip. That network takes about 100 MB, and 130 MB while it's built. Its codecs share that and add less than 1 MB each, so build a network once and keep it. Junction numbers that no segment uses cost memory too: 2^26 of them take 9 GB.

- **A network without fast roads gains less.** A grid of 90,000 junctions with nearly equal streets takes about 2 s to build, and 0.15 ms to decode a trip.
- **Some paths are left to a slower search,** which is A* with bounds from 16 landmarks in each town, and takes about 0.5 ms a trip. Those are paths whose length is 2^30 or more, and all paths in a network that's too unlike roads for a hierarchy, such as a large grid of exactly equal streets, or one with a depot that has its own roads to 100 places. The answers are the same.
- **Junction numbers, and towns that no trip visits, make little difference to that search.** Three odd neighbors can still make a town's trips 15 times as slow. One is a town over 16 times its size that only one-way roads join it to. Another is a larger town past a road that's far longer than either is wide, but doesn't count as closed. The third has lengths that are hundreds of times larger or smaller.
- **That search is slow on some extreme inputs.** Encoding a trip that goes out and back takes time that grows with the square of its length, which is 4.5 s for 400,000 segments. A junction with 100,000 roads is very slow too.
- **Learning that there's no path never takes the slower search.** A network that may need that search also maps its districts, which are the sets of junctions that can all reach each other. That adds about 50 ms to building the towns, and the answer then takes microseconds. It can take a few ms where most junctions are districts of their own, as in a large grid whose streets all lead one way.
- **A codec that needs the slower search takes about 0.5 s and 80 bytes a junction to set it up.** If the network has no hierarchy, or its open roads are so long that paths of 2^30 look likely, every `Codec.load` and `Codec.train` does. Otherwise it's the first call that needs it, and then each copy that was made earlier sets up its own. Training sets it up at most once, however large the sample.
- **A road can be closed by giving it a huge length,** and trips that avoid it stay fast, as do loading and training. A path that has to take it may search all of the open roads, which is about 40 ms in those towns. Use 4,294,967,295: a length under 2^26, or under 1,024 times the open roads' average, doesn't count as closed, and many of those can make every load set up the slower search.

bench/main.stet times the demo's city at any size, and decoding on all cores.

## What's proved and what's tested
**Proved.** These hold for every network, whichever search finds a path, and whatever a codec was used for before. They're about calls that return, so they don't rule out a panic or a call that never ends.
- Every trip that can be driven comes back segment for segment. It does from the codec that encoded it, from a copy, and from one that's loaded from its saved codebook with the same network. `encode` and `check_trip` refuse every other trip.
- The same goes for the checked form. With the same codebook and network, `decode_checked` refuses one that has any one byte changed. A wrong check byte is refused before any path is searched for.
- `shortest_path` returns the shortest of all paths, with ties broken by the rule above, so any two codecs choose the same one. Between two junctions of the network, it returns none only if there's no path at all.
- A trip has no waypoints exactly when it's that path between its own ends. Any other has one only where it can't follow the chosen path any further.
- Whatever bytes `decode` or `decode_checked` is given, a trip that it returns can be driven, though damaged bytes may give the wrong one. The part that reads the bits never panics, and always ends.
- `Codec.train` accepts a sample exactly when all of its trips can be driven. A waypoint that those trips have more often never has a longer code. Training sets up the slower search at most once.
- A saved codebook loads as the same codes. It loads only if its checksum is right and it has the network's fingerprint, which is a hash of the whole network. That those two notice damage or another network is only tested, and a hash can't notice every change.
- `Network.new` accepts exactly the networks within the size limit whose segments have a length and join its junctions, and keeps them as they were given.

For archives:
- An archive that's whole, or has lost only trips, accepts a batch exactly when all of its trips can be driven. With other damage, which of those batches it accepts is only tested.
- An archive that ends partway through a batch refuses every addition. Any other refuses a trip that can't be driven with `bad_trip`. A refusal changes nothing.
- An accepted batch's trips and network come back exactly, however damaged the archive was, both at once and after reopening. If the archive was whole, nothing that happens to the bytes after that batch can spoil it.
- Adding leaves `condition` as it was, also after reopening. Earlier batches keep their trips and networks, and what they'd lost stays lost. If the only damage was one changed byte, and it's put right after an addition, the archive is whole, with the new batch in it.
- A whole archive that's then cut short still opens, and isn't called damaged. If the cut falls exactly between two batches, it's called whole.
- A whole archive that then has one byte changed still opens, and is always called damaged.
- Neither of those two gives a wrong trip or network. That isn't proved for worse damage, such as two changed bytes, or a changed byte together with a cut. "Archives" above lists what can be missed.
- `Archive.open` never panics and always ends, whatever the bytes. Neither it nor `add` builds a network.
- Straight after `trip` or `network` has read from a batch, neither builds that batch's network again.

proved.stet states the spec's three rules, and those for checked trips and archives, as calls that a user makes. paths.stet and legs.stet define the chosen path and the waypoints, and share no code with the searches. The lemmas are mostly in proofs/, and `stet doc FILE --code` prints a module without its proof.

**Checked at run time.** Some tables are checked as they're made, and the proofs start from those checks. That the checks pass is only tested.
- `Network.new` checks the joined roads, the nodes' ranks, the shortcuts' segments and the order of the core's links. If one failed, the network would use the slower search, and give the same answers.
- It also checks the core's distances, and that every arc below the core leads to a higher level. `Codec.train` and `Codec.load` check that Huffman's tree is whole. If one of those failed, the call would panic.
- On every call, `add` checks that it can read the record that it wrote, and that any changes it stores do make the new network. If either failed, it would panic.
- Indexes and sums that the compiler couldn't prove safe are checked where they're used.

**Only tested.**
- The searches don't panic, and they end, even for the junctions that damaged bytes name. The tests try flipped bits and random bytes, and paths on either side of the length 2^30.
- Bytes that are cut short or too long are refused, even if they end in the right check byte. `decode_checked` refuses what `encode` wrote.
- Another codebook or network accepts only about 1 checked trip in 256. The tests try thousands of pairs, on trips that are much alike.
- Closed roads don't make loading set up the slower search, nor trips or a sample that avoid them. Training on 5,000 trips along one costs about what one trip does. test/towns.stet and test/closed_road.stet time those.
- What the first version stored is still read, and written, byte for byte. The proofs don't cover this, since other codes would read back too. golden/ has a codebook, 120 trips and their check bytes for a town of 11,839 segments, with bends, ties and a core.
- Popular waypoints, starts and ends get shorter codes, by a Huffman tree that's as good as any for its weights. The proofs would allow codes that were all the same length.
- A failure names the right trip, position or segment.
- It takes no slower search to learn that there's no path. test/towns.stet times that.
- The slower search's work stays in proportion to the network, whatever the mix of lengths, and its bounds in a town aren't weakened by closed roads, by the junctions' numbers or by other towns, apart from the odd ones above. test/towns.stet times the last two.
- Networks like roads get a hierarchy. Paths and waypoints also match those of plain versions, which checks the claims' definitions from another side.
- test/large.stet runs round trips and damaged bytes in a large city, and in networks of awkward shapes and lengths. It also checks that the hierarchy and the slower search give the same bytes.
- An archive's counts and sizes, and that the same additions give the same bytes after reopening. golden/ pins the bytes of five additions, and has them as earlier versions wrote them, which still read and take additions. The number of changes that's found matches a plain version's.
- A damaged archive names the right batch, and later batches survive damage to its trips. The tests try every cut and every changed byte of a small archive. Reading from a forged one, of up to 255 junctions, doesn't panic.
- A network, a new codebook or a batch's trips are damaged if they're overwritten by others of the same size.
- A batch gets the same bytes in a damaged archive as in a whole one, and a lost network or codebook stops only the batches in the table above. The tests change each byte of a small archive, and check that a batch is accepted just when its usual bytes could be read there.
- An archive prepares a network once for all the batches on it, which test/towns.stet times. `stet run slow/history.stet` checks its other times and its memory on a town of 358,800 segments, outside the gate.
- The example of adding a day loses no byte of the file, whatever has happened to it. demo/add_day.tests runs it.
- The examples above run and prove in a project that adds the package. slow/user_project.sh tries that, outside the gate.
