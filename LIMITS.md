# Timings and limits
[README.md](README.md) explains the package and its terms, and says what's proved. This page has the timings, and the limits that most users won't meet.

**"The towns" are the benchmark's network:** two made-up towns that no road joins, with 300,000 junctions and 700,000 segments in all. An average trip there has 431 segments and about 7 waypoints.

## Size
- **Networks near the limit of 2^28 junctions or segments are untried.** The largest that was tried had 9.7 million junctions in use.
- **The towns take about 100 MB,** and 130 MB while they're built. Their codecs share that and add less than 1 MB each. Junction numbers that no segment uses cost memory too: 2^26 of them take 9 GB.
- **Decoding has no limit in segments.** In the towns, 5 KB can decode as a million segments, so limit the bytes that you accept from strangers.

## Speed
`Network.new` joins up the roads that were split at bends, and ranks the other junctions in a contraction hierarchy. It works out the distances between the highest few thousand, which are the core. To find a path, a codec takes the best way through the core as a bound on the distance. If the two ends are near enough for there to be a shorter way, it then searches up from both, within that bound.

These times are from `stet build bench/day.stet -o tmp/day && tmp/day 300 40000 3`, a fleet's day in the towns. The machine had four cores and was shared, and at busy times a day took up to half as long again.

| Job | Time |
|-|-|
| Build the network | 0.31 s |
| Train on 5,000 trips, and save the codebook | 42 ms |
| Load the codebook | 2 ms |
| Encode 40,000 trips, on one core | 1.07 s, or 27 µs each |
| Decode them, on one core | 0.50 s, or 13 µs each |

The checked calls take under 1 µs more for each trip. A network without fast roads gains less from the hierarchy. A grid of 90,000 junctions with nearly equal streets takes about 2 s to build, and 0.15 ms to decode a trip. bench/main.stet times the demo's city at any size, and decoding on all cores.

## The slower search
This is A*, steered by the distances to 16 landmarks in each large district. A district is a set of junctions that can all reach each other, so a town is mostly one.

- **It takes about 0.5 ms a trip.** It finds the paths whose length is 2^30 or more, and all paths in a network that's too unlike roads for a hierarchy, such as a large grid of exactly equal streets, or one with a depot that has its own roads to 100 places.
- **Junction numbers, and towns that no trip visits, make little difference to it.** Three odd neighbors can still make a town's trips 15 times as slow. One is a town over 16 times its size that only one-way roads join it to. Another is a larger town past a road that's far longer than either is wide, but doesn't count as closed. The third has lengths that are hundreds of times larger or smaller.
- **It's slow on some extreme inputs.** Encoding a trip that goes out and back takes time that grows with the square of its length, which is 4.5 s for 400,000 segments. A junction with 100,000 roads is very slow too.
- **Learning that there's no path never takes the slower search.** A network that may need it also maps its districts. That adds about 50 ms to building the towns, and the answer then takes microseconds. It can take a few ms where most junctions are districts of their own, as in a large grid whose streets all lead one way.
- **A codec that needs the slower search takes about 0.5 s and 80 bytes a junction to set it up.** If the network has no hierarchy, or its open roads are so long that paths of 2^30 look likely, every `Codec.load` and `Codec.train` does. Otherwise it's the first call that needs it, and then each copy that was made earlier sets up its own. Training sets it up at most once, however large the sample, so 5,000 trips along a closed road cost about what one does.
- **A road can be closed by giving it a huge length,** and trips that avoid it stay fast, as do loading and training. A path that has to take it may search all of the open roads, which is about 40 ms in the towns. Use 4,294,967,295: a length under 2^26, or under 1,024 times the open roads' average, doesn't count as closed, and many of those can make every load set up the slower search.

## Checked trips
The checked form is what `encode` gives, and then a check byte that depends only on those bytes, the codebook and the network. `decode_checked` always refuses one that has any one byte changed, is cut short or has bytes added, and what `encode` wrote with the same codebook. Its failure is a `BadCheckedTrip`. That's `wrong_check`, before any path is searched for, or `damaged` with `decode`'s failure if the check byte was right by chance.

The plain calls suit you if a byte a trip counts, and your storage already notices damage and keeps each batch with its codebook. Even the check byte can miss these:
- **Another codebook or network, for up to about 1 trip in 256.** That goes for each pair of codebooks, so a day of varied trips shows the mistake at once. If most of a batch is refused, don't trust the rest. Copies of one trip pass or fail together.
- **Damage to two or more bytes,** up to about 1 time in 256.
- **A forged trip, or one in another's place.** Anyone who has the codebook can work out a check byte.

## An archive's size and speed
- **A batch takes 84 bytes and its trips' plain forms,** plus its saved codebook and its network if no earlier batch used them. A network takes 12 bytes a segment. If it's the previous batch's with up to 1,000 segments changed, inserted or removed, it takes at most 17 bytes for each of those. The format is described at the top of record.stet and patch.stet.
- **Training each day costs room.** In the towns, a codebook for each day takes 15% to 47% more room than not training at all.
- **An archive keeps one network ready,** with the codebooks and batches that have been read on it. Any of those trips then takes about as long as `decode`. Reading from a batch on another network builds that one instead. Copies of an archive share the stored bytes.
- **A network is rebuilt from the changes that led to it.** With 700,000 segments that takes 0.6 ms for each version, so after ten years of daily changes, the first addition or read takes 2 s more. Reading on to the next day is one step, unless that day returns to an earlier map, which may be rebuilt from the start. A read of a batch whose network is lost fails without rebuilding any.

## Damaged archives
**One changed byte is always noticed,** and the batches before it still read. Among a batch's trips, it loses just those trips. In a codebook or a network, it loses the batches that use it, or a network that's stored as changes to it. In a header, even in its signature, it loses all that follows, and `batch_count` fails. So in the first header it loses the whole history, and no call can reach those batches until you put it right.

**You can go on adding to a damaged archive,** and see to the damage later. The new batch gets the number and the bytes that it would have had anyway, and `condition` still names the first damaged batch, so check it to learn of damage. If you then put the damaged bytes right from a backup, the archive is whole, with the new batches in it. Copy over just those bytes, since the backup lacks the new ones.

Damage among trips never stops an addition. Other damage does if the new batch might then be unreadable:

| What's lost | `add` fails with `not_whole` for |
|-|-|
| A header | Every batch. |
| A network | A batch on that network. If it's the last batch's, also one on a new network, unless their numbers of segments are too far apart to store it as changes, as they are beyond 1,000. |
| A codebook | A batch with that codebook. If more than one of its bytes changed, also one with a new codebook of the same size on that network. |

Then restore the damaged bytes first, or start a new archive for the new days. An archive that's cut short refuses every addition, too. If it's damaged as well, `condition` names only the damage, and no call says where the last complete batch ends. So put that right, or cut the file back to its size before the addition that didn't finish, and set aside what you cut off.

## What an archive can miss
Damage to more than one byte is nearly always reported too, as is a codebook that's overwritten by another, and an addition that was stored twice or left out of the middle. But there are limits:
- **Each header and part has a 32-bit checksum,** which misses about 1 in 4 billion larger changes. Trips or networks could then be wrong.
- **A codebook that an earlier version stored can still pass for another.** If it's overwritten by another whole one of the same size, the archive is called whole and may give wrong trips, even in batches that were added later with that codebook. Larger damage to it can also be taken for damage to another, about 1 time in 500 for one of 30 KB. A batch that uses it then stores it again, so it reads, but its bytes differ from the usual ones. Codebooks that are stored now have neither limit, but earlier versions call their batches damaged, so update the programs that read before those that add.
- **Bytes that are lost from the middle can look like a cut,** if what's left is too short to complete their batch. The bytes can't tell that from a crash, so always set aside what you cut off, as README.md's example does. Whole batches that are lost from the end leave an earlier archive, which is called whole.
- **Damage to both the signature and the rest of the first header** makes the bytes not an archive. A crash that leaves zeros in place of the last bytes looks like damage, and not like a cut. If they reach into a header, the archive refuses additions until you cut it back yourself.
- **Anyone can forge an archive.** Opening it is safe, but reading builds its network, and 100 bytes can ask for 2^28 junctions. So check `counts` before you read a stranger's.
