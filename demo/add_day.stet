// README.md's example of an archive. Callers copy it, so add_day.tests checks that they're the
// same.

import detours { Archive, Codec, Network, Segment }

// `stored` stands for your file, and `set_aside` for a folder. No bytes are an empty archive.
fn add_day(
  edit stored: List<u8>,
  edit set_aside: List<List<u8>>,
  network: Network,
  trips: [List<u32>],
) {
  var archive = Archive.open(stored)
  if archive.condition is :cut_short(size) {
    // The last addition may not have finished, but bytes that were lost from the middle can look
    // just the same, with intact days after them. So always save the rest before you cut it off.
    set_aside.push(copy stored[size..])
    stored.truncate(size)
    archive = Archive.open(stored)
  }

  var codec = Codec.train(network, trips)
  stored.append(archive.add(edit codec, trips))
}

fn main() {
  street = Segment { from: 0, to: 1, length: 40 }
  way_back = Segment { from: 1, to: 0, length: 40 }
  var stored = List<u8>(), set_aside = List<List<u8>>()
  add_day(edit stored, edit set_aside, Network.new(2, [street]), [[0]])
  add_day(edit stored, edit set_aside, Network.new(2, [way_back, street]), [[1], [1, 0]])

  var archive = Archive.open(stored)
  Console.print("{archive.trip(1, 1)} of {archive.batch_count()} days")  // [1, 0] of 2 days
}
