import ./detours { Network, Segment }
import ./histories { Addition, four_days, four_days_bytes, network_b, network_c, pieces_of }
import ./samples { message_of, readme_network, readme_sample }

test "no bytes are an empty archive" {
  archive = Archive.open([])
  expect archive.condition == :whole and archive.batch_count() == 0
  expect archive.counts(0) fails :no_such_batch
}

test "the bytes alone give each batch's counts" {
  archive = Archive.open(four_days_bytes())
  expect archive.condition == :whole and archive.batch_count() == 4
  expect archive.counts(0) == Counts { trips: 4, junctions: 3, segments: 4 }
  expect archive.counts(1) == Counts { trips: 2, junctions: 3, segments: 4 }
  expect archive.counts(2) == Counts { trips: 1, junctions: 4, segments: 4 }
  expect archive.counts(3) == Counts { trips: 0, junctions: 3, segments: 4 }
  expect archive.counts(each(-1, 4)) fails :no_such_batch
}

test "reopening before each addition gives the same bytes" {
  var bytes = List<u8>()
  for addition in four_days() {
    var archive = Archive.open(bytes)
    bytes.append(addition.add_to(edit archive))
  }

  expect bytes == four_days_bytes()
}

test "a codebook and a network aren't stored again, even if they were made afresh" {
  pieces = pieces_of(four_days())
  var archive = Archive.open(pieces[..3].flatten())
  var loaded =
    Codec.load(readme_network(), Codec.train(readme_network(), readme_sample).save_codebook())
  expect archive.add(edit loaded, []) == pieces[3] and pieces[3].size == 84
}

test "a new codebook on an old network takes its saved size" {
  var archive = Archive.open(four_days_bytes()), codec = Codec.train(network_b(), [[2]])
  expect archive.add(edit codec, []).size == 84 + codec.save_codebook().size
  expect archive.add(edit codec, []).size == 84
}

test "another count of junctions takes no more bytes" {
  var archive = Archive.open(four_days_bytes())
  var codec = Codec.train(Network.new(9, readme_network().segments), [])
  expect archive.add(edit codec, []).size == 84 + 18
  expect archive.counts(4) == Counts { trips: 0, junctions: 9, segments: 4 }
}

test "a network is stored whole if a patch would be longer" {
  var archive = Archive.open(four_days_bytes())
  var codec = Codec.train(Network.new(1, [Segment { from: 0, to: 0, length: 1 }]), [])
  expect archive.add(edit codec, []).size == 84 + 18 + 12
}

test "a trip that can't be driven fails the addition, and leaves no trace" {
  var archive = Archive.open(four_days_bytes()), untouched = Archive.open(four_days_bytes())
  var codec = Codec.train(each(network_c(), Network.new(5, network_c().segments)), [])
  expect archive.add(edit codec, [[2, 1], [0, 1], [4]]) fails :bad_trip(1, :gap(1))
  expect archive.batch_count() == 4
  expect archive.add(edit codec, [[2, 1]]) == untouched.add(edit codec, [[2, 1]])
  expect archive.batch_count() == 5 and archive.counts(4).trips == 1
  expect "{BadAddition.bad_trip(1, :gap(1))}"
    == "in trip 1 of the batch, the segment at position 1 of the trip doesn't start where the last "
      + "one ended"
}

test "other bytes aren't an archive" {
  expect Archive.open(
    Codec.train(readme_network(), readme_sample).save_codebook()
  ) fails NotAnArchive {}
  expect Archive.open(List.filled(each(1, 84, 500), u8(0))) fails NotAnArchive {}
}

test "an archive's failures have messages that say what's wrong" {
  expect message_of(() => { _ = Archive.open([0]) })
    == "this isn't an archive that this version can read"
  expect "{BadRead.no_such_batch}" == "the archive has no such batch"
  expect "{BadRead.no_such_trip}" == "the batch has no such trip"
  expect "{BadAddition.not_whole}" == "an archive that's cut short or damaged can't be added to"
}
