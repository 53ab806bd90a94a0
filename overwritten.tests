// Telling an archive's parts from others of the same size, as when it's mended from the wrong copy.

import codec { from_hex }
import ./detours { Archive, Codec }
import ./histories { Addition, network_b, pieces_of, with_readme_codec }
import ./mishaps { expect_damaged_but_never_wrong, flipped, layouts_of, overwritten }
import ./samples { readme_network, readme_sample }

// This codec is on the same network as README.md's, and its codebook has the same size.
fn with_rival_codec(trip: List<u32>) -> Addition {
  Addition { ..with_readme_codec(trip), sample: [[3, 0, 3, 2]] }
}

fn codebook_of(addition: Addition) -> List<u8> {
  Codec.train(addition.network, addition.sample).save_codebook()
}

test "a codebook that's overwritten by another is damaged" {
  bytes = pieces_of([with_readme_codec([0, 1])]).flatten()
  expect bytes.size == 159 and codebook_of(with_rival_codec([])).size == 26

  codebook = layouts_of(bytes)[0].codebook
  damaged = overwritten(bytes, codebook, codebook_of(with_rival_codec([])))
  var archive = Archive.open(damaged)
  expect archive.condition == :damaged(0)
  expect archive.trip(0, 0) fails :damaged
  expect archive.network(0).segments == readme_network().segments
  expect with_readme_codec([2]).add_to(edit archive) fails :not_whole

  // Other codebooks of its size are refused too, as after any change to several of its bytes.
  expect with_rival_codec([2]).add_to(edit archive) fails :not_whole
  third = Addition { ..with_readme_codec([2]), sample: readme_sample + readme_sample }
  expect codebook_of(third).size == 26 and third.add_to(edit archive) fails :not_whole

  archive = Archive.open(overwritten(damaged, codebook, codebook_of(with_readme_codec([]))))
  expect archive.condition == :whole and archive.trips(0) == [[0, 1]]
}

// What was written for `with_readme_codec([0, 1])` before headers had a codebook's own checksum.
fn bytes_with_older_checksum() -> List<u8> {
  hex = "44544131e66f999901000000000000000000000000000000000000000000000075692933ba68ab4003000000"
    + "040000003000000000000000392a92261a000000000000001cdf442101000000000000003d2d664900000000"
    + "010000002800000001000000020000001e00000000000000020000005a000000010000000000000028000000"
    + "4454523175692933ba68ab4002000201020202010001bdbf9c3cc0"
  from_hex(hex) else panic("not hex")
}

test "an overwritten codebook is damaged if it was added after a batch with the older checksum" {
  var bytes = bytes_with_older_checksum()
  var archive = Archive.open(bytes)
  expect bytes.size == 159 and archive.condition == :whole

  days = [with_readme_codec([0, 1]), with_readme_codec([2]), with_rival_codec([0, 1])]
  bytes.append(days[1].add_to(edit archive))
  expect bytes.size == 159 + 85
  bytes.append(days[2].add_to(edit archive))
  expect bytes.size == 159 + 85 + 111

  archive = Archive.open(bytes)
  expect archive.condition == :whole
  for batch, day in days { day.expect_at(edit archive, batch) }

  archive = Archive.open(overwritten(bytes, layouts_of(bytes)[2].codebook, codebook_of(days[0])))
  expect archive.condition == :damaged(2)
  expect archive.trip(2, 0) fails :damaged
  for batch in 0..2 { days[batch].expect_at(edit archive, batch) }
}

test "a lost codebook is told from another of its size only if just one byte changed" {
  whole = each(pieces_of([with_readme_codec([0, 1])]).flatten(), bytes_with_older_checksum())
  at = layouts_of(whole)[0].codebook.start + 18
  bytes = flipped(whole, [at])
  var archive = Archive.open(bytes)
  expect with_readme_codec([2]).add_to(edit archive) fails :not_whole
  piece = with_rival_codec([2]).add_to(edit archive)
  expect piece.size == 112

  archive = Archive.open(bytes + piece)
  expect archive.condition == :damaged(0)
  expect archive.trips(0) fails :damaged and archive.trips(1) == [[2]]

  archive = Archive.open(flipped(whole, [at, at + 1]))
  expect with_readme_codec([2]).add_to(edit archive) fails :not_whole
  expect with_rival_codec([2]).add_to(edit archive) fails :not_whole
}

// These days are so alike that many of their parts have the same size.
data Day { is_on_b: Bool, sample: Turns, trip: Turns }
type Turns = List<u8> where it.size <= 4
type Days = List<Day> where it.size <= 6

fn Day.addition(self) -> Addition {
  network = if @is_on_b { network_b() } else { readme_network() }
  (sample, trip) = (samples.wander(network.graph, @sample), samples.wander(network.graph, @trip))
  Addition { network, sample: [sample], trips: [trip] }
}

// A day that's added again is refused, or gets its usual bytes and reads back.
fn expect_usual_or_refused(edit archive: Archive, batch: Size, days: [Addition]) {
  piece = days[batch].add_to(edit archive) catch :not_whole { return }
  expect piece == pieces_of(days + [days[batch]])[days.size]
  days[batch].expect_at(edit archive, days.size)
}

fn parts_in(bytes: [u8]) -> List<List<u8>> {
  layouts_of(bytes).flat_map(layout => layout.parts().map(part => part.of(bytes).list()))
}

test "no part of a batch passes for another, even with a byte changed too" (
  drawn: Days,
  at: u8,
  flip: u8,
) {
  set_time_limit(120s)
  days = drawn.map(day => day.addition())
  bytes = pieces_of(days).flatten()
  others = parts_in(bytes) + parts_in(pieces_of(days.reversed()).flatten())
  for batch, layout in layouts_of(bytes) {
    for part in layout.parts() {
      right = part.of(bytes)
      for other in others {
        if other.size != right.size or other == right { continue }
        var changed = copy other
        changed[Int(at) % changed.size] ^= flip
        for wrong in [other, changed] {
          if wrong == right { continue }
          var archive = Archive.open(overwritten(bytes, part, wrong))
          expect_damaged_but_never_wrong(edit archive, batch, days)
          expect_usual_or_refused(edit archive, batch, days)
        }
      }
    }
  }
}
