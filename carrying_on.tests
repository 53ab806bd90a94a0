// Adding to an archive that's damaged.

import ./detours { Archive, Codec, Network }
import ./histories {
  Addition, four_days, four_days_bytes, network_a, network_b, network_c, network_d, pieces_of,
}
import ./samples { readme_sample }

// The four days' bytes, with the lowest bit flipped in each of these.
fn flipped(positions: [Int]) -> List<u8> {
  var bytes = four_days_bytes()
  for at in positions { bytes[at] ^= 1 }
  bytes
}

fn on_a() -> Addition {
  Addition { network: network_a(), sample: readme_sample, trips: [[0, 1], [2]] }
}

fn on_b() -> Addition {
  Addition { network: network_b(), sample: readme_sample, trips: [[2]] }
}

fn on_c() -> Addition {
  Addition { network: network_c(), sample: [], trips: [[2, 1]] }
}

fn on_d() -> Addition {
  Addition { network: network_d(), sample: [], trips: [[2, 4, 0]] }
}

fn undrivable() -> Addition { Addition { ..on_c(), trips: [[2, 1], [0, 1], [4]] } }

// The bytes that an addition takes after the four days, without any damage.
fn usual_bytes(addition: Addition) -> List<u8> { pieces_of(four_days() + [addition])[4] }

test "an archive with damaged trips takes a batch, and stays damaged" {
  bytes = flipped([161])
  var archive = Archive.open(bytes)
  piece = on_a().add_to(edit archive)
  expect bytes.size == 502 and piece.size == 86 and piece == usual_bytes(on_a())

  if each(false, true) { archive = Archive.open(bytes + piece) }
  expect archive.condition == :damaged(0) and archive.batch_count() == 5
  expect archive.trips(0) fails :damaged
  for batch in 1..4 { four_days()[batch].expect_at(edit archive, batch) }
  on_a().expect_at(edit archive, 4)
}

test "no change to a byte of trips alters the new batch's bytes" {
  var bytes = four_days_bytes(), codec = Codec.train(network_b(), readme_sample)
  usual = usual_bytes(on_b())
  expect usual.size == 85
  for at in [158, 159, 160, 161, 285, 286, 416, 417] {
    for flip in u8(1)..=255 {
      bytes[at] ^= flip
      var archive = Archive.open(bytes)
      bytes[at] ^= flip
      expect archive.add(edit codec, [[2]]) == usual
    }
  }
}

test "once the damage is put right, the archive is whole, with the new batches" {
  var bytes = flipped([161])
  var archive = Archive.open(bytes)
  first = on_d().add_to(edit archive)
  if each(false, true) { archive = Archive.open(bytes + first) }
  second = on_c().add_to(edit archive)
  expect first.size == 116 and second.size == 86

  bytes += first + second
  bytes[161] ^= 1
  days = four_days() + [on_d(), on_c()]
  expect bytes.size == 704 and bytes == pieces_of(days).flatten()
  archive = Archive.open(bytes)
  expect archive.condition == :whole and archive.batch_count() == 6
  for batch, day in days { day.expect_at(edit archive, batch) }
}

test "a trip that can't be driven fails the addition, and leaves no trace" {
  var archive = Archive.open(flipped([161]))
  expect undrivable().add_to(edit archive) fails :bad_trip(1, :gap(1))
  expect archive.batch_count() == 4
  piece = on_c().add_to(edit archive)
  expect piece.size == 86 and piece == usual_bytes(on_c())
  on_c().expect_at(edit archive, 4)
}

test "that trip is named wherever the damage is" {
  addition = undrivable()
  for at in 0..502 {
    var archive = Archive.open(flipped([at]))
    expect addition.add_to(edit archive) fails :bad_trip(1, :gap(1))
  }
}

test "the first of two damaged batches is still the one that's named" {
  bytes = flipped([161, 417])
  var archive = Archive.open(bytes)
  expect archive.condition == :damaged(0)
  piece = on_c().add_to(edit archive)

  if each(false, true) { archive = Archive.open(bytes + piece) }
  expect archive.condition == :damaged(0)
  expect archive.trips(0) fails :damaged and archive.trips(2) fails :damaged
  on_c().expect_at(edit archive, 4)
}

test "an archive that's cut short refuses any addition, whether or not it's damaged" {
  is_damaged = each(false, true)
  var archive = Archive.open(flipped(if is_damaged { [161] } else { [] })[..501])
  expect archive.condition == if is_damaged { :damaged(0) } else { :cut_short(418) }
  expect on_c().add_to(edit archive) fails :not_whole
  expect undrivable().add_to(edit archive) fails :not_whole
  expect archive.batch_count() == 3
}

test "a batch isn't added where opening would never find it" {
  var archive = Archive.open(each(flipped([0]), flipped([501]), four_days_bytes() + [u8(0)]))
  expect on_c().add_to(edit archive) fails :not_whole
}
