// Adding to an archive that's damaged.

import ./detours { Archive, Codec, Network, Segment }
import ./histories {
  Addition, four_days, four_days_bytes, network_b, network_c, network_d, pieces_of,
}
import ./mishaps { Layout, flipped, layouts_of, overwritten }
import ./samples { readme_network, readme_sample }

// The four days' bytes, with a bit flipped at the chosen position in each of these batches. Batch 0
// has A, batch 1 has B as changes to A, and batch 2 has C as changes to B.
fn damaged_in(batches: [Int], position: fn(Layout) -> Int) -> List<u8> {
  bytes = four_days_bytes()
  layouts = layouts_of(bytes)
  flipped(bytes, batches.map(batch => position(layouts[batch])))
}

fn lost_network(batch: Int) -> List<u8> { damaged_in([batch], layout => layout.network.start) }

fn lost_codebooks(batches: [Int]) -> List<u8> {
  damaged_in(batches, layout => layout.codebook.start)
}

fn lost_trips(batches: [Int]) -> List<u8> { damaged_in(batches, layout => layout.trips.end - 1) }

fn on_a() -> Addition {
  Addition { network: readme_network(), sample: readme_sample, trips: [[0, 1], [2]] }
}

fn on_b() -> Addition {
  Addition { network: network_b(), sample: readme_sample, trips: [[2]] }
}

fn on_c() -> Addition {
  Addition { network: network_c(), sample: [], trips: [[2, 1]] }
}

fn on_d() -> Addition {
  Addition { network: network_d(), sample: [], trips: [[2, 4, 0]] }
}

fn undrivable() -> Addition { Addition { ..on_c(), trips: [[2, 1], [0, 1], [4]] } }

// The bytes that an addition takes after the four days, without any damage.
fn usual_bytes(addition: Addition) -> List<u8> { pieces_of(four_days() + [addition])[4] }

test "an archive with damaged trips takes a batch, and stays damaged" {
  bytes = lost_trips([0])
  var archive = Archive.open(bytes)
  piece = on_a().add_to(edit archive)
  expect bytes.size == 502 and piece.size == 86 and piece == usual_bytes(on_a())

  if each(false, true) { archive = Archive.open(bytes + piece) }
  expect archive.condition == :damaged(0) and archive.batch_count() == 5
  expect archive.trips(0) fails :damaged
  for batch in 1..4 { four_days()[batch].expect_at(edit archive, batch) }
  on_a().expect_at(edit archive, 4)
}

test "no change to a byte of trips alters the new batch's bytes" {
  var bytes = four_days_bytes(), codec = Codec.train(network_b(), readme_sample)
  usual = usual_bytes(on_b())
  expect usual.size == 85
  for layout in layouts_of(bytes) {
    for at in layout.trips.start..layout.trips.end {
      for flip in u8(1)..=255 {
        bytes[at] ^= flip
        var archive = Archive.open(bytes)
        bytes[at] ^= flip
        expect archive.add(edit codec, [[2]]) == usual
      }
    }
  }
}

test "once the damage is put right, the archive is whole, with the new batches" {
  var bytes = lost_trips([0])
  var archive = Archive.open(bytes)
  first = on_d().add_to(edit archive)
  if each(false, true) { archive = Archive.open(bytes + first) }
  second = on_c().add_to(edit archive)
  expect first.size == 116 and second.size == 86

  bytes += first + second
  bytes = flipped(bytes, [layouts_of(bytes)[0].trips.end - 1])
  days = four_days() + [on_d(), on_c()]
  expect bytes.size == 704 and bytes == pieces_of(days).flatten()
  archive = Archive.open(bytes)
  expect archive.condition == :whole and archive.batch_count() == 6
  for batch, day in days { day.expect_at(edit archive, batch) }
}

test "a trip that can't be driven fails an addition to a damaged archive, and leaves no trace" {
  var archive = Archive.open(lost_trips([0]))
  expect undrivable().add_to(edit archive) fails :bad_trip(1, :gap(1))
  expect archive.batch_count() == 4
  piece = on_c().add_to(edit archive)
  expect piece.size == 86 and piece == usual_bytes(on_c())
  on_c().expect_at(edit archive, 4)
}

test "a trip that can't be driven is named, wherever the archive is damaged" {
  (addition, bytes) = (undrivable(), four_days_bytes())
  for at in 0..bytes.size {
    var archive = Archive.open(flipped(bytes, [at]))
    expect addition.add_to(edit archive) fails :bad_trip(1, :gap(1))
  }
}

test "after an addition, the first of two damaged batches is still the one that's named" {
  bytes = lost_trips([0, 2])
  var archive = Archive.open(bytes)
  expect archive.condition == :damaged(0)
  piece = on_c().add_to(edit archive)

  if each(false, true) { archive = Archive.open(bytes + piece) }
  expect archive.condition == :damaged(0)
  expect archive.trips(0) fails :damaged and archive.trips(2) fails :damaged
  on_c().expect_at(edit archive, 4)
}

test "an archive that's cut short refuses any addition, whether or not it's damaged" {
  is_damaged = each(false, true)
  bytes = if is_damaged { lost_trips([0]) } else { four_days_bytes() }
  complete_size = layouts_of(bytes)[3].header.start
  var archive = Archive.open(bytes[..bytes.size - 1])
  expect archive.condition == if is_damaged { :damaged(0) } else { :cut_short(complete_size) }
  expect on_c().add_to(edit archive) fails :not_whole
  expect undrivable().add_to(edit archive) fails :not_whole
  expect archive.batch_count() == 3
}

test "a batch isn't added where opening would never find it" {
  var archive = Archive.open(
    each(
      damaged_in([0], layout => layout.header.start),
      damaged_in([3], layout => layout.header.end - 1),
      four_days_bytes() + [u8(0)],
    )
  )

  expect on_c().add_to(edit archive) fails :not_whole
}

// The addition gets the bytes that it would have had without the damage, and can be read from them.
fn expect_taken(days: [Addition], damaged: [u8], addition: Addition) {
  var archive = Archive.open(damaged)
  condition = archive.condition
  piece = addition.add_to(edit archive)
  expect piece == pieces_of(days + [addition])[days.size]

  var reopened = Archive.open(damaged + piece)
  expect condition is :damaged(_) and archive.condition == condition
  expect reopened.condition == condition
  addition.expect_at(edit archive, days.size)
  addition.expect_at(edit reopened, days.size)
}

fn expect_refused(damaged: [u8], addition: Addition) {
  var archive = Archive.open(damaged)
  count = archive.batch_count()
  expect addition.add_to(edit archive) fails :not_whole
  expect archive.batch_count() == count
}

test "a lost network only stops the batches that would need it" {
  expect_refused(lost_network(0), each(on_a(), on_b(), on_c(), on_d()))
  expect_refused(lost_network(1), on_b())
  expect_refused(lost_network(1), on_c())
  expect_refused(lost_network(2), on_c())
  expect_taken(four_days(), lost_network(1), on_a())
  expect_taken(four_days(), lost_network(1), on_d())
  expect_taken(four_days(), lost_network(2), on_b())
}

test "a network that couldn't be changes to the lost one is stored whole, and built on" {
  segments = List.filled(each(53, 1005), Segment { from: 0, to: 1, length: 5 })
  large = Addition { network: Network.new(2, segments), sample: [], trips: [[0]] }
  damaged = lost_network(0)
  expect_taken(four_days(), damaged, large)

  next = Addition { ..large, network: Network.new(2, segments[1..]) }
  expect_taken(four_days() + [large], damaged + usual_bytes(large), next)
}

test "a lost network doesn't stop an intact one that has its fingerprint" {
  [lost, intact] = histories.twin_days() else panic("there are two")
  days = [lost, on_c(), intact].list()
  bytes = pieces_of(days).flatten()
  expect_taken(days, flipped(bytes, [layouts_of(bytes)[0].network.start]), intact)
}

// Its codebook has the size of the one that A has in the four days.
fn retrained_on_a() -> Addition { Addition { ..on_a(), sample: [[0, 1], [0, 1], [0, 3, 2]] } }

test "a lost codebook only stops the batches that would need it" {
  expect usual_bytes(retrained_on_a()).size == usual_bytes(on_a()).size + 26
  expect_refused(lost_codebooks([0]), on_a())
  expect_refused(lost_codebooks([2]), on_c())
  expect_taken(four_days(), lost_codebooks([0]), retrained_on_a())
  expect_taken(four_days(), lost_codebooks([0, 2]), on_b())
  expect_taken(four_days(), lost_codebooks([0, 2]), on_d())
}

test "a codebook that's wiped out also stops new ones of its size on its network" {
  whole = four_days_bytes()
  codebook = layouts_of(whole)[0].codebook
  bytes = overwritten(whole, codebook, codebook.of(whole).map(_ => u8(0)))
  expect_refused(bytes, on_a())
  expect_refused(bytes, retrained_on_a())
  expect_taken(four_days(), bytes, Addition { ..on_a(), sample: [] })
  expect_taken(four_days(), bytes, Addition { ..on_d(), sample: readme_sample })
}

// What each read of a batch gives, or none if it fails as damaged.
fn reads_of(edit archive: Archive, batch: Int) -> (List<Segment>?, List<List<u32>>?) {
  network = archive.network(batch) catch :damaged { return (none, none) }
  trips = archive.trips(batch) catch :damaged { return (network.segments, none) }
  (network.segments, trips)
}

// The plain way to decide is to put the usual bytes after the damaged ones, and try to read them.
// Returns whether they could be read.
fn expect_taken_if_readable(
  edit archive: Archive,
  damaged: [u8],
  addition: Addition,
  batch: Int,
  usual: [u8],
) -> Bool {
  var before = Archive.open(damaged), after = Archive.open(damaged + usual)
  is_readable = reads_of(edit after, batch) == (addition.network.segments, addition.trips)
  if is_readable {
    expect addition.add_to(edit archive) == usual and archive.batch_count() == batch + 1
    addition.expect_at(edit archive, batch)
  } else {
    expect addition.add_to(edit archive) fails :not_whole
  }

  expect archive.condition == before.condition and after.condition == before.condition
  for earlier in 0..batch {
    reads = reads_of(edit before, earlier)
    expect reads_of(edit archive, earlier) == reads and reads_of(edit after, earlier) == reads
  }

  is_readable
}

fn some_additions() -> List<Addition> { [on_a(), on_b(), on_c(), on_d(), retrained_on_a()] }

test "wherever a byte is changed, a batch is taken just if its usual bytes could be read" {
  set_time_limit(120s)
  addition = some_additions()[each(0..5)]
  usual = usual_bytes(addition)
  var bytes = four_days_bytes()
  for at in 0..bytes.size {
    for flip in [u8(1), 3, 128, 255] {
      bytes[at] ^= flip
      var archive = Archive.open(bytes)
      _ = expect_taken_if_readable(edit archive, bytes, addition, 4, usual)
      bytes[at] ^= flip
    }
  }
}

// A night adds a batch. Before that, a byte may be changed in one of an earlier batch's parts.
data Night { addition: u8, damage: (u8, u8, u8)? }
type Nights = List<Night> where it.size <= 10

test "as damage piles up, each night's batch is taken just if its usual bytes could be read" (
  nights: Nights,
) {
  set_time_limit(120s)
  additions = some_additions()
  var whole = Archive.open([]), archive = Archive.open([])
  var pieces = List<List<u8>>(), hit = Set<Int>()
  for night in nights {
    if night.damage is some((which, at, flip)) and not pieces.is_empty() {
      batch = Int(which) % pieces.size
      start = layouts_of(pieces[batch])[0].header.end
      room = pieces[batch].size - start
      if hit.add(batch) { pieces[batch][start + Int(at) % room] ^= flip }
      archive = Archive.open(pieces.flatten())
    }

    addition = additions[Int(night.addition) % additions.size]
    var next = copy whole
    usual = addition.add_to(edit next)
    if expect_taken_if_readable(edit archive, pieces.flatten(), addition, pieces.size, usual) {
      whole = next
      pieces.push(usual)
    }
  }
}
