const readme: [u8] = embed "../README.md"
const source: [u8] = embed "add_day.stet"

test "README.md has this example" {
  (_, example) = source.cut_bytes("\nimport ")
  expect readme.contains(concat(["```stet\nimport fleet/", example else panic("no import"), "```"]))
}

fn network_a() -> Network {
  Network.new(3, [
    Segment { from: 0, to: 1, length: 40 },
    Segment { from: 1, to: 2, length: 30 },
    Segment { from: 0, to: 2, length: 90 },
    Segment { from: 1, to: 0, length: 40 },
  ])
}

// An archive whose batches have these numbers of trips.
fn history(counts: [Size]) -> List<u8> {
  var archive = Archive.open([]), codec = Codec.train(network_a(), [[0, 1], [0, 3, 2]])
  counts.flat_map(count => archive.add(edit codec, List.filled(count, [u32(2)].list())))
}

test "days that only look like an unfinished addition aren't destroyed" {
  var stored = history([5000, 1, 1])
  expect stored.size == 5328
  stored.remove_range(512, 1024)
  before = copy stored

  add_day(edit stored, network_a(), [[0, 1]])
  var archive = Archive.open(stored)
  expect archive.condition == :whole and archive.batch_count() == 1
  expect archive.trips(0) == [[0, 1]]
  expect before.size == 4816 and stored.contains(before)
}
