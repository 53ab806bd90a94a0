import ../samples { readme_network, readme_sample }

const readme: [u8] = embed "../README.md"
const source: [u8] = embed "add_day.stet"

test "README.md has this example" {
  (_, example) = source.cut_bytes("\nimport ")
  expect readme.contains(concat(["```stet\nimport fleet/", example else panic("no import"), "```"]))
}

// An archive whose batches have these numbers of trips.
fn history(counts: [Size]) -> List<u8> {
  var archive = Archive.open([]), codec = Codec.train(readme_network(), readme_sample)
  counts.flat_map(count => archive.add(edit codec, List.filled(count, [u32(2)].list())))
}

test "days that only look like an unfinished addition aren't destroyed" {
  var stored = history([5000, 1, 1]), set_aside = List<List<u8>>()
  expect stored.size == 5328
  stored.remove_range(512, 1024)
  before = copy stored

  add_day(edit stored, edit set_aside, readme_network(), [[0, 1]])
  var archive = Archive.open(stored)
  expect archive.condition == :whole and archive.batch_count() == 1
  expect archive.trips(0) == [[0, 1]]
  expect before.size == 4816 and set_aside == [before]
}

// Before a night's addition, the file may lose bytes from its end or its middle, or have one
// changed.
type Mishap = nothing | cut(u16) | drop(u16, u16) | change(u16, u8)
data Night { mishap: Mishap, can_be_driven: Bool }
type Nights = List<Night> where it.size <= 6

fn Mishap.befall(self, edit stored: List<u8>) {
  match self {
    :nothing => {}
    :cut(size) => stored.truncate(size % (stored.size + 1))
    :drop(at, count) => {
      start = at % (stored.size + 1)
      stored.remove_range(start, min(start + count % 600, stored.size))
    }
    :change(at, flip) => if not stored.is_empty() { stored[at % stored.size] ^= flip }
  }
}

test "adding a day loses no byte, whatever happened to the file and even if it fails" (
  nights: Nights,
) {
  var stored = history([1, 1000, 1, 1]), set_aside = List<List<u8>>()
  for Night { mishap, can_be_driven } in nights {
    mishap.befall(edit stored)
    (before, earlier) = (copy stored, copy set_aside)
    trip: List<u32> = if can_be_driven { [0, 1] } else { [1, 0] }
    add_day(edit stored, edit set_aside, readme_network(), [trip]) catch _ {}
    expect set_aside.first_items(earlier.size) == earlier
    cut_off = set_aside[earlier.size..].flatten()
    expect before.strip_suffix(cut_off) is some(left) and stored.starts_with(left)
  }
}
