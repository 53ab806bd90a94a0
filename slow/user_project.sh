#!/bin/sh
# Adds the package to a new project, and runs and proves README.md's examples there, with claims
# of a user's own. That proves parts of the package again, and can fail where its own proofs pass.
set -e
package=$(cd "$(dirname "$0")/.." && pwd)
project=$(mktemp -d)
trap 'rm -rf "$project"' EXIT

cd "$project"
stet new user tool empty
cd user
stet add "$package" fleet/detours

example() {
  awk -v wanted="$1" '/^```$/ { on = 0 } on { print } /^```stet$/ { on = ++seen == wanted }' "$package/README.md"
}

example 1 > src/main.stet
cat >> src/main.stet <<'END'

pub fn plain(edit codec: Codec, trip: List<u32>) -> List<u32> {
  claim if succeeds { result == trip }

  bytes = codec.encode(trip)
  codec.decode(bytes)
}

pub fn checked(edit codec: Codec, trip: List<u32>) -> List<u32> {
  claim if succeeds { result == trip }

  bytes = codec.encode_checked(trip)
  codec.decode_checked(bytes)
}
END
test "$(stet run src/main.stet)" = "[0, 3, 0, 1] from 1 byte"
stet prove

example 2 > src/main.stet
cat >> src/main.stet <<'END'

pub fn archived(network: Network, trip: List<u32>) -> List<u32> {
  claim if succeeds { result == trip }

  var archive = Archive.open([]), codec = Codec.train(network, [])
  batch = archive.batch_count()
  _ = archive.add(edit codec, [trip])
  archive.trip(batch, 0)
}

pub fn added_to(edit archive: Archive, edit codec: Codec, trips: [List<u32>]) -> List<u8> {
  claim if old archive.condition == :whole {
    succeeds == every trip in trips { codec.can_drive(trip) }
  }

  claim if old archive.condition is :cut_short(_) { fails :not_whole }

  archive.add(edit codec, trips)
}

pub fn reopened(archive: Archive, stored: [u8]) -> Archive {
  proved require archive.is_stored_as(stored)
  claim succeeds and result.matches(archive) and result.is_stored_as(stored)

  proof archive.is_recognized(stored, stored)
  again = Archive.open(stored)
  proof again.finds_all(stored, archive, stored)
  again
}

pub fn reopened_with_more(archive: Archive, stored: [u8], bytes: [u8]) -> Archive {
  proved require archive.is_stored_as(stored) and stored.size > 0 and stored.is_prefix_of(bytes)
  claim succeeds and result.keeps(archive)

  proof archive.is_recognized(stored, bytes)
  again = Archive.open(bytes)
  proof again.finds_all(bytes, archive, stored)
  again
}

pub fn reopened_with_damage(archive: Archive, stored: [u8]) -> Archive {
  proved require archive.is_opened_from(stored) and archive.is_complete() and archive.size() > 0
  claim succeeds and result.matches(archive)

  proof archive.is_recognized_once_added_to(stored, stored)
  again = Archive.open(stored)
  proof again.finds_added(stored, archive, stored)
  again
}
END
test "$(stet run src/main.stet)" = "[1, 0] of 2 days"
stet prove
