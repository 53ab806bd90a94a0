#!/bin/sh
# Adds the package to a new project, and runs and proves README.md's example there, with two claims of
# a user's own. That proves parts of the package again, and can fail where its own proofs pass.
set -e
package=$(cd "$(dirname "$0")/.." && pwd)
project=$(mktemp -d)
trap 'rm -rf "$project"' EXIT

cd "$project"
stet new user tool empty
cd user
stet add "$package" fleet/detours
sed -n '/^```stet$/,/^```$/p' "$package/README.md" | grep -v '^```' > src/main.stet
cat >> src/main.stet <<'END'

pub fn plain(edit codec: Codec, trip: List<u32>) -> List<u32> {
  claim if succeeds { result == trip }

  bytes = codec.encode(trip)
  codec.decode(bytes)
}

pub fn checked(edit codec: Codec, trip: List<u32>) -> List<u32> {
  claim if succeeds { result == trip }

  bytes = codec.encode_checked(trip)
  codec.decode_checked(bytes)
}
END
test "$(stet run src/main.stet)" = "[0, 3, 0, 1] from 1 byte"
stet prove
