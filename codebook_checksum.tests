import ./samples { sealed_counts }

const counts: List<u8> = [2, 0, 1, 4, 1, 2, 10, 1, 0, 2]

test "every codebook has the same CRC-32 as a whole" (drawn: List<u8>) {
  expect crc.crc32(0, sealed_counts(drawn)) == any_codebook
}

test "a codebook with one changed byte is told from others that are much like it" {
  saved = sealed_counts(counts)
  others = [
    sealed_counts(counts[..9] + [3]),
    sealed_counts([1, 0, 2, 3, 1, 1, 1, 1, 1, 1]),
    sealed_counts([0, 0]),
  ]
  for at in 0..saved.size {
    for flip in u8(1)..=255 {
      var damaged = copy saved
      damaged[at] ^= flip
      expect resembles(damaged, saved)
      for other in others { expect not resembles(damaged, other) }
    }
  }
}

test "a codebook with worse damage isn't taken for another" {
  saved = sealed_counts(counts)
  expect resembles(List.filled(saved.size, each(u8(0), 255)), saved)
  for first in 0..saved.size {
    for second in 0..first {
      var damaged = copy saved
      damaged[first] ^= 1
      damaged[second] ^= 128
      expect resembles(damaged, saved)
    }
  }
}

test "a header's checksum names its lost codebook, even if what's left is nearly another" {
  saved = sealed_counts(counts)
  var found = sealed_counts(counts[..9] + [3])
  found[0] ^= 1
  lost = LostCodebook { in_header: of(saved), found: Frozen.of(found) }
  expect lost.may_have_been(saved)
  expect not LostCodebook { ..lost, in_header: any_codebook }.may_have_been(saved)
}
