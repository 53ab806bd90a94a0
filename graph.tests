test "each bit of each number in a network changes its fingerprint" {
  // These needn't make a network, which would take gigabytes for a junction's highest bits.
  segments = List.filled_by(600, n => Segment { from: u32(n % 9), to: u32(n % 7), length: u32(n) })
  var fingerprints = List.filled(1, fingerprint_of(9, segments))
  for bit in 0..32 {
    flip = u32(1) << bit
    fingerprints.push(fingerprint_of(9 ^ Int(flip), segments))
    for at in [0, 1, 255, 256, 599] {
      was = segments[at]
      var changed = copy segments
      for other in [
        Segment { ..was, from: was.from ^ flip },
        Segment { ..was, to: was.to ^ flip },
        Segment { ..was, length: was.length ^ flip },
      ] {
        changed[at] = other
        fingerprints.push(fingerprint_of(9, changed))
      }
    }
  }

  expect Set.of(fingerprints).size == fingerprints.size
}
