import random

// These were worked out by another program, from the description at the top of check_byte.stet.
test compute {
  0, [0]                        => 173
  1, [0]                        => 212
  1 << 63, [0]                  => 75
  u64.max_value(), [1, 2, 3]    => 145
  7, List.filled(70_000, u8(0)) => 42
}

test "only the right check byte is stripped" (key: u64, bytes: List<u8>, other: u8) {
  checked = append(key, bytes)
  expect strip(key, checked) == bytes
  expect (strip(key, bytes + [other]) is none) == (checked.last() != other)
  expect strip(key, []) is none
}

// Trips that are much alike, which a weaker check would pass or refuse all together.
type Family = one_byte | same_start | same_end | laps

fn Family.member(self, n: u8) -> List<u8> {
  match self {
    :one_byte => [n]
    :same_start => [7, 7, n]
    :same_end => [n, 7, 7]
    :laps => List.filled(Int(n / 8), u8(0xaa)) + [n % 8]
  }
}

// Each pair should agree on about one trip. By chance, one pair in 10^10 would agree on over 12.
test "no two keys agree on many trips, however alike those are" {
  set_time_limit(120s)
  var rng = random.new(1), total = 0
  (family, key) = (each(Family.all), rng.bytes(8).load_le64(0))
  day = List.filled_by(256, n => append(key, family.member(u8(n))))
  for pair in 0..1000 {
    other = if pair < 64 { key ^ (u64(1) << pair) } else { rng.bytes(8).load_le64(0) }
    accepted = day.count(checked => strip(other, checked) is not none)
    expect accepted <= 12
    total += accepted
  }

  expect 850 <= total <= 1150
}
