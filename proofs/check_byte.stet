// Why a change to any one byte makes the check byte wrong.

part of check_byte

spec fn shuffled(masks: [u8], value: u8) -> u8 {
  decreases masks.size

  last = masks.last() else return value
  stir(shuffled(but_last(masks), value), last)
}

// The check byte that comes after some bytes.
spec fn byte_after(key: u64, bytes: [u8]) -> u8 {
  decreases bytes.size

  last = bytes.last() else return 0
  shuffled(masks_at(key, u64.wrap(bytes.size - 1)), byte_after(key, but_last(bytes)) ^ last)
}

pub spec fn but_last(checked: [u8]) -> [u8] { checked[..max(checked.size - 1, 0)] }

// The last byte is the check byte of the others.
pub spec fn is_right(key: u64, checked: [u8]) -> Bool {
  checked.last() == byte_after(key, but_last(checked))
}

pub spec fn differ_only_at(a: [u8], b: [u8], at: Int) -> Bool {
  0 <= at < a.size and a.size == b.size and every k in 0..a.size { (a[k] != b[k]) == (k == at) }
}

// If any one byte of a checked form is changed, its check byte is wrong.
pub proof fn notices_one_byte(key: u64, checked: [u8], damaged: [u8], at: Int) {
  require is_right(key, checked) and differ_only_at(checked, damaged, at)
  claim not is_right(key, damaged)

  if at < checked.size - 1 { stay_apart(key, but_last(checked), but_last(damaged), at) }
}

proof fn stay_apart(key: u64, a: [u8], b: [u8], at: Int) {
  require differ_only_at(a, b, at)
  decreases a.size
  claim byte_after(key, a) != byte_after(key, b)

  spec end = a.size - 1
  if at < end { stay_apart(key, but_last(a), but_last(b), at) }

  spec masks = masks_at(key, u64.wrap(end))
  shuffles_apart(
    masks,
    byte_after(key, but_last(a)) ^ a[end],
    byte_after(key, but_last(b)) ^ b[end],
  )
}

proof fn shuffles_apart(masks: [u8], a: u8, b: u8) {
  require a != b
  decreases masks.size
  claim shuffled(masks, a) != shuffled(masks, b)

  if masks.last() is some(last) {
    shuffles_apart(but_last(masks), a, b)
    stirs_apart(shuffled(but_last(masks), a), shuffled(but_last(masks), b), last)
  }
}

proof fn stirs_apart(a: u8, b: u8, mask: u8) {
  require a != b
  claim stir(a, mask) != stir(b, mask) by bits
}
