// The byte that follows a trip's bytes in its checked form. It's a stored format, so it can't
// change.
//
// The key is the XXH64, with the seed 0, of what `save_codebook` returns. That holds the network's
// fingerprint. The check byte starts as 0, and then for each of the trip's bytes in turn:
//
//   1. XOR it with that byte.
//   2. Take the XXH64 of the byte's position, from 0, as 8 little-endian bytes. The seed is the key.
//   3. For each of that hash's 8 bytes, lowest first: XOR the check byte with it, multiply by 157
//      modulo 256, and swap the two halves.
//
// Each step can be undone, so a change to one byte always shows. A CRC would do that too, but two
// keys that agreed on one trip would agree on all of that size. Here each key shuffles the 256
// values in its own way at each position, so whether two keys agree is a new draw for each trip.

part proofs/check_byte

import xxh

pub fn append(key: u64, take bytes: List<u8>) -> List<u8> {
  claim is_right(key, result) and but_last(result) == old bytes

  bytes.push(compute(key, bytes))
  bytes
}

// Returns the bytes before the check byte, or none if it's wrong or missing.
pub fn strip(key: u64, checked: [u8]) -> [u8]? {
  claim (result is not none) == is_right(key, checked)
  claim if result is some(body) { body == but_last(checked) }
  claim never panics

  last = try checked.last()
  body = checked[..checked.size - 1]
  if compute(key, body) == last { body } else { none }
}

fn compute(key: u64, bytes: [u8]) -> u8 {
  claim result == byte_after(key, bytes)

  var state = u8(0)
  for at, byte in bytes {
    invariant state == byte_after(key, bytes[..at])

    state = shuffle(masks_at(key, u64(at)), state ^ byte)
  }

  state
}

fn masks_at(key: u64, position: u64) -> [u8; 8] { xxh.xxh64(position.le_bytes(), key).le_bytes() }

fn shuffle(masks: [u8; 8], take value: u8) -> u8 {
  claim result == shuffled(masks, old value)

  for done, mask in masks {
    invariant value == shuffled(masks[..done], old value)

    value = stir(value, mask)
  }

  value
}

fn stir(value: u8, mask: u8) -> u8 { ((value ^ mask) *% 157).rotate_left(4) }
