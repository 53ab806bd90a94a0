// Writes and reads single bits, highest first. cursor/bits does too, but its writer has no claims,
// and these say what a proof of the round trip needs.

// The bits of some bytes.
pub spec fn bits_of(bytes: [u8]) -> [Bool] {
  claim result.size == 8 * bytes.size

  range_list(0, 8 * bytes.size).map(at => bit_at(bytes, at))
}

spec fn bit_at(bytes: [u8], at: Int) -> Bool { has_bit(bytes.get(at / 8) else 0, 7 - at % 8) }

// Some zeros that are too few to make a byte.
pub spec fn is_padding(bits: [Bool]) -> Bool {
  bits.size < 8 and every bit in bits { not bit }
}

pub type Writer {
  bytes: List<u8> = [],
  size: Int = 0,
  pub readonly bits: ProofOnly<List<Bool>> = proof_only([]),
}
  claim @size == @bits.size and @bytes.size == (@size + 7) / 8
  claim every at in 0..8 * @bytes.size { bit_at(@bytes, at) == (at < @size and @bits[at]) }

pub inline fn Writer.new() -> Writer {
  claim result.bits == []

  Writer {}
}

pub inline fn Writer.put(edit self, bit: Bool) {
  claim @bits == old @bits + [bit]

  if @size % 8 == 0 { @bytes.push(0) }
  @bytes[@size / 8] = with_bit(@bytes[@size / 8], 7 - @size % 8, bit)
  @size += 1
  @bits = proof_only(@bits + [bit])
}

inline fn with_bit(byte: u8, k: Int, bit: Bool) -> u8 {
  require 0 <= k < 8
  claim every j in 0..8 { has_bit(result, j) == (has_bit(byte, j) or (bit and j == k)) }

  byte | (u8(bit) << k)
}

// Fills the last byte with zeros.
pub fn Writer.finish(take self) -> List<u8> {
  claim @bits.is_prefix_of(bits_of(result)) and is_padding(bits_of(result)[@bits.size..])

  @bytes
}

pub type Reader { pub readonly bytes: [u8], pub readonly position: Int = 0 }
  where 0 <= position <= 8 * bytes.size

pub inline fn Reader.new(bytes: [u8]) -> Reader { Reader { bytes } }

// The bits that haven't been read.
pub spec fn Reader.rest(self) -> [Bool] { bits_of(@bytes)[@position..] }

// Returns none if there are no more.
pub inline fn Reader.next(edit self) -> Bool? {
  claim @bytes == old @bytes
  claim if result is some(bit) {
    (old self).rest() == [bit] + @rest()
  } else {
    (old self).rest() == []
  }

  claim @position == old @position + Int(result is not none)

  byte = try @bytes.get(@position / 8)
  bit = (byte >> (7 - @position % 8)) & 1 == 1
  @position += 1
  bit
}

// Returns whether only the zeros that fill the last byte are left.
pub fn Reader.is_at_padding(take self) -> Bool {
  claim result == is_padding((old self).rest())
  claim never panics
  claim terminates

  if 8 * @bytes.size - @position >= 8 { return false }
  while @next() is some(bit) {
    invariant is_padding(@rest()) == is_padding((old self).rest())
    decreases 8 * @bytes.size - @position

    if bit { return false }
  }

  true
}
