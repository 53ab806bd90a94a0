import cursor/bits

test "bits are packed as cursor/bits packs them, and read back" (all: List<Bool>) {
  var output = Writer.new(), reference = bits.Writer.new()
  for bit in all {
    output.put(bit)
    reference.put(Int(bit), 1)
  }

  bytes = output.finish()
  expect bytes == reference.finish()
  var input = Reader.new(bytes)
  for bit in all { expect input.next() == bit }
  expect input.is_at_padding()
}
