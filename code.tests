fn Code.lengths(self) -> List<Int> { List.filled_by(@uses.size, symbol => @length(u32(symbol))) }

fn Code.encode(self, symbols: [u32]) -> List<u8> {
  var output = bits.Writer.new()
  for symbol in symbols { @write(symbol, edit output) }
  output.finish()
}

fn expect_every_symbol_back(code: Code) {
  symbols = List.filled_by(code.uses.size, symbol => u32(symbol))
  encoded = code.encode(symbols)
  var input = bits.reader(encoded)
  for symbol in symbols { expect code.read(edit input) == symbol }
  expect input.position == code.lengths().sum()
}

test "a code, worked by hand" {
  // Symbol 1 is 1, symbol 3 is 01, symbol 0 is 000 and symbol 2 is 001.
  code = Code.new([1, 20, 0, 5])
  expect code.lengths() == [3, 1, 3, 2]
  expect code.encode([1, 3, 0, 2]) == [0b1_01_000_00, 0b1_0000000]
}

test "with no sample, the codes are as even as they can be" {
  expect Code.new(List.filled(1024, u32(0))).lengths().all(length => length == 10)
  expect Code.new([0, 0, 0]).lengths() == [1, 2, 2]
  expect Code.new([0]).lengths() == [0]
}

test "a code without symbols reads nothing" {
  var input = bits.reader([0])
  expect Code.new([]).read(edit input) is none
}

test "every symbol is read back" (uses: List<u32>) { expect_every_symbol_back(Code.new(uses)) }

test "a symbol that's used more never has a longer code" (uses: List<u32>) {
  lengths = Code.new(uses).lengths()
  for a in 0..uses.size {
    for b in 0..uses.size {
      if uses[a] > uses[b] { expect lengths[a] <= lengths[b] }
    }
  }
}

test "the tree is as good as joining the two lightest weights each time" (sample: List<u16>) {
  weights = sample.map(n => Int(n) + 1).sorted()
  var pile = copy weights, best_cost = 0
  while pile.size > 1 {
    best_cost += pile[0] + pile[1]
    pile = (pile[2..].list() + [pile[0] + pile[1]]).sorted()
  }

  var cost = 0, left = copy weights
  for depth, leaves in leaves_by_depth(weights) {
    for _ in 0..leaves { cost += depth * (left.pop() else panic("too many leaves")) }
  }

  expect left.is_empty() and cost == best_cost
}

test "codes of more than 32 bits are read back" {
  var uses = List.filled(2000, u32(0))
  for i in 0..32 { uses[i] = u32(1) << i }
  uses[32..40].fill(u32.max_value())
  code = Code.new(uses)
  expect code.length(1999) > 40
  expect_every_symbol_back(code)
}
