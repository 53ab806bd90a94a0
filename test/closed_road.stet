// Trains on trips that drove on a closed road, in a town where setting up the slower search is
// nearly all of the work. A large sample has to cost about what one trip does.

import codec { hex }
import detours { Codec, Network }
import ../bench/grid
import ../bench/timing { time_of }

const side = 550
const header_hex = "44545231f09cb396a329c271"

fn main() {
  network = town()
  one = time_training(network, [0], 1, "0200010001010001f150a0ee")
  many = time_training(network, [0], 5000, "020088270088270100882764f916a4")
  open = time_training(network, [1], 5000, "02008827008827006c23645f")
  Console.print("one trip {one}, 5,000 trips {many}, 5,000 on an open road {open}")
  if many > one * 3 {
    panic("a large sample paid more than once for the slower search")
  }

  if open * 3 > one { panic("a sample on open roads paid for the slower search") }
}

// Segment 0 is closed, and segment 1 is the way back.
fn town() -> Network {
  var segments = grid.segments(side)
  segments[0].length = u32.max_value()
  Network.new(side * side, segments)
}

// Trains on copies of a trip, and checks the codebook against what earlier versions saved.
fn time_training(network: Network, trip: List<u32>, copies: Size, rest_hex: Str) -> Duration {
  sample = List.filled(copies, trip)
  var trained: Codec? = none
  spent = time_of(() => { trained = Codec.train(network, sample) })
  saved = hex((trained else panic("it was just trained")).save_codebook())
  if saved != header_hex + rest_hex {
    panic("{copies} copies of {trip} saved the codebook {saved}")
  }

  spent
}
