// A made-up town for the scripts that check speed.

import detours { Segment }

// A square grid of two-way streets, with a fast road in every tenth line. Each even segment is
// followed by the way back.
pub fn segments(side: Size) -> List<Segment> {
  var all = List<Segment>()
  for here in 0..side * side {
    (column, row) = (here % side, here / side)
    for (along, line, step) in [(column, row, 1), (row, column, side)] {
      if along == 0 { continue }
      length = u32(here * here % 37 + if line % 10 == 5 { 40 } else { 120 })
      all.push(Segment { from: u32(here), to: u32(here - step), length })
      all.push(Segment { from: u32(here - step), to: u32(here), length })
    }
  }

  all
}
