// The kinds of road in a made-up grid of streets.

// The times are in tenths of a second.
pub table Road | block_time: Int {
  street       | 120
  avenue       | 70
  highway      | 40
}

// Returns the kind of road that runs along a row or a column.
pub fn Road.along(line: Int) -> Road {
  if line % 50 == 25 { :highway } else if line % 10 == 5 { :avenue } else { :street }
}
