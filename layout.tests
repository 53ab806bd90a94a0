import ./roads { Piece }

fn link(from: Int, to: Int) -> Link {
  Link { from: u32(from), to: u32(to), length: 1, piece: Piece {} }
}

test "linked nodes are close together on the map" (pairs: List<(u8, u8)>) {
  found = points(256, pairs.map(((from, to)) => link(from, to)))
  for (from, to) in pairs {
    (a, b) = (found[from], found[to])
    expect a.island == b.island and (Int(a.x) - b.x).abs() <= 2 and (Int(a.y) - b.y).abs() <= 2
  }
}

test "a grid is spread out in both directions" {
  var links = List<Link>()
  for here in 0..100 {
    if here % 10 > 0 { links.push(link(here, here - 1)) }
    if here >= 10 { links.push(link(here - 10, here)) }
  }

  expect Set.of(points(100, links).map(point => point.key())).size == 100
}

test "a very long island fits on the map" {
  size = map_size + 5
  found = points(size + 1, List.filled_by(size, here => link(here, here + 1)))
  expect found.all(point => max(point.x, point.y) < map_size)
}
