import ./graph { Segment }
import ./samples { straight_road }

fn sizes_of(segments: [Segment]) -> List<Size> {
  zones_of(Graph.new(5000, copy segments)).map(zone => zone.size)
}

type Link = nothing | open | closed

test "a district is a zone unless it's tiny, or an open road joins it to a far larger one" {
  (size, link, is_zone) = each(
    (63, Link.nothing, false),
    (64, Link.nothing, true),
    (99, Link.open, false),
    (100, Link.open, true),
    (99, Link.closed, true),
  )

  var segments = straight_road(0, size, _ => 10) + straight_road(3000, 1600, _ => 10)
  if link != :nothing {
    segments.push(Segment {
      from: 0,
      to: 3000,
      length: if link == :open { 10 } else { u32.max_value() },
    })
  }

  expect sizes_of(segments) == if is_zone { [1600, size].list() } else { [1600].list() }
}

test "huge lengths join a zone that would fall apart without them" {
  expect sizes_of(straight_road(0, 300, k => if k % 2 == 0 { 1 } else { 1 << 30 })) == [300]
}

test "a network with no roads has no zones" { expect sizes_of([]) == [] }
