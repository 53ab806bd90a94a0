// Why roads that pass the inspection have every sought path that passes only bends.

part of inspection

spec fn side_of(bend: Bend, link: Link, at: Int) -> Int {
  Int(bend.arms[0].start - link.piece.start != at)
}

spec fn describes(bend: Bend, link: Link, at: Int, driven: Int) -> Bool {
  (ahead, behind) = (bend.arms[side_of(bend, link, at)], bend.arms[1 - side_of(bend, link, at)])
  ahead.node == link.to
    and ahead.start == link.piece.start + at
    and ahead.size == link.piece.size - at
    and ahead.outward == link.length - driven
    and behind.node == link.from
    and behind.size == at
    and behind.inward == driven
}

// After `at` segments, the link is at a bend that describes it, where a car could only turn back.
spec fn passes_bend(map: [Segment], roads: Roads, link: Link, at: Int) -> Bool {
  path = link.piece.path(roads.segments)
  last = path.get(at - 1) else return false
  came = map.get(last) else return false
  bend = roads.bends.get(came.to - first_bend) else return false
  at < path.size
    and describes(bend, link, at, length_of(map, path[..at]))
    and every number, exit in map {
      exit.from != came.to or number == path[at] or exit.to == came.from
    }
}

spec fn is_traced(map: [Segment], roads: Roads, link: Link) -> Bool {
  is_link(map, roads.segments, link)
    and max(link.from, link.to) < min(roads.node_count, first_bend)
    and every at in 1..link.piece.path(roads.segments).size { passes_bend(map, roads, link, at) }
}

// All that's marked was passed by one of the first links.
spec fn Passed.is_from(self, graph: Graph, roads: Roads, count: Int) -> Bool {
  count <= roads.links.size
    and @segments.size == graph.segments.size
    and @arms.size == roads.bends.size
    and (every number, is_passed in @segments {
      if is_passed {
        any k in 0..count {
          any each in roads.links[k].piece.path(roads.segments) { each == number }
        }
      }
    })
    and every number, arms in @arms {
      every side in 0..2 {
        if arms[side] {
          any k in 0..count {
            any at, each in roads.links[k].piece.path(roads.segments) {
              at > 0
                and roads.places.get(graph.segments.get(each)?.from else 0) == first_bend + number
                and side == side_of(roads.bends[number], roads.links[k], at)
            }
          }
        }
      }
    }
}

// The bend's arms are the two parts of the link.
proof fn has_halves(map: [Segment], roads: Roads, link: Link, at: Int) {
  spec path = link.piece.path(roads.segments)

  require is_traced(map, roads, link) and 0 < at < path.size

  spec place = head(map, path[at - 1])
  claim map.get(path[at])?.from == place
  claim roads.bends.get(place - first_bend) is some(bend)
    and describes(bend, link, at, length_of(map, path[..at]))
    and bend.outward_path(side_of(bend, link, at), roads.segments) == path[at..]
    and bend.inward_path(1 - side_of(bend, link, at), roads.segments) == path[..at]
    and is_way_through(map, roads.segments, place, bend, side_of(bend, link, at))
    and 0 <= length_of(map, path[..at]) < link.length

  ways.cut(map, link.from, path, link.to, at)
}

// A road that starts along a link keeps to it.
proof fn keeps_to(
  map: [Segment],
  roads: Roads,
  link: Link,
  at: Int,
  from: Int,
  road: [u32],
  to: Int,
) {
  spec path = link.piece.path(roads.segments)

  require is_traced(map, roads, link) and is_road(map, from, road, to) and path.get(at) == road[0]
  decreases road.size

  claim at + road.size <= path.size and road == path[at..at + road.size]

  if road.size > 1 {
    spec (size, came) = (road.size - 1, road[road.size - 2])
    ways.chosen_leads(map, from, road, to)
    ways.cut_chosen(map, from, road, to, size)
    keeps_to(map, roads, link, at, from, road[..size], head(map, came))
  }
}

proof fn is_along(
  map: [Segment],
  roads: Roads,
  link: Link,
  at: Int,
  from: Int,
  road: [u32],
  to: Int,
) {
  spec path = link.piece.path(roads.segments)

  require is_traced(map, roads, link) and is_road(map, from, road, to) and path.get(at) == road[0]

  claim if max(from, to) < first_bend {
    road == path
  } else {
    has_arm(roads.segments, roads.bends, from, road, to)
  }

  spec end = at + road.size
  keeps_to(map, roads, link, at, from, road, to)
  ways.cut(map, from, road, to, 0)
  ways.cut(map, link.from, path, link.to, at)
  prove to == head(map, path[end - 1])
  if at > 0 { has_halves(map, roads, link, at) }
  if end < path.size { has_halves(map, roads, link, end) }
  prove (at == 0) == (from < first_bend) and (end == path.size) == (to < first_bend)
}

proof fn concludes(graph: Graph, roads: Roads, passed: Passed) {
  spec map = map_of(graph.segments, roads.places)

  require are_places(roads.places, graph, roads.node_count, roads.bends.size)
  require passed.is_from(graph, roads, roads.links.size)
    and every link in roads.links { is_traced(map, roads, link) }
  require every number, segment in graph.segments {
    segment.length >= far or passed.segments[number]
  }

  require every number, bend in roads.bends {
    every k in 0..2 { passed.arms[number][k] or has_no_way_through(bend, k) }
  }

  claim are_links(map, roads.segments, roads.links, roads.node_count)
    and are_bends(map, roads.segments, roads.bends)

  prove every link in roads.links {
    every at in 0..link.piece.path(roads.segments).size - 1 {
      head(map, link.piece.path(roads.segments)[at]) >= first_bend
    }
  }

  prove every number, bend in roads.bends {
    every k in 0..2 {
      is_way_through(map, roads.segments, first_bend + number, bend, k)
    }
  } by {
    prove every link in roads.links {
      every at, each in link.piece.path(roads.segments) {
        if at > 0 and map.get(each)?.from == first_bend + number and k == side_of(bend, link, at) {
          is_way_through(map, roads.segments, first_bend + number, bend, k)
        }
      }
    } by {
      has_halves(map, roads, link, at)
    }
  }

  prove every from: u32 {
    every to: u32 {
      every road: Path {
        if is_road(map, from, road.segments, to) { has_road(roads, from, road.segments, to) }
      }
    }
  } by {
    ways.cut(map, from, road.segments, to, 1)
    prove every link in roads.links {
      every at, each in link.piece.path(roads.segments) {
        if each == road.segments[0] { has_road(roads, from, road.segments, to) }
      }
    } by {
      is_along(map, roads, link, at, from, road.segments, to)
    }
  }
}

spec fn is_way_through(map: [Segment], segments: [u32], place: Int, bend: Bend, k: Int) -> Bool {
  ahead = bend.arms.get(k) else return false
  behind = bend.arms[1 - k]
  (ahead.outward == far and behind.inward == far)
    or (max(ahead.outward, behind.inward) < far
      and max(ahead.node, behind.node) < first_bend
      and is_way(map, place, bend.outward_path(k, segments), ahead.node, ahead.outward)
      and is_way(map, behind.node, bend.inward_path(1 - k, segments), place, behind.inward))
}

spec fn has_road(roads: Roads, from: Int, road: [u32], to: Int) -> Bool {
  if max(from, to) >= first_bend { return has_arm(roads.segments, roads.bends, from, road, to) }
  any link in roads.links { link.piece.path(roads.segments) == road }
}
