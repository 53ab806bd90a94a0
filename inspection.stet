// Checks the links and bends that roads.stet made, so that the proofs needn't follow its steps.

part proofs/inspection

import ./graph { Graph, Segment }
import ./paths { Path, but_last, length_of }
import ./roads { Bend, Link, Roads, far, first_bend, is_behind, run_of }
import ./ways { head, is_sought, is_way, stays_under }

const batch_size = 64

// The network's segments, with each junction renamed as its place.
pub spec fn map_of(segments: [Segment], places: [u32]) -> [Segment] {
  segments.map(each => Segment {
    from: places.get(each.from) else 0,
    to: places.get(each.to) else 0,
    length: each.length,
  })
}

// Each junction has a place of its own, which is one of the nodes or the bends.
pub spec fn are_places(places: [u32], graph: Graph, node_count: Int, bend_count: Int) -> Bool {
  places.size == graph.junction_count
    and 0 <= node_count <= graph.junction_count
    and bend_count <= graph.junction_count
    and (every place in places { is_place(place, node_count, bend_count) })
    and every b, place in places {
      every a in 0..b { places[a] != place }
    }
}

pub spec fn is_place(place: Int, node_count: Int, bend_count: Int) -> Bool {
  0 <= place < node_count or first_bend <= place < first_bend + bend_count
}

// The link is a path between two nodes.
pub spec fn is_link(map: [Segment], segments: [u32], link: Link) -> Bool {
  not link.piece.path(segments).is_empty()
    and is_way(map, link.from, link.piece.path(segments), link.to, link.length)
    and link.length < far
}

// A sought path that passes only bends.
pub spec fn is_road(map: [Segment], from: Int, path: [u32], to: Int) -> Bool {
  is_sought(map, from, path, to) and not path.is_empty() and stays_under(map, path, first_bend)
}

// The links are paths that pass only bends, and every road between two nodes is one.
pub spec fn are_links(map: [Segment], segments: [u32], links: [Link], node_count: Int) -> Bool {
  opaque

  (every segment in map { segment.to < node_count or segment.to >= first_bend })
    and (every link in links {
      is_link(map, segments, link)
        and max(link.from, link.to) < node_count
        and stays_under(map, link.piece.path(segments), first_bend)
    })
    and every from in 0..node_count {
      every to in 0..node_count {
        every road: Path {
          if is_road(map, from, road.segments, to) {
            any link in links { link.piece.path(segments) == road.segments }
          }
        }
      }
    }
}

// The bends' arms are paths, and every road that starts or ends at a bend is along one.
pub spec fn are_bends(map: [Segment], segments: [u32], bends: [Bend]) -> Bool {
  opaque

  (every number, bend in bends {
    every k in 0..2 { is_arm(map, segments, first_bend + number, bend, k) }
  })
    and every from: u32 {
      every to: u32 {
        every road: Path {
          if is_road(map, from, road.segments, to) and max(from, to) >= first_bend {
            has_arm(segments, bends, from, road.segments, to)
          }
        }
      }
    }
}

pub spec fn is_arm(map: [Segment], segments: [u32], place: Int, bend: Bend, k: Int) -> Bool {
  arm = bend.arms.get(k) else return false
  max(arm.outward, arm.inward) <= far
    and (arm.outward == far
      or (arm.node < first_bend
        and is_way(map, place, bend.outward_path(k, segments), arm.node, arm.outward)))
    and (arm.inward == far
      or (arm.node < first_bend
        and is_way(map, arm.node, bend.inward_path(k, segments), place, arm.inward)))
}

pub spec fn has_arm(segments: [u32], bends: [Bend], from: Int, path: [u32], to: Int) -> Bool {
  match (bends.get(from - first_bend), bends.get(to - first_bend)) {
    (some(start), some(end)) => any first in start.arms {
      any last in end.arms {
        is_behind(first, last) and path == run_of(segments, first.start, last.start - first.start)
      }
    }
    (some(start), none) => to < first_bend and any k in 0..2 {
      start.arms[k].outward < far and path == start.outward_path(k, segments)
    }
    (none, some(end)) => from < first_bend and any k in 0..2 {
      end.arms[k].inward < far and path == end.inward_path(k, segments)
    }
    (none, none) => false
  }
}

// Which segments and which arms the links that were checked have passed. An arm stands for the way
// out by it, and the way in by the other.
type Passed { segments: List<Bool>, arms: List<[Bool; 2]> }

pub fn passes(graph: Graph, roads: Roads) -> Bool {
  spec map = map_of(graph.segments, roads.places)
  claim if result {
    are_places(roads.places, graph, roads.node_count, roads.bends.size)
      and are_links(map, roads.segments, roads.links, roads.node_count)
      and are_bends(map, roads.segments, roads.bends)
  }

  if not has_places(graph, roads) { return false }

  var passed = Passed {
    segments: List.filled(graph.segments.size, false),
    arms: List.filled(roads.bends.size, [false; 2]),
  }

  for done, link in roads.links {
    invariant passed.is_from(graph, roads, done)

    if done % batch_size == 0 {
      prefetch(graph, roads, roads.links[done..].first_items(batch_size))
    }

    if not traces(graph, roads, link) { return false }
    passed.add(graph, roads, done)
  }

  for number, segment in graph.segments {
    if segment.length < far and not passed.segments[number] { return false }
  }

  for number, bend in roads.bends {
    if not (passed.arms[number][0] or has_no_way_through(bend, 0)) { return false }
    if not (passed.arms[number][1] or has_no_way_through(bend, 1)) { return false }
  }

  proof concludes(graph, roads, passed)
  true
}

// Each read depends on the one before, so this takes them a stage at a time for many links.
fn prefetch(graph: Graph, roads: Roads, links: [Link]) {
  last = links[links.size - 1].piece
  numbers = roads.segments.slice(links[0].piece.start, last.start + last.size) else return
  for number in numbers { graph.segments.prefetch(number) }
  for number in numbers {
    roads.places.prefetch(graph.segments[number].to)
    graph.prefetch_first_exit(graph.segments[number].to)
  }

  for number in numbers {
    junction = graph.segments[number].to
    roads.bends.prefetch(max(Int(roads.places[junction]) - first_bend, 0))
    graph.exits_of(junction).prefetch(0)
  }
}

// A car can neither leave the bend by arm `k`, nor come in by the other.
inline fn has_no_way_through(bend: Bend, k: Int) -> Bool {
  require 0 <= k < 2

  bend.arms[k].outward == far and bend.arms[1 - k].inward == far
}

// The nodes and the bends are each numbered in order of their junctions.
fn has_places(graph: Graph, roads: Roads) -> Bool {
  claim if result {
    are_places(roads.places, graph, roads.node_count, roads.bends.size)
  }

  var nodes = 0, bends = 0
  for done, place in roads.places {
    invariant min(nodes, bends) >= 0 and nodes + bends == done
    invariant every at in 0..done { is_place(roads.places[at], nodes, bends) }
    invariant done >= first_bend or every b in 0..done {
      every a in 0..b { roads.places[a] != roads.places[b] }
    }

    if place != if place < first_bend { nodes } else { first_bend + bends } { return false }
    if place < first_bend { nodes += 1 } else { bends += 1 }
  }

  nodes == roads.node_count and bends == roads.bends.size and nodes + bends == graph.junction_count
}

// Whether a link can be driven, has no choice at any bend, and is what each bend's arms say.
fn traces(graph: Graph, roads: Roads, link: Link) -> Bool {
  spec map = map_of(graph.segments, roads.places)
  proved require are_places(roads.places, graph, roads.node_count, roads.bends.size)
  claim if result { is_traced(map, roads, link) }

  path = link.piece.of(roads.segments)
  var here = link.from, behind = u32(0), driven = 0
  for at, number in path {
    invariant is_way(map, link.from, path[..at], here, driven)
    invariant at == 0 or (path[at - 1] < map.size and graph.segments[path[at - 1]].from == behind)

    segment = graph.segments[number]
    if roads.places[segment.from] != here { return false }
    if at > 0 {
      if here < first_bend or not is_on(roads.bends[here - first_bend], link, at, driven) {
        return false
      }

      if graph.exits_of(segment.from).any(exit => exit.segment != number and exit.to != behind) {
        return false
      }
    }

    (here, behind) = (roads.places[segment.to], segment.from)
    driven += segment.length
  }

  not path.is_empty()
    and here == link.to
    and driven == link.length
    and driven < far
    and max(link.from, link.to) < roads.node_count
}

// The arm by which a link leaves a bend, after `at` segments.
inline fn arm_of(bend: Bend, link: Link, at: Int) -> Int {
  Int(Int(bend.arms[0].start) - link.piece.start != at)
}

inline fn is_on(bend: Bend, link: Link, at: Int, driven: Int) -> Bool {
  claim result == describes(bend, link, at, driven)

  (ahead, behind) = (bend.arms[arm_of(bend, link, at)], bend.arms[1 - arm_of(bend, link, at)])
  (ahead.node, behind.node) == (link.to, link.from)
    and (Int(ahead.start) - link.piece.start, Int(link.piece.size) - ahead.size, Int(behind.size))
      == (at, at, at)
    and (Int(link.length) - ahead.outward, Int(behind.inward)) == (driven, driven)
}

fn Passed.add(edit self, graph: Graph, roads: Roads, done: Int) {
  proved require 0 <= done < roads.links.size and @is_from(graph, roads, done)
  claim @is_from(graph, roads, done + 1)

  link = roads.links[done]
  for at, number in link.piece.of(roads.segments) {
    @segments[number] = true
    if at > 0 {
      bend = roads.places[graph.segments[number].from] - first_bend
      @arms[bend][arm_of(roads.bends[bend], link, at)] = true
    }
  }
}
