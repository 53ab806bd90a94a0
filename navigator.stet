// Finds chosen paths in any network. It uses the hierarchy where it can, and otherwise the slower
// search, which works at any distance and for any shape of network.

import ./finder { Finder }
import ./follower { Follower }
import ./graph { Graph }
import ./hierarchy { Hierarchy }
import ./network { Network }
import ./roads { Piece }
import ./search { Search }

type Shortcuts {
  hierarchy: Frozen<Hierarchy>,
  finder: Finder,
  follower: Follower,
  pieces: List<Piece> = [],
}

// Scratch space for one network. `search` is made when it's first needed, as it seldom is.
pub type Navigator { shortcuts: Shortcuts?, search: Search? }

pub fn Navigator.new(network: Network) -> Navigator {
  hierarchy = network.hierarchy
    else return Navigator { shortcuts: none, search: Search.new(network.graph) }
  shortcuts = Shortcuts { hierarchy, finder: Finder.new(hierarchy), follower: Follower.new() }
  Navigator { shortcuts, search: none }
}

fn Navigator.slowly<T>(edit self, graph: Graph, job: fn(edit Search) -> T) -> T {
  if @search is none { @search = Search.new(graph) }
  edit search = @search else panic("it was just made")
  job(edit search)
}

// Appends the chosen path to `path`. If there's no path, it returns false and appends nothing.
pub fn Navigator.append_path(
  edit self,
  graph: Graph,
  from: u32,
  to: u32,
  edit path: List<u32>,
) -> Bool {
  if edit @shortcuts is some(fast) {
    fast.finder.start_at(fast.hierarchy, fast.hierarchy.places[from])
    if fast.finder.search(fast.hierarchy, fast.hierarchy.places[to]) {
      fast.pieces.clear()
      fast.finder.add_path(fast.hierarchy, edit fast.pieces)
      fast.hierarchy.spell(fast.pieces, edit path)
      return true
    }

    if fast.hierarchy.has_every_path { return false }
  }

  @slowly(graph, (edit search) => search.append_path(graph, from, to, edit path))
}

// Returns the segments by which a trip left the chosen path. It has to be one that can be driven,
// and not empty.
pub fn Navigator.waypoints(edit self, graph: Graph, trip: [u32]) -> List<u32> {
  if edit @shortcuts is some(fast) { fast.follower.load(graph, fast.hierarchy, trip) }
  var waypoints = List<u32>(), at = 0
  while at < trip.size {
    at = @leg_end(graph, trip, at)
    waypoints.push(trip.get(at) else break)
    at += 1
  }

  waypoints
}

fn Navigator.leg_end(edit self, graph: Graph, trip: [u32], start: Int) -> Int {
  if edit @shortcuts is some(fast) {
    if fast.follower.leg_end(fast.hierarchy, edit fast.finder, trip, start) is some(end) {
      return end
    }
  }

  start + @slowly(graph, (edit search) => search.matching_size(graph, trip[start..]))
}
