// Turns a trip into its waypoints, and back.

part proofs/route

import ./graph { Graph, Segment }
import ./legs { are_waypoints }
import ./navigator { Navigator, is_answer }
import ./paths { Path, end_of, is_chosen, is_direct, leads, start_of }

// A trip of at least one segment. The car takes the chosen shortest path from the junction `start`
// to the first waypoint, from there to the next, and at last to the junction `end`.
//
// A waypoint is a junction where the car left that path, together with the exit that it took, so
// it's stored as the number of that segment. The junction alone couldn't tell parallel roads apart.
pub data Route { start: u32, waypoints: List<u32>, end: u32 }

// It's the trip's route, or none if the trip is empty.
pub spec fn is_route_of(map: [Segment], trip: [u32], found: Route?) -> Bool {
  some(route) = found else return trip.is_empty()
  not trip.is_empty()
    and route.start == start_of(map, trip)
    and route.end == end_of(map, route.start, trip)
    and are_waypoints(map, trip, route.waypoints)
}

pub spec data Routes { all: List<Route?> }

// Each trip's route is there once, in its place.
pub spec fn are_routes_of(map: [Segment], trips: [List<u32>], routes: [Route?]) -> Bool {
  routes.size == trips.size and every at, trip in trips { is_route_of(map, trip, routes[at]) }
}

// Returns none for the empty trip. It fails if the trip can't be driven.
pub fn of_trip(graph: Graph, trip: [u32], edit navigator: Navigator) -> Route? {
  proved require navigator.is_for(graph)
  claim navigator.is_for(graph)
  claim succeeds == graph.can_drive(trip)
  claim if succeeds { is_route_of(graph.segments, trip, result) }

  found = attempt(graph, trip, edit navigator)
  if found is not none or trip.is_empty() { return found }

  navigator.set_up_search(graph)
  attempt(graph, trip, edit navigator)
}

// Like `of_trip`, but it returns none where that would set up the slower search.
pub fn attempt(graph: Graph, trip: [u32], edit navigator: Navigator) -> Route? {
  proved require navigator.is_for(graph)
  claim navigator.is_for(graph) and navigator.has_search() == (old navigator).has_search()
  claim succeeds == graph.can_drive(trip)
  claim if succeeds {
    is_attempt(graph.segments, trip, result, navigator.has_search())
  }

  graph.check_trip(trip)
  proof paths.trips_can_be_driven(graph, trip)
  start = graph.segments[try trip.first()].from
  end = graph.segments[trip[trip.size - 1]].to
  Route { start, waypoints: try navigator.waypoints(graph, trip), end }
}

// It's the trip's route, except that a navigator without the slower search may have found none.
pub spec fn is_attempt(map: [Segment], trip: [u32], found: Route?, has_search: Bool) -> Bool {
  is_route_of(map, trip, found) or (found is none and not has_search)
}

// Returns none if there's no way from one of the route's points to the next.
pub fn Route.trip(self, graph: Graph, edit navigator: Navigator) -> List<u32>? {
  proved require navigator.is_for(graph)
  claim navigator.is_for(graph)
  claim is_answer(graph.segments, @start, @waypoints, @end, result)

  navigator.trip(graph, @start, @waypoints, @end)
}
