// Turns a trip into its waypoints, and back.

import ./graph { Graph }
import ./navigator { Navigator }

// A trip of at least one segment. The car takes the chosen shortest path from the junction `start`
// to the first waypoint, from there to the next, and at last to the junction `end`.
//
// A waypoint is a junction where the car left that path, together with the exit that it took, so
// it's stored as the number of that segment. The junction alone couldn't tell parallel roads apart.
pub data Route { start: u32, waypoints: List<u32>, end: u32 }

// Returns none for the empty trip. It fails if the trip can't be driven.
pub fn of_trip(graph: Graph, trip: [u32], edit navigator: Navigator) -> Route? {
  graph.check_trip(trip)
  start = graph.segments[try trip.first()].from
  end = graph.segments[trip[trip.size - 1]].to
  Route { start, waypoints: navigator.waypoints(graph, trip), end }
}

// Returns none if there's no way from one of the route's points to the next.
pub fn Route.trip(self, graph: Graph, edit navigator: Navigator) -> List<u32>? {
  navigator.trip(graph, @start, @waypoints, @end)
}
