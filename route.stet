// Turns a trip into its waypoints, and back.

import ./network { Network }
import ./search { Search }

// A trip of at least one segment. The car takes the chosen shortest path from the junction `start`
// to the first waypoint, from there to the next, and at last to the junction `end`.
//
// A waypoint is a junction where the car left that path, together with the exit that it took, so
// it's stored as the number of that segment. The junction alone couldn't tell parallel roads apart.
pub data Route { start: u32, waypoints: List<u32>, end: u32 }

// Returns none for the empty trip. It fails if the trip can't be driven.
pub fn of_trip(network: Network, trip: [u32], edit search: Search) -> Route? {
  network.check_trip(trip)
  start = network.segments[try trip.first()].from
  end = network.segments[trip[trip.size - 1]].to

  var waypoints = List<u32>(), at = 0
  loop {
    at += search.matching_size(network, trip[at..])
    waypoints.push(trip.get(at) else break)
    at += 1
  }

  Route { start, waypoints, end }
}

// Returns none if there's no way from one of the route's points to the next.
pub fn Route.trip(self, network: Network, edit search: Search) -> List<u32>? {
  var trip = List<u32>(), here = @start
  for waypoint in @waypoints {
    exit = network.segments[waypoint]
    if not search.append_path(network, here, exit.from, edit trip) { return none }
    trip.push(waypoint)
    here = exit.to
  }

  if search.append_path(network, here, @end, edit trip) { trip } else { none }
}
