// What follows from the trip that a navigator finds for a route.

part of route

// The trip that's found for a route can be driven, and is any trip that has that route.
pub proof fn comes_back(graph: Graph, route: Route, found: List<u32>?) {
  spec map = graph.segments

  require is_answer(map, route.start, route.waypoints, route.end, found)

  claim if found is some(trip) { graph.can_drive(trip) }
  claim every trip: List<u32> {
    if is_route_of(map, trip, route) { found == trip }
  } by {
    legs.waypoints_are_followed(map, trip, route.waypoints)
    if found is some(other) {
      legs.one_follows(map, route.start, route.waypoints, route.end, trip, other)
    }
  }

  if found is some(trip) {
    legs.follower_leads(map, route.start, route.waypoints, route.end, trip)
    paths.is_a_trip(map, route.start, trip, route.end)
    paths.trips_can_be_driven(graph, trip)
  }
}

// With no waypoints, it's the chosen path, or none if there's no path at all.
pub proof fn is_one_leg(graph: Graph, from: Int, to: Int, found: List<u32>?) {
  spec map = graph.segments

  require is_answer(map, from, [], to, found)

  claim if found is some(path) {
    is_chosen(map, from, path, to) and is_direct(map, path) and graph.can_drive(path)
  } else {
    every way: Path { not leads(map, from, way.segments, to) }
  }

  if found is some(path) {
    paths.is_a_trip(map, from, path, to)
    paths.trips_can_be_driven(graph, path)
  } else {
    prove every way: Path { not is_chosen(map, from, way.segments, to) } by {
      if is_chosen(map, from, way.segments, to) { legs.all_legs(map, from, [], to, [way]) }
    }

    prove every way: Path { not leads(map, from, way.segments, to) } by {
      if leads(map, from, way.segments, to) { paths.some_is_chosen(map, from, way.segments, to) }
    }
  }
}
