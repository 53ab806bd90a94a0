// What a trip's waypoints mean. Nothing here runs: these are the terms of the claims.

part proofs/legs

import ./graph { Segment }
import ./paths { Path, end_of, is_chosen, is_direct, start_of }

// The parts of a trip before, between and after its waypoints.
pub spec data Legs { all: List<Path> }

// Each leg, and then its waypoint if it has one.
pub spec fn joined(legs: [Path], waypoints: [u32]) -> [u32] {
  decreases legs.size

  last = legs.last() else return []
  before = min(legs.size - 1, waypoints.size)
  joined(legs[..legs.size - 1], waypoints[..before]) + last.segments + waypoints[before..]
}

pub spec fn leg_start(map: [Segment], start: Int, waypoints: [u32], leg: Int) -> Int {
  waypoint = waypoints.get(leg - 1) else return start
  map.get(waypoint)?.to else -1
}

pub spec fn leg_goal(map: [Segment], waypoints: [u32], end: Int, leg: Int) -> Int {
  waypoint = waypoints.get(leg) else return end
  map.get(waypoint)?.from else -1
}

// These are the chosen paths from `start` to the first waypoint, from there to the next, and so on.
pub spec fn are_legs(map: [Segment], start: Int, waypoints: [u32], end: Int, legs: [Path]) -> Bool {
  every k, leg in legs {
    is_chosen(
      map,
      leg_start(map, start, waypoints, k),
      leg.segments,
      leg_goal(map, waypoints, end, k),
    )
  }
}

// The trip takes the chosen paths from `start` to `end` by way of the waypoints.
pub spec fn follows(map: [Segment], start: Int, waypoints: [u32], end: Int, trip: [u32]) -> Bool {
  opaque

  (every waypoint in waypoints { map.get(waypoint) is some(segment) and segment.length > 0 })
    and any legs: Legs {
      legs.all.size == waypoints.size + 1
        and are_legs(map, start, waypoints, end, legs.all)
        and trip == joined(legs.all, waypoints)
    }
}

// The trip follows the waypoints, and has each only where it couldn't keep to the chosen path.
pub spec fn are_waypoints(map: [Segment], trip: [u32], waypoints: [u32]) -> Bool {
  opaque

  start = start_of(map, trip)
  (every waypoint in waypoints { map.get(waypoint) is some(segment) and segment.length > 0 })
    and any legs: Legs {
      legs.all.size == waypoints.size + 1
        and are_legs(map, start, waypoints, end_of(map, start, trip), legs.all)
        and trip == joined(legs.all, waypoints)
        and every k, waypoint in waypoints { not is_direct(map, legs.all[k].segments + [waypoint]) }
    }
}
