// Facts about a trip's legs and waypoints.

part of legs

pub proof fn waypoints_are_followed(map: [Segment], trip: [u32], waypoints: [u32]) {
  require are_waypoints(map, trip, waypoints)
  claim follows(map, start_of(map, trip), waypoints, end_of(map, start_of(map, trip), trip), trip)
}

// Only one trip follows a route.
pub proof fn one_follows(
  map: [Segment],
  start: Int,
  waypoints: [u32],
  end: Int,
  a: [u32],
  b: [u32],
) {
  require follows(map, start, waypoints, end, a) and follows(map, start, waypoints, end, b)
  claim a == b

  prove every these: Legs {
    every those: Legs {
      if these.all.size == those.all.size
          and are_legs(map, start, waypoints, end, these.all)
          and are_legs(map, start, waypoints, end, those.all) {
        these.all == those.all
      }
    }
  } by {
    prove every k, leg in these.all { leg == those.all[k] } by {
      paths.one_is_chosen(
        map,
        leg_start(map, start, waypoints, k),
        leg.segments,
        those.all[k].segments,
        leg_goal(map, waypoints, end, k),
      )
    }
  }
}

// A car can drive a trip that follows a route.
pub proof fn follower_leads(map: [Segment], start: Int, waypoints: [u32], end: Int, trip: [u32]) {
  require follows(map, start, waypoints, end, trip)
  claim paths.leads(map, start, trip, end)

  prove every legs: Legs {
    if legs.all.size == waypoints.size + 1 and are_legs(map, start, waypoints, end, legs.all) {
      paths.leads(map, start, joined(legs.all, waypoints), end)
    }
  } by {
    legs_lead(map, start, waypoints, end, legs.all, waypoints.size)
  }
}

proof fn legs_lead(map: [Segment], start: Int, waypoints: [u32], end: Int, legs: [Path], k: Int) {
  require legs.size == waypoints.size + 1
    and are_legs(map, start, waypoints, end, legs)
    and 0 <= k <= waypoints.size
  require every waypoint in waypoints { map.get(waypoint) is some(segment) and segment.length > 0 }
  decreases k
  claim paths.leads(
    map,
    start,
    joined(legs[..k + 1], waypoints[..k]),
    leg_goal(map, waypoints, end, k),
  )

  spec before = joined(legs[..k], waypoints[..k])
  if k > 0 { legs_lead(map, start, waypoints, end, legs, k - 1) }

  paths.joins(map, start, before, legs[k].segments, leg_goal(map, waypoints, end, k))
}

// A trip that is the chosen path has no waypoints, and any other has some.
pub proof fn direct_has_none(map: [Segment], trip: [u32], waypoints: [u32]) {
  require are_waypoints(map, trip, waypoints)
  claim waypoints.is_empty() == is_direct(map, trip)

  prove every legs: Legs {
    if legs.all.size > waypoints.size > 0
        and trip == joined(legs.all, waypoints)
        and is_direct(map, trip) {
      is_direct(map, legs.all[0].segments + [waypoints[0]])
    }
  } by {
    starts_with_first(legs.all, waypoints)
    paths.stays_indirect(map, trip, legs.all[0].segments.size + 1, trip.size)
  }
}

proof fn starts_with_first(legs: [Path], waypoints: [u32]) {
  require legs.size > 0 and waypoints.size > 0
  decreases legs.size
  claim (legs[0].segments + [waypoints[0]]).is_prefix_of(joined(legs, waypoints))

  if legs.size > 1 {
    starts_with_first(legs[..legs.size - 1], waypoints[..min(legs.size - 1, waypoints.size)])
  }
}

pub proof fn add_leg(done: [Path], waypoints: [u32], leg: [u32]) {
  require done.size <= waypoints.size

  spec count = min(done.size + 1, waypoints.size)
  claim joined(done + [Path { segments: leg }], waypoints[..count])
    == joined(done, waypoints[..done.size]) + leg + waypoints[done.size..count]
}

pub proof fn all_legs(map: [Segment], start: Int, waypoints: [u32], end: Int, legs: [Path]) {
  require legs.size == waypoints.size + 1 and are_legs(map, start, waypoints, end, legs)
  require every waypoint in waypoints { map.get(waypoint) is some(segment) and segment.length > 0 }
  claim follows(map, start, waypoints, end, joined(legs, waypoints))
}

// The trip's first `at` segments are these legs, each with its waypoint.
pub spec fn is_split_to(
  map: [Segment],
  trip: [u32],
  at: Int,
  done: [Path],
  waypoints: [u32],
) -> Bool {
  opaque

  start = start_of(map, trip)
  0 <= at <= trip.size
    and done.size == waypoints.size
    and trip[..at] == joined(done, waypoints)
    and end_of(map, start, trip[..at]) == leg_start(map, start, waypoints, done.size)
    and are_legs(map, start, waypoints, end_of(map, start, trip), done)
    and (every waypoint in waypoints { map.get(waypoint) is some(segment) and segment.length > 0 })
    and every k, waypoint in waypoints { not is_direct(map, done[k].segments + [waypoint]) }
}

pub proof fn split_again(
  map: [Segment],
  trip: [u32],
  at: Int,
  done: [Path],
  waypoints: [u32],
  end: Int,
) {
  require paths.is_trip(map, trip)
    and is_split_to(map, trip, at, done, waypoints)
    and 0 <= at <= end <= trip.size
  require at == trip.size or paths.is_direct_for(map, trip[at..], end - at)

  spec legs = done + [Path { segments: trip[at..end] }]
  claim if end == trip.size {
    are_waypoints(map, trip, waypoints)
  } else {
    is_split_to(map, trip, end + 1, legs, waypoints + [trip[end]])
  }

  spec (start, goal) = (start_of(map, trip), end_of(map, start_of(map, trip), trip))
  spec (from, to) = (end_of(map, start, trip[..at]), end_of(map, start, trip[..end]))
  paths.splits(map, start, trip, goal, end)
  paths.splits(map, start, trip[..end], to, at)
  paths.empty_is_chosen(map, from)
  prove is_chosen(map, from, trip[at..end], to)
  prove legs[..done.size] == done
  if end == trip.size {
    prove trip == joined(legs, waypoints) and are_legs(map, start, waypoints, goal, legs)
  } else {
    spec more = waypoints + [trip[end]]
    paths.splits(map, start, trip, goal, end + 1)
    prove more[..done.size] == waypoints
      and trip[at..][..end - at + 1] == trip[at..end] + [trip[end]]
    prove trip[..end + 1] == joined(legs, more) and are_legs(map, start, more, goal, legs)
  }
}
