// Finds the routes of a sample's trips, on all cores.

import parallel
import ./graph { BadTrip, Graph }
import ./navigator { Navigator }
import ./route { Route, are_routes_of, is_attempt, is_route_of }

// A sample is shared among threads in batches.
const training_batches = 16
const min_batch_size = 64

// `trip` is the position in the sample of a trip that can't be driven.
pub data BadSample { trip: Int, problem: BadTrip }

BadSample is Shown {
  fn text(self) -> Text { "in trip {@trip} of the sample, {@problem}" }
}

// Each batch has its own copy of the navigator. So the trips that need the slower search are put
// off until it has been set up, once, for all of the copies to share.
pub fn routes_of(graph: Graph, sample: [List<u32>], take navigator: Navigator) -> List<Route?> {
  proved require navigator.is_for(graph)
  claim succeeds == every trip in sample { graph.can_drive(trip) }
  claim if succeeds { are_routes_of(graph.segments, sample, result) }

  all = List.filled_by(sample.size, at => at)
  var routes = attempt_in_batches(graph, sample, all, min_batch_size, navigator)
  put_off = all.filter(at => routes[at] is none and not sample[at].is_empty())
  if put_off.is_empty() { return routes }

  // The trips that can't be driven have no route either.
  for at in put_off {
    graph.check_trip(sample[at]) catch problem { fail BadSample { trip: at, problem } }
  }

  navigator.set_up_search(graph)

  // Even one of these trips may be worth a thread.
  retries = attempt_in_batches(graph, sample, put_off, 1, navigator)
  for done, at in put_off {
    invariant routes.size == sample.size and every other, trip in sample {
      is_route_of(graph.segments, trip, routes[other]) or put_off[done..].has(other)
    }

    routes[at] = retries[done]
  }

  routes
}

// `picks` has the positions in the sample of the trips to try.
fn attempt_in_batches(
  graph: Graph,
  sample: [List<u32>],
  picks: [Int],
  min_size: Size,
  navigator: Navigator,
) -> List<Route?> {
  spec has_search = navigator.has_search()
  proved require navigator.is_for(graph) and min_size > 0
  proved require every at in picks { 0 <= at < sample.size }
  claim is_batch(graph, sample, picks, result, has_search)

  share = max(picks.size.ceil_div(training_batches), min_size)
  count = picks.size.ceil_div(share)
  starts = List.filled_by(count + 1, batch => min(batch * share, picks.size))
  batches = parallel.filled_by(count, batch => {
    attempt_each(graph, sample, picks[starts[batch]..starts[batch + 1]], navigator)
  })

  var routes = List<Route?>()
  routes.reserve_exact(picks.size)
  for done, batch in take batches {
    invariant is_batch(graph, sample, picks[..starts[done]], routes, has_search)

    routes.append(batch)
  }

  routes
}

// This leaves failing to `routes_of`. A user's `stet prove` proves the parallel loop again, and
// gives up if a batch can fail.
fn attempt_each(
  graph: Graph,
  sample: [List<u32>],
  picks: [Int],
  take navigator: Navigator,
) -> List<Route?> {
  proved require navigator.is_for(graph)
  proved require every at in picks { 0 <= at < sample.size }
  claim is_batch(graph, sample, picks, result, (old navigator).has_search())

  var routes = List<Route?>()
  for at in picks {
    found = route.attempt(graph, sample[at], edit navigator) catch _ { none }
    routes.push(found)
  }

  routes
}

// These are the attempts at the picked trips' routes, with none for each that can't be driven.
spec fn is_batch(
  graph: Graph,
  sample: [List<u32>],
  picks: [Int],
  routes: [Route?],
  has_search: Bool,
) -> Bool {
  routes.size == picks.size and every k, at in picks {
    0 <= at < sample.size
      and if graph.can_drive(sample[at]) {
        is_attempt(graph.segments, sample[at], routes[k], has_search)
      } else {
        routes[k] is none
      }
  }
}
