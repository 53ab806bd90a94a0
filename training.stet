// Finds the routes of a sample's trips, on all cores.

import parallel
import ./graph { BadTrip, Graph }
import ./navigator { Navigator }
import ./route { Route, are_routes_of, is_route_of }

// A sample is shared among threads in batches.
const training_batches = 16
const min_batch_size = 64

// `trip` is the position in the sample of a trip that can't be driven.
pub data BadSample { trip: Int, problem: BadTrip }

BadSample is Shown {
  fn text(self) -> Text { "in trip {@trip} of the sample, {@problem}" }
}

pub fn routes_of(graph: Graph, sample: [List<u32>], navigator: Navigator) -> List<Route?> {
  proved require navigator.is_for(graph)
  claim succeeds == every trip in sample { graph.can_drive(trip) }
  claim if succeeds { are_routes_of(graph.segments, sample, result) }

  share = max(sample.size.ceil_div(training_batches), min_batch_size)
  count = sample.size.ceil_div(share)
  starts = List.filled_by(count + 1, batch => min(batch * share, sample.size))
  batches = parallel.filled_by(count, batch => {
    routes_between(graph, sample, starts[batch], starts[batch + 1], navigator)
  })

  var routes = List<Route?>()
  for done, batch in batches {
    invariant routes.size == starts[done] and is_batch(graph, sample, 0, starts[done], routes)

    prove is_batch(graph, sample, starts[done], starts[done + 1], batch)
    routes.extend(batch)
  }

  routes
}

fn routes_between(
  graph: Graph,
  sample: [List<u32>],
  start: Int,
  end: Int,
  take navigator: Navigator,
) -> List<Route?> {
  proved require navigator.is_for(graph)
  require 0 <= start <= end <= sample.size
  claim if succeeds {
    is_batch(graph, sample, start, end, result)
  } else {
    any at in start..end { not graph.can_drive(sample[at]) }
  }

  var routes = List<Route?>()
  for at in start..end {
    found = route.of_trip(graph, sample[at], edit navigator) catch problem {
      fail BadSample { trip: at, problem }
    }

    routes.push(found)
  }

  routes
}

// The sample's trips `start..end` can be driven, and these are their routes.
spec fn is_batch(
  graph: Graph,
  sample: [List<u32>],
  start: Int,
  end: Int,
  routes: [Route?],
) -> Bool {
  0 <= start <= end <= sample.size and routes.size == end - start and every at in start..end {
    graph.can_drive(sample[at]) and is_route_of(graph.segments, sample[at], routes[at - start])
  }
}
