// The road network, as callers see it.

import ./districts { Districts }
import ./graph { BadNetwork, BadTrip, Exit, Graph, Segment }
import ./hierarchy { Hierarchy }

// All but `segments` is shared with the network's copies, and with its codecs.
pub type Network {
  pub readonly junction_count: Size,
  pub readonly segments: List<Segment>,
  internal readonly graph: Frozen<Graph>,
  internal readonly hierarchy: Frozen<Hierarchy>?,
  internal readonly districts: Frozen<Districts>?,  // None if the hierarchy finds every path.
}
  claim @junction_count == @graph.junction_count and @segments == @graph.segments
  claim if @hierarchy is some(built) { built.is_for(@graph) }
  claim if @districts is some(built) { built.is_for(@graph) }

// Junctions are numbered from 0, and a segment's number is its position in the list. This
// also prepares the network for fast searches, so make one and use it for every codec.
pub fn Network.new(junction_count: Size, take segments: List<Segment>) -> Network fails BadNetwork {
  claim succeeds
    == (junction_count <= 1 << 28
      and old segments.size <= 1 << 28
      and every segment in old segments {
        segment.from < junction_count and segment.to < junction_count and segment.length > 0
      })

  claim if succeeds {
    result.junction_count == junction_count and result.segments == old segments
  }

  graph = Frozen.of(Graph.new(junction_count, segments))
  hierarchy = if Hierarchy.new(graph) is some(built) { Frozen.of(built) } else { none }
  districts = if hierarchy?.long_paths != :impossible {
    Frozen.of(Districts.new(graph))
  } else {
    none
  }

  Network { junction_count, segments, graph, hierarchy, districts }
}

// Returns the segments that leave a junction, in order of their numbers.
pub inline fn Network.exits_of(self, junction: u32) -> [Exit] {
  require junction < @junction_count

  @graph.exits_of(junction)
}

// Fails unless a car could drive these segments in this order.
pub fn Network.check_trip(self, trip: [u32]) fails BadTrip {
  claim succeeds == @can_drive(trip)

  @graph.check_trip(trip)
}

pub spec fn Network.can_drive(self, trip: [u32]) -> Bool {
  (every segment in trip { segment < @segments.size })
    and every at in 1..trip.size { @segments[trip[at - 1]].to == @segments[trip[at]].from }
}
