// Why there's no path to a district that the search didn't reach.

part of districts

// The segment stays in its district, or one of the crossings leads where it does.
spec fn is_mapped(segment: Segment, districts: [u32], crossings: [Segment]) -> Bool {
  districts.get(segment.from) is some(from)
    and districts.get(segment.to) is some(to)
    and (from == to or any crossing in crossings { crossing.from == from and crossing.to == to })
}

pub spec fn Districts.is_for(self, graph: Graph) -> Bool {
  every segment in graph.segments { is_mapped(segment, @of_junction, @map.segments) }
}

// Every crossing from the first `count` of the reached districts leads to one that's been reached.
spec fn are_followed(crossings: [Segment], reached: [u32], count: Int) -> Bool {
  0 <= count <= reached.size and every at in 0..count {
    every crossing in crossings { crossing.from != reached[at] or reached.has(crossing.to) }
  }
}

proof fn Districts.stays_among(
  self,
  graph: Graph,
  reached: [u32],
  from: Int,
  path: [u32],
  to: Int,
) {
  require @is_for(graph) and are_followed(@map.segments, reached, reached.size)
  require @of_junction.get(from) is some(start) and reached.has(start)
  decreases path.size
  claim if leads(graph.segments, from, path, to) {
    @of_junction.get(to) is some(end) and reached.has(end)
  }

  if path.last() is some(last) and graph.segments.get(last) is some(segment) {
    @stays_among(graph, reached, from, but_last(path), segment.from)
  }
}
