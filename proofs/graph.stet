// Counts for the proof that a graph lists each junction's exits.

part of graph

// How many of the segments before `end` leave a junction.
spec fn leaving(segments: [Segment], end: Int, junction: Int) -> Int {
  decreases end
  claim result >= 0

  segment = segments.get(end - 1) else return 0
  leaving(segments, end - 1, junction) + Int(segment.from == junction)
}

// How many of them leave the junctions with lower numbers.
spec fn leaving_below(segments: [Segment], end: Int, junction: Int) -> Int {
  decreases end
  claim 0 <= result <= max(end, 0) and (junction > 0 or result == 0)

  segment = segments.get(end - 1) else return 0
  leaving_below(segments, end - 1, junction) + Int(segment.from < junction)
}

proof fn more_leave_later(segments: [Segment], a: Int, b: Int, junction: Int) {
  about leaving(segments, a, junction), leaving(segments, b, junction)

  require a <= b <= segments.size

  claim leaving(segments, a, junction) <= leaving(segments, b, junction)
}

proof fn more_leave_below(segments: [Segment], end: Int, a: Int, b: Int) {
  about leaving_below(segments, end, a), leaving_below(segments, end, b)

  require a <= b

  claim leaving_below(segments, end, a) <= leaving_below(segments, end, b)
  claim if b == a + 1 {
    leaving_below(segments, end, b) == leaving_below(segments, end, a) + leaving(segments, end, a)
  }
}

spec fn slot_of(segments: [Segment], first_exit: [u32], number: Int) -> Int {
  from = segments.get(number)?.from else 0
  (first_exit.get(from) else 0) + leaving(segments, number, from)
}
