# Notes

## Open questions about the spec
- **What is a waypoint?** SPEC.md speaks of junctions, but a junction alone can't say that a car took
  the longer of two parallel roads, or a road that loops back to where it began. So a waypoint here is
  a junction together with the exit that the car took, and is named by that segment's number.
- **Can a segment have length 0?** It's refused. Around a ring of such segments, every junction would
  be a shortest way to the next, and the rule for ties would choose no path.
- **How much may be worked out before a search?** SPEC.md has decoding rerun the searches, with reusable
  scratch arrays and distance bounds. Here each leg's bound comes from tables that are made with the
  network, and its search runs over shortcuts, within that bound. The search is skipped when the ends
  are too far apart for anything to beat the bound. Nothing is remembered from one trip to the next.
- **Should a trip's bytes be checked?** They aren't, since a check would be a large part of a few bytes.
  In bench/'s towns, 63% of single flipped bits gave a different trip with no error. So did 45% of trips
  that were read with a codebook whose sample of 5,000 lacked one trip. One more byte a trip, from a hash
  of the trip and its codebook, would catch all but 1 in 256, but it would be a new format.
- **Should `decode` take a limit on a trip's size?** It has none, so a caller can only limit the bytes,
  and each waypoint can stand for the network's longest path. The alternative is an optional limit in
  segments, with a failure of its own.

## Rules that must always hold
1. Every trip comes back segment for segment, including loops and U-turns.
2. The encoder and the decoder choose the same path among equally short ones, whatever either has
   done before, and whichever search finds it.
3. A trip that follows the chosen shortest path has no waypoints. Any other trip gets one only where
   it can't follow that path any further.
4. A waypoint that the sample trips used more often never has a longer code than one they used less.
5. A trip that no car could drive is refused, and never stored as some other trip.
6. Damaged bytes never crash the decoder. It refuses them, or returns a trip that a car could drive.
7. A saved codebook is refused if it's damaged, or was made for another network.
8. A codebook and trips that any version stored are read as the same trips by every later one.

## Other rules
- The empty trip is a trip. It takes one byte, and has no waypoints.
- After a waypoint, the shortest path starts again from the end of that waypoint's segment.
- One trip in a sample that can't be driven fails the training, and the failure says which it is.
- The decoder accepts a waypoint that wasn't needed, since such bytes still mean only one trip.
- `shortest_path` returns none for a junction that isn't in the network, and the empty trip from a
  junction to itself. Passing an unknown junction to `exits_of` is a caller's bug, and panics.
