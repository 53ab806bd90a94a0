# Notes

## Open questions about the spec
None.

## Rules that must always hold
1. Every trip comes back segment for segment, including loops and U-turns.
2. The encoder and the decoder choose the same path among equally short ones, whatever either has
   done before, and whichever search finds it.
3. A trip that follows the chosen shortest path has no waypoints. Any other trip gets one only where
   it can't follow that path any further.
4. A waypoint that the sample trips used more often never has a longer code than one they used less.
5. A trip that no car could drive is refused, and never stored as some other trip.
6. Damaged bytes never crash the decoder. It refuses them, or returns a trip that a car could drive.
7. A saved codebook is refused if it's damaged, or was made for another network.
8. A codebook and trips that any version stored are read as the same trips by every later one.
9. Every trip that can be driven comes back from its checked form, also from a copy of the codec or
   one that's loaded from its saved codebook.
10. A checked form with one byte changed, cut short or with bytes added is never returned as a trip.
    Nor does `decode_checked` accept what `encode` wrote with the same codebook.
11. For each pair of codebooks or networks, one refuses all but about 1 in 256 of the other's varied
    checked trips.
12. Programs that use the package still compile after a change, and get the same answers and bytes.
    So a failure's type gets no new case, which would break a caller's `match`.
13. Every trip that's added to an archive comes back segment for segment, with the network that it was
    driven on, whatever is added later.
14. An archive that's cut short, or has one changed byte, never gives a wrong trip or network. A
    changed byte is always noticed, and never taken for a cut. No bytes crash opening.
15. An archive's earlier bytes never change, and the same additions give the same bytes, whether or not
    it was reopened. An addition that fails changes nothing.
16. An archive that any version stored is read the same by every later one.
17. Adding never hides damage, and never changes what an earlier batch reads as.
18. An archive never takes another codebook for one that it stored with its own checksum, short of
    forgery or a checksum's rare chance. Every new codebook is stored that way.

## Other rules
- A waypoint is a junction together with the exit that the car took, and is named by that segment's
  number. A junction alone couldn't tell parallel roads apart.
- A segment of length 0 is refused. Around a ring of them, the rule for ties would choose no path.
- Tables that are made with the network may bound or skip a search, so long as no answer depends on an
  earlier call.
- Decoding takes no limit in segments. A caller limits the bytes.
- The empty trip is a trip. It takes one byte, and has no waypoints.
- After a waypoint, the shortest path starts again from the end of that waypoint's segment.
- One trip in a sample that can't be driven fails the training, and the failure says which it is.
- The decoder accepts a waypoint that wasn't needed, since such bytes still mean only one trip.
- `shortest_path` returns none for a junction that isn't in the network, and the empty trip from a
  junction to itself. Passing an unknown junction to `exits_of` is a caller's bug, and panics.
- An archive takes two networks for the same only if every number is. A fingerprint isn't enough.
- A changed byte in an archive's signature is damage. Bytes aren't an archive only if they start with
  neither the signature nor a header that has the right checksum.
- An archive that's both damaged and cut short is called damaged, but refuses an addition as any
  that's cut short does.
- As the reason that an addition fails, being cut short comes before a bad trip, and a bad trip comes
  before damage. The text of `not_whole` still speaks of any damage, because of rule 12.
- An addition that might rely on a lost network or codebook is refused. With its usual bytes it
  couldn't be read, against rule 13, and storing the lost part again would break rule 15.
- A lost network may be the new batch's if it has the same fingerprint and counts, and no network that
  still reads is the same. If the last batch's is lost, a new network may have been stored as changes
  to it, unless their numbers of segments rule that out.
- A lost codebook may be the new batch's if it has the same size and its network has the same
  fingerprint, unless it's one changed byte away from some other codebook and not from this one. It
  also may if its header has this one's checksum.
- Bytes after an archive's last batch are a cut only if they could be the start of another.
