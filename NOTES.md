# Notes

## Open questions about the spec
None.

## Rules that must always hold
1. Every trip that can be driven comes back segment for segment, including loops and U-turns. It does
   from its plain or checked form, by the same codec, a copy or one that's loaded from its saved
   codebook. It does from an archive too, with the network that it was driven on, whatever is added
   later.
2. The encoder and the decoder choose the same path among equally short ones, whichever search finds
   it. Tables may bound or skip a search, but no answer depends on an earlier call.
3. A trip that follows the chosen shortest path has no waypoints. Any other trip gets one only where
   it can't follow that path any further.
4. A waypoint that the sample trips used more often never has a longer code than one they used less.
5. A trip that no car could drive is refused, and never stored as some other trip.
6. No bytes crash the decoder, or the opening of an archive. The decoder refuses damaged bytes, or
   returns a trip that a car could drive.
7. A saved codebook is refused if it's damaged, or was made for another network.
8. A checked form with one byte changed, cut short or with bytes added is never returned as a trip,
   and nor is what `encode` wrote with the same codebook. For each pair of codebooks or networks, one
   refuses all but about 1 in 256 of the other's varied checked trips.
9. An archive that's cut short, or has one changed byte, never gives a wrong trip or network. A
   changed byte is always noticed, and never taken for a cut.
10. Adding to an archive never changes its earlier bytes or what an earlier batch reads as, and never
    hides damage. The same additions give the same bytes, whether or not it was reopened. An addition
    that fails changes nothing.
11. An archive never takes another codebook for one that it stored with its own checksum, short of
    forgery or a checksum's rare chance. Every new codebook is stored that way.
12. Every later version reads the codebooks, trips and archives that any version stored, as the same
    trips. Programs that use the package still compile, prove their own claims, and get the same
    answers, messages and bytes. So a failure's type gets no new case, which would break a caller's
    `match`, and a public type keeps its `pub` lemmas, which a caller's proof may name.

## Other rules
- The empty trip is a trip. It takes one byte, and has no waypoints.
- The decoder accepts a waypoint that wasn't needed, since such bytes still mean only one trip.
- `shortest_path` returns none for a junction that isn't in the network, and the empty trip from a
  junction to itself. Passing an unknown junction to `exits_of` is a caller's bug, and panics.
- An archive takes two networks for the same only if every number is. A fingerprint isn't enough.
- Bytes aren't an archive only if they start with neither the signature nor a header that has the
  right checksum. Bytes after the last batch are a cut only if they could be the start of another.
- As the reason that an addition fails, being cut short comes before a bad trip, and a bad trip comes
  before damage.
- An addition that may need a lost network or codebook is refused. With its usual bytes it couldn't be
  read, against rule 1, and storing the lost part again would change its bytes, against rule 10.
  - It may need a lost network that has the same fingerprint and counts as its own, if no network that
    still reads is the same. A new network may also need the last batch's, to be stored as changes to
    it, unless their numbers of segments rule that out.
  - It may need a lost codebook whose network has the same fingerprint, if that one's header has the
    checksum of its own codebook. It also may if the two have the same size, unless the lost one is
    one changed byte away from some other codebook and not from its own.
