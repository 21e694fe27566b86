# Notes

## Open questions
- **May a better corner give way at a junction?** None moves to a worse outline's verified corner,
  so a junction can have two fixed points. Where four districts meet, or two corners there are
  verified, that often leaves an overlap of a few units, which is listed.
- **Should a stitched edge take in a verified corner?** Only an open edge does. One that two other
  districts share would have to bend in both, so the corner is left, and listed as an overlap.

## Rules that must always hold
1. No corner moves farther than the tolerance, and none is lost.
2. A verified corner never moves.
3. A stitched stretch has exactly the same points on both sides.
4. No outline ever crosses itself or collapses. An edit that would do that is refused.
5. Only the coordinates involved change. Names, notes and everything else in a file stay in place.
6. The less trusted outline gives way. It never moves a better one's corner, and bends its edge by a
   unit or more only to take in a verified corner within the tolerance.
7. A gap that's wider than the tolerance isn't closed, and is listed for review if it's within
   the reach. Apart from the kinds named below, it's never measured across a district.

## Other rules
- At equal trust, a verified corner wins, and otherwise the file whose name sorts first, as it's
  given on the command line. The order of the arguments doesn't matter.
- A corner snaps to a nearby corner if it can, and otherwise to an edge. A better corner that's near
  a worse edge is inserted in that edge.
- No corner is ever dropped. If a slanted seam runs out of grid points for its corners, those that
  are left over stay where they are, and are listed.
- A slanted edge seldom passes through grid points, so it may bend by less than one unit to share
  one.
- A verified corner that would be left for review is added to a better outline's edge, if it's
  within the tolerance of that edge as it was drawn, on either side. If that would break another
  rule, it's refused and listed. Where the seam closes without it, the edge isn't bent.
- The better outline's corners never move to such a corner. If one is within the tolerance of it,
  both stay, and each outline gets the other's point, even if they're only diagonally apart. The
  worse outline's other corners snap to the better border as it was drawn.
- Two outlines that both snap to a third meet there, even if they were drawn up to twice the
  tolerance from each other.
- The tolerance holds for each run, from the files as they're read. No history is kept in or beside
  them.
- A corner prefers an edge that runs along its own, with the districts on opposite sides, to a
  nearer one that doesn't.
- A gap is judged as it was drawn. If other snaps narrow a wide one to within the tolerance, it's
  still left open, and is listed as refused.
- A point that several outlines share moves in all of them or in none.
- An outline collapses if two of its corners become one, it loses all its area, or it turns inside
  out. Touching itself counts as crossing.
- A refusal only affects its own point. The rest of the border is stitched, and `--write` saves it.
- An added point gets its own line, straight after the corner before it and laid out like that one,
  down to its line ending.
- Nothing is saved if a file is invalid, already crosses itself, is a copy of another, has been
  edited during the run, is a pipe or a device, or needs a change and is read-only.
- Saving follows a symbolic link. Another hard link to a saved file keeps the old text.
- A wider gap is measured along the straight line from a corner to the nearest unstitched part of
  the other border. The corner counts only if no length of that line lies inside a district, its own
  included, or along a border, as they are after stitching. Touching one at a point is fine. If two
  lines are equally short, either will do.
- That doesn't apply to a refusal, an overlap, a corner that lies inside the other district, or the
  next two kinds of gap.
- Borders that leave a shared point at less than 45 degrees are listed as a gap at any width.
- An enclosed gap is listed with its area, unless other lines measure it at each of its corners.
- An edit that leaves two districts overlapping is made, and the overlap is listed.
- A district inside another is an overlap, so a map with an enclave always exits with 1.
- Each pair of districts that overlap is listed once.
