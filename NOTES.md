# Notes

## Open questions
- **Running it again.** The tolerance is measured from the files as they're read, since they keep no
  history. So where a run leaves places to review, a second `--write` may close a gap that the first
  narrowed, or take a corner farther than the tolerance from where it was first drawn. That includes
  a run after a save that was cut short. The alternative is to record the drawn positions, in the
  files or beside them.
- **Should an edit that makes two districts overlap be refused?** It's made, and the overlap is
  listed. That can happen at a spike that's thinner than the tolerance, or at a crowded junction.
  Refusing would also stop a district from being fitted to the border of one that contains it.
- **May a corner be dropped?** None is, so a slanted seam with corners a unit or two apart can run
  out of grid points for them. Those that are left over stay where they are, and are listed.
- **Is it a gap if other districts lie between?** Two open borders within the reach are listed even
  then, so a reach that spans whole districts lists places along the rim of a sound map.
- **A verified corner on the less trusted outline.** It can't move, and the better outline shouldn't
  give way to a worse one. So if that leaves a sliver, it's listed for review.
- **A slanted edge seldom passes through grid points.** The point that's shared there is next to the
  edge, so the better outline bends by less than one grid unit. Its own corners stay where they are.
- **Two outlines that both snap to a third.** Each may be within the tolerance of the third, and up
  to twice that from the other. They then meet at its point, as at any junction.
- **A district that's wholly inside another** may be an enclave or a mistake. An outline can't have a
  hole, so it's listed as an overlap, and a map with an enclave always exits with 1.

## Rules that must always hold
1. No corner moves farther than the tolerance, and none is lost.
2. A verified corner never moves.
3. A stitched stretch has exactly the same points on both sides.
4. No outline ever crosses itself or collapses. An edit that would do that is refused.
5. Only the coordinates involved change. Names, notes and everything else in a file stay in place.
6. The less trusted outline gives way, and never the better surveyed one.
7. A gap that's wider than the tolerance isn't closed, and is listed for review.

## Other rules
- At equal trust, a verified corner wins, and otherwise the file whose name sorts first, as it's
  given on the command line. The order of the arguments doesn't matter.
- A corner snaps to a nearby corner if it can, and otherwise to an edge. A better corner that's near
  a worse edge is inserted in that edge. No corner is ever removed.
- A corner prefers an edge that runs along its own, with the districts on opposite sides, to a
  nearer one that doesn't.
- A gap is judged as it was drawn. If other snaps narrow a wide one to within the tolerance, it's
  still left open, and is listed as refused.
- A point that several outlines share moves in all of them or in none.
- An outline collapses if two of its corners become one, it loses all its area, or it turns inside
  out. Touching itself counts as crossing.
- A refusal only affects its own point. The rest of the border is stitched, and `--write` saves it.
- An added point gets its own line, straight after the corner before it and laid out like that one,
  down to its line ending.
- Nothing is saved if a file is invalid, already crosses itself, is a copy of another, has been
  edited during the run, is a pipe or a device, or needs a change and is read-only.
- Saving follows a symbolic link. Another hard link to a saved file keeps the old text.
- Borders that leave a shared point at less than 45 degrees are listed as a gap at any width.
- An enclosed gap is listed with its area, unless other lines measure it at each of its corners.
- Each pair of districts that overlap is listed once.
