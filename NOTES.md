# Notes

## Open questions
- **A verified corner on the less trusted outline.** It can't move, and the better outline shouldn't
  give way to a worse one. So if that leaves a sliver, it's listed for review.
- **Running it again.** The tolerance is measured from the files as they're read, since they keep no
  history. A gap that one run narrowed and listed may be within the tolerance on the next.
- **A slanted edge seldom passes through grid points.** The point that's shared there is next to the
  edge, so the better outline bends by less than one grid unit. Its own corners stay where they are.

## Rules that must always hold
1. No corner moves farther than the tolerance, and none is lost.
2. A verified corner never moves.
3. A stitched stretch has exactly the same points on both sides.
4. No outline ever crosses itself or collapses. An edit that would do that is refused.
5. Only the coordinates involved change. Names, notes and everything else in a file stay in place.
6. The less trusted outline gives way, and never the better surveyed one.
7. A gap that's wider than the tolerance isn't closed, and is listed for review.
