# Notes

## Open questions
None.

## Rules that must always hold
1. No corner moves farther than the tolerance, and none is lost.
2. A verified corner never moves.
3. A stitched stretch has exactly the same points on both sides.
4. No outline ever crosses itself or collapses. An edit that would do that is refused.
5. Only the coordinates involved change. Names, notes and everything else in a file stay in place.
6. The less trusted outline gives way. It never draws a better one's corner to itself, and bends its
   edge by a unit or more only to take in a verified corner within the tolerance.
7. A gap that's wider than the tolerance isn't closed, and is listed for review if it's within
   the reach. Apart from the kinds named below, it's never measured across a district.
8. A kept gap never closes, at any tolerance: where two outlines were drawn apart in its box, they
   neither touch nor cross there.
9. Keeping hides nothing else. Every gap or overlap that no line covers is still listed for review,
   apart from a third outline's corner at a kept river's mouth.
10. A locked outline's file stays byte for byte as it was, whatever the tolerance, the trusts and
    the keep file.
11. A save that says `nothing was saved` leaves every file byte for byte as it was.
12. An enclave never hides a gap that it doesn't cover.
13. A corner that lies along one seam is stitched there before any district that it doesn't run
    along, even one that's nearer or more trusted.

## Other rules
- At equal trust, a verified corner wins, then a locked outline, and otherwise the file whose name
  sorts first, as it's given on the command line. The order of the arguments doesn't matter.
- A corner snaps to a nearby corner if it can, and otherwise to an edge. A better corner that's near
  a worse edge is inserted in that edge.
- A better corner that's within the tolerance of a worse edge as it was drawn is added to it, even
  if other edits have since taken the edge farther away. If that would break another rule, it's
  refused and listed. Beyond the tolerance, it isn't added across a district, or to a stitched edge.
- A corner lies along a seam if both of its edges, as they were drawn, run against the neighbor's
  border at less than 45 degrees and within the tolerance. Each has to do so for half its length, or
  for more than twice the tolerance. A kept gap is no seam, except where it was drawn touching.
- Staying on its seam isn't being pulled by a worse outline. If the seam can't take the corner, as
  when it's locked, the corner is listed, and isn't joined to a third district instead.
- A district isn't a third one to a corner if one of the corner's edges runs along it and is longer
  than twice the tolerance. Nor is one that faces the corner, straight across and nearer than the
  seam. So a road that's narrower than the tolerance isn't passed over for the district beyond it.
- A corner that lands on a better edge, or was drawn on it, keeps its own trust against other
  corners. The best of them lands first, and the rest come to it if they can. If one can't, both
  stay on that edge, and any overlap between them is listed.
- That's about the corners that make the junction, and not those farther down a seam. A worse one
  also waits before it snaps to a corner of that edge, if it would stitch up the part where the
  better one lands.
- No corner is ever dropped. If a slanted seam runs out of grid points for its corners, those that
  are left over stay where they are, and are listed.
- A slanted edge seldom passes through grid points, so it may bend by less than one unit to share
  one.
- A verified corner that would be left for review is added to a better outline's edge, if it's
  within the tolerance of that edge as it was drawn, on either side. If that would break another
  rule, it's refused and listed. Where the seam closes without it, the edge isn't bent.
- The better outline's corners never move to such a corner. If one is within the tolerance of it,
  both stay, and each outline gets the other's point, even if they're only diagonally apart. The
  worse outline's other corners snap to the better border as it was drawn.
- A better corner doesn't give way at a junction either, so a junction can have two fixed points.
  Where four districts meet, or two corners there are verified, that often leaves an overlap of a
  few units, which is listed.
- A stitched edge doesn't take in a verified corner. The corner is left, and listed as an overlap.
- Two outlines that both snap to a third meet there, even if they were drawn up to twice the
  tolerance from each other, unless a kept gap would close.
- The tolerance holds for each run, from the files as they're read. No history is kept in or beside
  them.
- A corner prefers an edge that runs along its own, with the districts on opposite sides, to a
  nearer one that doesn't.
- A gap is judged as it was drawn. If other snaps narrow a wide one to within the tolerance, it's
  still left open, and is listed as refused.
- A point that several outlines share moves in all of them or in none.
- An outline collapses if two of its corners become one, it loses all its area, or it turns inside
  out. Touching itself counts as crossing.
- A refusal only affects its own point. The rest of the border is stitched, and `--write` saves it.
- An added point gets its own line, straight after the corner before it and laid out like that one,
  down to its line ending.
- Nothing is saved if a file is invalid, already crosses itself, is a copy of another, has been
  edited during the run, is a pipe or a device, or needs a change and is read-only. Root may replace
  a read-only file.
- Saving follows a symbolic link. Another hard link to a saved file keeps the old text.
- A failed save puts a file back by saving its old bytes, so its time of change is new. One that
  someone has edited since it was saved is left, and is named as changed.
- A save waits for another run that's saving any of its outlines, or for any exclusive `flock` on
  one.
- A wider gap is measured along the straight line from a corner to the nearest unstitched part of
  the other border. The corner counts only if no length of that line lies inside a district, its own
  included, or along a border, as they are after stitching. Touching one at a point is fine. If two
  lines are equally short, either will do.
- That doesn't apply to a refusal, an overlap, a corner that lies inside the other district, or the
  next two kinds of gap.
- Borders that leave a shared point at less than 45 degrees are listed as a gap at any width.
- An enclosed gap is listed with its area, unless other lines measure it at each of its corners.
  The area includes any island.
- An enclave that touches an enclosed gap, or runs along it, isn't one of the districts around it.
  That's so with or without an `inside` line. A gap that enclaves enclose is listed like any other.
- An edit that leaves two districts overlapping is made, unless a kept gap would close, and the
  overlap is listed.
- A district inside another is an overlap, so a map with an enclave exits with 1 unless an `inside`
  line keeps it.
- Each pair of districts that overlap is listed once.

## Other rules for `--keep`
- Names are matched by where they lead, through any symbolic links. The keep file's folder is the
  one that the command line gives, even if the file itself is a link.
- A box may reach beyond the grid. A line that ends with CR alone is bad, as in an outline's file.
- An edit is also refused if it would drag one district right over the other's border in the box.
  So a box has to hold a bank: one that lies wholly in the water keeps nothing.
- A corner isn't joined to the pair's other outline if it was drawn in the box or has been moved
  into it. The report goes by where it is after stitching.
- A refusal for a kept gap names the outline of the pair that the edit would have changed.
- Like any corner along a wider gap, a kept one isn't listed again for a third district that's only
  diagonally near it.
- A line that only repeats what earlier lines keep shows as `keeps nothing`.
- An enclave may touch the border around it, or run along it. A refusal between the two isn't kept.
- Where a `gap` line keeps a corner, a third outline's corner at that very point isn't listed
  against the same far bank, as a gap or a refusal. It's only under `Kept` if a line covers it too.
- A kept river that's closed at both ends is an enclosed gap, so it needs a line that names every
  district around it.
- A point or a stretch where a kept pair was drawn touching may move, in both, to meet a third
  outline. But it doesn't grow: a corner that was drawn on the other's edge is added there, and
  doesn't slide on to a corner that was drawn apart.
- A place where a kept pair was drawn crossing only draws back along the same edge, so that the
  overlap shrinks. A snap that would take it over open ground in the box is refused.

## Other rules for `--lock`
- Names are paths from the working folder, and are matched by where they lead, through any symbolic
  links. Another hard link to an outline doesn't name it.
- A corner that's beside the middle of a locked edge, or on it, stays and is refused. To clear it, a
  volunteer deletes the corner, or moves it to one of the locked outline's.
- A locked outline gets no added point, so it doesn't take in a verified corner either. That corner
  is listed as refused.
- Whether a locked corner would have moved is judged on the map as it's stitched with the locks, and
  not by a second run without them. So it isn't listed if the map closes without moving it.
- An edit of a locked outline gives the lock as its reason, even if it would break another rule too.
- Where a locked corner would have moved, a neighbor that's trusted as much or more isn't brought to
  it instead, even if the corner is right on its edge.
- A point that a locked outline shares doesn't move in the others that have it.
- A locked file that's edited during the run still stops the save, since others were fitted to it.
