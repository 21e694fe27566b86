# Notes

## Open questions
None.

## Rules that must always hold
1. No corner moves farther than the tolerance, and none is lost.
2. A verified corner never moves.
3. A stitched stretch has exactly the same points on both sides.
4. No outline ever crosses itself or collapses. An edit that would do that is refused. Touching
   itself counts as crossing, and it collapses if two of its corners become one, it loses all its
   area, or it turns inside out.
5. Only the coordinates involved change. Names, notes and everything else in a file stay in place.
6. The less trusted outline gives way. It never draws a better one's corner to itself, and bends its
   edge by a unit or more only to take in a verified corner within the tolerance.
7. A gap that's wider than the tolerance isn't closed, and is listed for review if it's within
   the reach. Apart from the kinds named under "The review", it's never measured across a district.
8. A kept gap never closes, at any tolerance: where two outlines were drawn apart in its box, they
   neither touch nor cross there.
9. Keeping hides nothing else. Every gap or overlap that no line covers is still listed for review,
   apart from a third outline's corner at a kept river's mouth.
10. A locked outline's file stays byte for byte as it was, whatever the tolerance, the trusts and
    the keep file.
11. A save that says `nothing was saved` leaves every file byte for byte as it was.
12. An enclave never hides a gap that it doesn't cover.
13. A corner that lies along one seam is stitched there before any district that it doesn't run
    along, even one that's nearer or more trusted.

## Other rules

### Stitching
- At equal trust, a verified corner wins, then a locked outline, and otherwise the file whose name
  sorts first, as it's given on the command line. The order of the arguments doesn't matter.
- A gap is judged as it was drawn. A wide one that other edits narrow to within the tolerance stays
  open, and is listed as refused. A worse edge that they take beyond the tolerance still gets the
  better corners that it was drawn near, unless it's stitched or a district lies between. If that
  would break another rule, it's refused and listed.
- A corner prefers an edge that runs along its own, with the districts on opposite sides, to a
  nearer one that doesn't.
- A slanted edge may bend by less than one unit to share a grid point. If it runs out of them, the
  corners that are left over stay where they are, and are listed.
- A better edge takes in a verified corner from either side, but not if the seam closes without it.
  If the edge is already stitched, an overlap is listed instead, and if another rule would break, a
  refusal. The worse outline's other corners snap to the better border as it was drawn.
- A better corner never moves to a verified one. If they're within the tolerance, even diagonally,
  both stay and each outline gets the other's point. So a junction can have two fixed points. Where
  four districts meet, or two corners are verified, that often leaves an overlap of a few units.
- An edit that leaves two districts overlapping is made, unless a kept gap would close. Each pair
  that overlaps is listed once.

### Seams and junctions
- A corner lies along a seam if both of its edges, as they were drawn, run against the neighbor's
  border at less than 45 degrees and within the tolerance. Each has to do so for half its length, or
  for more than twice the tolerance. A kept gap is no seam, except where it was drawn touching.
- A corner keeps to its seam even with a worse outline, which doesn't count as being pulled. If the
  seam can't take it, as when that's locked, it's listed, and isn't joined to a third district.
- A district isn't a third one to a corner if one of the corner's edges runs along it and is longer
  than twice the tolerance. Nor is one that faces the corner, straight across and nearer than its
  seam. So a road that's narrower than the tolerance isn't passed over for the district beyond it.
- Of the corners that make a junction on a better edge, the best lands first, and the rest come to
  it if they can. If one can't, both stay on the edge. Each keeps its own trust there, even if it
  was drawn on the edge. A worse one also waits before it snaps to a corner of that edge, if it
  would stitch up the part where the better one lands. Corners farther down a seam take no part.
- Two outlines that both snap to a third meet there, even if they were drawn up to twice the
  tolerance from each other, unless a kept gap would close.

### The review
- A wider gap's line goes to the nearest unstitched part of the other border, after stitching, and
  if two are equally short, either will do. It may touch a district at a point, but can't run
  through one, even its own. These are listed whatever lies between: a refusal, an overlap, a corner
  inside the other district, an enclosed gap, and borders that part at a narrow angle.
- Borders that leave a shared point at less than 45 degrees are listed as a gap at any width.
- A corner along a wider gap, kept or not, isn't listed again for a third district that's only
  diagonally near it.
- An enclosed gap is listed with its area, which includes any island, unless other lines of the
  report measure it at each of its corners.
- An enclave may touch the border around it, or run along it. With or without an `inside` line, it
  isn't then one of the districts around an enclosed gap beyond that border. A gap that enclaves
  enclose is listed like any other.

### Saving
- An added point gets its own line, straight after the corner before it and laid out like that one,
  down to its line ending.
- Nothing is saved if a file is invalid, already crosses itself, is a copy of another, is a pipe or
  a device, or has been edited during the run, even if it's locked. Nor is anything saved if a file
  needs a change and is read-only, though root may replace one.
- Saving follows a symbolic link. Another hard link to a saved file keeps the old text.
- A failed save puts a file back by saving its old bytes, so its time of change is new. One that
  someone has edited since it was saved is left, and is named as changed.
- A save waits for another run that's saving any of its outlines, or for any exclusive `flock` on
  one.

### `--keep` and `--lock`
- Names are matched by where they lead, through any symbolic links, but another hard link to an
  outline doesn't name it. `--lock` starts from the working folder. The keep file's folder is the
  one that the command line gives, even if the file itself is a link.
- A line that ends with CR alone is bad, in a keep file or an outline's.
- A `gap` line's box may reach beyond the grid. It has to hold a bank, since one that lies wholly in
  the water keeps nothing.
- An edit that would drag one bank right over the other in the box counts as closing a kept gap. A
  refusal for a kept gap names the bank that the edit would have changed.
- A bank's corner isn't joined to the other bank if it was drawn in the box or has been moved into
  it. The report goes by where it is after stitching.
- A place where two banks were drawn touching may move, in both, to meet a third outline, but it
  doesn't grow. A corner that was drawn on the other's edge is added there, and doesn't slide on to
  a corner that was drawn apart. Where they were drawn crossing, the crossing only draws back along
  the same edge, and a snap that would take it over open ground in the box is refused.
- An `inside` line doesn't keep a refusal between its two districts.
- Whether a locked corner would have moved is judged on the map as it's stitched with the locks, and
  not by a second run without them. If it would, a neighbor that's trusted as much or more isn't
  brought to it instead, even if the corner is right on that neighbor's edge.
- A point that a locked outline shares doesn't move in the others that have it.
- An edit of a locked outline gives the lock as its reason, even if it would break another rule too.
