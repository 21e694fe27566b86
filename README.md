# Shared Border Stitcher

Closes the slivers between hand-drawn map areas. It snaps the less trusted outline to the better
surveyed one, gives both the same points along their shared border, and lists wider gaps for review.

Build it with `stet release -o out/stitch`, and try it:

    $ out/stitch --tolerance 5 example/*.txt
    Changes
      example/west.txt: add (100, 40)
      example/east.txt: move (103, 0) to (100, 0)
      example/east.txt: move (102, 99) to (100, 100)
      example/east.txt: move (98, 40) to (100, 40)

    Shared stretches
      example/west.txt and example/east.txt: 3 points from (100, 0) to (100, 100)

    For review
      gap: example/north.txt (20, 112) is 12.00 from the border of example/west.txt (the widest of 4 corners)

    4 changes, 1 shared stretch, 1 place to review.
    Nothing was saved. Add --write to change 2 files.

| Option | Meaning |
|-|-|
| `-t`, `--tolerance N` | How far a corner may move, in grid units. It's required. |
| `-r`, `--review N` | How far from each corner to look for a wider gap. The default is 5 times the tolerance. A gap that districts enclose is listed at any width. |
| `-k`, `--keep FILE` | Leave the rivers, lakes and enclaves that this file lists, and don't list them for review. Giving it twice exits with 2. |
| `-l`, `--lock FILE` | Fit the others to this outline, and never change it. It may be given several times. |
| `-w`, `--write` | Save the changes in the files. Without it, they're only listed. |

There's one exception to "the less trusted outline gives way". If a verified corner would be left
for review, and is within the tolerance of a better outline's edge as it was drawn, that edge gets it
as an added point, unless it's locked.

If both of a corner's edges run along one neighbor's border, within the tolerance, it's stitched to
that neighbor before any third district, even one that's nearer or more trusted.

A wider gap is measured along the straight line from a corner to the other border, and only over
open ground: a corner doesn't count if its line runs through a district or along a border. A bay in
the map's outer rim is open ground, so it's listed if it's within the reach.

It exits with 0 if there's nothing to review, 1 if there is, 2 for bad input, and 3 if saving or
printing failed. A save that fails puts back the files that it had replaced, and says `nothing was
saved`. If it can't, it names the files that changed, which then have to be restored.

## An outline's file

    name: West Bank
    trust: 3
    0 0
    100 0 verified  # bridge
    100 100
    0 100

- `trust:` is required. It's a whole number, and a higher one means a better survey.
- A corner is `X Y` or `X, Y`, in whole numbers within a billion of zero. `verified` pins it.
- Corners go around the district in either direction. Don't repeat the first at the end.
- `name:` lines, `note:` lines, blank lines and anything after a `#` are kept as they are.

## A keep file

It records the places that a reviewer has checked, and is never written.

    gap west.txt east.txt
    gap a.txt b.txt c.txt in 100 100 300 300  # lake
    inside "camp 2.txt" c.txt

- Names are paths from the keep file's folder. Double quotes go around one that has a blank or `#`,
  or is `in`. Blank lines and `#` notes are skipped.
- `gap` names two or more outlines, and holds each pair apart in the box, at any tolerance. `in`
  gives two opposite corners of the box, which includes its edges. Without it, the box is the whole
  map. The outlines are still stitched outside the box, where they were drawn touching, and to
  others.
- An edit that would bring a pair together in the box isn't made. If the corner has no other choice,
  it's listed as refused, because `a kept gap would close`.
- A corner in the box is measured like a wider gap, and is kept unless it's inside the other
  district. An enclosed gap is kept if one line names every district around it and has all its
  corners in the box. Overlaps and refusals are still for review.
- A river's mouth needs no line of its own. A third outline that has the very point of a kept corner
  isn't listed again against the same far bank, as a gap or a refusal.
- `inside` says that the first district is an enclave of the second, and changes no edit. If no part
  of it lies outside after stitching, the overlap and the gaps between the two are kept.
- Kept places are listed under `Kept`, by line, and don't make the exit code 1.
- A bad line exits with 2, and nothing is saved. So does one that names an outline twice, or one
  that isn't in the run. For that last kind, a line that starts with `Limits: denied` comes before
  the message, since the program may only look at the files on its command line.

## A locked outline

`--lock` is for an official boundary, which volunteers have to fit but may not change. It names one
of the run's outlines, in any spelling. Any other name exits with 2, and nothing is saved.

- Its file is never written, so it may be read-only.
- Less trusted neighbors snap to its corners and get its points. It can't get theirs, so a
  neighbor's corner that's beside the middle of its edge, or on it, stays and is listed as refused.
- A lock doesn't raise its trust. A locked corner that would have moved stays, and is listed as
  refused, because `the outline is locked`, unless the map closes without moving it.
- At equal trust, locked outlines count as if their names sorted first, in the report too.

[NOTES.md](NOTES.md) has the finer rules, such as how ties are broken.

## Limits

- Each file is replaced whole, but a kill or a power cut during a save can leave some files new and
  the rest old. Restore the drawn files before running again, so keep a copy of them. A second run
  can't know what was drawn, and may close a kept gap or spoil a junction.
- Each run measures the tolerance from the files as they are then, so a second run can move a corner
  again.
- An enclosed gap beside a locked edge may be left out, or run together with another, if a
  neighbor's corners are on that edge. Those corners are listed as refused, so clear them and run
  again.
- An enclosed gap beside an overlap may be left out, or get the wrong area. The overlap is listed,
  so mend it and run again.
- A crowded junction may not close, and what's left there is listed. That can happen if the
  outlines' corners for it were drawn farther apart than the tolerance, if one is verified or
  locked, or if several corners of one outline are within the tolerance of it. It can also happen if
  the best of them snaps to a nearby corner that the rest can't reach. `--write` saves the overlap
  too, so try a smaller tolerance first, or move the corners together by hand.
- If a road is narrower than the tolerance, a corner near its end may be listed as refused against
  the district on its other side, even in a map that fits exactly. A smaller tolerance clears that.

## What's proved, checked and tested

**Proved,** of a single run, for every input on which it gets as far as its report:
- No corner is lost or moves farther than the tolerance, and no verified corner moves. Every added
  point is within the tolerance of the edge that was drawn there.
- No outline crosses or touches itself, loses its area or turns inside out.
- Whether a point is within the tolerance, and whether two edges meet, is decided with no rounding.
- Each shared stretch that's reported has exactly the same points on both sides. If a point of one
  outline lies exactly on another's border, then both have the point, or it's listed for review.
- When a shared point moves, it moves in every outline that has it.
- A corner that moves ends up shared with another outline that's trusted at least as much. That a
  worse outline never pulls a better one's corner to itself is only tested.
- Adding a verified corner to a better outline's edge moves no corner.
- A saved file is the bytes that were read from it, with new numbers for the coordinates that
  changed and a line for each added point. Nothing else in it changes. The only other thing that's
  ever written to it is the bytes that were read, to put it back.
- No file is written without `--write`.
- Once an outline is marked as locked, none of its corners moves, it gets no point, and it isn't
  among the files that are saved or opened to write. Marking the ones that `--lock` names is only
  tested, and so is refusing a run that has the same file under a second name.
- The keep file only takes a gap or an overlap out of the review if a line names its districts. An
  overlap needs an `inside` line, and a `gap` line only keeps corners that are in its box. An
  enclave that runs along an enclosed gap needn't be named beside its host. Whether a corner or an
  enclave really lies inside a district is only tested.
- The one exception is a river's mouth. There, a corner is only left out if a gap was found from
  that very point to the same far bank, and a `gap` line names both banks and has the point in its
  box.

The proofs start at the corners, marks, trust and keep lines as they were read, and stop before the
report is printed and at the call that replaces a file. They don't say that any sliver gets closed,
or that a run ends without a panic. Nor do they say that every gap or overlap is found, or that one
which isn't kept reaches the report.

**Checked on every run,** before anything is saved: each drawn outline has an area, and each new
text reads back as exactly the stitched outline, with its trust, marks and direction.

**Only tested,** mostly on generated maps and files:
- Slivers within the tolerance do get closed unless they're kept or a lock is in the way, and every
  shared stretch is reported. Where corners are closer together than the tolerance, a slanted or
  ragged seam may be left partly open or overlapping, and is then listed.
- A better corner within the tolerance of a worse edge, as that was drawn, is added to it unless
  that would break another rule.
- A locked corner that would have moved is listed as refused, unless the map closes without that.
- An edit is refused only if it breaks a rule, and the rest are still made.
- A verified corner that would be left for review is taken in, and no better corner then moves to
  it. If it's close to a better corner at a seam's end or a junction, the two may not both fit.
  What's left is then listed.
- A corner that lies along one seam is stitched there before any district that it doesn't run along.
- Where several corners make a junction on a better edge, the best of them lands where it would
  without the rest. It may not if a rule refuses that point, if they were drawn more than twice the
  tolerance apart, or if a worse outline was drawn sharing that edge.
- Ties in trust are broken as NOTES.md says. A worse outline bends a better one's edge by a unit or
  more only at a verified corner.
- A gap that was drawn wider than the tolerance stays open.
- A kept gap stays open: in its box, the two don't come to touch or cross where they were drawn
  apart, and no corner there is joined to the other outline.
- Gaps within the reach, enclosed gaps and overlaps are listed, within the limits above, and a wider
  gap is only measured over open ground. Enclaves change nothing in the gaps that are listed between
  other districts, apart from the points that stitching them moves or adds.
- Corners, marks, trust and the keep file are read correctly, and the report prints what was found.
- A crash, a disk error or two runs at once leave each file either old or new. A save that says
  `nothing was saved` leaves every file as it was, and any other that fails names those that
  changed.

A map of 900 districts and 900,000 corners took 10 to 15 seconds and about 900 MB. Time grows with
the square of the number of points that join one drawn edge: 10,000 took half a second, and 80,000
half a minute. It grows likewise with the number of unstitched corners within one `--review` reach.
