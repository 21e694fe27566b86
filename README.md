# Shared Border Stitcher

When volunteers outline neighboring relief districts in separate text files, their borders miss each
other by a few meters. This command closes those slivers. It snaps the less trusted outline to the
better surveyed one, gives both the same points along their shared border, and lists wider gaps for
a person to review.

You choose a *tolerance*, which is the distance that counts as a near miss. The program promises
these things:

- No corner moves farther than the tolerance, and a corner that's marked as verified never moves.
- A stitched stretch of border has exactly the same points on both sides.
- An edit that would make an outline cross itself or collapse is refused.
- Only the coordinates involved change. Names and notes stay in place.

[What's proved and what's tested](#whats-proved-and-whats-tested) says how far each is proved.

## Stitch a map

Build the program first. All the commands below are run from this folder.

    $ stet release -o out/stitch

### 1. Write a file for each district

The folder example/ has three. This is example/west.txt:

    name: West Bank
    trust: 3
    0 0
    100 0 verified  # bridge
    100 100
    0 100

Its neighbor, example/east.txt, misses it by two or three units:

    name: East Bank
    trust: 1
    103 0  # by the bridge
    200 0
    200 100
    102 99
    note: the ford floods in spring
    98 40

- Each file needs a `trust:` line with a whole number. A higher one means a better survey, so this
  page calls an outline *better* or *worse* than another by its trust.
- A corner is written as `X Y` or `X, Y`. The map is a flat grid, and both are whole numbers within
  a billion of zero. The word `verified` after a corner keeps it from moving.
- The corners go around the district in either direction. Don't repeat the first at the end.
- `name:` lines, `note:` lines, blank lines and anything after a `#` are kept as they are.

### 2. Preview the changes

Give the tolerance in grid units, and then the files. This changes none of them.

    $ out/stitch --tolerance 5 example/*.txt
    Changes
      example/west.txt: add (100, 40)
      example/east.txt: move (103, 0) to (100, 0)
      example/east.txt: move (102, 99) to (100, 100)
      example/east.txt: move (98, 40) to (100, 40)

    Shared stretches
      example/west.txt and example/east.txt: 3 points from (100, 0) to (100, 100)

    For review
      gap: example/north.txt (20, 112) is 12.00 from the border of example/west.txt (the widest of 4 corners)

    4 changes, 1 shared stretch, 1 place to review.
    Nothing was saved. Add --write to change 2 files.

East is trusted less, so two of its corners move to west's corners. The third moves onto west's
edge, and west gets that point too.

### 3. Review what's left

The report lists three kinds of place under `For review`.

- A `gap` is wider than the tolerance. The program looks for one within a *reach* of each corner,
  which is five times the tolerance unless you give `--review`. A gap that districts enclose is
  listed at any width.
- An `overlap` is ground that two districts both cover, as when one lies inside the other.
- A `refused` corner was close enough to stitch, but the edit would have broken a rule. The line
  gives the reason. The rest of that border is still stitched.

If a place is a mistake, correct the file or raise the tolerance, and preview again. If it's a real
river, lake or enclave, list it in a [keep file](#keep-a-river-a-lake-or-an-enclave).

### 4. Save with `--write`

`--write` saves the changes even if there are places left to review. It replaces the files, so keep
a copy of them as they were drawn.

    $ cp -R example map
    $ out/stitch --tolerance 5 --write map/*.txt | tail -n 2
    4 changes, 1 shared stretch, 1 place to review.
    Saved 2 files.
    $ cat map/east.txt
    name: East Bank
    trust: 1
    100 0  # by the bridge
    200 0
    200 100
    100 100
    note: the ford floods in spring
    100 40

## Options and exit codes

| Option | Meaning |
|-|-|
| `-t`, `--tolerance N` | Let a corner move this far, in grid units. It's required. |
| `-r`, `--review N` | Look this far from each corner for a wider gap. The default is 5 times the tolerance. |
| `-k`, `--keep FILE` | Leave the rivers, lakes and enclaves that this file lists, and don't list them for review. Giving it twice exits with 2. |
| `-l`, `--lock FILE` | Fit the others to this outline, and never change it. It may be given several times. |
| `-w`, `--write` | Save the changes in the files. Without it, they're only listed. |

The program exits with 0 if there's nothing to review, 1 if there is, 2 for bad input, and 3 if
saving or printing failed. A save that fails puts back the files that it had replaced, and says
`nothing was saved`. If it can't, it names the files that changed, which you then have to restore.

## How borders are stitched

A *seam* is where two outlines run along each other, and a *junction* is where three or more meet.
The program closes them with three kinds of edit.

- A corner *snaps* to a better corner that's within the tolerance, if it can.
- Otherwise it *lands* on a better edge. It moves onto that edge, and the edge gets the same point.
- A better corner that's near a worse edge stays where it is, and is *added* to that edge.

There's one exception to the rule that the worse outline gives way. If a verified corner would be
left for review, and is within the tolerance of a better outline's edge as that was drawn, the
better outline *takes it in*. Its edge bends to get the corner as an added point, unless it's
locked.

If both of a corner's edges run along one neighbor's border, within the tolerance, it's stitched to
that neighbor before any third district, even one that's nearer or more trusted.

A wider gap is measured along the straight line from a corner to the other border, and only over
open ground. A corner doesn't count if its line runs through a district or along a border. A bay in
the map's outer rim is open ground, so it's listed if it's within the reach.

[NOTES.md](NOTES.md) has the finer rules, such as how ties are broken.

## Keep a river, a lake or an enclave

A keep file records the places that a reviewer has checked. Give it with `--keep`. The program never
writes it.

    gap west.txt east.txt
    gap a.txt b.txt c.txt in 100 100 300 300  # lake
    inside "camp 2.txt" c.txt

Names are paths from the keep file's folder. Double quotes go around one that has a blank or `#`, or
is `in`. Blank lines and `#` notes are skipped. The report lists each line's places under `Kept`,
and they don't make the exit code 1.

A `gap` line names two or more outlines, which are the gap's *banks*. It holds each pair apart in a
box, at any tolerance. `in` gives two opposite corners of the box, which includes its edges. Without
it, the box is the whole map.

- The banks are still stitched outside the box, where they were drawn touching, and to others.
- An edit that would bring a pair together in the box isn't made. If the corner has no other choice,
  it's listed as refused, because `a kept gap would close`.
- A corner in the box is measured like a wider gap, and is kept unless it's inside the other
  district. Overlaps and refusals are still for review.
- An enclosed gap, such as a lake or a river that's closed at both ends, is kept if one line names
  every district around it and has all its corners in the box.
- A river's *mouth*, where it ends at a third outline, needs no line of its own. If that outline has
  the very point of a kept corner, it isn't listed again against the same far bank, as a gap or a
  refusal. It's only shown under `Kept` if a line covers it too.

An `inside` line says that the first district is an *enclave*, which lies within the second. It
changes no edit. If no part of the enclave lies outside after stitching, the overlap and the gaps
between the two are kept.

If a line is bad, the program exits with 2 and saves nothing. That includes a line that names an
outline twice, or one that isn't in the run. For that last kind, a line that starts with
`Limits: denied` comes before the message, since the program may only look at the files on its
command line.

## Lock an official boundary

`--lock` is for a boundary that volunteers have to fit but may not change. It names one of the run's
outlines, in any spelling. Any other name exits with 2, and nothing is saved.

- Its file is never written, so it may be read-only.
- Less trusted neighbors snap to its corners and get its points. It can't get theirs, so a
  neighbor's corner that's beside the middle of its edge, or on it, stays and is listed as refused,
  whether or not it's verified. To clear that, delete the corner or move it to a locked one.
- A lock doesn't raise its trust. A locked corner that would have moved stays, and is listed as
  refused, because `the outline is locked`, unless the map closes without moving it.
- At equal trust, locked outlines count as if their names sorted first, in the report too.

## Limits

- Each file is replaced whole, but a kill or a power cut during a save can leave some files new and
  the rest old. Restore the drawn files before running again, so keep a copy of them. A second run
  can't know what was drawn, and may close a kept gap or spoil a junction.
- Each run measures the tolerance from the files as they are then, so a second run can move a corner
  again.
- An enclosed gap beside a locked edge may be left out, or run together with another, if a
  neighbor's corners are on that edge. Those corners are listed as refused, so clear them and run
  again.
- An enclosed gap beside an overlap may be left out, or get the wrong area. The overlap is listed,
  so mend it and run again.
- A crowded junction may not close, and what's left there is listed. That can happen if the
  outlines' corners for it were drawn farther apart than the tolerance, if one is verified or
  locked, or if several corners of one outline are within the tolerance of it. It can also happen if
  the best of them snaps to a nearby corner that the rest can't reach. `--write` saves the overlap
  too, so try a smaller tolerance first, or move the corners together by hand.
- If a road is narrower than the tolerance, a corner near its end may be listed as refused against
  the district on its other side, even in a map that fits exactly. A smaller tolerance clears that.
- Where corners are closer together than the tolerance, a slanted or ragged seam may be left partly
  open or overlapping, and is then listed.
- A verified corner may be so close to a better corner, at a seam's end or a junction, that the two
  don't both fit. What's left is then listed.
- A map of 900 districts and 900,000 corners took 10 to 15 seconds and about 900 MB. Time grows with
  the square of the number of points that join one drawn edge: 10,000 took half a second, and 80,000
  took half a minute. It grows likewise with the number of unstitched corners within one reach.

## What's proved and what's tested

### Proved

The compiler proves these of a single run, for every input on which it gets as far as its report.
The first four are the promises at the top of this page.

- No corner is lost or moves farther than the tolerance, and no verified corner moves. Every added
  point is within the tolerance of the edge that was drawn there.
- Each shared stretch that's reported has exactly the same points on both sides. If a point of one
  outline lies exactly on another's border, then both have the point, or it's listed for review.
- No outline crosses or touches itself, loses its area or turns inside out.
- A saved file is the bytes that were read from it, with new numbers for the coordinates that
  changed and a line for each added point. Nothing else in it changes. The only other thing that's
  ever written to it is the bytes that were read, to put it back.

These are proved too.

- No file is written without `--write`.
- Whether a point is within the tolerance, and whether two edges meet, is decided with no rounding.
- When a shared point moves, it moves in every outline that has it.
- A corner that moves ends up shared with another outline that's trusted at least as much.
- Adding a verified corner to a better outline's edge moves no corner.
- Once an outline is marked as locked, none of its corners moves, it gets no point, and it isn't
  among the files that are saved or opened to write. Marking the ones that `--lock` names is only
  tested, and so is refusing a run that has the same file under a second name.
- The keep file only takes a gap or an overlap out of the review if a line names its districts,
  except at a river's mouth. An overlap needs an `inside` line, and a `gap` line only keeps corners
  that are in its box. An enclave that runs along an enclosed gap needn't be named beside the
  district around it. Whether a corner or an enclave really lies inside a district is only tested.
- At a river's mouth, a corner is only left out of the review if a gap was found from that very
  point to the same far bank, and a `gap` line names both banks and has the point in its box.

The proofs start at the corners, marks, trust and keep lines as they were read, and stop before the
report is printed and at the call that replaces a file. They don't say that any sliver gets closed,
or that a run ends without a crash. Nor do they say that every gap or overlap is found, or that one
which isn't kept reaches the report.

### Checked on every run

Before anything is saved, the program checks that each drawn outline has an area, and that each new
text reads back as exactly the stitched outline, with its trust, marks and direction.

### Only tested

The rest is only tested, mostly on generated maps and files, and holds within the limits above.

These tests are about stitching.

- Slivers within the tolerance do get closed unless they're kept or a lock is in the way. A gap that
  was drawn wider than the tolerance stays open.
- An edit is refused only if it breaks a rule, and the rest are still made.
- A worse outline never pulls a better one's corner to itself, and bends its edge by a unit or more
  only at a verified corner. Ties in trust are broken as NOTES.md says.
- A better corner within the tolerance of a worse edge, as that was drawn, is added to it unless
  that would break another rule.
- A verified corner that would be left for review is added to the better edge beside it, and no
  better corner then moves to it.
- A corner that lies along one seam is stitched there before any district that it doesn't run along.
- Where several corners make a junction on a better edge, the best of them goes to the point of that
  edge that it would without the rest. It may not if a rule refuses that point, if they were drawn
  more than twice the tolerance apart, or if a worse outline was drawn sharing that edge.
- A kept gap stays open. In its box, the banks don't come to touch or cross where they were drawn
  apart, and no corner there is joined to the other bank.

These are about the report and the files.

- Corners, marks, trust and the keep file are read correctly, and the report prints what was found.
- Every shared stretch is reported. Gaps within the reach, enclosed gaps and overlaps are listed,
  and a wider gap is only measured over open ground.
- Enclaves change nothing in the gaps that are listed between other districts, apart from the points
  that stitching them moves or adds.
- A locked corner that would have moved is listed as refused, unless the map closes without that.
- A crash, a disk error or two runs at once leave each file either old or new. A save that says
  `nothing was saved` leaves every file as it was, and any other that fails names those that
  changed.

## For programmers

`run` in src/main.stet shows the steps of a run. src/stitch.stet proposes the edits, src/turns.stet
says why one waits, and src/atlas.stet and src/border.stet make or refuse them. src/review.stet
gathers what's left, and only src/disk/ uses files.

Each module's own tests are beside it. Those that run the whole command or a generated map are in
src/rules/, sorted by rule, and src/testing/ has their generators, plain geometry and checks. A
change has to pass `stet prove --thorough` and `stet test --thorough --scripts`.
