# Shared Border Stitcher

Closes the slivers between hand-drawn map areas. It snaps the less trusted outline to the better
surveyed one, gives both the same points along their shared border, and lists wider gaps for review.

Build it with `stet release -o out/stitch`, and try it:

    $ out/stitch --tolerance 5 example/*.txt
    Changes
      example/west.txt: add (100, 40)
      example/east.txt: move (103, 0) to (100, 0)
      example/east.txt: move (102, 99) to (100, 100)
      example/east.txt: move (98, 40) to (100, 40)

    Shared stretches
      example/west.txt and example/east.txt: 3 points from (100, 0) to (100, 100)

    For review
      gap: example/north.txt (20, 112) is 12.00 from the border of example/west.txt (the widest of 4 corners)

    4 changes, 1 shared stretch, 1 place to review.
    Nothing was saved. Add --write to change 2 files.

| Option | Meaning |
|-|-|
| `-t`, `--tolerance N` | How far a corner may move, in grid units. It's required. |
| `-r`, `--review N` | How far from each corner to look for a wider gap. The default is 5 times the tolerance. A gap that districts enclose is listed at any width. |
| `-w`, `--write` | Save the changes in the files. Without it, they're only listed. |

It exits with 0 if there's nothing to review, 1 if there is, 2 for bad input, and 3 if saving or
printing failed. Each file is replaced whole. If a save is cut short, run the command again.

## An outline's file

    name: West Bank
    trust: 3
    0 0
    100 0 verified  # bridge
    100 100
    0 100

- `trust:` is required. It's a whole number, and a higher one means a better survey.
- A corner is `X Y` or `X, Y`, in whole numbers within a billion of zero. `verified` pins it.
- Corners go around the district in either direction. Don't repeat the first at the end.
- `name:` lines, `note:` lines, blank lines and anything after a `#` are kept as they are.

[NOTES.md](NOTES.md) has the finer rules, such as how ties are broken.

## What's proved, checked and tested

**Proved** of the stitched outlines, for every input:
- No corner is lost or moves farther than the tolerance, and no verified corner moves.
- Every added point is within the tolerance of the edge that was drawn there. The formula for the
  distance to an edge is only tested.

It's also proved that no file is written without `--write`.

**Checked on every run,** before anything is saved: each new text is read back, and has to hold
exactly the stitched points, in an outline that doesn't cross, touch or double back on itself. That
check is proved to miss no pair of edges. The test of whether two edges meet is only tested.

**Only tested:**
- Slivers do get closed, with the same points on both sides, and the less trusted outline gives way.
- An edit that would cross or collapse an outline is refused in all the outlines that it touches,
  and the rest are still made.
- Wider gaps, refusals and overlaps are listed.
- Files are read correctly, and all but their coordinates is kept byte for byte.
- Saving survives crashes, disk errors and two runs at once.

A map of 900 districts and 900,000 corners took under 10 seconds and 900 MB.
