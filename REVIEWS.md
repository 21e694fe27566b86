# Reviews

## 2027-01-08, at 5039d88

I found three bugs, all in the listing of enclosed gaps. None damages a file.

What I tried, on the built program:
- 32,000 random maps of 2 to 9 districts, with locks, verified corners and `gap` lines, against a
  separate checker in exact arithmetic. There was no panic, no changed locked outline, no missed or
  false overlap, and no kept pair that came to meet in a box where it was drawn wholly apart. After an
  exit of 0, a second run changed nothing.
- By hand: lakes with enclaves, islands, overlaps and locked banks; `--lock` and `--keep` through
  links and other folders; Latin-1 names; pipes; one file twice; a byte order mark with CR LF and no
  last line ending; and the ends of the grid and of the tolerance.
- Size: seams of 20,000 corners a side (plain, locked, kept and verified), 10,000 districts, and 900
  enclaves in an outline of 100,000 corners. Each took under 4 seconds.

Below, commas part the corners, which each have a line of their own in a file.

### Bug 1: an enclave that touches an enclosed gap hides it, and the run exits with 0

    west.txt     trust: 2   0 0, 300 0, 300 100, 200 200, 300 300, 300 400, 0 400
    east.txt     trust: 2   300 0, 600 0, 600 400, 300 400, 300 300, 400 200, 300 100
    camp.txt     trust: 2   200 200, 150 230, 100 200, 150 170
    places.keep  inside camp.txt west.txt

    stitch -t 5 -k places.keep west.txt east.txt camp.txt

**Right:** exit 1, with `gap: east.txt, west.txt enclose an area of 20000 at (300, 300)`, as for those
two alone. The camp covers none of that ground, and no line keeps it. README.md lists an enclosed gap
"at any width", and NOTES.md has rule 9 and lets an enclave touch the border around it.

**Seen:** `0 places to review, 1 kept.` and exit 0. The gap is nowhere in the report. It's also missing
without `--keep`, and when the camp's first corner is drawn 3 away, at `197 200`. It comes back if the
camp has trust 1, or is renamed zone.txt.

### Bug 2: a gap that's enclosed against a locked edge isn't listed

    west.txt  trust: 3   0 0, 100 0, 100 400, 0 400
    east.txt  trust: 1   100 50, 400 50, 400 350, 100 350, 100 300, 250 300, 250 100, 100 100

    stitch -t 5 -l west.txt west.txt east.txt

**Right:** the four refusals, and `gap: west.txt, east.txt enclose an area of 30000 at (100, 100)`, which
is listed without `-l`. The same 150 by 200 of ground is enclosed either way.

**Seen:** only four refusals, each `0.00 from the border`, and exit 1. So the two seem to fit exactly.

Separate gaps can also be run together. Give west.txt the corners `0 0, 100 0, 100 700, 0 700`, and
east.txt `100 0, 400 0, 400 700, 100 700, 100 600, 200 600, 200 500, 100 500, 100 200, 200 200, 200 100,
100 100`. There are two ponds of 10000, at (100, 100) and (100, 500). With the lock, one gap of 20000
is listed at (100, 0), where there's none. And `gap west.txt east.txt in 90 90 210 210`, which keeps the
first pond without the lock, shows as `keeps nothing`.

### Bug 3: an enclosed gap next to an overlap is left out, or gets the wrong area

    west.txt  trust: 3   0 0, 300 0, 300 700, 0 700
    east.txt  trust: 1   300 0, 600 0, 600 700, 300 700, 300 600, 400 600, 400 400, 200 400, 200 100, 300 100

    stitch -t 5 west.txt east.txt

**Right:** the overlap, and an enclosed gap of 20000, from (300, 400) to (400, 600). No rule makes an
exception for districts that also overlap.

**Seen:** only the overlap, and exit 1. With east.txt's last two corners at `200 201, 300 201`, that same
gap is listed as `an area of 100 at (300, 201)`.

### For the owner to decide
These may be as intended, but could mislead someone.
- **Should a locked corner be listed if the map closes without it?** Take a, with trust 1 and
  `18 4, 19 22, -2 24`, b, with trust 2 and `25 42, 19 22, -2 24`, and c, with trust 3 and
  `24 41, 45 20, 20 23`. At `-t 2`, a's (19, 22) moves to (20, 23). With `-l a`, b gets an added point
  instead, nothing is listed, and it exits with 0. NOTES.md allows that, but the ticket and README.md
  say without exception that a locked corner that would have moved is listed.
- **Should a corner snap to the middle of a locked edge?** That's NOTES.md's first open question. With
  README.md's west.txt locked, east.txt's (98, 40) stays 2 inside it. So `--write` saves an overlap,
  and the two have no shared stretch. The refusal and the overlap are listed.
- **Should a kept river be listed if it's closed at both ends?** That's its second. Between four
  rectangles, `gap west.txt east.txt` shows as `keeps nothing`, and the river is for review. A reviewer
  may then delete the line that would hold the river open at a larger tolerance.
- **Should an enclosed gap's area leave out ground that another district covers?** An island of 5000
  in bug 1's gap leaves its area at 20000. And if west.txt and east.txt are both kept enclaves of a
  district that covers all of that gap, it's still listed.
