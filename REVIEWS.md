# Reviews

Bugs 1 and 4 to 7 have since been fixed, and the questions are settled in NOTES.md or given as limits
in README.md. So is what remains of bugs 2, 3 and 4.

## 2027-01-08, at 5039d88

I found three bugs, all in the listing of enclosed gaps. None damages a file.

What I tried, on the built program:
- 32,000 random maps of 2 to 9 districts, with locks, verified corners and `gap` lines, against a
  separate checker in exact arithmetic. There was no panic, no changed locked outline, no missed or
  false overlap, and no kept pair that came to meet in a box where it was drawn wholly apart. After an
  exit of 0, a second run changed nothing.
- By hand: lakes with enclaves, islands, overlaps and locked banks; `--lock` and `--keep` through
  links and other folders; Latin-1 names; pipes; one file twice; a byte order mark with CR LF and no
  last line ending; and the ends of the grid and of the tolerance.
- Size: seams of 20,000 corners a side (plain, locked, kept and verified), 10,000 districts, and 900
  enclaves in an outline of 100,000 corners. Each took under 4 seconds.

Below, commas part the corners, which each have a line of their own in a file.

### Bug 1: an enclave that touches an enclosed gap hides it, and the run exits with 0

    west.txt     trust: 2   0 0, 300 0, 300 100, 200 200, 300 300, 300 400, 0 400
    east.txt     trust: 2   300 0, 600 0, 600 400, 300 400, 300 300, 400 200, 300 100
    camp.txt     trust: 2   200 200, 150 230, 100 200, 150 170
    places.keep  inside camp.txt west.txt

    stitch -t 5 -k places.keep west.txt east.txt camp.txt

**Right:** exit 1, with `gap: east.txt, west.txt enclose an area of 20000 at (300, 300)`, as for those
two alone. The camp covers none of that ground, and no line keeps it. README.md lists an enclosed gap
"at any width", and NOTES.md has rule 9 and lets an enclave touch the border around it.

**Seen:** `0 places to review, 1 kept.` and exit 0. The gap is nowhere in the report. It's also missing
without `--keep`, and when the camp's first corner is drawn 3 away, at `197 200`. It comes back if the
camp has trust 1, or is renamed zone.txt.

### Bug 2: a gap that's enclosed against a locked edge isn't listed

    west.txt  trust: 3   0 0, 100 0, 100 400, 0 400
    east.txt  trust: 1   100 50, 400 50, 400 350, 100 350, 100 300, 250 300, 250 100, 100 100

    stitch -t 5 -l west.txt west.txt east.txt

**Right:** the four refusals, and `gap: west.txt, east.txt enclose an area of 30000 at (100, 100)`, which
is listed without `-l`. The same 150 by 200 of ground is enclosed either way.

**Seen:** only four refusals, each `0.00 from the border`, and exit 1. So the two seem to fit exactly.

Separate gaps can also be run together. Give west.txt the corners `0 0, 100 0, 100 700, 0 700`, and
east.txt `100 0, 400 0, 400 700, 100 700, 100 600, 200 600, 200 500, 100 500, 100 200, 200 200, 200 100,
100 100`. There are two ponds of 10000, at (100, 100) and (100, 500). With the lock, one gap of 20000
is listed at (100, 0), where there's none. And `gap west.txt east.txt in 90 90 210 210`, which keeps the
first pond without the lock, shows as `keeps nothing`.

### Bug 3: an enclosed gap next to an overlap is left out, or gets the wrong area

    west.txt  trust: 3   0 0, 300 0, 300 700, 0 700
    east.txt  trust: 1   300 0, 600 0, 600 700, 300 700, 300 600, 400 600, 400 400, 200 400, 200 100, 300 100

    stitch -t 5 west.txt east.txt

**Right:** the overlap, and an enclosed gap of 20000, from (300, 400) to (400, 600). No rule makes an
exception for districts that also overlap.

**Seen:** only the overlap, and exit 1. With east.txt's last two corners at `200 201, 300 201`, that same
gap is listed as `an area of 100 at (300, 201)`.

### For the owner to decide
These may be as intended, but could mislead someone.
- **Should a locked corner be listed if the map closes without it?** Take a, with trust 1 and
  `18 4, 19 22, -2 24`, b, with trust 2 and `25 42, 19 22, -2 24`, and c, with trust 3 and
  `24 41, 45 20, 20 23`. At `-t 2`, a's (19, 22) moves to (20, 23). With `-l a`, b gets an added point
  instead, nothing is listed, and it exits with 0. NOTES.md allows that, but the ticket and README.md
  say without exception that a locked corner that would have moved is listed.
- **Should a corner snap to the middle of a locked edge?** That's NOTES.md's first open question. With
  README.md's west.txt locked, east.txt's (98, 40) stays 2 inside it. So `--write` saves an overlap,
  and the two have no shared stretch. The refusal and the overlap are listed.
- **Should a kept river be listed if it's closed at both ends?** That's its second. Between four
  rectangles, `gap west.txt east.txt` shows as `keeps nothing`, and the river is for review. A reviewer
  may then delete the line that would hold the river open at a larger tolerance.
- **Should an enclosed gap's area leave out ground that another district covers?** An island of 5000
  in bug 1's gap leaves its area at 20000. And if west.txt and east.txt are both kept enclaves of a
  district that covers all of that gap, it's still listed.

## 2027-01-08, a second review, at f266a2c

I found four more bugs, numbered on from those above. Bugs 4 to 6 save wrong borders and exit with 0.

What I tried, on the built program:
- Saving: a write that fails partway, 40 kills of a run over 300 files, three runs at once, a file
  edited, removed or replaced during a run, a name of 254 bytes, owners and modes. Each file was left
  old or new. I ran as root, so I couldn't try a file that may not be written.
- 20,000 random maps of 2 to 6 districts, each also without its least trusted outlines and drawn the
  other way round. Those that exit with 0 had no missed gap straight across from a corner, and were
  also run again from each place where a save could stop. So were 18,000 maps with `gap` lines.
- 4,000 maps that already fit exactly, with narrow roads that end at the rim. None was changed.
- 19 kinds of seam of up to 32,000 corners a side, among them dense, ragged, slanted and round ones,
  and one with 8,000 `gap` lines. Each took under 8 seconds.

### Bug 4: running again after a cut-short save closes a kept gap

    north.txt   trust: 3   0 100, 104 100, 106 102, 200 100, 200 200, 0 200
    west.txt    trust: 2   0 0, 100 0, 100 99, 0 100
    east.txt    trust: 1   104 0, 200 0, 200 100, 104 102
    canal.keep  gap west.txt east.txt

The long note and the limit only make east.txt's save fail, as a full disk would:

    printf 'note: %03000d\n' 0 >> east.txt
    (ulimit -f 1; stitch -t 5 -w -k canal.keep *.txt)  # "saved 1 of 2 files, so run it again to finish"
    stitch -t 5 -w -k canal.keep *.txt

**Right:** the banks stay apart, as in one whole run, where they end at (104, 100) and (106, 102). They
were drawn apart, and NOTES.md's rule 8 says that a kept gap never closes. README.md says to run the
command again, and only warns that a corner may move again.

**Seen:** `east.txt: add (104, 100)`, which west.txt now has too, so the canal's end is saved shut. The
report says `0 places to review, 1 kept.`, and it exits with 0. A kept pair ended up touching in 34
of the 18,000 maps.

A second run can also spoil a junction with no keep file. These four close up in one run at `-t 5`:

    a  trust: 4   1 2, 99 0, 98 102 verified, 1 99
    b  trust: 4   -1 102, 102 102, 100 202, -2 202
    c  trust: 5   102 -2, 202 0, 199 100, 100 98
    d  trust: 5   98 101, 200 102, 199 200, 101 198

If a's save fails in that way, the second run saves an overlap of a and b. That one is listed.

### Bug 5: a second `--keep` silently drops the first, and its canal is stitched shut

    west.txt    trust: 2   0 0, 100 0, 100 100, 0 100
    east.txt    trust: 1   104 0, 200 0, 200 100, 104 100
    camp.txt    trust: 1   40 40, 60 40, 50 60
    canal.keep  gap west.txt east.txt
    camps.keep  inside camp.txt west.txt

    stitch -t 5 -w -k canal.keep -k camps.keep *.txt

**Right:** either both files count, or it exits with 2 and saves nothing. Nothing says that only the
last one counts, and `--lock`, beside it, may be given several times.

**Seen:** east.txt's bank is moved to (100, 0) and (100, 100) and saved, so the drawn bank is lost. It
says `0 places to review, 1 kept.` and exits with 0, with no word about canal.keep.

### Bug 6: a worse outline pulls a better one's corner to its own

    north.txt  trust: 3   0 100, 200 100, 200 200, 0 200
    west.txt   trust: 2   0 0, 100 0, 100 99, 0 100
    east.txt   trust: 1   100 0, 200 0, 200 100, 104 100

    stitch -t 5 north.txt west.txt east.txt

**Right:** west.txt's corner lands at (100, 100), as it does without east.txt, and east.txt's comes to
it. That's what happens if east.txt's is drawn at `104 99` or `104 101`. SPEC.md snaps the less trusted
outline to the better one, and rule 6 says that it "never moves a better one's corner".

**Seen:** `west.txt: move (100, 99) to (104, 100)`, no change to east.txt, and exit 0. So the worse
survey sets the whole border between those two. With east.txt's corner at `96 100`, west.txt's follows
it there, and at `-t 20` it follows it to `119 100`.

### Bug 7: a sliver within the tolerance is left open, and is made wider

    west.txt  trust: 3   0 0, 100 0, 104 400, 96 600, 100 1000, 0 1000
    east.txt  trust: 1   100 0, 200 0, 200 1000, 100 1000

    stitch -t 5 west.txt east.txt

**Right:** east.txt gets (104, 400) and (96, 600), and it exits with 0. Each is 4 from its edge, and
adding both breaks no rule. NOTES.md says "A gap is judged as it was drawn", and README.md that slivers
within the tolerance get closed. Its exception is for corners closer together than the tolerance.

**Seen:** only (104, 400) is added, then `gap: west.txt (96, 600) is 6.67 from the border of east.txt`,
and exit 1. A second run doesn't close it. Where a border of 2,000 corners, 20 apart, wandered by up
to 5 around a straight edge, 244 places were left for review.

### Also for the owner to decide
- **Should a map that fits exactly get refusals across a road's end?** Take west, with trust 3 and
  `0 0, 98 0, 100 0, 100 100, 0 100`, road, with trust 2 and `100 0, 106 0, 106 100, 100 100`, and east,
  with trust 1 and `106 0, 200 0, 200 100, 106 100`. At `-t 8` it exits with 1, for `refused: west (98, 0)
  is 8.00 from the border of east`. NOTES.md lets a refusal be measured along a border, but there's
  nothing to mend. Two in five of the 4,000 maps exited with 1.
- **Should `--write` refuse `/dev/stdin` before it saves anything?** It does for a pipe. But with
  README.md's files, `stitch -t 5 -w west.txt /dev/stdin < east.txt` saves west.txt and then exits with
  3. It says "run it again to finish", and each later run fails in the same way.
- **Should a read-only file stop the save for root too?** NOTES.md says that nothing is saved if one
  needs a change. Run as root, it replaces a file of mode 444, as the system allows.
