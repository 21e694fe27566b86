#!/bin/sh
# Stitches a map of 400 districts and about 100,000 corners with the built program, $PROGRAM.
set -eu

# Each district is a square that's drawn up to 2 units off, with its own spacing of corners.
awk 'BEGIN {
  for (cell = 0; cell < 400; cell++) {
    file = "district" cell
    left = cell % 20 * 3000 + cell * 7 % 5 - 2
    bottom = int(cell / 20) * 3000 + cell * 3 % 4 - 2
    gap = 40 + cell % 17
    printf "trust: %d\nnote: cell %d\n", cell * 11 % 6, cell > file
    for (at = 0; at < 2970; at += gap) print left + at, bottom > file
    for (at = 0; at < 2970; at += gap) print left + 3000, bottom + at > file
    for (at = 0; at < 2970; at += gap) print left + 3000 - at, bottom + 3000 > file
    for (at = 0; at < 2970; at += gap) print left, bottom + 3000 - at > file
    close(file)
  }
}'

# A copy has one corner in twenty verified, apart from those that are near a junction.
mkdir marked
awk 'function is_mid_seam(n) { return (n + 20) % 3000 > 40 }
  FNR == 1 { close(file); file = "marked/" FILENAME }
  { print $0 (FNR % 20 == 0 && (is_mid_seam($1) || is_mid_seam($2)) ? " verified" : "") > file }
' district*

# A grid of 20 by 20 has 760 seams.
"$PROGRAM" -t 8 marked/* > taken_in
grep -q ' 760 shared stretches, 0 places to review' taken_in

# In another copy, one district in ten is locked. Only the rest are saved.
mkdir official
cp district* official
"$PROGRAM" -t 8 --write $(printf -- '--lock %s ' official/*0) official/* > locked || test $? = 1
grep -q '^Saved 360 files' locked
for file in district*0; do cmp "$file" "official/$file"; done

"$PROGRAM" -t 8 --write district* > first
grep -q ' 760 shared stretches, 0 places to review' first
test "$(cat district* | grep -c '^note: cell')" = 400

"$PROGRAM" -t 8 district* > second
grep -q '^0 changes, 760 shared stretches, 0 places to review' second

# The time that a wide review takes depends on the open borders, and not on the stitched ones.
timeout 60 "$PROGRAM" -t 8 --review 10000 district* > wide || test $? = 1
grep -q '^0 changes, 760 shared stretches' wide

# Each corner along a long, wavy gap asks whether it's inside the other district.
awk 'BEGIN {
  print "trust: 2\n4000000 -9000\n0 -9000" > "south"
  print "trust: 1\n4000000 9000\n0 9000" > "north"
  for (at = 0; at < 200000; at++) {
    print 20 * at, int(30 * sin(at / 20)) > "south"
    print 20 * at + 7, int(30 * sin(at / 20)) + 14 > "north"
  }
}'

timeout 60 "$PROGRAM" -t 5 south north > wavy || test $? = 1
grep -q '^0 changes, 0 shared stretches, 1 place to review' wavy

# The same gap is a river that stays open, at a tolerance that would close it.
echo 'gap south north' > river
timeout 60 "$PROGRAM" -t 20 --review 20 --keep river south north > kept
grep -q '^0 changes, 0 shared stretches, 0 places to review, 1 kept' kept

# With a hundred ponds along it, the rest is stitched, and each pond is still there.
awk 'BEGIN {
  for (at = 20000; at < 4000000; at += 40000) print "gap south north in", at, -99, at + 999, 99
}' > ponds

timeout 60 "$PROGRAM" -t 20 --review 20 --keep ponds south north > kept
grep -q ' 101 shared stretches, 0 places to review, 100 kept' kept
