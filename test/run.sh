#!/bin/sh
# Tests the output and exit codes of the built program, $PROGRAM. It runs in an empty folder.
set -eu

# Runs a command, saves what it prints in the files out and err, and checks its exit code.
expect_exit() {
  expected_code=$1
  shift
  code=0
  "$@" > out 2> err || code=$?
  if [ "$code" != "$expected_code" ]; then
    echo "$*: expected exit code $expected_code, but got $code: $(cat err)"
    exit 1
  fi
}

expect_text() {
  grep -qF -- "$2" "$1" || { echo "expected '$2' in $1, but got: $(cat "$1")"; exit 1; }
}

printf 'trust: 2\n0 0\n100 0\n100 100\n0 100\n' > west
printf 'trust: 1\n103 0 # well\n200 50\n102 99\n' > east

expect_exit 0 "$PROGRAM" -t 5 west east
expect_text out 'east: move (103, 0) to (100, 0)'

expect_exit 1 "$PROGRAM" -t 1 west east
expect_text out 'gap: '

# Saving follows a link, and keeps the file's permissions.
ln -s east link
chmod 640 east
expect_exit 0 "$PROGRAM" -t 5 --write west link
printf 'trust: 1\n100 0 # well\n200 50\n100 100\n' | diff - east
test -L link
ls -l east | grep -q '^-rw-r-----'

# A pipe can't be read a second time, to see that it hasn't changed, so --write refuses one.
mkfifo pipe
timeout 10 cp west pipe &
expect_exit 3 timeout 10 "$PROGRAM" -t 5 --write pipe east
expect_text err 'nothing was saved'
wait

# A save that fails at its second file puts the first one back, and leaves nothing else behind.
mkdir full
cp west full
printf 'trust: 1\n103 50\n200 0\n200 100\nnote: %03000d\n' 0 > full/east
cp -R full drawn
(ulimit -f 1 && expect_exit 3 "$PROGRAM" -t 5 --write full/west full/east)
expect_text err 'nothing was saved'
diff -r drawn full

# A keep file's names are paths from its folder, and match however the command line spells them.
mkdir -p lists/old
ln -s .. lists/map
for name in ../east ./old/../../east ../link map/east "$PWD/east"; do
  echo "gap ../west \"$name\"" > lists/keep
  for spelling in east ./link lists/../east lists/map/east "$PWD/east"; do
    expect_exit 0 "$PROGRAM" -t 5 --keep lists/keep west "$spelling"
    test ! -s err
  done
done

echo 'gap map/west ../east' > lists/keep
(cd lists && expect_exit 0 "$PROGRAM" -t 5 --keep keep ../west ../east)

cp east lists/east
echo 'gap ../west east' > lists/keep
expect_exit 2 "$PROGRAM" -t 5 --keep lists/keep west east
expect_text err "stitch: lists/keep: line 1: \"east\" isn't one of the outlines in this run"

# A lock matches however either name is spelled. Without it, this tip would be added to east.
printf 'trust: 0\n97 50\n0 0\n0 100\n' > tip
for name in east ./link lists/map/east "$PWD/east"; do
  for spelling in east link lists/../east "$PWD/east"; do
    expect_exit 1 "$PROGRAM" -t 5 --write --lock "$name" tip "$spelling"
    expect_text out 'the outline is locked'
    test ! -s err
  done
done

# Nor can a locked file be written through a second name.
expect_exit 2 "$PROGRAM" -t 5 --write --lock east tip east link
cmp east lists/east

cat east | expect_exit 1 "$PROGRAM" -t 5 --lock /dev/stdin tip /dev/stdin

expect_exit 2 "$PROGRAM" -t 5 west missing
expect_text err 'no such file or folder'

expect_exit 0 "$PROGRAM" --help
expect_text out usage
