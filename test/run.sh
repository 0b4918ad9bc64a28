#!/bin/sh
# Tests the exit codes of the built program, $PROGRAM, on real files. It runs in an empty folder.
set -eu

# Runs a command, saves what it prints in the file out, and checks its exit code and its words.
expect() {
  expected_code=$1
  expected_text=$2
  shift 2
  code=0
  "$@" > out 2>&1 || code=$?
  if [ "$code" != "$expected_code" ] || ! grep -qF -- "$expected_text" out; then
    echo "$*: expected $expected_code and '$expected_text', but got $code: $(cat out)"
    exit 1
  fi
}

expect 0 usage "$PROGRAM" --help
expect 0 '--hold FOLDER' "$PROGRAM" --help
expect 2 'no such file or folder' "$PROGRAM" missing.stl out.stl

# A header whose count is 5, with nothing after it.
printf '%80s\005\000\000\000' '' > cut.stl
cp cut.stl original.stl
expect 1 truncated "$PROGRAM" cut.stl out.stl
if [ -w /dev/full ]; then
  expect 3 'the report is incomplete' sh -c '"$PROGRAM" cut.stl out.stl > /dev/full'
fi

ln -s cut.stl symbolic.stl
ln cut.stl hard.stl
expect 2 'would overwrite' "$PROGRAM" cut.stl symbolic.stl
expect 2 'would overwrite' "$PROGRAM" cut.stl hard.stl
cmp cut.stl original.stl

# No link takes a held model to the printer's queue, or onto its original.
mkdir held queue
ln -s queue alias
expect 2 'would be OUTPUT' "$PROGRAM" cut.stl queue/cut.stl --hold alias
ln -s ../queue/other.stl held/cut.stl
expect 3 'access is denied' "$PROGRAM" cut.stl queue/job.stl --hold held
[ -z "$(ls -A queue)" ]
rm held/cut.stl
ln -s ../cut.stl held/cut.stl
expect 3 'access is denied' "$PROGRAM" cut.stl queue/job.stl --hold held
rm held/cut.stl
ln cut.stl held/cut.stl
expect 2 'would overwrite' "$PROGRAM" cut.stl queue/job.stl --hold held
cmp cut.stl original.stl

# FOLDER itself may be a link.
rm held/cut.stl
ln -s held shelf
expect 1 'Held back as shelf/cut.stl' "$PROGRAM" cut.stl queue/job.stl --hold shelf
cmp held/cut.stl out.stl
[ -z "$(ls -A queue)" ]

# The examples in README.md.
cp "$(dirname "$0")"/../samples/*.stl .
expect 1 '28.285 wide at (13.333, 6.667, 20), 3 edges: left open' "$PROGRAM" open-box.stl repaired.stl
expect 0 'Wrote 12 triangles. Ready to print.' "$PROGRAM" open-box.stl repaired.stl --max-hole 30
expect 0 'Wrote 20 triangles. Ready to print.' "$PROGRAM" stacked-blocks.stl repaired.stl --trim 5
expect 1 'Held back as held/open-box.stl' "$PROGRAM" open-box.stl repaired.stl --hold held
