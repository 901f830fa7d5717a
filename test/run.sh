#!/bin/sh
# Tests the output and exit codes of the built program, $PROGRAM. It runs in an empty folder.
set -e

# Runs a command, saves what it prints in the files out and err, and checks its exit code.
expect_exit() {
  expected_code=$1
  shift
  code=0
  "$@" > out 2> err || code=$?
  if [ "$code" != "$expected_code" ]; then
    echo "$*: expected exit code $expected_code, but got $code: $(cat err)"
    exit 1
  fi
}

expect_text() {
  grep -qF -- "$2" "$1" || { echo "expected '$2' in $1, but got: $(cat "$1")"; exit 1; }
}

printf 'v 0 0 0\nv 4 0 0\nv 0 5 0\nf 1 2 3\n' > a.obj
expect_exit 0 "$PROGRAM" sum a.obj
expect_text out a.obj

expect_exit 2 "$PROGRAM" sum missing.obj
expect_text err 'no such file or folder'

expect_exit 0 "$PROGRAM" --help
expect_text out usage

# Prints a grid that wraps around both ways, with every point at the origin. Usage: torus WIDTH HEIGHT
torus() {
  awk -v w="$1" -v h="$2" 'BEGIN {
    for (i = 0; i < w * h; i++) print "v 0 0 0"
    for (y = 0; y < h; y++) for (x = 0; x < w; x++) {
      row = y * w + 1; next_row = (y + 1) % h * w + 1; next_x = (x + 1) % w
      print "f", row + x, row + next_x, next_row + next_x
      print "f", row + x, next_row + next_x, next_row + x
    }
  }'
}

# These have equal sums and are too alike to search through, so there must be no verdict.
torus 100 400 > wide.obj
torus 200 200 > square.obj
expect_exit 2 "$PROGRAM" compare wide.obj square.obj
expect_text err "can't tell whether two pieces are identical"
[ ! -s out ]
expect_exit 0 "$PROGRAM" compare wide.obj wide.obj

# Nor is one called a copy of the other. The search goes on, and the exit code stays.
cp a.obj spare.obj
expect_exit 0 "$PROGRAM" sum --copies wide.obj square.obj a.obj spare.obj
expect_text err "can't tell whether square.obj is a copy of wide.obj"
[ "$(tail -n +5 out)" = 'identical: spare.obj is a copy of a.obj' ]

# Prints a two-sided sheet that lacks every other triangle, and in which the scanner missed all but
# three rows. Multiplying by STRIDE scatters the numbers of its points and faces. Usage: sheet STRIDE
sheet() {
  awk -v k="$1" 'function at(p) { return p * k % 14400 } BEGIN {
    for (p = 0; p < 14400; p++) v[at(p)] = p < 360 ? p % 120 " " int(p / 120) " " p * p % 997 : "0 0 0"
    for (p = 0; p < 14400; p++) print "v", v[p]
    for (q = 0; q < 14400; q++) {
      p = q * k % 14400
      if (p % 120 == 119 || p >= 14280) continue
      a = at(p) + 1; b = at(p + 121) + 1; c = at(int(p / 120) % 2 ? p + 120 : p + 1) + 1
      print "f", a, b, c; print "f", a, c, b
    }
  }'
}

sheet 1 > sheet.obj
for stride in 7 11 101 13 1009 4999 7919; do
  sheet $stride > shuffled.obj
  expect_exit 0 "$PROGRAM" compare sheet.obj shuffled.obj
  expect_text out 'same mesh'
  expect_exit 0 "$PROGRAM" sum --copies sheet.obj shuffled.obj
  expect_text out 'identical: shuffled.obj is a copy of sheet.obj'
done
