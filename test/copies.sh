#!/bin/sh
# Tests `sum --copies` in the built program, $PROGRAM, with real pipes, redirects and limits.
set -e

# Expects these lines after the sums, in the file out. Usage: expect_copies SUM_COUNT LINE...
expect_copies() {
  tail -n "+$(($1 + 1))" out > copies
  shift
  for line in "$@"; do echo "identical: $line"; done | diff - copies
}

# Usage: triangle HEIGHT SHIFT
triangle() { printf 'v 0 0 %d\nv 4 0 %d\nv 0 %d %d\nf 1 2 3\n' "$2" "$2" "$1" "$2"; }

triangle 5 0 > a.obj
triangle 5 9 > b.obj

# A named pipe can only be read once. A second open would wait forever.
mkfifo early late
timeout 60 cp a.obj early &
timeout 60 cp b.obj late &
timeout 60 "$PROGRAM" sum --copies early a.obj late > out
wait
expect_copies 3 'a.obj is a copy of early' 'late is a copy of early'

"$PROGRAM" sum --copies - b.obj < a.obj > out
expect_copies 2 'b.obj is a copy of -'

# Here standard input is a.obj itself, so deleting that would leave nothing.
"$PROGRAM" sum --copies - a.obj < a.obj > out
expect_copies 2

# A collection may have more files than can be open at once.
for i in $(seq 300); do triangle "$i" 1 > "scan$i.obj"; done
(ulimit -n 64 && "$PROGRAM" sum --copies scan*.obj a.obj > out)
expect_copies 301 'a.obj is a copy of scan5.obj'

# On a disk that reuses inode numbers, as ext4 does, the resaved second.obj gets first.obj's.
triangle 7 0 > first.obj
for name in second third fourth; do triangle 8 0 > $name.obj; done
timeout 60 "$PROGRAM" sum --copies first.obj late second.obj third.obj fourth.obj > out &
timeout 60 sh -c "{ sed -i '' first.obj second.obj; cat a.obj; } > late"
wait $!
expect_copies 5 'third.obj is a copy of second.obj' 'fourth.obj is a copy of second.obj'
