#!/bin/sh
# Checks that the built program, $PROGRAM, gives a large and awkward scan the sums that it always
# has, however the file is written or reaches it, and refuses a bad line deep inside it.
set -e

# Prints 20,000 chips, a slab that has each face twice, and a small one that has each 400 times.
# Each object's faces follow its points. Usage: scan X_SHIFT X_SUFFIX
scan() {
  awk -v shift="$1" -v suffix="$2" '
    function point(x, y, z) { printf "v %d%s %d %d\n", x + shift, suffix, y, z; count++ }

    function slab(side, y, repeats,    i, row, at, first) {
      row = side + 1; first = count + 1
      for (i = 0; i < row * row; i++) point(10 * (i % row), y + 10 * int(i / row), i * i % 211)
      for (i = 0; i < repeats * side * side; i++) {
        at = first + int(i / side) % side * row + i % side
        print "f", at, at + 1, at + row + 1
        print "f", at + row, at, at + row + 1
      }
    }

    BEGIN {
      for (chip = 0; chip < 20000; chip++) {
        x = 99991 * chip - 1000000000; y = -50 - chip % 97
        point(x, y, 0); point(x + 1 + chip % 7, y, 0); point(x, y + 5, chip % 3)
        print "f -3 -2 -1"
        if (chip % 4 == 0) print "f -3 -1 -2"
      }
      slab(200, 0, 2)
      slab(10, 3000, 400)
    }'
}

# A line that's too long for the fast reader selects the general code.
for_general_code() {
  awk 'BEGIN { for (i = 0; i < 70000; i++) printf "#"; print "" }'
  cat "$1"
}

scan 0 '' > usual.obj
scan 1000000000 .000 | awk '{ printf "%s\r\n", $0 }' > moved.obj
for_general_code usual.obj > general.obj
scan 0 000000 > wide.obj

# Ends the lines in each of the three ways.
mix_line_ends() { awk '{ printf "%s%s", $0, NR % 3 ? NR % 7 ? "\r" : "\n" : "\r\n" }'; }

mix_line_ends < usual.obj > mixed.obj
mix_line_ends < general.obj > mixed_general.obj

# People keep their sums, so these must never change.
sums='2b60f0ca0a2c9c73 da48189c3ea64c25 a070d62d7ac87550'
for name in usual.obj moved.obj general.obj mixed.obj mixed_general.obj; do
  [ "$("$PROGRAM" sum $name)" = "$sums  $name" ]
  [ "$("$PROGRAM" sum - < $name)" = "$sums  -" ]
  [ "$(cat $name | "$PROGRAM" sum -)" = "$sums  -" ]
  [ "$("$PROGRAM" sum --pieces $name | sed '1d; s/ in .*//' | cksum)" = '1610233415 1474055' ]
done
[ "$("$PROGRAM" sum wide.obj)" = '2b60f0ca0a2c9c73 2ab5346096c8d224 cd1ce7dc05707ac5  wide.obj' ]

"$PROGRAM" compare usual.obj moved.obj > fast.out
"$PROGRAM" compare general.obj moved.obj | diff - fast.out
[ "$(sed 1q fast.out)" = 'same mesh' ]
[ "$(grep -c '^identical: ' fast.out)" = 20002 ]

# The scan has 100,522 points.
for line in 'f 1 2 100523' 'f 0 1 2' 'v 1 2 3.5' 'l 1 2 3'; do
  sed "200000s/.*/$line/" usual.obj > bad.obj
  for command in 'sum bad.obj' 'compare usual.obj bad.obj' 'compare bad.obj usual.obj'; do
    code=0
    "$PROGRAM" $command > out 2> err || code=$?
    [ "$code" = 2 ]
    [ ! -s out ]
    grep -q '^meshsum: bad.obj: line 200000: ' err
  done
  mix_line_ends < bad.obj | "$PROGRAM" sum - 2>&1 | grep -q '^meshsum: -: line 200000: '
done
