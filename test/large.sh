#!/bin/sh
# Runs the built program, $PROGRAM, on scans of two million triangles.
set -e

# Prints a rough slab of 1000 by 1000 squares. Multiplying by STRIDE scatters the numbers of its
# points and faces. A damaged slab has one point raised and one face flipped.
# Usage: slab STRIDE SHIFT IS_DAMAGED
slab() {
  awk -v stride="$1" -v shift="$2" -v is_damaged="$3" 'BEGIN {
    side = 1000; row = side + 1; points = row * row; faces = 2 * side * side
    for (i = 0; i < points; i++) {
      p = i * stride % points
      number[p] = i + 1
      z = p * p % 99991 % 50 + (is_damaged && p == 500 * row + 500)
      print "v", 10 * (p % row) + shift, 10 * int(p / row), z
    }
    for (i = 0; i < faces; i++) {
      f = i * stride % faces
      square = int(f / 2); p = int(square / side) * row + square % side
      a = number[p]; b = number[f % 2 ? p + row + 1 : p + 1]; c = number[f % 2 ? p + row : p + row + 1]
      if (is_damaged && f == 0) print "f", a, c, b
      else if (i % 2 && stride > 1) print "f", b, c, a
      else print "f", a, b, c
    }
  }'
}

slab 1 0 0 > original.obj
slab 611953 -777 0 > resaved.obj
slab 350377 40 1 > damaged.obj

"$PROGRAM" sum original.obj resaved.obj damaged.obj > sums
[ "$(cut -d ' ' -f 1 sums | uniq | wc -l)" -eq 1 ]
[ "$(cut -d ' ' -f 1-3 sums | uniq -c | awk '{ printf $1 }')" = 21 ]

# People keep their sums, so these must never change.
diff - sums <<END
57eff1851e114e33 ea67ff9391e12ed9 064c188192fe344e  original.obj
57eff1851e114e33 ea67ff9391e12ed9 064c188192fe344e  resaved.obj
57eff1851e114e33 fe899573b42902ae e8c599c750ad5c6e  damaged.obj
END

"$PROGRAM" sum --copies original.obj resaved.obj damaged.obj > report
echo 'identical: resaved.obj is a copy of original.obj' | cat sums - | diff - report

"$PROGRAM" compare original.obj resaved.obj > report
diff - report <<END
same mesh
sums: connections equal, shape equal, facing equal
moved: the second scan, by (-777, 0, 0)
identical: first piece 1 and second piece 1, 2,000,000 faces
END

code=0
"$PROGRAM" compare original.obj damaged.obj > report || code=$?
[ "$code" = 1 ]
diff - report <<END
different meshes
sums: connections equal, shape different, facing different
moved: the second scan, by (40, 0, 0)
similar: first piece 1 and second piece 1, 1,999,994 faces in common
changed patch: (4990, 4990, 6) to (5010, 5010, 49)
  first: 6 faces: 998999 999000 999002 1000999 1001001 1001002
  second: 6 faces: 603314 770688 854375 1229314 1313001 1480375
flipped patch: (0, 0, 0) to (10, 10, 44)
  first: 1 face: 1
  second: 1 face: 1
END
