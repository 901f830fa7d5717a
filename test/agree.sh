#!/bin/sh
# Checks that the built program, $PROGRAM, prints the same by its fast code as by its general code,
# on a fossil with many tiles. A line that's too long for the fast reader selects the general code.
set -e

# Prints a rough ring with 40 loose chips. Multiplying by STRIDE scatters the numbers of the ring's
# points and faces. A worn one has a dent, a flipped spot and a hole, and has lost two chips.
# Usage: fossil STRIDE SHIFT IS_WORN
fossil() {
  awk -v stride="$1" -v shift="$2" -v is_worn="$3" '
    function in_spot(p, column, row) {
      return is_worn && (p % w - column) ^ 2 + (int(p / w) - row) ^ 2 < 60
    }

    BEGIN {
      w = 600; h = 300; points = w * h; turn = 8 * atan2(1, 1)
      for (i = 0; i < points; i++) {
        p = i * stride % points
        number[p] = i + 1
        u = turn * (p % w) / w; v = turn * int(p / w) / h
        r = 30000 + p * p % 1000003 % 200 - 90 * in_spot(p, 50, 40)
        out = 90000 + r * cos(v)
        print "v", int(out * cos(u)) + shift, int(out * sin(u)), int(r * sin(v))
      }
      for (i = 0; i < 2 * points; i++) {
        f = i * stride % (2 * points); p = int(f / 2)
        right = p - p % w + (p + 1) % w; up = (p + w) % points; across = (right + w) % points
        a = number[p]; b = number[f % 2 ? across : right]; c = number[f % 2 ? up : across]
        if (in_spot(p, 200, 100)) print "f", a, c, b
        else if (!in_spot(p, 400, 250)) print "f", b, c, a
      }
      for (chip = 2 * is_worn; chip < 40; chip++) {
        x = 7000 * chip - 140000 + shift; y = chip * chip * 50
        print "v", x, y, 40000; print "v", x + 50 + chip, y, 40000; print "v", x, y + 70, 40010
        print "f -3 -2 -1"
      }
    }'
}

mkdir fast general
fossil 1 0 0 > fast/original.obj
fossil 61403 -777 0 > fast/resaved.obj
fossil 35027 40 1 > fast/worn.obj
for name in original.obj resaved.obj worn.obj; do
  awk 'BEGIN { for (i = 0; i < 70000; i++) printf "#"; print "" }' | cat - fast/$name > general/$name
done

for code in fast general; do
  (
    cd $code
    "$PROGRAM" sum --pieces original.obj resaved.obj worn.obj
    "$PROGRAM" compare original.obj resaved.obj
    "$PROGRAM" compare --all-faces original.obj worn.obj || echo "exit $?"
    "$PROGRAM" compare --all-faces worn.obj resaved.obj || echo "exit $?"
  ) > $code.out
done

diff fast.out general.out
[ "$(grep -c ' patch: ' fast.out)" = 6 ]
[ "$(grep -c '^exit 1$' fast.out)" = 2 ]
