# tooth.obj, shuffled and moved.
v 100 20 0
v 100 0 0
v 154 0 0
v 150 0 6
v 110 10 -15
v 120 0 0
v 120 20 0
v 150 0 0
v 150 5 0
v 110 10 60
f 1 10 7
f 6 10 2
f 7 10 6
f 7 5 1
f 9 4 3
f 8 4 9
f 6 5 7
f 3 4 8
f 2 10 1
f 9 3 8
f 2 5 6
f 1 5 2
