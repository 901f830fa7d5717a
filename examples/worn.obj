# tooth.obj, shuffled and moved, with its tip worn down and one face flipped.
v 110 10 -15
v 100 20 0
v 150 5 0
v 150 0 6
v 120 0 0
v 150 0 0
v 154 0 0
v 110 10 52
v 120 20 0
v 100 0 0
f 2 8 9
f 9 8 5
f 3 4 7
f 7 4 6
f 3 7 6
f 10 8 2
f 5 9 1
f 9 1 2
f 2 1 10
f 6 4 3
f 5 8 10
f 10 1 5
