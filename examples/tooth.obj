# A tooth, and a chip that lay beside it.
v 0 0 0
v 20 0 0
v 20 20 0
v 0 20 0
v 10 10 60
v 10 10 -15
v 50 0 0
v 54 0 0
v 50 5 0
v 50 0 6
f 1 2 5
f 2 3 5
f 3 4 5
f 4 1 5
f 2 1 6
f 3 2 6
f 4 3 6
f 1 4 6
f 7 9 8
f 7 8 10
f 8 9 10
f 9 7 10
