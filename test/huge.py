#!/usr/bin/env python3
# Gives the built program, $PROGRAM, files that are no mesh and far larger than memory. They're
# sparse, so they take no room on the disk.
import os
import subprocess

HUGE = 200 << 30
TRIANGLE = b"v 0 0 0\nv 4 0 0\nv 0 5 0\nf 1 2 3\n"


# Zero bytes make up the size.
def save(name, beginning, size=None):
    with open(name, "wb") as out:
        out.write(beginning)
        out.truncate(size)


def run(arguments):
    command = f'exec "$PROGRAM" {arguments}'
    done = subprocess.run(command, shell=True, capture_output=True, text=True, timeout=30)
    return done.returncode, done.stdout, done.stderr


def expect_refusal(arguments, printed, reason):
    code, out, err = run(arguments)
    assert (code, out) == (2, printed), (arguments, reason, code, out, err)
    assert err.startswith(f"meshsum: {reason}") and err.count("\n") == 1, (reason, err)


save("tooth.obj", TRIANGLE)
save("resaved.obj", TRIANGLE.replace(b"1 2 3", b"2 3 1"))
save("worn.obj", TRIANGLE.replace(b"5", b"4"))
sums = run("sum tooth.obj resaved.obj worn.obj")[1]
the_rest = sums + "identical: resaved.obj is a copy of tooth.obj\n"

not_obj = "line 1: this isn't a line of an OBJ triangle mesh"
for beginning in [b"NRRD0004\n", b""]:
    save("ct.raw", beginning, HUGE)
    reason = f"ct.raw: {not_obj}"
    expect_refusal("sum --copies tooth.obj resaved.obj ct.raw worn.obj", the_rest, reason)
    expect_refusal("compare tooth.obj ct.raw", "", reason)
    expect_refusal("compare --weld ct.raw tooth.obj", "", reason)
    expect_refusal("sum - < ct.raw", "", f"-: {not_obj}")

os.remove("ct.raw")
