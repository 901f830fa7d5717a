#!/usr/bin/env python3
# Gives the built program, $PROGRAM, files that are no mesh and far larger than memory. They're
# sparse, so they take no room on the disk.
import os
import random
import struct
import subprocess

HUGE = 200 << 30
TRIANGLE = b"v 0 0 0\nv 4 0 0\nv 0 5 0\nf 1 2 3\n"


# Zero bytes make up the size.
def save(name, beginning, size=None):
    with open(name, "wb") as out:
        out.write(beginning)
        out.truncate(size)


def run(arguments):
    command = f'exec "$PROGRAM" {arguments}'
    done = subprocess.run(command, shell=True, capture_output=True, text=True, timeout=30)
    return done.returncode, done.stdout, done.stderr


def expect_refusal(arguments, printed, reason):
    code, out, err = run(arguments)
    assert (code, out) == (2, printed), (arguments, reason, code, out, err)
    assert err.startswith(f"meshsum: {reason}") and err.count("\n") == 1, (reason, err)


save("tooth.obj", TRIANGLE)
save("resaved.obj", TRIANGLE.replace(b"1 2 3", b"2 3 1"))
save("worn.obj", TRIANGLE.replace(b"5", b"4"))
sums = run("sum tooth.obj resaved.obj worn.obj")[1]
the_rest = sums + "identical: resaved.obj is a copy of tooth.obj\n"

not_obj = "line 1: this isn't a line of an OBJ triangle mesh"
for beginning in [b"NRRD0004\n", b""]:
    save("ct.raw", beginning, HUGE)
    reason = f"ct.raw: {not_obj}"
    expect_refusal("sum --copies tooth.obj resaved.obj ct.raw worn.obj", the_rest, reason)
    expect_refusal("compare tooth.obj ct.raw", "", reason)
    expect_refusal("compare --weld ct.raw tooth.obj", "", reason)
    expect_refusal("sum - < ct.raw", "", f"-: {not_obj}")


def expect_skipped(beginning, reason, size=HUGE):
    save("ct.raw", beginning, size)
    arguments = "sum --copies tooth.obj resaved.obj ct.raw worn.obj"
    expect_refusal(arguments, the_rest, f"ct.raw: {reason}")


def ply(encoding, points, faces):
    return (
        b"ply\nformat %s 1.0\nelement vertex %d\n" % (encoding, points)
        + b"property float x\nproperty float y\nproperty float z\nelement face %d\n" % faces
        + b"property list uchar int vertex_indices\nend_header\n"
    )


# A scan in each format, of a few bytes to some megabytes, stops after any of its lines or records,
# or goes on after its last.
BINARY = b"binary_little_endian"
FACET = b"facet normal 0 0 1\nouter loop\n" + b"vertex 1 2 3\n" * 3 + b"endloop\nendfacet\n"
rng = random.Random(1)
for n in [1, 300, 40_000]:
    stl = b"solid scan\n" + FACET * n + b"endsolid scan\n"
    texts = [b"# scan\n" + TRIANGLE * n, stl]
    texts += [text.replace(b"\n", b"\r") for text in texts]
    texts.append(ply(b"ascii", n, n) + b"1 2 3\n" * n + b"3 0 0 0\n" * n)
    scans = [text.splitlines(True) for text in texts]
    scans.append(ply(BINARY, n, n).splitlines(True) + [bytes(12)] * n + [b"\3" + bytes(12)] * n)
    scans.append([bytes(80) + struct.pack("<I", n)] + [bytes(50)] * n)
    for parts in scans:
        for kept in [len(parts), 1] + [rng.randrange(len(parts)) for _ in range(4)]:
            junk = rng.choice([b"", b"?" + rng.randbytes(999)])
            expect_skipped(b"".join(parts[:kept]) + junk, "", rng.choice([HUGE, 8 * HUGE]))

# These go wrong inside a line that never ends.
expect_skipped(TRIANGLE + b"v 1 2", "line 5: expected a number")
expect_skipped(TRIANGLE + b"f 1 2 3 4", "line 5: a face needs exactly three corners")
expect_skipped(b"solid\n" + FACET[:38], "line 4: expected a number")
expect_skipped(b"ply\nformat ascii 1.0\nelement vertex 3", "line 3: this isn't a line of a PLY")
expect_skipped(ply(b"ascii", 3, 1) + b"1 2", "line 10: expected a number")

# These declare a huge mesh.
most, half = 1 << 30, struct.pack("<f", 0.5)
expect_skipped(ply(BINARY, most, 0), "it has no triangles")
expect_skipped(ply(BINARY, 8 * most, 1), "it has more than 1,073,741,824 points or faces")
expect_skipped(ply(BINARY, most, most) + half, "vertex 1: a coordinate isn't a whole number")
expect_skipped(ply(BINARY, most, most), "if its faces are triangles, there's more data than")
edges = b"element edge %d\nproperty int a\nelement face" % HUGE
for encoding in [b"ascii", BINARY]:
    expect_skipped(ply(encoding, 0, 1).replace(b"element face", edges) + b"1", "")
first_face = bytes(80) + struct.pack("<I", most) + bytes(12) + half
expect_skipped(first_face, "face 1: a coordinate isn't a whole number", 84 + 50 * most)

os.remove("ct.raw")
