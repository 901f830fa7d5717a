#!/usr/bin/env python3
# Runs the built program, $PROGRAM, on one large scan in every format, from a file and from a pipe.
# The scan is large.sh's slab, of 1000 by 1000 squares unless another side is given.
import os
import struct
import subprocess
import sys

side = int(sys.argv[1]) if len(sys.argv) > 1 else 1000
row = side + 1
points = [(10 * (p % row), 10 * (p // row), p * p % 99991 % 50) for p in range(row * row)]
face_count = 2 * side * side


def face(f):
    p = f // 2 // side * row + f // 2 % side
    return (p, p + row + 1, p + row) if f % 2 else (p, p + 1, p + row + 1)


# Multiplying by a prime scatters the faces.
faces = [face(i * 611953 % face_count) for i in range(face_count)]


def obj(out):
    out.writelines(b"v %d %d %d\n" % point for point in points)
    out.writelines(b"f %d %d %d\n" % (a + 1, b + 1, c + 1) for a, b, c in faces)


def unwelded_obj(out):
    lines = [b"v %d %d %d\n" % point for point in points]
    out.writelines(lines[a] + lines[b] + lines[c] + b"f -3 -2 -1\n" for a, b, c in faces)


def ply(out, encoding, point_bytes, face_bytes):
    out.write(
        b"ply\nformat %s 1.0\nelement vertex %d\n" % (encoding, len(points))
        + b"property float x\nproperty float y\nproperty float z\nelement face %d\n" % face_count
        + b"property list uchar int vertex_indices\nend_header\n"
    )
    out.writelines(point_bytes(*point) for point in points)
    out.writelines(face_bytes(3, *corners) for corners in faces)


def text_ply(out):
    ply(out, b"ascii", lambda *xyz: b"%d %d %d\r\n" % xyz, lambda *abc: b"%d %d %d %d\r\n" % abc)


def binary_ply(out):
    ply(out, b"binary_big_endian", struct.Struct(">3f").pack, struct.Struct(">B3i").pack)


def binary_stl(out):
    corners = [struct.pack("<3f", *point) for point in points]
    out.write(b"solid slab".ljust(80) + struct.pack("<I", face_count))
    out.writelines(bytes(12) + corners[a] + corners[b] + corners[c] + bytes(2) for a, b, c in faces)


def text_stl(out, end=b"\n"):
    lines = [b"vertex %e %e %e" % point + end for point in points]
    facet = b"facet normal 0 0 1\nouter loop\n%s%s%sendloop\nendfacet\n".replace(b"\n", end)
    out.write(b"solid slab" + end)
    out.writelines(facet % (lines[a], lines[b], lines[c]) for a, b, c in faces)
    out.write(b"endsolid slab" + end)


def text_stl_with_returns(out):
    text_stl(out, b"\r")


def save(name, write):
    with open(name, "wb") as out:
        write(out)


def run(command):
    done = subprocess.run(command, shell=True, capture_output=True, text=True)
    return done.returncode, done.stdout, done.stderr


def expect(command, *expected):
    found = run(command)
    assert found == expected, f"{command}: expected {expected}, but got {found}"


save("slab.obj", obj)
sums = run('"$PROGRAM" sum slab.obj')[1][:50]
assert side != 1000 or sums == "57eff1851e114e33 ea67ff9391e12ed9 064c188192fe344e"
same = (
    "same mesh\nsums: connections equal, shape equal, facing equal\n"
    f"identical: first piece 1 and second piece 1, {face_count:,} faces\n"
)

cut, stl_size = 14, 84 + 50 * face_count
for write, option, if_cut in [
    (unwelded_obj, "--weld", None),
    (text_ply, "", "there's less data than the header declares"),
    (binary_ply, "", f"face {face_count - 1}: there's less data than the header declares"),
    (binary_stl, "", f"declares {stl_size:,} bytes, but it has {stl_size - cut:,}"),
    (text_stl, "", f"line {7 * face_count + 2}: endsolid is missing"),
    (text_stl_with_returns, "", f"line {7 * face_count + 2}: endsolid is missing"),
]:
    save("copy", write)
    expect(f'"$PROGRAM" sum {option} copy', 0, f"{sums}  copy\n", "")
    expect('cat copy | "$PROGRAM" sum --weld -', 0, f"{sums}  -\n", "")
    expect(f'"$PROGRAM" compare {option} slab.obj - < copy', 0, same, "")
    expect(
        f'cat copy | "$PROGRAM" sum --copies {option} - slab.obj copy',
        0,
        f"{sums}  -\n{sums}  slab.obj\n{sums}  copy\n"
        "identical: slab.obj is a copy of -\nidentical: copy is a copy of -\n",
        "",
    )
    if if_cut:
        os.truncate("copy", os.path.getsize("copy") - cut)
        code, printed, complaint = run('"$PROGRAM" compare copy slab.obj')
        assert (code, printed) == (2, ""), (write, code, printed)
        assert complaint.startswith("meshsum: copy: ") and complaint.endswith(if_cut + "\n"), complaint
