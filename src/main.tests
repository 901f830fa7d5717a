// These tests run the real main on a simulated machine. Those of `sum --copies` are in
// copies.tests.
import sim
import tasks
import server/scenarios { CommandResult, run_command, write_file }
import ./files {
  binary_ply, binary_stl, first_stl, format_count, in_format, solid_of, text_ply, text_stl,
}
import ./fixtures {
  fang_obj, fang_sums, fuller_fang_sums, large_slab, rib, split_tooth_ply, tetrahedron_obj,
  tetrahedron_sums, three_faces, tooth, tooth_body, tooth_points, tooth_sums, with_tool,
}
import ./mesh { Mesh }
import ./samples { moved, obj_text, point, shuffled, terrain, together }
import ./scan { Scan }
import ./weld

// Summing.

test "sum reads files and standard input" with scenarios {
  with_tool(() => {
    expect run_command("sum a.obj -", input: tetrahedron_obj)
      == CommandResult { stdout: "{tetrahedron_sums}  a.obj\n{tetrahedron_sums}  -\n" }
  })
}

test "sum --pieces lists the largest piece first" with scenarios {
  chip = "v 9 9 9\nv 9 8 9\nv 8 9 9\nf -1 -2 -3\n"
  with_tool(() => {
    printed = run_command("sum --pieces -", input: tetrahedron_obj + chip).stdout
    expect printed.lines().map(line => line[52..]) == [
      "-",
      "  piece 1, 4 faces in (0, 0, 0) to (4, 5, 6)",
      "  piece 2, 1 face in (8, 8, 9) to (9, 9, 9)",
    ]
  })
}

test "a large scan has the same sums in a file, in a pipe and far away" with scenarios {
  text = obj_text(large_slab(0))
  expect text.size > scan_file.small_file
  with_tool(() => {
    write_file("near.obj", text)
    write_file("far.obj", obj_text(large_slab(1 << 40)))
    printed = run_command("sum near.obj - far.obj", input: text).stdout
    expected = Scan.new(large_slab(0)).whole.sums
    expect printed == "{expected}  near.obj\n{expected}  -\n{expected}  far.obj\n"
  })
}

// Comparing.

// Runs compare on two meshes, and expects its exit code and all that it prints.
fn expect_report(first: Mesh, second: Mesh, exit_code: u8, lines: [Str]) {
  with_tool(() => {
    write_file("first.obj", obj_text(first))
    expect run_command("compare first.obj -", input: obj_text(second))
      == CommandResult { exit_code, stdout: lines.join("\n") + "\n" }
  })
}

test "compare finds that a resaved and moved scan is the same" with scenarios {
  original = together([samples.tetrahedron(), terrain(2, 1)])
  expect_report(original, moved(shuffled(original, 1), point(5, 0, -3)), 0, [
    "same mesh",
    "sums: connections equal, shape equal, facing equal",
    "moved: the second scan, by (5, 0, -3)",
    "identical: first piece 1 and second piece 1, 8 faces",
    "identical: first piece 2 and second piece 2, 4 faces",
  ])
}

test "compare lists pieces that were moved, removed and added" with scenarios {
  chip = Mesh {
    points: [point(9, 9, 9), point(9, 8, 9), point(8, 9, 9)],
    faces: [samples.face(0, 1, 2)],
  }

  other_chip = Mesh { ..chip, points: [point(1, 1, 1), point(1, 4, 1), point(1, 1, 3)] }
  first = together([samples.tetrahedron(), terrain(2, 1), chip])
  second = together([other_chip, terrain(2, 1), moved(samples.tetrahedron(), point(0, 7, 0))])
  expect_report(first, second, 1, [
    "different meshes",
    "sums: connections equal, shape different, facing different",
    "identical: first piece 1 and second piece 1, 8 faces",
    "identical: first piece 2 and second piece 2, 4 faces, moved apart by (0, 7, 0)",
    "removed: first piece 3, 1 face in (8, 8, 9) to (9, 9, 9)",
    "added: second piece 3, 1 face in (1, 1, 1) to (1, 4, 3)",
  ])
}

test "compare gives a removed or an added piece's bounds in its own scan" with scenarios {
  drawer = "v 0 30 0\nv 3 30 0\nv 0 34 1\nv 0 0 0\nv 40 0 0\nv 0 12 0\nv 8 8 32\nv 60 0 0\n"
    + "v 90 0 0\nv 90 9 0\nv 60 9 5\n"
    + "f 1 2 3\nf 4 6 5\nf 4 5 7\nf 5 6 7\nf 6 4 7\nf 8 9 10\nf 8 10 11\n"
  later = "v 160 7 0\nv 190 7 0\nv 190 16 0\nv 160 16 5\nv 120 50 2\nv 127 50 2\nv 120 52 9\n"
    + "v 100 0 0\nv 140 0 0\nv 100 12 0\nv 108 8 32\n"
    + "f 1 2 3\nf 1 3 4\nf 5 6 7\nf 8 10 9\nf 8 9 11\nf 9 10 11\nf 10 8 11\n"
  with_tool(() => {
    write_file("drawer.obj", drawer)
    write_file("later.obj", later)
    expect run_command("compare drawer.obj later.obj") == CommandResult {
      exit_code: 1,
      stdout: """
        different meshes
        sums: connections equal, shape different, facing different
        moved: the second scan, by (100, 0, 0)
        identical: first piece 1 and second piece 1, 4 faces
        identical: first piece 2 and second piece 2, 2 faces, moved apart by (0, 7, 0)
        removed: first piece 3, 1 face in (0, 30, 0) to (3, 34, 1)
        added: second piece 3, 1 face in (120, 50, 2) to (127, 52, 9)

        """,
    }
  })
}

test "compare lists changed and flipped patches" with scenarios {
  solid = samples.tetrahedron()
  damaged = Mesh { ..solid, faces: [solid.faces[3].flipped(), solid.faces[1], solid.faces[2]] }
  expect_report(solid, moved(damaged, point(1, 1, 1)), 1, [
    "different meshes",
    "sums: connections different, shape different, facing different",
    "moved: the second scan, by (1, 1, 1)",
    "similar: first piece 1 and second piece 1, 3 faces in common",
    "changed patch: (0, 0, 0) to (4, 5, 0)",
    "  first: 1 face: 1",
    "  second: no faces",
    "flipped patch: (0, 0, 0) to (0, 5, 6)",
    "  first: 1 face: 4",
    "  second: 1 face: 1",
  ])
}

test "a changed patch comes before a flipped one, and only ten faces are listed" with scenarios {
  whole = rib(0, 7)
  worn = Mesh {
    ..whole,
    faces: whole.faces[..12].map(face => samples.face(face.c, face.b, face.a)) + [whole.faces[13]],
  }

  (option, rest) = each(("", "..."), ("--all-faces", "11 12"))
  with_tool(() => {
    write_file("rib.obj", obj_text(whole))
    write_file("worn.obj", obj_text(worn))
    expect run_command("compare {option} rib.obj worn.obj") == CommandResult {
      exit_code: 1,
      stdout: """
        different meshes
        sums: connections different, shape different, facing different
        similar: first piece 1 and second piece 1, 13 faces in common
        changed patch: (60, 0, 21) to (70, 10, 49)
          first: 1 face: 13
          second: no faces
        flipped patch: (0, 0, 0) to (60, 10, 36)
          first: 12 faces: 1 2 3 4 5 6 7 8 9 10 {rest}
          second: 12 faces: 1 2 3 4 5 6 7 8 9 10 {rest}

        """,
    }
  })
}

test "a piece that broke in two is similar to both halves, with a seam" with scenarios {
  broken = together([moved(rib(4, 7), point(0, 100, 0)), rib(0, 4)])
  with_tool(() => {
    write_file("rib.obj", obj_text(rib(0, 7)))
    write_file("broken.obj", obj_text(broken))
    expect run_command("compare rib.obj broken.obj") == CommandResult {
      exit_code: 1,
      stdout: """
        different meshes
        sums: connections different, shape different, facing different
        similar: first piece 1 and second piece 1, 8 faces in common
        similar: first piece 1 and second piece 2, 6 faces in common, moved apart by (0, 100, 0)
        seam patch: (30, 0, 9) to (50, 10, 25)
          first: 4 faces: 7 8 9 10
          second: 4 faces: 1 2 13 14

        """,
    }
  })
}

test "a large patch is listed in full only with --all-faces" with scenarios {
  slab = terrain(3, 1)
  inside_out = obj_text(Mesh { ..slab, faces: slab.faces.map(face => face.flipped()) })
  with_tool(() => {
    write_file("slab.obj", obj_text(slab))
    start = "second: 18 faces: 1 2 3 4 5 6 7 8 9 10"
    expect run_command("compare slab.obj -", input: inside_out).stdout.ends_with("{start} ...\n")
    expect run_command("compare --all-faces slab.obj -", input: inside_out).stdout
      .ends_with("{start} 11 12 13 14 15 16 17 18\n")
  })
}

test "equal sums don't make two scans the same" with scenarios {
  expect_report(samples.collapsed_torus(12, 3), samples.collapsed_torus(6, 6), 1, [
    "different meshes",
    "sums: connections equal, shape equal, facing equal",
    "similar: first piece 1 and second piece 1, 72 faces in common",
    "no patch: the similar pieces differ only in how their coinciding points are joined",
  ])
}

test "compare works at the ends of the coordinates' range" with scenarios {
  far = 999_999_999_999_999_000
  (slab, solid) = (terrain(2, 1), samples.tetrahedron())
  chipped = Mesh { ..solid, faces: solid.faces[1..] }
  first = together([moved(slab, point(far, 0, 0)), moved(solid, point(-far, 0, 0))])
  second = together([moved(slab, point(-far, 0, 0)), moved(chipped, point(far, 0, 0))])
  expect_report(first, second, 1, [
    "different meshes",
    "sums: connections different, shape different, facing different",
    "moved: the second scan, by ({-2 * far}, 0, 0)",
    "identical: first piece 1 and second piece 1, 8 faces",
    "similar: first piece 2 and second piece 2, 3 faces in common, moved apart by ({4 * far}, 0, 0)",
    "changed patch: ({-far}, 0, 0) to ({4 - far}, 5, 0)",
    "  first: 1 face: 9",
    "  second: no faces",
  ])
}

test "compare reports on a large scan" with scenarios {
  var holed = large_slab(7)
  _ = holed.faces.remove(0)
  corners = large_slab(0).faces[0].corners().map(corner => holed.points[corner].z)
  expect_report(large_slab(0), holed, 1, [
    "different meshes",
    "sums: connections different, shape different, facing different",
    "moved: the second scan, by (7, 0, 0)",
    "similar: first piece 1 and second piece 1, 4,999 faces in common",
    "changed patch: (0, 0, {corners.min() else 0}) to (10, 10, {corners.max() else 0})",
    "  first: 1 face: 1",
    "  second: no faces",
  ])
}

// Formats.

test "a scan has the same sums in each text format" with scenarios {
  ply = "ply\r\nformat ascii 1.0\r\ncomment made by a scanner\r\nobj_info drawer 7\r\n"
    + "element vertex 4\r\nproperty float nx\r\nproperty float z\r\nproperty float y\r\n"
    + "property float x\r\nproperty uchar red\r\nelement face 4\r\n"
    + "property list uint8 float32 texcoord\r\nproperty list uint8 int32 vertex_index\r\n"
    + "element camera 1\r\nproperty float view_px\r\nend_header\r\n0.25 0.0 0 0 200\r\n"
    + "0.25 0.0 0 40 200\r\n0.25 0.0 12 0 200\r\n0.25 32.0 8 8 200\r\n2 0.5 0.5 3 0 2 1\r\n"
    + "2 0.5 0.5 3 0 1 3\r\n2 0.5 0.5 3 1 2 3\r\n2 0.5 0.5 3 2 0 3\r\n1.5\r\n"
  stl = "solid root\nfacet normal nan nan nan\n outer loop\n"
    + "  vertex 0.000000e+00 0.000000e+00 0.000000e+00\n"
    + "  vertex 0.000000e+00 1.200000e+01 0.000000e+00\n"
    + "  vertex 4.000000e+01 0.000000e+00 0.000000e+00\n endloop\nendfacet\nendsolid root\n"
    + "solid crown\nfacet normal 0 0 0\n outer loop\n  vertex -0.0 0 0\n  vertex 40 0 0\n"
    + "  vertex 8 8 32\n endloop\nendfacet\nfacet normal 0 0 0\n outer loop\n"
    + "  vertex 40 0 0\n  vertex 0 12 0\n  vertex 8 8 32\n endloop\nendfacet\n"
    + "facet normal 0 0 0\n outer loop\n  vertex 0 12 0\n  vertex -0.0 0 0\n  vertex 8 8 32\n"
    + " endloop\nendfacet\nendsolid crown\n"
  with_tool(() => {
    write_file("tooth.obj", obj_text(tooth()))
    write_file("tooth.ply", ply)
    write_file("tooth.stl", stl)
    expect run_command("sum tooth.obj tooth.ply tooth.stl") == CommandResult {
      stdout: "{tooth_sums}  tooth.obj\n{tooth_sums}  tooth.ply\n{tooth_sums}  tooth.stl\n",
    }
  })
}

test "a scan has the same sums in a binary PLY of either byte order" with scenarios {
  little = binary_ply(
    "ply\nformat binary_little_endian 1.0\nelement vertex 4\nproperty float x\n"
      + "property float y\nproperty float z\nelement face 4\n"
      + "property list uchar int vertex_indices\nend_header\n",
    "000000000000000000000000000020420000000000000000000000000000404100000000000000410000"
      + "004100000042030000000002000000010000000300000000010000000300000003010000000200000003"
      + "00000003020000000000000003000000",
  )

  big = binary_ply(
    "ply\nformat binary_big_endian 1.0\nelement face 4\n"
      + "property list uchar ushort vertex_indices\nproperty uchar flags\nelement vertex 4\n"
      + "property short x\nproperty double y\nproperty int z\nproperty float quality\n"
      + "end_header\n",
    "030000000200010703000000010003070300010002000307030002000000030700000000000000000000"
      + "000000004020000000280000000000000000000000004020000000004028000000000000000000004020"
      + "0000000840200000000000000000002040200000",
  )

  with_tool(() => {
    write_file("little.ply", little)
    write_file("big.ply", big)
    expect run_command("sum little.ply big.ply")
      == CommandResult { stdout: "{tooth_sums}  little.ply\n{tooth_sums}  big.ply\n" }
  })
}

test "a binary STL is known by its size, whatever its name and title" with scenarios {
  with_tool(() => {
    write_file("misnamed.obj", binary_stl(tooth(), "solid tooth"))
    expect run_command(each("sum misnamed.obj", "sum --weld misnamed.obj"))
      == CommandResult { stdout: "{tooth_sums}  misnamed.obj\n" }
  })
}

test "compare takes a PLY, and an STL from standard input" with scenarios {
  faces = [(2, 0, 3), (0, 2, 1), (3, 1, 0), (1, 2, 3)].map(((a, b, c)) => samples.face(a, b, c))
  copied = moved(Mesh { ..tooth(), faces }, point(100, 0, -5))
  with_tool(() => {
    write_file("tooth.ply", text_ply(4, 4, tooth_body))
    expect run_command("compare tooth.ply -", input: text_stl(copied, 1)) == CommandResult {
      exit_code: 1,
      stdout: """
        different meshes
        sums: connections equal, shape equal, facing different
        moved: the second scan, by (100, 0, -5)
        similar: first piece 1 and second piece 1, 4 faces in common
        flipped patch: (0, 0, 0) to (40, 8, 32)
          first: 1 face: 2
          second: 1 face: 3

        """,
    }
  })
}

test "a mesh has the same sums and is the same mesh in any format" (seed: u64) with scenarios {
  set_time_limit(120s)
  original = together([samples.tangle(seed), terrain(2, seed), samples.tangle(seed / 2)])
  with_tool(() => {
    write_file("original", obj_text(original))
    write_file("welded", obj_text(weld.welded(original)))
    for format in 0..format_count {
      write_file("copy", in_format(shuffled(original, seed), format, seed))
      like = if format < first_stl { "original" } else { "welded" }
      sums = run_command("sum {like} copy").stdout.lines().map(line => "{line[..50]}")
      expect sums[0] == sums[1]
      expect run_command("compare {like} copy").exit_code == 0
    }
  })
}

// Line ends.

test "a carriage return hides no face of an OBJ" with scenarios {
  with_tool(() => {
    write_file("fang.obj", fang_obj)
    write_file("comment.obj", "{fang_obj}# more\rf 1 2 3\r\n")
    write_file("group.obj", "{fang_obj}g a\rf 1 2 3\n")
    write_file("normal.obj", "{fang_obj}vn 0 0 1\rf 1 2 3\n")
    expect run_command("compare fang.obj comment.obj").exit_code == 1
    expect run_command("sum --copies fang.obj comment.obj group.obj normal.obj") == CommandResult {
      stdout: """
        {fang_sums}  fang.obj
        {fuller_fang_sums}  comment.obj
        {fuller_fang_sums}  group.obj
        {fuller_fang_sums}  normal.obj
        identical: group.obj is a copy of comment.obj
        identical: normal.obj is a copy of comment.obj

        """,
    }
  })
}

test "a carriage return hides no solid of a text STL" with scenarios {
  whole = solid_of("fang", fang_obj)
  chip =
    solid_of("chip", obj_text(moved(samples.tetrahedron(), point(50, 0, 0)))).replace("\n", "\r")
  both_sums = "d9161cb8fafc78a5 c9ec0f71605b78bb 746bd7e1db68a2f3"
  with_tool(() => {
    write_file("fang.stl", whole)
    write_file("after.stl", "{whole.trim_end()}\r{chip}")
    write_file("before.stl", chip + whole)
    expect run_command("sum --copies fang.stl after.stl before.stl") == CommandResult {
      stdout: """
        {fang_sums}  fang.stl
        {both_sums}  after.stl
        {both_sums}  before.stl
        identical: before.stl is a copy of after.stl

        """,
    }
  })
}

test "a scan with other line ends is a copy, in a file or a pipe" with scenarios {
  text = "# A fang.\n{fang_obj}"
  copies: List<Str> = ["-", "twice.obj", "backward.obj", "old.stl"]
  with_tool(() => {
    write_file("fang.obj", text)
    write_file("twice.obj", text.replace("\n", "\r\r\n"))
    write_file("backward.obj", text.replace("\n", "\n\r"))
    write_file("old.stl", solid_of("fang", fang_obj).replace("\n", "\r"))
    expect run_command("sum --copies fang.obj {copies.join(" ")}", text.replace("\n", "\r"))
      == CommandResult {
        stdout: "{fang_sums}  fang.obj\n"
          + copies.map(name => "{fang_sums}  {name}\n").join("")
          + copies.map(name => "identical: {name} is a copy of fang.obj\n").join(""),
      }
  })
}

test "a message counts each kind of line end once" with scenarios {
  with_tool(() => {
    write_file("broken.obj", "# scan\rv 0 0 0\r\nv 4 0 0\nv 0 5 0\rf 1 2\r3\n")
    write_file("fang.obj", fang_obj)
    expect run_command("sum broken.obj fang.obj") == CommandResult {
      exit_code: 2,
      stdout: "{fang_sums}  fang.obj\n",
      stderr: "meshsum: broken.obj: line 5: a face needs exactly three corners\n",
    }
  })
}

// Welding.

test "sum --weld joins pieces that share a place, and keeps every face" with scenarios {
  loose = "v 0 0 0\nv 0 12 0\nv 40 0 0\nv 0 0 0\nv 40 0 0\nv 8 8 32\nv 40 0 0\nv 0 12 0\nv 8 8 32\n"
    + "v 0 12 0\nv 0 0 0\nv 8 8 32\nv 0 0 0\nv 0 12 0\nv 40 0 0\nv 0 0 0\nv 0 0 0\nv 8 8 32\n"
    + "v 41 0 0\nv 50 0 0\nv 41 9 0\n"
    + "f 1 2 3\nf 4 5 6\nf 7 8 9\nf 10 11 12\nf 13 14 15\nf 16 17 18\nf 19 20 21\n"
  with_tool(() => {
    expect run_command("sum --weld --pieces -", input: loose) == CommandResult {
      stdout: """
        86c308ac180cf73f 623d5b5242c88f03 ee5ffafa546a5f43  -
        e545bc2b55fc64e3 492b9f9b7da4c5a8 90fdf9e843680f61    piece 1, 6 faces in (0, 0, 0) to (40, 12, 32)
        116d8269ba3ba2ca 7811b48e892a29aa 6dd5e8f0af5a07f0    piece 2, 1 face in (41, 0, 0) to (50, 9, 0)

        """,
    }
  })
}

test "compare --weld welds both scans, and keeps their faces' numbers" with scenarios {
  slab = large_slab(each(0, 1 << 40))
  var flipped = samples.unwelded(slab)
  flipped.faces[4000] = flipped.faces[4000].flipped()
  with_tool(() => {
    write_file("loose.obj", obj_text(samples.unwelded(slab)))
    expect run_command("compare --weld loose.obj -", input: obj_text(slab)).exit_code == 0
    expect run_command("compare loose.obj -", input: obj_text(slab)).exit_code == 1
    expect run_command("compare --weld loose.obj -", input: obj_text(flipped)).stdout
      .ends_with("\n  first: 1 face: 4001\n  second: 1 face: 4001\n")
  })
}

test "a scan with coinciding points differs from its STL, unless it's welded" with scenarios {
  with_tool(() => {
    write_file("split.ply", split_tooth_ply())
    write_file("split.stl", text_stl(tooth(), 1))
    expect run_command("compare split.ply split.stl") == CommandResult {
      exit_code: 1,
      stdout: """
        different meshes
        sums: connections different, shape different, facing different
        similar: first piece 1 and second piece 1, 4 faces in common
        seam patch: (0, 0, 0) to (40, 12, 32)
          first: 3 faces: 2 3 4
          second: 3 faces: 2 3 4

        """,
    }

    expect run_command("compare --weld split.ply split.stl") == CommandResult {
      stdout: """
        same mesh
        sums: connections equal, shape equal, facing equal
        identical: first piece 1 and second piece 1, 4 faces

        """,
    }
  })
}

test "with --weld, no format or sharing of points changes a report" (seed: u64, which: u8)
    with scenarios {
  set_time_limit(120s)
  original = together([terrain(3, seed), samples.tangle(seed)])
  (damaged, _) = samples.damaged(original, seed)
  with_tool(() => {
    write_file("first", obj_text(original))
    write_file("second", obj_text(damaged))
    commands = ["sum --weld --pieces first second", "compare --weld --all-faces first second"]
    expected = commands.map(command => run_command(command))
    expect expected.all(printed => printed.stderr == "")

    formats = (which % format_count, which / format_count % format_count)
    write_file("first", in_format(samples.unwelded(original), formats.0, seed))
    write_file("second", in_format(samples.unwelded(damaged), formats.1, seed))
    expect commands.map(command => run_command(command)) == expected
  })
}

// Refusing a command line or a file.

test "a wrong command line exits with 2" with scenarios {
  arguments = each("", "sum", "add a.obj", "compare a.obj", "compare - -")
  with_tool(() => { expect run_command(arguments).exit_code == 2 })
}

test "compare doesn't take both scans from standard input" with scenarios {
  with_tool(() => {
    expect run_command("compare - -", input: obj_text(tooth())) == CommandResult {
      exit_code: 2,
      stderr: "meshsum: only one of the scans can come from standard input\n",
    }
  })
}

test "sum reports each file that it can't read, and goes on" with scenarios {
  with_tool(() => {
    expect run_command("sum bad.obj missing.obj a.obj") == CommandResult {
      exit_code: 2,
      stdout: run_command("sum a.obj").stdout,
      stderr: "meshsum: bad.obj: line 2: a coordinate isn't a whole number\n"
        + "meshsum: missing.obj: no such file or folder\n",
    }
  })
}

test "sum takes any spelling and 18 digits, but not 19 digits or a line" with scenarios {
  odd = "\u{feff}mtllib a.mtl\nf 1/1 3/2 2/3\nv -0.0 0 0 0.5 0.5 1\nv 4e1 0 0\nvt 0.5 1\n"
    + "v 0 1.2e+01 0\nv 8.000 +8 32\nf -4 -3 -1 # crown\nv 999 999 999\nf 2//1 3//1 4//1\n"
    + "\tf 3  1 -2"
  largest = 999_999_999_999_999_999
  with_tool(() => {
    write_file("odd.obj", odd)
    write_file("far.obj", obj_text(moved(tooth(), point(largest - 40, -largest, 0))))
    write_file("too_far.obj", obj_text(moved(tooth(), point(largest - 39, 0, 0))))
    write_file("line.obj", obj_text(tooth()) + "l 1 2\n")
    expect run_command("sum odd.obj far.obj too_far.obj line.obj") == CommandResult {
      exit_code: 2,
      stdout: "{tooth_sums}  odd.obj\n{tooth_sums}  far.obj\n",
      stderr: "meshsum: too_far.obj: line 2: a coordinate has more than 18 digits\n"
        + "meshsum: line.obj: line 9: this isn't a line of an OBJ triangle mesh\n",
    }
  })
}

test "compare gives no verdict if a file is bad" with scenarios {
  with_tool(() => {
    expect run_command("compare a.obj bad.obj") == CommandResult {
      exit_code: 2,
      stderr: "meshsum: bad.obj: line 2: a coordinate isn't a whole number\n",
    }
  })
}

test "compare reports a bad first file, and not a missing second one" with scenarios {
  with_tool(() => {
    write_file("half.obj", "v 0 0 0\nv 0 0.5 0\nv 1 0 0\nf 1 2 3\n")
    expect run_command("compare half.obj missing.obj") == CommandResult {
      exit_code: 2,
      stderr: "meshsum: half.obj: line 2: a coordinate isn't a whole number\n",
    }
  })
}

test "a bad line in a large file is refused, with its number" with scenarios {
  with_tool(() => {
    write_file("large.obj", obj_text(large_slab(0)) + "f 1 2 9999\n")
    expect run_command(each("sum large.obj", "compare large.obj missing.obj")) == CommandResult {
      exit_code: 2,
      stderr: "meshsum: large.obj: line 7602: a corner isn't the number of a point\n",
    }
  })
}

test "sum says what's wrong with each bad STL, and goes on" with scenarios {
  good = binary_stl(tooth())
  var half = copy good
  half.store_le32(96, F32(2.5).bits())
  with_tool(() => {
    write_file("half.stl", half)
    write_file("open.stl", "solid scan\n")
    write_file("cut.stl", good[..234])
    write_file("good.stl", good)
    expect run_command("sum half.stl open.stl cut.stl good.stl") == CommandResult {
      exit_code: 2,
      stdout: "{tooth_sums}  good.stl\n",
      stderr: "meshsum: half.stl: face 1: a coordinate isn't a whole number\n"
        + "meshsum: open.stl: line 2: endsolid is missing\n"
        + "meshsum: cut.stl: line 1: this isn't a line of an OBJ triangle mesh. "
        + "If it's a binary STL, its header declares 284 bytes, but it has 234\n",
    }

    expect run_command("compare bad.obj half.stl").stderr.starts_with("meshsum: bad.obj: ")
  })
}

test "sum says what's wrong with each bad PLY, and goes on" with scenarios {
  with_tool(() => {
    write_file("cut.ply", text_ply(4, 4, tooth_points + three_faces))
    write_file("long.ply", text_ply(4, 4, tooth_body + "3 0 1 2\n"))
    write_file("quad.ply", text_ply(4, 5, tooth_body + "4 0 1 2 3\n"))
    write_file("stray.ply", text_ply(4, 5, tooth_body + "3 0 1 4\n"))
    write_file("good.ply", text_ply(4, 4, tooth_body))
    expect run_command("sum cut.ply long.ply quad.ply stray.ply good.ply") == CommandResult {
      exit_code: 2,
      stdout: "{tooth_sums}  good.ply\n",
      stderr: """
        meshsum: cut.ply: there's less data than the header declares
        meshsum: long.ply: there's more data than the header declares
        meshsum: quad.ply: line 18: a face needs exactly three corners
        meshsum: stray.ply: line 18: a corner isn't the number of a point

        """,
    }
  })
}

// Files that change while they're read.

// Writes over a scan at each of a command's file operations in turn.
fn expect_one_version(before: [u8], after: [u8]) {
  command = each("sum scan.obj", "compare scan.obj kept.obj", "compare kept.obj scan.obj")
  refusal = CommandResult {
    exit_code: 2,
    stderr: "meshsum: scan.obj: it has changed since it was read\n",
  }

  with_tool(() => {
    write_file("kept.obj", before)
    answers = [before, after].map(text => {
      write_file("scan.obj", text)
      run_command(command)
    })

    var operation = 1
    loop {
      write_file("scan.obj", before)
      _ = tasks.sleep(1s)
      (printed, write) = sim.pause_at_file_operation(
        operation,
        1m,
        () => run_command(command),
        _ => write_file("scan.obj", after),
      )

      if write is none {
        expect printed == answers[0] and operation > 5
        return
      }

      expect answers.has(printed) or printed == refusal
      operation += 1
    }
  })
}

// The new version differs in a point and in a face, so any mixture of the two is a third mesh.
test "an OBJ that's written over gets one version's answer, or a refusal" with scenarios {
  set_time_limit(120s)
  var edited = large_slab(0)
  edited.points[7].x += 1
  edited.faces[4000] = edited.faces[4000].flipped()
  (before, after) = (obj_text(large_slab(0)), obj_text(edited) + each("", "f 1 2 9\n"))
  expect_one_version(before, after)
}

test "a PLY or an STL that's written over gets one version's answer, or a refusal" with scenarios {
  set_time_limit(120s)
  (slab, format) = (terrain(4, 1), each(1..format_count))
  edited = Mesh { points: moved(slab, point(1, 0, 0)).points, faces: slab.faces[1..] }
  expect_one_version(in_format(slab, format, 1), in_format(edited, format, 1))
}
