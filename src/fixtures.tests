// The simulated machine and the named scans that the tests of the commands share. People keep their
// sums, so the ones here must never change.
import server/scenarios
import ./files
import ./main as tool
import ./mesh { Mesh, Point }
import ./samples { face, moved, point, terrain }

// Runs a scene on a machine that has the real main, a tetrahedron in a.obj, and a bad.obj.
pub fn with_tool(scene: fn()) {
  given = [("a.obj", tetrahedron_obj), ("bad.obj", "v 0 0 0\nv 0 0.5 0\n")]
  scenarios.run(tool.main, autostart: false, files: given.map(x => (x.0, x.1.bytes)), scene)
}

pub const tetrahedron_obj =
  "v 0 0 0\nv 4 0 0\nv 0 5 0\nv 0 0 6\nf 1 3 2\nf 1 2 4\nf 2 3 4\nf 3 1 4\n"

pub const tetrahedron_sums = "2b58929f57805457 688da8062cd84f23 89a1173320112ac1"

// A leaning tetrahedron.
pub fn tooth() -> Mesh {
  points: List<Point> = [point(0, 0, 0), point(40, 0, 0), point(0, 12, 0), point(8, 8, 32)]
  Mesh { ..samples.tetrahedron(), points }
}

pub const tooth_sums = "2b58929f57805457 f4502c61ef9568db a0c5c0cf2d7e4e0d"

// The tooth's records in a text PLY: its points, its first three faces, and all of it.
pub const tooth_points = "0 0 0\n40 0 0\n0 12 0\n8 8 32\n"
pub const three_faces = "3 0 2 1\n3 0 1 3\n3 1 2 3\n"
pub const tooth_body = "{tooth_points}{three_faces}3 2 0 3\n"

// The tooth as a PLY in which the last face has a tip of its own, at the same place as the others'.
pub fn split_tooth_ply() -> Text {
  files.text_ply(5, 4, "{tooth_points}8 8 32\n{three_faces}3 2 0 4\n")
}

// Two pyramids on one square.
pub const fang_obj = "v 0 0 0\nv 20 0 0\nv 20 20 0\nv 0 20 0\nv 10 10 60\nv 10 10 -15\n"
  + "f 1 2 5\nf 2 3 5\nf 3 4 5\nf 4 1 5\nf 2 1 6\nf 3 2 6\nf 4 3 6\nf 1 4 6\n"

pub const fang_sums = "adbd8a19a37c244e 1906e8239bf4b22b 4d4cb9d5ae6271d5"

// With the face 1 2 3 added.
pub const fuller_fang_sums = "fa4a9d46c3ed476e b56999c22a44065e d2fff644e7bab95e"

// A bent square.
pub fn claw(x: Int) -> Mesh {
  Mesh {
    points: [point(x, 0, 0), point(x + 30, 0, 0), point(x + 30, 9, 0), point(x, 9, 5)],
    faces: [face(0, 1, 2), face(0, 2, 3)],
  }
}

// Some of the squares of a long, curved strip.
pub fn rib(start: Size, end: Size) -> Mesh {
  var strip = Mesh { points: [], faces: [] }
  for i in start..=end {
    strip.points.extend([point(10 * i, 0, i * i), point(10 * i, 10, 3 * i)])
  }

  for at in 0..2 * (end - start) by 2 {
    strip.faces.extend([face(at, at + 2, at + 3), face(at, at + 3, at + 1)])
  }

  strip
}

// Large enough for the fast code. `far` takes it beyond 32 bits, and so to the general code.
pub fn large_slab(far: Int) -> Mesh { moved(terrain(50, 1), point(far, 0, 0)) }
