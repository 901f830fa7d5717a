// Scans of many kinds, harmed in many ways and written in many styles, for the tests that compare
// the fast code with the general code.
import random { Rng }
import ./mesh { Mesh, Point }
import ./samples { face, moved, point, shuffled, tangle, terrain, tetrahedron, together }

// Some kind of slab, with some chips around it.
pub fn any_scan(edit rng: Rng) -> Mesh {
  var parts: List<Mesh> = [any_slab(edit rng, rng.between(6, 18))]
  for _ in 0..rng.below(5) {
    chip = match rng.below(8) {
      0 => tangle(u64(rng.below(1000)))
      1 | 2 => any_slab(edit rng, rng.between(1, 4))
      else => tetrahedron()
    }

    parts.push(moved(chip, point(30 * rng.between(-4, 8), -50 * rng.between(1, 3), rng.below(3))))
  }

  together(parts)
}

fn any_slab(edit rng: Rng, side: Size) -> Mesh {
  var slab = terrain(side, u64(rng.below(1000)))
  match rng.below(12) {
    0 => for edit position in slab.points { position.z = 0 }
    1 => for edit position in slab.points { position.z = 10 * (position.z % 2) }
    2 => slab.faces = [slab.faces[0]] + slab.faces[1..].filter(_ => rng.below(2) == 0)
    3 => slab.faces.append(slab.faces.map(each_face => each_face.flipped()))
    4 => slab.points[..side].fill(mesh.origin)
    5 => if side < 9 { return samples.unwelded(slab) }
    else => {}
  }

  slab
}

// Does one thing that can happen to a scan. It leaves at least one face.
pub fn harm(edit scan: Mesh, edit rng: Rng) {
  (at, corner) = (rng.below(scan.faces.size), rng.below(scan.points.size))
  near = scan.faces[at]
  match rng.below(14) {
    0 | 1 => scan.faces[at] = near.flipped()
    2 | 3 => scan.faces.remove_range(max(at, 1), min(max(at, 1) + rng.below(30), scan.faces.size))
    4 | 5 => scan.points[near.a].z += rng.between(-2, 2) * [1, 700][rng.below(2)]
    6 => scan.faces.push(if rng.below(2) == 0 { near } else { near.flipped() })
    7 => scan.faces[at].b = u32(corner)
    8 => scan.points[near.a] = scan.points[corner]
    9 => {
      scan.points.push(scan.points[near.a])
      scan.faces[at].a = u32(scan.points.size - 1)
    }
    10 => scan.faces.push(face(near.a, near.b, corner))
    11 => scan = together([scan, moved(tetrahedron(), point(30 * rng.below(8), -50, 0))])
    12 => scan.points.push(point(-999, rng.below(9), 0))
    else => {
      // This moves the last chip, if that's a tetrahedron.
      step = point(30 * rng.below(3), -50, 0)
      for edit position in scan.points[scan.points.size - 4..] { position = position.plus(step) }
    }
  }
}

// A shuffled copy, which may have been moved as far as 32 bits allow, or a little further.
pub fn resaved(original: Mesh, edit rng: Rng) -> Mesh {
  far = [0, 0, 7, -300, 99_999_900, -2_147_483_000, 2_147_483_400][rng.below(7)]
  moved(shuffled(original, u64(rng.below(1000))), point(far, rng.below(2), 0))
}

// Writes a mesh as some program might. Its points may be mixed in with its faces.
pub fn any_text(original: Mesh, edit rng: Rng) -> Text {
  // One line in this many is written in an unusual way, and one in this many is a point.
  (rarity, spacing) = ([1, 9, 300, 9999][rng.below(4)], [1, 1, 2, 99][rng.below(4)])
  var lines = List<Text>(), points_done = 0, faces_done = 0
  while points_done < original.points.size or faces_done < original.faces.size {
    style = if rng.below(rarity) == 0 { rng.below(8) } else { 8 }
    is_point = faces_done == original.faces.size or rng.below(spacing) == 0
    var line = ""
    if is_point and original.points.get(points_done) is some(position) {
      line = point_line(position, style)
      points_done += 1
    } else {
      corners = original.faces[faces_done].corners()
      line = "f " + corners.map(index => corner_word(index, points_done, style)).join(" ")
      faces_done += 1
    }

    match style {
      4 => lines.push(line.replace(" ", " \t"))
      5 => lines.push(" {line} # f 1 2 3")
      6 => lines.extend([["", "vn 1 2 3", "s 1 2 3", "# v 1 2 3", "g f 1 2 3"][rng.below(5)], line])
      7 => lines.push("{line}\r")
      else => lines.push(line)
    }
  }

  (mark, ending) = (["", "\u{feff}"][rng.below(2)], ["\n", "\n", "\r\n"][rng.below(3)])
  "{mark}{lines.join(ending)}{["", ending][rng.below(2)]}"
}

fn point_line(position: Point, style: Int) -> Text {
  match style {
    0 => "v {position.x}.000 {position.y}.0 {position.z}."
    1 => "v {position.x}0e-1 {position.y} {position.z}"
    2 => "v {position.x} {position.y} {position.z} 1 2 3"
    3 => "v {position.x} {position.y.zero_pad(8)} {position.z.zero_pad(9)}"
    else => "v {position.x} {position.y} {position.z}"
  }
}

fn corner_word(index: Int, points_before: Int, style: Int) -> Text {
  match style {
    0 => "{index + 1}/1/2"
    1 | 2 if index < points_before => "{index - points_before}"
    3 => (index + 1).zero_pad(8)
    else => "{index + 1}"
  }
}

const bad_lines: List<Text> = [
  "v 1 2",
  "v 1 2 3.5",
  "v 1.5 2 3",
  "v 1 2 -",
  "v 1 2 3x",
  "v 1-2 3 4",
  "v --1 2 3",
  "v 1 2 3 v",
  "v 1 2 1000000000000000000",
  "vv 1 2 3",
  "V 1 2 3",
  "xv 1 2 3",
  "l 1 2 3",
  "1 2 3",
  "v 1 2 3:",
  "f 1 2",
  "f 1 2 3 4",
  "f 0 1 2",
  "f 1 0 2",
  "f 1 2 0",
  "f 1 2 -0",
  "f 1 2 3.0",
  "f 1 99999999 2",
  "f -99999999 1 2",
  "f 1 2 4294967297",
  "ff 1 2 3",
  "f1 2 3",
  "f 1 2 3 f 1 2 3",
  "v 1 /2 3",
]

// Puts one bad line anywhere in a file that has this many points.
pub fn spoiled(text: Str, point_count: Int, edit rng: Rng) -> Text {
  var lines = text.split('\n').map(line => "{line}"), corners = [1, 1, 1]
  corners[rng.below(3)] = point_count + 1
  bad = if rng.below(5) == 0 {
    "f {corners[0]} {corners[1]} {corners[2]}"
  } else {
    bad_lines[rng.below(bad_lines.size)]
  }

  lines.insert(rng.between(1, lines.size), bad)
  lines.join("\n")
}
