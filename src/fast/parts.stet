// Splits a tiled scan into pieces. Each tile first finds its parts, which are the groups of points
// that its own inner faces join. The few other faces then join the parts into pieces.
import parallel
import ../groups { Groups }
import ../mesh { Bounds, Face }
import ../scan { Summary }
import ./cloud { Cloud, Spot, TileBits }
import ./tiles { Inner, Numbered, Tile }

pub data Extent { bounds: Bounds, face_count: Int }

// Some points in a row that are in one part, and the inner faces that start at them. Nearly all of
// a tile is in a few long runs.
pub data Run { part: u32, start: u32, end: u32, face_start: u32, face_end: u32 }

// The parts of one tile, which are counted from 0 here, and from `first_part` in the whole scan.
pub data Labels {
  first_part: u32,
  of_point: List<u16>,
  runs: List<Run>,
  extents: List<Compact>,  // A crossing face counts in the part of its first corner.
}

pub type Compact { low: Spot, high: Spot, face_count: u32 }

pub type Parts { bits: TileBits, pub readonly tiles: List<Labels>, joined: Groups }

// A part that no face uses is in `no_piece`.
pub data Pieces { of_part: List<u32>, extents: List<Extent> }

pub const no_piece = u32.max_value()

// The sums are left as 0.
pub fn Pieces.summaries(self) -> List<Summary> {
  @extents.map(extent => {
    Summary { sums: scan.no_sums, bounds: extent.bounds, face_count: extent.face_count }
  })
}

pub fn Parts.new(points: Cloud, filed: [Tile]) -> Parts {
  var labels = parallel.filled_by(filed.size, tile => label(points, tile, filed[tile]))
  var count: u32 = 0
  for edit tile in labels {
    tile.first_part = count
    count += u32(tile.extents.size)
  }

  var parts = Parts { bits: points.bits, tiles: labels, joined: Groups.new(count) }
  for links in parallel.map(filed, tile => parts.links(tile.crossing)) {
    for link in links { parts.joined.join_corners(link) }
  }

  parts
}

// Returns the part that a point is in.
pub inline fn Parts.of(self, id: u32) -> u32 {
  tile = @tiles[Int(id) >> @bits]
  tile.first_part + tile.of_point[Int(id) & ((1 << @bits) - 1)]
}

// Returns the piece that a face is in.
pub inline fn Parts.piece_of(self, pieces: Pieces, face: Face) -> u32 {
  claim result == @piece_at(pieces, face.a)

  pieces.of_part[@of(face.a)]
}

// The piece that a point is in.
pub spec fn Parts.piece_at(self, pieces: Pieces, id: u32) -> u32 {
  tile = @tiles.get(Int(id) >> @bits) else return no_piece
  offset = tile.of_point.get(Int(id) & ((1 << @bits) - 1)) else return no_piece
  pieces.of_part.get(tile.first_part + offset) else no_piece
}

// Returns how many of the tiles' faces each part has.
pub fn Parts.face_counts(self) -> List<u32> {
  @tiles.flat_map(tile => tile.extents.map(extent => extent.face_count))
}

// Returns the pieces that the tiles' faces make together with some more faces.
pub fn Parts.pieces(self, more: [Numbered]) -> Pieces {
  var joined = copy @joined
  for link in @links(more) { joined.join_corners(link) }

  var has_faces = List<Bool>()
  for tile in @tiles {
    has_faces.append(tile.extents.map(extent => extent.face_count > 0))
  }

  for item in more { has_faces[@of(item.face.a)] = true }
  for part in 0..has_faces.size {
    if has_faces[part] { has_faces[joined.root(u32(part))] = true }
  }

  // A group's root is its first part, so the piece exists by the time that the others are met.
  var found = Pieces { of_part: List.filled(has_faces.size, no_piece), extents: [] }
  for tile in @tiles {
    for offset, own in tile.extents {
      part = tile.first_part + u32(offset)
      (root, low, high) = (joined.root(part), own.low.point(), own.high.point())
      if not has_faces[root] { continue }
      if root == part {
        found.of_part[part] = u32(found.extents.size)
        found.extents.push(Extent { bounds: Bounds { low, high }, face_count: own.face_count })
      } else {
        found.of_part[part] = found.of_part[root]
        edit extent = found.extents[found.of_part[root]]
        extent.bounds = extent.bounds.including(low).including(high)
        extent.face_count += own.face_count
      }
    }
  }

  for item in more {
    found.extents[found.of_part[@of(item.face.a)]].face_count += 1
  }

  found
}

// Returns the parts at each face's corners, without most of the repeats.
fn Parts.links(self, faces: [Numbered]) -> List<Face> {
  var links = List<Face>(), recent = [Face { a: 0, b: 0, c: 0 }; 256]
  for item in faces {
    link = Face { a: @of(item.face.a), b: @of(item.face.b), c: @of(item.face.c) }
    edit seen = recent[(link.a +% 5 *% link.b +% 23 *% link.c) & 255]
    if seen != link { links.push(link) }
    seen = link
  }

  links
}

fn label(points: Cloud, index: Int, tile: Tile) -> Labels {
  spots = points.tiles[index][..]
  parents = join_points(tile.faces)
  var of_point = List.filled(spots.size, u16(0)), part_count: u16 = 0
  for point in 0..spots.size {
    parent = parents[2 * point] / 2
    of_point[point] = if parent == point { part_count } else { of_point[parent] }
    part_count += u16(parent == point)
  }

  var runs = List<Run>(), extents = List<Compact>(), start = 0, face_start = 0
  while start < spots.size {
    part = of_point[start]
    end = start + run_length(of_point[start..])
    face_end = face_start + count_before(tile.faces[face_start..], 2 * end)
    runs.push(Run {
      part,
      start: u32(start),
      end: u32(end),
      face_start: u32(face_start),
      face_end: u32(face_end),
    })

    if part == extents.size {
      extents.push(Compact { low: spots[start], high: spots[start], face_count: 0 })
    }

    extents[part].include(spots[start..end])
    extents[part].face_count += u32(face_end - face_start)
    (start, face_start) = (end, face_end)
  }

  for item in tile.crossing {
    extents[of_point[points.index_of(item.face.a)]].face_count += 1
  }

  Labels { first_part: 0, of_point, runs, extents }
}

// Union-find by slots. Each point's parent is never after it, so a group's root is its first point.
fn join_points(faces: [Inner]) -> List<tiles.Slot> {
  var all = List<tiles.Slot>.filled(2 * cloud.max_tile_size, 0)
  edit parents = all[..2 * cloud.max_tile_size]
  for slot in 0..parents.size by 2 { parents[slot] = u16(slot) }

  // In the order of a sweep, following each point's lowest neighbor does nearly all the joining.
  for face in reverse faces { (parents[face.b], parents[face.c]) = (face.a, face.a) }
  for slot in 0..parents.size by 2 { parents[slot] = parents[parents[slot]] }

  for face in faces {
    (a, b, c) = (parents[parents[face.a]], parents[parents[face.b]], parents[parents[face.c]])
    if (a ^ b) | (a ^ c) == 0 { continue }
    roots = [root(edit parents, a), root(edit parents, b), root(edit parents, c)]
    lowest = min(roots[0], min(roots[1], roots[2]))
    for each_root in roots { parents[each_root] = lowest }
    for corner in [face.a, face.b, face.c] { parents[parents[corner]] = lowest }
  }

  all
}

inline fn root(edit parents: [tiles.Slot], slot: tiles.Slot) -> tiles.Slot {
  var at = slot
  while parents[at] != at {
    parents[at] = parents[parents[at]]
    at = parents[at]
  }

  at
}

simd fn run_length(labels: [u16]) -> Int {
  first = labels[0]
  for i, other in labels {
    if other != first { return i }
  }

  labels.size
}

// Counts the faces that start before a slot. It looks near the front first, since most runs are
// short.
fn count_before(faces: [Inner], slot: Int) -> Int {
  var reach = 8
  while reach < faces.size and faces[reach].a < slot { reach *= 8 }
  faces.first_items(reach).partition_point(face => face.a < slot)
}

simd fn Compact.include(edit self, spots: [Spot]) {
  var low_x = @low.x, low_y = @low.y, low_z = @low.z
  var high_x = @high.x, high_y = @high.y, high_z = @high.z
  for spot in spots {
    (low_x, low_y, low_z) = (min(low_x, spot.x), min(low_y, spot.y), min(low_z, spot.z))
    (high_x, high_y, high_z) = (max(high_x, spot.x), max(high_y, spot.y), max(high_z, spot.z))
  }

  @low = Spot { x: low_x, y: low_y, z: low_z }
  @high = Spot { x: high_x, y: high_y, z: high_z }
}
