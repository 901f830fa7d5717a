part of parts

proof fn joins_no_more(
  before: [u32],
  after: [u32],
  part_of: [Int],
  face: Face,
  link: Face,
  other: [u32],
) {
  require is_within(face, part_of.size), is_within(link, before.size), after.size == before.size
  require every part in part_of { 0 <= part < before.size }
  require part_of[face.a] == link.a, part_of[face.b] == link.b, part_of[face.c] == link.c
  require other.get(face.b) == other.get(face.a), other.get(face.c) == other.get(face.a)
  require divides_no_group(before, part_of, other)
  require every item, root in before {
    after[item]
      == if root == before[link.a] or root == before[link.b] or root == before[link.c] {
        min(before[link.a], min(before[link.b], before[link.c]))
      } else {
        root
      }
  }

  claim divides_no_group(after, part_of, other)
}

// An id that has a part is one of the cloud's.
proof fn ids_in_range(points: Cloud, by_tile: [Labels]) {
  require points.is_regular(), by_tile.size == points.tiles.size
  require every index, own in by_tile { own.of_point.size == points.tiles[index].size }
  claim every id: u32 {
    if part_at(by_tile, points.bits, id) >= 0 { id < points.all_points().size }
  }
}

spec fn is_labeled(
  points: Cloud,
  filed: [Tile],
  found: [(Labels, List<Compact>)],
  by_tile: [Labels],
  extents: [Compact],
) -> Bool {
  points.is_regular()
    and filed.size == points.tiles.size
    and found.size == filed.size
    and by_tile.size == filed.size
    and are_numbered(found, by_tile, extents)
    and every index, own in found {
      is_labeling(own.0, own.1, points.tiles[index], filed[index].faces)
    }
}

// What each tile knows of its own parts holds of the whole scan's.
proof fn tiles_add_up(
  points: Cloud,
  filed: [Tile],
  found: [(Labels, List<Compact>)],
  by_tile: [Labels],
  extents: [Compact],
  roots: [u32],
) {
  require is_labeled(points, filed, found, by_tile, extents)
  require roots.size == extents.size, every part, root in roots { root == part }

  spec all = points.all_points()
  spec part_of = parts_of(by_tile, points.bits, all.size)
  spec inner = inner_faces(filed, points.bits, filed.size)
  claim is_joining(extents, roots, part_of, inner)
  claim are_lows(lows_of(extents), all, part_of, all.size)

  ids_are_points(points, filed, found, by_tile, extents)
  lows_add_up(points, filed, found, by_tile, extents)
  faces_add_up(points, filed, found, by_tile, extents)
  prove every other: List<u32> {
    if keeps_together(inner, other) { divides_no_group(roots, part_of, other) }
  } by {
    prove every i in 0..all.size {
      every j in 0..all.size { part_of[i] != part_of[j] or other.get(i) == other.get(j) }
    } by {
      same_part(points, filed, found, by_tile, extents, other, i, j)
    }
  }
}

proof fn ids_are_points(
  points: Cloud,
  filed: [Tile],
  found: [(Labels, List<Compact>)],
  by_tile: [Labels],
  extents: [Compact],
) {
  require is_labeled(points, filed, found, by_tile, extents)
  claim every part in parts_of(by_tile, points.bits, points.all_points().size) {
    0 <= part < extents.size
  }
}

proof fn lows_add_up(
  points: Cloud,
  filed: [Tile],
  found: [(Labels, List<Compact>)],
  by_tile: [Labels],
  extents: [Compact],
) {
  require is_labeled(points, filed, found, by_tile, extents)

  spec all = points.all_points()
  spec part_of = parts_of(by_tile, points.bits, all.size)
  claim are_lows(lows_of(extents), all, part_of, all.size)

  prove every id in 0..all.size {
    lows_of(extents).get(part_of[id]) is some(low) and is_below(low, all[id])
  } by {
    spec (tile, point) = (id >> points.bits, id & ((1 << points.bits) - 1))
    prove is_below(lows_of(found[tile].1)[found[tile].0.of_point[point]], all[id])
  }

  prove every part, low in lows_of(extents) {
    every axis in 0..3 {
      any id in 0..all.size {
        part_of[id] == part and along(all[id], axis) == along(low, axis)
      }
    }
  } by {
    spec tile = tile_of_part(found, by_tile, part)
    spec offset = part - by_tile[tile].first_part
    spec own = labels.points_at(points.tiles[tile])
    prove lows_of(found[tile].1)[offset] == low
    prove any point in 0..own.size {
      found[tile].0.of_point[point] == offset and along(own[point], axis) == along(low, axis)
    }

    prove every point in 0..own.size {
      id_in(tile, point, points.bits) < all.size
        and all[id_in(tile, point, points.bits)] == own[point]
        and part_of[id_in(tile, point, points.bits)]
          == by_tile[tile].first_part + found[tile].0.of_point[point]
    } by {
      cloud.point_has_id(points, tile, point)
    }
  }
}

spec fn tile_of_part(found: [(Labels, List<Compact>)], by_tile: [Labels], part: Int) -> Int {
  require found.size == by_tile.size
  claim if any index, own in by_tile {
    own.first_part <= part < own.first_part + found[index].1.size
  } {
    0 <= result < by_tile.size
      and by_tile[result].first_part <= part < by_tile[result].first_part + found[result].1.size
  }

  for index, own in by_tile {
    if own.first_part <= part < own.first_part + found[index].1.size { return index }
  }

  0
}

proof fn faces_add_up(
  points: Cloud,
  filed: [Tile],
  found: [(Labels, List<Compact>)],
  by_tile: [Labels],
  extents: [Compact],
) {
  require is_labeled(points, filed, found, by_tile, extents)

  spec part_of = parts_of(by_tile, points.bits, points.all_points().size)
  spec inner = inner_faces(filed, points.bits, filed.size)
  claim every face in inner {
    is_within(face, part_of.size)
      and part_of[face.b] == part_of[face.a]
      and part_of[face.c] == part_of[face.a]
  }

  claim are_counted(extents, part_of, inner)

  model.inner_are_placed(filed, points.bits, filed.size)
  prove every index, tile in filed {
    every own in tile.faces {
      is_in(
        placed(own, index, points.bits),
        part_of,
        by_tile[index].first_part + by_tile[index].of_point[own.a / 2],
      )
    }
  } by {
    cloud.point_has_id(points, index, own.a / 2)
    cloud.point_has_id(points, index, own.b / 2)
    cloud.point_has_id(points, index, own.c / 2)
  }

  prove every face in inner {
    part_of.get(face.a) is some(part)
      and is_in(face, part_of, part)
      and extents.get(part) is some(extent)
      and extent.face_count > 0
  }

  prove every part, extent in extents {
    if extent.face_count > 0 {
      any face in inner { part_of.get(face.a) == part }
    }
  }
}

spec fn is_in(face: Face, part_of: [Int], part: Int) -> Bool {
  part_of.get(face.a) == part and part_of.get(face.b) == part and part_of.get(face.c) == part
}

proof fn same_part(
  points: Cloud,
  filed: [Tile],
  found: [(Labels, List<Compact>)],
  by_tile: [Labels],
  extents: [Compact],
  other: [u32],
  i: Int,
  j: Int,
) {
  require is_labeled(points, filed, found, by_tile, extents)
  require 0 <= i < points.all_points().size, 0 <= j < points.all_points().size
  require keeps_together(inner_faces(filed, points.bits, filed.size), other), other.size <= 1 << 48
  claim part_at(by_tile, points.bits, i) != part_at(by_tile, points.bits, j)
    or other.get(i) == other.get(j)

  cloud.id_is_point(points, i)
  cloud.id_is_point(points, j)
  if part_at(by_tile, points.bits, i) == part_at(by_tile, points.bits, j) {
    spec tile = i >> points.bits
    prove j >> points.bits == tile
    spec local = other[min(id_in(tile, 0, points.bits), other.size)..]

    model.inner_are_placed(filed, points.bits, filed.size)
    prove labels.keeps_inner(filed[tile].faces, local) by {
      prove every own in filed[tile].faces {
        local.get(own.a / 2) == local.get(own.b / 2)
          and local.get(own.a / 2) == local.get(own.c / 2)
      } by {
        prove inner_faces(filed, points.bits, filed.size).has(placed(own, tile, points.bits))
      }
    }

    prove labels.divides_no_part(found[tile].0.of_point, local)
  }
}

// The groups that have faces are the pieces that those faces make.
proof fn groups_are_pieces(
  extents: [Compact],
  roots: [u32],
  part_of: [Int],
  points: [Point],
  faces: [Face],
  found: PieceTable,
  piece_of: [u32],
) {
  require is_joining(extents, roots, part_of, faces), are_groups(found, extents, roots)
  require part_of.size == points.size,
    points.size <= 1 << 31,
    are_lows(lows_of(extents), points, part_of, points.size)
  require piece_of.size == points.size,
    every id, piece in piece_of { piece == found.of_part[part_of[id]] }
  claim are_pieces(faces, piece_of, found.extents.size)
  claim are_lows(found.lows(), points, piece_of, points.size)
  claim every id, piece in piece_of {
    piece == no_piece or (piece < found.extents.size and is_used(faces, id))
  }

  prove every face in faces { piece_of[face.a] != no_piece } by {
    prove extents[part_of[face.a]].face_count > 0
  }

  prove keeps_together(faces, piece_of)
  prove every i, piece in piece_of {
    every j, its_piece in piece_of {
      piece == no_piece
        or (its_piece == piece) == (group_of(roots, part_of, i) == group_of(roots, part_of, j))
    }
  }

  // A labeling that set an unused point apart would keep every face together.
  prove every id, piece in piece_of { piece == no_piece or is_used(faces, id) } by {
    spec apart = range_list(0, points.size).map(i => if i == id { u32(1) } else { u32(0) })
    if piece != no_piece and not is_used(faces, id) {
      prove keeps_together(faces, apart)
      prove divides_no_group(roots, part_of, apart)
      prove any face in faces {
        group_of(roots, part_of, face.a) == group_of(roots, part_of, id)
      }
    }
  }

  prove every label, low in found.lows() {
    every axis in 0..3 {
      any id in 0..points.size {
        piece_of[id] == label and along(points[id], axis) == along(low, axis)
      }
    }
  }
}

// The faces that were split are the scan's, each as often as it has it.
pub proof fn has_all_faces(
  split: Parts,
  points: Cloud,
  filed: [Tile],
  more: [Numbered],
  faces: [Face],
) {
  require split.is_of(points, filed), model.is_made_of(faces, filed, more, points.bits)
  claim is_permutation(faces, split.faces + faces_of(more))

  prove every face: Face {
    (split.faces + faces_of(more)).count_of(face) == faces.count_of(face)
  } by {
    first_tiles_have(split, points, filed, filed.size, face)
  }
}

proof fn first_tiles_have(split: Parts, points: Cloud, filed: [Tile], end: Int, face: Face) {
  require split.is_of(points, filed), 0 <= end <= filed.size
  decreases end
  claim inner_faces(filed, points.bits, end).count_of(face)
      + crossing_faces(filed[..end]).count_of(face)
    == if face.a >> points.bits < end { filed_copies(filed, points.bits, face) } else { 0 }

  if end > 0 {
    spec (index, tile) = (end - 1, filed[end - 1])
    first_tiles_have(split, points, filed, index, face)
    prove every own in tile.faces {
      (placed(own, index, points.bits) == face) == model.is_face(own, index, points.bits, face)
        and placed(own, index, points.bits).a >> points.bits == index
    } by {
      cloud.point_has_id(points, index, own.a / 2)
    }

    prove tile.faces.map(own => placed(own, index, points.bits)).count_of(face)
      == inner_copies(tile.faces, index, points.bits, face)
    prove faces_of(tile.crossing).count_of(face) == copies(tile.crossing, face)
    prove face.a >> points.bits == index or tile.copies(index, points.bits, face) == 0
  }
}

// The order of the faces makes no difference to the pieces.
pub proof fn splits_any_order(split: Parts, faces: [Face], reordered: [Face], pieces: PieceTable) {
  require split.splits(faces, pieces), is_permutation(reordered, faces)
  claim split.splits(reordered, pieces)

  permutation_has_same_items(reordered, faces)
  prove every other: List<u32> {
    keeps_together(reordered, other) == keeps_together(faces, other)
  }
}
