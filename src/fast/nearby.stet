// Finds the points that are within a few edges of a face that only one scan has.
import parallel
import ../mesh { Face }
import ./overlap { Overlap }
import ./tiles { Inner }

pub type Depth = Int where 0 <= it < 255

// A point's level is `depth + 1` at a corner of such a face, one less for each edge further away,
// and 0 beyond `depth` edges.
pub type Nearby { pub readonly depth: Depth, pub readonly levels: List<u8> }

// How far the search has got in one tile.
type Progress {
  is_active: Bool = false,  // Whether the last step reached any of its points.
  widest: Int? = none,      // The most slots that an inner face spans, once that's been needed.
}

pub fn Nearby.new(both: Overlap, depth: Depth) -> Nearby {
  var levels = List.filled(both.points.size(), u8(0))
  for item in both.lost + both.gained {
    for id in item.face.corners() { levels[id] = u8(depth + 1) }
  }

  var progress = List.filled(both.common.size, Progress {})
  tile_size = 1 << both.points.bits
  for level in reverse 1..=depth {
    parallel.each_index(progress.size, k => {
      spread(
        both.common[k].faces,
        u8(level),
        edit levels.chunk_up_to(k, tile_size),
        edit progress[k],
      )
    })

    is_active = progress.map(tile => tile.is_active)
    reached = parallel.map(both.common, tile => {
      var ids = List<u32>()
      for item in tile.crossing {
        (a, b, c) = (item.face.a, item.face.b, item.face.c)
        may_be_near = is_active[both.points.tile_of(a)]
          | is_active[both.points.tile_of(b)]
          | is_active[both.points.tile_of(c)]
        if may_be_near and highest(item.face, levels) > level { ids.extend([a, b, c]) }
      }

      ids
    })

    for ids in reached {
      for id in ids { levels[id] = max(levels[id], u8(level)) }
    }
  }

  Nearby { depth, levels }
}

// Counts the points that are at most this many edges away.
pub fn Nearby.count_within(self, edges: Int) -> Int {
  require 0 <= edges <= @depth

  count_above(@levels, u8(@depth - edges))
}

pub inline fn highest(face: Face, levels: [u8]) -> u8 {
  max(levels[face.a], max(levels[face.b], levels[face.c]))
}

// Gives this level to the corners of each inner face that has a point of the level above.
fn spread(faces: [Inner], level: u8, edit levels: [u8], edit progress: Progress) {
  front = levels.find(level + 1)
  progress.is_active = front is not none
  first = front else return
  last = levels.find_last(level + 1) else first
  widest = progress.widest else widest_span(faces)
  progress.widest = widest

  start = faces.partition_point(face => face.a < 2 * first - widest)
  end = faces.partition_point(face => face.a <= 2 * last)
  for inner in faces[start..end] {
    face = inner.in_tile(0, 0)
    if highest(face, levels) <= level { continue }
    for index in face.corners() { levels[index] = max(levels[index], level) }
  }
}

simd fn widest_span(faces: [Inner]) -> Int {
  var widest: u16 = 0
  for face in faces { widest = max(widest, max(face.b, face.c) - face.a) }
  widest
}

pub simd fn count_above(levels: [u8], floor: u8) -> Int {
  var count: u32 = 0
  for level in levels { count += u32(level > floor) }
  count
}
