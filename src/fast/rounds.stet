// Color refinement on tiles. It gives the colors that refine.stet does, and works on a point's
// plain and shape colors together, as two lanes of a vector.
import splitmix
import cpu/simd512
import ../hash
import ../mesh { Face }
import ./border { Border, Both, add_at, words }
import ./cloud { TileBits }
import ./tiles { Inner, Tile }

// A point's plain color is at its slot in its tile's list, and its shape color follows.
pub data Colors { bits: TileBits, tiles: List<List<u64>> }

const tiles_at_a_time = 4

// How far ahead memory is fetched, in slots and in faces.
const slot_lead = 1024
const face_lead = 16

pub inline fn Colors.at(self, id: u32) -> Both {
  (own, slot) = (@tiles[Int(id) >> @bits][..words], Int(tiles.slot_of(id, @bits)))
  [own[slot], own[slot + 1]]
}

pub inline fn Colors.prefetch(self, face: Face) {
  for id in face.corners() { @tiles[Int(id) >> @bits].prefetch(tiles.slot_of(id, @bits)) }
}

pub fn Colors.refine(edit self, filed: [Tile], others: Border, rounds: Size) {
  var hashed = others.blank_hashes()
  for _ in 0..rounds {
    others.hash_into(edit hashed, (faces, edit hashes) => hash_faces(faces, self, edit hashes))
    @tiles.parallel_chunks(tiles_at_a_time, (first, edit some_tiles) => {
      var gathered = List.filled(words, u64(0))
      for offset, edit colors in some_tiles {
        gather(filed[first + offset].faces, colors, edit gathered)
        others.gather(first + offset, hashed, edit gathered)
        mix_in(edit colors, edit gathered)
      }
    })
  }
}

simd fn hash_faces(faces: [Face], colors: Colors, edit hashes: [Both]) {
  require hashes.size == faces.size

  for i, face in faces {
    if faces.get(i + face_lead) is some(later) { colors.prefetch(later) }
    (a, b, c) = (colors.at(face.a), colors.at(face.b), colors.at(face.c))
    for lane in 0..2 { hashes[i][lane] = hash.unordered(a[lane], b[lane], c[lane]) }
  }
}

// Adds each face's hashes to its corners. Four faces fill a vector.
simd fn gather(faces: [Inner], colors: [u64], edit gathered: [u64]) {
  require colors.size == words, gathered.size == words

  simd512.enable()

  var at: Size = 0
  while at + 4 <= faces.size {
    four = faces[at..at + 4]
    colors.prefetch(Int(four[0].a) + slot_lead)
    var row = [u64(0); 8]
    for i in 0..4 {
      total = corner_total(four[i], colors)
      for lane in 0..2 { row[2 * i + lane] = total[lane] }
    }

    for k in 0..8 { row[k] = splitmix.mix(row[k]) }
    for i in 0..4 {
      var mixed = [u64(0); 2]
      for lane in 0..2 { mixed[lane] = row[2 * i + lane] }
      add_to_corners(four[i], mixed, edit gathered)
    }

    at += 4
  }

  for face in faces[at..] {
    total = corner_total(face, colors)
    add_to_corners(face, [splitmix.mix(total[0]), splitmix.mix(total[1])], edit gathered)
  }
}

inline fn corner_total(face: Inner, colors: [u64]) -> Both {
  require colors.size == words

  var total = [u64(0); 2]
  for lane in 0..2 {
    total[lane] =
      colors[Int(face.a) + lane] +% colors[Int(face.b) + lane] +% colors[Int(face.c) + lane]
  }

  total
}

inline fn add_to_corners(face: Inner, mixed: Both, edit gathered: [u64]) {
  require gathered.size == words

  add_at(face.a, mixed, edit gathered)
  add_at(face.b, mixed, edit gathered)
  add_at(face.c, mixed, edit gathered)
}

// Leaves `gathered` clear for the next tile.
simd fn mix_in(edit colors: [u64], edit gathered: [u64]) {
  require gathered.size == colors.size

  simd512.enable()

  for i in 0..colors.size {
    colors[i] = hash.pair(colors[i], gathered[i])
    gathered[i] = 0
  }
}
