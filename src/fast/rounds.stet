// Color refinement on tiles. It gives the colors that refine.stet does, and works on a point's
// plain and shape colors together, as two lanes of a vector.
import parallel
import splitmix
import cpu/simd512
import ../hash
import ../mesh { Face }
import ./buckets
import ./cloud { TileBits }
import ./tiles { Inner, Numbered, Slot, Tile }

// Each tile has this many words, whatever its size, so that any slot is in range.
pub const words = 2 * cloud.max_tile_size

// A point's plain color is at its slot in its tile's list, and its shape color follows.
pub data Colors { bits: TileBits, tiles: List<List<u64>> }

type Both = [u64; 2]

// A corner of a face that isn't an inner one.
type Spoke { face: u32, slot: Slot }

// Some of the faces that aren't inner ones. A round hashes these first, while no color is changing,
// and each tile then takes in the hashes at its own corners.
type Share { faces: List<Face>, hashes: List<Both>, spokes: List<Spoke>, starts: List<u32> }

const share_count = 16
const tiles_at_a_time = 2

// How far ahead memory is fetched, in slots and in faces.
const slot_lead = 1024
const face_lead = 16

pub inline fn Colors.at(self, id: u32) -> Both {
  (own, slot) = (@tiles[Int(id) >> @bits][..words], Int(tiles.slot_of(id, @bits)))
  [own[slot], own[slot + 1]]
}

pub inline fn Colors.prefetch(self, face: Face) {
  for id in face.corners() { @tiles[Int(id) >> @bits].prefetch(tiles.slot_of(id, @bits)) }
}

// Refines by the tiles' faces, and some more.
pub fn Colors.refine(edit self, filed: [Tile], more: [Numbered], rounds: Size) {
  var shares = parallel.filled_by(share_count, k => {
    var faces = List<Face>()
    for tile in nth_share(filed, k) { faces.append(tile.crossing.map(item => item.face)) }
    faces.append(nth_share(more, k).map(item => item.face))
    Share.new(faces, @bits, filed.size)
  })

  for _ in 0..rounds {
    shares.parallel_each((_, edit share) => hash_faces(share.faces, self, edit share.hashes))
    @tiles.parallel_chunks(tiles_at_a_time, (first, edit some_tiles) => {
      var gathered = List.filled(words, u64(0))
      for offset, edit colors in some_tiles {
        gather(filed[first + offset].faces, colors, edit gathered)
        for share in shares {
          spokes = buckets.of(share.spokes, share.starts, first + offset)
          gather_spokes(spokes, share.hashes, edit gathered)
        }

        mix_in(edit colors, edit gathered)
      }
    })
  }
}

fn nth_share<T>(items: [T], k: Int) -> [T] {
  items[items.size * k / share_count..items.size * (k + 1) / share_count]
}

fn Share.new(take faces: List<Face>, bits: TileBits, tile_count: Size) -> Share {
  var corners = List<u32>()
  corners.reserve_exact(3 * faces.size)
  for face in faces { corners.extend(face.corners()) }

  var spokes = List.filled(corners.size, Spoke { face: 0, slot: 0 })
  starts = buckets.sort(
    corners.size,
    tile_count,
    i => Int(corners[i]) >> bits,
    (i, to) => {
      spokes[to] = Spoke { face: u32(i / 3), slot: tiles.slot_of(corners[i], bits) }
    },
  )

  Share { hashes: List.filled(faces.size, [u64(0); 2]), faces, spokes, starts }
}

simd fn hash_faces(faces: [Face], colors: Colors, edit hashes: [Both]) {
  require hashes.size == faces.size

  for i, face in faces {
    if faces.get(i + face_lead) is some(later) { colors.prefetch(later) }
    (a, b, c) = (colors.at(face.a), colors.at(face.b), colors.at(face.c))
    for lane in 0..2 { hashes[i][lane] = hash.unordered(a[lane], b[lane], c[lane]) }
  }
}

// Adds each face's hashes to its corners. Four faces fill a vector.
simd fn gather(faces: [Inner], colors: [u64], edit gathered: [u64]) {
  require colors.size == words, gathered.size == words

  simd512.enable()

  var at: Size = 0
  while at + 4 <= faces.size {
    four = faces[at..at + 4]
    colors.prefetch(Int(four[0].a) + slot_lead)
    var row = [u64(0); 8]
    for i in 0..4 {
      total = corner_total(four[i], colors)
      for lane in 0..2 { row[2 * i + lane] = total[lane] }
    }

    for k in 0..8 { row[k] = splitmix.mix(row[k]) }
    for i in 0..4 {
      var mixed = [u64(0); 2]
      for lane in 0..2 { mixed[lane] = row[2 * i + lane] }
      add_to_corners(four[i], mixed, edit gathered)
    }

    at += 4
  }

  for face in faces[at..] {
    total = corner_total(face, colors)
    add_to_corners(face, [splitmix.mix(total[0]), splitmix.mix(total[1])], edit gathered)
  }
}

inline fn corner_total(face: Inner, colors: [u64]) -> Both {
  require colors.size == words

  var total = [u64(0); 2]
  for lane in 0..2 {
    total[lane] =
      colors[Int(face.a) + lane] +% colors[Int(face.b) + lane] +% colors[Int(face.c) + lane]
  }

  total
}

inline fn add_to_corners(face: Inner, mixed: Both, edit gathered: [u64]) {
  require gathered.size == words

  add_at(face.a, mixed, edit gathered)
  add_at(face.b, mixed, edit gathered)
  add_at(face.c, mixed, edit gathered)
}

inline fn add_at(slot: Slot, mixed: Both, edit gathered: [u64]) {
  require gathered.size == words

  var total = [u64(0); 2]
  for lane in 0..2 { total[lane] = gathered[Int(slot) + lane] +% mixed[lane] }
  for lane in 0..2 { gathered[Int(slot) + lane] = total[lane] }
}

simd fn gather_spokes(spokes: [Spoke], hashes: [Both], edit gathered: [u64]) {
  require gathered.size == words

  for spoke in spokes { add_at(spoke.slot, hashes[spoke.face], edit gathered) }
}

// Leaves `gathered` clear for the next tile.
simd fn mix_in(edit colors: [u64], edit gathered: [u64]) {
  require gathered.size == colors.size

  simd512.enable()

  for i in 0..colors.size {
    colors[i] = hash.pair(colors[i], gathered[i])
    gathered[i] = 0
  }
}
