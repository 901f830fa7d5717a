// Color refinement on tiles. It gives the colors that refine.stet does, and works on a point's
// plain and shape colors together, as two lanes of a vector.
import splitmix
import cpu/simd512
import ../hash
import ../meaning { next_colors, refined, wrapped }
import ../mesh { Face }
import ../terms { are_within }
import ./border { Border, Both, Hashes, add_at, added_at, are_hashed, words }
import ./cloud { TileBits }
import ./model { id_in, inner_faces, placed }
import ./tiles { Inner, Tile }

part proofs/rounds

// A point's plain color is at its slot in its tile's list, and its shape color follows.
pub data Colors { bits: TileBits, tiles: List<List<u64>> }

const tiles_at_a_time = 4

// How far ahead memory is fetched, in slots and in faces.
const slot_lead = 1024
const face_lead = 16

// The first points' colors in one lane, by their ids.
pub spec fn Colors.lane(self, lane: Int, count: Int) -> [u64] {
  range_list(0, count).map(id => @word(id, lane))
}

pub spec fn Colors.word(self, id: Int, lane: Int) -> u64 {
  @tiles.get(id >> @bits)?.get(2 * (id & ((1 << @bits) - 1)) + lane) else 0
}

// Whether each tile's inner faces are at its own points, of which the scan has `count` in all.
pub spec fn are_inside(filed: [Tile], bits: TileBits, count: Int) -> Bool {
  0 <= count <= min(filed.size << bits, 1 << 31) and every index, tile in filed {
    every face in tile.faces { is_inside(face, index, bits, count) }
  }
}

pub spec fn is_inside(face: Inner, tile: Int, bits: TileBits, count: Int) -> Bool {
  is_slot(face.a, tile, bits, count)
    and is_slot(face.b, tile, bits, count)
    and is_slot(face.c, tile, bits, count)
}

spec fn is_slot(slot: Int, tile: Int, bits: TileBits, count: Int) -> Bool {
  slot % 2 == 0 and slot / 2 < 1 << bits and id_in(tile, slot / 2, bits) < count
}

pub inline fn Colors.at(self, id: u32) -> Both {
  claim result[0] == @word(id, 0) and result[1] == @word(id, 1)

  (own, slot) = (@tiles[Int(id) >> @bits][..words], Int(tiles.slot_of(id, @bits)))
  [own[slot], own[slot + 1]]
}

pub inline fn Colors.prefetch(self, face: Face) {
  for id in face.corners() { @tiles[Int(id) >> @bits].prefetch(tiles.slot_of(id, @bits)) }
}

pub fn Colors.refine(
  edit self,
  filed: [Tile],
  others: Border,
  rounds: Size,
  count: ProofOnly<Int>,
) {
  proved require @fits(filed, others, count)
  spec faces = inner_faces(filed, others.bits, filed.size) + others.faces()
  claim @fits(filed, others, count)
  claim every lane in 0..2 {
    @lane(lane, count) == refined(faces, (old self).lane(lane, count), rounds)
  }

  var hashed = others.blank_hashes()
  for round in 0..rounds {
    invariant every lane in 0..2 {
      @lane(lane, count) == refined(faces, (old self).lane(lane, count), round)
    }

    spec before = self
    hash_border(others, self, edit hashed, count)
    run_round(edit @tiles, filed, others, hashed)
    proof is_one_round(before, self, filed, others, hashed, count, 0)
    proof is_one_round(before, self, filed, others, hashed, count, 1)
  }
}

pub spec fn Colors.fits(self, filed: [Tile], others: Border, count: Int) -> Bool {
  @tiles.size == filed.size
    and others.tile_count == filed.size
    and others.bits == @bits
    and are_inside(filed, @bits, count)
    and are_within(others.faces(), count)
}

fn hash_border(others: Border, colors: Colors, edit hashed: Hashes, _count: ProofOnly<Int>) {
  proved require are_within(others.faces(), _count)
  claim every lane in 0..2 { others.is_hashed(hashed, colors.lane(lane, _count), lane) }

  if hashed.size != others.share_count() { panic("each share has its hashes") }
  hashed.parallel_each((k, edit own) => {
    invariant hashed.size == others.share_count()
      and every done in 0..k { have_hashes(others.share(done), hashed[done], colors) }

    hash_faces(others.share(k), colors, edit own)
  })

  prove every k in 0..hashed.size { are_within(others.share(k), _count) } by {
    border.has_share(others, k)
  }
}

spec fn have_hashes(faces: [Face], hashes: [Both], colors: Colors) -> Bool {
  hashes.size == faces.size and every i, face in faces {
    every lane in 0..2 {
      hashes[i][lane] == hash.unordered(
        colors.word(face.a, lane),
        colors.word(face.b, lane),
        colors.word(face.c, lane),
      )
    }
  }
}

// Whether a tile's words are those of the next round.
spec fn is_next(
  now: [u64],
  before: [u64],
  index: Int,
  filed: [Tile],
  others: Border,
  hashed: [List<Both>],
) -> Bool {
  0 <= index < filed.size
    and now.size == words
    and before.size == words
    and every word, color in before {
      now[word] == hash.pair(
        color,
        wrapped(inner_total(filed[index].faces, before, word) + others.gives(index, hashed, word)),
      )
    }
}

fn run_round(edit by_tile: [List<u64>], filed: [Tile], others: Border, hashed: Hashes) {
  claim every index, colors in by_tile {
    is_next(colors, (old by_tile)[index], index, filed, others, hashed)
  }

  by_tile.parallel_chunks(tiles_at_a_time, (first, edit some_tiles) => {
    invariant every index, colors in by_tile {
      if index < first {
        is_next(colors, (old by_tile)[index], index, filed, others, hashed)
      } else {
        colors == (old by_tile)[index]
      }
    }

    run_tiles(edit some_tiles, first, filed, others, hashed)
  })
}

fn run_tiles(
  edit some_tiles: [List<u64>],
  first: Int,
  filed: [Tile],
  others: Border,
  hashed: Hashes,
) {
  claim every offset, colors in some_tiles {
    is_next(colors, (old some_tiles)[offset], first + offset, filed, others, hashed)
  }

  var gathered = List.filled(words, u64(0))
  for offset, edit colors in some_tiles {
    invariant gathered.size == words and every total in gathered { total == 0 }

    gather(filed[first + offset].faces, colors, edit gathered)
    others.gather(first + offset, hashed, edit gathered)
    mix_in(edit colors, edit gathered)
  }
}

simd fn hash_faces(faces: [Face], colors: Colors, edit hashes: [Both]) {
  require hashes.size == faces.size
  claim have_hashes(faces, hashes, colors)

  for i, face in faces {
    if faces.get(i + face_lead) is some(later) { colors.prefetch(later) }
    (a, b, c) = (colors.at(face.a), colors.at(face.b), colors.at(face.c))
    for lane in 0..2 { hashes[i][lane] = hash.unordered(a[lane], b[lane], c[lane]) }
  }
}

spec fn hashes_of(face: Inner, colors: [u64]) -> Both {
  [lane_hash(face, colors, 0), lane_hash(face, colors, 1)]
}

spec fn lane_hash(face: Inner, colors: [u64], lane: Int) -> u64 {
  hash.unordered(
    meaning.color(colors, face.a + lane),
    meaning.color(colors, face.b + lane),
    meaning.color(colors, face.c + lane),
  )
}

spec fn added_by(face: Inner, mixed: Both, word: Int) -> Int {
  added_at(face.a, mixed, word) + added_at(face.b, mixed, word) + added_at(face.c, mixed, word)
}

// What a tile's inner faces give to one of its words.
spec fn inner_total(faces: [Inner], colors: [u64], word: Int) -> Int {
  faces.sum(face => added_by(face, hashes_of(face, colors), word))
}

spec fn has_gathered(now: [u64], before: [u64], faces: [Inner], colors: [u64]) -> Bool {
  now.size == before.size and every word, total in now {
    total == wrapped(before[word] + inner_total(faces, colors, word))
  }
}

// Adds each face's hashes to its corners. Four faces fill a vector.
simd fn gather(faces: [Inner], colors: [u64], edit gathered: [u64]) {
  require colors.size == words, gathered.size == words
  claim has_gathered(gathered, old gathered, faces, colors)

  simd512.enable()

  var at: Size = 0
  while at + 4 <= faces.size {
    invariant at <= faces.size and has_gathered(gathered, old gathered, faces[..at], colors)

    four = faces[at..at + 4]
    colors.prefetch(Int(four[0].a) + slot_lead)
    row = hash_four(four, colors)
    for i in 0..4 {
      invariant has_gathered(gathered, old gathered, faces[..at + i], colors)

      var mixed = [u64(0); 2]
      for lane in 0..2 { mixed[lane] = row[2 * i + lane] }
      prove mixed == hashes_of(faces[at + i], colors)
      add_to_corners(four[i], mixed, edit gathered)
    }

    at += 4
  }

  for i in at..faces.size {
    invariant has_gathered(gathered, old gathered, faces[..i], colors)

    total = corner_total(faces[i], colors)
    mixed = [splitmix.mix(total[0]), splitmix.mix(total[1])]
    prove mixed == hashes_of(faces[i], colors)
    add_to_corners(faces[i], mixed, edit gathered)
  }
}

inline fn hash_four(four: [Inner], colors: [u64]) -> [u64; 8] {
  require four.size == 4, colors.size == words
  claim every i in 0..4 {
    result[2 * i] == lane_hash(four[i], colors, 0)
      and result[2 * i + 1] == lane_hash(four[i], colors, 1)
  }

  var row = [u64(0); 8]
  for i in 0..4 {
    total = corner_total(four[i], colors)
    for lane in 0..2 { row[2 * i + lane] = total[lane] }
  }

  for k in 0..8 { row[k] = splitmix.mix(row[k]) }
  row
}

inline fn corner_total(face: Inner, colors: [u64]) -> Both {
  require colors.size == words

  var total = [u64(0); 2]
  for lane in 0..2 {
    total[lane] =
      colors[Int(face.a) + lane] +% colors[Int(face.b) + lane] +% colors[Int(face.c) + lane]
  }

  total
}

inline fn add_to_corners(face: Inner, mixed: Both, edit gathered: [u64]) {
  require gathered.size == words
  claim every word, total in gathered {
    total == wrapped((old gathered)[word] + added_by(face, mixed, word))
  }

  add_at(face.a, mixed, edit gathered)
  add_at(face.b, mixed, edit gathered)
  add_at(face.c, mixed, edit gathered)
}

// Leaves `gathered` clear for the next tile.
simd fn mix_in(edit colors: [u64], edit gathered: [u64]) {
  require gathered.size == colors.size
  claim every word, color in colors {
    color == hash.pair((old colors)[word], (old gathered)[word]) and gathered[word] == 0
  }

  simd512.enable()

  for i in 0..colors.size {
    colors[i] = hash.pair(colors[i], gathered[i])
    gathered[i] = 0
  }
}
