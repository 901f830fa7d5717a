// Compares two scans.
import ./align
import ./changes { Changes }
import ./hash
import ./identity { Identical }
import ./mesh { Point }
import ./pool
import ./scan { Scan, Summary }

pub data Comparison {
  shift: Point,  // How far most of the second scan is from the first.
  identical: List<Identical>,
  changes: Changes,
}

// The pairs that have been found so far, and the pieces of each scan that are left.
pub data Pairing { identical: List<Identical>, first_rest: List<Int>, second_rest: List<Int> }

pub fn compare(first: Scan, second: Scan) -> Comparison {
  claim if succeeds {
    every pair in result.identical { pair.holds_of(first, second) }
  }

  shift = align.whole_shift(first, second)

  pairing = Pairing.new(
    first.summaries,
    first.ranked,
    second.summaries,
    second.ranked,
    shift,
    (i, j) => identity.confirm(first, i, second, j),
  )

  Comparison {
    shift,
    identical: pairing.identical,
    changes: changes.find(first, pairing.first_rest, second, pairing.second_rest, shift),
  }
}

// Whether the second scan is the first, apart from its numbering and one shift of all of it.
pub fn Comparison.is_same(self) -> Bool {
  @changes.similar.is_empty()
    and @changes.removed.is_empty()
    and @changes.added.is_empty()
    and @identical.all(pair => pair.shift == @shift)
}

// Pieces with equal sums are proposed to `confirm`, by their indexes.
pub fn Pairing.new<E>(
  first: [Summary],
  first_ranked: [Int],
  second: [Summary],
  second_ranked: [Int],
  shift: Point,
  confirm: fn(Int, Int) -> Identical? fails E,
) -> Pairing {
  claim if succeeds {
    every pair in result.identical {
      confirm(pair.first, pair.second) returns some(found) and found == pair
    }
  }

  // Of several equal pieces, those that stayed in place are paired before any that moved.
  var pairing = Pairing { identical: [], first_rest: first_ranked, second_rest: second_ranked }
  pairing.add_pairs(first, second, shift, confirm)
  pairing.add_pairs(first, second, none, confirm)
  pairing
}

// Pairs the identical pieces that are `shift` apart, or any distance if that's none.
fn Pairing.add_pairs<E>(
  edit self,
  first: [Summary],
  second: [Summary],
  shift: Point?,
  confirm: fn(Int, Int) -> Identical? fails E,
) {
  claim every pair in @identical {
    (old @identical).has(pair)
      or (confirm(pair.first, pair.second) returns some(found) and found == pair)
  }

  first_keys = @first_rest.map(index => piece_key(first[index], shift))
  second_keys = @second_rest.map(index => piece_key(second[index], shift.map(_ => mesh.origin)))

  var is_paired = List.filled(@second_rest.size, false)
  partners = pool.pair_up(first_keys, second_keys, (i, j) => {
    invariant every pair in @identical {
      (old @identical).has(pair)
        or (confirm(pair.first, pair.second) returns some(found) and found == pair)
    }

    pair = confirm(@first_rest[i], @second_rest[j]) else return false
    @identical.push(pair)
    is_paired[j] = true
    true
  })

  @first_rest = changes.unmarked(@first_rest, partners.map(partner => partner != pool.unpaired))
  @second_rest = changes.unmarked(@second_rest, is_paired)
}

// Hashes a piece's sums, and if there's a shift, also the place that it takes the piece to.
fn piece_key(piece: Summary, shift: Point?) -> u64 {
  place = if shift is some(by) { hash.of_point(piece.bounds.low.plus(by)) } else { 0 }
  hash.pair(
    hash.pair(hash.pair(place, piece.sums.connections), piece.sums.shape),
    piece.sums.facing,
  )
}
