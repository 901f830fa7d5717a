// Compares two scans.
import ./align
import ./changes { Changes }
import ./hash
import ./identity { Identical }
import ./mesh { Point }
import ./pool
import ./scan { Scan, Summary }

pub type Comparison {
  pub readonly shift: Point,  // How far most of the second scan is from the first.
  pub readonly identical: List<Identical>,
  pub readonly changes: Changes,

  // How many pieces each scan has.
  pub readonly first_count: Size,
  pub readonly second_count: Size,
}
  // Each piece of each scan is reported, and in just one way.
  claim are_reported(
    @first_count,
    @identical.map(pair => pair.first),
    @changes.similar.map(pair => pair.first),
    @changes.removed,
  )
  claim are_reported(
    @second_count,
    @identical.map(pair => pair.second),
    @changes.similar.map(pair => pair.second),
    @changes.added,
  )

// A piece that was broken or glued is similar to several.
spec fn are_reported(count: Int, identical: [Int], similar: [Int], alone: [Int]) -> Bool {
  every piece: Int {
    identical.count_of(piece) + Int(similar.has(piece)) + alone.count_of(piece)
      == Int(0 <= piece < count)
  }
}

// The pairs that have been found so far, and the pieces of each scan that are left.
pub data Pairing { identical: List<Identical>, first_rest: List<Int>, second_rest: List<Int> }

pub fn compare(first: Scan, second: Scan) -> Comparison {
  claim if succeeds {
    result.first_count == first.summaries.size
      and result.second_count == second.summaries.size
      and every pair in result.identical { pair.holds_of(first, second) }
  }

  shift = align.whole_shift(first, second)

  pairing = Pairing.new(
    first.summaries,
    first.ranked,
    second.summaries,
    second.ranked,
    shift,
    (i, j) => identity.confirm(first, i, second, j),
  )

  found = changes.find(first, pairing.first_rest, second, pairing.second_rest, shift)
  Comparison.new(first.summaries, second.summaries, shift, pairing.identical, found)
}

// Takes the summaries of each scan's pieces.
pub fn Comparison.new(
  first: [Summary],
  second: [Summary],
  shift: Point,
  take identical: List<Identical>,
  take found: Changes,
) -> Comparison {
  claim result.shift == shift and result.identical == old identical
  claim result.first_count == first.size and result.second_count == second.size

  is_complete = check_reported(
    first.size,
    identical.map(pair => pair.first),
    found.similar.map(pair => pair.first),
    found.removed,
  )
    and check_reported(
      second.size,
      identical.map(pair => pair.second),
      found.similar.map(pair => pair.second),
      found.added,
    )
  if not is_complete { panic("each piece is reported in one way") }
  Comparison {
    shift,
    identical,
    changes: found,
    first_count: first.size,
    second_count: second.size,
  }
}

fn check_reported(count: Size, identical: [Int], similar: [Int], alone: [Int]) -> Bool {
  claim if result { are_reported(count, identical, similar, alone) }

  var ways = List.filled(count, 0)
  for k, index in similar {
    invariant ways.size == count
      and every piece: Int { (ways.get(piece) else 0) == Int(similar[..k].has(piece)) }

    ways[index] = 1
  }

  others = identical + alone
  for k, index in others {
    invariant ways.size == count and every piece: Int {
      (ways.get(piece) else 0) == Int(similar.has(piece)) + others[..k].count_of(piece)
    }

    ways[index] += 1
  }

  ways.all(total => total == 1)
}

// Whether the second scan is the first, apart from its numbering and one shift of all of it.
pub fn Comparison.is_same(self) -> Bool {
  // Then each piece of each scan is in just one identical pair, and none has moved on its own.
  claim if result {
    is_permutation(@identical.map(pair => pair.first), range_list(0, @first_count))
      and is_permutation(@identical.map(pair => pair.second), range_list(0, @second_count))
      and every pair in @identical { pair.shift == @shift }
  }

  prove every piece: Int {
    range_list(0, @first_count).count_of(piece) == Int(0 <= piece < @first_count)
  }

  prove every piece: Int {
    range_list(0, @second_count).count_of(piece) == Int(0 <= piece < @second_count)
  }

  @changes.similar.is_empty()
    and @changes.removed.is_empty()
    and @changes.added.is_empty()
    and @identical.all(pair => pair.shift == @shift)
}

// Pieces with equal sums are proposed to `confirm`, by their indexes.
pub fn Pairing.new<E>(
  first: [Summary],
  first_ranked: [Int],
  second: [Summary],
  second_ranked: [Int],
  shift: Point,
  confirm: fn(Int, Int) -> Identical? fails E,
) -> Pairing {
  claim if succeeds {
    every pair in result.identical {
      confirm(pair.first, pair.second) returns some(found) and found == pair
    }
  }

  // Of several equal pieces, those that stayed in place are paired before any that moved.
  var pairing = Pairing { identical: [], first_rest: first_ranked, second_rest: second_ranked }
  pairing.add_pairs(first, second, shift, confirm)
  pairing.add_pairs(first, second, none, confirm)
  pairing
}

// Pairs the identical pieces that are `shift` apart, or any distance if that's none.
fn Pairing.add_pairs<E>(
  edit self,
  first: [Summary],
  second: [Summary],
  shift: Point?,
  confirm: fn(Int, Int) -> Identical? fails E,
) {
  claim every pair in @identical {
    (old @identical).has(pair)
      or (confirm(pair.first, pair.second) returns some(found) and found == pair)
  }

  first_keys = @first_rest.map(index => piece_key(first[index], shift))
  second_keys = @second_rest.map(index => piece_key(second[index], shift.map(_ => mesh.origin)))

  var is_paired = List.filled(@second_rest.size, false)
  partners = pool.pair_up(first_keys, second_keys, (i, j) => {
    invariant every pair in @identical {
      (old @identical).has(pair)
        or (confirm(pair.first, pair.second) returns some(found) and found == pair)
    }

    pair = confirm(@first_rest[i], @second_rest[j]) else return false
    @identical.push(pair)
    is_paired[j] = true
    true
  })

  @first_rest = changes.unmarked(@first_rest, partners.map(partner => partner != pool.unpaired))
  @second_rest = changes.unmarked(@second_rest, is_paired)
}

// Hashes a piece's sums, and if there's a shift, also the place that it takes the piece to.
fn piece_key(piece: Summary, shift: Point?) -> u64 {
  place = if shift is some(by) { hash.of_point(piece.bounds.low.plus(by)) } else { 0 }
  hash.pair(
    hash.pair(hash.pair(place, piece.sums.connections), piece.sums.shape),
    piece.sums.facing,
  )
}
