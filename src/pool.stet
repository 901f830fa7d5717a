// Pairs the items of two lists by their hashes. A hash only proposes a pair, and the caller
// decides.

// The partner of an item that has none.
pub const unpaired = u32.max_value()

const end_of_chain = u32.max_value()

type Entry { key: u64, next: u32 }

// A chained hash table in two flat arrays. It holds the indexes of a list of keys, which may
// repeat.
pub type Pool { heads: List<u32>, entries: List<Entry> }

pub fn Pool.new(keys: [u64]) -> Pool {
  var pool = Pool {
    heads: List.filled(1 << u64(keys.size).bit_width(), end_of_chain),
    entries: keys.map(key => Entry { key, next: end_of_chain }),
  }

  for index, key in reverse keys {
    pool.entries[index].next = replace(edit pool.heads[pool.slot(key)], u32(index))
  }

  pool
}

pub fn Pool.has(self, key: u64) -> Bool {
  var at = @heads[@slot(key)]
  while at != end_of_chain and @entries[at].key != key { at = @entries[at].next }
  at != end_of_chain
}

// Removes and returns the lowest index that has this key and is accepted.
pub fn Pool.draw<E>(edit self, key: u64, accept: fn(u32) -> Bool fails E) -> u32? {
  slot = @slot(key)
  var previous = end_of_chain, at = @heads[slot]
  while at != end_of_chain {
    entry = @entries[at]
    if entry.key == key and accept(at) {
      if previous == end_of_chain {
        @heads[slot] = entry.next
      } else {
        @entries[previous].next = entry.next
      }

      return at
    }

    (previous, at) = (at, entry.next)
  }

  none
}

fn Pool.slot(self, key: u64) -> Int { Int(key & u64(@heads.size - 1)) }

// Returns, for each of the first keys, the index of an equal one among the second, or `unpaired`.
// No index is given twice.
pub fn pair_up<E>(first: [u64], second: [u64], accept: fn(u32, u32) -> Bool fails E) -> List<u32> {
  var waiting = Pool.new(second), partners = List.filled(first.size, unpaired)
  for index, key in first {
    if waiting.draw(key, other => accept(u32(index), other)) is some(partner) {
      partners[index] = partner
    }
  }

  partners
}
