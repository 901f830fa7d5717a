// Pairs the items of two lists by their hashes. A hash only proposes a pair, and the caller
// decides.

// The partner of an item that has none.
pub const unpaired = u32.max_value()

const end_of_chain = u32.max_value()

// How many lookups early a slot is fetched into the cache.
const lead = 32

type Entry { key: u64, next: u32 }

// A chained hash table in two flat arrays. It holds the indexes of a list of keys, which may
// repeat.
pub type Pool { heads: List<u32>, entries: List<Entry> }

pub fn Pool.new(keys: [u64]) -> Pool {
  var pool = Pool {
    heads: List.filled(1 << u64(keys.size).bit_width(), end_of_chain),
    entries: keys.map(key => Entry { key, next: end_of_chain }),
  }

  for index, key in reverse keys {
    if index >= lead { pool.heads.prefetch(pool.slot(keys[index - lead])) }
    pool.entries[index].next = replace(edit pool.heads[pool.slot(key)], u32(index))
  }

  pool
}

// A loop that looks up each of a list of keys calls this with its position, so that it doesn't wait
// for memory.
pub inline fn Pool.prefetch(self, keys: [u64], position: Int) {
  if keys.get(position + lead) is some(key) { @heads.prefetch(@slot(key)) }
  if keys.get(position + lead / 2) is some(key) { @entries.prefetch(@heads[@slot(key)]) }
}

pub fn Pool.count_missing(self, keys: [u64]) -> Int {
  var missing = 0
  for position, key in keys {
    @prefetch(keys, position)
    missing += Int(not @has(key))
  }

  missing
}

fn Pool.has(self, key: u64) -> Bool {
  var at = @heads[@slot(key)]
  while at != end_of_chain and @entries[at].key != key { at = @entries[at].next }
  at != end_of_chain
}

// Removes and returns the lowest index that has this key and is accepted.
pub fn Pool.draw<E>(edit self, key: u64, accept: fn(u32) -> Bool fails E) -> u32? {
  slot = @slot(key)
  var previous = end_of_chain, at = @heads[slot]
  while at != end_of_chain {
    entry = @entries[at]
    if entry.key == key and accept(at) {
      if previous == end_of_chain {
        @heads[slot] = entry.next
      } else {
        @entries[previous].next = entry.next
      }

      return at
    }

    (previous, at) = (at, entry.next)
  }

  none
}

fn Pool.slot(self, key: u64) -> Int { Int(key & u64(@heads.size - 1)) }

// Returns, for each of the first keys, the index of an equal one among the second, or `unpaired`.
// No index is given twice.
pub fn pair_up<E>(first: [u64], second: [u64], accept: fn(u32, u32) -> Bool fails E) -> List<u32> {
  var waiting = Pool.new(second), partners = List.filled(first.size, unpaired)
  for index, key in first {
    waiting.prefetch(first, index)
    if waiting.draw(key, other => accept(u32(index), other)) is some(partner) {
      partners[index] = partner
    }
  }

  partners
}
