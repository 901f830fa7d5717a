// A counting sort that leaves moving the items to its caller.

// The indexes of some keys, in order of those keys, and where each key's indexes start.
pub data Order { indexes: List<u32>, starts: List<u32> }

// The indexes below `end` that have this key, in order.
pub spec fn having(keys: [u32], key: Int, end: Int) -> [Int] {
  require 0 <= end <= keys.size
  decreases end
  claim result.size == keys[..end].count(other => other == key)
  claim every index in result { 0 <= index < end and keys[index] == key }

  if end == 0 { return [] }
  having(keys, key, end - 1) + if keys[end - 1] == key { [end - 1] } else { [] }
}

// What `of` returns, or nothing if it would panic.
pub spec fn bucket<T: Exact>(items: [T], starts: [u32], key: Int) -> [T] {
  if 0 <= key < starts.size - 1 and starts[key] <= starts[key + 1] <= items.size {
    items[starts[key]..starts[key + 1]]
  } else {
    []
  }
}

pub spec fn count_below(keys: [u32], key: Int) -> Int { keys.count(other => other < key) }

pub fn sort(keys: [u32], key_count: Size) -> Order {
  claim result.indexes.size == keys.size and result.starts.size == key_count + 1
  claim every key in keys { key < key_count }
  claim every key in 0..key_count + 1 { result.starts[key] == count_below(keys, key) }
  claim is_permutation(result.indexes.map(i => Int(i)), range_list(0, keys.size))
  claim every key in 0..key_count {
    bucket(result.indexes, result.starts, key) == having(keys, key, keys.size)
  }

  starts = starts_of(keys, key_count)
  var indexes = List.filled(keys.size, u32(0)), next = copy starts[..key_count]
  proof counts_grow(keys)
  for index, key in keys {
    invariant indexes.size == keys.size and next.size == key_count
    invariant every k in 0..key_count { next[k] == starts[k] + having(keys, k, index).size }
    invariant every k in 0..key_count { next[k] <= starts[k + 1] }
    invariant every k in 0..key_count {
      every at in starts[k]..next[k] { indexes[at] == having(keys, k, index)[at - starts[k]] }
    }

    prove keys[..index + 1].count(other => other == key) <= keys.count(other => other == key)
    prove next[key] < starts[key + 1]
    indexes[next[key]] = u32(index)
    next[key] += 1
  }

  prove every key in 0..key_count { bucket(indexes, starts, key) == having(keys, key, keys.size) }
  prove every index: Int {
    indexes.map(i => Int(i)).count_of(index) == Int(0 <= index < keys.size)
  } by {
    listed_once(keys, indexes, starts, key_count, index)
  }

  prove every index: Int {
    range_list(0, keys.size).count_of(index) == Int(0 <= index < keys.size)
  }

  Order { indexes, starts }
}

// The first buckets together have an index just if its key is one of theirs.
proof fn listed_once(keys: [u32], indexes: [u32], starts: [u32], end: Int, index: Int) {
  require 0 <= end < starts.size, starts[0] == 0
  require every key in 0..end {
    starts[key] <= starts[key + 1] <= indexes.size
      and bucket(indexes, starts, key) == having(keys, key, keys.size)
  }

  decreases end
  claim indexes[..starts[end]].count(i => i == index)
    == Int(0 <= index < keys.size and keys[index] < end)

  if end > 0 {
    listed_once(keys, indexes, starts, end - 1, index)
    having_once(keys, end - 1, keys.size, index)
  }
}

pub proof fn having_once(keys: [u32], key: Int, end: Int, index: Int) {
  require 0 <= end <= keys.size
  decreases end
  claim having(keys, key, end).count(i => i == index)
    == Int(0 <= index < end and keys[index] == key)

  if end > 0 { having_once(keys, key, end - 1, index) }
}

// Taking items in such an order loses none, and repeats none.
pub proof fn keeps_all<T: Exact>(items: [T], indexes: [Int]) {
  require is_permutation(indexes, range_list(0, items.size))
  require every i in indexes { 0 <= i < items.size }
  claim is_permutation(indexes.map(i => items[i]), items)

  if items.size > 0 {
    permutation_map(indexes, range_list(0, items.size), i => items.get(i) else items[0])
    prove range_list(0, items.size).map(i => items.get(i) else items[0]) == items
    prove indexes.map(i => items.get(i) else items[0]) == indexes.map(i => items[i])
  }
}

pub proof fn counts_grow(keys: [u32]) {
  claim every key: Size {
    count_below(keys, key + 1) == count_below(keys, key) + keys.count(other => other == key)
  }

  claim every low: Size {
    every high: Size {
      if low <= high { count_below(keys, low) <= count_below(keys, high) }
    }
  }
}

fn starts_of(keys: [u32], key_count: Size) -> List<u32> {
  claim result.size == key_count + 1
  claim every key in keys { key < key_count }
  claim every key in 0..key_count + 1 { result[key] == count_below(keys, key) }

  var starts = List.filled(key_count + 1, u32(0))
  for index, key in keys {
    invariant starts.size == key_count + 1 and starts[0] == 0
    invariant every i in 0..index { keys[i] < key_count }
    invariant every k in 0..key_count { starts[k + 1] == keys[..index].count(other => other == k) }

    starts[Int(key) + 1] += 1
  }

  var total: u32 = 0
  for key in 0..key_count {
    invariant starts.size == key_count + 1 and total == count_below(keys, key)
    invariant every k in 0..key + 1 { starts[k] == count_below(keys, k) }

    total += starts[key + 1]
    starts[key + 1] = total
  }

  starts
}

// Returns the sorted items that have one key.
pub inline fn of<T>(items: [T], starts: [u32], key: Int) -> [T] {
  from items

  items[starts[key]..starts[key + 1]]
}
