// A counting sort that leaves moving the items to its caller.

// Calls `put(from, to)` for each item, keeping the order of those that have one key. Returns where
// each key's items start, and then their total.
pub inline fn sort(
  size: Size,
  key_count: Size,
  key: fn(Size) -> Int,
  put: fn(Size, u32),
) -> List<u32> {
  // Each key's counter is one further on than its start, so that it ends as the next key's start.
  var starts = List.filled(key_count + 2, u32(0))
  edit counts = starts[2..]
  for from in 0..size { counts[key(from)] += 1 }

  var total: u32 = 0
  for edit count in counts {
    total += count
    count = total
  }

  edit next = starts[1..key_count + 1]
  for from in 0..size {
    edit to = next[key(from)]
    put(from, to)
    to += 1
  }

  starts.truncate(key_count + 1)
  starts
}

// Returns the sorted items that have one key.
pub inline fn of<T>(items: [T], starts: [u32], key: Int) -> [T] {
  from items

  items[starts[key]..starts[key + 1]]
}
