// The slow model takes cubic time.
type Few = List<u8> where it.size <= 60

// There are few keys, and they share two slots, so that chains are long and mixed.
fn crowded(keys: [u8]) -> List<u64> { keys.map(key => (u64(key % 3) << 40) | u64(key / 3 % 2)) }

test "it pairs as a slow model does" (first_bytes: Few, second_bytes: Few) {
  (first, second) = (crowded(first_bytes), crowded(second_bytes))
  var expected = List<u32>()
  for i, key in first {
    free = List.filled_by(second.size, j => u32(j)).filter(j => not expected.has(j))
    expected.push(free.first_where(j => second[j] == key and (i + j) % 4 != 0) else unpaired)
  }

  expect pair_up(first, second, (i, j) => (i + j) % 4 != 0) == expected
}
