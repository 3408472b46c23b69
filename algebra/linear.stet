// A map from words to words that's linear over bits, such as a field's square root. It's applied
// with one lookup for each four bits.
pub type LinearMap { tables: [[u64; 16]; 16] }

// `image` is only asked about the single bits below `degree`.
pub fn LinearMap.new(degree: Size, image: fn(u64) -> u64) -> LinearMap {
  require degree <= 64

  var tables = [[u64(0); 16]; 16]
  for bit in 0..degree {
    edit table = tables[bit / 4]
    (value, step) = (image(u64(1) << bit), 1 << (bit % 4))
    for lower in 0..step { table[step + lower] = table[lower] ^ value }
  }

  LinearMap { tables }
}

// The word mustn't have a bit beyond the degree. `bits` is as for a field's product.
pub inline fn LinearMap.apply<bits>(self, word: u64) -> u64 {
  // With two sums, a lookup waits for half as many before it.
  var even: u64 = 0, odd: u64 = 0
  for byte in 0..(bits + 7) / 8 {
    even ^= @tables[2 * byte][Int(word.rotate_right(8 * byte) & 15)]
    odd ^= @tables[2 * byte + 1][Int(word.rotate_right(8 * byte + 4) & 15)]
  }

  even ^ odd
}

test "a map is set by what it does to single bits" (word: u64) {
  expect LinearMap.new(64, bit => bit ^ (bit >> 5)).apply<64>(word) == word ^ (word >> 5)
  expect LinearMap.new(30, bit => bit << 34).apply<32>(word >> 34) == word >> 34 << 34
}
