// A map from words to words that's linear over bits, such as a field's square root. It's applied
// with one lookup for each four bits.

import ../theory/ring { Degree, raised }
import ../theory/vectors { fits, nth, pick }

pub type LinearMap { tables: [[u64; 16]; 16], images: ProofOnly<List<u64>> }
  claim @images.size <= 64 and every place in 0..16 { is_table(@tables[place], @images, place) }

// How many bits its argument may have.
pub spec fn LinearMap.width(self) -> Int { @images.size }

pub spec fn LinearMap.image(self, word: u64) -> u64 { pick(@images, word, @images.size) }

// Whether it squares each element of GF(2^m) `count` times.
pub spec fn LinearMap.is_squaring(self, m: Degree, count: Int) -> Bool {
  @width() == m and every a: u64 {
    if fits(a, m) { @image(a) == raised(m, a, count) }
  }
}

// Whether it takes the elements of GF(2^m) to others.
pub spec fn LinearMap.is_within(self, m: Degree) -> Bool {
  @width() == m and every a: u64 { fits(@image(a), m) }
}

// The map takes bit i to images[i].
pub fn LinearMap.new(images: [u64]) -> LinearMap {
  require images.size <= 64
  claim result.width() == images.size
  claim every word: u64 { result.image(word) == pick(images, word, images.size) }

  var tables = [[u64(0); 16]; 16]
  for place in 0..16 { tables[place] = nibble_table(images, place) }

  LinearMap { tables, images: proof_only(images) }
}

fn nibble_table(images: [u64], place: Size) -> [u64; 16] {
  claim is_table(result, images, place)

  var table = [u64(0); 16]
  for bit in 0..4 {
    (value, step) = (images.get(4 * place + bit) else 0, 1 << bit)
    for lower in 0..step { table[step + lower] = table[lower] ^ value }
  }

  table
}

spec fn nibble_sum(images: [u64], place: Int, nibble: u64) -> u64 {
  opaque

  (if nibble & 1 != 0 { nth(images, 4 * place) } else { 0 })
    ^ (if nibble & 2 != 0 { nth(images, 4 * place + 1) } else { 0 })
    ^ (if nibble & 4 != 0 { nth(images, 4 * place + 2) } else { 0 })
    ^ (if nibble & 8 != 0 { nth(images, 4 * place + 3) } else { 0 })
}

spec fn is_table(table: [u64; 16], images: [u64], place: Int) -> Bool {
  opaque

  every nibble in 0..16 { table[nibble] == nibble_sum(images, place, u64(nibble)) }
}

proof fn lookup_picks_four(table: [u64; 16], images: [u64], place: Int, word: u64) {
  require 0 <= place < 16, is_table(table, images, place)

  spec nibble = word.rotate_right(4 * place) & 15
  claim pick(images, word, 4 * place + 4) == pick(images, word, 4 * place) ^ table[Int(nibble)]

  prove has_bit(word, 4 * place) == (nibble & 1 != 0)
    and has_bit(word, 4 * place + 1) == (nibble & 2 != 0)
    and has_bit(word, 4 * place + 2) == (nibble & 4 != 0)
    and has_bit(word, 4 * place + 3) == (nibble & 8 != 0) by bits
  prove table[Int(nibble)] == nibble_sum(images, place, nibble)
  picks_four(images, word, 4 * place)
}

proof fn picks_four(images: [u64], word: u64, at: Int) {
  require at >= 0
  claim pick(images, word, at + 4)
    == pick(images, word, at)
      ^ ((if has_bit(word, at) { nth(images, at) } else { 0 })
        ^ (if has_bit(word, at + 1) { nth(images, at + 1) } else { 0 })
        ^ (if has_bit(word, at + 2) { nth(images, at + 2) } else { 0 })
        ^ (if has_bit(word, at + 3) { nth(images, at + 3) } else { 0 }))

  unfold pick(images, word, at + 4) 4
}

// The word mustn't have a bit beyond the map's width. `bits` is as for a field's product.
pub inline fn LinearMap.apply<bits>(self, word: u64) -> u64 {
  claim if @width() <= (bits + 7) / 8 * 8 { result == @image(word) }

  // With two sums, a lookup waits for half as many before it.
  var even: u64 = 0, odd: u64 = 0
  for byte in 0..(bits + 7) / 8 {
    invariant even ^ odd == pick(@images, word, 8 * byte)

    proof lookup_picks_four(@tables[2 * byte], @images, 2 * byte, word)
    proof lookup_picks_four(@tables[2 * byte + 1], @images, 2 * byte + 1, word)
    even ^= @tables[2 * byte][Int(word.rotate_right(8 * byte) & 15)]
    odd ^= @tables[2 * byte + 1][Int(word.rotate_right(8 * byte + 4) & 15)]
  }

  proof if @width() <= (bits + 7) / 8 * 8 {
    vectors.pick_stops(@images, word, @width(), (bits + 7) / 8 * 8)
  }

  even ^ odd
}

test "a map is set by what it does to single bits" (word: u64) {
  mixing = LinearMap.new(List.filled_by(64, i => (u64(1) << i) ^ (u64(1) << i >> 5)))
  expect mixing.apply<64>(word) == word ^ (word >> 5)
  raising = LinearMap.new(List.filled_by(30, i => u64(1) << (i + 34)))
  expect raising.apply<32>(word >> 34) == word >> 34 << 34
}
