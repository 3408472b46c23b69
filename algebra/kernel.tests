import random
import ../helpers/plain

type Count = Int where 1 <= it <= 64

test "the basis spans the whole kernel" (count: Count, image_bits: Count, seed: Int) {
  var rng = random.new(seed), images = [u64(0); 64], basis = [u64(0); 64]
  for edit image in images { image = (rng.next() & rng.next()) <<% (64 - image_bits) }
  given = copy images[..count]
  dimension = kernel(edit images, count, edit basis)
  expect dimension == count - plain.rank(given) and plain.rank(basis) == dimension
  for word in basis {
    var image: u64 = 0
    for i in 0..count {
      if plain.bit(word, i) { image ^= given[i] }
    }

    expect image == 0 and word == plain.low_bits(word, count)
  }
}

test "a basis that doesn't fit is cut short" {
  var images = [u64(0); 64], basis = [u64(0); 2]
  expect kernel(edit images, 11, edit basis) == 11 and basis == [1, 2]
}
