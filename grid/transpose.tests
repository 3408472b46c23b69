import random
import ../tests/plain

test "a square of every size is transposed, whatever is around it" {
  var rng = random.new(1)
  for side in 0..=64 {
    var square = [u64(0); 64]
    for edit word in square { word = rng.next() }
    expected = plain.transposed(square[..side], side)
    transpose(edit square, side)
    expect square[..side].map(word => plain.low_bits(word, side)) == expected
  }
}

test "the zeros around a square stay zeros" {
  for side in 0..=64 {
    var square = [u64(0); 64]
    square[..side].fill(plain.low_bits(u64.max_value(), side))
    expected = square
    transpose(edit square, side)
    expect square == expected
  }
}
