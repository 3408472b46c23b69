import random { Rng }
import ../tests/plain

fn any_codeword(code: Gabidulin, edit rng: Rng) -> List<u64> {
  var word = List.filled_by(code.length, _ => plain.low_bits(rng.next(), code.field.degree))
  code.encode(edit word)
  word
}

test "encoding keeps the data and meets the code's equations, in every field" {
  var rng = random.new(1)
  for degree in 3..=64 {
    length = rng.between(3, degree)
    strength = rng.between(1, min((length - 1) / 2, 5))
    data = List.filled_by(length, _ => plain.low_bits(rng.next(), degree))
    var word = copy data
    Gabidulin.new(degree, length, strength).encode(edit word)
    expect word[..length - 2 * strength] == data[..length - 2 * strength]
    expect plain.is_codeword(degree, strength, word)
  }
}

test "the strongest code meets its equations" {
  var rng = random.new(1)
  expect plain.is_codeword(64, 31, any_codeword(Gabidulin.new(64, 64, 31), edit rng))
}

// The code is linear, so the difference of two codewords is another.
test "every codeword but 0 has a rank of more than twice the strength" {
  (degree, length, strength) =
    each((3, 3, 1), (4, 4, 1), (5, 4, 1), (5, 5, 2), (6, 6, 2), (8, 7, 3))
  code = Gabidulin.new(degree, length, strength)
  for number in 1..1 << (degree * (length - 2 * strength)) {
    var word = List.filled_by(length, i => plain.low_bits(u64(number) >> (degree * i), degree))
    code.encode(edit word)
    expect plain.rank(word) > 2 * strength
  }
}
