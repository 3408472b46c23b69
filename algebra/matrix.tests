import random
import ../theory/ring { Degree }
import ../helpers/plain

type SmallSide = Int where 0 <= it <= 17

fn check_product(degree: Degree, rows: Side, columns: Side, used_rows: Side, seed: Int) {
  var rng = random.new(seed)
  entries = List.filled_by(rows * columns, _ => plain.low_bits(rng.next(), degree))
  vector = List.filled_by(used_rows, _ => plain.low_bits(rng.next(), degree))
  field = Field.new(degree)
  matrix =
    Matrix.new(field, columns, List.filled_by(rows, i => copy entries[i * columns..][..columns]))

  var expected = List.filled(columns, u64(0))
  for i, item in vector {
    for j in 0..columns {
      expected[j] ^= plain.multiply(degree, item, entries[i * columns + j])
    }
  }

  // What the buffer held before mustn't matter.
  var product = List.filled(columns, u64.max_value())
  matrix.multiply(field, vector, edit product)
  expect product == expected
}

test "a product agrees with the plain sum" (
  degree: Degree,
  rows: SmallSide,
  columns: SmallSide,
  used_rows: SmallSide,
  seed: Int,
) {
  check_product(degree, rows, columns, min(used_rows, rows), seed)
}

test "the largest matrix" { check_product(64, 64, 64, 64, 1) }
