import random { Rng }
import ../theory/ring { Degree }
import ../helpers/plain

type Rows = Int where 2 <= it <= max_rows

fn any_row(degree: Degree, edit rng: Rng) -> Lanes {
  var row = [u64(0); 8]
  for edit item in row { item = plain.low_bits(rng.next(), degree) }
  row
}

test "the minors of two rows in GF(8), worked by hand" {
  var minors = of_row([1, 2, 0, 0, 0, 0, 0, 0])
  expect add_row<32>(Field.new(3), [4, 1, 5, 0, 0, 0, 0, 0], 2, 3, edit minors)
  expect minors[..4] == [2, 5, 1, 0]
}

test "the first minors are weights that cancel every row" (degree: Degree, rows: Rows, seed: Int) {
  var rng = random.new(seed)
  (field, columns) = (Field.new(degree), rng.between(rows + 1, max_rows + 1))
  matrix = List.filled_by(rows, _ => any_row(degree, edit rng))
  var minors = of_row(matrix[0]), rank = 1
  while rank < rows and add_row<63>(field, matrix[rank], rank + 1, columns, edit minors) {
    rank += 1
  }

  // Random rows are only likely to be dependent in a small field.
  expect rank == rows or degree < 32
  for row in matrix.first_items(rank + 1) {
    var sum: u64 = 0
    for column in 0..=rank {
      sum ^= plain.multiply(degree, row[column], minors[rank - column])
    }

    expect sum == 0
  }
}

test "a dependent row changes nothing" {
  row: Lanes = [3, 1, 4, 1, 5, 0, 0, 0]
  var minors = of_row(row)
  expect not add_row<64>(Field.new(64), [6, 2, 8, 2, 10, 0, 0, 0], 2, 5, edit minors)
  expect minors == of_row(row)
}
