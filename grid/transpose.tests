import random
import ../helpers/plain

test "a grid of every size is transposed, whatever is beyond its last column" {
  var rng = random.new(1)
  for side in 0..=64 {
    for (height, width) in [(side, side), (side, rng.below(65)), (rng.below(65), side)] {
      rows = List.filled_by(height, _ => rng.next())
      var columns = List.filled(width, u64.max_value())
      transpose(rows, edit columns)
      expect columns == plain.transposed(rows, width)
    }
  }
}

test "the zeros around a square stay zeros" {
  for side in 0..=64 {
    square = List.filled(side, plain.low_bits(u64.max_value(), side))
    var columns = List.filled(side, u64(0))
    transpose(square, edit columns)
    expect columns == square
  }
}

test "columns are appended to a grid of every height" {
  var rng = random.new(2)
  for height in 0..=64 {
    width = rng.below(57)
    rows = List.filled_by(height, _ => plain.low_bits(rng.next(), width))
    columns = words.lanes_of(_ => rng.next())
    var result = List.filled(height, u64.max_value())
    append_columns(rows, width, columns, edit result)
    expect result == plain.transposed(plain.transposed(rows, width) + columns[..], height)
  }
}
