import random { Rng }
import ../helpers/draws { any_error, any_wires }
import ../helpers/faults { wrong_bits }
import ../helpers/plain

fn syndrome_for(degree: Int, word: [u64], count: Size) -> List<u64> {
  plain.moore_sums(degree, List.filled_by(word.size, i => u64(1) << i), word, count)
}

fn check_finds_error(field: Field, length: Int, check_count: Int, edit rng: Rng) {
  known = any_wires(length, field.degree, rng.between(0, check_count), edit rng, :any_share)
  rank = rng.between(0, (check_count - known.count()) / 2)
  error = plain.xor(
    wrong_bits(length, field.degree, known, :flaky, edit rng),
    any_error(field.degree, length, rank, edit rng),
  )

  var found = List.filled(length, u64(7))
  expect find_off_columns(field, known, syndrome_for(field.degree, error, check_count), edit found)
  expect found == error.map(symbol => symbol & ~known.columns)

  if known.columns == 0 { return }
  rest = plain.xor(error, found)
  find_on_columns(field, known.columns, syndrome_for(field.degree, rest, check_count), edit found)
  expect found == rest
}

test "an error on the known wires, and of low rank off them, is found in every field" {
  var rng = random.new(1)
  for degree in 3..=64 {
    field = Field.new(degree)
    for _ in 0..8 {
      length = rng.between(3, degree)
      check_finds_error(field, length, rng.between(2, min(length - 1, 10)), edit rng)
    }
  }
}
