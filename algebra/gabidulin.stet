// A systematic Gabidulin code, whose symbols are the elements of a binary field.
//
// A word c is a codeword if the sum over i of c[i] * (x^i)^(2^j) is 0 for each j below twice the
// strength. Taken as matrices of bits, any two codewords differ by a rank of more than that. The
// last 2 * strength symbols are the checks, and the rest are the data.

import ./field { Degree, Field }
import ./matrix { Matrix }
import ./moore

const max_length = 64
const max_strength = 31
const max_checks = 2 * max_strength

pub type Length = Int where 3 <= it <= max_length
pub type Strength = Int where 1 <= it <= max_strength

pub type Gabidulin {
  field: Field,
  pub readonly length: Length,
  pub readonly strength: Strength,
  // Takes the data to its checks.
  generator: Matrix,
}
  where 2 * strength < length,
    generator.rows == length - 2 * strength,
    generator.columns == 2 * strength

pub fn Gabidulin.new(degree: Degree, length: Length, strength: Strength) -> Gabidulin {
  require 2 * strength < length <= degree
  claim result.length == length and result.strength == strength

  field = Field.new(degree)
  check_count = 2 * strength
  data_count = length - check_count

  // powers[i][j] is (x^i)^(2^j), which is the weight of symbol i in equation j.
  var powers = [[u64(0); max_checks]; max_length], locators = [u64(0); max_length]
  for i in 0..length {
    locators[i] = u64(1) << i
    powers[i][0] = locators[i]
    for j in 1..check_count { powers[i][j] = field.square(powers[i][j - 1]) }
  }

  // A data symbol's checks are the ones that cancel it in every equation.
  var checks = [[u64(0); max_checks]; max_length]
  for i in 0..data_count {
    moore.solve<max_checks>(
      field,
      locators[data_count..length],
      powers[i][..check_count],
      edit checks[i][..check_count],
    )
  }

  Gabidulin {
    field,
    length,
    strength,
    generator: Matrix.new(field, data_count, check_count, (i, j) => checks[i][j]),
  }
}

// Fills in a word's checks, from the data that comes before them.
pub fn Gabidulin.encode(self, edit word: [u64]) {
  require word.size == @length

  data_count = @length - 2 * @strength
  @generator.multiply(word[..data_count], edit word[data_count..])
}
