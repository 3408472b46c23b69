// A systematic Gabidulin code, whose symbols are the elements of a binary field.
//
// A word c is a codeword if the sum over i of c[i] * (x^i)^(2^j) is 0 for each j below twice the
// strength. Taken as matrices of bits, any two codewords differ by a rank of more than that. The
// last 2 * strength symbols are the checks, and the rest are the data.

import ../theory/ring { Degree }
import ./field { Field }
import ./kernel { kernel }
import ./locator
import ./matrix { Matrix }
import ./moore

const max_length = 64
const max_strength = locator.max_rank
const max_checks = 2 * max_strength

pub type Length = Int where 3 <= it <= max_length
pub type Strength = Int where 1 <= it <= max_strength

pub type Gabidulin {
  field: Field,
  pub readonly length: Length,
  pub readonly strength: Strength,
  // Takes the data to its checks.
  generator: Matrix,
  // Takes the amounts by which the checks are off to the syndrome.
  parity: Matrix,
  // Takes a locator polynomial's terms to its value at each x^i.
  evaluator: Matrix,
}
  where 2 * strength < length,
    generator.rows == length - 2 * strength,
    generator.columns == 2 * strength,
    parity.rows == 2 * strength,
    parity.columns == 2 * strength,
    evaluator.rows == strength + 1,
    evaluator.columns == length

pub fn Gabidulin.new(degree: Degree, length: Length, strength: Strength) -> Gabidulin {
  require 2 * strength < length <= degree
  claim result.length == length and result.strength == strength

  field = Field.new(degree)
  Gabidulin {
    length,
    strength,
    generator: generator_matrix(field, length, 2 * strength),
    parity: parity_matrix(field, length, 2 * strength),
    evaluator: evaluator_matrix(field, length, strength),
    field,
  }
}

// Item [i][j] is (x^i)^(2^j), which is the weight of symbol i in equation j.
pub fn weights(field: Field, length: Length, check_count: Size) -> List<List<u64>> {
  List.filled_by(length, i => {
    var powers: List<u64> = [u64(1) << i]
    for j in 1..check_count { powers.push(field.square(powers[j - 1])) }
    powers
  })
}

// Returns the checks that cancel each of the syndromes.
pub fn canceling_checks(field: Field, length: Length, syndromes: [List<u64>]) -> List<List<u64>> {
  syndromes.map(syndrome => {
    locators = List.filled_by(syndrome.size, j => u64(1) << (length - syndrome.size + j))
    var checks = List.filled(syndrome.size, u64(0))
    moore.solve(field, locators, syndrome, edit checks)
    checks
  })
}

pub fn generator_matrix(field: Field, length: Length, check_count: Size) -> Matrix {
  data_count = length - check_count
  checks = canceling_checks(field, length, weights(field, length, check_count)[..data_count])
  Matrix.new(field, data_count, check_count, (i, j) => checks[i][j])
}

fn parity_matrix(field: Field, length: Length, check_count: Size) -> Matrix {
  powers = weights(field, length, check_count)
  Matrix.new(field, check_count, check_count, (i, j) => powers[length - check_count + i][j])
}

fn evaluator_matrix(field: Field, length: Length, strength: Strength) -> Matrix {
  powers = weights(field, length, 2 * strength)
  Matrix.new(field, strength + 1, length, (j, i) => powers[i][2 * strength - 1 - j])
}

// Fills in a word's checks, from the data that comes before them.
pub fn Gabidulin.encode(self, edit word: [u64]) {
  require word.size == @length

  data_count = @length - 2 * @strength
  @generator.multiply(@field, word[..data_count], edit word[data_count..])
}

pub type Diagnosis = sound | correctable | hopeless

// Looks for the one error, of a rank up to the strength, that leaves a codeword when it's taken
// from `word`. It only writes to `error` if the result is :correctable. A symbol's bits beyond the
// field's degree are ignored.
pub fn Gabidulin.diagnose(self, word: [u64], edit error: [u64]) -> Diagnosis {
  require word.size == @length, error.size == @length

  check_count = 2 * @strength
  data_count = @length - check_count
  var offsets = [u64(0); max_checks], any_offset: u64 = 0
  @generator.multiply(@field, word[..data_count], edit offsets[..check_count])
  for j in 0..check_count {
    offsets[j] ^= word[data_count + j] & @field.mask
    any_offset |= offsets[j]
  }

  if any_offset == 0 { return :sound }
  var syndrome = [u64(0); max_checks]
  @parity.multiply(@field, offsets[..check_count], edit syndrome[..check_count])
  if @find_error(syndrome[..check_count], edit error) { :correctable } else { :hopeless }
}

// The error that this finds has the first `rank` items of the syndrome, and follows the same
// recurrence, so it has all the rest too. That's why the corrected word needs no second check.
fn Gabidulin.find_error(self, syndrome: [u64], edit error: [u64]) -> Bool {
  require syndrome.size == 2 * @strength, error.size == @length

  polynomial = locator.shortest_recurrence(@field, syndrome) else return false
  rank = polynomial.rank
  if rank == 1 {
    return @find_rank_one_error(syndrome[0], syndrome[1], edit error)
  }

  var images = [u64(0); max_length], locators = [u64(0); max_length]
  @evaluator.multiply(@field, polynomial.terms[..rank + 1], edit images[..@length])
  if kernel(edit images, @length, edit locators) != rank { return false }

  var values = [u64(0); max_strength]
  moore.solve(@field, locators[..rank], syndrome[..rank], edit values[..rank])
  error.fill(0)
  for l in 0..rank { add_outer_product(locators[l], values[l], edit error) }
  true
}

// One broken wire is the usual damage, and needs no search for roots: the syndrome starts with
// value * locator and value * locator^2.
fn Gabidulin.find_rank_one_error(self, first: u64, second: u64, edit error: [u64]) -> Bool {
  require error.size == @length

  // An error of rank 1 has no zero in its syndrome.
  if first == 0 or second == 0 { return false }
  inverse = @field.inverse(@field.multiply(first, second))
  symbols = @field.multiply(@field.square(second), inverse)
  if symbols.bit_width() > @length { return false }

  value = @field.multiply(@field.multiply(@field.square(first), first), inverse)
  error.fill(0)
  add_outer_product(symbols, value, edit error)
  true
}

// Adds `value` to each symbol i for which `symbols` has bit i.
simd fn add_outer_product(symbols: u64, value: u64, edit error: [u64]) {
  require error.size <= max_length

  for i in 0..error.size { error[i] ^= value & (u64(0) -% ((symbols >> i) & 1)) }
}
