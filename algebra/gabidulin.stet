// A systematic Gabidulin code, whose symbols are the elements of a binary field.
//
// A word c is a codeword if the sum over i of c[i] * (x^i)^(2^j) is 0 for each j below twice the
// strength. Taken as matrices of bits, any two codewords differ by a rank of more than that. The
// last 2 * strength symbols are the checks, and the rest are the data.

part proofs/gabidulin

import ../theory/decoding { Diagnosis, Shape, is_recurrence }
import ../theory/encoding {
  are_weights, column_sum, is_generator, is_matrix, rows_cancel, tail_sum, units_from,
}
import ../theory/fields
import ../theory/ranks { Factors }
import ../theory/recurrences { are_roots, value_at }
import ../theory/ring { Degree, raised, square, times }
import ../theory/syndromes { check_sum, is_syndrome }
import ../theory/vectors { all_fit, first_bits, fits, nth, pick, unit }
import ./encoder { Encoder }
import ./field { Field }
import ./kernel { basis_is_longest, kernel, kernel_basis }
import ./locator
import ./matrix { Matrix }
import ./moore

const max_length = 64
const max_strength = locator.max_rank
const max_checks = 2 * max_strength

pub type Length = Int where 3 <= it <= max_length
pub type Strength = Int where 1 <= it <= max_strength

pub type Gabidulin {
  pub readonly field: Field,
  pub readonly length: Length,
  pub readonly strength: Strength,
  // Takes the data to its checks.
  generator: Matrix,
  // Takes the amounts by which the checks are off to the syndrome.
  parity: Matrix,
  // Takes a locator polynomial's terms to its value at each x^i.
  evaluator: Matrix,
}
  where 2 * strength < length,
    generator.rows == length - 2 * strength,
    generator.columns == 2 * strength,
    parity.rows == 2 * strength,
    parity.columns == 2 * strength,
    evaluator.rows == strength + 1,
    evaluator.columns == length
  claim @length <= @field.degree and @generator.degree == @field.degree
  claim @parity.degree == @field.degree and @evaluator.degree == @field.degree
  claim is_generator(@field.degree, @generator.entries, 2 * @strength)
  claim are_weights(@field.degree, @parity.entries, @length - 2 * @strength, 2 * @strength)
  claim is_evaluator(@field.degree, @evaluator.entries, 2 * @strength - 1, @length)

pub spec fn Gabidulin.shape(self) -> Shape {
  Shape { degree: @field.degree, length: @length, strength: @strength }
}

pub fn Gabidulin.new(degree: Degree, length: Length, strength: Strength) -> Gabidulin {
  require 2 * strength < length <= degree
  claim result.length == length and result.strength == strength
  claim result.shape() == Shape { degree, length, strength }

  field = Field.new(degree)
  Gabidulin {
    length,
    strength,
    generator: generator_matrix(field, length, 2 * strength),
    parity: Matrix.new(
      field,
      2 * strength,
      weights(field, length - 2 * strength, 2 * strength, 2 * strength),
    ),
    evaluator: evaluator_matrix(field, length, strength),
    field,
  }
}

// Item [i][j] is (x^(first + i))^(2^j), which is the weight of that symbol in equation j.
pub fn weights(field: Field, first: Size, count: Size, check_count: Size) -> List<List<u64>> {
  require first + count <= field.degree
  claim result.size == count and are_weights(field.degree, result, first, check_count)

  List.filled_by(count, i => symbol_weights(field, first + i, check_count))
}

fn symbol_weights(field: Field, i: Size, count: Size) -> List<u64> {
  require i < field.degree
  claim result.size == count
    and every j in 0..count { result[j] == raised(field.degree, unit(i), j) }

  proof vectors.bits_of_unit(i, field.degree)
  var powers = List.filled(count, u64(1) << i)
  for j in 1..count { powers[j] = field.square(powers[j - 1]) }

  powers
}

// Returns the checks that cancel each of the syndromes.
pub fn canceling_checks(
  field: Field,
  length: Length,
  count: Size,
  targets: [List<u64>],
) -> List<List<u64>> {
  spec m = field.degree
  require 1 <= count <= length <= field.degree
  proved require is_matrix(m, targets, count)
  claim rows_cancel(m, length - count, count, result, targets)

  locators = List.filled_by(count, j => u64(1) << (length - count + j))
  proof encoding.units_are_independent(m, length - count, count, locators)
  prove locators == units_from(length - count, count)
  var rows = List<List<u64>>()
  for syndrome in targets {
    var checks = List.filled(count, u64(0))
    moore.solve(field, locators, syndrome, edit checks)
    rows.push(checks)
  }

  rows
}

// Row i has the checks for a 1 in symbol i of the data.
pub fn generator_rows(field: Field, length: Length, check_count: Size) -> List<List<u64>> {
  require 1 <= check_count <= length <= field.degree
  claim result.size == length - check_count and is_generator(field.degree, result, check_count)

  canceling_checks(field, length, check_count, weights(field, 0, length - check_count, check_count))
}

pub fn generator_matrix(field: Field, length: Length, check_count: Size) -> Matrix {
  require 1 <= check_count <= length <= field.degree

  Matrix.new(field, check_count, generator_rows(field, length, check_count))
}

fn evaluator_matrix(field: Field, length: Length, strength: Strength) -> Matrix {
  require length <= field.degree
  claim result.rows == strength + 1 and result.columns == length and result.degree == field.degree
  claim is_evaluator(field.degree, result.entries, 2 * strength - 1, length)

  Matrix.new(
    field,
    length,
    List.filled_by(strength + 1, j => field.raised_bits(length, 2 * strength - 1 - j)),
  )
}

pub Gabidulin is Encoder {
  max_strength = max_strength

  spec fn shape(self) -> Shape { @shape() }

  inline fn write_checks(self, data: [u64], edit checks: [u64]) {
    @generator.multiply(@field, data, edit checks)
    proof encoding.generator_makes_checks(
      @field.degree, @generator.entries, checks.size, data, checks,
    )
  }
}

// Looks for the one error, of a rank up to the strength, that leaves a codeword when it's taken
// from `word`. It only writes to `error` if the result is :correctable. A symbol's bits beyond the
// field's degree are ignored.
pub fn Gabidulin.diagnose(self, word: [u64], edit error: [u64]) -> Diagnosis {
  require word.size == @length, error.size == @length
  claim @shape().allows(word, result)
  claim if result is :correctable {
    any found: Factors {
      @shape().is_error_of(word, found) and found.is_spelled(error)
    }
  }

  claim if result is :correctable { all_fit(error, @shape().degree) } by {
    prove every found: Factors {
      if @shape().is_error_of(word, found) and found.is_spelled(error) {
        all_fit(error, @shape().degree)
      }
    } by {
      prove every i in 0..error.size { fits(error[i], @shape().degree) } by {
        ranks.symbol_fits(found.locators, found.values, i, found.count(), @shape().degree)
      }
    }
  }

  claim never panics

  check_count = 2 * @strength
  var offsets = [u64(0); max_checks]
  if not @find_offsets(word, edit offsets) { return :sound }
  var syndrome = [u64(0); max_checks]
  @weigh_offsets(proof_only(word), offsets, edit syndrome[..check_count])
  proof decoding.syndrome_stands_for_word(@shape(), word, syndrome[..check_count])
  if @find_error(syndrome[..check_count], edit error) { :correctable } else { :hopeless }
}

pub fn Gabidulin.write_syndrome(self, word: [u64], edit syndrome: [u64]) {
  require word.size == @length, syndrome.size == 2 * @strength
  claim is_syndrome(@shape().degree, word, syndrome)
  claim never panics

  var offsets = [u64(0); max_checks]
  if not @find_offsets(word, edit offsets) { return syndrome.fill(0) }
  @weigh_offsets(proof_only(word), offsets, edit syndrome)
}

// Writes the amounts by which a word's checks are off, and returns whether any of them is.
inline fn Gabidulin.find_offsets(self, word: [u64], edit offsets: [u64; max_checks]) -> Bool {
  require word.size == @length
  proved require all_fit(offsets, @field.degree)
  claim are_offsets(@shape(), word, offsets) and result == not @shape().has_codeword(word)

  check_count = 2 * @strength
  data_count = @length - check_count
  var any_offset: u64 = 0
  @generator.multiply(@field, word[..data_count], edit offsets[..check_count])
  spec m = @field.degree
  spec right = offsets
  proof encoding.generator_makes_checks(
    m,
    @generator.entries,
    check_count,
    word[..data_count],
    right,
  )
  for j in 0..check_count {
    invariant every k in 0..j { offsets[k] == right[k] ^ first_bits(word[data_count + k], m) }
    invariant all_fit(offsets, m) and (any_offset == 0) == every k in 0..j { offsets[k] == 0 }

    proof vectors.first_bits_by_mask(word[data_count + j], m)
    proof vectors.sum_fits(right[j], first_bits(word[data_count + j], m), m)
    offsets[j] ^= word[data_count + j] & @field.mask
    any_offset |= offsets[j]
  }

  prove every j in 0..check_count {
    check_sum(m, word, j) == tail_sum(m, data_count, offsets, j, check_count)
  } by {
    encoding.offsets_make_the_syndrome(m, word, word[..data_count], right, offsets, check_count, j)
  }

  proof only_no_offsets_are_sound(@shape(), word, offsets)
  any_offset != 0
}

inline fn Gabidulin.weigh_offsets(
  self,
  word: ProofOnly<List<u64>>,
  offsets: [u64; max_checks],
  edit syndrome: [u64],
) {
  spec m = @field.degree
  require syndrome.size == 2 * @strength
  proved require are_offsets(@shape(), word, offsets)
  claim is_syndrome(m, word, syndrome)

  check_count = 2 * @strength
  spec data_count = @length - check_count
  @parity.multiply(@field, offsets[..check_count], edit syndrome)
  prove every j in 0..check_count { syndrome[j] == check_sum(m, word, j) } by {
    locators = units_from(data_count, check_count)
    encoding.weights_make_the_syndrome(
      m,
      @parity.entries,
      data_count,
      check_count,
      locators,
      offsets[..check_count],
      j,
      check_count,
    )
    syndromes.same_moore_sums(
      m,
      locators,
      offsets[..check_count],
      locators,
      offsets,
      j,
      check_count,
    )
  }
}

// The error that this finds has the first `rank` items of the syndrome, and follows the same
// recurrence, so it has all the rest too. That's why the corrected word needs no second check.
//
// It's `simd` only so that it isn't inlined, which would make `decode` take more stack.
simd fn Gabidulin.find_error(self, syndrome: [u64], edit error: [u64]) -> Bool {
  spec m = @field.degree
  require syndrome.size == 2 * @strength, error.size == @length
  proved require all_fit(syndrome, m) and not @shape().has_error(syndrome, 0)
  claim result or not @shape().has_error(syndrome, @strength)
  claim if result { is_spelled_error(@shape(), syndrome, error) }
  claim never panics

  polynomial = locator.shortest_recurrence(@field, syndrome, proof_only(@length)) else return false
  rank = polynomial.rank
  spec terms = polynomial.terms
  proof decoding.recurrence_sets_the_rank(@shape(), syndrome, terms, rank, syndrome.size - 1)
  if rank == 1 {
    return @find_rank_one_error(syndrome, proof_only(terms), edit error)
  }

  var images = [u64(0); max_length], locators = [u64(0); max_length]
  @evaluator.multiply(@field, polynomial.terms[..rank + 1], edit images[..@length])
  prove every i in 0..@length {
    images[i] == value_at(m, terms, rank + 1, syndrome.size - 1, unit(i))
  } by {
    evaluator_finds_values(
      m,
      @evaluator.entries,
      syndrome.size - 1,
      @length,
      terms,
      terms[..rank + 1],
      i,
      rank + 1,
    )
  }

  proof kernel_has_the_locators(@shape(), syndrome, terms, rank, syndrome.size - 1, images)
  spec basis = kernel_basis(images, @length)
  if kernel(edit images, @length, edit locators) != rank { return false }
  prove locators[..rank] == basis

  var values = [u64(0); max_strength]
  moore.solve(@field, locators[..rank], syndrome[..rank], edit values[..rank])
  spec found = Factors { locators: basis, values: values[..rank] }
  proof recurrences.later_items_follow(m, terms, rank + 1, syndrome.size - 1, syndrome, found, rank)
  spell(locators[..rank], values[..rank], edit error)
  true
}

// One broken wire is the usual damage, and needs no search for roots: the syndrome starts with
// value * locator and value * locator^2.
fn Gabidulin.find_rank_one_error(
  self,
  syndrome: [u64],
  terms: ProofOnly<List<u64>>,
  edit error: [u64],
) -> Bool {
  spec m = @field.degree
  require syndrome.size == 2 * @strength, error.size == @length
  proved require all_fit(syndrome, m) and not @shape().has_error(syndrome, 0)
  proved require is_recurrence(m, syndrome, terms, 1, syndrome.size - 1)
  claim result or not @shape().has_error(syndrome, 1)
  claim if result { is_spelled_error(@shape(), syndrome, error) }
  claim never panics

  // An error of rank 1 has no zero in its syndrome.
  (first, second) = (syndrome[0], syndrome[1])
  proof decoding.rank_one_has_one_locator(@shape(), syndrome, 0)
  if first == 0 or second == 0 { return false }
  proof vectors.first_bits_by_mask(times(m, first, second), m)
  inverse = @field.inverse(@field.multiply(first, second))
  symbols = @field.multiply(@field.square(second), inverse)
  proof ratios_share_an_inverse(m, first, second, inverse)
  proof decoding.rank_one_has_one_locator(@shape(), syndrome, symbols)
  proof vectors.fits_by_width(symbols, @length)
  if symbols.bit_width() > @length { return false }

  value = @field.multiply(@field.multiply(@field.square(first), first), inverse)
  spec found = Factors { locators: [symbols], values: [value] }
  proof decoding.items_of_one_pair(m, found, first, second)
  proof decoding.agreement_goes_on(@shape(), syndrome, terms, 1, syndrome.size - 1, found)
  spell([symbols], [value], edit error)
  true
}

// Writes out the error that has these factors.
pub inline fn spell(locators: [u64], values: [u64], edit error: [u64]) {
  require values.size == locators.size, error.size <= max_length
  claim Factors { locators, values }.is_spelled(error)

  error.fill(0)
  for l in 0..locators.size { add_outer_product(locators[l], values[l], edit error) }
}

// Adds `value` to each symbol i for which `symbols` has bit i.
simd fn add_outer_product(symbols: u64, value: u64, edit error: [u64]) {
  require error.size <= max_length
  claim every i in 0..error.size {
    error[i] == (old error)[i] ^ if has_bit(symbols, i) { value } else { 0 }
  }

  for i in 0..error.size { error[i] ^= value & (u64(0) -% ((symbols >> i) & 1)) }
}
