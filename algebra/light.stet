// The same code as gabidulin.stet, made faster for a strength up to 4, where the whole syndrome
// fits in one vector.

import ../grid/words { Lanes }
import ../theory/decoding { Diagnosis, Shape }
import ../theory/encoding {
  are_checks, are_weights, identity, identity_row, is_generator, rows_cancel, tail_sum, units_from,
}
import ../theory/ring { Degree }
import ../theory/syndromes { check_sum, is_syndrome, units }
import ./degree64
import ./encoder { Encoder }
import ./field { Field }
import ./gabidulin { Length, canceling_checks, generator_matrix, weights }
import ./matrix { Matrix }
import ./solver { Error, FactoringCode, Rank, Solver }

pub const max_strength = solver.max_rank

pub type Light { pub readonly field: Field, strength: Rank, checker: Checker, solver: Solver }
  claim @solver.shape().degree == @field.degree and @solver.shape().strength == @strength
  claim @checker.is_for(@solver.shape())

// How the checks and the syndrome are found.
//
// - `tables`: one matrix takes the data to its checks, and the other a whole word to its syndrome.
// - `shifts`: in GF(2^64), the syndrome comes first, and the matrix takes the data's syndrome to
//   the checks that cancel it.
type Checker = tables(generator: Matrix, parity: Matrix) | shifts(Matrix)

spec fn Checker.is_for(self, shape: Shape) -> Bool {
  (m, count) = (shape.degree, 2 * shape.strength)
  match self {
    :tables(generator, parity) => generator.has_size(m, shape.length - count, count)
      and is_generator(m, generator.entries, count)
      and parity.has_size(m, shape.length, count)
      and are_weights(m, parity.entries, 0, count)
    :shifts(canceling) => m == 64
      and canceling.has_size(m, count, count)
      and rows_cancel(m, shape.length - count, count, canceling.entries, identity(count))
  }
}

pub fn Light.new(degree: Degree, length: Length, strength: Rank) -> Light {
  require 2 * strength < length <= degree
  claim result.shape() == Shape { degree, length, strength }

  field = Field.new(degree)
  Light {
    strength,
    checker: Checker.new(field, length, 2 * strength),
    solver: Solver.new(field, length, strength),
    field,
  }
}

fn Checker.new(field: Field, length: Length, check_count: Size) -> Checker {
  require 1 <= check_count <= length <= field.degree
  proved require check_count % 2 == 0
  claim result.is_for(Shape { degree: field.degree, length, strength: check_count / 2 })

  if field.degree < 64 {
    powers = weights(field, 0, length, check_count)
    return :tables(
      generator_matrix(field, length, check_count),
      Matrix.new(field, check_count, powers),
    )
  }

  targets = List.filled_by(check_count, i => unit_row(i, check_count))
  checks = canceling_checks(field, length, check_count, targets)
  :shifts(Matrix.new(field, check_count, checks))
}

fn unit_row(at: Int, size: Size) -> List<u64> {
  claim result == identity_row(at, size)

  List.filled_by(size, j => u64(j == at))
}

pub Light is Encoder {
  max_strength = max_strength

  spec fn shape(self) -> Shape { @solver.shape() }

  inline fn write_checks(self, data: [u64], edit checks: [u64]) {
    found = @checks(data)
    words.copy_first(found, edit checks)
    prove every j in 0..checks.size {
      tail_sum(@field.degree, data.size, checks, j, checks.size)
        == check_sum(@field.degree, data, j)
    } by {
      locators = units_from(data.size, checks.size)
      syndromes.same_moore_sums(@field.degree, locators, checks, locators, found, j, checks.size)
    }
  }
}

pub Light is FactoringCode {
  inline fn diagnose(self, word: [u64], edit error: Error) -> Diagnosis {
    syndrome = @syndrome(word)
    proof decoding.syndrome_stands_for_word(@shape(), word, syndrome)
    if words.is_zero(syndrome) { return :sound }
    if @solver.solve(@field, syndrome, edit error) { :correctable } else { :hopeless }
  }
}

inline fn Light.checks(self, data: [u64]) -> Lanes {
  spec m = @field.degree
  spec count = 2 * @strength
  proved require data.size + count == @shape().length
  claim are_checks(m, data, result, count)

  match @checker {
    :tables(generator, _) => {
      found = generator.multiply_band(@field, data)
      proof encoding.generator_makes_checks(m, generator.entries, count, data, found)
      found
    }
    :shifts(canceling) => {
      syndrome = degree64.syndrome(data, 2 * @strength)
      found = canceling.multiply_band(@field, syndrome[..2 * @strength])
      prove every j in 0..count {
        tail_sum(m, data.size, found, j, count) == check_sum(m, data, j)
      } by {
        encoding.sum_of_rows_cancels(
          m,
          data.size,
          count,
          canceling.entries,
          identity(count),
          syndrome[..count],
          found,
          j,
          count,
        )
        encoding.identity_changes_nothing(m, count, syndrome[..count], j, count)
      }

      found
    }
  }
}

pub simd fn Light.write_syndrome(self, word: [u64], edit syndrome: [u64]) {
  proved require word.size == @shape().length and syndrome.size == 2 * @shape().strength
  claim is_syndrome(@shape().degree, word, syndrome)
  claim never panics

  words.copy_first(@syndrome(word), edit syndrome)
}

inline fn Light.syndrome(self, word: [u64]) -> Lanes {
  spec m = @field.degree
  proved require word.size == @shape().length
  claim every j in 0..8 {
    result[j] == if j < 2 * @strength { check_sum(m, word, j) } else { 0 }
  } by {
    if @checker is :tables(_, parity) {
      encoding.weights_make_the_syndrome(
        m,
        parity.entries,
        0,
        2 * @strength,
        units(),
        word,
        j,
        word.size,
      )
    }
  }

  match @checker {
    :tables(_, parity) => parity.multiply_band(@field, word)
    :shifts(_) => degree64.syndrome(word, 2 * @strength)
  }
}
