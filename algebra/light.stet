// The same code as gabidulin.stet, made faster for a strength up to 4, where the whole syndrome
// fits in one vector.

import ../grid/words { Lanes }
import ../theory/decoding { Diagnosis }
import ../theory/ring { Degree }
import ./degree64
import ./field { Field }
import ./gabidulin { Length, canceling_checks, generator_matrix, weights }
import ./matrix { Matrix }
import ./solver { Error, FactoringCode, Rank, Solver }

pub const max_strength = solver.max_rank

pub type Light { field: Field, strength: Rank, checker: Checker, solver: Solver }

// How the checks and the syndrome are found.
//
// - `tables`: one matrix takes the data to its checks, and the other a whole word to its syndrome.
// - `shifts`: in GF(2^64), the syndrome comes first, and the matrix takes the data's syndrome to
//   the checks that cancel it.
type Checker = tables(generator: Matrix, parity: Matrix) | shifts(Matrix)

pub fn Light.new(degree: Degree, length: Length, strength: Rank) -> Light {
  require 2 * strength < length <= degree

  field = Field.new(degree)
  Light {
    strength,
    checker: Checker.new(field, length, 2 * strength),
    solver: Solver.new(field, length, strength),
    field,
  }
}

fn Checker.new(field: Field, length: Length, check_count: Size) -> Checker {
  if field.degree < 64 {
    powers = weights(field, 0, length, check_count)
    return :tables(
      generator_matrix(field, length, check_count),
      Matrix.new(field, check_count, powers),
    )
  }

  units = List.filled_by(check_count, i => List.filled_by(check_count, j => u64(i == j)))
  checks = canceling_checks(field, length, check_count, units)
  :shifts(Matrix.new(field, check_count, checks))
}

pub Light is FactoringCode {
  inline fn write_checks(self, data: [u64], edit checks: [u64]) {
    words.copy_first(@checks(data), edit checks)
  }

  inline fn diagnose(self, word: [u64], edit error: Error) -> Diagnosis {
    syndrome = @syndrome(word)
    if words.is_zero(syndrome) { return :sound }
    if @solver.solve(@field, syndrome, edit error) { :correctable } else { :hopeless }
  }
}

inline fn Light.checks(self, data: [u64]) -> Lanes {
  match @checker {
    :tables(generator, _) => generator.multiply_band(@field, data)
    :shifts(canceling) => {
      syndrome = degree64.syndrome(data, 2 * @strength)
      canceling.multiply_band(@field, syndrome[..2 * @strength])
    }
  }
}

inline fn Light.syndrome(self, word: [u64]) -> Lanes {
  match @checker {
    :tables(_, parity) => parity.multiply_band(@field, word)
    :shifts(_) => degree64.syndrome(word, 2 * @strength)
  }
}
