// The same code as gabidulin.stet, made faster for a strength up to 4, where the whole syndrome
// fits in one vector.

import ../grid/words { Lanes, lanes_of, lanes_where }
import ./field { Degree, Field }
import ./gabidulin { Diagnosis, Length, generator_matrix, parity_matrix }
import ./matrix { Matrix }
import ./solver { Error, Rank, Solver }

pub const max_strength = solver.max_rank

pub type Light { field: Field, strength: Rank, generator: Matrix, parity: Matrix, solver: Solver }

pub fn Light.new(degree: Degree, length: Length, strength: Rank) -> Light {
  require 2 * strength < length <= degree

  field = Field.new(degree)
  Light {
    strength,
    generator: generator_matrix(field, length, 2 * strength),
    parity: parity_matrix(field, length, 2 * strength),
    solver: Solver.new(field, length, strength),
    field,
  }
}

// Returns the check symbols that go after the data, and then zeros.
pub inline fn Light.checks(self, data: [u64]) -> Lanes { @generator.multiply_band(@field, data) }

// Looks for the one error, of a rank up to the strength, that leaves a codeword when it's taken
// from `word`. `error` holds it if the result is :correctable. A symbol's bits beyond the field's
// degree are ignored.
pub simd fn Light.diagnose(self, word: [u64], edit error: Error) -> Diagnosis {
  syndrome = @syndrome(word)
  if words.is_zero(syndrome) { return :sound }
  if @solver.solve(@field, syndrome, edit error) { :correctable } else { :hopeless }
}

inline fn Light.syndrome(self, word: [u64]) -> Lanes {
  check_count = 2 * @strength
  expected = @checks(word[..word.size - check_count])
  stored = words.last(word, check_count)
  offsets = lanes_of(k => expected[k] ^ (stored[k] & @field.mask))
  if words.is_zero(offsets) { return offsets }
  @parity.multiply_band(@field, offsets[..check_count])
}
