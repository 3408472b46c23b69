// The same code as gabidulin.stet, made faster for a strength up to 4, where the whole syndrome
// fits in one vector.

import ./field { Degree }
import ./gabidulin { Diagnosis, Gabidulin, Length }
import ./solver { Error, Rank, Solver }

pub const max_strength = solver.max_rank

pub type Light { code: Gabidulin, solver: Solver }

pub fn Light.new(degree: Degree, length: Length, strength: Rank) -> Light {
  require 2 * strength < length <= degree

  code = Gabidulin.new(degree, length, strength)
  Light { solver: Solver.new(code.field, length, strength), code }
}

// Fills in a word's checks, from the data that comes before them.
pub inline fn Light.encode(self, edit word: [u64]) { @code.encode(edit word) }

// Looks for the one error, of a rank up to the strength, that leaves a codeword when it's taken
// from `word`. `error` holds it if the result is :correctable. A symbol's bits beyond the field's
// degree are ignored.
pub inline fn Light.diagnose(self, word: [u64], edit error: Error) -> Diagnosis {
  var syndrome = [u64(0); 8]
  if not @code.find_syndrome(word, edit syndrome[..2 * @code.strength]) { return :sound }
  if @solver.solve(@code.field, syndrome, edit error) { :correctable } else { :hopeless }
}
