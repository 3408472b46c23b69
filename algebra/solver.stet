// Finds an error of rank up to 4 from its syndrome, by determinants.
//
// As locator.stet explains, item j of the syndrome is the sum over l of
// values[l] * locators[l]^(2^j). With t for the strength, take the matrix of t rows and t + 1
// columns whose item (a, b) is syndrome[t - 1 + b - a]^(2^a). That's the sum over l of
// values[l]^(2^a) * locators[l]^(2^(t - 1 + b)), so the matrix has the same rank as the error, and
// the weights that cancel its columns are the terms of a polynomial whose roots the locators span.

import ../grid/words { Lanes, lanes_of }
import ../theory/decoding { Diagnosis }
import ./evaluator { Evaluator }
import ./field { Field }
import ./kernel { kernel }
import ./linear { LinearMap }
import ./minors { Minors }
import ./one_wire { WireFinder }
import ./two_wires { PairFinder }

pub const max_rank = minors.max_rows

pub type Rank = Int where 1 <= it <= max_rank

// An error that adds values[l] to each symbol i for which locators[l] has bit i. The first `rank`
// of each are independent, and the rest are 0.
pub data Error { locators: Lanes = [0; 8], values: Lanes = [0; 8], rank: Rank = 1 }

// A Gabidulin code that gives an error as its factors. A symbol's bits beyond the field's degree
// are ignored.
pub trait FactoringCode {
  // Writes the check symbols that go after the data.
  write_checks(self, data: [u64], edit checks: [u64])

  // Looks for the one error, of a rank up to the strength, that leaves a codeword when it's taken
  // from `word`. `error` has to start as zeros, and holds it if the result is :correctable.
  diagnose(self, word: [u64], edit error: Error) -> Diagnosis
}

pub type Solver {
  length: Size,
  strength: Rank,
  wire_finder: WireFinder,
  pair_finder: PairFinder,
  evaluator: Evaluator,
  // Takes t - 1 square roots.
  root: Box<LinearMap>,
} where 1 <= length <= 64

pub fn Solver.new(field: Field, length: Size, strength: Rank) -> Solver {
  require 2 * strength < length <= field.degree

  Solver {
    length,
    strength,
    wire_finder: WireFinder.new(field, length, 2 * strength),
    pair_finder: PairFinder.new(field, length),
    evaluator: Evaluator.new(field, 2 * strength),
    root: Box.of(field.squaring_map(field.degree + 1 - strength)),
  }
}

// Returns whether an error within the strength has this syndrome, which mustn't be all 0. If so,
// it's written to `error`, which has to start as zeros.
pub inline fn Solver.solve(self, field: Field, syndrome: Lanes, edit error: Error) -> Bool {
  match field.degree {
    3..=32 => @solve_in<32>(field, syndrome, edit error)
    64 => @solve_in<64>(field, syndrome, edit error)
    else => @solve_in<63>(field, syndrome, edit error)
  }
}

inline fn Solver.solve_in<bits>(self, field: Field, syndrome: Lanes, edit error: Error) -> Bool {
  squares = lanes_of(j => field.squared<bits>(syndrome[j]))
  if @wire_finder.find<bits>(field, syndrome, squares) is some((locator, value)) {
    (error.locators[0], error.values[0], error.rank) = (locator, value, 1)
    return true
  }

  (@strength == 2 and @solve_as_pair<bits>(field, syndrome, squares, edit error))
    or @solve_by_minors<bits>(field, syndrome, squares, edit error)
}

// This only looks at the first four items, so any others have to be known to follow from those.
simd fn Solver.solve_as_pair<bits>(
  self,
  field: Field,
  syndrome: Lanes,
  squares: Lanes,
  edit error: Error,
) -> Bool {
  pair = @pair_finder.find<bits>(field, @evaluator, syndrome, squares) else return false
  (error.locators[0], error.locators[1]) = pair.locators
  (error.values[0], error.values[1]) = pair.values
  error.rank = 2
  true
}

simd fn Solver.solve_by_minors<bits>(
  self,
  field: Field,
  syndrome: Lanes,
  squares: Lanes,
  edit error: Error,
) -> Bool {
  var terms = minors.of_row(@matrix_row(syndrome, 0))
  rank = @find_terms<bits>(field, squares, edit terms) else return false
  if rank == 2 and @strength > 2 and @solve_as_pair<bits>(field, syndrome, squares, edit error) {
    return true
  }

  var images = [u64(0); 64]
  @evaluate<bits>(field, by_column(terms, rank), rank, edit images)
  error = Error { rank }
  if not @find_roots(edit images, edit error.locators[..rank]) { return false }
  error.values = find_values<bits>(field, error.locators, rank, syndrome)
  true
}

// `power` is the syndrome, squared once for each earlier row. The lanes past the last column aren't
// used.
inline fn Solver.matrix_row(self, power: Lanes, row: Size) -> Lanes {
  require row < @strength

  first = u64(@strength - 1 - row)
  lanes_of(column => power[Int((first + u64(column)) % 8)])
}

// Given the first row's minors, leaves the polynomial's terms in their place, highest first, and
// returns the matrix's rank. An error's matrix has its independent rows first, so this returns none
// if they aren't.
inline fn Solver.find_terms<bits>(self, field: Field, squares: Lanes, edit terms: Minors) -> Rank? {
  var power = squares, rank: Rank = 1
  for a in 1..@strength {
    row = @matrix_row(power, a)
    power = lanes_of(k => field.squared<bits>(power[k]))
    if rank < a {
      if not cancels<bits>(field, terms, rank, row) { return none }
    } else if minors.add_row<bits>(field, row, a + 1, @strength + 1, edit terms) {
      rank = a + 1
    }
  }

  rank
}

simd fn cancels<bits>(field: Field, terms: Minors, rank: Rank, row: Lanes) -> Bool {
  weights = by_column(terms, rank)
  var sum: u64 = 0
  for k in 0..8 { sum ^= field.product<bits>(weights[k], row[k]) }
  sum == 0
}

// Puts each of the first minors in the lane of the column that it leaves out, and 0 in the rest.
inline fn by_column(found: Minors, rank: Rank) -> Lanes {
  first = words.block(found, 0)
  reversed = lanes_of(k => first[Int((u64(rank) -% u64(k)) % 8)])
  lanes_of(k => if k <= rank { reversed[k] } else { 0 })
}

inline fn Solver.evaluate<bits>(
  self,
  field: Field,
  terms: Lanes,
  rank: Rank,
  edit images: [u64; 64],
) {
  if bits != 64 {
    return @evaluator.evaluate<bits>(field, terms, @strength - 1, rank + 1, @length, edit images)
  }

  // Shifts only reach low powers, and a square root of a polynomial has the same roots.
  lowered = lanes_of(k => @root.apply<64>(terms[k]))
  @evaluator.evaluate<64>(field, lowered, 0, rank + 1, @length, edit images)
}

// Returns whether the polynomial has as many independent roots as its rank, which is the most that
// it can have.
inline fn Solver.find_roots(self, edit images: [u64; 64], edit roots: [u64]) -> Bool {
  // If the damage is all on whole symbols, there's nothing to eliminate.
  var symbols = words.zeros(images, @length)
  if symbols.count_ones() != roots.size {
    return kernel(edit images, @length, edit roots) == roots.size
  }

  for edit root in roots {
    root = words.lowest_bit(symbols)
    symbols ^= root
  }

  true
}

// Solves the equations of the syndrome's first `rank` items, by Cramer's rule. The error then has
// all the other items too, since they follow from the same recurrences.
inline fn find_values<bits>(field: Field, locators: Lanes, rank: Rank, syndrome: Lanes) -> Lanes {
  var power = locators
  var found = minors.of_row(lanes_of(k => if k == rank { syndrome[0] } else { power[k] }))
  for j in 1..rank {
    power = lanes_of(k => field.squared<bits>(power[k]))
    sum = syndrome[j]
    row = lanes_of(k => if k == rank { sum } else { power[k] })

    // The locators are independent, so the rows are too.
    _ = minors.add_row<bits>(field, row, j + 1, rank + 1, edit found)
  }

  numerators = by_column(found, rank)
  inverse = field.inverse(found[0])
  values = lanes_of(k => field.product<bits>(numerators[k], inverse))
  lanes_of(k => if k < rank { values[k] } else { 0 })
}
