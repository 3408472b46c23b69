// Finds an error of rank up to 4 from its syndrome, by determinants.
//
// As locator.stet explains, item j of the syndrome is the sum over l of
// values[l] * locators[l]^(2^j). With t for the strength, take the matrix of t rows and t + 1
// columns whose item (a, b) is syndrome[t - 1 + b - a]^(2^a). That's the sum over l of
// values[l]^(2^a) * locators[l]^(2^(t - 1 + b)), so the matrix has the same rank as the error, and
// the weights that cancel its columns are the terms of a polynomial whose roots the locators span.

import ../grid/words { Lanes, lanes_of }
import ./degree64
import ./field { Field, long_product }
import ./gabidulin { Diagnosis }
import ./kernel { kernel }
import ./linear { LinearMap }
import ./minors { Minors }
import ./one_wire { WireFinder }

pub const max_rank = minors.max_rows

pub type Rank = Int where 1 <= it <= max_rank

// An error that adds values[l] to each symbol i for which locators[l] has bit i. The first `rank`
// of each are independent, and the rest are 0.
pub data Error { locators: Lanes = [0; 8], values: Lanes = [0; 8], rank: Rank = 1 }

// A Gabidulin code that gives an error as its factors. A symbol's bits beyond the field's degree
// are ignored.
pub trait FactoringCode {
  // Writes the check symbols that go after the data.
  write_checks(self, data: [u64], edit checks: [u64])

  // Looks for the one error, of a rank up to the strength, that leaves a codeword when it's taken
  // from `word`. `error` has to start as zeros, and holds it if the result is :correctable.
  diagnose(self, word: [u64], edit error: Error) -> Diagnosis
}

pub type Solver { length: Size, strength: Rank, wire_finder: WireFinder, evaluator: Evaluator }
  where 1 <= length <= 64

// What it takes to find a polynomial's value at each x^i.
//
// - `powers`: for each block of eight i, the power of x^i that each term multiplies.
// - `shifts`: in GF(2^64), a map that takes t - 1 square roots of a term, so that the powers are
//   small enough for shifts. That doesn't change the roots.
type Evaluator = powers(List<[Lanes; max_rank + 1]>) | shifts(Box<LinearMap>)

pub fn Solver.new(field: Field, length: Size, strength: Rank) -> Solver {
  require 2 * strength < length <= field.degree

  Solver {
    length,
    strength,
    wire_finder: WireFinder.new(field, length, 2 * strength),
    evaluator: Evaluator.new(field, length, strength),
  }
}

fn Evaluator.new(field: Field, length: Size, strength: Rank) -> Evaluator {
  require length <= field.degree

  if field.degree == 64 { return :shifts(Box.of(field.squaring_map(65 - strength))) }
  var powers = List.filled((length + 7) / 8, [[u64(0); 8]; max_rank + 1])
  for i in 0..length {
    for term in 0..=strength {
      powers[i / 8][term][i % 8] = field.square_often(u64(1) << i, strength - 1 + term)
    }
  }

  :powers(powers)
}

// Returns whether an error within the strength has this syndrome, which mustn't be all 0. If so,
// it's written to `error`, which has to start as zeros.
pub inline fn Solver.solve(self, field: Field, syndrome: Lanes, edit error: Error) -> Bool {
  match field.degree {
    3..=32 => @solve_in<32>(field, syndrome, edit error)
    64 => @solve_in<64>(field, syndrome, edit error)
    else => @solve_in<63>(field, syndrome, edit error)
  }
}

inline fn Solver.solve_in<bits>(self, field: Field, syndrome: Lanes, edit error: Error) -> Bool {
  squares = lanes_of(j => field.squared<bits>(syndrome[j]))
  (locator, value) = @wire_finder.find<bits>(field, syndrome, squares)
    else return @solve_by_minors<bits>(field, syndrome, squares, edit error)

  (error.locators[0], error.values[0], error.rank) = (locator, value, 1)
  true
}

simd fn Solver.solve_by_minors<bits>(
  self,
  field: Field,
  syndrome: Lanes,
  squares: Lanes,
  edit error: Error,
) -> Bool {
  var terms = minors.of_row(@matrix_row(syndrome, 0))
  rank = @find_terms<bits>(field, squares, edit terms) else return false

  var images = [u64(0); 64]
  match @evaluator {
    :powers(powers) => evaluate_by_powers<bits>(field, powers, terms[..rank + 1], edit images)
    :shifts(root) => match rank {
      1 | 2 => evaluate_by_shifts<3>(root, terms[..rank + 1], @length, edit images)
      3 => evaluate_by_shifts<4>(root, terms[..rank + 1], @length, edit images)
      else => evaluate_by_shifts<5>(root, terms[..rank + 1], @length, edit images)
    }
  }

  error = Error { rank }
  if kernel(edit images, @length, edit error.locators) != rank { return false }
  error.values = find_values<bits>(field, error.locators, rank, syndrome)
  true
}

// `power` is the syndrome, squared once for each earlier row. The lanes past the last column aren't
// used.
inline fn Solver.matrix_row(self, power: Lanes, row: Size) -> Lanes {
  require row < @strength

  first = u64(@strength - 1 - row)
  lanes_of(column => power[Int((first + u64(column)) % 8)])
}

// Given the first row's minors, leaves the polynomial's terms in their place, highest first, and
// returns the matrix's rank. An error's matrix has its independent rows first, so this returns none
// if they aren't.
inline fn Solver.find_terms<bits>(self, field: Field, squares: Lanes, edit terms: Minors) -> Rank? {
  var power = squares, rank: Rank = 1
  for a in 1..@strength {
    row = @matrix_row(power, a)
    power = lanes_of(k => field.squared<bits>(power[k]))
    if rank < a {
      if not cancels<bits>(field, terms, rank, row) { return none }
    } else if minors.add_row<bits>(field, row, a + 1, @strength + 1, edit terms) {
      rank = a + 1
    }
  }

  rank
}

simd fn cancels<bits>(field: Field, terms: Minors, rank: Rank, row: Lanes) -> Bool {
  weights = by_column(terms, rank)
  var sum: u64 = 0
  for k in 0..8 { sum ^= field.product<bits>(weights[k], row[k]) }
  sum == 0
}

// Puts each of the first minors in the lane of the column that it leaves out, and 0 in the rest.
inline fn by_column(found: Minors, rank: Rank) -> Lanes {
  first = words.block(found, 0)
  reversed = lanes_of(k => first[Int((u64(rank) -% u64(k)) % 8)])
  lanes_of(k => if k <= rank { reversed[k] } else { 0 })
}

inline fn evaluate_by_shifts<count>(
  root: LinearMap,
  terms: [u64],
  length: Size,
  edit images: [u64; 64],
) {
  require terms.size <= count, length <= 64

  var roots = [u64(0); count]
  for i, term in terms { roots[terms.size - 1 - i] = root.apply<64>(term) }
  degree64.evaluate(roots, length, edit images)
}

inline fn evaluate_by_powers<bits>(
  field: Field,
  blocks: [[Lanes; max_rank + 1]],
  terms: [u64],
  edit images: [u64; 64],
) {
  require terms.size <= max_rank + 1

  for block, powers in blocks {
    var highs = [u64(0); 8], lows = [u64(0); 8]
    for i, term in terms {
      power = powers[terms.size - 1 - i]
      for k in 0..8 {
        (high, low) = long_product<bits>(term, power[k])
        highs[k] ^= high
        lows[k] ^= low
      }
    }

    words.set_block(edit images, block, lanes_of(k => field.reduce<bits>(highs[k], lows[k])))
  }
}

// Solves the equations of the syndrome's first `rank` items, by Cramer's rule. The error then has
// all the other items too, since they follow from the same recurrences.
inline fn find_values<bits>(field: Field, locators: Lanes, rank: Rank, syndrome: Lanes) -> Lanes {
  var power = locators
  var found = minors.of_row(lanes_of(k => if k == rank { syndrome[0] } else { power[k] }))
  for j in 1..rank {
    power = lanes_of(k => field.squared<bits>(power[k]))
    sum = syndrome[j]
    row = lanes_of(k => if k == rank { sum } else { power[k] })

    // The locators are independent, so the rows are too.
    _ = minors.add_row<bits>(field, row, j + 1, rank + 1, edit found)
  }

  numerators = by_column(found, rank)
  inverse = field.inverse(found[0])
  values = lanes_of(k => field.product<bits>(numerators[k], inverse))
  lanes_of(k => if k < rank { values[k] } else { 0 })
}
