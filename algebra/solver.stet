// Finds an error of rank up to 4 from its syndrome, by determinants.
//
// As locator.stet explains, item j of the syndrome is the sum over l of
// values[l] * locators[l]^(2^j). With t for the strength, take the matrix of t rows and t + 1
// columns whose item (a, b) is syndrome[t - 1 + b - a]^(2^a). That's the sum over l of
// values[l]^(2^a) * locators[l]^(2^(t - 1 + b)), so the matrix has the same rank as the error, and
// the weights that cancel its columns are the terms of a polynomial whose roots the locators span.

part proofs/solver

import ../grid/words { Lanes, lanes_of }
import ../theory/decoding { Diagnosis, Shape, is_recurrence }
import ../theory/determinants {
  ColumnSet, Columns, canceling_weights, cofactor, cofactors_of, expanded, first_columns, form_of,
  is_dependent, minor_at, toggled, weighted_sum,
}
import ../theory/encoding { syndrome_of }
import ../theory/fields
import ../theory/pairs
import ../theory/ranks { Factors }
import ../theory/recurrences { are_roots, follows, items_of, miss_at, rising_value, value_at }
import ../theory/ring { Degree, raised, times }
import ../theory/syndromes { moore_sum }
import ../theory/vectors { all_fit, are_independent, fits, nth, pick, unit }
import ./encoder { Encoder }
import ./evaluator { Evaluator }
import ./field { Field }
import ./gabidulin { same_roots_have_the_locators }
import ./kernel { is_in_kernel, kernel, kernel_basis }
import ./linear { LinearMap }
import ./minors { Minors, are_minors }
import ./one_wire { WireFinder }
import ./two_wires { PairFinder }

pub const max_rank = minors.max_rows

pub type Rank = Int where 1 <= it <= max_rank

// An error that adds values[l] to each symbol i for which locators[l] has bit i. The first `rank`
// of each are independent, and the rest are 0.
pub data Error { locators: Lanes = [0; 8], values: Lanes = [0; 8], rank: Rank = 1 }

pub spec fn Error.factors(self) -> Factors {
  Factors { locators: @locators[..@rank], values: @values[..@rank] }
}

// Whether it's within the strength and has the syndrome, and no error of lower rank does.
pub spec fn Error.is_answer(self, shape: Shape, syndrome: [u64]) -> Bool {
  shape.is_error(syndrome, @factors())
    and not shape.has_error(syndrome, @rank - 1)
    and all_fit(@locators, shape.length)
}

pub spec fn Error.is_blank(self) -> Bool {
  every l in 0..8 { @locators[l] == 0 }
}

// A Gabidulin code that gives an error as its factors. A symbol's bits beyond the field's degree
// are ignored.
pub trait FactoringCode: Encoder {
  // Looks for the one error, of a rank up to the strength, that leaves a codeword when it's taken
  // from `word`. `error` has to start as zeros, and holds it if the result is :correctable.
  diagnose(self, word: [u64], edit error: Error) -> Diagnosis
    proved require word.size == @shape().length and error.is_blank()
    claim @shape().allows(word, result)
    claim if result is :correctable {
      error.is_answer(@shape(), syndrome_of(@shape().degree, word))
    }
}

pub type Solver {
  length: Size,
  strength: Rank,
  wire_finder: WireFinder,
  pair_finder: PairFinder,
  evaluator: Evaluator,
  // Takes t - 1 square roots.
  root: Box<LinearMap>,
  degree: ProofOnly<Degree>,
} where 1 <= length <= 64
  claim 2 * @strength < @length <= @degree
  claim @wire_finder.is_for(Shape { degree: @degree, length: @length, strength: @strength })
  claim @pair_finder.is_for(@degree, @length) and @evaluator.is_for(@degree, 2 * @strength)
  claim @root.is_squaring(@degree, @degree + 1 - @strength)

pub spec fn Solver.shape(self) -> Shape {
  Shape { degree: @degree, length: @length, strength: @strength }
}

// What each stage needs of its arguments.
spec fn Solver.is_ready(self, field: Field, bits: Int, syndrome: Lanes, squares: Lanes) -> Bool {
  field.degree == @degree
    and field.has_size(bits)
    and field.are_squared(syndrome, squares)
    and not @shape().has_error(syndrome, 0)
}

pub fn Solver.new(field: Field, length: Size, strength: Rank) -> Solver {
  require 2 * strength < length <= field.degree
  claim result.shape() == Shape { degree: field.degree, length, strength }

  Solver {
    length,
    strength,
    wire_finder: WireFinder.new(field, length, 2 * strength),
    pair_finder: PairFinder.new(field, length),
    evaluator: Evaluator.new(field, 2 * strength),
    root: Box.of(field.squaring_map(field.degree + 1 - strength)),
    degree: proof_only(field.degree),
  }
}

// Returns whether an error within the strength has this syndrome, which mustn't be all 0. If so,
// it's written to `error`, which has to start as zeros.
pub inline fn Solver.solve(self, field: Field, syndrome: Lanes, edit error: Error) -> Bool {
  proved require field.degree == @degree
    and all_fit(syndrome, @degree)
    and not @shape().has_error(syndrome, 0)
  proved require all_fit(error.locators, @length)
  claim if result {
    error.is_answer(@shape(), syndrome)
  } else {
    not @shape().has_error(syndrome, @strength)
  }

  claim never panics

  match field.degree {
    3..=32 => @solve_in<32>(field, syndrome, edit error)
    64 => @solve_in<64>(field, syndrome, edit error)
    else => @solve_in<63>(field, syndrome, edit error)
  }
}

inline fn Solver.solve_in<bits>(self, field: Field, syndrome: Lanes, edit error: Error) -> Bool {
  proved require field.degree == @degree
    and all_fit(syndrome, @degree)
    and not @shape().has_error(syndrome, 0)
  proved require field.has_size(bits) and all_fit(error.locators, @length)
  claim if result {
    error.is_answer(@shape(), syndrome)
  } else {
    not @shape().has_error(syndrome, @strength)
  }

  squares = field.squared_lanes<bits>(syndrome)
  if @wire_finder.find<bits>(field, syndrome, squares) is some((locator, value)) {
    (error.locators[0], error.values[0], error.rank) = (locator, value, 1)
    prove every j in 0..2 * @strength { error.factors().item(@degree, j) == nth(syndrome, j) }

    return true
  }

  (@strength == 2 and @solve_as_pair<bits>(field, syndrome, squares, edit error))
    or @solve_by_minors<bits>(field, syndrome, squares, edit error)
}

// This only looks at the first four items, so any others have to be known to follow from those.
simd fn Solver.solve_as_pair<bits>(
  self,
  field: Field,
  syndrome: Lanes,
  squares: Lanes,
  edit error: Error,
) -> Bool {
  proved require @is_ready(field, bits, syndrome, squares)
    and @strength >= 2
    and all_fit(error.locators, @length)
  claim all_fit(error.locators, @length)
  claim if result {
    error.rank == 2
      and error.factors().fit(@length, @degree)
      and error.factors().has_items(@degree, syndrome, 4)
      and not @shape().has_error(syndrome, 1)
  }

  pair = @pair_finder.find<bits>(field, @evaluator, syndrome, squares) else return false
  (error.locators[0], error.locators[1]) = pair.locators
  (error.values[0], error.values[1]) = pair.values
  error.rank = 2
  proof pairs.minor_needs_two(@degree, @length, syndrome, 2 * @strength)
  true
}

simd fn Solver.solve_by_minors<bits>(
  self,
  field: Field,
  syndrome: Lanes,
  squares: Lanes,
  edit error: Error,
) -> Bool {
  proved require @is_ready(field, bits, syndrome, squares) and all_fit(error.locators, @length)
  claim if result {
    error.is_answer(@shape(), syndrome)
  } else {
    not @shape().has_error(syndrome, @strength)
  }

  claim never panics

  var terms = minors.of_row(@matrix_row(syndrome, 0))
  rank = @find_terms<bits>(field, proof_only(syndrome), squares, edit terms) else return false
  proof minors_are_the_polynomial(@shape(), syndrome, terms, rank)

  // Without its highest term, the polynomial would have too few roots.
  if terms[0] == 0 { return false }
  if rank == 2 and @strength > 2 and @solve_as_pair<bits>(field, syndrome, squares, edit error) {
    // The pair has the first four items, and the recurrence gives it the rest.
    proof all_items_follow(@shape(), syndrome, terms, rank, error.factors())
    return true
  }

  var images = [u64(0); 64]
  @evaluate<bits>(field, terms, rank, edit images)
  proof same_roots_have_the_locators(@shape(), syndrome, terms, rank, @strength - 1 + rank, images)
  error = Error { rank }
  if not @find_roots(edit images, edit error.locators[..rank]) { return false }
  prove every l in 0..8 { fits(error.locators[l], @length) }

  error.values = find_values<bits>(field, error.locators, rank, syndrome)
  proof all_items_follow(@shape(), syndrome, terms, rank, error.factors())
  true
}

// `power` is the syndrome, squared once for each earlier row. The lanes past the last column aren't
// used.
inline fn Solver.matrix_row(self, power: Lanes, row: Size) -> Lanes {
  require row < @strength
  claim every b in 0..8 { result[b] == power[(@strength - 1 - row + b) % 8] }

  first = u64(@strength - 1 - row)
  lanes_of(column => power[Int((first + u64(column)) % 8)])
}

// Given the first row's minors, leaves the polynomial's terms in their place, highest first, and
// returns the matrix's rank. An error's matrix has its independent rows first, so this returns none
// if they aren't.
inline fn Solver.find_terms<bits>(
  self,
  field: Field,
  syndrome: ProofOnly<Lanes>,
  squares: Lanes,
  edit terms: Minors,
) -> Rank? {
  spec m = field.degree
  proved require @is_ready(field, bits, syndrome, squares) and all_fit(terms, m)
  proved require every b in 0..8 { terms[b] == syndrome[(@strength - 1 + b) % 8] }
  claim if result is some(found) {
    has_rank(@shape(), syndrome, terms, found)
      and rows_end_at(@shape(), syndrome, found)
      and follows(m, terms, found + 1, @strength - 1 + found, syndrome)
  } else {
    not @shape().has_error(syndrome, @strength)
  }

  var power = squares, rank: Rank = 1
  proof minors.items_are_minors(m, terms, matrix_of(@shape(), syndrome), @strength + 1)
  for a in 1..@strength {
    invariant rank <= a and has_rank(@shape(), syndrome, terms, rank)
    invariant every k in 0..8 { power[k] == raised(m, syndrome[k], a) }
    invariant if rank < a {
      rows_end_at(@shape(), syndrome, rank)
        and every done in 0..a { not misses(@shape(), syndrome, terms, rank, done) }
    }

    row = @matrix_row(power, a)
    prove row == row_of(@shape(), syndrome, a)
    power = field.squared_lanes<bits>(power)
    if rank < a {
      proof minors_are_the_polynomial(@shape(), syndrome, terms, rank)
      weights = by_column(terms, rank)
      proof weights_are_terms(@shape(), syndrome, weights, terms, rank, a, rank + 1)
      prove misses(@shape(), syndrome, terms, rank, a)
        == (weighted_sum(m, weights, row, rank + 1) != 0)
      if not cancels<bits>(field, weights, proof_only(rank + 1), row) { return none }
    } else {
      proof rows_end_by_the_rank(@shape(), syndrome, rank)
      if minors.add_row<bits>(field, row, a + 1, @strength + 1, edit terms) { rank = a + 1 }
      proof if rank == a { minors_are_the_polynomial(@shape(), syndrome, terms, rank) }
    }
  }

  proof minors_are_the_polynomial(@shape(), syndrome, terms, rank)
  rank
}

// The weights after the first `count` are 0.
simd fn cancels<bits>(field: Field, weights: Lanes, count: ProofOnly<Int>, row: Lanes) -> Bool {
  proved require field.suits(bits) and all_fit(weights, field.degree) and all_fit(row, field.degree)
  proved require 0 <= count <= 8 and every k in count..8 { weights[k] == 0 }
  claim result == (weighted_sum(field.degree, weights, row, count) == 0)

  var sum: u64 = 0
  for k in 0..8 {
    invariant sum == weighted_sum(field.degree, weights, row, min(k, count))

    sum ^= field.product<bits>(weights[k], row[k])
  }

  sum == 0
}

// Puts each of the first minors in the lane of the column that it leaves out, and 0 in the rest.
inline fn by_column(found: Minors, rank: Rank) -> Lanes {
  claim every k in 0..8 { result[k] == nth(found, rank - k) }

  first = words.block(found, 0)
  reversed = lanes_of(k => first[Int((u64(rank) -% u64(k)) % 8)])
  lanes_of(k => if k <= rank { reversed[k] } else { 0 })
}

inline fn Solver.evaluate<bits>(
  self,
  field: Field,
  terms: Minors,
  rank: Rank,
  edit images: [u64; 64],
) {
  proved require field.degree == @degree
    and field.has_size(bits)
    and rank <= @strength
    and all_fit(terms, @degree)
  claim has_same_roots(@shape(), images, terms, rank)

  rising = by_column(terms, rank)
  if bits != 64 {
    @evaluator.evaluate<bits>(field, rising, @strength - 1, rank + 1, @length, edit images)
    proof roots_stay(@shape(), images, terms, rank, rising, 0)
    return
  }

  // Shifts only reach low powers, and a square root of a polynomial has the same roots.
  lowered = lanes_of(k => @root.apply<64>(rising[k]))
  prove every k in 0..8 { raised(64, lowered[k], @strength - 1) == rising[k] } by {
    prove lowered[k] == @root.image(rising[k])
    ring.raised_twice(64, rising[k], 65 - @strength, @strength - 1)
    fields.squarings_come_back(64, rising[k])
  }

  @evaluator.evaluate<64>(field, lowered, 0, rank + 1, @length, edit images)
  proof roots_stay(@shape(), images, terms, rank, lowered, @strength - 1)
}

// Returns whether the polynomial has as many independent roots as its rank, which is the most that
// it can have.
inline fn Solver.find_roots(self, edit images: [u64; 64], edit roots: [u64]) -> Bool {
  claim if result {
    is_in_kernel(old images, @length, roots)
  } else {
    kernel_basis(old images, @length).size != roots.size
  }

  // If the damage is all on whole symbols, there's nothing to eliminate.
  var symbols = words.zeros(images, @length)
  if symbols.count_ones() != roots.size {
    dimension = kernel(edit images, @length, edit roots)
    return dimension == roots.size
  }

  spec var places = List<Int>()
  spec var from = 0
  for l in 0..roots.size {
    invariant places.size == l and symbols.count_ones() == roots.size - l
    invariant every i in 0..64 {
      if has_bit(symbols, i) { from <= i < @length and images[i] == 0 }
    }

    invariant every k in 0..l {
      0 <= places[k] < min(from, @length) and images[places[k]] == 0 and roots[k] == unit(places[k])
    }

    invariant every k in 0..l {
      every j in 0..k { places[j] < places[k] }
    }

    spec from = symbols.trailing_zeros() + 1
    spec places = places + [from - 1]
    proof words.lowest_bit_comes_off(symbols)
    roots[l] = words.lowest_bit(symbols)
    symbols ^= roots[l]
  }

  proof bits_are_roots(images, @length, roots, places)
  true
}

// Solves the equations of the syndrome's first `rank` items, by Cramer's rule. The error then has
// all the other items too, since they follow from the same recurrences.
inline fn find_values<bits>(field: Field, locators: Lanes, rank: Rank, syndrome: Lanes) -> Lanes {
  spec m = field.degree
  proved require field.suits(bits)
    and all_fit(syndrome, m)
    and all_fit(locators, m)
    and are_independent(locators[..rank])
  claim all_fit(result, m)
  claim every j in 0..rank {
    moore_sum(m, locators[..rank], result[..rank], j, rank) == syndrome[j]
  }

  claim never panics

  spec rows = equations_of(m, locators, rank, syndrome)
  var power = locators
  var found = minors.of_row(lanes_of(k => if k == rank { syndrome[0] } else { power[k] }))
  proof minors.items_are_minors(m, found, rows, rank + 1)
  for j in 1..rank {
    invariant all_fit(found, m) and are_minors(found, form_of(m, rows, j), j, rank + 1)
    invariant every k in 0..8 { power[k] == raised(m, locators[k], j - 1) }

    power = field.squared_lanes<bits>(power)
    sum = syndrome[j]
    row = lanes_of(k => if k == rank { sum } else { power[k] })
    prove row == rows[j]

    // The locators are independent, so the rows are too.
    proof equation_is_independent(m, locators, rank, syndrome, j)
    _ = minors.add_row<bits>(field, row, j + 1, rank + 1, edit found)
  }

  proof {
    equations_have_a_determinant(m, locators, rank, syndrome)
    minors.first_minors_leave_out_one(found, form_of(m, rows, rank), rank, rank + 1)
    vectors.first_bits_by_mask(found[0], m)
  }

  numerators = by_column(found, rank)
  inverse = field.inverse(found[0])
  quotients = lanes_of(k => field.product<bits>(numerators[k], inverse))
  values = lanes_of(k => if k < rank { quotients[k] } else { 0 })

  prove every j in 0..rank {
    moore_sum(m, locators[..rank], values[..rank], j, rank) == syndrome[j]
  } by {
    cramers_rule(m, locators, rank, syndrome, found, inverse, values[..rank], j)
  }

  values
}
