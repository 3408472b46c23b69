// Shows that each of the moduli makes a field. The build checks a fact about each modulus, and the
// rest is proved from that.

import ./ring { Degree, moduli, power, raised, square, times, times_x }
import ./vectors { first_bits, fits, unit }

// In fields up to this size, every element but 0 is a power of x, and so has a logarithm.
pub const max_primitive_degree = 16

// The sum of an element's first `count` conjugates. With all m of them, it's the trace.
spec fn trace_of(m: Degree, a: u64, count: Int) -> u64 {
  if count <= 0 { 0 } else { trace_of(m, a, count - 1) ^ raised(m, a, count - 1) }
}

// Their product.
spec fn norm(m: Degree, a: u64, count: Int) -> u64 {
  claim fits(result, m)

  if count <= 0 { 1 } else { times(m, norm(m, a, count - 1), raised(m, a, count - 1)) }
}

pub spec fn reciprocal(m: Degree, a: u64) -> u64 {
  opaque

  claim fits(result, m)
  claim if a != 0 and fits(a, m) { times(m, a, result) == 1 }

  if a != 0 and fits(a, m) {
    norm_is_one(m, a)
    norm_from_the_front(m, a, m - 1)
  }

  square(m, norm(m, a, m - 1))
}

// x^n, where n may be negative.
pub spec fn x_to(m: Degree, n: Int) -> u64 {
  opaque

  claim fits(result, m)

  if n >= 0 { power(m, 2, n) } else { power(m, reciprocal(m, 2), -n) }
}

// The number of elements that aren't 0.
pub spec fn order_of(m: Degree) -> Int { Int(u16.wrap(u64.max_value() >> (64 - m))) }

fn plain_times_x(m: Degree, a: u64) -> u64 {
  claim result == times_x(m, a)

  ((a <<% 1) ^ if (a >> (m - 1)) & 1 == 1 { moduli[m - 3] } else { 0 })
    & (u64.max_value() >> (64 - m))
}

spec fn are_squares(m: Degree, squares: [u64]) -> Bool {
  squares.size == m and every i in 0..m { squares[i] == square(m, unit(i)) }
}

fn squares_of_bits(m: Degree) -> List<u64> {
  claim are_squares(m, result)

  var squares = List<u64>(), next: u64 = 1
  for i in 0..m {
    invariant squares.size == i and next == power(m, 2, 2 * i)

    proof {
      ring.power_of_x(m, i)
      ring.exponents_add(m, 2, i, i)
      ring.x_is_two(m, next)
    }

    squares.push(next)
    next = plain_times_x(m, plain_times_x(m, next))
  }

  squares
}

fn plain_square(m: Degree, squares: [u64], a: u64) -> u64 {
  proved require are_squares(m, squares) and fits(a, m)
  claim result == square(m, a)

  var sum: u64 = 0, rest = a
  while rest != 0 {
    invariant sum ^ square(m, rest) == square(m, a) and fits(rest, m)
    decreases rest

    bit = rest.trailing_zeros()
    proof ring.square_adds(m, rest, unit(bit))
    proof vectors.sums_cancel(sum, square(m, rest), square(m, unit(bit)))
    sum ^= squares[bit]
    prove rest ^ unit(bit) == rest & (rest - 1)
    rest &= rest - 1
  }

  sum
}

fn plain_trace(m: Degree, squares: [u64], i: Size) -> u64 {
  require i < m
  proved require are_squares(m, squares)
  claim result == trace_of(m, unit(i), m)

  var sum: u64 = 0, conjugate = u64(1) << i
  for j in 0..m {
    invariant sum == trace_of(m, unit(i), j) and conjugate == raised(m, unit(i), j)

    sum ^= conjugate
    conjugate = plain_square(m, squares, conjugate)
  }

  sum
}

spec fn has_bit_traces(m: Degree) -> Bool {
  (every i in 0..m { trace_of(m, unit(i), m) <= 1 })
    and any i in 0..m { trace_of(m, unit(i), m) == 1 }
}

fn check_traces(m: Degree) -> Bool {
  claim if result { has_bit_traces(m) }

  squares = squares_of_bits(m)
  var has_one = false
  for i in 0..m {
    invariant every k in 0..i { trace_of(m, unit(k), m) <= 1 }
    invariant if has_one {
      any k in 0..i { trace_of(m, unit(k), m) == 1 }
    }

    sum = plain_trace(m, squares, i)
    if sum > 1 { return false }
    if sum == 1 { has_one = true }
  }

  has_one
}

spec fn is_primitive(m: Degree) -> Bool {
  every i in 1..order_of(m) { power(m, 2, i) != 1 }
}

fn check_primitive(m: Degree) -> Bool {
  claim if result { is_primitive(m) }

  var element: u64 = 1
  for i in 1..Int(u16.wrap(u64.max_value() >> (64 - m))) {
    invariant element == power(m, 2, i - 1) and every k in 1..i { power(m, 2, k) != 1 }

    proof ring.x_is_two(m, element)
    element = plain_times_x(m, element)
    if element == 1 { return false }
  }

  true
}

spec fn is_good_modulus(m: Degree) -> Bool {
  opaque

  has_bit_traces(m) and (m > max_primitive_degree or is_primitive(m))
}

// The prover can't follow the long loops of `check_moduli`, so the build runs them. But of a
// constant it only knows the value and its type's claims, and not those of the function that made
// it. A plain Bool would just be true, so this type's claim is what carries the fact to
// `modulus_is_sound`.
type Verdict { is_sound: Bool }
  claim if @is_sound { are_good_below(65) }

spec fn are_good_below(limit: Int) -> Bool {
  opaque

  every m in 3..min(limit, 65) { is_good_modulus(m) }
}

fn check_moduli() -> Verdict {
  for m in 3..65 {
    invariant every done in 3..m { is_good_modulus(done) }

    if not check_traces(m) or (m <= max_primitive_degree and not check_primitive(m)) {
      return Verdict { is_sound: false }
    }
  }

  Verdict { is_sound: true }
}

const verdict: Verdict = check_moduli()

proof fn modulus_is_sound(m: Degree) {
  claim has_bit_traces(m) and (m > max_primitive_degree or is_primitive(m))

  verdict_holds(verdict)
  one_is_good(m, 65)
}

proof fn verdict_holds(found: Verdict) {
  require found.is_sound
  claim are_good_below(65)
}

proof fn one_is_good(m: Degree, limit: Int) {
  require are_good_below(limit), m < limit
  claim is_good_modulus(m)
}

proof fn trace_adds(m: Degree, a: u64, b: u64, count: Int) {
  claim trace_of(m, a ^ b, count) == trace_of(m, a, count) ^ trace_of(m, b, count)

  ring.raised_adds(m, a, b, count - 1)
  if count > 0 {
    trace_adds(m, a, b, count - 1)
    vectors.sums_regroup(
      trace_of(m, a, count - 1),
      trace_of(m, b, count - 1),
      raised(m, a, count - 1),
      raised(m, b, count - 1),
    )
  }
}

proof fn trace_is_a_bit(m: Degree, a: u64, width: Int) {
  require 0 <= width <= m, fits(a, width)
  claim trace_of(m, a, m) <= 1
  decreases width

  if width == 0 {
    trace_adds(m, 0, 0, m)
  } else {
    modulus_is_sound(m)
    rest = first_bits(a, width - 1)
    prove a == rest or a == rest ^ unit(width - 1)
    trace_is_a_bit(m, rest, width - 1)
    trace_adds(m, rest, unit(width - 1), m)
  }
}

proof fn trace_squared(m: Degree, a: u64, count: Int) {
  require count >= 0
  claim square(m, trace_of(m, a, count))
    == trace_of(m, a, count) ^ raised(m, a, 0) ^ raised(m, a, count)

  if count > 0 {
    trace_squared(m, a, count - 1)
    ring.square_adds(m, trace_of(m, a, count - 1), raised(m, a, count - 1))
    vectors.sums_swap(trace_of(m, a, count - 1), raised(m, a, 0), raised(m, a, count - 1))
  }
}

pub proof fn squarings_come_back(m: Degree, a: u64) {
  require fits(a, m)
  claim raised(m, a, m) == a

  trace_is_a_bit(m, a, m)
  prove square(m, trace_of(m, a, m)) == trace_of(m, a, m) by { ring.times_one(m, 1) }
  trace_squared(m, a, m)
}

proof fn trace_keeps_own_square(m: Degree, e: u64, a: u64, count: Int) {
  require square(m, e) == e
  claim raised(m, e, count) == e
  claim trace_of(m, times(m, e, a), count) == times(m, e, trace_of(m, a, count))

  if count > 0 {
    trace_keeps_own_square(m, e, a, count - 1)
    ring.raised_multiplies(m, e, a, count - 1)
    ring.distributes(m, e, trace_of(m, a, count - 1), raised(m, a, count - 1))
  }
}

proof fn own_square_is_a_bit(m: Degree, e: u64) {
  require square(m, e) == e
  claim e <= 1

  modulus_is_sound(m)
  ring.times_one(m, e)
  prove every i in 0..m {
    if trace_of(m, unit(i), m) == 1 { e <= 1 }
  } by {
    trace_keeps_own_square(m, e, unit(i), m)
    trace_is_a_bit(m, times(m, e, unit(i)), m)
  }
}

proof fn norm_from_the_front(m: Degree, a: u64, count: Int) {
  require fits(a, m), count >= 0
  claim norm(m, a, count + 1) == times(m, a, square(m, norm(m, a, count)))

  if count == 0 {
    ring.times_one(m, 1)
  } else {
    norm_from_the_front(m, a, count - 1)
    (before, last) = (norm(m, a, count - 1), raised(m, a, count - 1))
    ring.regroups(m, before, last, before, last)
    ring.associates(m, a, square(m, before), square(m, last))
  }
}

proof fn norm_is_one(m: Degree, a: u64) {
  require fits(a, m), a != 0
  claim norm(m, a, m) == 1

  // Multiplying by a carries through all the conjugates, and comes back to a.
  norm_carries(m, a, m)
  squarings_come_back(m, a)
  norm_from_the_front(m, a, m - 1)
  ring.swaps(m, a, square(m, norm(m, a, m - 1)), norm(m, a, m))
  own_square_is_a_bit(m, norm(m, a, m))
}

proof fn norm_carries(m: Degree, a: u64, count: Int) {
  claim times(m, a, norm(m, a, count)) == raised(m, a, count)

  ring.times_one(m, a)
  if count > 0 {
    norm_carries(m, a, count - 1)
    ring.associates(m, a, norm(m, a, count - 1), raised(m, a, count - 1))
  }
}

pub proof fn cancels_factor(m: Degree, factor: u64, a: u64, b: u64) {
  require factor != 0, fits(factor, m), fits(a, m), fits(b, m)
  claim if times(m, factor, a) == times(m, factor, b) { a == b }

  ring.swaps(m, factor, a, reciprocal(m, factor))
  ring.swaps(m, factor, b, reciprocal(m, factor))
  ring.times_one(m, a)
}

pub proof fn no_zero_divisors(m: Degree, a: u64, b: u64) {
  require fits(a, m), fits(b, m)
  claim (times(m, a, b) == 0) == (a == 0 or b == 0)

  if a != 0 { cancels_factor(m, a, b, 0) }
}

pub proof fn raised_is_not_zero(m: Degree, a: u64, count: Int) {
  require fits(a, m)
  claim (raised(m, a, count) == 0) == (a == 0)

  if count > 0 {
    raised_is_not_zero(m, a, count - 1)
    no_zero_divisors(m, raised(m, a, count - 1), raised(m, a, count - 1))
  }
}

pub proof fn x_to_small(m: Degree, i: Int) {
  require 0 <= i < m
  claim x_to(m, i) == unit(i) and unit(i) == u64(1) << i

  ring.power_of_x(m, i)
}

pub proof fn x_to_next(m: Degree, n: Int) {
  claim x_to(m, n + 1) == times(m, x_to(m, n), 2)

  if n < 0 {
    ring.swaps(m, x_to(m, n + 1), reciprocal(m, 2), 2)
    ring.associates(m, x_to(m, n + 1), 2, reciprocal(m, 2))
    ring.times_one(m, x_to(m, n + 1))
  }
}

pub proof fn x_to_sum(m: Degree, i: Int, j: Int) {
  claim x_to(m, i + j) == times(m, x_to(m, i), x_to(m, j))
  decreases max(j, -j)

  if j == 0 {
    ring.times_one(m, x_to(m, i))
  } else if j > 0 {
    x_to_sum(m, i, j - 1)
    x_to_next(m, i + j - 1)
    ring.associates(m, x_to(m, i), x_to(m, j - 1), 2)
  } else {
    x_to_sum(m, i, j + 1)
    x_to_next(m, i + j)
    ring.associates(m, x_to(m, i), x_to(m, j), 2)
    ring.commutes(m, 2, x_to(m, i + j))
    ring.commutes(m, 2, times(m, x_to(m, i), x_to(m, j)))
    cancels_factor(m, 2, x_to(m, i + j), times(m, x_to(m, i), x_to(m, j)))
  }
}

pub proof fn x_to_is_not_zero(m: Degree, n: Int) {
  claim x_to(m, n) != 0 and times(m, x_to(m, n), x_to(m, -n)) == 1

  x_to_sum(m, n, -n)
}

pub proof fn power_of_inverse_x(m: Degree, inverse: u64, i: Int) {
  require inverse == x_to(m, -1), i >= 0
  claim power(m, inverse, i) == x_to(m, -i)

  x_to_sum(m, 1 - i, -1)
  if i > 0 { power_of_inverse_x(m, inverse, i - 1) }
}

// 2^count * n
pub spec fn doubled(n: Int, count: Int) -> Int {
  if count <= 0 { n } else { 2 * doubled(n, count - 1) }
}

pub proof fn x_to_raised(m: Degree, n: Int, count: Int) {
  claim raised(m, x_to(m, n), count) == x_to(m, doubled(n, count))

  if count > 0 {
    x_to_raised(m, n, count - 1)
    x_to_sum(m, doubled(n, count - 1), doubled(n, count - 1))
  }
}

pub proof fn x_to_repeats(m: Degree, n: Int, turns: Int) {
  require m <= max_primitive_degree, turns >= 0
  claim x_to(m, n + turns * order_of(m)) == x_to(m, n)

  if turns > 0 {
    x_to_repeats(m, n, turns - 1)
    x_to_raised(m, 1, m)
    squarings_come_back(m, x_to(m, 1))
    x_to_sum(m, n + (turns - 1) * order_of(m) - 1, 1)
    x_to_sum(m, n + (turns - 1) * order_of(m) - 1, order_of(m) + 1)
  }
}

pub proof fn powers_differ(m: Degree, i: Int, j: Int) {
  require m <= max_primitive_degree, i < j < i + order_of(m)
  claim x_to(m, i) != x_to(m, j)

  modulus_is_sound(m)
  x_to_sum(m, i, j - i)
  x_to_is_not_zero(m, i)
  ring.times_one(m, x_to(m, i))
  cancels_factor(m, x_to(m, i), x_to(m, j - i), 1)
}

pub proof fn has_a_logarithm(m: Degree, a: u64) {
  require m <= max_primitive_degree, a != 0, fits(a, m)
  claim any i in 0..order_of(m) { x_to(m, i) == a }

  if every i in 0..order_of(m) { x_to(m, i) != a } {
    all = range_list(0, order_of(m) + 1).map(i => if i < order_of(m) { x_to(m, i) } else { a })
    prove every j in 0..all.size { 1 <= all[j] <= order_of(m) } by { x_to_is_not_zero(m, j) }

    prove every j in 0..order_of(m) {
      every i in 0..j { all[i] != all[j] }
    } by {
      powers_differ(m, i, j)
    }

    pigeonhole_in_range(all, element => Int(u16.wrap(element)), 1, order_of(m) + 1)
  }
}

pub proof fn divides(m: Degree, a: u64, divisor: u64, inverse: u64) {
  require fits(a, m), times(m, divisor, inverse) == 1
  claim times(m, times(m, a, inverse), divisor) == a
    and times(m, times(m, a, divisor), inverse) == a

  ring.swaps(m, a, inverse, divisor)
  ring.associates(m, a, divisor, inverse)
  ring.times_one(m, a)
}

pub proof fn cancels_right(m: Degree, a: u64, b: u64, factor: u64) {
  require factor != 0, fits(factor, m), fits(a, m), fits(b, m)
  claim if times(m, a, factor) == times(m, b, factor) { a == b }

  ring.commutes(m, a, factor)
  ring.commutes(m, b, factor)
  cancels_factor(m, factor, a, b)
}

pub proof fn squares_differ(m: Degree, a: u64, b: u64) {
  require fits(a, m), fits(b, m)
  claim if square(m, a) == square(m, b) { a == b }

  ring.square_adds(m, a, b)
  no_zero_divisors(m, a ^ b, a ^ b)
}
