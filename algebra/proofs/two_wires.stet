// Why the error on each kind of pair of wires has the syndrome's first four items.

part of two_wires

spec fn are_inverses(m: Degree, powers: [u64], binomials: [u64]) -> Bool {
  opaque

  (every i in 0..powers.size { powers[i] == x_to(m, -i) }) and every i in 0..binomials.size {
    fits(binomials[i], m) and times(m, 1 ^ x_to(m, i + 1), binomials[i]) == 1
  }
}

spec fn fourth(m: Degree, a: u64) -> u64 { square(m, square(m, a)) }

// The terms in z, z^2 and z^4 of the polynomial whose roots are the values.
spec fn value_terms_of(m: Degree, s: [u64]) -> (u64, u64, u64) {
  middle = cross(m, nth(s, 2), nth(s, 3), fourth(m, nth(s, 0)), fourth(m, nth(s, 1)))
  (square(m, minor_of(m, s, 0, 1)), middle, minor_of(m, s, 1, 2))
}

spec fn mix(m: Degree, terms: (u64, u64, u64), a: u64, b: u64, c: u64) -> u64 {
  opaque

  claim fits(result, m)

  times(m, terms.0, a) ^ times(m, terms.1, square(m, b)) ^ times(m, terms.2, fourth(m, c))
}

spec fn is_value_root(m: Degree, s: [u64], v: u64) -> Bool {
  mix(m, value_terms_of(m, s), v, v, v) == 0
}

proof fn roots_are_zeros(m: Degree, s: [u64], terms: [u64], value_terms: [u64], z: u64) {
  require fits(z, m), every i in 0..3 { nth(terms, i) == nth(pair_terms(m, s), 2 - i) }
  require (nth(value_terms, 0), nth(value_terms, 1), nth(value_terms, 2)) == value_terms_of(m, s)
  claim is_pair_root(m, s, z) == (rising_value(m, terms, 3, 1, z) == 0)
  claim is_value_root(m, s, z) == (rising_value(m, value_terms, 3, 0, z) == 0)

  recurrences.terms_reverse(m, pair_terms(m, s), terms, 3, 3, z, 3)
  prove raised(m, z, 0) == z and raised(m, z, 1) == square(m, z) and raised(m, z, 2) == fourth(m, z)
  prove rising_value(m, value_terms, 3, 0, z) == mix(m, value_terms_of(m, s), z, z, z) by {
    unfold rising_value(m, value_terms, 3, 0, z) 4
  }
}

// The syndrome follows a recurrence with those terms too.
proof fn value_terms_hold(m: Degree, s: [u64]) {
  claim mix(m, value_terms_of(m, s), nth(s, 2), nth(s, 1), nth(s, 0)) == 0
  claim mix(m, value_terms_of(m, s), nth(s, 3), nth(s, 2), nth(s, 1)) == 0

  (s1, s2, s3) = (nth(s, 1), nth(s, 2), nth(s, 3))
  (q0, q1, q2) = (square(m, nth(s, 0)), square(m, s1), square(m, s2))
  (f0, f1) = (square(m, q0), square(m, q1))
  prove square(m, minor_of(m, s, 0, 1)) == cross(m, q1, q2, f0, f1) by {
    ring.square_adds(m, times(m, s1, q1), times(m, s2, q0))
    ring.regroups(m, s1, q1, s1, q1)
    ring.regroups(m, s2, q0, s2, q0)
  }

  pairs.rows_swap(m, q1, q2, f0, f1)
  pairs.rows_swap(m, s2, s3, f0, f1)
  pairs.rows_swap(m, s2, s3, q1, q2)
  pairs.cross_cancels(m, s2, q1, f0, s3, q2, f1)
  (c0, c1, c2) = (cross(m, q1, f0, q2, f1), cross(m, s2, f0, s3, f1), cross(m, s2, q1, s3, q2))
  prove mix(m, value_terms_of(m, s), s2, s1, nth(s, 0))
    == times(m, c0, s2) ^ times(m, c1, q1) ^ times(m, c2, f0)
  prove mix(m, value_terms_of(m, s), s3, s2, s1)
    == times(m, c0, s3) ^ times(m, c1, q2) ^ times(m, c2, f1)
}

proof fn mixes_add(
  m: Degree,
  terms: (u64, u64, u64),
  a: u64,
  b: u64,
  c: u64,
  d: u64,
  e: u64,
  f: u64,
) {
  claim mix(m, terms, a ^ d, b ^ e, c ^ f) == mix(m, terms, a, b, c) ^ mix(m, terms, d, e, f)

  ring.distributes(m, terms.0, a, d)
  prove times(m, terms.1, square(m, b ^ e))
      == times(m, terms.1, square(m, b)) ^ times(m, terms.1, square(m, e)) by {
    ring.distributes(m, terms.1, square(m, b), square(m, e))
  }

  prove times(m, terms.2, fourth(m, c ^ f))
      == times(m, terms.2, fourth(m, c)) ^ times(m, terms.2, fourth(m, f)) by {
    ring.square_adds(m, square(m, c), square(m, f))
    ring.distributes(m, terms.2, fourth(m, c), fourth(m, f))
  }
}

proof fn mix_of_shares(m: Degree, terms: (u64, u64, u64), z: u64, v: u64, j: Int) {
  require j >= 0
  claim mix(m, terms, share(m, z, v, j + 2), share(m, z, v, j + 1), share(m, z, v, j))
    == share(m, z, mix(m, terms, v, v, v), j + 2)

  (low, middle, high) = (raised(m, z, j), raised(m, z, j + 1), raised(m, z, j + 2))
  ring.regroups(m, v, middle, v, middle)
  ring.regroups(m, v, low, v, low)
  ring.regroups(m, square(m, v), middle, square(m, v), middle)
  ring.associates(m, terms.0, v, high)
  ring.associates(m, terms.1, square(m, v), high)
  ring.associates(m, terms.2, fourth(m, v), high)
  (a, b, c) =
    (times(m, terms.0, v), times(m, terms.1, square(m, v)), times(m, terms.2, fourth(m, v)))
  ring.distributes(m, high, a, b)
  ring.distributes(m, high, a ^ b, c)
}

proof fn mix_of_items(m: Degree, terms: (u64, u64, u64), z: (u64, u64), v: (u64, u64), j: Int) {
  require j >= 0

  spec error = two_pairs(z, v)
  claim mix(m, terms, error.item(m, j + 2), error.item(m, j + 1), error.item(m, j))
    == two_pairs(z, (mix(m, terms, v.0, v.0, v.0), mix(m, terms, v.1, v.1, v.1))).item(m, j + 2)

  prove every k in j..j + 3 {
    error.item(m, k) == share(m, z.0, v.0, k) ^ share(m, z.1, v.1, k)
  } by {
    pairs.items_are_shares(m, z, v, k)
  }

  mix_of_shares(m, terms, z.0, v.0, j)
  mix_of_shares(m, terms, z.1, v.1, j)
  mixes_add(
    m,
    terms,
    share(m, z.0, v.0, j + 2),
    share(m, z.0, v.0, j + 1),
    share(m, z.0, v.0, j),
    share(m, z.1, v.1, j + 2),
    share(m, z.1, v.1, j + 1),
    share(m, z.1, v.1, j),
  )
}

proof fn mix_sets_its_first(m: Degree, terms: (u64, u64, u64), a: u64, other: u64, b: u64, c: u64) {
  require fits(a, m),
    fits(other, m),
    fits(terms.0, m),
    terms.0 != 0,
    mix(m, terms, a, b, c) == mix(m, terms, other, b, c)
  claim a == other

  prove times(m, terms.0, a) ^ times(m, terms.0, other)
    == mix(m, terms, a, b, c) ^ mix(m, terms, other, b, c)

  fields.cancels_factor(m, terms.0, a, other)
}

proof fn share_turns(m: Degree, z: u64, v: u64) {
  require fits(z, m), fits(v, m)
  claim share(m, v, square(m, z), 0) == share(m, z, v, 1)
  claim share(m, v, square(m, z), 1) == square(m, share(m, z, v, 0))

  ring.commutes(m, v, square(m, z))
  ring.commutes(m, square(m, v), square(m, z))
  ring.regroups(m, v, z, v, z)
}

// With two broken bits, the locators' squares are found as the values of two broken symbols would
// be.
proof fn pair_of_bits_is_enough(m: Degree, s: [u64], z: (u64, u64), v: (u64, u64)) {
  spec turned = two_pairs(v, (square(m, z.0), square(m, z.1)))
  spec error = two_pairs(z, v)

  require all_fit(s, m),
    minor_of(m, s, 0, 1) != 0,
    is_value_root(m, s, v.0),
    is_value_root(m, s, v.1)
  require error.fit(m, m), turned.item(m, 0) == nth(s, 1), turned.item(m, 1) == square(m, nth(s, 0))

  claim error.has_items(m, s, 4)

  prove error.item(m, 0) == nth(s, 0) and error.item(m, 1) == nth(s, 1) by {
    pairs.items_are_shares(m, z, v, 0)
    pairs.items_are_shares(m, z, v, 1)
    pairs.items_are_shares(m, v, (square(m, z.0), square(m, z.1)), 0)
    pairs.items_are_shares(m, v, (square(m, z.0), square(m, z.1)), 1)
    share_turns(m, error.locators[0], error.values[0])
    share_turns(m, error.locators[1], error.values[1])
    ring.square_adds(m, share(m, z.0, v.0, 0), share(m, z.1, v.1, 0))
    fields.squares_differ(m, error.item(m, 0), nth(s, 0))
  }

  terms = value_terms_of(m, s)
  fields.no_zero_divisors(m, minor_of(m, s, 0, 1), minor_of(m, s, 0, 1))
  value_terms_hold(m, s)
  prove every j in 0..2 {
    mix(m, terms, error.item(m, j + 2), error.item(m, j + 1), error.item(m, j)) == 0
  } by {
    mix_of_items(m, terms, z, v, j)
    pairs.items_are_shares(m, z, (0, 0), j + 2)
  }

  mix_sets_its_first(m, terms, error.item(m, 2), nth(s, 2), nth(s, 1), nth(s, 0))
  mix_sets_its_first(m, terms, error.item(m, 3), nth(s, 3), nth(s, 2), nth(s, 1))
}

// What's left of two items in a row once the damage on this bit is taken out.
spec fn free_of_bit(m: Degree, item: u64, next: u64, bit: u64) -> u64 {
  square(m, item) ^ times(m, next, bit)
}

proof fn rest_is_on_the_symbol(m: Degree, z: (u64, u64), v: (u64, u64), j: Int) {
  require j >= 0

  spec error = two_pairs(z, v)
  claim free_of_bit(m, error.item(m, j), error.item(m, j + 1), v.1)
    == times(m, share(m, z.0, v.0, j + 1), v.0 ^ v.1)

  pairs.items_are_shares(m, z, v, j)
  pairs.items_are_shares(m, z, v, j + 1)
  pairs.next_share(m, z.0, v.0, j)
  pairs.next_share(m, z.1, v.1, j)
  (a, b) = (share(m, z.0, v.0, j + 1), share(m, z.1, v.1, j + 1))
  ring.square_adds(m, share(m, z.0, v.0, j), share(m, z.1, v.1, j))
  ring.distributes(m, v.1, a, b)
  ring.distributes(m, a, v.0, v.1)
}

proof fn crossing_starts_right(m: Degree, s0: u64, s1: u64, i: Int, b: Int, z: u64) {
  spec x = x_to(m, i)
  spec bit = x_to(m, b)
  spec locators = (x, times(m, z, x))
  spec values = (times(m, s0, x_to(m, -i)) ^ times(m, z, bit), bit)

  require fits(s0, m),
    fits(s1, m),
    square(m, z) ^ z == times(m, s1 ^ times(m, s0, x), x_to(m, -(b + 2 * i)))

  claim two_pairs(locators, values).item(m, 0) == s0
    and two_pairs(locators, values).item(m, 1) == s1

  pairs.items_are_shares(m, locators, values, 0)
  pairs.items_are_shares(m, locators, values, 1)
  on_bit = times(m, z, x_to(m, b + i))
  prove share(m, locators.1, bit, 0) == on_bit by {
    ring.fronts_swap(m, bit, z, x)
    fields.x_to_sum(m, b, i)
  }

  prove share(m, x, values.0, 0) == s0 ^ on_bit by {
    ring.distributes(m, x, times(m, s0, x_to(m, -i)), times(m, z, bit))
    polynomials.shift_is_undone(m, s0, i)
    polynomials.shifts_add(m, z, b, i)
  }

  scale = x_to(m, b + 2 * i)
  prove share(m, x, values.0, 1) == times(m, s0, x) ^ times(m, z, scale) by {
    pairs.next_share(m, x, values.0, 0)
    ring.distributes(m, x, s0, on_bit)
    polynomials.shifts_add(m, z, b + i, i)
  }

  prove share(m, locators.1, bit, 1) == times(m, square(m, z), scale) by {
    pairs.next_share(m, locators.1, bit, 0)
    ring.regroups(m, z, x_to(m, b + i), z, x)
    fields.x_to_sum(m, b + i, i)
  }

  prove times(m, square(m, z), scale) ^ times(m, z, scale) == s1 ^ times(m, s0, x) by {
    ring.distributes(m, scale, square(m, z), z)
    vectors.sum_fits(s1, times(m, s0, x), m)
    polynomials.shift_is_undone(m, s1 ^ times(m, s0, x), b + 2 * i)
  }
}

proof fn crossing_has_third_item(m: Degree, s: [u64], z: (u64, u64), v: (u64, u64)) {
  spec error = two_pairs(z, v)
  spec rest = free_of_bit(m, nth(s, 0), nth(s, 1), v.1)

  require all_fit(s, m),
    fits(z.0, m),
    fits(v.1, m),
    v.1 != 0,
    error.item(m, 0) == nth(s, 0),
    error.item(m, 1) == nth(s, 1)
  require free_of_bit(m, nth(s, 1), nth(s, 2), v.1) == times(m, times(m, rest, z.0), z.0)

  claim error.item(m, 2) == nth(s, 2)

  rest_is_on_the_symbol(m, z, v, 0)
  rest_is_on_the_symbol(m, z, v, 1)
  pairs.next_share(m, z.0, v.0, 1)
  prove raised(m, z.0, 1) == square(m, z.0)
  ring.associates(m, rest, z.0, z.0)
  ring.swaps(m, share(m, z.0, v.0, 1), square(m, z.0), v.0 ^ v.1)
  prove free_of_bit(m, nth(s, 1), nth(s, 2), v.1)
    == free_of_bit(m, nth(s, 1), error.item(m, 2), v.1)
  prove times(m, nth(s, 2), v.1) == times(m, error.item(m, 2), v.1)
  fields.cancels_right(m, nth(s, 2), error.item(m, 2), v.1)
}

// An error of rank 2 has its values as the roots of its own polynomial.
proof fn value_is_a_root(m: Degree, s: [u64], z: (u64, u64), v: (u64, u64)) {
  spec error = two_pairs(z, v)

  require error.fit(m, m), error.has_items(m, s, 4), minor_of(m, s, 0, 1) != 0

  claim is_value_root(m, s, v.1)

  pairs.minor_needs_two(m, m, s, 4)
  ranks.least_error_is_reduced(m, m, s, 4, error)
  terms = value_terms_of(m, s)
  found = two_pairs(z, (mix(m, terms, v.0, v.0, v.0), mix(m, terms, v.1, v.1, v.1)))
  value_terms_hold(m, s)
  mix_of_items(m, terms, z, v, 0)
  mix_of_items(m, terms, z, v, 1)
  syndromes.only_zeros_cancel(m, found.locators, found.values, 2, 2)
}

// That polynomial's value is a part that has no item 3, plus item 3 times another.
proof fn last_item_splits_off(m: Degree, s: [u64], v: u64) {
  spec s2 = nth(s, 2)
  spec slope =
    times(m, fourth(m, nth(s, 0)), square(m, v)) ^ times(m, square(m, nth(s, 1)), fourth(m, v))
  spec rest = (
    square(m, minor_of(m, s, 0, 1)),
    times(m, s2, fourth(m, nth(s, 1))),
    times(m, s2, square(m, s2)),
  )
  claim mix(m, value_terms_of(m, s), v, v, v) == mix(m, rest, v, v, v) ^ times(m, nth(s, 3), slope)
  claim slope == times(m, square(m, free_of_bit(m, nth(s, 0), nth(s, 1), v)), square(m, v))

  (s3, f0, q1) = (nth(s, 3), fourth(m, nth(s, 0)), square(m, nth(s, 1)))
  ring.distributes(m, square(m, v), rest.1, times(m, s3, f0))
  ring.distributes(m, fourth(m, v), rest.2, times(m, s3, q1))
  ring.associates(m, s3, f0, square(m, v))
  ring.associates(m, s3, q1, fourth(m, v))
  ring.distributes(m, s3, times(m, f0, square(m, v)), times(m, q1, fourth(m, v)))
  prove slope == times(m, square(m, free_of_bit(m, nth(s, 0), nth(s, 1), v)), square(m, v)) by {
    ring.square_adds(m, square(m, nth(s, 0)), times(m, nth(s, 1), v))
    ring.regroups(m, nth(s, 1), v, nth(s, 1), v)
    ring.distributes(m, square(m, v), f0, times(m, q1, square(m, v)))
    ring.associates(m, q1, square(m, v), square(m, v))
  }
}

// `crossing` doesn't look at item 3. It's the only one that would make the bit a root.
proof fn crossing_is_enough(m: Degree, s: [u64], z: (u64, u64), v: (u64, u64)) {
  spec error = two_pairs(z, v)
  spec rest = free_of_bit(m, nth(s, 0), nth(s, 1), v.1)

  require all_fit(s, m),
    error.fit(m, m),
    v.1 != 0,
    error.item(m, 0) == nth(s, 0),
    error.item(m, 1) == nth(s, 1)
  require free_of_bit(m, nth(s, 1), nth(s, 2), v.1) == times(m, times(m, rest, z.0), z.0)
  require minor_of(m, s, 0, 1) != 0, is_value_root(m, s, v.1)

  claim error.has_items(m, s, 4)

  prove fits(error.locators[0], m) and fits(error.values[1], m)
  crossing_has_third_item(m, s, z, v)
  prove rest != 0 by {
    if rest == 0 {
      prove free_of_bit(m, nth(s, 1), nth(s, 2), v.1) == 0
      prove square(m, nth(s, 0)) == times(m, nth(s, 1), v.1)
        and square(m, nth(s, 1)) == times(m, nth(s, 2), v.1)
      ring.fronts_swap(m, nth(s, 1), nth(s, 2), v.1)
    }
  }

  own = items_of(m, error, 4)
  value_is_a_root(m, own, z, v)
  root_sets_last_item(m, s, own, v.1)
}

proof fn root_sets_last_item(m: Degree, s: [u64], other: [u64], v: u64) {
  spec rest = free_of_bit(m, nth(s, 0), nth(s, 1), v)

  require all_fit(s, m),
    all_fit(other, m),
    fits(v, m),
    v != 0,
    rest != 0,
    is_value_root(m, s, v),
    is_value_root(m, other, v)
  require nth(other, 0) == nth(s, 0), nth(other, 1) == nth(s, 1), nth(other, 2) == nth(s, 2)

  claim nth(other, 3) == nth(s, 3)

  last_item_splits_off(m, s, v)
  last_item_splits_off(m, other, v)
  vectors.sum_fits(square(m, nth(s, 0)), times(m, nth(s, 1), v), m)
  fields.no_zero_divisors(m, rest, rest)
  fields.no_zero_divisors(m, v, v)
  fields.no_zero_divisors(m, square(m, rest), square(m, v))
  slope = times(m, square(m, rest), square(m, v))
  s2 = nth(s, 2)
  fixed = mix(
    m,
    (
      square(m, minor_of(m, s, 0, 1)),
      times(m, s2, fourth(m, nth(s, 1))),
      times(m, s2, square(m, s2)),
    ),
    v,
    v,
    v,
  )
  prove fixed ^ times(m, nth(s, 3), slope) == 0 and fixed ^ times(m, nth(other, 3), slope) == 0
  prove times(m, nth(s, 3), slope) == times(m, nth(other, 3), slope)
  fields.cancels_right(m, nth(s, 3), nth(other, 3), slope)
}

proof fn weights_solve(m: Degree, i: Int, k: Int, binomial: u64, first: u64, second: u64) {
  spec scale = times(m, x_to(m, -(i + k)), binomial)
  spec a = second ^ times(m, first, x_to(m, k))
  spec b = second ^ times(m, first, x_to(m, i))
  spec values = (times(m, times(m, a, x_to(m, k - i)), scale), times(m, b, scale))
  spec error = two_pairs((x_to(m, i), x_to(m, k)), values)

  require fits(first, m), fits(second, m), times(m, 1 ^ x_to(m, k - i), binomial) == 1

  claim error.item(m, 0) == first and error.item(m, 1) == second

  inverse = times(m, scale, x_to(m, k))
  prove times(m, x_to(m, i) ^ x_to(m, k), inverse) == 1 by {
    ring.swaps(m, x_to(m, -(i + k)), binomial, x_to(m, k))
    fields.x_to_sum(m, -(i + k), k)
    ring.associates(m, x_to(m, i) ^ x_to(m, k), x_to(m, -i), binomial)
    ring.distributes(m, x_to(m, -i), x_to(m, i), x_to(m, k))
    fields.x_to_is_not_zero(m, i)
    fields.x_to_sum(m, k, -i)
  }

  prove times(m, values.0, x_to(m, i)) == times(m, a, inverse) by {
    ring.swaps(m, a, x_to(m, k - i), scale)
    polynomials.shifts_add(m, times(m, a, scale), k - i, i)
    ring.associates(m, a, scale, x_to(m, k))
  }

  ring.associates(m, b, scale, x_to(m, k))
  pairs.two_values_solve(m, (x_to(m, i), x_to(m, k)), values, first, second, inverse)
}

proof fn mask_of_one(mask: u64) {
  require mask.count_ones() == 1
  claim has_bit(mask, first_set_bit(mask)) and mask == unit(first_set_bit(mask))
}

proof fn mask_of_two(mask: u64) {
  spec i = first_set_bit(mask)
  spec k = mask.bit_width() - 1

  require mask.count_ones() == 2

  claim i < k and has_bit(mask, i) and has_bit(mask, k) and two_bits(mask) == (unit(i), unit(k))
}
