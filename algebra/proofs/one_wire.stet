// Why each test for one wire shows that the error has the whole syndrome.

part of one_wire

spec fn are_factors(m: Degree, factors: [Lanes]) -> Bool {
  opaque

  every i in 0..factors.size {
    every j in 0..8 { factors[i][j] == raised(m, x_to(m, -i), max(j - 1, 0)) }
  }
}

spec fn is_lowering(m: Degree, map: LinearMap) -> Bool {
  opaque

  every a: u64 { map.image(a) == times(m, a, x_to(m, 1 - m)) }
}

proof fn products_are_picked(m: Degree, images: [u64], n: Int, a: u64, width: Int) {
  require 0 <= width <= m, every i in 0..m { nth(images, i) == x_to(m, i + n) }
  claim pick(images, a, width) == times(m, first_bits(a, width), x_to(m, n))

  if width > 0 {
    i = width - 1
    products_are_picked(m, images, n, a, i)
    vectors.one_more_bit(a, i)
    fields.x_to_small(m, i)
    fields.x_to_sum(m, i, n)
    ring.distributes(m, x_to(m, n), first_bits(a, i), unit(i))
  }
}

proof fn symbol_has_the_items(m: Degree, s: [u64], i: Int, count: Int) {
  spec value = times(m, nth(s, 0), x_to(m, -i))

  require all_fit(s, m),
    every j in 1..count {
      times(m, nth(s, j), raised(m, x_to(m, -i), j - 1)) == nth(s, j - 1)
    }

  claim every j in 0..count { share(m, x_to(m, i), value, j) == nth(s, j) }

  polynomials.shift_is_undone(m, nth(s, 0), i)
  if count > 1 {
    j = count - 2
    symbol_has_the_items(m, s, i, count - 1)
    pairs.next_share(m, x_to(m, i), value, j)
    fields.x_to_is_not_zero(m, i)
    ring.raised_multiplies(m, x_to(m, i), x_to(m, -i), j)
    fields.divides(m, nth(s, j + 1), raised(m, x_to(m, i), j), raised(m, x_to(m, -i), j))
  }
}

proof fn bit_has_the_items(m: Degree, s: [u64], b: Int, count: Int) {
  spec locator = times(m, nth(s, 0), x_to(m, -b))

  require all_fit(s, m),
    every j in 1..count { times(m, nth(s, j), x_to(m, b)) == square(m, nth(s, j - 1)) }

  claim every j in 0..count { share(m, locator, x_to(m, b), j) == nth(s, j) }

  polynomials.shift_is_undone(m, nth(s, 0), b)
  ring.commutes(m, locator, x_to(m, b))
  if count > 1 {
    j = count - 2
    bit_has_the_items(m, s, b, count - 1)
    pairs.next_share(m, locator, x_to(m, b), j)
    fields.x_to_is_not_zero(m, b)
    fields.cancels_right(m, share(m, locator, x_to(m, b), j + 1), nth(s, j + 1), x_to(m, b))
  }
}
