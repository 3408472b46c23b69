import random
import ../helpers/plain

test "products in GF(8), worked by hand" {
  // The modulus is x^3 + x + 1.
  field = Field.new(3)
  expect field.multiply(0b010, 0b100) == 0b011
  expect field.square(0b111) == 0b011
  expect field.inverse(0b010) == 0b101
}

fn check_product(field: Field, a: u64, b: u64) {
  expected = plain.multiply(field.degree, a, b)
  expect field.multiply(a, b) == expected
  check_width<63>(field, a, b, expected)
  if field.degree <= 32 { check_width<32>(field, a, b, expected) }
  if field.degree == 64 { check_width<64>(field, a, b, expected) }
}

fn check_width<bits>(field: Field, a: u64, b: u64, expected: u64) {
  expect field.product<bits>(a, b) == expected
  if a == b { expect field.squared<bits>(a) == expected }
}

test "every field agrees with multiplying a bit at a time" {
  var rng = random.new(1)
  for degree in 3..=64 {
    field = Field.new(degree)

    // Elements with every bit set make the most carries.
    var elements: List<u64> = [0, 1, field.mask, u64(1) << (degree - 1)]
    for _ in 0..12 { elements.push(plain.low_bits(rng.next(), degree)) }
    for a in elements {
      expect field.times_x(a) == plain.multiply(degree, a, 2)
      expect field.square(a) == plain.multiply(degree, a, a)
      if a != 0 { expect plain.multiply(degree, a, field.inverse(a)) == 1 }
      for b in elements { check_product(field, a, b) }
    }
  }
}

// This is Berlekamp's test. If m squarings bring x back, the modulus has no repeated factor, and if
// only 0 and 1 are their own squares, it has just one factor.
test "every modulus is irreducible" {
  for degree in 3..=64 {
    field = Field.new(degree)
    var power: u64 = 2
    for _ in 0..degree { power = field.square(power) }
    expect power == 2

    moved = List.filled_by(degree, i => field.square(u64(1) << i) ^ (u64(1) << i))
    expect plain.rank(moved) == degree - 1
  }
}

// Otherwise some elements would have no logarithm.
test "x generates every field that has tables" {
  for degree in 3..=max_tabled_degree {
    field = Field.new(degree)
    expect field.powers.count(power => power == 1) == 2
  }
}

test "logarithms wrap around the order" {
  field = Field.new(each(3, 5, 8))
  order = field.order()
  for log in 1 - 4 * order..=(order - 3) * order {
    expect field.wrap(log) == (log - 1).floor_mod(order) + 1
  }

  for log in 1..=order { expect field.wrap(2 * field.halve(log)) == log }
}
