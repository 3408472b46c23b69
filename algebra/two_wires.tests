import random
import ../helpers/draws { any_wires }
import ../helpers/faults { wrong_bits }
import ../helpers/plain

type Setup { field: Field, evaluator: Evaluator, finder: PairFinder }

fn Setup.new(degree: Int, length: Int) -> Setup {
  field = Field.new(degree)
  Setup { evaluator: Evaluator.new(field, 4), finder: PairFinder.new(field, length), field }
}

fn Setup.find(self, syndrome: Lanes) -> List<u64>? {
  squares = lanes_of(j => @field.square(syndrome[j]))
  found = if @field.degree == 64 {
    @finder.find<64>(@field, @evaluator, syndrome, squares)
  } else {
    @finder.find<63>(@field, @evaluator, syndrome, squares)
  }

  Pair { locators, values } = try found
  plain.sum_of_products(@finder.length, [locators.0, locators.1], [values.0, values.1])
}

test "two noisy wires are recognized, unless any item of the syndrome is off" {
  (degree, length) = each((20, 20), (32, 16), (64, 16), (64, 64))
  setup = Setup.new(degree, length)
  var rng = random.new(1)
  for trial in 0..100 {
    made = wrong_bits(length, degree, any_wires(length, degree, 2, edit rng), :noisy, edit rng)
    var syndrome = plain.syndrome(degree, 2, made)
    expect setup.find(syndrome) == made
    syndrome[trial % 4] ^= 1
    expect setup.find(syndrome) is none
  }
}

// In so small a field, most polynomials have a power of x for a root by chance.
test "whatever is found has the syndrome" {
  (degree, length) = each((5, 5), (6, 5), (7, 7))
  setup = Setup.new(degree, length)
  var rng = random.new(2), finds = 0
  for _ in 0..3000 {
    syndrome = lanes_of(j => if j < 4 { plain.low_bits(rng.next(), degree) } else { 0 })
    found = setup.find(syndrome) else continue
    expect plain.syndrome(degree, 2, found) == syndrome and plain.rank(found) == 2
    finds += 1
  }

  expect finds > 0
}

// z^2 + z and the map are both linear, so the powers of x stand for every z.
test "every quadratic that has a root is solved, in every field" {
  for degree in 3..65 {
    field = Field.new(degree)
    map = quadratic_root_map(field)
    for i in 0..degree {
      z = u64(1) << i
      root = map.apply<64>(field.square(z) ^ z)
      expect root == z or root == z ^ 1
    }
  }
}
