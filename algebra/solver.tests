import random { Rng }
import ../helpers/draws { any_error }
import ../helpers/plain

// Within the strength, only one error has each syndrome, so it's the one that was made.
fn check_solves(degree: Int, length: Int, strength: Rank, trials: Int, edit rng: Rng) {
  field = Field.new(degree)
  solver = Solver.new(field, length, strength)
  for trial in 0..trials {
    made = any_error(degree, length, 1 + trial % (strength + 2), edit rng)
    syndrome = plain.syndrome(degree, strength, made)
    if syndrome.all(item => item == 0) { continue }

    var error = Error {}
    if solver.solve(field, syndrome, edit error) {
      found = plain.sum_of_products(length, error.locators, error.values)
      expect plain.rank(found) == error.rank and error.rank <= strength
      expect plain.syndrome(degree, strength, found) == syndrome
    } else {
      expect plain.rank(made) > strength
    }
  }
}

test "an error of any rank up to the strength is found, in every field" {
  strength = each(1..=max_rank)
  var rng = random.new(1)
  for degree in 2 * strength + 1..=64 {
    check_solves(degree, rng.between(2 * strength + 1, degree), strength, strength + 2, edit rng)
  }
}

test "the smallest fields, where minors are often 0" {
  strength = each(1..=max_rank)
  var rng = random.new(2)
  check_solves(2 * strength + each(1, 2), 2 * strength + 1, strength, 500, edit rng)
}

test "a syndrome is refused if just one item is off from that of a lower rank" {
  (strength, rank) = each((2, 1), (3, 1), (3, 2), (4, 1), (4, 2), (4, 3))
  field = Field.new(each(32, 50, 64))
  locators: [u64; 3] = each([0x123, 0x456, 0x789], [0x2, 0x40, 0x800])
  made = plain.sum_of_products(12, locators, [u64(0xbeef), 0x1234_5678, 7].first_items(rank))
  for item in 0..2 * strength {
    var syndrome = plain.syndrome(field.degree, strength, made), error = Error {}
    syndrome[item] ^= 0x9e37_79b9
    expect not Solver.new(field, 12, strength).solve(field, syndrome, edit error)
  }
}
