import random
import ../theory/ring { Degree }
import ../helpers/plain

type Count = Int where 1 <= it <= 20

test "the values are recovered from their sums" (degree: Degree, wanted: Count, seed: Int) {
  var rng = random.new(seed), locators = List<u64>()
  count = min(wanted, degree)
  while locators.size < count {
    locators.push(plain.low_bits(rng.next(), degree))
    if plain.rank(locators) < locators.size { _ = locators.pop() }
  }

  values = List.filled_by(count, _ => plain.low_bits(rng.next(), degree))
  var found = List.filled(count, u64(0))
  solve(Field.new(degree), locators, plain.moore_sums(degree, locators, values, count), edit found)
  expect found == values
}
