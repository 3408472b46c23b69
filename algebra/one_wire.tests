import random
import ../helpers/plain

fn WireFinder.find_in(self, field: Field, syndrome: Lanes) -> (u64, u64)? {
  @find<63>(field, syndrome, lanes_of(j => field.square(syndrome[j])))
}

test "each wire is recognized, unless any item of the syndrome is off" {
  (degree, length, strength) = each((20, 20, 2), (32, 16, 3), (64, 16, 2), (64, 64, 4))
  field = Field.new(degree)
  finder = WireFinder.new(field, length, 2 * strength)
  var rng = random.new(1)
  for wire in 0..length + degree {
    made = if wire < length {
      (u64(1) << wire, plain.low_bits(rng.next() | 3, degree))
    } else {
      (plain.low_bits(rng.next() | 3, length), u64(1) << (wire - length))
    }

    var syndrome =
      plain.syndrome(degree, strength, plain.sum_of_products(length, [made.0], [made.1]))
    expect finder.find_in(field, syndrome) == made
    syndrome[wire % (2 * strength)] ^= 1
    expect finder.find_in(field, syndrome) is none
  }
}

test "a bit isn't blamed in symbols that the word doesn't have" {
  field = Field.new(64)
  syndrome = plain.syndrome(64, 2, plain.sum_of_products(17, [0x1_2345], [1 << 9]))
  expect WireFinder.new(field, 17, 4).find_in(field, syndrome) == (0x1_2345, 1 << 9)
  expect WireFinder.new(field, 16, 4).find_in(field, syndrome) is none
}
