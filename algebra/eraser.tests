import random
import ../helpers/plain
import ../theory/ring { Degree }

test "just the words within the mask are erased" {
  field = Field.new(6)
  for mask in 0..64 {
    var points = List.filled_by(64, word => u64(word))
    Eraser.new(field, u64(mask)).apply(field, edit points)
    for word, point in points { expect (point == 0) == (word & ~mask == 0) }
  }
}

test "a syndrome follows its error's locators and values" (degree: Degree, seed: Int) {
  var rng = random.new(seed)
  field = Field.new(degree)
  eraser = Eraser.new(field, rng.next() & rng.next() & field.mask)
  locators = List.filled_by(3, _ => rng.next() & field.mask)
  values = List.filled_by(3, _ => rng.next() & field.mask)
  syndrome = plain.moore_sums(degree, locators, values, eraser.count + 4)

  var sums = copy syndrome, erased = copy locators
  eraser.apply_to_locators(field, edit sums)
  eraser.apply(field, edit erased)
  expect sums[..4] == plain.moore_sums(degree, erased, values, 4)

  (sums, erased) = (syndrome, values)
  eraser.apply_to_values(field, edit sums)
  eraser.apply(field, edit erased)
  expect sums[..4] == plain.moore_sums(degree, locators, erased, sums.size)[eraser.count..]
}
