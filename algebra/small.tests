import random
import ./gabidulin { Gabidulin }
import ../helpers/draws { any_error }
import ../helpers/plain

fn check_same_diagnosis(code: Small, general: Gabidulin, word: [u64]) {
  var error = Error {}, expected = List.filled(word.size, u64(0))
  diagnosis = code.diagnose(word, edit error)
  expect diagnosis == general.diagnose(word, edit expected)
  if diagnosis is :correctable {
    expect plain.sum_of_products(word.size, error.locators, error.values[..error.rank]) == expected
  }
}

test "every field gets the general code's checks and errors" {
  strength = each(1..=max_strength)
  var rng = random.new(1)
  for degree in 2 * strength + 1..=max_degree {
    length = rng.between(2 * strength + 1, degree)
    (code, general) = (Small.new(degree, length, strength), Gabidulin.new(degree, length, strength))
    for trial in 0..40 {
      word = any_error(degree, length, trial % 4, edit rng)
      check_same_diagnosis(code, general, word)

      data = word[..length - 2 * strength]
      var checks = List.filled(2 * strength, u64(0)), expected = copy word[data.size..]
      code.write_checks(data, edit checks)
      general.write_checks(data, edit expected)
      expect checks == expected
    }
  }
}

// Scaling a word only scales its error, so one whose last check is 0 or 1 stands for all the rest.
test "every kind of syndrome of the smallest code of strength 2" {
  (code, general) = (Small.new(5, 5, 2), Gabidulin.new(5, 5, 2))
  last = u64(each(0, 1))
  for number in 0..1 << 15 {
    checks = u64(number)
    check_same_diagnosis(code, general, [0, checks & 31, (checks >> 5) & 31, checks >> 10, last])
  }
}
