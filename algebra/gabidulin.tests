import random { Rng }
import ../helpers/draws { any_error }
import ../helpers/plain

// Fills in a word's checks, from the data that comes before them.
fn Gabidulin.encode(self, edit word: [u64]) {
  data_count = @length - 2 * @strength
  @write_checks(word[..data_count], edit word[data_count..])
}

fn any_codeword(code: Gabidulin, edit rng: Rng) -> List<u64> {
  var word = List.filled_by(code.length, _ => plain.low_bits(rng.next(), code.field.degree))
  code.encode(edit word)
  word
}

test "encoding keeps the data and meets the code's equations, in every field" {
  var rng = random.new(1)
  for degree in 3..=64 {
    length = rng.between(3, degree)
    strength = rng.between(1, min((length - 1) / 2, 5))
    data = List.filled_by(length, _ => plain.low_bits(rng.next(), degree))
    var word = copy data
    Gabidulin.new(degree, length, strength).encode(edit word)
    expect word[..length - 2 * strength] == data[..length - 2 * strength]
    expect plain.is_codeword(degree, strength, word)
  }
}

test "the strongest code meets its equations" {
  var rng = random.new(1)
  expect plain.is_codeword(64, 31, any_codeword(Gabidulin.new(64, 64, 31), edit rng))
}

// The code is linear, so the difference of two codewords is another.
test "every codeword but 0 has a rank of more than twice the strength" {
  (degree, length, strength) =
    each((3, 3, 1), (4, 4, 1), (5, 4, 1), (5, 5, 2), (6, 6, 2), (8, 7, 3))
  code = Gabidulin.new(degree, length, strength)
  for number in 1..1 << (degree * (length - 2 * strength)) {
    var word = List.filled_by(length, i => plain.low_bits(u64(number) >> (degree * i), degree))
    code.encode(edit word)
    expect plain.rank(word) > 2 * strength
  }
}

fn check_finds_errors(code: Gabidulin, edit rng: Rng) {
  for rank in 0..=code.strength {
    error = any_error(code.field.degree, code.length, rank, edit rng)
    var found = List.filled(code.length, u64(0))
    diagnosis = code.diagnose(plain.xor(any_codeword(code, edit rng), error), edit found)
    expect diagnosis == if plain.rank(error) == 0 { Diagnosis.sound } else { :correctable }
    expect found == error
  }
}

test "an error of any rank up to the strength is found, in every field" {
  var rng = random.new(2)
  for degree in 3..=64 {
    length = rng.between(3, degree)
    code = Gabidulin.new(degree, length, rng.between(1, min((length - 1) / 2, 6)))
    for _ in 0..4 { check_finds_errors(code, edit rng) }
  }
}

test "the strongest code finds errors of every rank" {
  var rng = random.new(3)
  check_finds_errors(Gabidulin.new(64, 64, 31), edit rng)
}

// A diagnosis depends only on the syndrome, and each syndrome comes from one word whose data is 0.
// If every error that's found is right, and as many are found as there are, none is ever missed.
test "every syndrome of a small code gets the right diagnosis" {
  (degree, length) = each((3, 3), (4, 3), (4, 4), (5, 4), (6, 6))
  code = Gabidulin.new(degree, length, 1)
  var corrected = 0
  for number in 1..1 << (2 * degree) {
    var word = List.filled(length, u64(0)), error = List.filled(length, u64(0))
    word[length - 2] = plain.low_bits(u64(number), degree)
    word[length - 1] = u64(number) >> degree
    diagnosis = code.diagnose(word, edit error)
    expect diagnosis != :sound
    if diagnosis is :correctable {
      expect plain.rank(error) == 1 and plain.is_codeword(degree, 1, plain.xor(word, error))
      corrected += 1
    }
  }

  // An error of rank 1 is the outer product of two vectors that aren't 0.
  expect corrected == ((1 << length) - 1) * ((1 << degree) - 1)
}

test "whatever the word, a correction has a low rank and leaves a codeword" {
  (degree, length, strength) = each((5, 5, 2), (6, 5, 2), (7, 7, 3), (20, 20, 2), (64, 9, 4))
  code = Gabidulin.new(degree, length, strength)
  var rng = random.new(4)
  for _ in 0..500 {
    word = any_error(degree, length, rng.between(strength + 1, length), edit rng)
    var error = List.filled(length, u64(0))
    if code.diagnose(word, edit error) is :hopeless {
      expect plain.rank(word) > strength and error.all(symbol => symbol == 0)
    } else {
      expect plain.rank(error) <= strength
      expect plain.is_codeword(degree, strength, plain.xor(word, error))
    }
  }
}
