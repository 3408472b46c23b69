import random
import ../helpers/plain

test "a word of every length has the plain syndrome" {
  strength = each(1..=4)
  var rng = random.new(1)
  for length in 0..=64 {
    word = List.filled_by(length, _ => rng.next())
    expect syndrome(word, 2 * strength) == plain.syndrome(64, strength, word)
  }
}

test "a polynomial has its plain value at each power of x" (terms: Lanes) {
  var images = [u64(0); 64]
  evaluate<5>(terms, 64, edit images)
  for i, image in images {
    var power = u64(1) << i, sum: u64 = 0
    for term in terms[..5] {
      sum ^= plain.multiply(64, term, power)
      power = plain.multiply(64, power, power)
    }

    expect image == sum
  }
}
