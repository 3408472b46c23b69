// Finds a linearized polynomial's value at each power of x.

import ../grid/words { Lanes, lanes_of }
import ./degree64
import ./field { Field, long_product }

// In GF(2^64), shifts can reach z^(2^4). In other fields, the table goes up to z^(2^7).
const max_powers = 8

// For each block of eight i, (x^i)^(2^j) for each j. It's empty in GF(2^64).
pub type Evaluator { blocks: List<[Lanes; max_powers]> }

pub fn Evaluator.new(field: Field) -> Evaluator {
  if field.degree == 64 { return Evaluator { blocks: [] } }

  var blocks = List.filled((field.degree + 7) / 8, [[u64(0); 8]; max_powers])
  for i in 0..field.degree {
    var power = u64(1) << i
    for edit powers in blocks[i / 8] {
      powers[i % 8] = power
      power = field.square(power)
    }
  }

  Evaluator { blocks }
}

// Sets images[i], for at least each i below `length`, to the sum over j below `count` of
// terms[j] * (x^i)^(2^(first + j)). `bits` is as for a field's product, and has to be 64 in
// GF(2^64).
pub inline fn Evaluator.evaluate<bits>(
  self,
  field: Field,
  terms: Lanes,
  first: Size,
  count: Size,
  length: Size,
  edit images: [u64; 64],
) {
  require first + count <= if bits == 64 { 5 } else { max_powers }, length <= 64

  if bits == 64 {
    moved = lanes_of(j => terms[Int((u64(j) -% u64(first)) % 8)])
    padded = lanes_of(j => if first <= j and j < first + count { moved[j] } else { 0 })
    return match first + count {
      5 => degree64.evaluate<5>(padded, length, edit images)
      4 => degree64.evaluate<4>(padded, length, edit images)
      else => degree64.evaluate<3>(padded, length, edit images)
    }
  }

  for block in 0..(length + 7) / 8 {
    var highs = [u64(0); 8], lows = [u64(0); 8]
    for j in 0..count {
      (term, powers) = (terms[j], @blocks[block][first + j])
      for k in 0..8 {
        (high, low) = long_product<bits>(term, powers[k])
        highs[k] ^= high
        lows[k] ^= low
      }
    }

    words.set_block(edit images, block, lanes_of(k => field.reduce<bits>(highs[k], lows[k])))
  }
}
