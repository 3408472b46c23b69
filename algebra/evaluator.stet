// Finds a linearized polynomial's value at each power of x.

import ../grid/words { Lanes, lanes_of }
import ./degree64
import ./field { Field }
import ./gabidulin { conjugates }
import ./matrix { Matrix }

// Item (j, i) is (x^i)^(2^j). It has no rows in GF(2^64), where shifts are quicker.
pub type Evaluator { powers: Matrix }

// It's for terms below z^(2^term_count). In GF(2^64) it always goes up to z^(2^4).
pub fn Evaluator.new(field: Field, term_count: Size) -> Evaluator {
  rows = if field.degree == 64 { 0 } else { term_count }
  Evaluator { powers: Matrix.new(field, field.degree, conjugates(field, field.degree, rows)) }
}

// Sets images[i], for at least each i below `length`, to the sum over j below `count` of
// terms[j] * (x^i)^(2^(first + j)). `bits` is as for a field's product, and has to be 64 in
// GF(2^64).
pub inline fn Evaluator.evaluate<bits>(
  self,
  field: Field,
  terms: Lanes,
  first: Size,
  count: Size,
  length: Size,
  edit images: [u64; 64],
) {
  require first + count <= if bits == 64 { 5 } else { 8 }, length <= 64

  if bits == 64 {
    moved = lanes_of(j => terms[Int((u64(j) -% u64(first)) % 8)])
    padded = lanes_of(j => if first <= j and j < first + count { moved[j] } else { 0 })
    return match first + count {
      5 => degree64.evaluate<5>(padded, length, edit images)
      4 => degree64.evaluate<4>(padded, length, edit images)
      else => degree64.evaluate<3>(padded, length, edit images)
    }
  }

  @by_table(field, terms[..count], first, length, edit images)
}

simd fn Evaluator.by_table(
  self,
  field: Field,
  terms: [u64],
  first: Size,
  length: Size,
  edit images: [u64; 64],
) {
  require length <= 64

  for block in 0..(length + 7) / 8 {
    words.set_block(edit images, block, @powers.multiply_band(field, terms, block, first))
  }
}
