// Finds a linearized polynomial's value at each power of x.

import ../grid/words { Lanes, lanes_of }
import ../theory/encoding { column_sum }
import ../theory/recurrences { rising_value }
import ../theory/ring { Degree, raised }
import ../theory/vectors { nth, unit }
import ./degree64
import ./field { Field }
import ./matrix { Matrix }

// Item (j, i) is (x^i)^(2^j). It has no rows in GF(2^64), where shifts are quicker.
pub type Evaluator { powers: Matrix }
  claim @powers.columns == @powers.degree and are_conjugates(@powers.degree, @powers.entries)

// Whether it has what it needs for terms below z^(2^term_count).
pub spec fn Evaluator.is_for(self, m: Degree, term_count: Int) -> Bool {
  @powers.degree == m and (m == 64 or term_count <= @powers.rows)
}

spec fn are_conjugates(m: Degree, entries: [List<u64>]) -> Bool {
  opaque

  every j in 0..entries.size {
    every i in 0..m { nth(entries[j], i) == raised(m, unit(i), j) }
  }
}

// It's for terms below z^(2^term_count). In GF(2^64) it always goes up to z^(2^4).
pub fn Evaluator.new(field: Field, term_count: Size) -> Evaluator {
  require term_count <= 64
  claim result.is_for(field.degree, term_count)

  rows = if field.degree == 64 { 0 } else { term_count }
  powers = List.filled_by(rows, j => field.raised_bits(field.degree, j))
  Evaluator { powers: Matrix.new(field, field.degree, powers) }
}

// Sets images[i], for at least each i below `length`, to the sum over j below `count` of
// terms[j] * (x^i)^(2^(first + j)). `bits` is as for a field's product, and has to be 64 in
// GF(2^64).
pub inline fn Evaluator.evaluate<bits>(
  self,
  field: Field,
  terms: Lanes,
  first: Size,
  count: Size,
  length: Size,
  edit images: [u64; 64],
) {
  require first + count <= if bits == 64 { 5 } else { 8 }, length <= 64
  proved require @is_for(field.degree, first + count) and (bits == 64) == (field.degree == 64)
  proved require length <= field.degree
  claim every i in 0..length {
    images[i] == rising_value(field.degree, terms, count, first, unit(i))
  }

  claim never panics

  if bits == 64 {
    moved = lanes_of(j => terms[Int((u64(j) -% u64(first)) % 8)])
    padded = lanes_of(j => if first <= j and j < first + count { moved[j] } else { 0 })

    prove every i in 0..length {
      rising_value(64, padded, max(first + count, 3), 0, unit(i))
        == rising_value(64, terms, count, first, unit(i))
    } by {
      padding_adds_nothing(terms, padded, first, count, unit(i), max(first + count, 3))
    }

    return match first + count {
      5 => degree64.evaluate<5>(padded, length, edit images)
      4 => degree64.evaluate<4>(padded, length, edit images)
      else => degree64.evaluate<3>(padded, length, edit images)
    }
  }

  prove every i in 0..length {
    column_sum(field.degree, @powers.entries, first, terms[..count], i, count)
      == rising_value(field.degree, terms, count, first, unit(i))
  } by {
    table_finds_values(field.degree, @powers.entries, first, terms, terms[..count], i, count)
  }

  @by_table(field, terms[..count], first, length, edit images)
}

simd fn Evaluator.by_table(
  self,
  field: Field,
  terms: [u64],
  first: Size,
  length: Size,
  edit images: [u64; 64],
) {
  require length <= 64
  proved require length <= field.degree == @powers.degree and first + terms.size <= @powers.rows
  claim every i in 0..length {
    images[i] == column_sum(field.degree, @powers.entries, first, terms, i, terms.size)
  }

  for block in 0..(length + 7) / 8 {
    invariant every i in 0..8 * block {
      images[i] == column_sum(field.degree, @powers.entries, first, terms, i, terms.size)
    }

    words.set_block(edit images, block, @powers.multiply_band(field, terms, block, first))
  }
}

proof fn padding_adds_nothing(
  terms: [u64],
  padded: [u64],
  first: Int,
  count: Int,
  z: u64,
  done: Int,
) {
  require first >= 0, count >= 0
  require every j in 0..done {
    nth(padded, j) == if first <= j < first + count { nth(terms, j - first) } else { 0 }
  }

  claim rising_value(64, padded, done, 0, z)
    == rising_value(64, terms, min(done - first, count), first, z)

  if done > 0 {
    padding_adds_nothing(terms, padded, first, count, z, done - 1)
  }
}

proof fn table_finds_values(
  m: Degree,
  entries: [List<u64>],
  first: Int,
  terms: [u64],
  vector: [u64],
  i: Int,
  count: Int,
) {
  require are_conjugates(m, entries), 0 <= i < m, first >= 0, first + count <= entries.size
  require every j in 0..count { nth(vector, j) == nth(terms, j) }
  claim column_sum(m, entries, first, vector, i, count)
    == rising_value(m, terms, count, first, unit(i))

  if count > 0 {
    table_finds_values(m, entries, first, terms, vector, i, count - 1)
  }
}
