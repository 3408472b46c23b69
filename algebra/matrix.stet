// A constant matrix over a field, laid out so that multiplying a vector by it takes no general
// multiplications. It keeps each row's products with the 16 elements of degree under 4, so a
// vector's item is applied with one lookup for each four bits, to a band of eight columns at once.

part proofs/matrix

import ../grid/words { Lane, Lanes, lanes_of }
import ../theory/encoding { column_sum, is_matrix }
import ../theory/fields { x_to }
import ../theory/polynomials { is_reducible, residue, wide_residue }
import ../theory/ring { Degree, times }
import ../theory/vectors { all_fit, first_bits, fits, nth }
import ./field { Field }

pub type Side = Int where 0 <= it <= 64

// The 16 multiples of one row in one band, each of which is eight words.
type Multiples = [u64; 16 * 8]

// The table has the first band of every row, then the second, and so on.
pub type Matrix {
  pub readonly rows: Side,
  pub readonly columns: Side,
  table: List<Multiples>,
  pub readonly degree: ProofOnly<Degree>,
  pub readonly entries: ProofOnly<List<List<u64>>>,
} where table.size == rows * ((columns + 7) / 8)
  claim @entries.size == @rows and is_table_of(@degree, @table, @entries, (@columns + 7) / 8)

pub spec fn Matrix.has_size(self, degree: Degree, rows: Int, columns: Int) -> Bool {
  @degree == degree and @rows == rows and @columns == columns
}

// `entries` has a list for each row.
pub fn Matrix.new(field: Field, columns: Side, entries: [List<u64>]) -> Matrix {
  require entries.size <= 64
  proved require is_matrix(field.degree, entries, columns)
  claim result.rows == entries.size and result.columns == columns
  claim result.degree == field.degree and result.entries == entries

  var table = List<Multiples>()
  table.reserve(entries.size * ((columns + 7) / 8))
  for band in 0..(columns + 7) / 8 {
    invariant table.size == band * entries.size and is_table_of(field.degree, table, entries, band)

    spec before = table
    for row in 0..entries.size {
      invariant table.size == before.size + row and table[..before.size] == before
      invariant every r in 0..row {
        is_band(field.degree, table[before.size + r], entries[r], band)
      }

      table.push(multiples_of(field, entries[row], band))
    }
  }

  Matrix {
    rows: entries.size,
    columns,
    table,
    degree: proof_only(field.degree),
    entries: proof_only(entries),
  }
}

inline fn multiples_of(field: Field, row: [u64], band: Size) -> Multiples {
  spec m = field.degree
  proved require all_fit(row, m)
  claim is_band(m, result, row, band)

  values = lanes_of(k => row.get(8 * band + k) else 0)
  var multiples = [u64(0); 16 * 8]
  prove residue(m, 0) == 0 and residue(m, 1) == 1
  for nibble in 1..16 {
    for k in 0..8 {
      invariant every at in 0..8 * nibble + k {
        multiples[at] == times(m, residue(m, u64(at / 8)), values[at % 8])
      }

      proof next_multiple(m, u64(nibble), values[k])
      prove multiples[nibble / 2 * 8 + k] == times(m, residue(m, u64(nibble) >> 1), values[k])
      twice = field.times_x(multiples[nibble / 2 * 8 + k])
      multiples[nibble * 8 + k] = if nibble % 2 == 1 { twice ^ values[k] } else { twice }
    }
  }

  prove every k in 0..8 { multiples[8 + k] == values[k] } by { ring.times_one(m, values[k]) }
  multiples
}

// Sets `product` to the sum of each item of `vector` times its row. A short vector leaves out the
// last rows. An item's bits beyond the field's degree are ignored.
pub simd fn Matrix.multiply(self, field: Field, vector: [u64], edit product: [u64]) {
  require vector.size <= @rows, product.size == @columns
  proved require field.degree == @degree
  claim every j in 0..@columns {
    product[j] == column_sum(@degree, @entries, 0, vector, j, vector.size)
  }

  claim never panics

  for band in 0..(@columns + 7) / 8 {
    sums = @multiply_band(field, vector, band)
    words.copy_first(sums, edit product[8 * band..min(8 * band + 8, product.size)])
  }
}

// Returns eight items of that product, with zeros after its last. The vector's items may be for the
// rows from `first_row` on.
pub inline fn Matrix.multiply_band(
  self,
  field: Field,
  vector: [u64],
  band: Size = 0,
  first_row: Size = 0,
) -> Lanes {
  require first_row + vector.size <= @rows, 8 * band < @columns
  proved require field.degree == @degree
  claim every k in 0..8 {
    result[k] == column_sum(@degree, @entries, first_row, vector, 8 * band + k, vector.size)
  }

  claim never panics

  prove has_band(@degree, @table, band * @entries.size, @entries, band)
  table = @table[band * @rows + first_row..][..vector.size]
  spec places = (@degree + 15) / 16 * 4
  prove every k in 0..8 {
    partial_sum(@degree, table, vector, k, places, table.size)
      == column_sum(@degree, @entries, first_row, vector, 8 * band + k, vector.size)
  } by {
    all_places_make_the_sum(
      @degree, table, vector, k, places, @entries, first_row, band, table.size,
    )
  }

  match field.degree {
    3..=16 => sum_multiples<32, 4, 1>(field, table, vector)
    17..=32 => sum_multiples<32, 8, 1>(field, table, vector)
    33..=48 => sum_multiples<63, 4, 3>(field, table, vector)
    64 => sum_multiples<64, 8, 2>(field, table, vector)
    else => sum_multiples<63, 4, 4>(field, table, vector)
  }
}

// Each pass over the vector sums the multiples for several places of four bits, and then shifts
// each sum to its place.
inline fn sum_multiples<bits, places, passes>(
  field: Field,
  table: [Multiples],
  vector: [u64],
) -> Lanes {
  spec m = field.degree
  require table.size == vector.size
  proved require has_multiples(m, table) and field.suits(bits)
  claim every k in 0..8 {
    result[k] == partial_sum(m, table, vector, k, places * passes, table.size)
  }

  var high = [u64(0); 8], low = [u64(0); 8]
  prove every k in 0..8 { is_partial(m, table, vector, k, 0, 0, 0) } by {
    starts_at_zero(m, table, vector, k)
  }

  for pass in 0..passes {
    var sums = [[u64(0); 8]; places]
    for i, multiples in table {
      invariant every place in 0..places {
        every k in 0..8 {
          sums[place][k] == place_sum(m, table, vector, k, places * pass + place, i)
        }
      }

      add_lookups<places>(field, multiples, vector[i], places * pass, edit sums)
    }

    for place in 0..places {
      spec done = places * pass + place

      shift = 4 * (places * pass + place)
      for k in 0..8 {
        invariant every l in 0..8 {
          is_partial(m, table, vector, l, done + Int(l < k), high[l], low[l])
        }

        proof words_gain_a_place(m, table, vector, k, done, high[k], low[k])
        high[k] ^= sums[place][k] >> (63 - shift) >> 1
        low[k] ^= sums[place][k] <<% shift
      }
    }
  }

  lanes_of(k => field.reduce<bits>(high[k], low[k]))
}

inline fn add_lookups<places>(
  field: Field,
  multiples: Multiples,
  item: u64,
  first_place: Size,
  edit sums: [Lanes; places],
) {
  require first_place + places <= 16
  claim every place in 0..places {
    every k in 0..8 {
      sums[place][k]
        == (old sums)[place][k]
          ^ multiples[8 * Int(nibble_of(field.degree, item, first_place + place)) + k]
    }
  }

  rest = (item & field.mask) >> (4 * first_place)
  proof vectors.first_bits_by_mask(item, field.degree)
  for place in 0..places {
    invariant every later in place..places { sums[later] == (old sums)[later] }
    invariant every done in 0..place {
      every k in 0..8 {
        sums[done][k]
          == (old sums)[done][k]
            ^ multiples[8 * Int(nibble_of(field.degree, item, first_place + done)) + k]
      }
    }

    // This is 8 times the nibble, in two instructions.
    at = Int(rest.rotate_right(4 * place + 61) & 0x78)
    proof rotation_finds_the_nibble(item & field.mask, first_place, place)
    prove at == 8 * Int(nibble_of(field.degree, item, first_place + place))
    for k in 0..8 { sums[place][k] ^= multiples[at + k] }
  }
}
