// Slow and obvious versions of what the package computes. They call none of its code.

// The modulus of each degree from 3 up, without its top term.
const moduli: [u64; 62] = [
  0x3, 0x3, 0x5, 0x3, 0x3, 0x1d, 0x11, 0x9, 0x5, 0x53, 0x1b, 0x2b,
  0x3, 0x2d, 0x9, 0x81, 0x27, 0x9, 0x5, 0x3, 0x21, 0x1b, 0x9, 0x47,
  0x27, 0x9, 0x5, 0x53, 0x9, 0xc5, 0x2001, 0x119, 0x5, 0x801, 0x53, 0x63,
  0x11, 0x39, 0x9, 0x99, 0x59, 0x65, 0x1b, 0x1c1, 0x21, 0x291, 0x201, 0x1d,
  0x4b, 0x9, 0x47, 0x149, 0x1000001, 0x95, 0x81, 0x80001, 0x95, 0x3, 0x27, 0x69,
  0x3, 0x1b,
]

pub fn bit(word: u64, at: Int) -> Bool { (word >> at) & 1 == 1 }

pub fn low_bits(word: u64, count: Int) -> u64 {
  if count == 64 { word } else { word % (u64(1) << count) }
}

// Multiplies in GF(2^degree), a bit at a time.
pub fn multiply(degree: Int, a: u64, b: u64) -> u64 {
  var product: u64 = 0
  for at in reverse 0..degree {
    overflows = bit(product, degree - 1)
    product = low_bits(product <<% 1, degree)
    if overflows { product ^= moduli[degree - 3] }
    if bit(b, at) { product ^= a }
  }

  product
}

// The rank of a matrix of bits, with one word for each row.
pub fn rank(matrix: [u64]) -> Int {
  var basis = List<u64>()
  for row in matrix {
    var rest = row
    for vector in basis { rest = min(rest, rest ^ vector) }
    if rest != 0 { basis.push(rest) }
  }

  basis.size
}

// For each j below `count`, the sum over l of values[l] * locators[l]^(2^j).
pub fn moore_sums(degree: Int, locators: [u64], values: [u64], count: Size) -> List<u64> {
  var sums = List.filled(count, u64(0))
  for l, value in values {
    var power = locators[l]
    for edit sum in sums {
      sum ^= multiply(degree, value, power)
      power = multiply(degree, power, power)
    }
  }

  sums
}

// A word's syndrome has two items for each unit of strength, and then zeros.
pub fn syndrome(degree: Int, strength: Int, word: [u64]) -> [u64; 8] {
  var items = [u64(0); 8]
  locators = List.filled_by(word.size, i => u64(1) << i)
  items[..2 * strength].copy_from(moore_sums(degree, locators, word, 2 * strength))
  items
}

// Whether a word meets the equations that define the Gabidulin code.
pub fn is_codeword(degree: Int, strength: Int, word: [u64]) -> Bool {
  locators = List.filled_by(word.size, i => u64(1) << i)
  moore_sums(degree, locators, word, 2 * strength).all(sum => sum == 0)
}

pub fn xor(a: [u64], b: [u64]) -> List<u64> { List.filled_by(a.size, i => a[i] ^ b[i]) }

// Adds values[l] to each symbol i for which locators[l] has bit i.
pub fn sum_of_products(length: Int, locators: [u64], values: [u64]) -> List<u64> {
  var error = List.filled(length, u64(0))
  for l, value in values {
    for i in 0..length {
      if bit(locators[l], i) { error[i] ^= value }
    }
  }

  error
}

pub fn covers(rows: u64, columns: u64, grid: [u64]) -> Bool {
  for row, word in grid {
    for column in 0..word.bit_width() {
      if bit(word, column) and not bit(rows, row) and not bit(columns, column) { return false }
    }
  }

  true
}

// Tries every set of rows, with the columns that it leaves to be covered. Returns the size of a
// smallest cover, and the most rows that one of that size has.
pub fn smallest_cover(grid: [u64]) -> (Int, Int) {
  var best = (grid.size + 1, 0)
  for rows in 0..1 << grid.size {
    var columns: u64 = 0
    for row, word in grid {
      if not bit(u64(rows), row) { columns |= word }
    }

    row_count = u64(rows).count_ones()
    best = min(best, (row_count + columns.count_ones(), -row_count))
  }

  (best.0, -best.1)
}

// The same search, for the rows and the columns of a smallest cover. Ties go to the fewest wires
// that aren't favored, and then to the most rows.
pub fn favored_cover(favored_rows: u64, favored_columns: u64, grid: [u64]) -> (u64, u64) {
  var best = (grid.size + 1, 0, 0, u64(0), u64(0))
  for number in 0..1 << grid.size {
    rows = u64(number)
    var columns: u64 = 0
    for row, word in grid {
      if not bit(rows, row) { columns |= word }
    }

    size = rows.count_ones() + columns.count_ones()
    others = (rows & ~favored_rows).count_ones() + (columns & ~favored_columns).count_ones()
    best = min(best, (size, others, -rows.count_ones(), rows, columns))
  }

  (best.3, best.4)
}

pub fn transposed(grid: [u64], columns: Size) -> List<u64> {
  var result = List.filled(columns, u64(0))
  for row, word in grid {
    for column in 0..columns {
      if bit(word, column) { result[column] |= u64(1) << row }
    }
  }

  result
}
