// The terms and the lemmas that prove a product by tables equal to the plain sum.

part of matrix

spec fn are_multiples(m: Degree, multiples: Multiples) -> Bool {
  opaque

  every nibble in 0..16 {
    every k in 0..8 {
      multiples[8 * nibble + k] == times(m, residue(m, u64(nibble)), multiples[8 + k])
    }
  }
}

spec fn is_band(m: Degree, multiples: Multiples, row: [u64], band: Int) -> Bool {
  opaque

  are_multiples(m, multiples) and every k in 0..8 { multiples[8 + k] == nth(row, 8 * band + k) }
}

// Whether the table has one band of each row, from `start` on.
spec fn has_band(
  m: Degree,
  table: [Multiples],
  start: Int,
  entries: [List<u64>],
  band: Int,
) -> Bool {
  0 <= start
    and start + entries.size <= table.size
    and every row in 0..entries.size { is_band(m, table[start + row], entries[row], band) }
}

spec fn is_table_of(m: Degree, table: [Multiples], entries: [List<u64>], bands: Int) -> Bool {
  opaque

  every band in 0..bands { has_band(m, table, band * entries.size, entries, band) }
}

proof fn next_multiple(m: Degree, nibble: u64, value: u64) {
  require nibble < 16, fits(value, m)

  spec twice = times(m, times(m, residue(m, nibble >> 1), value), 2)
  claim times(m, residue(m, nibble), value) == if nibble & 1 == 1 { twice ^ value } else { twice }

  half = residue(m, nibble >> 1)
  ring.horner_step(m, 1, nibble)
  ring.x_is_two(m, half)
  prove residue(m, nibble) == times(m, half, 2) ^ if nibble & 1 == 1 { 1 } else { 0 }
  ring.swaps(m, half, value, 2)
  ring.distributes(m, value, times(m, half, 2), 1)
  ring.times_one(m, value)
}

spec fn nibble_of(m: Degree, item: u64, place: Int) -> u64 {
  opaque

  claim result < 16

  if 0 <= place < 16 { (first_bits(item, m) >> (4 * place)) & 15 } else { 0 }
}

proof fn rotation_finds_the_nibble(word: u64, first: Int, place: Int) {
  require 0 <= first < 16, 0 <= place < 16, first + place < 16
  claim (word >> (4 * first)).rotate_right(4 * place + 61) & 0x78
    == 8 * ((word >> (4 * (first + place))) & 15)
}

// The sum of the lookups for one place of the first `count` items.
spec fn place_sum(
  m: Degree,
  table: [Multiples],
  vector: [u64],
  k: Lane,
  place: Int,
  count: Int,
) -> u64 {
  require count <= table.size

  if count <= 0 { return 0 }
  place_sum(m, table, vector, k, place, count - 1)
    ^ table[count - 1][8 * Int(nibble_of(m, nth(vector, count - 1), place)) + k]
}

// The product, if each item is cut off after its first places.
spec fn partial_sum(
  m: Degree,
  table: [Multiples],
  vector: [u64],
  k: Lane,
  places: Int,
  count: Int,
) -> u64 {
  require count <= table.size

  if count <= 0 { return 0 }
  cut = first_bits(first_bits(nth(vector, count - 1), m), 4 * places)
  partial_sum(m, table, vector, k, places, count - 1) ^ times(m, cut, table[count - 1][8 + k])
}

proof fn item_gains_a_place(m: Degree, item: u64, place: Int, multiples: Multiples, k: Lane) {
  require 0 <= place < 16, are_multiples(m, multiples)

  spec nibble = nibble_of(m, item, place)
  spec found = multiples[8 * Int(nibble) + k]
  spec whole = first_bits(item, m)
  claim fits(found, m) and (4 * place < m or found == 0)
  claim times(m, first_bits(whole, 4 * place + 4), multiples[8 + k])
    == times(m, first_bits(whole, 4 * place), multiples[8 + k])
      ^ times(m, found, x_to(m, 4 * place))

  added = nibble <<% (4 * place)
  nibble_moves_back(whole, place)
  prove 4 * place < m or nibble == 0
  vectors.part_fits(added, whole, m)
  polynomials.residue_shifts(m, nibble, 4 * place)
  ring.swaps(m, residue(m, nibble), x_to(m, 4 * place), multiples[8 + k])
  ring.distributes(m, multiples[8 + k], first_bits(whole, 4 * place), added)
}

proof fn nibble_moves_back(word: u64, place: Int) {
  require 0 <= place < 16

  spec nibble = (word >> (4 * place)) & 15
  spec added = nibble <<% (4 * place)
  claim added & ~word == 0 and added >> (4 * place) == nibble
  claim first_bits(word, 4 * place + 4) == first_bits(word, 4 * place) ^ added
}

spec fn has_multiples(m: Degree, table: [Multiples]) -> Bool {
  every i in 0..table.size { are_multiples(m, table[i]) }
}

proof fn sum_gains_a_place(
  m: Degree,
  table: [Multiples],
  vector: [u64],
  k: Lane,
  place: Int,
  count: Int,
) {
  require 0 <= place < 16, count <= table.size, has_multiples(m, table)

  spec sum = place_sum(m, table, vector, k, place, count)
  claim fits(sum, m) and (4 * place < m or sum == 0)
  claim partial_sum(m, table, vector, k, place + 1, count)
    == partial_sum(m, table, vector, k, place, count) ^ times(m, sum, x_to(m, 4 * place))

  if count > 0 {
    (i, weight) = (count - 1, x_to(m, 4 * place))
    sum_gains_a_place(m, table, vector, k, place, i)
    item_gains_a_place(m, nth(vector, i), place, table[i], k)
    before = place_sum(m, table, vector, k, place, i)
    found = table[i][8 * Int(nibble_of(m, nth(vector, i), place)) + k]
    ring.distributes(m, weight, before, found)
    cut = first_bits(first_bits(nth(vector, i), m), 4 * place)
    vectors.sums_regroup(
      partial_sum(m, table, vector, k, place, i),
      times(m, before, weight),
      times(m, cut, table[i][8 + k]),
      times(m, found, weight),
    )
  }
}

// Whether two words stand for a partial sum, and can be reduced.
spec fn is_partial(
  m: Degree,
  table: [Multiples],
  vector: [u64],
  k: Lane,
  places: Int,
  high: u64,
  low: u64,
) -> Bool {
  opaque

  is_reducible(m, high, low)
    and wide_residue(m, high, low) == partial_sum(m, table, vector, k, places, table.size)
}

proof fn starts_at_zero(m: Degree, table: [Multiples], vector: [u64], k: Lane) {
  claim is_partial(m, table, vector, k, 0, 0, 0)

  prove every count in 0..=table.size { partial_sum(m, table, vector, k, 0, count) == 0 }
}

proof fn words_gain_a_place(
  m: Degree,
  table: [Multiples],
  vector: [u64],
  k: Lane,
  place: Int,
  high: u64,
  low: u64,
) {
  require 0 <= place < 16,
    has_multiples(m, table),
    is_partial(m, table, vector, k, place, high, low)

  spec sum = place_sum(m, table, vector, k, place, table.size)
  claim is_partial(
    m,
    table,
    vector,
    k,
    place + 1,
    high ^ (sum >> (63 - 4 * place) >> 1),
    low ^ (sum <<% (4 * place)),
  )

  sum_gains_a_place(m, table, vector, k, place, table.size)
  if 4 * place < m {
    polynomials.wide_residue_shifts(m, sum, 4 * place)
    polynomials.shift_is_reducible(m, sum, 4 * place)
    polynomials.wide_residues_add(m, high, low, sum >> (63 - 4 * place) >> 1, sum <<% (4 * place))
  }
}

proof fn all_places_make_the_sum(
  m: Degree,
  table: [Multiples],
  vector: [u64],
  k: Lane,
  places: Int,
  entries: [List<u64>],
  first: Int,
  band: Int,
  count: Int,
) {
  require m <= 4 * places, count <= table.size, 0 <= first, first + count <= entries.size
  require every i in 0..count { is_band(m, table[i], entries[first + i], band) }
  claim partial_sum(m, table, vector, k, places, count)
    == column_sum(m, entries, first, vector, 8 * band + k, count)

  if count > 0 {
    i = count - 1
    all_places_make_the_sum(m, table, vector, k, places, entries, first, band, i)
    prove table[i][8 + k] == nth(entries[first + i], 8 * band + k)
    vectors.fits_more(first_bits(nth(vector, i), m), m, 4 * places)
  }
}
