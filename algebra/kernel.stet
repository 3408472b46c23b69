// Finds the words that a map takes to 0, if the map is linear over bits.

part proofs/kernel

import masks { clear_first_set_bit, first_set_bit }
import ../grid/words { Lanes, lanes_where, low_bits }
import ../theory/vectors {
  all_fit, are_independent, first_bits, fits, nth, pick, sum_outside, unit, with_bit,
}

// Whether these words are independent, and the map takes each of them to 0.
pub spec fn is_in_kernel(images: [u64], count: Int, roots: [u64]) -> Bool {
  are_independent(roots)
    and all_fit(roots, count)
    and every l in 0..roots.size { pick(images, roots[l], count) == 0 }
}

// A longest list of such words.
pub spec fn kernel_basis(images: [u64], count: Int) -> [u64] {
  opaque

  require 0 <= count <= 64
  claim is_in_kernel(images, count, result) and result.size <= count

  vectors.staircase_is_independent(sources_left(images, count), tops(images, count, count))
  sources_left(images, count)
}

pub proof fn basis_is_longest(images: [u64], count: Int, roots: [u64]) {
  require 0 <= count <= images.size <= 64, is_in_kernel(images, count, roots)
  claim roots.size <= kernel_basis(images, count).size

  no_more_roots(images, count, roots)
}

// Given the image of each of the first `count` bits, returns the dimension of the kernel, and
// writes as much of a basis as there's room for. It uses `images` as scratch space.
//
// This is Gaussian elimination, in which each image in turn clears its top bit from the rest. That
// wipes out the image itself, along with its source, so the sources that remain are those whose
// image was already 0.
pub simd fn kernel(edit images: [u64; 64], count: Size, edit basis: [u64]) -> Size {
  require 1 <= count <= 64
  claim result <= count
  claim result == kernel_basis(old images, count).size
  claim every l in 0..min(result, basis.size) {
    basis[l] == nth(kernel_basis(old images, count), l)
  }

  claim never panics

  spec given = images

  // images[i] is always the image of sources[i].
  var sources = [u64(0); 64], remaining: u64 = 0
  for i in 0..64 { sources[i] = u64(1) << i }

  blocks = (count + 7) / 8
  for block in 0..blocks {
    invariant every i in 8 * block..8 * blocks {
      (images[i], sources[i]) == entry_at(given, i, 8 * block)
    }

    invariant every i in 0..8 * block { sources[i] == last_source(given, i) }
    invariant every i in 0..64 {
      has_bit(remaining, i) == (i < 8 * block and last_source(given, i) != 0)
    }

    var own = words.block(images, block), own_sources = words.block(sources, block)
    var pivots = [[u64(0); 8]; 8], pivot_sources = [[u64(0); 8]; 8]

    // Spreading a pivot across the lanes takes longer than using it, so two are spread at once.
    for pair in 0..4 {
      invariant is_block(given, own, own_sources, block, 8 * block + 2 * pair)
      invariant every i in 0..2 * pair {
        is_pivot(given, pivots[i], pivot_sources[i], 8 * block + i)
      }

      (first, first_source) = ([own[2 * pair]; 8], [own_sources[2 * pair]; 8])
      var second = [own[2 * pair + 1]; 8], second_source = [own_sources[2 * pair + 1]; 8]
      eliminate(first, first_source, edit second, edit second_source)
      eliminate(first, first_source, edit own, edit own_sources)
      eliminate(second, second_source, edit own, edit own_sources)
      (pivots[2 * pair], pivot_sources[2 * pair]) = (first, first_source)
      (pivots[2 * pair + 1], pivot_sources[2 * pair + 1]) = (second, second_source)
    }

    prove every k in 0..8 { own_sources[k] == last_source(given, 8 * block + k) } by {
      entry_settles(given, 8 * block + k, 8 * block + 8)
    }

    words.set_block(edit sources, block, own_sources)
    remaining |= lanes_where(k => own_sources[k] != 0) <<% (8 * block)
    for later in block + 1..blocks {
      invariant every i in 8 * block + 8..8 * blocks {
        (images[i], sources[i])
          == entry_at(given, i, if i < 8 * later { 8 * block + 8 } else { 8 * block })
      }

      var rest = words.block(images, later), rest_sources = words.block(sources, later)
      for i in 0..8 {
        invariant is_block(given, rest, rest_sources, later, 8 * block + i)

        eliminate(pivots[i], pivot_sources[i], edit rest, edit rest_sources)
      }

      words.set_block(edit images, later, rest)
      words.set_block(edit sources, later, rest_sources)
    }
  }

  remaining &= low_bits(count)
  dimension = remaining.count_ones()
  proof vectors.same_bits(remaining, mask_left(given, count))
  spec var from = 0
  for l in 0..min(dimension, basis.size) {
    invariant 0 <= from <= count and l == sources_left(given, from).size
    invariant every i in 0..64 {
      has_bit(remaining, i) == (from <= i < count and last_source(given, i) != 0)
    }

    invariant every done in 0..l { basis[done] == nth(sources_left(given, count), done) }

    spec next = first_set_bit(remaining)
    proof sources_skip(given, from, min(next, count))
    proof sources_stay(given, next + 1, count)
    spec from = next + 1
    basis[l] = sources[first_set_bit(remaining)]
    remaining = clear_first_set_bit(remaining)
  }

  dimension
}

// Adds the pivot to each image that has the pivot's top bit, which are those that it makes smaller.
inline fn eliminate(pivot: Lanes, pivot_source: Lanes, edit images: Lanes, edit sources: Lanes) {
  claim every k in 0..8 {
    (images[k], sources[k])
      == after_pivot(((old images)[k], (old sources)[k]), (pivot[k], pivot_source[k]))
  }

  for k in 0..8 {
    sum = images[k] ^ pivot[k]
    sources[k] = if sum < images[k] { sources[k] ^ pivot_source[k] } else { sources[k] }
    images[k] = min(images[k], sum)
  }
}
