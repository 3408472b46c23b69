// Finds the words that a map takes to 0, if the map is linear over bits.

import masks { clear_first_set_bit, first_set_bit }
import ../grid/words { Lanes, lanes_where, low_bits }

// Given the image of each of the first `count` bits, returns the dimension of the kernel, and
// writes as much of a basis as there's room for. It uses `images` as scratch space.
//
// This is Gaussian elimination, in which each image in turn clears its top bit from the rest. That
// wipes out the image itself, along with its source, so the sources that remain are those whose
// image was already 0.
pub simd fn kernel(edit images: [u64; 64], count: Size, edit basis: [u64]) -> Size {
  require 1 <= count <= 64
  claim result <= count

  // images[i] is always the image of sources[i].
  var sources = [u64(0); 64], remaining: u64 = 0
  for i in 0..64 { sources[i] = u64(1) << i }
  blocks = (count + 7) / 8
  for block in 0..blocks {
    var own = words.block(images, block), own_sources = words.block(sources, block)
    var pivots = [[u64(0); 8]; 8], pivot_sources = [[u64(0); 8]; 8]

    // Spreading a pivot across the lanes takes longer than using it, so two are spread at once.
    for pair in 0..4 {
      (first, first_source) = ([own[2 * pair]; 8], [own_sources[2 * pair]; 8])
      var second = [own[2 * pair + 1]; 8], second_source = [own_sources[2 * pair + 1]; 8]
      eliminate(first, first_source, edit second, edit second_source)
      eliminate(first, first_source, edit own, edit own_sources)
      eliminate(second, second_source, edit own, edit own_sources)
      (pivots[2 * pair], pivot_sources[2 * pair]) = (first, first_source)
      (pivots[2 * pair + 1], pivot_sources[2 * pair + 1]) = (second, second_source)
    }

    words.set_block(edit sources, block, own_sources)
    remaining |= lanes_where(k => own_sources[k] != 0) <<% (8 * block)
    for later in block + 1..blocks {
      var rest = words.block(images, later), rest_sources = words.block(sources, later)
      for i in 0..8 {
        eliminate(pivots[i], pivot_sources[i], edit rest, edit rest_sources)
      }

      words.set_block(edit images, later, rest)
      words.set_block(edit sources, later, rest_sources)
    }
  }

  remaining &= low_bits(count)
  dimension = remaining.count_ones()
  for edit word in basis.first_items(dimension) {
    word = sources[first_set_bit(remaining)]
    remaining = clear_first_set_bit(remaining)
  }

  dimension
}

// Adds the pivot to each image that has the pivot's top bit, which are those that it makes smaller.
inline fn eliminate(pivot: Lanes, pivot_source: Lanes, edit images: Lanes, edit sources: Lanes) {
  for k in 0..8 {
    sum = images[k] ^ pivot[k]
    sources[k] = if sum < images[k] { sources[k] ^ pivot_source[k] } else { sources[k] }
    images[k] = min(images[k], sum)
  }
}
