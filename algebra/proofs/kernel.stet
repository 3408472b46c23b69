// The elimination, one entry at a time, and why it finds the kernel.

part of kernel

// An image and its source, after one pivot's have been applied to them.
spec fn after_pivot(entry: (u64, u64), pivot: (u64, u64)) -> (u64, u64) {
  opaque

  if entry.0 ^ pivot.0 < entry.0 { (entry.0 ^ pivot.0, entry.1 ^ pivot.1) } else { entry }
}

// Entry i, after the first `steps` pivots.
spec fn entry_at(images: [u64], i: Int, steps: Int) -> (u64, u64) {
  if steps <= 0 { return (nth(images, i), unit(i)) }
  after_pivot(entry_at(images, i, steps - 1), entry_at(images, steps - 1, steps - 1))
}

spec fn last_source(images: [u64], i: Int) -> u64 { entry_at(images, i, i + 1).1 }

spec fn is_block(images: [u64], lanes: Lanes, sources: Lanes, block: Int, steps: Int) -> Bool {
  every k in 0..8 {
    (lanes[k], sources[k]) == entry_at(images, 8 * block + k, steps)
  }
}

spec fn is_pivot(images: [u64], lanes: Lanes, sources: Lanes, i: Int) -> Bool {
  every k in 0..8 { (lanes[k], sources[k]) == entry_at(images, i, i) }
}

spec fn sources_left(images: [u64], count: Int) -> [u64] {
  if count <= 0 { return [] }
  before = sources_left(images, count - 1)
  if last_source(images, count - 1) == 0 {
    before
  } else {
    before + [last_source(images, count - 1)]
  }
}

// What the first `steps` pivots would do to any image.
spec fn image_after(images: [u64], image: u64, steps: Int) -> u64 {
  if steps <= 0 { return image }
  before = image_after(images, image, steps - 1)
  lowered(before, entry_at(images, steps - 1, steps - 1).0)
}

spec fn lowered(image: u64, pivot: u64) -> u64 {
  opaque

  min(image, image ^ pivot)
}

proof fn lowering_adds(a: u64, b: u64, pivot: u64) {
  claim lowered(a ^ b, pivot) == lowered(a, pivot) ^ lowered(b, pivot)
}

proof fn images_add(images: [u64], a: u64, b: u64, steps: Int) {
  claim image_after(images, a ^ b, steps)
    == image_after(images, a, steps) ^ image_after(images, b, steps)

  if steps > 0 {
    images_add(images, a, b, steps - 1)
    lowering_adds(
      image_after(images, a, steps - 1),
      image_after(images, b, steps - 1),
      entry_at(images, steps - 1, steps - 1).0,
    )
  }
}

proof fn entry_settles(images: [u64], i: Int, steps: Int) {
  require i >= 0
  claim entry_at(images, i, steps).0 == image_after(images, nth(images, i), steps)
  claim if i < steps {
    entry_at(images, i, steps) == (u64(0), last_source(images, i))
  }

  if steps > 0 {
    entry_settles(images, i, steps - 1)
    pivot_lowers(entry_at(images, i, steps - 1), entry_at(images, steps - 1, steps - 1))
  }
}

proof fn pivot_lowers(entry: (u64, u64), pivot: (u64, u64)) {
  claim after_pivot(entry, pivot).0 == lowered(entry.0, pivot.0)
  claim if entry.0 == pivot.0 { after_pivot(entry, pivot).0 == 0 }
  claim if entry.0 == 0 { after_pivot(entry, pivot) == entry }
}

proof fn entry_has_its_source(images: [u64], count: Int, i: Int, steps: Int) {
  require 0 <= steps <= i < count <= 64

  spec entry = entry_at(images, i, steps)
  claim pick(images, entry.1, count) == entry.0 and fits(entry.1, i + 1) and has_bit(entry.1, i)

  decreases steps

  if steps == 0 {
    vectors.pick_one(images, i, count)
  } else {
    entry_has_its_source(images, count, i, steps - 1)
    entry_has_its_source(images, count, steps - 1, steps - 1)
    (own, added) = (entry_at(images, i, steps - 1).1, entry_at(images, steps - 1, steps - 1).1)
    vectors.picks_add(images, own, added, count)
    vectors.fits_more(added, steps, i + 1)
    vectors.sum_fits(own, added, i + 1)
    vectors.bits_of_first_bits(added, steps)
  }
}

proof fn last_source_is_a_root(images: [u64], count: Int, i: Int) {
  require 0 <= i < count <= 64

  spec source = last_source(images, i)
  claim (source != 0) == (entry_at(images, i, i).0 == 0)
  claim if source != 0 {
    pick(images, source, count) == 0 and fits(source, i + 1) and has_bit(source, i)
  }

  entry_has_its_source(images, count, i, i)
}

// The top bit of each source that's left.
spec fn tops(images: [u64], count: Int, done: Int) -> [Int] {
  opaque

  require 0 <= done <= count <= 64

  spec left = sources_left(images, done)
  claim result.size == left.size <= done and all_fit(left, done)
  claim every j in 0..left.size {
    has_bit(left[j], result[j]) and pick(images, left[j], count) == 0
  }

  claim every j in 0..left.size {
    every i in 0..j { not has_bit(left[i], result[j]) }
  }

  if done == 0 { return [] }
  (before, earlier) = (tops(images, count, done - 1), sources_left(images, done - 1))
  last_source_is_a_root(images, count, done - 1)
  vectors.all_fit_more(earlier, done - 1, done)
  prove every i in 0..earlier.size { not has_bit(earlier[i], done - 1) } by {
    vectors.bits_of_first_bits(earlier[i], done - 1)
  }

  if last_source(images, done - 1) == 0 { before } else { before + [done - 1] }
}

proof fn earlier_sums_vanish(images: [u64], mask: u64, count: Int, steps: Int) {
  require count <= steps
  claim image_after(images, pick(images, mask, count), steps) == 0

  if count > 0 {
    earlier_sums_vanish(images, mask, count - 1, steps)
    images_add(images, pick(images, mask, count - 1), nth(images, count - 1), steps)
    entry_settles(images, count - 1, steps)
  }
}

proof fn root_has_a_top(images: [u64], root: u64, count: Int) {
  require 0 <= count <= images.size <= 64, pick(images, root, count) == 0
  require every i in 0..count { not has_bit(root, i) or last_source(images, i) == 0 }
  claim first_bits(root, count) == 0

  if count > 0 {
    i = count - 1
    earlier_sums_vanish(images, root, i, i)
    entry_settles(images, i, i)
    last_source_is_a_root(images, count, i)
    prove if has_bit(root, i) { pick(images, root, i) ^ nth(images, i) == 0 }
    prove not has_bit(root, i)
    root_has_a_top(images, root, i)
    vectors.one_more_bit(root, i)
  }
}

// A mask of the sources that are left.
spec fn mask_left(images: [u64], count: Int) -> u64 {
  opaque

  require 0 <= count <= 64
  claim result.count_ones() == sources_left(images, count).size
  claim every i in 0..64 {
    has_bit(result, i) == (i < count and last_source(images, i) != 0)
  }

  if count == 0 { return 0 }
  before = mask_left(images, count - 1)
  if last_source(images, count - 1) == 0 { before } else { with_bit(before, count - 1) }
}

proof fn no_more_roots(images: [u64], count: Int, roots: [u64]) {
  require 0 <= count <= images.size <= 64, is_in_kernel(images, count, roots)
  claim roots.size <= sources_left(images, count).size

  left = mask_left(images, count)
  if roots.size > left.count_ones() {
    sum = sum_outside(roots, left)
    pick_of_roots(images, count, roots, sum, roots.size)
    vectors.pick_fits(roots, sum, roots.size, count)
    root = pick(roots, sum, roots.size)
    root_has_a_top(images, root, count)
  }
}

proof fn pick_of_roots(images: [u64], count: Int, roots: [u64], mask: u64, done: Int) {
  require done <= roots.size, every l in 0..roots.size { pick(images, roots[l], count) == 0 }
  claim pick(images, pick(roots, mask, done), count) == 0

  vectors.picks_add(images, pick(roots, mask, done - 1), nth(roots, done - 1), count)
  if done > 0 { pick_of_roots(images, count, roots, mask, done - 1) }
}

proof fn sources_stay(images: [u64], from: Int, to: Int) {
  require 0 <= from <= to

  spec first = sources_left(images, from)
  claim first.size <= sources_left(images, to).size
    and every l in 0..first.size { first[l] == sources_left(images, to)[l] }

  if from < to { sources_stay(images, from, to - 1) }
}

proof fn sources_skip(images: [u64], from: Int, to: Int) {
  require 0 <= from <= to, every i in from..to { last_source(images, i) == 0 }
  claim sources_left(images, from).size == sources_left(images, to).size

  if from < to { sources_skip(images, from, to - 1) }
}
