import random { Rng }
import ../helpers/plain

// Masks of few bits, in a small corner of the grid, make many covers that are equally small.
fn any_masks<rank>(side: Int, edit rng: Rng) -> [u64; rank] {
  var masks = [u64(0); rank]
  while plain.rank(masks) < rank {
    for edit mask in masks { mask = plain.low_bits(rng.next() & rng.next(), side) }
  }

  masks
}

fn check_damage<rank>(height: Int, width: Int, edit rng: Rng) {
  damage = Damage {
    rows: any_masks<rank>(height, edit rng),
    columns: any_masks<rank>(width, edit rng),
  }

  bits = plain.sum_of_products(height, damage.rows, damage.columns)
  expect damage.wires(height) == smallest_cover(bits)

  before = List.filled_by(height, _ => rng.next())
  var grid = copy before
  damage.flip(edit grid)
  expect grid == plain.xor(before, bits)
}

test "damage flips its bits, and names the wires that a matching would" {
  (height, width) = (each(4, 5, 8, 21, 64), each(4, 5, 64))
  var rng = random.new(1)
  for _ in 0..50 {
    check_damage<1>(height, width, edit rng)
    check_damage<2>(height, width, edit rng)
    check_damage<3>(height, width, edit rng)
    check_damage<4>(height, width, edit rng)
  }
}
