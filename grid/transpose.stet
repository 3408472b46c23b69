// Swaps the rows and columns of a square of bits, in place. A small grid takes less work, since
// bits outside the first `side` rows and columns are only moved about among themselves.
pub simd fn transpose(edit square: [u64; 64], side: Size) {
  require side <= 64

  if side > 32 { swap_corners<32>(edit square, side, 0x0000_0000_ffff_ffff) }
  if side > 16 { swap_corners<16>(edit square, side, 0x0000_ffff_0000_ffff) }
  if side > 8 { swap_corners<8>(edit square, side, 0x00ff_00ff_00ff_00ff) }
  swap_corners<4>(edit square, side, 0x0f0f_0f0f_0f0f_0f0f)
  swap_corners<2>(edit square, side, 0x3333_3333_3333_3333)
  swap_corners<1>(edit square, side, 0x5555_5555_5555_5555)
}

// Cuts the square into tiles of 2 * half bits a side, and swaps the two quarters of each that are
// off its diagonal. The mask has the low half of each tile's columns.
inline fn swap_corners<half>(edit square: [u64; 64], side: Size, mask: u64) {
  require side <= 64

  for tile in 0..(side + 2 * half - 1) / (2 * half) {
    top = 2 * half * tile
    for k in 0..half {
      difference = ((square[top + k] >> half) ^ square[top + half + k]) & mask
      square[top + k] ^= difference <<% half
      square[top + half + k] ^= difference
    }
  }
}
