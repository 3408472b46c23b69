// The stored format may never change, so never edit these grids. Their checks were worked out apart
// from this package, by Gaussian elimination on the code's equations. There's a wide grid and a
// tall one for each way of encoding, and test/fixed_answers.stet has a digest for all the other
// shapes.

import ./crosswire { Code }

fn check_stored(columns: Int, strength: Int, stored: [u64]) {
  code = Code.new(stored.size, columns, strength)
  var grid = copy stored, data = List.filled(code.data_rows, u64(0))
  expect code.decode(edit grid, edit data).count() == 0

  grid.fill(u64.max_value())
  code.encode(data, edit grid)
  expect grid == stored
}

test "grids of one byte a side are stored as they always were" {
  check_stored(8, 1, [0x22, 0x91, 0xd8, 0xcd, 0xc3, 0x10, 0x39, 0xb4])
  check_stored(8, 2, [0x41, 0x1e, 0x7e, 0xc2, 0x75, 0x67, 0x4a, 0x0d])
  check_stored(5, 2, [0x13, 0x16, 0x14, 0x09, 0x01, 0x09, 0x1e])
}

test "grids of two bytes a side are stored as they always were" {
  check_stored(16, 2, [
    0x78e5, 0xa6ce, 0x612e, 0xc9e9, 0x35bf, 0x1807, 0x7ce4, 0x0741,
    0xe4b0, 0xd5f4, 0x63ca, 0x6ec9, 0x9463, 0xde07, 0x2fef, 0xc0b2,
  ])
  check_stored(4, 1, [0x6, 0x0, 0x1, 0xf, 0x3, 0xc, 0x5, 0x9, 0x4, 0x6, 0x7])
}

test "larger grids are stored as they always were" {
  check_stored(9, 4, [0x188, 0x0b9, 0x0c4, 0x154, 0x1ea, 0x013, 0x0f5, 0x101, 0x172])
  check_stored(32, 3, [
    0x008a05a6, 0xb2221a58, 0x5f9960bd, 0xe5ca820f, 0x93a64f95, 0xee78194b, 0xf09b8e45, 0x9bcef795,
  ])
  check_stored(41, 1, [0x0887204e52d, 0x1e625834bdb, 0x1510e409ca0])
  check_stored(63, 2, [
    0x66a23f1ab8b6d8fe, 0x69f5118543450116, 0x70c74d5452684b0d, 0x619f3fa0d2995c06,
    0x37aacd447e35716d,
  ])
  check_stored(9, 3, [
    0x192, 0x0b9, 0x03e, 0x0fa, 0x0ce, 0x030, 0x1be, 0x1e4,
    0x09f, 0x0fc, 0x1f6, 0x025, 0x0a6, 0x0b3, 0x18a, 0x0e9,
    0x127, 0x0f5, 0x09c, 0x186,
  ])
}

test "grids with a side of 64 bits are stored as they always were" {
  check_stored(64, 2, [
    0xe6c3f3391a2b8f1f, 0x07d4bedc51431193, 0x7763da4f5619ea0b, 0x16b651c0cf5b05d7,
    0x56f84ca6b499eb3e, 0x3f769d1e8e9c64cb,
  ])
  check_stored(64, 4, [
    0x06839eb905b6e6e3, 0x8a9a021ea648a7dd, 0x0a89077b03de1633, 0x9f48a78d3094919a,
    0xd962fa32666501b5, 0xc80defa624726f99, 0xdd19b1f424d7b465, 0x4e6eef75aa7a2e46,
    0x4d277481aa355f24, 0x638115d54a8ba1c3,
  ])
  check_stored(7, 2, [
    0x47, 0x39, 0x49, 0x07, 0x1f, 0x05, 0x76, 0x7e,
    0x0d, 0x56, 0x64, 0x1a, 0x10, 0x3c, 0x55, 0x0a,
    0x4d, 0x11, 0x3c, 0x57, 0x3f, 0x74, 0x21, 0x56,
    0x66, 0x1d, 0x54, 0x3c, 0x68, 0x7e, 0x4a, 0x26,
    0x26, 0x57, 0x2e, 0x07, 0x1c, 0x18, 0x7f, 0x16,
    0x6a, 0x24, 0x3d, 0x3e, 0x63, 0x30, 0x50, 0x12,
    0x54, 0x16, 0x0b, 0x09, 0x2e, 0x35, 0x5d, 0x5a,
    0x16, 0x64, 0x54, 0x48, 0x45, 0x57, 0x1b, 0x49,
  ])
}

test "grids of a strength above 4 are stored as they always were" {
  check_stored(24, 5, [
    0xf8130c, 0x6c0fd4, 0x4353f9, 0x0cef6d, 0x255aae, 0xac3a19, 0xd0a212, 0xcc947b,
    0x1b80ec, 0xd46461, 0x18576f, 0x61ddf8,
  ])
  check_stored(13, 6, [
    0x06f2, 0x105a, 0x0c7f, 0x076a, 0x1be1, 0x1ba7, 0x1b43, 0x1600,
    0x1d82, 0x1eef, 0x0c27, 0x1abf, 0x0634, 0x1c89,
  ])
}
