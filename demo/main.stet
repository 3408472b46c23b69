// Stores a picture in a panel of 16 by 32 bits, breaks three of its wires, and gets the picture
// back.
import crosswire { Code, Wires }

const picture = [
  "................................",
  ".#...#..###..####...#####..####.",
  ".#...#...#...#...#..#.....#.....",
  ".#...#...#...#...#..#.....#.....",
  ".#.#.#...#...####...####...###..",
  ".#.#.#...#...#.#....#.........#.",
  ".##.##...#...#..#...#.........#.",
  ".#...#..###..#...#..#####.####..",
  "................................",
  "################################",
]

fn parse_row(text: Str) -> u64 {
  var word: u64 = 0
  for column, cell in text.bytes {
    if cell == '#' { word |= u64(1) << column }
  }

  word
}

// Prints a grid, with an arrow at each of the wires.
fn show(title: Str, grid: [u64], wires: Wires = Wires {}) {
  Console.print(title)
  for row, word in grid {
    arrow = if wires.has_row(row) { " <" } else { "" }
    Console.print("  {cells(word, "#", ".")}{arrow}")
  }

  Console.print("  {cells(wires.columns, "^", " ")}".trim_end())
}

fn cells(word: u64, on: Str, off: Str) -> Text {
  List.filled_by(32, column => if (word >> column) & 1 == 1 { on } else { off }).join("")
}

fn main() {
  code = Code.new(rows: 16, columns: 32, strength: 3)
  var grid = [u64(0); 16], data = [u64(0); 10]
  code.encode(picture.map(row => parse_row(row)), edit grid)
  show("The panel has ten rows of data, and six of checks:", grid)

  grid[2] = 0xffff_ffff
  grid[5] = 0
  for edit row in grid { row ^= 1 << 10 }
  show("One row is stuck on, one is stuck off, and a column is inverted:", grid)

  wires = code.decode(edit grid, edit data)
  show("The decoder blames {wires}, and returns the data:", data, wires)

  for row in [0, 4, 7, 12] { grid[row] = 0x5a5a_1234 }
  _ = code.decode(edit grid, edit data) catch e {
    Console.print("With four rows broken, {e}.")
    return
  }
}
