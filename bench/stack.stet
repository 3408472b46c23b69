// The package's calls as a C library, whose stack bench/stack.c measures.

import crosswire { Accept, BadWires, Code, DataTooWide, Repair, ShapeError, TooDamaged, Wires }

export fn new(rows: Int, columns: Int, strength: Int) -> Code fails ShapeError {
  Code.new(rows, columns, strength)
}

export fn data_rows(code: Code) -> Int { code.data_rows }

export fn encode(code: Code, data: [u64], edit grid: [u64]) fails DataTooWide {
  code.encode(data, edit grid)
}

export fn decode(code: Code, edit grid: [u64], edit data: [u64], accept: Accept) -> Wires
    fails TooDamaged {
  code.decode(edit grid, edit data, accept)
}

export fn decode_known(
  code: Code,
  edit grid: [u64],
  edit data: [u64],
  known: Wires,
  accept: Accept,
) -> Repair fails BadWires | TooDamaged {
  code.decode_known(edit grid, edit data, known, accept)
}
