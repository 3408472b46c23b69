test "the laws can be run on each method, in a wide grid and a tall one" {
  (rows, columns, strength) =
    each((8, 8, 2), (9, 5, 2), (7, 64, 3), (40, 9, 4), (11, 11, 5), (20, 11, 5))
  code = Code.new(rows, columns, strength)
  data = List.filled(code.data_rows, u64(1))
  expect survives_broken_wires(
    code,
    data,
    Wires { rows: 2, columns: 4 },
    [u64.max_value(); 64],
    :few_wires,
  )
  expect leaves_an_encoding(code, List.filled(rows, u64.max_value()), :low_rank)
  expect is_cautious_by_default(code, List.filled(rows, u64.max_value()))

  (known, ones) = (Wires { rows: 1, columns: 2 }, [u64.max_value(); 64])
  expect survives_known_wires(code, data, known, Wires { rows: 4 }, ones, :few_wires)
  expect known_wires_leave_an_encoding(code, ones[..rows], known, :low_rank)
  expect known_wires_are_cautious_by_default(code, ones[..rows], known)
  expect empty_set_changes_nothing(code, ones[..rows], each(Accept.all))
}
