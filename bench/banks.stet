// Times a caller that keeps five banks of grids. In each round it encodes every grid, and then
// decodes each bank when it's healthy, when one wire is broken, and when it's worn.
//
// The optional arguments are the number of rounds and the number of grids in a bank. It prints a
// digest of every answer, and logs the times, which leave out the breaking of wires.
//
// It breaks 30 million grids in place, and its digests fix every number that's drawn, so it uses
// nothing from helpers/.
import crosswire { Code }
import random { Rng }

const shapes = [(8, 8, 1), (16, 16, 2), (16, 32, 3), (64, 16, 2), (64, 64, 4)]

type Fault = stuck_off | stuck_on | inverted | noisy
type Condition = healthy | one_wire | worn

type Bank {
  code: Code,
  count: Size,
  data: List<u64>,
  grids: List<u64>,
  encode_time: Duration = 0s,
  // The time for each Condition.
  decode_times: [Duration; 3] = [0s; 3],
  digest: u64 = 0,
  refusals: Int = 0,
}

fn Bank.new(take code: Code, count: Size, edit rng: Rng) -> Bank {
  data = List.filled_by(count * code.data_rows, _ => rng.next() >> (64 - code.data_columns))
  Bank { count, data, grids: List.filled(count * code.rows, u64(0)), code }
}

fn Bank.encode(edit self) {
  start = Clock.monotonic()
  for i in 0..@count {
    @code.encode(@data.chunk(i, @code.data_rows), edit @grids.chunk(i, @code.rows))
  }

  @encode_time += Clock.monotonic() - start
}

fn Bank.decode(edit self, condition: Condition) {
  start = Clock.monotonic()
  var data = List.filled(@code.data_rows, u64(0))
  for i in 0..@count {
    wires = @code.decode(edit @grids.chunk(i, @code.rows), edit data) catch _ {
      @refusals += 1
      continue
    }

    @digest = @digest *% 31 +% wires.rows *% 3 +% wires.columns +% data[0]
  }

  @decode_times[Int(condition)] += Clock.monotonic() - start
}

fn Bank.spoil(edit self, condition: Condition, edit rng: Rng) {
  wire_count = @code.rows + @code.columns
  shared_wire = rng.below(wire_count)
  shared_fault = any_fault(edit rng)
  var wires = List.filled_by(wire_count, i => i)
  for i in 0..@count {
    edit grid = @grids.chunk(i, @code.rows)
    if condition is :one_wire {
      break_wire(@code, edit grid, shared_wire, shared_fault, edit rng)
      continue
    }

    is_unlucky = rng.below(100) == 0
    broken_count = if condition is :healthy {
      Int(is_unlucky)
    } else if is_unlucky {
      @code.strength + 1
    } else {
      rng.between(1, @code.strength)
    }

    for k in 0..broken_count {
      wires.swap(k, k + rng.below(wire_count - k))
      break_wire(@code, edit grid, wires[k], any_fault(edit rng), edit rng)
    }
  }
}

fn any_fault(edit rng: Rng) -> Fault { Fault.all[rng.below(Fault.all.size)] }

// The rows are the first wires, and the columns come after them.
fn break_wire(code: Code, edit grid: [u64], wire: Int, fault: Fault, edit rng: Rng) {
  all = u64.max_value()
  (cleared, flipped) = match fault {
    :stuck_off => (all, u64(0))
    :stuck_on => (all, all)
    :inverted => (u64(0), all)
    :noisy => (u64(0), rng.next())
  }

  if wire < code.rows {
    grid[wire] = (grid[wire] & ~cleared) ^ (flipped >> (64 - code.columns))
    return
  }

  bit = u64(1) << (wire - code.rows)
  for row in 0..code.rows {
    grid[row] = (grid[row] & ~(cleared & bit)) ^ (bit & (u64(0) -% ((flipped >> row) & 1)))
  }
}

fn Bank.report(self, rounds: Int) {
  name = "{@code.rows} by {@code.columns} at strength {@code.strength}"
  var digest = @digest
  for word in @grids { digest = digest *% 31 +% word }
  Console.print("{name}: {@refusals} refused, digest {digest.hex(16)}")

  calls = rounds * @count
  times = Condition.all.map(state => "{state.name} {each_call(@decode_times[Int(state)], calls)}")
  Log.line("{name}, in ns: encode {each_call(@encode_time, calls)}, {times.join(", ")}")
}

fn each_call(time: Duration, calls: Int) -> Text {
  (time.float_seconds() * 1e9 / F64(calls)).to_fixed(1)
}

data BadArgument { text: Text }

fn argument(at: Size, default: Size) -> Size {
  args = Env.args()
  text = args.get(at) else return default
  number = text.to_int() else fail BadArgument { text: "{text}" }
  Size.of(number) else fail BadArgument { text: "{text}" }
}

fn main() {
  (rounds, count) = (argument(0, 40), argument(1, 50_000))
  var rng = random.new(1)
  var banks = shapes.map(
    ((rows, columns, strength)) => Bank.new(Code.new(rows, columns, strength), count, edit rng)
  )
  for _ in 0..rounds {
    for edit bank in banks { bank.encode() }
    for edit bank in banks {
      for condition in Condition.all {
        bank.spoil(condition, edit rng)
        bank.decode(condition)
      }
    }
  }

  var total = 0s
  for bank in banks {
    bank.report(rounds)
    total += bank.encode_time
    for time in bank.decode_times { total += time }
  }

  Log.line("{total} in the codec")
}
