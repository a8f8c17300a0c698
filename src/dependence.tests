import ./assembler
import ./fixtures { parser_for }
import ./machine

// Follows straight-line code on an input of ten bytes. Each comparison is of these two values.
fn sizes_after(lines: Str, left: u32 = 0, right: u32 = 0) -> (u32, u32) {
  var dependence = Dependence(10)
  for instruction in assembler.assemble("{lines}\naccept").code {
    match instruction.operation {
      :check => dependence.compare(instruction, left, right)
      :load8 => dependence.load(instruction, 0)
      :store8 => dependence.store(instruction)
      :accept => {}
      else => dependence.compute(instruction)
    }
  }

  (dependence.scope.smallest, dependence.scope.largest)
}

const any_size: (u32, u32) = (0, 0xffff_ffff)

test sizes_after {
  "r2 = r0 + r1\nr3 = r2 - r1\nr3 = r3 * 2", 0, 0 => any_size
  "r1 = u8[r0]\nr1 = r1 * 2", 0, 0                => any_size
  "check r1 >= 4", 10, 4                          => (4, 0xffff_ffff)
  "check r1 != 12", 10, 12                        => (0, 11)
  "check 10 == r1", 10, 10                        => (10, 10)
  "r2 = 20 - r1\ncheck r2 > 3", 10, 3             => (0, 16)
  "r2 = r1 - 8\ncheck r2 <= 5", 2, 5              => (8, 13)
  "r2 = r1 + r1", 0, 0                            => (10, 10)
  "r2 = r1 & 1", 0, 0                             => (10, 10)
  "r2 = u8[r0 + r1 - 1]", 0, 0                    => (10, 10)
  "u8[r2] = r1", 0, 0                             => (10, 10)
  "r2 = 20 - r1\ncheck r1 <= r2", 10, 10          => (10, 10)
}

test "a comparison's answer is the same all through its run, and changes just outside it" {
  (comparison, difference) = (each(Comparison.all), each(-2..3))
  (low, high) = same_answers(comparison, difference)
  for other in -3..=3 {
    is_same = answer(comparison, other) == answer(comparison, difference)
    if low <= other <= high { expect is_same }
    if other == low - 1 or other == high + 1 { expect not is_same }
  }
}

// It asks the machine.
fn answer(comparison: Comparison, difference: Int) -> Bool {
  source = "check {10 + difference} {comparison.symbol} 10\naccept"
  machine.run_fresh(parser_for(source), []) == :accepted
}
