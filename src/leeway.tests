import ./assembler

// Follows straight-line code on the input "me". Each comparison is of these two values. Returns the
// lowest and highest values that fit in the first byte's place.
fn leeway_after(lines: Str, left: u32 = 0, right: u32 = 0) -> (Int, Int) {
  var follower = Follower()
  follower.begin("me")
  for instruction in assembler.assemble("{lines}\naccept").code {
    offset: Size? = Int(instruction.left.constant)
    match instruction.operation {
      :check => follower.compare(instruction, left, right, instruction.right.register != 1)
      :load8 => follower.load(instruction, offset, 1)
      :load16 => follower.load(instruction, offset, 2)
      :store8 => _ = follower.store(instruction)
      :accept => _ = follower.held()
      else => follower.compute(instruction)
    }
  }

  leeway = follower.finish(2)
  values = List
    .filled_by(256, value => value)
    .filter(value => leeway.fitting_bytes([u8(value); 1 + window_size], 1) == 1)
  (values[0], values[values.size - 1])
}

test leeway_after {
  "r2 = u8[r0 + 1]\nr2 = r2 * 2", 0, 0                       => (0, 255)
  "r2 = u8[r0]\nu8[r3] = r2", 0, 0                           => (0, 255)
  "r2 = u8[r0]\nr2 = 5\nr2 = r2 * 2", 0, 0                   => (0, 255)
  "r2 = u8[r0]\ncheck r2 != 34", 109, 34                     => (35, 255)
  "r2 = u8[r0]\ncheck 122 >= r2", 122, 109                   => (0, 122)
  "r2 = u8[r0]\nr3 = r2 - 97\ncheck r3 < 26", 12, 26         => (97, 122)
  "r2 = u8[r0]\nr3 = r2 - 120\ncheck r3 > 9", 0xffff_fff5, 9 => (0, 119)
  "r2 = u8[r0]\ncheck r2 > r1", 109, 2                       => (109, 109)
  "r2 = u8[r0]\nr3 = u8[r0 + 1]\ncheck r2 > r3", 109, 101    => (109, 109)
  "r2 = u8[r0]\nr3 = r2 & 1", 0, 0                           => (109, 109)
  "r2 = u8[r0]\nr3 = 200 - r2", 0, 0                         => (109, 109)
  "r2 = u8[r0]\nu8[r3 + r2] = 1", 0, 0                       => (109, 109)
  "r2 = u16[r0]", 0, 0                                       => (109, 109)
  "r2 = u8[r0]\nr3 = u8[r0 + 1]", 0, 0                       => (0, 255)
  "r2 = u8[r0]\nr3 = u8[r0 + 1]\nr4 = r3", 0, 0              => (109, 109)
}
