fn is_accepted(all: [Op], marks: [Size]) -> Bool { Listing.checked(all, marks) is not none }

test "a loop has to cost more than it goes back" {
  (kind, cost) = (each(Kind.add, :add_jump), each(-1, 0, 1, 2))
  expect is_accepted([Op { kind }, Op { kind: :jump, cost: i32(cost) }], [1, 4]) == (cost == 2)
}

test "a combined op is checked as the parts that the engine would run" {
  expect not is_accepted([Op { kind: :add_jump }, Op { kind: :accept }], [1, 4])
}

test "a call can't refund more than its return has paid" {
  refund: u32 = each(1, 2)
  all = [
    Op { kind: :call, target: 2, x: 1, y: refund },
    Op { kind: :accept },
    Op { kind: :return_to_caller, cost: 3 },
  ]
  expect is_accepted(all, [1, 4, 7]) == (refund == 1)
}
