import ./code
import ./collection { Case }
import ./fixtures { parser_for }

// Plays 100 turns with three scouts. `delays` picks which of the turns under way finishes next, and
// each of the `lucky` turns proposes its own number.
fn harvest_of(lucky: [u8], delays: [u8], steps: Int = 0) -> (Size, List<Int>) {
  parser = parser_for("accept")
  scouts = List.filled_by(3, _ => Scout(parser, code.translate(parser.value)))
  var schedule = Schedule(scouts, 100), under_way = List<Turn>(), finished = 0
  var unlucky = Set<Int>()
  loop {
    while schedule.start_turn() is some(turn) { under_way.push(turn) }
    if under_way.is_empty() { break }
    var turn = under_way.remove((delays.get(finished) else 0) % under_way.size)
    number = u8(turn.number)
    if lucky.has(number) {
      turn.proposals.push(:passing(Case { input: [number], goals: [] }))
    } else {
      unlucky.add(number)
    }

    turn.steps = steps
    schedule.finish_turn(turn)
    finished += 1

    // A search that's stopped here keeps these.
    var quiet = 0
    while unlucky.has(quiet) { quiet += 1 }
    expect schedule.quiet_turns() == quiet / 16 * 16
  }

  harvest = schedule.finish()
  expect harvest.scouts.size == 3
  numbers = harvest.proposals.filter_map(found => if found is :passing(case) {
    Int(case.input[0])
  } else {
    none
  })

  (harvest.turns, numbers)
}

test "it ends with the first round that finds something, whichever turns finish first" (
  lucky: List<u8>,
  delays: List<u8>,
) {
  first = Int(lucky.min() else 100)
  turns = min(100, (first / 16 + 1) * 16)
  expect harvest_of(lucky, delays)
    == (turns, List.filled_by(turns, number => number).filter(number => lucky.has(u8(number))))
}

test "a later round's find is thrown away, even if it comes in first" {
  expect harvest_of([15, 30], List.filled(15, 0) + List.filled(30, 1)) == (16, [15])
}

test "slow turns end it with their round" {
  expect harvest_of([], [], steps_per_schedule / 20) == (32, [])
}

test "it ends after a few rounds, even if they're quick and find nothing" {
  expect Schedule([], 1_000_000).finish().turns == 256
}
