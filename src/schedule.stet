// Hands out the turns of a search to the scouts. Most rounds find nothing, and then the next one
// has the same to go on, so a scout that's free starts on it without waiting for the others. If a
// round does find something, the turns that were taken after it are thrown away.
import ./budget { rounds_per_schedule, steps_per_schedule, turns_per_round }
import ./scout { Proposal, Scout }

pub type Schedule {
  idle: List<Scout>,
  next: Size = 0,
  end: Size,
  first_end: ProofOnly<Size>,
  under_way: List<Size> = [],
  steps: Int = 0,
  finds: List<(Size, List<Proposal>)> = [],
}
  // However the turns are timed, no round is cut short, and no turn counts if an earlier round
  // found something that it should have had to go on.
  claim @end == @first_end or (@end < @first_end and @end % turns_per_round == 0)
  claim every (number, _) in @finds { (@end - 1) / turns_per_round <= number / turns_per_round }

pub data Turn { number: Size, scout: Scout, proposals: List<Proposal> = [], steps: Int = 0 }

pub fn Schedule.new(take scouts: List<Scout>, turns: Size) -> Schedule {
  claim result.first_end == turns
    or (result.first_end < turns and result.first_end % turns_per_round == 0)

  end = min(turns, rounds_per_schedule * turns_per_round)
  Schedule { idle: scouts, end, first_end: proof_only(end) }
}

pub fn Schedule.start_turn(edit self) -> Turn? {
  if @next >= @end { return none }
  scout = try @idle.pop()
  @under_way.push(@next)
  @next += 1
  Turn { number: @next - 1, scout }
}

pub fn Schedule.finish_turn(edit self, take turn: Turn) {
  claim @finds
    == old @finds
      + if (old turn.proposals).is_empty() { [] } else { [(old turn.number, old turn.proposals)] }

  Turn { number, scout, proposals, steps } = take turn
  @idle.push(scout)
  @under_way.retain(other => other != number)
  @steps += steps
  if @steps >= steps_per_schedule { @end = min(@end, @next.round_up(turns_per_round)) }
  if not proposals.is_empty() {
    @end = min(@end, (number + 1).round_up(turns_per_round))
    @finds.push((number, proposals))
  }
}

// Returns how many turns, from the first, are in rounds that have finished and found nothing.
pub fn Schedule.quiet_turns(self) -> Size {
  claim result % turns_per_round == 0
  claim every number in 0..result { @is_quiet(number) }
  claim any number in result..result + turns_per_round { not @is_quiet(number) }

  var first = @next
  for number in @under_way { first = min(first, number) }

  for (number, _) in @finds {
    invariant not @is_quiet(first)

    first = min(first, number)
  }

  first - first % turns_per_round
}

spec fn Schedule.is_quiet(self, turn: Int) -> Bool {
  turn < @next and not @under_way.has(turn) and every (number, _) in @finds { number != turn }
}

// `turns` is how many count. The proposals are all from the last round, in the order of its turns.
pub data Harvest { scouts: List<Scout>, turns: Size, proposals: List<Proposal> }

pub fn Schedule.finish(take self) -> Harvest {
  claim result.turns == old @end
  claim every proposal in result.proposals {
    any (number, found) in old @finds { number < result.turns and found.has(proposal) }
  }

  Schedule { idle, end, finds, .. } = take self
  var proposals = List<Proposal>()
  for (number, found) in take finds.sorted_by(((number, _)) => number) {
    if number < end { proposals.append(found) }
  }

  Harvest { scouts: idle, turns: end, proposals }
}
